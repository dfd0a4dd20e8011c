// What holds the button and what doesn't: the mouse, and several keys and pointers at once.
import test_tabs { css, open_tab, wait }
import ./helpers {
  NoLayout, Silence, begin_night, caption, card_title, hold, hold_button, kept, ready_to_raid,
}
import ./ruler { Ruler }
import ./rules/time { midnight }
import ./synth { Synth }

with test_tabs, Synth = Silence {}, Ruler = NoLayout {}

test "a right click doesn't use up the raid" {
  tab = ready_to_raid(1)
  tab.right_click(hold_button)
  expect caption(tab) == "Hold for six silent seconds"
}

test "the fridge stays open until both the key and the pointer have let go" {
  tab = begin_night(1, frame_rate: 60)
  tab.hover(hold_button)
  tab.pointer_down()
  hold(tab, 300ms)
  expect tab.count(css(".fridge.open")) == 1
  tab.pointer_up()
  expect tab.count(css(".fridge.open")) == 0
}

type Input = space | enter | mouse | escape | leave | time
type KeyInput = Input where it != :mouse

// Twelve short waits are too few to finish the raid, so only letting go can end it.
type KeyInputs = List<KeyInput> where it.size <= 12

test "a raid is lost only by letting go of the last key" (inputs: KeyInputs) {
  set_time_limit(120s)
  raid_with(inputs.map(input => input))
}

// These aren't generated, since the mouse needs Chromium, where each raid takes seconds.
test "the mouse and a key can hand a raid over, even across a pause" {
  set_time_limit(120s)
  handovers: List<List<Input>> = [
    [:mouse, :space, :time, :space, :mouse, :time, :mouse, :leave, :mouse, :space, :mouse, :mouse],
    [:mouse, :escape, :space, :time, :space, :mouse, :time, :escape, :mouse, :space, :mouse],
  ]
  raid_with(each(handovers))
}

// The raid begins with Space down. A key or the mouse goes down if it's up, and up if it's down.
fn raid_with(inputs: [Input]) {
  // This runs hundreds of times, so the evening comes from storage and isn't played again.
  tab = open_tab("/")
  tab.store(:local, "night", kept(:kettle, midnight))
  tab.reload()
  tab.set_frame_rate(10)
  tab.click("Carry on")
  tab.hover(hold_button)
  tab.key_down("space")

  // A pause forgets what's down, so that has to be pressed afresh to grip again.
  var down: List<Input> = [:space], gripping: List<Input> = [:space]
  for input in inputs {
    match input {
      :space => if down.has(:space) { tab.key_up("space") } else { tab.key_down("space") }
      :enter => if down.has(:enter) { tab.key_up("enter") } else { tab.key_down("enter") }
      :mouse => if down.has(:mouse) { tab.pointer_up() } else { tab.pointer_down() }
      :escape => tab.press("escape")
      :leave => {
        tab.hide()
        tab.show()
      }
      :time => wait(300ms)
    }

    is_lost = gripping == [input]
    if down.has(input) {
      down.retain(other => other != input)
      gripping.retain(other => other != input)
    } else if input is :space | :enter | :mouse {
      down.push(input)
      gripping.push(input)
    } else if input != :time {
      gripping.clear()
    }

    expect caption(tab) == if is_lost { "The night is over" } else { "Don’t let go…" }
    if is_lost { return }
    expect card_title(tab) == if gripping.is_empty() { "Paused" } else { "" }
  }
}

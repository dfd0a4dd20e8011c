// The ways of holding the button, alone and together.
import test_tabs { becomes_true, css, open_tab, role, wait }
import ./helpers { NoLayout, Silence, begin_night, caption, card_title, ending_time, evening_time, hold_button, hurry_to_midnight, is_open, night_button, raid_time, ready_to_raid, time_shown }
import ./ruler { Ruler }
import ./synth { Synth }

with test_tabs, Synth = Silence {}, Ruler = NoLayout {}

test "Enter holds the button too" {
  tab = begin_night(1, frame_rate: 60)
  tab.key_down("enter")
  wait(1s)
  expect is_open(tab)
  tab.key_up("enter")
  expect not is_open(tab) and tab.texts(css(".lettuce b")) == ["5 of 6"]
}

test "a right click doesn't use up the raid" {
  tab = ready_to_raid(1)
  tab.right_click(hold_button)
  expect caption(tab) == "Hold for six silent seconds"
}

test "a key that's still down from dismissing a card doesn't open the fridge" {
  key = each("space", "enter")
  tab = begin_night(1, frame_rate: 60)
  tab.key_down("space")
  tab.press("escape")
  tab.key_down("enter")
  tab.key_repeat(key)
  expect card_title(tab) == "" and tab.is_focused(hold_button) and not is_open(tab)
}

test "a key that's still down from the raid doesn't dismiss the ending" {
  tab = ready_to_raid(1)
  key = each("space", "enter")
  tab.key_down(key)
  wait(raid_time + ending_time)
  tab.key_repeat(key)
  tab.key_up(key)
  expect card_title(tab) == "Cake, in perfect silence"
  tab.press(key)
  expect card_title(tab) == "Night 2: The Cuckoo"
}

test "a key that's held into midnight doesn't dismiss its card" {
  tab = begin_night(1, frame_rate: 4)
  key = each("space", "enter")
  wait(evening_time - 1s)
  tab.key_down(key)
  wait(2s)
  tab.key_repeat(key)
  tab.key_up(key)
  expect card_title(tab) == "Midnight"
}

test "tapping Enter into midnight doesn't use up the raid" {
  tab = begin_night(1, frame_rate: 4)
  wait(evening_time - 500ms)
  for _ in 0..4 {
    tab.press("enter")
    wait(500ms)
  }

  expect caption(tab) == "Hold for six silent seconds"
  expect card_title(tab) == "Midnight"
}

test "however a key is tapped into midnight, the card waits until the player is ready" {
  set_time_limit(120s)
  (key, down, up) = (each("space", "enter"), each(0s, 400ms, 1500ms), each(0s, 400ms, 900ms))
  tab = begin_night(1, frame_rate: 4)
  tab.click("Hurry to midnight")
  expect becomes_true(10s, () => time_shown(tab) == "11:52 pm")
  tab.focus(hold_button)
  while card_title(tab) == "" {
    tab.press(key)
    wait(500ms)
  }

  for _ in 0..4 {
    tab.key_down(key)
    wait(down)
    tab.key_up(key)
    wait(up)
    expect card_title(tab) == "Midnight"
  }

  wait(1100ms)  // The card waits for a second with no tap.
  tab.press("enter")
  expect card_title(tab) == "" and caption(tab) == "Hold for six silent seconds"
}

test "Esc pauses while the Pause button's tooltip is saying so" {
  tab = begin_night(1, frame_rate: 60)
  tab.hover("Pause")
  wait(1s)
  expect tab.has_text(role(:tooltip), "Esc")
  tab.press("escape")
  expect card_title(tab) == "Paused"
}

test "Esc carries on from an ordinary pause, before or after midnight, but not by being held" {
  tab = if each(false, true) { ready_to_raid(1) } else { begin_night(1, frame_rate: 60) }
  tab.key_down("escape")
  tab.key_repeat("escape")
  tab.key_up("escape")
  paused_at = time_shown(tab)
  wait(1s)
  expect card_title(tab) == "Paused" and time_shown(tab) == paused_at
  tab.key_down("escape")
  tab.key_repeat("escape")
  wait(1s)
  expect card_title(tab) == "" and time_shown(tab) != paused_at and tab.is_focused(hold_button)
}

test "Esc dismisses no other card" {
  tab = open_tab("/")
  tab.set_frame_rate(4)
  tab.press("escape")
  tab.click("Begin the evening")
  hurry_to_midnight(tab)
  tab.press("escape")
  tab.click("Creep downstairs")
  tab.press("space")
  wait(ending_time)
  tab.press("escape")
  expect card_title(tab) == "Wheeked!"
}

test "Space and Esc work at the first press, wherever the pointer or the focus rests" {
  set_time_limit(120s)
  key = each("space", "escape")
  tab = begin_night(1, frame_rate: 60)
  if each(false, true) {
    for _ in 0..each(1, 2, 3) { tab.press("shift+tab") }
  } else {
    tab.hover(
      css(each(".marker:first-of-type", ".verdict", ".sound-kettle p", "[aria-current=step]"))
    )
  }

  wait(1s)
  expect tab.count(role(:tooltip)) == 1
  tab.key_down(key)
  expect is_open(tab) == (key == "space") and (card_title(tab) == "Paused") == (key == "escape")
  expect tab.count(role(:tooltip)) == 0
}

test "the keyboard can find out what a pig's badge and icons mean" {
  tab = open_tab("/")
  tab.click("Night 4: Both Ends, 0 stars")
  var tips = List<Text>()
  for _ in 0..5 {
    tab.press("tab")
    wait(500ms)
    tips.extend(tab.texts(role(:tooltip)))
  }

  expect tips == [
    "Whether it would keep quiet at the fridge alone",
    "Fridge",
    "Kettle",
    "Steps, out of earshot",
  ]
}

test "on every night, whatever has a tooltip can be reached with Tab" {
  tab = open_tab("/")
  tab.click(night_button(each(1..=6)))
  expect tab.count(css("[data-tip]")) > 0
  expect tab.count(css("[data-tip]:not(button, [tabindex='0'])")) == 0
}

type Input = space | enter | mouse | escape | leave | time
type KeyInput = Input where it != :mouse

// Twelve short waits are too few to finish the raid, so only letting go can end it.
type KeyInputs = List<KeyInput> where it.size <= 12

test "a raid is lost only by letting go of the last key" (inputs: KeyInputs) {
  set_time_limit(120s)
  raid_with(inputs.map(input => input))
}

// These aren't generated, since the mouse needs Chromium, where each raid takes seconds.
test "the mouse and a key can hand a raid over, even across a pause" {
  set_time_limit(120s)
  handovers: List<List<Input>> = [
    [:mouse, :space, :time, :space, :mouse, :time, :mouse, :leave, :mouse, :space, :mouse, :mouse],
    [:mouse, :escape, :space, :time, :space, :mouse, :time, :escape, :mouse, :space, :mouse],
  ]
  raid_with(each(handovers))
}

// The raid begins with Space down. A key or the mouse goes down if it's up, and up if it's down.
fn raid_with(inputs: [Input]) {
  tab = ready_to_raid(1)
  tab.hover(hold_button)
  tab.key_down("space")

  // A pause forgets what's down, so that has to be pressed afresh to grip again.
  var down: List<Input> = [:space], gripping: List<Input> = [:space]
  for input in inputs {
    match input {
      :space => if down.has(:space) { tab.key_up("space") } else { tab.key_down("space") }
      :enter => if down.has(:enter) { tab.key_up("enter") } else { tab.key_down("enter") }
      :mouse => if down.has(:mouse) { tab.pointer_up() } else { tab.pointer_down() }
      :escape => tab.press("escape")
      :leave => {
        tab.hide()
        tab.show()
      }
      :time => wait(300ms)
    }

    is_lost = gripping == [input]
    if down.has(input) {
      down.retain(other => other != input)
      gripping.retain(other => other != input)
    } else if input is :space | :enter | :mouse {
      down.push(input)
      gripping.push(input)
    } else if input != :time {
      gripping.clear()
    }

    expect caption(tab) == if is_lost { "The night is over" } else { "Don’t let go…" }
    if is_lost { return }
    expect card_title(tab) == if gripping.is_empty() { "Paused" } else { "" }
  }
}

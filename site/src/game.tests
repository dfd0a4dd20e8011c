import test_tabs { becomes_true, css, open_tab, wait }
import ./helpers {
  NoLayout, Silence, begin_night, caption, card_title, ending_time, evening_time, first_kettle_time,
  hold, hold_button, hour_time, hurry_downstairs, minute_time, play_moves, raid_time, ready_to_raid,
  time_shown, wait_until,
}
import ./ruler { Ruler }
import ./rules/playing { Move }
import ./synth { Synth }

with test_tabs, Synth = Silence {}, Ruler = NoLayout {}

test "nothing happens until the evening is begun, which Space can do" {
  tab = open_tab("/")
  tab.hover(hold_button)
  tab.pointer_down()
  wait(2s)
  tab.pointer_up()
  expect time_shown(tab) == "9:00 pm" and tab.texts(css(".lettuce b")) == ["6 of 6"]
  tab.focus("Begin the evening")
  tab.press("space")
  expect tab.is_focused(hold_button) and tab.count(css(".ripple")) == 0
  wait(minute_time * 5 + 100ms)
  expect time_shown(tab) == "9:05 pm"
}

test "a fooled pig and a six-second hold win the night, and lead to the next" {
  tab = ready_to_raid(1)
  expect tab.texts(css(".verdict")) == ["Fooled"]
  hold(tab, raid_time)
  expect tab.count(css(".prize")) == 1
  wait(ending_time)
  expect card_title(tab) == "Cake, in perfect silence" and tab.count(css(".stars .earned")) == 3
  tab.click("Next night")
  expect card_title(tab) == "Night 2: The Cuckoo" and time_shown(tab) == "9:00 pm"
  expect tab.texts(css(".mind h2")) == ["Biscuit", "Mabel"]
  expect tab.texts(css("#mind-biscuit b")) == ["100", "0", "0", "0"]
}

test "a squeal in the raid names the pig and the sound, and the night can be tried afresh" {
  tab = begin_night(1, frame_rate: 60)
  hold(tab, 1s)
  hurry_downstairs(tab)
  hold(tab, ending_time)
  expect tab.texts(css(".note h2 + p")) == ["Biscuit heard the fridge (100), and squeals over 40."]
  expect tab.texts(css(".baby b")) == ["Awake!"] and tab.has_text(css(".tip"), "after the kettle")
  tab.click("Try again")
  expect tab.texts(css(".gauge b")) == ["6 of 6", "Fast asleep"]
}

test "letting go early loses the raid, and so does never starting it" {
  tab = ready_to_raid(1)
  if each(true, false) {
    hold(tab, 5s)
    wait(ending_time)
    expect card_title(tab) == "You lost your nerve"
  } else {
    wait(hour_time + ending_time)
    expect card_title(tab) == "You dozed off" and time_shown(tab) == "1:00 am"
  }
}

test "rattling the door wakes the baby" {
  tab = begin_night(1, frame_rate: 60)
  for _ in 0..10 {
    tab.press("space")
    wait(1s)
  }

  expect card_title(tab) == "The baby’s awake" and time_shown(tab) == "9:18 pm"
}

test "tossing stops when the lettuce runs out" {
  tab = begin_night(1)
  for _ in 0..7 {
    hold(tab, 1s)
    wait(1s)
  }

  expect tab.texts(css(".lettuce b")) == ["0 of 6"] and tab.count(css(".stock")) == 0
  expect caption(tab) == "No lettuce left to toss"
}

test "midnight stops the clock, and neither a hold nor a tap that runs into it starts the raid" {
  set_time_limit(120s)
  tab = begin_night(1, frame_rate: 4)
  wait(evening_time - 200ms)
  hold(tab, 3s)
  tab.press("space")
  expect card_title(tab) == "Midnight" and time_shown(tab) == "12:00 am"
  tab.press("enter")
  wait(1s)
  expect card_title(tab) == "" and caption(tab) == "Hold for six silent seconds"
  expect tab.count(css(".marker.abed")) == 2
}

test "the dashed box follows the hand until the raid begins, and then stays put" {
  set_time_limit(120s)
  tab = ready_to_raid(1)
  wait(6s)
  box = css(".raid-span:first-of-type")
  tab.key_down("space")
  (strip, before) = (tab.bounding_box(css(".strip")), tab.bounding_box(box))
  expect (before.x - tab.bounding_box(css(".hand")).x).abs() < 2.0
  expect (before.width - strip.width / 4.0).abs() < 1.0
  wait(2s)
  expect tab.bounding_box(box).x == before.x
}

test "pausing in the middle of a hold shuts the fridge and stops the clock" {
  tab = begin_night(1, frame_rate: 60)
  tab.key_down("space")
  wait(500ms)
  tab.press("escape")
  wait(5s)
  expect card_title(tab) == "Paused" and time_shown(tab) == "9:01 pm"
  tab.click("Carry on")
  wait(1s)
  expect tab.count(css(".fridge.open")) == 0 and tab.texts(css(".lettuce b")) == ["6 of 6"]
}

test "a raid that's interrupted by leaving the tab goes on from where it was" {
  tab = ready_to_raid(1)
  tab.key_down("space")
  wait(4s)
  tab.hide()
  wait(10s)
  tab.show()
  tab.key_up("space")
  expect card_title(tab) == "Paused"
  hold(tab, 2400ms)  // That's the rest of the six seconds, and a few frames.
  wait(ending_time)
  expect card_title(tab) == "Cake, in perfect silence"
}

// Tabbing back from the page's first control gives the focus to the browser's own window.
test "moving the focus out of the window pauses a raid, with no word of the key's release" {
  set_time_limit(120s)
  tab = ready_to_raid(1)
  expect tab.bounding_box(hold_button).width > 0.0  // Only Chromium has a window to leave.
  tab.key_down("space")
  wait(2s)
  tab.focus("Mute")
  expect card_title(tab) == ""
  tab.press("shift+tab")
  expect becomes_true(2s, () => card_title(tab) == "Paused")
  wait(10s)
  expect card_title(tab) == "Paused" and tab.count(css(".prize")) == 0
}

test "a stalled frame costs a quarter of a second at most" {
  tab = begin_night(1, frame_rate: 1)
  wait(10s)

  // Ten frames of five ticks make six minutes, where ten real seconds would make 25.
  expect time_shown(tab) == "9:06 pm"
}

test "the fridge stays open until both the key and the pointer have let go" {
  tab = begin_night(1, frame_rate: 60)
  tab.hover(hold_button)
  tab.pointer_down()
  hold(tab, 300ms)
  expect tab.count(css(".fridge.open")) == 1
  tab.pointer_up()
  expect tab.count(css(".fridge.open")) == 0
}

test "the pigs go on learning while the clock is hurried, and the button slows it down again" {
  tab = begin_night(1, frame_rate: 60)
  wait(first_kettle_time)
  hold(tab, 1030ms)  // That ends just after 9:15, and two hurried seconds make an hour.
  tab.click("Hurry to midnight")
  wait(2s)
  expect time_shown(tab) == "10:15 pm"

  // One kettle has faded with no lettuce, which took 40 down to 24, and the next is boiling.
  expect tab.texts(css("#mind-biscuit b")) == ["100", "24", "24"]
  tab.press("space")
  wait(2s)
  expect time_shown(tab) == "10:20 pm"
}

test "a tap isn't turned into a toss by hurrying in the middle of it" {
  tab = begin_night(1, frame_rate: 60)
  tab.key_down("space")
  tab.click("Hurry to midnight")
  wait(300ms)
  tab.key_up("space")
  expect tab.texts(css(".lettuce b")) == ["6 of 6"]
}

test "a last tap that came too late is told when it has to come" {
  set_time_limit(120s)
  tab = begin_night(1)
  play_moves(tab, [:feed(13), :peek(23), :feed(43), :peek(53), :peek(83), :raid(182)])
  expect tab.texts(css(".note h2 + p")) == ["Biscuit heard the fridge (45), and squeals over 40."]
  expect tab.has_text(css(".tip"), "when Biscuit has gone quiet, but before the kettle at 10:12")
}

test "a raid on two untaught pigs blames them both, and no minute would have won" {
  set_time_limit(120s)
  tab = begin_night(2)
  wait_until(tab, 180)
  tab.click("Creep downstairs")
  expect tab.texts(css("#hold strong")) == ["Raid the fridge"]
  play_moves(tab, [:raid(182)])
  expect tab.texts(css(".note h2 + p, .hindsight")) == [
    "Biscuit heard the fridge (100), and squeals over 40. Mabel heard the fridge (100), and squeals over 30.",
    "No minute would have won. Biscuit and Mabel weren’t fooled at midnight.",
  ]
  expect tab.has_text(css(".tip"), "Tip: Only the kettle stops at midnight")
}

test "a win with no leaf left has two stars, and a screen reader is told which" {
  set_time_limit(120s)
  tab = begin_night(1)
  feeds = List.filled_by(6, i => Move.feed(13 + i * 30))
  play_moves(tab, feeds + [:peek(169), :peek(175), :raid(182)])
  expect tab.texts(css(".mind b"))[..2] == ["36", "96"] and tab.count(css(".one-go")) == 1
  expect List.filled_by(3, i => tab.name_of(css(".stars li:nth-of-type({i + 1}) svg")))
    == ["Earned:", "Earned:", "Missed:"]
  expect tab.texts(css(".stars li:not(.earned)")) == ["Have a leaf left over"]
}

test "letting go and dozing off are each explained, with no tip" {
  set_time_limit(120s)
  tab = begin_night(1)
  account = css(".note h2 + p, .tip")
  play_moves(tab, [:feed(13), :peek(23), :feed(43), :peek(53), :peek(60)])
  wait_until(tab, 182)
  hold(tab, 1s)
  wait(ending_time)
  expect tab.texts(account)
    == ["The cake is right at the back. Keep holding until the button has filled."]
  tab.click("Back to midnight")
  tab.click("Creep downstairs")
  wait(hour_time + ending_time)
  expect tab.texts(account) == ["One o’clock came, and you never opened the fridge."]
}

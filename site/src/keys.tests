// Space, Enter and Esc.
import test_tabs { becomes_true, css, open_tab, wait }
import ./helpers {
  NoLayout, Silence, begin_night, caption, card_title, ending_time, evening_time, hold_button,
  hurry_to_midnight, is_open, raid_time, ready_to_raid, time_shown,
}
import ./ruler { Ruler }
import ./synth { Synth }

with test_tabs, Synth = Silence {}, Ruler = NoLayout {}

test "Enter holds the button too" {
  tab = begin_night(1, frame_rate: 60)
  tab.key_down("enter")
  wait(1s)
  expect is_open(tab)
  tab.key_up("enter")
  expect not is_open(tab) and tab.texts(css(".lettuce b")) == ["5 of 6"]
}

test "a key that's still down from dismissing a card doesn't open the fridge" {
  key = each("space", "enter")
  tab = begin_night(1, frame_rate: 60)
  tab.key_down("space")
  tab.press("escape")
  tab.key_down("enter")
  tab.key_repeat(key)
  expect card_title(tab) == "" and tab.is_focused(hold_button) and not is_open(tab)
}

test "a key that's still down from the raid doesn't dismiss the ending" {
  tab = ready_to_raid(1)
  key = each("space", "enter")
  tab.key_down(key)
  wait(raid_time + ending_time)
  tab.key_repeat(key)
  tab.key_up(key)
  expect card_title(tab) == "Cake, in perfect silence"
  tab.press(key)
  expect card_title(tab) == "Night 2: The Cuckoo"
}

test "midnight stops the clock, and a key that's held into it doesn't dismiss its card" {
  set_time_limit(120s)

  // One of these holds has tossed by midnight, and the other hasn't.
  (key, head_start) = (each("space", "enter"), each(1s, 200ms))
  tab = begin_night(1, frame_rate: 4)
  wait(evening_time - head_start)
  tab.key_down(key)
  wait(head_start)
  for _ in 0..3 {
    wait(1s)
    tab.key_repeat(key)
  }

  tab.key_up(key)
  tab.press("space")
  expect card_title(tab) == "Midnight" and time_shown(tab) == "12:00 am"

  // Letting go of Enter is a tap that the card waits out, and a tap of Space isn't.
  if key == "enter" { wait(1100ms) }
  tab.press("enter")
  wait(1s)
  expect card_title(tab) == "" and caption(tab) == "Hold for six silent seconds"
}

test "however a key is tapped into midnight, the card waits until the player is ready" {
  set_time_limit(120s)
  (key, down, up) = (each("space", "enter"), each(0s, 400ms, 1500ms), each(0s, 400ms, 900ms))
  tab = begin_night(1, frame_rate: 4)
  tab.click("Hurry to midnight")
  expect becomes_true(10s, () => time_shown(tab) == "11:52 pm")
  tab.focus(hold_button)
  while card_title(tab) == "" {
    tab.press(key)
    wait(500ms)
  }

  for _ in 0..4 {
    tab.key_down(key)
    wait(down)
    tab.key_up(key)
    wait(up)
    expect card_title(tab) == "Midnight" and caption(tab) == "Hold for six silent seconds"
  }

  wait(1100ms)  // The card waits for a second with no tap.
  tab.press("enter")
  expect card_title(tab) == "" and caption(tab) == "Hold for six silent seconds"
}

test "Esc carries on from an ordinary pause, before or after midnight, but not by being held" {
  tab = if each(false, true) { ready_to_raid(1) } else { begin_night(1, frame_rate: 60) }
  tab.key_down("escape")
  tab.key_repeat("escape")
  tab.key_up("escape")
  paused_at = time_shown(tab)
  wait(1s)
  expect card_title(tab) == "Paused" and time_shown(tab) == paused_at
  tab.key_down("escape")
  tab.key_repeat("escape")
  wait(1s)
  expect card_title(tab) == "" and time_shown(tab) != paused_at and tab.is_focused(hold_button)
}

test "Esc dismisses no other card" {
  tab = open_tab("/")
  tab.set_frame_rate(4)
  tab.press("escape")
  tab.click("Begin the evening")
  hurry_to_midnight(tab)
  tab.press("escape")
  tab.click("Creep downstairs")
  tab.press("space")
  wait(ending_time)
  tab.press("escape")
  expect card_title(tab) == "Wheeked!"
}

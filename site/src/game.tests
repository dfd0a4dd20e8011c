// Beginning, pausing and changing a night.
import test_tabs { becomes_true, css, open_tab, wait }
import ./helpers {
  NoLayout, Silence, begin_night, card_title, ending_time, hold, hold_button, minute_time,
  ready_to_raid, time_shown,
}
import ./ruler { Ruler }
import ./synth { Synth }

with test_tabs, Synth = Silence {}, Ruler = NoLayout {}

test "nothing happens until the evening is begun, which Space can do" {
  tab = open_tab("/")
  tab.hover(hold_button)
  tab.pointer_down()
  wait(2s)
  tab.pointer_up()
  expect time_shown(tab) == "9:00 pm" and tab.texts(css(".lettuce b")) == ["6 of 6"]
  tab.focus("Begin the evening")
  tab.press("space")
  expect tab.is_focused(hold_button) and tab.count(css(".ripple")) == 0
  wait(minute_time * 5 + 100ms)
  expect time_shown(tab) == "9:05 pm"
}

test "pausing in the middle of a hold shuts the fridge and stops the clock" {
  tab = begin_night(1, frame_rate: 60)
  tab.key_down("space")
  wait(500ms)
  tab.press("escape")
  wait(5s)
  expect card_title(tab) == "Paused" and time_shown(tab) == "9:01 pm"
  tab.click("Carry on")
  wait(1s)
  expect tab.count(css(".fridge.open")) == 0 and tab.texts(css(".lettuce b")) == ["6 of 6"]
}

test "a raid that's interrupted by leaving the tab goes on from where it was" {
  tab = ready_to_raid(1)
  tab.key_down("space")
  wait(4s)
  tab.hide()
  wait(10s)
  tab.show()
  tab.key_up("space")
  expect card_title(tab) == "Paused"
  hold(tab, 2400ms)  // That's the rest of the six seconds, and a few frames.
  wait(ending_time)
  expect card_title(tab) == "Cake, in perfect silence"
}

// Tabbing back from the page's first control gives the focus to the browser's own window.
test "moving the focus out of the window pauses a raid, with no word of the key's release" {
  set_time_limit(120s)
  tab = ready_to_raid(1)
  expect tab.bounding_box(hold_button).width > 0.0  // Only Chromium has a window to leave.
  tab.key_down("space")
  wait(2s)
  tab.focus("Mute")
  expect card_title(tab) == ""
  tab.press("shift+tab")
  expect becomes_true(2s, () => card_title(tab) == "Paused")
  wait(10s)
  expect card_title(tab) == "Paused" and tab.count(css(".prize")) == 0
}

test "choosing another night in the middle of a hold starts it clean" {
  tab = begin_night(1, frame_rate: 60)
  tab.key_down("space")
  wait(1s)
  tab.click("Night 4: Both Ends, 0 stars")
  tab.click("Begin the evening")
  wait(1s)
  expect tab.count(css(".fridge.open")) == 0 and tab.count(css(".ripple")) == 0
  expect tab.texts(css(".lettuce b")) == ["14 of 14"] and time_shown(tab) == "9:02 pm"
}

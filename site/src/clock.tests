// The clock's pace, hurried or not.
import test_tabs { css, wait }
import ./helpers { NoLayout, Silence, begin_night, first_kettle_time, hold, time_shown }
import ./ruler { Ruler }
import ./synth { Synth }

with test_tabs, Synth = Silence {}, Ruler = NoLayout {}

test "a stalled frame costs a quarter of a second at most" {
  tab = begin_night(1, frame_rate: 1)
  wait(10s)

  // Ten frames of five ticks make six minutes, where ten real seconds would make 25.
  expect time_shown(tab) == "9:06 pm"
}

test "the pigs go on learning while the clock is hurried, and the button slows it down again" {
  tab = begin_night(1, frame_rate: 60)
  wait(first_kettle_time)
  hold(tab, 1030ms)  // That ends just after 9:15, and two hurried seconds make an hour.
  tab.click("Hurry to midnight")
  wait(2s)
  expect time_shown(tab) == "10:15 pm"

  // One kettle has faded with no lettuce, which took 40 down to 24, and the next is boiling.
  expect tab.texts(css("#mind-biscuit b")) == ["100", "24", "24"]
  tab.press("space")
  wait(2s)
  expect time_shown(tab) == "10:20 pm"
}

test "a tap isn't turned into a toss by hurrying in the middle of it" {
  tab = begin_night(1, frame_rate: 60)
  tab.key_down("space")
  tab.click("Hurry to midnight")
  wait(300ms)
  tab.key_up("space")
  expect tab.texts(css(".lettuce b")) == ["6 of 6"]
}

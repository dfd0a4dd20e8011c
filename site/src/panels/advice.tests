// The coach on the page. Whether its advice is sound is in rules/coach.tests.
import test_tabs { css, wait }
import ../helpers { NoLayout, Silence, begin_night, first_kettle_time, hold }
import ../ruler { Ruler }
import ../synth { Synth }

with test_tabs, Synth = Silence {}, Ruler = NoLayout {}

test "the coach talks through the first lesson" {
  tab = begin_night(1, frame_rate: 60)
  coach = css(".coach")
  expect tab.has_text(coach, "Wait for the kettle")
  wait(first_kettle_time)
  expect tab.has_text(coach, "Hold the button until")
  hold(tab, 1s)
  expect tab.has_text(coach, "Now tap")
  tab.press("space")
  expect tab.has_text(coach, "sink in")
  wait(2s)
  expect tab.has_text(coach, "Wait for the kettle")
}

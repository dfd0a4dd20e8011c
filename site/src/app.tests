// The page as a whole. Each of its parts has a file of tests that is named for it.
import test_tabs
import ./helpers { NoLayout, Silence, begin_night }
import ./ruler { Ruler }
import ./synth { Synth }

with test_tabs, Synth = Silence {}, Ruler = NoLayout {}

test "random clicking doesn't break the page" {
  set_time_limit(120s)
  tab = begin_night(1, frame_rate: 4)
  tab.run_random_steps(60)
}

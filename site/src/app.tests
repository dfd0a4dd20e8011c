// The page as a whole. Each of its parts has a file of tests that is named for it.
import test_tabs { css, wait }
import ./helpers { NoLayout, Silence, begin_night, hold_button, open_window }
import ./ruler { Ruler }
import ./synth { Synth }

with test_tabs, Synth = Silence {}, Ruler = NoLayout {}

test "on a phone, the fullest night fits, and a finger works the button" {
  set_time_limit(120s)
  tab = open_window((360, 740), has_touch: true)
  tab.tap("Night 6: Full House, 0 stars")
  tab.tap("Begin the evening")
  button = tab.bounding_box(hold_button)
  expect not tab.overflows_horizontally(css("html")) and button.y + button.height <= 740.0
  tab.finger_down(hold_button, 20.0, 20.0)

  // A finger that slides off the button is still holding it.
  tab.finger_move(css(".clock"), 5.0, 5.0)
  wait(1s)
  tab.finger_up()
  expect tab.texts(css(".lettuce b")) == ["10 of 14"] and tab.count(css(".fridge.open")) == 0
}

test "random clicking doesn't break the page" {
  set_time_limit(120s)
  tab = begin_night(1, frame_rate: 4)
  tab.run_random_steps(60)
}

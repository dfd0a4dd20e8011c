// What the big button and the gauges beside it show.
import test_tabs { css, wait }
import ../helpers {
  NoLayout, Silence, begin_night, caption, hold, hold_button, play_moves, ready_to_raid, wait_until,
}
import ../ruler { Ruler }
import ../synth { Synth }

with test_tabs, Synth = Silence {}, Ruler = NoLayout {}

test "the button is half full halfway to a toss, and halfway through the raid" {
  is_raid = each(false, true)
  tab = if is_raid { ready_to_raid(1) } else { begin_night(1, frame_rate: 60) }
  tab.set_frame_rate(60)
  wait(30ms)  // That puts the press between two ticks.
  tab.key_down("space")
  wait(if is_raid { 3s } else { 400ms })
  expect tab.attribute(hold_button, "style") == "--filled: 50%;"
}

test "tossing stops when the lettuce runs out" {
  tab = begin_night(1)
  for _ in 0..7 {
    hold(tab, 1s)
    wait(1s)
  }

  expect tab.texts(css(".lettuce b")) == ["0 of 6"] and tab.count(css(".stock")) == 0
  expect caption(tab) == "No lettuce left to toss"
}

test "the baby's meter rises with a squeal and sinks in the quiet" {
  tab = begin_night(1, frame_rate: 60)
  tab.press("space")

  // 29 ticks of squealing make 58 of the 300 that would wake the baby. Each quiet tick undoes one.
  wait(1490ms)
  expect tab.attribute(css("[role=meter]"), "aria-valuenow") == "19"
  wait(1400ms)
  expect tab.attribute(css("[role=meter]"), "aria-valuenow") == "10"
  expect tab.attribute(css(".baby .fill"), "style") == "width: 10%;"
}

test "the baby's gauge and its cot say how it's sleeping" {
  tab = begin_night(1)
  words = css(".snore, .baby b")
  play_moves(tab, [:peek(0), :peek(3)])
  wait_until(tab, 5)
  expect tab.texts(words) == ["z z Z", "Stirring"]
  play_moves(tab, [:peek(6), :peek(9)])
  wait_until(tab, 13)
  expect tab.texts(words) == ["mmh…", "Restless"]
  wait_until(tab, 45)
  expect tab.texts(words) == ["z z Z", "Fast asleep"]
}

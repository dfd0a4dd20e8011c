// These read back the gauges and labels that a player steers by.
import test_tabs { css, wait }
import ./helpers {
  NoLayout, Silence, begin_night, hold, hold_button, play_moves, ready_to_raid, wait_until,
}
import ./ruler { Ruler }
import ./synth { Synth }

with test_tabs, Synth = Silence {}, Ruler = NoLayout {}

test "each pig's line is at its own threshold, and only the cuckoos have moons" {
  tab = begin_night(2, frame_rate: 20)
  expect tab.attribute(css("#mind-biscuit .chart"), "style") == "--threshold: 40%;"
  expect tab.attribute(css("#mind-mabel .chart"), "style") == "--threshold: 30%;"
  expect tab.count(css(".sound-cuckoo .moon")) == 3 and tab.count(css(".moon")) == 3
}

test "a feed puts out one leaf for each pig, and shows each its own lesson" {
  tab = begin_night(2, frame_rate: 20)
  wait(3500ms)  // The cuckoo has just called, at 9:08.
  hold(tab, 1s)
  expect tab.count(css(".leaves .gone")) == 2
  expect tab.texts(css(".lesson")) == ["Cuckoo +40", "Cuckoo +45"]
}

test "the baby's meter rises with a squeal and sinks in the quiet" {
  tab = begin_night(1, frame_rate: 60)
  tab.press("space")

  // 29 ticks of squealing make 58 of the 300 that would wake the baby. Each quiet tick undoes one.
  wait(1490ms)
  expect tab.attribute(css("[role=meter]"), "aria-valuenow") == "19"
  wait(1400ms)
  expect tab.attribute(css("[role=meter]"), "aria-valuenow") == "10"
  expect tab.attribute(css(".baby .fill"), "style") == "width: 10%;"
}

test "the button is half full halfway to a toss, and halfway through the raid" {
  is_raid = each(false, true)
  tab = if is_raid { ready_to_raid(1) } else { begin_night(1, frame_rate: 60) }
  tab.set_frame_rate(60)
  wait(30ms)  // That puts the press between two ticks.
  tab.key_down("space")
  wait(if is_raid { 3s } else { 400ms })
  expect tab.attribute(hold_button, "style") == "--filled: 50%;"
}

// These lessons leave Mabel with 18 for the fridge and 25 for the pipes, and Pickle with 14 and 0.
test "only the pig that squealed is blamed, with the sounds that added up" {
  tab = ready_to_raid(3)
  hold(tab, 4s)
  expect tab.texts(css(".note h2 + p"))
    == ["Mabel heard the fridge (18) plus the pipes (25), and squeals over 30."]
}

test "the baby's gauge and its cot say how it's sleeping" {
  tab = begin_night(1)
  words = css(".snore, .baby b")
  play_moves(tab, [:peek(0), :peek(3)])
  wait_until(tab, 5)
  expect tab.texts(words) == ["z z Z", "Stirring"]
  play_moves(tab, [:peek(6), :peek(9)])
  wait_until(tab, 13)
  expect tab.texts(words) == ["mmh…", "Restless"]
  wait_until(tab, 45)
  expect tab.texts(words) == ["z z Z", "Fast asleep"]
}

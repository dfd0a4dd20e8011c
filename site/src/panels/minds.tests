// The pigs' cards, with their figures, bars and graphs.
import test_tabs { css, wait }
import ../helpers {
  NoLayout, Silence, begin_night, ending_time, first_kettle_time, hold, hurry_downstairs,
}
import ../ruler { Ruler }
import ../synth { Synth }

with test_tabs, Synth = Silence {}, Ruler = NoLayout {}

test "the card shows each expectation, and adds up those that are in the ears" {
  tab = begin_night(1, frame_rate: 60)
  figures = css("#mind-biscuit b")
  expect tab.texts(figures) == ["100", "0", "0"]
  wait(first_kettle_time)
  tab.key_down("space")
  wait(1s)
  tab.key_up("space")
  expect tab.texts(figures) == ["100", "40", "0"]
  tab.press("space")
  expect tab.texts(figures) == ["100", "40", "100"]
  wait(10s)
  expect tab.texts(figures) == ["60", "40", "0"]
  wait(1s)
  tab.press("space")
  expect tab.texts(figures) == ["60", "40", "100"]
  expect tab.attribute(css(".column.sound-fridge .bar"), "style") == "height: 60%;"
}

test "each pig's line is at its own threshold" {
  tab = begin_night(2, frame_rate: 20)
  expect tab.attribute(css("#mind-biscuit .chart"), "style") == "--threshold: 40%;"
  expect tab.attribute(css("#mind-mabel .chart"), "style") == "--threshold: 30%;"
}

test "the ending graphs each pig's own lessons, and leaves out what it can't hear" {
  tab = begin_night(4, frame_rate: 60)

  // The kettle boils on tick 64. The leaves land on tick 96, and a tap on tick 100 fades on 130.
  wait(4030ms)
  hold(tab, 1s)
  tab.press("space")
  wait(2s)
  hurry_downstairs(tab)
  expect tab.count(css(".curve")) == 0
  hold(tab, ending_time)
  expect tab.attribute(css("#mind-biscuit .curve.sound-kettle"), "d") == "M0 100H96V60H480"
  expect tab.attribute(css("#mind-biscuit .curve.sound-fridge"), "d") == "M0 0H130V40H480"
  expect tab.attribute(css("#mind-admiral .curve.sound-fridge"), "d") == "M0 0H480"
  expect tab.attribute(css("#mind-admiral .threshold"), "d") == "M0 55H480"
  expect tab.count(css("#mind-admiral .curve.sound-kettle")) == 0
  expect tab.count(css("#mind-admiral .deaf")) == 1 and tab.count(css("#mind-biscuit .deaf")) == 2
}

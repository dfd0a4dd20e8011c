// What the drawing of the house shows.
import test_tabs { css, wait }
import ../helpers { NoLayout, Silence, begin_night, hold, minute_time }
import ../ruler { Ruler }
import ../synth { Synth }

with test_tabs, Synth = Silence {}, Ruler = NoLayout {}

test "a tap opens the fridge and sets Biscuit off, but tosses nothing" {
  tab = begin_night(1, frame_rate: 60)
  tab.key_down("space")
  expect tab.count(css(".fridge.open")) == 1 and tab.texts(css(".wheek")) == ["WHEEK!"]
  wait(600ms)
  tab.key_up("space")
  wait(2s)
  expect tab.count(css(".fridge.open")) == 0 and tab.count(css(".wheek")) == 0
  expect tab.texts(css(".lettuce b")) == ["6 of 6"]
}

test "a long hold tosses a leaf, which stops the squeal" {
  tab = begin_night(1, frame_rate: 60)
  tab.hover("Hold to open the fridge")
  tab.pointer_down()
  wait(1s)
  expect tab.count(css(".wheek")) == 0
  expect tab.texts(css(".lettuce b")) == ["5 of 6"] and tab.count(css(".stock")) == 5
}

test "the kettle ripples as far as it's heard, and a feed after it teaches Biscuit" {
  tab = begin_night(1, frame_rate: 60)
  wait(minute_time * 12 - 100ms)
  expect tab.count(css(".ripple")) == 0 and tab.count(css(".in-ear")) == 0
  wait(1s)
  expect tab.attribute(css(".ripple.sound-kettle circle:first-of-type"), "r") == "525"
  expect tab.count(css(".in-ear.sound-kettle")) == 1
  tab.key_down("space")
  wait(900ms)
  expect tab.count(css(".flying-leaf")) == 1 and tab.texts(css(".lesson")) == ["Kettle +40"]
  wait(3s)
  expect tab.count(css(".ripple")) == 0 and tab.count(css(".lesson")) == 0
}

test "a feed puts out one leaf for each pig, and shows each its own lesson" {
  tab = begin_night(2, frame_rate: 20)
  wait(3500ms)  // The cuckoo has just called, at 9:08.
  hold(tab, 1s)
  expect tab.count(css(".leaves .gone")) == 2
  expect tab.texts(css(".lesson")) == ["Cuckoo +40", "Cuckoo +45"]
}

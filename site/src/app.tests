import test_tabs { css, open_tab, wait }

with test_tabs

test "a tap opens the fridge and sets Biscuit off, but tosses nothing" {
  tab = open_tab("/")
  tab.key_down("space")
  expect tab.count(css(".fridge.open")) == 1 and tab.texts(css(".wheek")) == ["WHEEK!"]
  wait(600ms)
  tab.key_up("space")
  wait(2s)
  expect tab.count(css(".fridge.open")) == 0 and tab.count(css(".wheek")) == 0
  expect tab.texts(css(".lettuce b")) == ["6 of 6"]
}

test "a long hold tosses a leaf, which stops the squeal" {
  tab = open_tab("/")
  tab.hover("Hold to open the fridge")
  tab.pointer_down()
  wait(1s)
  expect tab.count(css(".wheek")) == 0
  expect tab.texts(css(".lettuce b")) == ["5 of 6"] and tab.count(css(".stock")) == 5
}

test "the kettle ripples as far as it's heard, and a feed after it teaches Biscuit" {
  tab = open_tab("/")
  wait(4700ms)
  expect tab.count(css(".ripple")) == 0 and tab.count(css(".in-ear")) == 0
  wait(1s)
  expect tab.attribute(css(".ripple.sound-kettle circle:first-of-type"), "r") == "525"
  expect tab.count(css(".in-ear.sound-kettle")) == 1
  tab.key_down("space")
  wait(900ms)
  expect tab.count(css(".flying-leaf")) == 1 and tab.texts(css(".lesson")) == ["Kettle +40"]
  wait(3s)
  expect tab.count(css(".ripple")) == 0 and tab.count(css(".lesson")) == 0
}

import test_tabs { css, open_tab, wait }

with test_tabs

test "a tap opens the fridge and sets Biscuit off, but tosses nothing" {
  tab = open_tab("/")
  tab.key_down("space")
  expect tab.count(css(".fridge.open")) == 1 and tab.texts(css(".wheek")) == ["WHEEK!"]
  wait(600ms)
  tab.key_up("space")
  wait(2s)
  expect tab.count(css(".fridge.open")) == 0 and tab.count(css(".wheek")) == 0
  expect tab.texts(css(".lettuce b")) == ["6 of 6"]
}

test "a long hold tosses a leaf, which stops the squeal" {
  tab = open_tab("/")
  tab.hover("Hold to open the fridge")
  tab.pointer_down()
  wait(1s)
  expect tab.count(css(".wheek")) == 0
  expect tab.texts(css(".lettuce b")) == ["5 of 6"] and tab.count(css(".stock")) == 5
}

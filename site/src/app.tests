import test_tabs { css, wait }
import ./helpers {
  NoLayout, Silence, begin_night, ending_time, first_kettle_time, hold, hold_button,
  hurry_downstairs, minute_time, open_window, time_shown,
}
import ./ruler { Ruler }
import ./synth { Synth }

with test_tabs, Synth = Silence {}, Ruler = NoLayout {}

test "a tap opens the fridge and sets Biscuit off, but tosses nothing" {
  tab = begin_night(1, frame_rate: 60)
  tab.key_down("space")
  expect tab.count(css(".fridge.open")) == 1 and tab.texts(css(".wheek")) == ["WHEEK!"]
  wait(600ms)
  tab.key_up("space")
  wait(2s)
  expect tab.count(css(".fridge.open")) == 0 and tab.count(css(".wheek")) == 0
  expect tab.texts(css(".lettuce b")) == ["6 of 6"]
}

test "a long hold tosses a leaf, which stops the squeal" {
  tab = begin_night(1, frame_rate: 60)
  tab.hover("Hold to open the fridge")
  tab.pointer_down()
  wait(1s)
  expect tab.count(css(".wheek")) == 0
  expect tab.texts(css(".lettuce b")) == ["5 of 6"] and tab.count(css(".stock")) == 5
}

test "the kettle ripples as far as it's heard, and a feed after it teaches Biscuit" {
  tab = begin_night(1, frame_rate: 60)
  wait(minute_time * 12 - 100ms)
  expect tab.count(css(".ripple")) == 0 and tab.count(css(".in-ear")) == 0
  wait(1s)
  expect tab.attribute(css(".ripple.sound-kettle circle:first-of-type"), "r") == "525"
  expect tab.count(css(".in-ear.sound-kettle")) == 1
  tab.key_down("space")
  wait(900ms)
  expect tab.count(css(".flying-leaf")) == 1 and tab.texts(css(".lesson")) == ["Kettle +40"]
  wait(3s)
  expect tab.count(css(".ripple")) == 0 and tab.count(css(".lesson")) == 0
}

test "the card shows each expectation, and adds up those that are in the ears" {
  tab = begin_night(1, frame_rate: 60)
  figures = css("#mind-biscuit b")
  expect tab.texts(figures) == ["100", "0", "0"]
  wait(first_kettle_time)
  tab.key_down("space")
  wait(1s)
  tab.key_up("space")
  expect tab.texts(figures) == ["100", "40", "0"]
  tab.press("space")
  expect tab.texts(figures) == ["100", "40", "100"]
  wait(10s)
  expect tab.texts(figures) == ["60", "40", "0"]
  wait(1s)
  tab.press("space")
  expect tab.texts(figures) == ["60", "40", "100"]
  expect tab.attribute(css(".column.sound-fridge .bar"), "style") == "height: 60%;"
}

test "the timeline puts each noise at its minute, and the hand keeps up with the clock" {
  tab = begin_night(1, frame_rate: 60)
  expect tab.attribute(css("[aria-label^='Kettle at 42 past']"), "style")
    == "left: 70%; width: 12.5%;"
  wait(minute_time * 75 + 30ms)  // The clock starts on the first frame, a moment late.
  expect time_shown(tab) == "10:15 pm"
  expect tab.attribute(css(".hand"), "style") == "left: 25%;"
}

test "the coach talks through the first lesson" {
  tab = begin_night(1, frame_rate: 60)
  coach = css(".coach")
  expect tab.has_text(coach, "Wait for the kettle")
  wait(first_kettle_time)
  expect tab.has_text(coach, "Hold the button until")
  hold(tab, 1s)
  expect tab.has_text(coach, "Now tap")
  tab.press("space")
  expect tab.has_text(coach, "sink in")
  wait(2s)
  expect tab.has_text(coach, "Wait for the kettle")
}

test "the ending graphs each pig's own lessons, and leaves out what it can't hear" {
  tab = begin_night(4, frame_rate: 60)

  // The kettle boils on tick 64. The leaves land on tick 96, and a tap on tick 100 fades on 130.
  wait(4030ms)
  hold(tab, 1s)
  tab.press("space")
  wait(2s)
  hurry_downstairs(tab)
  expect tab.count(css(".curve")) == 0
  hold(tab, ending_time)
  expect tab.attribute(css("#mind-biscuit .curve.sound-kettle"), "d") == "M0 100H96V60H480"
  expect tab.attribute(css("#mind-biscuit .curve.sound-fridge"), "d") == "M0 0H130V40H480"
  expect tab.attribute(css("#mind-admiral .curve.sound-fridge"), "d") == "M0 0H480"
  expect tab.attribute(css("#mind-admiral .threshold"), "d") == "M0 55H480"
  expect tab.count(css("#mind-admiral .curve.sound-kettle")) == 0
  expect tab.count(css("#mind-admiral .deaf")) == 1 and tab.count(css("#mind-biscuit .deaf")) == 2
}

test "on a phone, the fullest night fits, and a finger works the button" {
  set_time_limit(120s)
  tab = open_window((360, 740), has_touch: true)
  tab.tap("Night 6: Full House, 0 stars")
  tab.tap("Begin the evening")
  button = tab.bounding_box(hold_button)
  expect not tab.overflows_horizontally(css("html")) and button.y + button.height <= 740.0
  tab.finger_down(hold_button, 20.0, 20.0)

  // A finger that slides off the button is still holding it.
  tab.finger_move(css(".clock"), 5.0, 5.0)
  wait(1s)
  tab.finger_up()
  expect tab.texts(css(".lettuce b")) == ["10 of 14"] and tab.count(css(".fridge.open")) == 0
}

test "random clicking doesn't break the page" {
  set_time_limit(120s)
  tab = begin_night(1, frame_rate: 4)
  tab.run_random_steps(60)
}

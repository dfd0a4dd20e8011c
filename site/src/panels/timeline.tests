// The timeline, with its noises, its hand and the raid's dashed box.
import test_tabs { css, open_tab, wait }
import ../helpers {
  NoLayout, Silence, begin_night, hurry_downstairs, minute_time, ready_to_raid, time_shown,
}
import ../ruler { Ruler }
import ../synth { Synth }

with test_tabs, Synth = Silence {}, Ruler = NoLayout {}

test "the timeline puts each noise at its minute, and the hand keeps up with the clock" {
  tab = begin_night(1, frame_rate: 60)
  expect tab.attribute(css("[aria-label^='Kettle at 42 past']"), "style")
    == "left: 70%; width: 12.5%;"
  wait(minute_time * 75 + 30ms)  // The clock starts on the first frame, a moment late.
  expect time_shown(tab) == "10:15 pm"
  expect tab.attribute(css(".hand"), "style") == "left: 25%;"
}

test "on the second night, only the cuckoos have moons" {
  tab = begin_night(2)
  expect tab.count(css(".sound-cuckoo .moon")) == 3 and tab.count(css(".moon")) == 3
}

test "the last night names all six of its sounds" {
  tab = open_tab("/")
  tab.click("Night 6: Full House, 0 stars")
  expect tab.texts(css(".key li")) == ["Fridge", "Kettle", "Steps", "Door", "Cuckoo", "Pipes"]
}

test "the kettles fade from the timeline at midnight" {
  tab = begin_night(1)
  expect tab.count(css(".marker.abed")) == 0
  hurry_downstairs(tab)
  wait(1s)
  expect tab.count(css(".marker.abed")) == 2
}

test "the dashed box follows the hand until the raid begins, and then stays put" {
  set_time_limit(120s)
  tab = ready_to_raid(1)
  wait(6s)
  box = css(".raid-span:first-of-type")
  tab.key_down("space")
  (strip, before) = (tab.bounding_box(css(".strip")), tab.bounding_box(box))
  expect (before.x - tab.bounding_box(css(".hand")).x).abs() < 2.0
  expect (before.width - strip.width / 4.0).abs() < 1.0
  wait(2s)
  expect tab.bounding_box(box).x == before.x
}

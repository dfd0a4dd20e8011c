// Looking back, which changes nothing.
import test_tabs { css, wait }
import ./helpers {
  NoLayout, Silence, begin_night, card_title, ending_time, hold, hurry_downstairs, is_open,
  look_back_at, paused_after_three_visits, play_moves, raid_time, readings, ready_to_raid,
  time_shown, visit_lines, wait_until,
}
import ./ruler { Ruler }
import ./synth { Synth }

with test_tabs, Synth = Silence {}, Ruler = NoLayout {}

test "each visit says what it taught, and picking one shows five minutes before it" {
  tab = paused_after_three_visits()
  tab.click("Look back")
  expect visit_lines(tab) == [
    "9:13 pm · Feed · 1 leaf",
    "Biscuit: kettle 0 to 40",
    "9:23 pm · Empty · 0 leaves",
    "Biscuit: fridge 100 to 60",
    "9:43 pm · Feed · 1 leaf",
    "Biscuit: fridge 60 to 76, kettle 40 to 64",
  ]
  tab.click(css(each("#visit-2", ".visit-marker:nth-of-type(3)")))
  expect readings(tab) == ["9:38 pm", "60", "40", "5 of 6"] and tab.value("Minute") == "38"
  expect tab.count(css(".visit")) == 3 and tab.count(css(".stock")) == 5
  if each(false, true) { tab.press("escape") } else { tab.click("Never mind") }
  expect card_title(tab) == "Paused" and readings(tab) == ["9:50 pm", "76", "64", "4 of 6"]
}

test "the strip has each noise and visit at its time, and dims what's after the picked minute" {
  tab = paused_after_three_visits()
  look_back_at(tab, 30)
  expect tab.count(css(".noise")) == 2 and tab.count(css(".visit-marker.kind-feed")) == 2
  expect tab.attribute(css("[aria-label='Kettle at 9:42 pm']"), "style") == "left: 70%;"
  expect tab.attribute(css(".visit-marker.kind-empty"), "aria-label") == "Visit at 9:23 pm"
  expect tab.attribute(css(".later"), "style") == "left: 50%;"
  expect tab.attribute("Minute", "max") == "50"
}

test "the house and the gauges show the picked minute, in silence, and stay there" {
  tab = paused_after_three_visits()
  tones = Synth.play.calls.size
  look_back_at(tab, 26)
  hold(tab, 3s)

  // The tap at 9:23 has had him squealing for 24 ticks, which is 48 of 300.
  expect time_shown(tab) == "9:26 pm"
    and not is_open(tab)
    and tab.texts(css(".wheek")) == ["WHEEK!"]
  expect tab.count(css(".in-ear.sound-fridge")) == 1 and tab.count(css(".ripple")) == 1
  expect tab.attribute(css("[role=meter]"), "aria-valuenow") == "16"
  expect Synth.play.calls.size == tones
}

test "the keys and the arrows step through minutes when the fridge was open, and stop at the ends" {
  set_time_limit(120s)
  tab = paused_after_three_visits()
  look_back_at(tab, 13)
  by_key = each(false, true)
  var clocks = List<Text>()
  for _ in 0..3 {
    if by_key { tab.press("right") } else { tab.click("A minute later") }
    clocks.push(time_shown(tab))
    expect tab.is_visible("The fridge was open at 9:15 pm.") == (clocks.size == 2)
  }

  expect clocks == ["9:13 pm", "9:13 pm", "9:16 pm"]
  tab.press_in("Minute", "end")
  tab.press_in("A minute later", "enter")
  expect time_shown(tab) == "9:50 pm"
  tab.press_in("Minute", "home")
  tab.press_in("A minute earlier", "enter")
  expect time_shown(tab) == "9:00 pm"
}

test "a visit says when it taught nothing, or nothing yet" {
  tab = begin_night(1)
  play_moves(tab, [:feed(13), :peek(23), :peek(25)])
  tab.press("escape")
  tab.click("Look back")
  expect tab.texts(css(".visit span"))[1..] == ["Taught nothing", "Taught nothing yet"]
  tab.press("escape")
  tab.press("escape")
  wait_until(tab, 30)
  tab.press("escape")
  tab.click("Look back")
  expect tab.texts(css(".visit span"))[1..] == ["Taught nothing", "Biscuit: fridge 100 to 60"]
}

test "looking back from a paused raid leaves it to be finished" {
  tab = ready_to_raid(1)
  tab.key_down("space")
  wait(4s)
  tab.press("escape")
  tab.key_up("space")
  tab.press_in("Look back", each("space", "enter"))
  expect time_shown(tab) == "12:00 am" and not is_open(tab) and tab.is_focused("Minute")
  hold(tab, 1s)
  tab.press("escape")
  expect card_title(tab) == "Paused" and is_open(tab)
  hold(tab, raid_time - 4s + ending_time)
  expect card_title(tab) == "Cake, in perfect silence"
}

test "from an ending, midnight is the latest minute, and the bars stand in for the graphs" {
  tab = begin_night(1)
  hurry_downstairs(tab)
  play_moves(tab, [:raid(190)])
  ending = tab.screen()
  tab.click("Look back")
  expect visit_lines(tab) == ["12:10 am · Raid · 0 leaves", "Taught nothing"]
  expect tab.value("Minute") == "180"
  tab.type("Minute", "0")
  tab.click(css("#visit-0"))
  expect time_shown(tab) == "12:00 am" and tab.texts(css(".baby b")) == ["Fast asleep"]
  expect tab.count(css(".curves")) == 0 and tab.attribute("Minute", "max") == "180"

  // Enter is still down as the card comes back, and mustn't press "Try again".
  tab.focus("Never mind")
  tab.key_down("enter")
  tab.key_repeat("enter")
  tab.key_up("enter")
  expect tab.screen() == ending and tab.count(css(".curves")) == 1
}

test "choosing a night puts an end to looking back" {
  tab = paused_after_three_visits()
  look_back_at(tab, 30)
  tab.click("Night 2: The Cuckoo, 0 stars")
  expect card_title(tab) == "Night 2: The Cuckoo" and time_shown(tab) == "9:00 pm"
}

test "the hint warns that playing on gives up the mark, until it has been given up" {
  tab = begin_night(1)
  hint = css(".hint")
  wait_until(tab, 20)
  tab.press("escape")
  tab.click("Look back")
  expect tab.is_visible("You haven’t been to the fridge.")
  expect tab.texts(hint) == ["Pick a minute. If you play on, it’s not “in one go”."]
  tab.type("Minute", "0")
  expect tab.texts(hint) == ["Playing from here is a fresh try."]
  tab.type("Minute", "10")
  tab.click("Play from here")
  wait_until(tab, 15)
  tab.press("escape")
  tab.click("Look back")
  expect tab.texts(hint) == ["Pick a minute, or a visit."]
}

// Playing on from a minute that's been picked.
import test_tabs { css, wait }
import ./helpers {
  NoLayout, Silence, begin_night, card_title, ending_time, hold, hold_button, hour_time, is_open,
  look_back_at, minute_time, paused_after_three_visits, play_moves, raid, raid_time, readings,
  ready_to_raid, time_shown, two_frames, visit_lines, wait_until,
}
import ./ruler { Ruler }
import ./rules/playing { Move }
import ./synth { Synth }

with test_tabs, Synth = Silence {}, Ruler = NoLayout {}

test "playing from a minute when the fridge was open drops that visit, and all that came after" {
  tab = paused_after_three_visits()
  look_back_at(tab, 14)
  expect readings(tab) == ["9:13 pm", "100", "0", "6 of 6"]
  expect tab.count(css(".in-ear.sound-kettle")) == 1
  tab.click("Play from here")
  expect tab.is_focused(hold_button) and not is_open(tab)
  expect tab.has_text(css(".coach"), "That’s the kettle!")
  wait_until(tab, 50)
  tab.press("escape")
  expect readings(tab) == ["9:50 pm", "100", "0", "6 of 6"]
  tab.click("Look back")
  expect visit_lines(tab) == [] and tab.count(css(".noise")) == 2
}

test "a night that woke the baby can be taken up in mid-squeal, and won with every star" {
  set_time_limit(120s)
  tab = begin_night(1)
  play_moves(tab, [:feed(13)] + List.filled_by(10, i => Move.peek(23 + 2 * i)))
  wait(ending_time)
  expect card_title(tab) == "The baby’s awake" and time_shown(tab) == "9:41 pm"
  expect tab.count(css(".hindsight")) == 0 and not tab.is_visible("Back to midnight")
  look_back_at(tab, 24)
  tab.click("Play from here")
  expect tab.texts(css(".wheek")) == ["WHEEK!"] and tab.count(css(".in-ear.sound-fridge")) == 1
  expect readings(tab) == ["9:24 pm", "100", "40", "5 of 6"]
  wait_until(tab, 27)
  expect readings(tab) == ["9:27 pm", "60", "40", "5 of 6"]
  play_moves(tab, [:feed(43), :peek(53), :peek(60), :raid(182)])
  expect tab.count(css(".stars .earned")) == 3 and tab.texts(css(".lettuce b")) == ["4 of 6"]
  expect tab.count(css(".one-go, nav .mark")) == 0
}

test "going back puts a leaf back in the fridge, and takes its lessons off the graphs" {
  set_time_limit(120s)
  tab = begin_night(2)
  play_moves(tab, [:feed(21), :peek(31), :feed(81), :peek(91), :feed(141), :peek(151), :feed(163)])
  wait_until(tab, 180)
  tab.click("Look back")
  expect tab.texts(css("#visit-6 > *"))
    == ["11:43 pm · Feed · 1 leaf", "Biscuit: fridge 40 to 64", "Mabel: fridge 37 to 20"]
  tab.type("Minute", "160")
  tab.click("Play from here")
  expect tab.texts(css(".mind .sound-fridge b")) == ["40", "37"]
  expect tab.texts(css(".lettuce b")) == ["1 of 7"]
  play_moves(tab, [:raid(182)])
  expect tab.texts(css(".hindsight"))
    == ["No minute would have won. Mabel wasn’t fooled at midnight."]
  curve = tab.attribute(css("#mind-mabel .curve.sound-fridge"), "d") else ""
  expect curve.ends_with("V63H1440")
}

test "playing from midnight brings up the Midnight card, even from a raid that's paused or won" {
  tab = ready_to_raid(1)
  tab.key_down("space")
  wait(each(raid_time / 2, raid_time + ending_time))
  tab.press("escape")
  tab.click("Look back")
  tab.click("Play from here")
  wait(2s)
  expect card_title(tab) == "Midnight" and time_shown(tab) == "12:00 am" and not is_open(tab)
  tab.click("Creep downstairs")
  tab.key_up("space")
  raid(tab)
  expect card_title(tab) == "Cake, in perfect silence"
}

test "playing on is unhurried and shuts the door, whatever was going on at the pause" {
  tab = begin_night(1)
  wait_until(tab, 20)
  if each(false, true) { tab.click("Hurry to midnight") } else { tab.key_down("space") }
  wait(500ms)
  tab.press("escape")
  look_back_at(tab, 5)
  tab.press_in("Play from here", "enter")
  wait(minute_time * 5 + two_frames)
  expect time_shown(tab) == "9:10 pm" and not is_open(tab)
}

// Squealing from tick 2 fills the meter of 300 on tick 152, just as the clock turns to 9:19.
test "there's no playing on from the very moment that the baby woke" {
  tab = begin_night(1, frame_rate: 20)
  wait(125ms)
  for _ in 0..10 {
    tab.press("space")
    wait(1s)
  }

  tab.click("Look back")
  expect time_shown(tab) == "9:19 pm" and tab.texts(css(".baby b")) == ["Awake!"]
  expect tab.is_disabled("Play from here")
  tab.click("A minute earlier")
  expect tab.is_enabled("Play from here")
}

test "a lost raid says when it should have begun, and going back to midnight can win it" {
  set_time_limit(120s)
  tab = begin_night(3)
  play_moves(tab, [
    :feed(74), :peek(83), :peek(101), :feed(134), :peek(144), :peek(162), :raid(181),
  ])
  expect time_shown(tab) == "12:03 am" and tab.has_text(css(".note h2 + p"), "Mabel heard")
  expect tab.texts(css(".hindsight"))
    == ["A raid would have won if you’d begun it from 12:11 to 12:47."]
  tab.click("Back to midnight")
  expect card_title(tab) == "Midnight" and tab.texts(css(".lettuce b")) == ["2 of 6"]
  expect tab.texts(css("#mind-mabel .sound-pipes b")) == ["25"]
  play_moves(tab, [:raid(218)])
  expect tab.count(css(".stars .earned")) == 3 and tab.count(css(".one-go, nav .mark")) == 0
  expect tab.count(css(".hindsight")) == 0 and not tab.is_visible("Back to midnight")
}

test "letting go and dozing off get the winning minutes too" {
  tab = ready_to_raid(1)
  if each(false, true) { hold(tab, 1s) } else { wait(hour_time) }
  wait(ending_time)
  expect tab.texts(css(".hindsight"))
    == ["A raid would have won if you’d begun it from 12:00 to 12:59."]
  tab.click("Back to midnight")
  expect card_title(tab) == "Midnight" and time_shown(tab) == "12:00 am"
}

// Squealing from tick 1290 fills the meter on tick 1440.
test "a baby that wakes on the stroke of midnight leaves no midnight to go back to" {
  set_time_limit(120s)
  tab = begin_night(1)
  wait_until(tab, 161)
  wait(100ms)
  for _ in 0..10 {
    tab.press("space")
    wait(1s)
  }

  expect card_title(tab) == "The baby’s awake" and time_shown(tab) == "12:00 am"
  expect tab.texts(css(".hindsight"))
    == ["No minute would have won. Biscuit wasn’t fooled at midnight."]
  expect tab.is_visible("Look back") and not tab.is_visible("Back to midnight")
}

// Picking up a night after the page has been reloaded, or closed and opened again.
import test_tabs { BrowserTab, css, open_tab, wait }
import ./helpers {
  NoLayout, Silence, begin_night, card_title, ending_time, hold, is_open, look_back_at, minute_time,
  paused_after_three_visits, play_moves, readings, ready_to_raid, time_shown, two_frames,
  visit_lines, wait_until,
}
import ./ruler { Ruler }
import ./synth { Synth }

with test_tabs, Synth = Silence {}, Ruler = NoLayout {}

fn stars_and_marks(tab: BrowserTab) -> (Int, Int) {
  (tab.count(css(".stars .earned")), tab.count(css(".one-go")))
}

test "a paused night comes back with its visits, and can still be won in one go" {
  set_time_limit(120s)
  tab = paused_after_three_visits()
  tab.click("Look back")
  visits = visit_lines(tab)
  tab.click("Never mind")
  tab.reload()
  expect card_title(tab) == "Paused" and readings(tab) == ["9:50 pm", "76", "64", "4 of 6"]
  tab.click("Look back")
  expect tab.count(css(".visit")) == 3 and visit_lines(tab) == visits
  tab.type("Minute", "0")
  expect readings(tab) == ["9:00 pm", "100", "0", "6 of 6"]
  tab.click("Never mind")
  tab.click("Carry on")
  play_moves(tab, [:peek(53), :peek(60), :raid(182)])
  expect stars_and_marks(tab) == (3, 1) and tab.texts(css(".lettuce b")) == ["4 of 6"]
  tab.reload()
  expect card_title(tab) == "Night 2: The Cuckoo"
  expect tab.is_visible("Night 1: The Kettle, 3 stars, in one go")
}

test "a night that wasn't paused comes back in mid-squeal, silently, and waits" {
  set_time_limit(120s)
  var tab = begin_night(2)
  play_moves(tab, [:feed(21), :peek(31)])
  wait_until(tab, 82)
  tones = Synth.play.calls.size
  if each(false, true) {
    tab.reload()
  } else {
    tab.close()
    wait(24h)
    tab = open_tab("/")
    tab.set_frame_rate(10)
  }

  expect card_title(tab) == "Paused" and time_shown(tab) == "10:22 pm"
  expect tab.has_text(css("[aria-current=step]"), "2")
  expect tab.texts(css(".lettuce b")) == ["5 of 7"] and tab.count(css(".in-ear.sound-kettle")) == 2
  expect tab.texts(css(".squealing h2")) == ["Mabel"]
  screen = tab.screen()
  wait(1m)
  expect tab.screen() == screen and Synth.play.calls.size == tones
  tab.click("Carry on")
  wait_until(tab, 89)
  expect tab.count(css(".squealing")) == 0 and Synth.play.calls.size > tones
  expect tab.texts(css("#mind-mabel .sound-kettle b")) == ["45"]
}

test "looking back from the Midnight card comes back to that card" {
  set_time_limit(120s)
  tab = begin_night(3)
  play_moves(tab, [:feed(74), :peek(83), :peek(101), :feed(134), :peek(144), :peek(162)])
  wait_until(tab, 180)
  look_back_at(tab, 60)
  tab.reload()
  expect card_title(tab) == "Midnight" and time_shown(tab) == "12:00 am"
  expect tab.texts(css(".lettuce b")) == ["2 of 6"]
  expect tab.texts(css("#mind-mabel .sound-pipes b")) == ["25"]
  play_moves(tab, [:raid(218)])
  expect stars_and_marks(tab) == (3, 1)
}

test "choosing a night, or starting over, throws the kept one away" {
  tab = begin_night(2)
  wait_until(tab, 40)
  tab.press("escape")
  tab.click(each("Night 4: Both Ends, 0 stars", "Night 2: The Cuckoo, 0 stars", "Start over"))
  tab.reload()
  expect card_title(tab) == "Night 1: The Kettle" and time_shown(tab) == "9:00 pm"
}

test "a kept night that's nonsense counts as none, and costs no star" {
  tab = open_tab("/")
  tab.store(:local, "progress", `{"stars":{"kettle":3}}`)
  tab.click("Night 3: Mind the Gap, 0 stars")
  tab.click("Begin the evening")
  tab.press("escape")
  expect tab.stored(:local, "night") is not none
  tab.store(:local, "night", "nonsense")
  tab.reload()
  expect card_title(tab) == "Night 2: The Cuckoo"
  expect tab.is_visible("Night 1: The Kettle, 3 stars, in one go")
  tab.click("Begin the evening")
  tab.reload()
  expect card_title(tab) == "Paused" and time_shown(tab) == "9:00 pm"
  expect tab.is_visible("Night 1: The Kettle, 3 stars, in one go")
}

test "once the Midnight card is dismissed, it's the Paused card that comes back" {
  tab = ready_to_raid(1)
  tab.reload()
  expect card_title(tab) == "Paused" and time_shown(tab) == "12:00 am"
}

test "a hurried night comes back unhurried" {
  tab = begin_night(1)
  tab.click("Hurry to midnight")
  wait(1100ms)  // That's 264 ticks, at twelve times the speed.
  expect time_shown(tab) == "9:33 pm"
  tab.reload()
  expect card_title(tab) == "Paused" and time_shown(tab) == "9:33 pm"
  tab.press("escape")
  wait(minute_time * 5 + two_frames)
  expect time_shown(tab) == "9:38 pm"
}

test "leaving in the middle of an evening's hold shuts the door, and the visit still counts" {
  (length, leaves) = each((0s, "6 of 6"), (600ms, "6 of 6"), (1s, "5 of 6"))
  tab = begin_night(1)
  tab.key_down("space")
  wait(length)
  tab.reload()
  expect card_title(tab) == "Paused" and not is_open(tab)
  tab.click("Carry on")
  wait(2s)
  tab.press("escape")
  tab.click("Look back")
  expect tab.texts(css(".lettuce b")) == [leaves] and tab.count(css(".visit")) == 1
}

// It's left 4.2 seconds in, so 2.3 more are enough, and 1.5 aren't.
test "a raid comes back paused, with just the rest left to hold" {
  (rest, title) = each((2300ms, "Cake, in perfect silence"), (1500ms, "You lost your nerve"))
  tab = ready_to_raid(1)
  tab.key_down("space")
  wait(4200ms)
  tab.reload()
  tab.key_up("space")
  wait(10s)
  expect card_title(tab) == "Paused" and time_shown(tab) == "12:10 am" and is_open(tab)
  hold(tab, rest)
  wait(ending_time)
  expect card_title(tab) == title
}

test "a lost night isn't kept, even before its card is up, or while it's being looked at" {
  tab = ready_to_raid(1)
  hold(tab, 1s)
  if each(false, true) {
    wait(ending_time)
    look_back_at(tab, 30)
  }

  tab.reload()
  expect card_title(tab) == "Night 1: The Kettle"
}

test "going back takes up a lost night again, and a reload doesn't give back the mark" {
  set_time_limit(120s)
  tab = ready_to_raid(1)
  hold(tab, 1s)
  wait(ending_time)
  tab.click("Back to midnight")
  tab.reload()
  expect card_title(tab) == "Midnight"
  play_moves(tab, [:raid(182)])
  expect stars_and_marks(tab) == (3, 0)
}

test "what was dropped by going back doesn't come back" {
  tab = paused_after_three_visits()
  look_back_at(tab, 38)
  tab.click("Play from here")
  tab.reload()
  expect card_title(tab) == "Paused" and readings(tab) == ["9:38 pm", "60", "40", "5 of 6"]
}

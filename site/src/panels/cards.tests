// What each ending's card says and offers.
import test_tabs { css, wait }
import ../helpers {
  NoLayout, Silence, begin_night, card_title, ending_time, hold, hour_time, hurry_downstairs,
  play_moves, raid_time, ready_to_raid, time_shown, wait_until,
}
import ../ruler { Ruler }
import ../rules/playing { Move }
import ../synth { Synth }

with test_tabs, Synth = Silence {}, Ruler = NoLayout {}

test "a fooled pig and a six-second hold win the night, and lead to the next" {
  tab = ready_to_raid(1)
  expect tab.texts(css(".verdict")) == ["Fooled"]
  hold(tab, raid_time)
  expect tab.count(css(".prize")) == 1
  wait(ending_time)
  expect card_title(tab) == "Cake, in perfect silence" and tab.count(css(".stars .earned")) == 3
  tab.click("Next night")
  expect card_title(tab) == "Night 2: The Cuckoo" and time_shown(tab) == "9:00 pm"
  expect tab.texts(css(".mind h2")) == ["Biscuit", "Mabel"]
  expect tab.texts(css("#mind-biscuit b")) == ["100", "0", "0", "0"]
}

test "a win with no leaf left has two stars, and a screen reader is told which" {
  set_time_limit(120s)
  tab = begin_night(1)
  feeds = List.filled_by(6, i => Move.feed(13 + i * 30))
  play_moves(tab, feeds + [:peek(169), :peek(175), :raid(182)])
  expect tab.texts(css(".mind b"))[..2] == ["36", "96"] and tab.count(css(".one-go")) == 1
  expect List.filled_by(3, i => tab.name_of(css(".stars li:nth-of-type({i + 1}) svg")))
    == ["Earned:", "Earned:", "Missed:"]
  expect tab.texts(css(".stars li:not(.earned)")) == ["Have a leaf left over"]
}

test "a squeal in the raid names the pig and the sound, and the night can be tried afresh" {
  tab = begin_night(1, frame_rate: 60)
  hold(tab, 1s)
  hurry_downstairs(tab)
  hold(tab, ending_time)
  expect tab.texts(css(".note h2 + p")) == ["Biscuit heard the fridge (100), and squeals over 40."]
  expect tab.texts(css(".baby b")) == ["Awake!"] and tab.has_text(css(".tip"), "after the kettle")
  tab.click("Try again")
  expect tab.texts(css(".gauge b")) == ["6 of 6", "Fast asleep"]
}

// These lessons leave Mabel with 18 for the fridge and 25 for the pipes, and Pickle with 14 and 0.
test "only the pig that squealed is blamed, with the sounds that added up" {
  tab = ready_to_raid(3)
  hold(tab, 4s)
  expect tab.texts(css(".note h2 + p"))
    == ["Mabel heard the fridge (18) plus the pipes (25), and squeals over 30."]
}

test "a raid on two untaught pigs blames them both, and no minute would have won" {
  set_time_limit(120s)
  tab = begin_night(2)
  wait_until(tab, 180)
  tab.click("Creep downstairs")
  expect tab.texts(css("#hold strong")) == ["Raid the fridge"]
  play_moves(tab, [:raid(182)])
  expect tab.texts(css(".note h2 + p, .hindsight")) == [
    "Biscuit heard the fridge (100), and squeals over 40. Mabel heard the fridge (100), and squeals over 30.",
    "No minute would have won. Biscuit and Mabel weren’t fooled at midnight.",
  ]
  expect tab.has_text(css(".tip"), "Tip: Only the kettle stops at midnight")
}

test "a last tap that came too late is told when it has to come" {
  set_time_limit(120s)
  tab = begin_night(1)
  play_moves(tab, [:feed(13), :peek(23), :feed(43), :peek(53), :peek(83), :raid(182)])
  expect tab.texts(css(".note h2 + p")) == ["Biscuit heard the fridge (45), and squeals over 40."]
  expect tab.has_text(css(".tip"), "when Biscuit has gone quiet, but before the kettle at 10:12")
}

test "letting go early loses the raid, and so does never starting it" {
  tab = ready_to_raid(1)
  if each(true, false) {
    hold(tab, 5s)
    wait(ending_time)
    expect card_title(tab) == "You lost your nerve"
  } else {
    wait(hour_time + ending_time)
    expect card_title(tab) == "You dozed off" and time_shown(tab) == "1:00 am"
  }
}

test "letting go and dozing off are each explained, with no tip" {
  set_time_limit(120s)
  tab = begin_night(1)
  account = css(".note h2 + p, .tip")
  play_moves(tab, [:feed(13), :peek(23), :feed(43), :peek(53), :peek(60)])
  wait_until(tab, 182)
  hold(tab, 1s)
  wait(ending_time)
  expect tab.texts(account)
    == ["The cake is right at the back. Keep holding until the button has filled."]
  tab.click("Back to midnight")
  tab.click("Creep downstairs")
  wait(hour_time + ending_time)
  expect tab.texts(account) == ["One o’clock came, and you never opened the fridge."]
}

test "rattling the door wakes the baby" {
  tab = begin_night(1, frame_rate: 60)
  for _ in 0..10 {
    tab.press("space")
    wait(1s)
  }

  expect card_title(tab) == "The baby’s awake" and time_shown(tab) == "9:18 pm"
}

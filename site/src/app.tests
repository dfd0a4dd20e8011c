// The page as a whole. Each of its parts has its own file of tests.
import test_tabs { css, open_tab }
import ./helpers {
  NoLayout, Silence, begin_night, card_title, hurry_downstairs, play_moves, raid, wait_until,
}
import ./ruler { Ruler }
import ./rules/playing { Move }
import ./synth { Synth }

with test_tabs, Synth = Silence {}, Ruler = NoLayout {}

test "the README's way to win night 1 works as shown" {
  tab = open_tab("/")
  tab.set_frame_rate(10)
  tab.click("Begin the evening")
  rows: List<(Move, Text, Text)> = [
    (:feed(13), "100", "40"),
    (:peek(23), "60", "40"),
    (:feed(43), "76", "64"),
    (:peek(53), "45", "64"),
    (:peek(60), "36", "64"),
  ]
  for (move, fridge, kettle) in rows {
    play_moves(tab, [move])
    wait_until(tab, move.minute() + 5)
    expect tab.texts(css(".mind b"))[..2] == [fridge, kettle]
  }

  expect tab.texts(css(".verdict")) == ["Fooled"]
  hurry_downstairs(tab)
  raid(tab)
  expect card_title(tab) == "Cake, in perfect silence" and tab.count(css(".stars .earned")) == 3
}

test "random clicking doesn't break the page" {
  set_time_limit(120s)
  tab = begin_night(1, frame_rate: 4)
  tab.run_random_steps(60)
}

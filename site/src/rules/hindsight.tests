import ./attempt { Attempt }
import ./levels { Level }
import ./night { Setup }
import ./pig { Pig }
import ./playing { Move, attempt_with, lessons, play, play_until, run_until }
import ./schedule { Noise }
import ./story

fn at_midnight(level: Level, moves: [Move]) -> Night {
  attempt_with(level, moves, until_minute: 180).at_midnight() else panic("the baby woke")
}

test "the pipes leave one stretch on the third night, and a quiet house leaves the whole hour" {
  expect winning_stretches(at_midnight(:gap, lessons(:gap))) == [Stretch { first: 11, last: 47 }]
  expect story.post_mortem(at_midnight(:kettle, lessons(:kettle)))
    == "A raid would have won if you’d begun it from 12:00 to 12:59."
}

test "every stretch is given, and one of a single minute is given as that minute" {
  stretches = [(0, 0), (5, 9), (59, 59)].map(((first, last)) => Stretch { first, last })
  expect story.when(stretches) == "at 12:00, from 12:05 to 12:09 or at 12:59"
}

test "when no minute would have won, the pigs that weren't fooled are named" {
  expect story.post_mortem(at_midnight(:full_house, []))
    == "No minute would have won. Biscuit, Mabel, Pickle and Admiral weren’t fooled at midnight."
}

// He expects 35 of the fridge, and the cuckoo never leaves him a quiet quarter of an hour.
test "when no minute would have won though every pig was fooled, nobody is named" {
  pig = Pig(:biscuit, habit: :cuckoo, share: 65)
  schedule = [10, 30, 50].map(minute => Noise { minute, sound: :cuckoo })
  var attempt = Attempt(Setup { pigs: [pig], schedule, leaves: 0, sleep_depth: 10_000 })
  play_until(edit attempt, 1440)
  expect story.post_mortem(attempt.night) == "No minute would have won."
}

test "a night that ends before midnight has no midnight to look from" {
  expect attempt_with(:kettle, [], until_minute: 179).at_midnight() is none
}

// The last lesson may also come so late that it sinks in after midnight.
test "a minute is listed exactly when the whole night, played again with a raid then, is won" {
  set_time_limit(120s)
  level = each(Level.all)
  var moves = lessons(level)
  if each(false, true) { moves[moves.size - 1] = :peek(179) }
  var night = play(level, moves)
  run_until(edit night, 1440)
  stretches = winning_stretches(night)
  for minute in 0..60 {
    is_won = play(level, moves + [:raid(180 + minute)]).stage == :over(:snack)
    expect stretches.any(stretch => stretch.first <= minute <= stretch.last) == is_won
  }
}

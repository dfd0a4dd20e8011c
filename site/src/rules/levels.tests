import ./night { Night, raid_ticks }
import ./playing {
  Move, feed_ticks, hold, lessons, noisy_start, play, run, run_until, solution, tap_ticks,
}
import ./time { ticks_per_minute }

test "every night can be won with all three stars" {
  level = each(Level.all)
  night = play(level, solution(level))
  expect night.stage == :over(:snack)
  expect stars(night) == [:snack, :sound_asleep, :spare_leaf]
}

test "no night is won by waiting for midnight" {
  level = each(Level.all)
  for minute in 180..240 { expect stars(play(level, [:raid(minute)])).is_empty() }
}

test "no night is won by empty visits alone" {
  level = each(Level.all)
  peeks = List.filled_by(8, i => Move.peek(i * 22))
  for minute in 180..240 {
    expect stars(play(level, peeks + [:raid(minute)])).is_empty()
  }
}

test "teaching them the cuckoo backfires" {
  moves: List<Move> = [
    :feed(9), :peek(20), :feed(37), :peek(46), :feed(53), :peek(60), :feed(69), :peek(80),
  ]
  for minute in 180..240 {
    expect stars(play(:cuckoo, moves + [:raid(minute)])).is_empty()
  }
}

test "the same lessons win or lose the third night by when the raid begins" {
  expect play(:gap, lessons(:gap) + [:raid(182)]).stage == :over(:squealed)
  expect play(:gap, lessons(:gap) + [:raid(218)]).stage == :over(:snack)
}

test "using every leaf costs a star, and so does a noisy evening" {
  feeds = List.filled_by(6, i => Move.feed(13 + i * 30))
  expect stars(play(:kettle, feeds + [:peek(169), :peek(175), :raid(182)]))
    == [:snack, :sound_asleep]
  expect stars(play(:kettle, noisy_start + solution(:kettle))) == [:snack, :spare_leaf]
}

// The tick of the last time of day that the first night's tip names.
fn tips_deadline() -> Int {
  word =
    tip(:kettle).words().list().last_where(word => word.has(':')) else panic("the tip names a time")
  numbers = word.replace(".", "").split(':').list().filter_map(part => part.to_int())
  ((numbers[0] - 9) * 60 + numbers[1]) * ticks_per_minute
}

// The ticks from a kettle to its feed, and from the end of that to the tap.
type Round = (Int, Int)

fn expect_tip_wins(rounds: [Round]) {
  var night = Night(Level.kettle.setup())
  for i, (feed_delay, tap_delay) in rounds {
    run_until(edit night, night.schedule[i].tick_in_hour() + feed_delay)
    hold(edit night, feed_ticks)
    run(edit night, tap_delay)
    hold(edit night, tap_ticks)
  }

  while night.pigs[0].is_squealing() { night.advance() }
  expect night.tick < tips_deadline()
  while night.tick < tips_deadline() {
    var ending = copy night
    hold(edit ending, tap_ticks)
    run_until(edit ending, 182 * ticks_per_minute)
    hold(edit ending, raid_ticks)
    expect ending.pigs[0].expectation(:fridge) == 36 and ending.stage == :over(:snack)
    run(edit night, ticks_per_minute - night.tick % ticks_per_minute)
  }
}

test "doing as the first night's tip says wins it, at any minute that the tip allows" {
  // The last is as slow as "just after" and "soon" could be.
  rounds: List<Round> = [(0, 0), (8, 60), (40, 120)]
  expect_tip_wins([each(rounds), each(rounds)])
}

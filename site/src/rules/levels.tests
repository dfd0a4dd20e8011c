import ./night { Night, raid_ticks, toss_ticks }
import ./time { ticks_per_minute }

// Each move has the minute after nine o'clock at which it begins.
pub type Move = feed(Int) | peek(Int) | raid(Int)

pub fn solution(level: Level) -> List<Move> {
  match level {
    :kettle => [:feed(13), :peek(23), :feed(43), :peek(53), :peek(60), :raid(182)]
    :cuckoo => [
      :feed(21), :peek(31), :feed(81), :peek(91), :feed(141), :peek(151), :peek(168), :raid(182),
    ]
    :gap => [:feed(74), :peek(83), :peek(101), :feed(134), :peek(144), :peek(162), :raid(218)]
    :both_ends => [
      :feed(8), :feed(26), :feed(46), :peek(55), :feed(73), :feed(86), :peek(95), :peek(113),
      :feed(128), :peek(139), :raid(182),
    ]
    :old_habits => [
      :feed(0), :feed(29), :feed(50), :peek(65), :feed(86), :peek(105), :peek(110), :raid(182),
    ]
    :full_house => [:feed(70), :peek(86), :feed(130), :peek(152), :peek(175), :raid(182)]
  }
}

// The tick on which the button goes down, and how many it's held for.
pub fn Move.timing(self) -> (Int, Int) {
  match self {
    :feed(minute) => (minute * ticks_per_minute, toss_ticks)
    :peek(minute) => (minute * ticks_per_minute, 1)
    :raid(minute) => (minute * ticks_per_minute, raid_ticks)
  }
}

pub fn play(level: Level, moves: [Move]) -> Night {
  var night = Night(level.setup())
  for move in moves {
    (start, length) = move.timing()
    while night.tick < start and not night.is_over() { night.advance() }
    night.open_fridge()
    for _ in 0..length { night.advance() }
    night.shut_fridge()
  }

  night
}

test "every night can be won with all three stars" {
  level = each(Level.all)
  night = play(level, solution(level))
  expect night.stage == :over(:snack)
  expect stars(night) == [:snack, :sound_asleep, :spare_leaf]
}

test "no night is won by waiting for midnight" {
  level = each(Level.all)
  for minute in 180..240 { expect stars(play(level, [:raid(minute)])).is_empty() }
}

test "no night is won by empty visits alone" {
  level = each(Level.all)
  peeks = List.filled_by(8, i => Move.peek(i * 22))
  for minute in 180..240 {
    expect stars(play(level, peeks + [:raid(minute)])).is_empty()
  }
}

test "teaching them the cuckoo backfires" {
  moves: List<Move> = [
    :feed(9), :peek(20), :feed(37), :peek(46), :feed(53), :peek(60), :feed(69), :peek(80),
  ]
  for minute in 180..240 {
    expect stars(play(:cuckoo, moves + [:raid(minute)])).is_empty()
  }
}

test "the same lessons win or lose the third night by when the raid begins" {
  lessons = solution(:gap).filter(move => move is not :raid(_))
  expect play(:gap, lessons + [:raid(182)]).stage == :over(:squealed)
  expect play(:gap, lessons + [:raid(218)]).stage == :over(:snack)
}

test "using every leaf costs a star, and so does a noisy evening" {
  feeds = List.filled_by(6, i => Move.feed(13 + i * 30))
  expect stars(play(:kettle, feeds + [:peek(169), :peek(175), :raid(182)]))
    == [:snack, :sound_asleep]
  noise: List<Move> = [:peek(0), :peek(4), :peek(8)]
  expect stars(play(:kettle, noise + solution(:kettle))) == [:snack, :spare_leaf]
}

// The tick of the last time of day that the first night's tip names, or else the evening's end.
fn tips_deadline() -> Int {
  word = tip(:kettle).words().list().last_where(word => word.has(':')) else return time.midnight
  numbers = word.replace(".", "").split(':').list().filter_map(part => part.to_int())
  ((numbers[0] - 9) * 60 + numbers[1]) * ticks_per_minute
}

fn visit(edit night: Night, start: Int, length: Int) {
  while night.tick < start { night.advance() }
  night.open_fridge()
  for _ in 0..length { night.advance() }
  night.shut_fridge()
}

// The ticks from a kettle to its feed, and from the end of that to the tap.
type Round = (Int, Int)

fn expect_tip_wins(rounds: [Round]) {
  var night = Night(Level.kettle.setup())
  for i, (feed_delay, tap_delay) in rounds {
    visit(edit night, night.schedule[i].tick_in_hour() + feed_delay, 20)
    visit(edit night, night.tick + tap_delay, 2)
  }

  while night.pigs[0].is_squealing() { night.advance() }
  expect night.tick < tips_deadline()
  while night.tick < tips_deadline() {
    var ending = copy night
    visit(edit ending, night.tick, 2)
    visit(edit ending, 182 * ticks_per_minute, raid_ticks)
    expect ending.pigs[0].expectation(:fridge) == 36 and ending.stage == :over(:snack)
    for _ in 0..ticks_per_minute - night.tick % ticks_per_minute { night.advance() }
  }
}

test "doing as the first night's tip says wins it, at any minute that the tip allows" {
  // The last is as slow as "just after" and "soon" could be.
  rounds: List<Round> = [(0, 0), (8, 60), (40, 120)]
  expect_tip_wins([each(rounds), each(rounds)])
}

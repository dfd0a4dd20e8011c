// How the tests play a night: on a bare Night, or on an Attempt when its diary or its minutes are
// wanted. The page's tests make the same moves, by ../helpers.tests.
import ./attempt { Attempt }
import ./levels { Level }
import ./night { Night, raid_ticks }
import ./time { ticks_per_minute, ticks_per_second }

// A player holds a feed for a second, which is a little past the toss, and a tap for a tenth.
pub const feed_ticks = ticks_per_second
pub const tap_ticks = ticks_per_second / 10

// Each move has the minute after nine o'clock at which it begins.
pub type Move = feed(Int) | peek(Int) | raid(Int)

pub fn Move.minute(self) -> Int {
  match self {
    :feed(minute) | :peek(minute) | :raid(minute) => minute
  }
}

// The tick on which the button goes down.
pub fn Move.start(self) -> Int { @minute() * ticks_per_minute }

// How many ticks it's held for.
pub fn Move.length(self) -> Int {
  match self {
    :feed(_) => feed_ticks
    :peek(_) => tap_ticks
    :raid(_) => raid_ticks
  }
}

// These win each night with three stars.
pub fn solution(level: Level) -> List<Move> {
  match level {
    :kettle => [:feed(13), :peek(23), :feed(43), :peek(53), :peek(60), :raid(182)]
    :cuckoo => [
      :feed(21), :peek(31), :feed(81), :peek(91), :feed(141), :peek(151), :peek(168), :raid(182),
    ]
    :gap => [:feed(74), :peek(83), :peek(101), :feed(134), :peek(144), :peek(162), :raid(218)]
    :both_ends => [
      :feed(8), :feed(26), :feed(46), :peek(55), :feed(73), :feed(86), :peek(95), :peek(113),
      :feed(128), :peek(139), :raid(182),
    ]
    :old_habits => [
      :feed(0), :feed(29), :feed(50), :peek(65), :feed(86), :peek(105), :peek(110), :raid(182),
    ]
    :full_house => [:feed(70), :peek(86), :feed(130), :peek(152), :peek(175), :raid(182)]
  }
}

// A solution without its raid.
pub fn lessons(level: Level) -> List<Move> { solution(level).filter(move => move is not :raid(_)) }

// On the first night, these take the baby's meter past half, and teach nothing.
pub const noisy_start: List<Move> = [:peek(0), :peek(4), :peek(8)]

pub fn run(edit night: Night, ticks: Int) {
  for _ in 0..ticks { night.advance() }
}

pub fn run_until(edit night: Night, tick: Int) { run(edit night, tick - night.tick) }

pub fn hold(edit night: Night, ticks: Int) {
  night.open_fridge()
  run(edit night, ticks)
  night.shut_fridge()
}

pub fn play(level: Level, moves: [Move]) -> Night {
  var night = Night(level.setup())
  for move in moves {
    run_until(edit night, move.start())
    hold(edit night, move.length())
  }

  night
}

pub fn play_until(edit attempt: Attempt, tick: Int) {
  while attempt.night.tick < tick and not attempt.night.is_over() { attempt.play(:tick) }
}

pub fn make_moves(edit attempt: Attempt, moves: [Move]) {
  for move in moves {
    play_until(edit attempt, move.start())
    attempt.play(:open)
    play_until(edit attempt, move.start() + move.length())
    attempt.play(:shut)
  }
}

pub fn attempt_with(level: Level, moves: [Move], until_minute: Int = 0) -> Attempt {
  var attempt = Attempt(level.setup())
  make_moves(edit attempt, moves)
  play_until(edit attempt, until_minute * ticks_per_minute)
  attempt
}

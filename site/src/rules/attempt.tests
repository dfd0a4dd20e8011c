import ./levels { Level, stars }
import ./playing { Move, attempt_with, make_moves, play_until }

// The tick, Biscuit's fridge and kettle, and the leaves.
fn figures(attempt: Attempt) -> List<Int> {
  pig = attempt.night.pigs[0]
  [
    attempt.night.tick,
    pig.expectation(:fridge),
    pig.expectation(:kettle),
    attempt.night.leaves_left,
  ]
}

test "a minute is the moment before any press in it, and gives way if the fridge was open" {
  attempt = attempt_with(:kettle, [:feed(13), :peek(23), :feed(43)], until_minute: 50)
  expect figures(attempt.back_at(50)) == [400, 76, 64, 4]
  expect figures(attempt.back_at(38)) == [304, 60, 40, 5]
  expect figures(attempt.back_at(16)) == [128, 100, 40, 5]
  for minute in 13..=15 { expect figures(attempt.back_at(minute)) == [104, 100, 0, 6] }
  expect not attempt.back_at(13).night.pigs[0].is_hearing(:fridge)
  expect attempt.back_at(13).night.pigs[0].echo(:kettle) == 52
  expect attempt.back_at(0) == Attempt(Level.kettle.setup())
}

test "a door that's let go just after the clock turns was open at that minute" {
  var attempt = Attempt(Level.kettle.setup())
  attempt.play(:open)
  play_until(edit attempt, 8)
  attempt.play(:shut)
  expect attempt.back_at(1).night.tick == 0
}

test "a hold that runs into midnight leaves the door shut at midnight" {
  expect attempt_with(:kettle, [:feed(179)]).back_at(180).night.tick == 1440
}

test "a baby that was woken in what's undone costs no star" {
  var attempt = attempt_with(:kettle, [:feed(13)] + List.filled_by(12, i => Move.peek(23 + 2 * i)))
  expect attempt.night.stage == :over(:baby_woke) and attempt.night.tick / 8 == 41
  attempt = attempt.back_at(24)
  expect attempt.night.pigs[0].is_squealing() and figures(attempt) == [192, 100, 40, 5]
  play_until(edit attempt, 27 * 8)
  expect figures(attempt) == [216, 60, 40, 5]
  make_moves(edit attempt, [:feed(43), :peek(53), :peek(60), :raid(182)])
  expect stars(attempt.night).size == 3 and attempt.night.leaves_left == 4
}

type Wait = Int where 0 <= it <= 400
type Hold = Int where 0 <= it <= 40
type Turn = press(Wait, Hold) | go_back(EveningMinute)
type Turns = List<Turn> where it.size <= 20

// Plays these presses, each from one tick to another, on a bare night that never goes back.
fn straight_through(setup: Setup, presses: [(Int, Int)], end: Int) -> (Night, List<Entry>) {
  var night = Night(setup), diary = List<Entry>()
  loop {
    tick = night.tick
    for (down, up) in presses {
      if down == tick and not night.is_over() {
        night.open_fridge()
        diary.push(Entry { tick, event: :noise(:fridge) })
      }

      if up == tick { night.shut_fridge() }
    }

    if tick == end or night.is_over() { return (night, diary) }
    before = copy night
    night.advance()
    for event in events_between(before, night) { diary.push(Entry { tick: tick + 1, event }) }
  }
}

test "however often it goes back, the night and its diary are those of the kept presses" (
  level: Level,
  turns: Turns,
) {
  set_time_limit(120s)
  var attempt = Attempt(level.setup()), kept = List<(Int, Int)>()
  for turn in turns {
    match turn {
      :press(wait, hold) => {
        play_until(edit attempt, attempt.night.tick + wait)
        down = attempt.night.tick
        attempt.play(:open)
        play_until(edit attempt, down + hold)
        attempt.play(:shut)
        kept.push((down, attempt.night.tick))
      }
      :go_back(wanted) => {
        minute = wanted % (latest_minute(attempt.night.tick) + 1)
        var tick = minute * 8

        // Midnight shuts the door, unless the baby wakes on the stroke of it.
        is_midnight = minute == 180 and (attempt.night.tick > 1440 or attempt.night.held is none)
        while not is_midnight and kept.any(((down, up)) => down < tick <= up) { tick -= 8 }
        attempt = attempt.back_at(minute)
        expect attempt.night.tick == tick and attempt.night.held is none
        kept.retain(((down, _)) => down < tick)
      }
    }

    expect (attempt.night, attempt.diary)
      == straight_through(level.setup(), kept, attempt.night.tick)
  }
}

import ./attempt { Attempt }
import ./levels { Level }
import ./playing { Move, attempt_with, play_until }

fn describe(attempt: Attempt) -> List<Text> {
  visits_in(attempt.diary).map(visit => {
    lessons = visit.lessons.map(it => ", {it.character.name} {it.sound.name} {it.from}>{it.to}")
    "{visit.tick / 8} {visit.kind().name} {visit.leaves}{lessons.join("")}"
  })
}

test "a visit has the gains from its leaf or the fridge's loss, but not a kettle that faded alone" {
  attempt = attempt_with(:kettle, [:feed(13), :peek(23), :feed(43)], until_minute: 90)
  expect attempt.night.pigs[0].expectation(:kettle) < 64
  expect describe(attempt) == [
    "13 feed 1, biscuit kettle 0>40",
    "23 empty 0, biscuit fridge 100>60",
    "43 feed 1, biscuit fridge 60>76, biscuit kettle 40>64",
  ]
}

test "the last leaf is a gain for one pig and a loss for the other" {
  moves: List<Move> = [
    :feed(21), :peek(31), :feed(81), :peek(91), :feed(141), :peek(151), :feed(163),
  ]
  expect describe(attempt_with(:cuckoo, moves, until_minute: 180)).last()
    == "163 feed 1, biscuit fridge 40>64, mabel fridge 37>20"
}

test "visits that run together give their lesson to the last" {
  moves: List<Move> = [:feed(13), :peek(23), :peek(25), :peek(42), :feed(44)]
  expect describe(attempt_with(:kettle, moves))[1..] == [
    "23 empty 0",
    "25 empty 0, biscuit fridge 100>60",
    "42 empty 0",
    "44 feed 1, biscuit fridge 60>76, biscuit kettle 40>64",
  ]
}

test "a visit that begins on the very tick that the fridge fades doesn't take that lesson" {
  var attempt = attempt_with(:kettle, [:feed(13), :peek(23)])
  play_until(edit attempt, 23 * 8 + 30)
  attempt.play(:open)
  expect describe(attempt)[1..] == ["23 empty 0, biscuit fridge 100>60", "26 empty 0"]
}

test "a tap before midnight keeps a lesson that comes after it, and the raid teaches nothing" {
  attempt = attempt_with(:kettle, [:feed(163), :peek(179), :raid(190)])
  expect describe(attempt)[1..] == ["179 empty 0, biscuit fridge 100>60", "190 raid 0"]
}

test "a long hold is empty once the lettuce has run out" {
  visits = visits_in(attempt_with(:kettle, List.filled_by(7, i => Move.feed(i * 20))).diary)
  expect visits.map(visit => visit.kind())[5..] == [:feed, :empty]
}

test "a visit is tried again from five minutes before, between nine and midnight" {
  minutes = [0, 4, 5, 6, 43, 182, 185, 218]
  expect minutes.map(minute => Int(Visit { tick: minute * 8 + 7 }.run_up()))
    == [0, 0, 0, 1, 38, 177, 180, 180]
}

type Gap = Int where 0 <= it <= 120
type Length = Int where 0 <= it <= 40

test "every press is a visit, and the visits account for every leaf and each pig's fridge" (
  level: Level,
  presses: List<(Gap, Length)>,
) {
  set_time_limit(120s)
  var attempt = Attempt(level.setup()), starts = List<Int>()
  for (gap, length) in presses {
    play_until(edit attempt, attempt.night.tick + gap)
    if attempt.night.is_over() { break }
    starts.push(attempt.night.tick)
    attempt.play(:open)
    play_until(edit attempt, attempt.night.tick + length)
    attempt.play(:shut)
  }

  visits = visits_in(attempt.diary)
  expect visits.map(visit => Int(visit.tick)) == starts
  expect visits.sum(visit => visit.leaves) == level.setup().leaves - attempt.night.leaves_left
  for i, pig in attempt.night.pigs {
    var fridge: Int = level.setup().pigs[i].expectation(:fridge)
    for visit in visits {
      for lesson in visit.lessons {
        if lesson.character != pig.character or lesson.sound != :fridge { continue }
        expect lesson.from == fridge and (lesson.to < fridge or visit.kind() == :feed)
        fridge = lesson.to
      }
    }

    expect fridge == pig.expectation(:fridge)
  }
}

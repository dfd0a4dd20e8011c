import ./playing { attempt_with, lessons, play_until }
import ./time { EveningMinute, latest_minute }

// A player's browser may hold text like this, so it has to go on meaning the same.
const after_a_feed = `{"level":"kettle","steps":[{"ticks":104},"open",{"ticks":20},"shut",{"ticks":36}],"has_gone_back":false,"has_midnight_card":false}`

test "a night is written as its presses and the ticks between them" {
  attempt = attempt_with(:kettle, [:feed(13)], until_minute: 20)
  expect write(:kettle, attempt, false) == after_a_feed
  expect read_back(after_a_feed) == KeptNight { level: :kettle, attempt, has_midnight_card: false }
}

test "each of the six nights is found by the name that it was kept under" {
  names = ["kettle", "cuckoo", "gap", "both_ends", "old_habits", "full_house"]
  number = each(1..=6)
  expect read_back(after_a_feed.replace("kettle", names[number - 1]))?.level.number() == number
}

test "text that isn't a night in play can't be read" {
  (good, bad) = each(
    (after_a_feed, ""),
    (after_a_feed, "nonsense"),
    (after_a_feed, "null"),
    (after_a_feed, `{}`),
    ("false}", "fal"),
    ("kettle", "toaster"),
    ("shut", "slam"),
    ("36", "-36"),
    ("36", "3.6"),
    // The player would have dozed off at one o'clock.
    ("36", "1796"),
    ("36", "9000000000000000"),
    // The raid is wheeked by its very last step.
    (`36}`, `1316},"open"`),
    // It's 9:20, and then a tick past midnight.
    (`card":false`, `card":true`),
    (
      `36}],"has_gone_back":false,"has_midnight_card":false`,
      `1317}],"has_gone_back":false,"has_midnight_card":true`,
    ),
  )
  expect read_back(after_a_feed.replace(good, bad)) is none
}

test "the last tick before dozing off can still be read" {
  expect read_back(after_a_feed.replace("36", "1795"))?.attempt.night.tick == 1919
}

test "a raid comes back with the door open, and one that's won doesn't come back" {
  var attempt = attempt_with(:kettle, lessons(:kettle), until_minute: 182)
  attempt.play(:open)
  play_until(edit attempt, 182 * 8 + 119)
  kept = read_back(write(:kettle, attempt, false))
  expect kept?.attempt == attempt and attempt.night.held == 119
  attempt.play(:tick)
  expect attempt.night.stage == :over(:snack) and read_back(write(:kettle, attempt, false)) is none
}

type Wait = Int where 0 <= it <= 500
type Hold = Int where 0 <= it <= 40
type Turn = wait(Wait) | hold(Hold) | let_go | go_back(EveningMinute)
type Turns = List<Turn> where it.size <= 16

test "wherever a night is left, it comes back as from a pause, with its diary and every minute" (
  level: Level,
  turns: Turns,
) {
  set_time_limit(120s)
  var attempt = Attempt(level.setup())
  for turn in turns {
    match turn {
      :wait(ticks) => play_until(edit attempt, attempt.night.tick + ticks)
      :hold(ticks) => {
        attempt.play(:open)
        play_until(edit attempt, attempt.night.tick + ticks)
      }
      :let_go => attempt.play(:shut)
      :go_back(minute) =>
        attempt = attempt.back_at(minute % (latest_minute(attempt.night.tick) + 1))
    }

    has_midnight_card = attempt.night.stage == :lurking and attempt.night.tick == 1440
    kept = read_back(write(level, attempt, has_midnight_card))
    if attempt.night.is_over() {
      expect kept is none
      continue
    }

    var paused = copy attempt
    if paused.night.stage == :evening and paused.night.held is not none { paused.play(:shut) }
    expect kept == KeptNight { level, attempt: paused, has_midnight_card }
  }
}

// A night in play, as text that can outlast the page. Only what the player did is written down, and
// the rules work out the rest again, so no text can bring back a night that couldn't have happened.
import json { Json }
import ./attempt { Attempt, Step, after_step, played_through, stays_over }
import ./levels { Level }
import ./night { Night }
import ./time { midnight }

// The steps alone don't tell the Midnight card from a pause just after it.
pub data KeptNight { level: Level, attempt: Attempt, has_midnight_card: Bool }

// Nearly every step is a tick, so a run of them is written as its length.
type PackedStep = open | shut | ticks(Size)

data Record { level: Level, steps: List<PackedStep>, has_gone_back: Bool, has_midnight_card: Bool }

PackedStep is Json
Record is Json { is_saved = true }

pub fn write(level: Level, attempt: Attempt, has_midnight_card: Bool) -> Text {
  steps = pack(attempt.steps)
  json.encode(Record { level, steps, has_gone_back: attempt.has_gone_back, has_midnight_card })
}

// Nobody is holding the button yet, so an evening's door is shut, as it is by a pause.
pub fn read_back(text: Str) -> KeptNight? {
  // Whatever the text, what comes back is a night that could be played, and that isn't over.
  claim if result is some(kept) { is_in_play(kept) }

  Record { level, steps, has_gone_back, has_midnight_card } = try json.try_decode<Record>(text)
  var attempt = try replay(level, steps, has_gone_back)
  is_at_midnight = attempt.night.stage == :lurking and attempt.night.tick == midnight
  if has_midnight_card and not is_at_midnight { return none }
  if attempt.night.stage == :evening and attempt.night.held is not none { attempt.play(:shut) }
  KeptNight { level, attempt, has_midnight_card }
}

spec fn is_in_play(kept: KeptNight) -> Bool {
  night = kept.attempt.night
  night == played_through(Night(kept.level.setup()), kept.attempt.steps)
    and not night.is_over()
    and (not kept.has_midnight_card or (night.stage == :lurking and night.tick == midnight))
}

// Nothing happens in the house while the player is away, except that an evening's door is shut.
pub proof fn comes_back_as_it_was_left(left: KeptNight) {
  require is_in_play(left)
  claim if write(left.level, left.attempt, left.has_midnight_card) returns text {
    if read_back(text) returns found { found is some(kept) and is_as_left(kept, left) }
  }
}

spec fn is_as_left(kept: KeptNight, left: KeptNight) -> Bool {
  (before, after) = (left.attempt, kept.attempt)
  kept.level == left.level
    and kept.has_midnight_card == left.has_midnight_card
    and after.has_gone_back == before.has_gone_back
    and if before.night.stage == :evening and before.night.held is not none {
      after.steps == before.steps + [:shut] and after.night == after_step(before.night, :shut)
    } else {
      after.steps == before.steps and after.night == before.night
    }
}

spec fn unpacked(steps: [PackedStep]) -> [Step] {
  steps.flat_map(packed => match packed {
    :open => repeated(:open, 1)
    :shut => repeated(:shut, 1)
    :ticks(count) => repeated(:tick, count)
  })
}

spec fn repeated(step: Step, count: Int) -> [Step] {
  claim result.size == max(count, 0) and every item in result { item == step }

  if count <= 0 { [] } else { repeated(step, count - 1) + [step] }
}

fn pack(steps: [Step]) -> List<PackedStep> {
  claim unpacked(result) == steps

  var packed = List<PackedStep>()
  for done, step in steps {
    invariant unpacked(packed) == steps[..done]

    match step {
      :open => packed.push(:open)
      :shut => packed.push(:shut)
      :tick => if packed.last() is some(:ticks(count)) {
        packed[packed.size - 1] = :ticks(count + 1)
      } else {
        packed.push(:ticks(1))
      }
    }
  }

  packed
}

table unpack(packed: PackedStep) -> (Step, Size) {
  :open         => (:open, 1)
  :shut         => (:shut, 1)
  :ticks(count) => (:tick, count)
}

// Gives none if the night ends. Every night does, so even an absurd count of ticks is soon refused.
fn replay(level: Level, steps: [PackedStep], has_gone_back: Bool) -> Attempt? {
  spec start = Night(level.setup())
  claim (result is none) == played_through(start, unpacked(steps)).is_over()
  claim if result is some(replayed) {
    replayed.steps == unpacked(steps)
      and replayed.night == played_through(start, replayed.steps)
      and replayed.has_gone_back == has_gone_back
  }

  var attempt = Attempt(level.setup(), has_gone_back: has_gone_back)
  for i, packed in steps {
    invariant attempt.steps == unpacked(steps[..i]) and attempt.has_gone_back == has_gone_back
    invariant attempt.night == played_through(start, attempt.steps) and not attempt.night.is_over()

    (step, count) = unpack(packed)
    for done in 0..count {
      invariant attempt.steps == unpacked(steps[..i]) + repeated(step, done)
        and attempt.has_gone_back == has_gone_back
      invariant attempt.night == played_through(start, attempt.steps)
        and not attempt.night.is_over()

      attempt.play(step)
      if attempt.night.is_over() {
        proof stays_over(start, unpacked(steps), attempt.steps.size)
        return none
      }
    }
  }

  attempt
}

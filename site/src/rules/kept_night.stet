// A night in play, as text that can outlast the page. Only what the player did is written down, and
// the rules work out the rest again, so no text can bring back a night that couldn't have happened.
import json { Json }
import ./attempt { Attempt, Step }
import ./levels { Level }
import ./time { midnight }

// The steps alone don't tell the Midnight card from a pause just after it.
pub data KeptNight { level: Level, attempt: Attempt, has_midnight_card: Bool }

// Nearly every step is a tick, so a run of them is written as its length.
type PackedStep = open | shut | ticks(Size)

data Record { level: Level, steps: List<PackedStep>, has_gone_back: Bool, has_midnight_card: Bool }

PackedStep is Json
Record is Json { is_saved = true }

pub fn write(level: Level, attempt: Attempt, has_midnight_card: Bool) -> Text {
  steps = pack(attempt.steps)
  json.encode(Record { level, steps, has_gone_back: attempt.has_gone_back, has_midnight_card })
}

// Nobody is holding the button yet, so an evening's door is shut, as it is by a pause.
pub fn read_back(text: Str) -> KeptNight? {
  Record { level, steps, has_gone_back, has_midnight_card } = try json.try_decode<Record>(text)
  var attempt = try replay(Attempt(level.setup(), has_gone_back: has_gone_back), steps)
  is_at_midnight = attempt.night.stage == :lurking and attempt.night.tick == midnight
  if has_midnight_card and not is_at_midnight { return none }
  if attempt.night.stage == :evening and attempt.night.held is not none { attempt.play(:shut) }
  KeptNight { level, attempt, has_midnight_card }
}

fn pack(steps: [Step]) -> List<PackedStep> {
  var packed = List<PackedStep>()
  for step in steps {
    match step {
      :open => packed.push(:open)
      :shut => packed.push(:shut)
      :tick => if packed.last() is some(:ticks(count)) {
        packed[packed.size - 1] = :ticks(count + 1)
      } else {
        packed.push(:ticks(1))
      }
    }
  }

  packed
}

table unpack(packed: PackedStep) -> (Step, Size) {
  :open         => (:open, 1)
  :shut         => (:shut, 1)
  :ticks(count) => (:tick, count)
}

// Gives none if the night ends. Every night does, so even an absurd count of ticks is soon refused.
fn replay(take attempt: Attempt, steps: [PackedStep]) -> Attempt? {
  for packed in steps {
    (step, count) = unpack(packed)
    for _ in 0..count {
      attempt.play(step)
      if attempt.night.is_over() { return none }
    }
  }

  attempt
}

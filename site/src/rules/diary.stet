// What has happened so far tonight. The rules never read this: it's for the drawings and the
// sounds.
import ./night { Night }
import ./pig { Character, Pig }
import ./sound { Sound }

pub data Lesson { character: Character, sound: Sound, from: Int, to: Int }

pub type Event = noise(Sound) | leaf(Character) | lesson(Lesson)

pub data Entry { tick: Int, event: Event }

// What happened in the one press or tick that took the night from `before` to `after`.
pub fn events_between(before: Night, after: Night) -> List<Event> {
  var events = List<Event>()
  if before.held is none and after.held is not none { events.push(:noise(:fridge)) }
  if after.tick == before.tick { return events }
  for noise in after.schedule {
    if noise.is_made_at(after.tick) { events.push(:noise(noise.sound)) }
  }

  for i, pig in after.pigs { events.extend(changes(before.pigs[i], pig)) }
  events
}

fn changes(before: Pig, after: Pig) -> List<Event> {
  var events = List<Event>()
  character = after.character
  if after.leaves_eaten > before.leaves_eaten { events.push(:leaf(character)) }
  for sound in Sound.all {
    (from, to) = (before.expectation(sound), after.expectation(sound))
    if from != to { events.push(:lesson(Lesson { character, sound, from, to })) }
  }

  events
}

// One expectation over the night, as the tick and the new value at each change.
pub fn history(diary: [Entry], pig: Pig, sound: Sound) -> List<(Int, Int)> {
  var points = List<(Int, Int)>()
  for entry in diary {
    :lesson(lesson) = entry.event else continue
    if lesson.character != pig.character or lesson.sound != sound { continue }
    if points.is_empty() { points.push((0, lesson.from)) }
    points.push((entry.tick, lesson.to))
  }

  if points.is_empty() { [(0, pig.expectation(sound))] } else { points }
}

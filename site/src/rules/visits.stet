// The visits to the fridge, and what each of them taught.
import ./diary { Entry, Lesson }
import ./time { EveningMinute, latest_minute, midnight, ticks_per_minute }

const run_up_minutes = 5

pub table Kind | label: Str {
  feed         | "Feed"
  empty        | "Empty"
  raid         | "Raid"
}

pub data Visit { tick: Size, leaves: Int = 0, lessons: List<Lesson> = [] }

// A long hold is empty too, once the lettuce has run out.
pub fn Visit.kind(self) -> Kind {
  if @tick >= midnight { :raid } else if @leaves > 0 { :feed } else { :empty }
}

// The minute from which to try this visit again.
pub fn Visit.run_up(self) -> EveningMinute {
  latest_minute(max(@tick - run_up_minutes * ticks_per_minute, 0))
}

// Opening the door renews its sound in every pig's ears, so a lesson belongs to the latest visit.
pub fn visits_in(diary: [Entry]) -> List<Visit> {
  var visits = List<Visit>()
  for entry in diary {
    match entry.event {
      :noise(:fridge) => visits.push(Visit { tick: entry.tick })
      :leaf(_) => visits[visits.size - 1].leaves += 1
      :lesson(lesson) if is_from_visit(lesson) => visits[visits.size - 1].lessons.push(lesson)
      else => {}
    }
  }

  visits
}

// Every gain comes from a leaf, but the household's noises fade whether or not anyone visits.
fn is_from_visit(lesson: Lesson) -> Bool { lesson.to > lesson.from or lesson.sound == :fridge }

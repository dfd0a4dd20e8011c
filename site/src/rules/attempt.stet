// One try at a night, with all that's been done in it, so that the clock can be turned back.
import ./diary { Entry, events_between }
import ./night { Night, Setup }
import ./time { EveningMinute, latest_minute, midnight, midnight_minute, ticks_per_minute }

// The door opens, the door shuts, or a tick goes by.
pub type Step = open | shut | tick

// The night as the clock reached a minute, and how many steps and diary entries had led to it.
data Bookmark { night: Night, steps: Size, entries: Size }

pub type Attempt {
  pub readonly night: Night,
  pub readonly diary: List<Entry> = [],
  pub readonly steps: List<Step> = [],
  // Going back to nine o'clock is a fresh try, and doesn't count.
  pub readonly has_gone_back: Bool = false,
  // There's one for each minute from nine o'clock, up to midnight.
  bookmarks: List<Bookmark>,
}

pub fn Attempt.new(setup: Setup) -> Attempt {
  night = Night(setup)
  Attempt { night, bookmarks: [Bookmark { night, steps: 0, entries: 0 }] }
}

pub fn Attempt.play(edit self, step: Step) {
  before = copy @night
  @night = after_step(before, step)
  @steps.push(step)
  for event in events_between(before, @night) { @diary.push(Entry { tick: @night.tick, event }) }
  if @night.tick == @bookmarks.size * ticks_per_minute and @night.tick <= midnight {
    @bookmarks.push(Bookmark { night: @night, steps: @steps.size, entries: @diary.size })
  }
}

fn after_step(take night: Night, step: Step) -> Night {
  match step {
    :open => night.open_fridge()
    :shut => night.shut_fridge()
    :tick => night.advance()
  }

  night
}

pub fn Attempt.at_midnight(self) -> Night? { @bookmarks.get(midnight_minute)?.night }

// The attempt as it stood when the clock reached this minute, before any press in it. If the fridge
// was open then, it's as it stood at the latest earlier minute when the fridge was shut.
pub fn Attempt.back_at(self, minute: EveningMinute) -> Attempt {
  require minute <= latest_minute(@night.tick)

  kept = @bookmarks[..minute + 1].find_last_where(bookmark => bookmark.night.held is none)
    else panic("the fridge is shut at nine o’clock")
  bookmark = @bookmarks[kept]
  Attempt {
    night: bookmark.night,
    diary: @diary[..bookmark.entries],
    steps: @steps[..bookmark.steps],
    has_gone_back: kept > 0,
    bookmarks: @bookmarks[..kept + 1],
  }
}

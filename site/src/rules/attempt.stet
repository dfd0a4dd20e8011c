// One try at a night, with all that's been done in it, so that the clock can be turned back.
import ./diary { Entry, events_between }
import ./night { Night, Setup }
import ./time { EveningMinute, latest_minute, midnight, midnight_minute, ticks_per_minute }

// The door opens, the door shuts, or a tick goes by.
pub type Step = open | shut | tick

// The night as the clock reached a minute, and how many steps and diary entries had led to it.
data Bookmark { night: Night, steps: Size, entries: Size }

pub type Attempt {
  pub readonly night: Night,
  pub readonly diary: List<Entry> = [],
  pub readonly steps: List<Step> = [],
  // Going back to nine o'clock is a fresh try, and doesn't count.
  pub readonly has_gone_back: Bool = false,
  // There's one for each minute from nine o'clock, up to midnight.
  bookmarks: List<Bookmark>,
}
  // However often it has gone back, the night is what the kept steps make of its beginning.
  claim @night == played_through(@bookmarks[0].night, @steps)
  claim @bookmarks.size == min(@night.tick, midnight) / ticks_per_minute + 1
  claim @bookmarks[0].steps == 0 and @bookmarks[0].night.held is none
  // Each bookmark was made as the clock turned to its minute, and so before any press in it.
  claim every minute, bookmark in @bookmarks {
    bookmark.night.tick == minute * ticks_per_minute
      and bookmark.steps <= @steps.size
      and bookmark.night == played_through(@bookmarks[0].night, @steps[..bookmark.steps])
      and (bookmark.steps == 0
        or played_through(@bookmarks[0].night, @steps[..bookmark.steps - 1]).tick
          < bookmark.night.tick)
  }
  claim every later, bookmark in @bookmarks {
    every earlier in 0..later { @bookmarks[earlier].steps <= bookmark.steps }
  }

pub spec fn played_through(start: Night, steps: [Step]) -> Night {
  last = steps.last() else return start
  before = played_through(start, steps[..steps.size - 1])
  if before.is_over() { before } else { after_step(before, last) }
}

pub proof fn stays_over(start: Night, steps: [Step], count: Int) {
  require 0 <= count <= steps.size and played_through(start, steps[..count]).is_over()
  claim played_through(start, steps).is_over()

  if count < steps.size { stays_over(start, steps[..steps.size - 1], count) }
}

pub fn Attempt.new(setup: Setup, has_gone_back: Bool = false) -> Attempt {
  claim result.night == Night(setup) and result.steps.is_empty()
  claim result.has_gone_back == has_gone_back

  night = Night(setup)
  Attempt { night, has_gone_back, bookmarks: [Bookmark { night, steps: 0, entries: 0 }] }
}

pub fn Attempt.play(edit self, step: Step) {
  claim @steps == old @steps + [step] and @night == after_step(old @night, step)
  claim @bookmarks[0] == old @bookmarks[0] and @has_gone_back == old @has_gone_back

  before = copy @night
  @night = after_step(before, step)
  @steps.push(step)
  for event in events_between(before, @night) { @diary.push(Entry { tick: @night.tick, event }) }
  if @night.tick == @bookmarks.size * ticks_per_minute and @night.tick <= midnight {
    @bookmarks.push(Bookmark { night: @night, steps: @steps.size, entries: @diary.size })
  }
}

pub fn after_step(take night: Night, step: Step) -> Night {
  match step {
    :open => night.open_fridge()
    :shut => night.shut_fridge()
    :tick => night.advance()
  }

  night
}

pub fn Attempt.at_midnight(self) -> Night? {
  claim (result is none) == (@night.tick < midnight)
  claim if result is some(night) { night.tick == midnight }

  @bookmarks.get(midnight_minute)?.night
}

// The attempt as it stood when the clock reached this minute, before any press in it. If the fridge
// was open then, it's as it stood at the latest earlier minute when the fridge was shut.
pub fn Attempt.back_at(self, minute: EveningMinute) -> Attempt {
  require minute <= latest_minute(@night.tick)
  spec used = result.bookmarks.size - 1
  claim used <= minute and result.night == @bookmarks[used].night and result.night.held is none
  claim every later in used + 1..=minute { @bookmarks[later].night.held is not none }
  claim result.steps == @steps[..@bookmarks[used].steps] and result.bookmarks[0] == @bookmarks[0]
  claim result.has_gone_back == (result.night.tick > 0)

  kept = @bookmarks[..minute + 1].find_last_where(bookmark => bookmark.night.held is none)
    else panic("the fridge is shut at nine o’clock")
  bookmark = @bookmarks[kept]
  Attempt {
    night: bookmark.night,
    diary: @diary[..bookmark.entries],
    steps: @steps[..bookmark.steps],
    has_gone_back: kept > 0,
    bookmarks: @bookmarks[..kept + 1],
  }
}

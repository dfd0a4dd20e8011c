// The stars and the "in one go" marks that have been earned, which the browser keeps in
// localStorage.
import json { Json }
import storage
import ./backups { Win }
import ./rules/levels { Level, StarCount }
import ./stores { progress_key }

// The best result of each night, by the night's name.
data Progress {
  stars: Map<Text, StarCount> = Map(),
  // The nights that have been won, but never in one go. It's these that are listed, so that a night
  // that was won before there was a way back has its mark.
  unmarked: List<Text> = [],
}

Progress is Json

fn Progress.best(self, night: Str) -> Int { @stars.get(night) else 0 }

fn Progress.has_mark(self, night: Str) -> Bool { @best(night) > 0 and not @unmarked.has(night) }

fn Progress.add_win(edit self, night: Str, stars: StarCount, is_one_go: Bool) {
  require stars > 0
  claim @best(night) == max(old @best(night), stars)
  claim @has_mark(night) == (old @has_mark(night) or is_one_go)
  claim every other: Text {
    other == night
      or (@best(other) == old @best(other) and @has_mark(other) == old @has_mark(other))
  }

  is_marked = is_one_go or @has_mark(night)
  @unmarked.retain(other => other != night)
  if not is_marked { @unmarked.push(night) }
  @stars[night] = max(stars, @best(night))
}

live saved = storage.slot(progress_key, Progress {})

pub fn best_stars(level: Level) -> Int { @saved.value.best(level.name) }

pub fn has_mark(level: Level) -> Bool { @saved.value.has_mark(level.name) }

pub fn first_unwon() -> Level {
  Level.all.first_where(level => best_stars(level) == 0) else :kettle
}

pub fn award(level: Level, stars: StarCount, is_one_go: Bool) {
  if stars > 0 {
    @saved.change(it => it.add_win(level.name, stars, is_one_go))
    backups.save_win(Win { level, stars, is_one_go })
  }
}

// Puts back a win from the backups, if a crash has taken it.
pub fn restore(win: Win) {
  Win { level, stars, is_one_go } = win
  if stars > best_stars(level) or (stars > 0 and is_one_go and not has_mark(level)) {
    @saved.change(it => it.add_win(level.name, stars, is_one_go))
  }
}

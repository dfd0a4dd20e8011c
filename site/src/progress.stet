// The stars that have been earned, which the browser keeps between visits.
import json { Json }
import storage
import ./rules/levels { Level }

type StarCount = Int where 0 <= it <= 3

// The best result of each night, by the night's name.
data Progress { stars: Map<Text, StarCount> = Map() }
Progress is Json

live saved = storage.slot("progress", Progress {})

pub fn best_stars(level: Level) -> Int { @saved.value.stars.get(level.name) else 0 }

pub fn first_unwon() -> Level {
  Level.all.first_where(level => best_stars(level) == 0) else :kettle
}

pub fn award(level: Level, stars: StarCount) {
  if stars <= best_stars(level) { return }
  @saved.change(it => it.stars[level.name] = max(stars, it.stars.get(level.name) else 0))
}

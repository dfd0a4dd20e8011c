// The one night that the browser keeps, for all of its tabs. It isn't a slot, since a tab has no
// use for what another saves while it's open, and a slot never gives its room back.
import ./rules/attempt { Attempt }
import ./rules/kept_night { KeptNight }
import ./rules/levels { Level }

// The stars have a key of their own, and the claims below say that nothing here writes to it.
const night_key = "night"

pub fn find() -> KeptNight? {
  claim never uses Storage.set

  kept_night.read_back(try Storage.get(:local, night_key))
}

pub fn keep(level: Level, attempt: Attempt, has_midnight_card: Bool) {
  claim before Storage.set(_, key, _) { key == "night" }

  text = kept_night.write(level, attempt, has_midnight_card)

  // A save that fails leaves the last one behind, which is out of date and may be of another night.
  if not Storage.set(:local, night_key, text) { throw_away() }
}

pub fn throw_away() {
  claim before Storage.set(_, key, value) { key == "night" and value is none }

  _ = Storage.set(:local, night_key, none)
}

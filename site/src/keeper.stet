// The one night that the browser keeps, for all of its tabs. It isn't a slot, since a tab has no
// use for what another saves while it's open, and a slot never gives its room back.
import ./rules/attempt { Attempt }
import ./rules/kept_night { KeptNight }
import ./rules/levels { Level }

const night_key = "night"

pub fn find() -> KeptNight? { kept_night.read_back(try Storage.get(:local, night_key)) }

pub fn keep(level: Level, attempt: Attempt, has_midnight_card: Bool) {
  text = kept_night.write(level, attempt, has_midnight_card)

  // A save that fails leaves the last one behind, which is out of date and may be of another night.
  if not Storage.set(:local, night_key, text) { throw_away() }
}

pub fn throw_away() { _ = Storage.set(:local, night_key, none) }

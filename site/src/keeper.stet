// The one night that the browser keeps in localStorage, for all of its tabs. It isn't a slot, since
// a tab has no use for what another saves while it's open, and a slot never gives its room back.
//
// The stars have keys of their own, and the claims below say that nothing here writes to them.
import ./backups
import ./rules/attempt { Attempt }
import ./rules/kept_night { KeptNight }
import ./rules/levels { Level }
import ./stores { night_key, thrown_away_key }

pub fn find() -> KeptNight? {
  claim never uses Storage.set

  kept_night.read_back(try Storage.get(:local, night_key))
}

pub fn keep(level: Level, attempt: Attempt, has_midnight_card: Bool) {
  claim before Storage.set(_, key, _) { key == "night" or key == "thrown_away" }

  text = kept_night.write(level, attempt, has_midnight_card)

  // A save that fails leaves the last one behind, which is out of date and may be of another night.
  if not Storage.set(:local, night_key, text) { throw_away() }
}

pub fn throw_away() {
  claim before Storage.set(_, key, value) {
    (key == "night" and value is none) or key == "thrown_away"
  }

  if Storage.get(:local, night_key) is none { return }
  count = thrown_away_count() + 1

  // A backup that got ahead without a crash would throw away the next night too.
  if erase_night(count) { backups.save_thrown_away_count(count) }
}

// How many kept nights have been thrown away, as far as localStorage knows.
pub fn thrown_away_count() -> Int { Storage.get(:local, thrown_away_key)?.to_int() else 0 }

// If more nights have been thrown away than are counted here, the kept night is one of them.
pub fn catch_up_to(true_count: Int) {
  claim before Storage.set(_, key, value) {
    (key == "night" and value is none) or key == "thrown_away"
  }

  if true_count > thrown_away_count() { _ = erase_night(true_count) }
}

// Gives false if the new count couldn't be saved.
fn erase_night(new_count: Int) -> Bool {
  _ = Storage.set(:local, night_key, none)
  Storage.set(:local, thrown_away_key, "{new_count}")
}

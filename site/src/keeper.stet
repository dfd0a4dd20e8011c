// The one night that the browser keeps, for all of its tabs. It isn't a slot, since a tab has no
// use for what another saves while it's open, and a slot never gives its room back.
import browser
import ./rules/attempt { Attempt }
import ./rules/kept_night { KeptNight }
import ./rules/levels { Level }

// The stars have keys of their own, and the claims below say that nothing here writes to them.
const night_key = "night"

// A browser that's killed can turn its texts back by a minute, but not its files. So the nights
// that have been thrown away are counted in both, and if the file is ahead, the kept night is one
// of them.
const count_key = "thrown_away"

pub fn find() -> KeptNight? {
  claim never uses Storage.set

  kept_night.read_back(try Storage.get(:local, night_key))
}

pub fn keep(level: Level, attempt: Attempt, has_midnight_card: Bool) {
  claim before Storage.set(_, key, _) { key == "night" or key == "thrown_away" }

  text = kept_night.write(level, attempt, has_midnight_card)

  // A save that fails leaves the last one behind, which is out of date and may be of another night.
  if not Storage.set(:local, night_key, text) { throw_away() }
}

pub fn throw_away() {
  claim before Storage.set(_, key, value) {
    (key == "night" and value is none) or key == "thrown_away"
  }

  if Storage.get(:local, night_key) is none { return }
  count = count_in_texts() + 1

  // A file that got ahead without a crash would throw away the next night too.
  if throw_away_as(count) { file_count(count) }
}

// Finishes any throwing away that a crash has undone, and says whether the night that could be
// found before this call is gone.
pub fn recover() -> Bool {
  claim before Storage.set(_, key, value) {
    (key == "night" and value is none) or key == "thrown_away"
  }

  // Another tab that opens at the same time may put the texts right first.
  at_opening = count_in_texts()
  :found(file) = await Storage.get_file(count_key) else return false
  filed = read_count(await Files.read_text(file))
  if filed > count_in_texts() { _ = throw_away_as(filed) }
  filed > at_opening
}

// Gives false if the count couldn't be saved.
fn throw_away_as(count: Int) -> Bool {
  _ = Storage.set(:local, night_key, none)
  Storage.set(:local, count_key, "{count}")
}

action file_count(count: Int) {
  overlap if running

  claim before Storage.set_file(key, _) { key == "thrown_away" }

  _ = await Storage.set_file(count_key, File(["{count}"], count_key))
}

fn count_in_texts() -> Int { read_count(Storage.get(:local, count_key)) }

fn read_count(text: Text?) -> Int { text?.to_int() else 0 }

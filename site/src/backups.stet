// The copies in IndexedDB, which outlast a killed browser. stores.stet says why they're made.
import browser
import json { Json }
import ./rules/levels { Level, StarCount }
import ./stores { thrown_away_backup_key, win_backup_prefix }

pub data Win { level: Level, stars: StarCount, is_one_go: Bool }

Win is Json { is_saved = true }

// Each result has a key of its own, so that none is ever written over by a worse one.
pub action save_win(win: Win) {
  overlap if running

  name = "{win.level.name}-{win.stars}-{win.is_one_go}"
  _ = await Storage.set_file("{win_backup_prefix}{name}", File([json.encode(win)], name))
}

pub fn read_wins() -> List<Win> {
  var wins = List<Win>()
  files = await Storage.files(win_backup_prefix) else return wins
  for _, (_, file) in files {
    text = await Files.read_text(file) else continue
    if json.try_decode<Win>(text) is some(win) { wins.push(win) }
  }

  wins
}

pub action save_thrown_away_count(count: Int) {
  overlap if running

  claim before Storage.set_file(key, _) { key == "thrown_away" }

  _ = await Storage.set_file(thrown_away_backup_key, File(["{count}"], thrown_away_backup_key))
}

pub fn read_thrown_away_count() -> Int {
  claim never uses Storage.set

  :found(file) = await Storage.get_file(thrown_away_backup_key) else return 0
  (await Files.read_text(file))?.to_int() else 0
}

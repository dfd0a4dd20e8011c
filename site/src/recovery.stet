// Puts right what a crash has undone in localStorage, from the backups in IndexedDB.
import ./backups
import ./clock { Halt }
import ./game
import ./keeper
import ./present
import ./progress
import ./rules/levels { Level }

// If any of this changes, the player has moved on from what the page opened on.
data Whereabouts { level: Level, halt: Halt?, steps_played: Int }

fn whereabouts() -> Whereabouts {
  Whereabouts { level: present.level, halt: clock.halt, steps_played: present.attempt.steps.size }
}

// The page calls this as it opens, on whatever localStorage has.
pub fn recover_from_crash() {
  opened_on = whereabouts()

  // This is read first, since a tab that opens at the same time may put it right meanwhile.
  count_at_opening = keeper.thrown_away_count()
  true_count = await backups.read_thrown_away_count()
  keeper.catch_up_to(true_count)
  for win in await backups.read_wins() { progress.restore(win) }

  // Reading took a moment, and whatever the player has begun in it is left alone.
  has_moved_on = whereabouts() != opened_on
  if has_moved_on { return }

  // With no night to go on with, the first that's still to be won may now be a later one.
  has_night_in_play = present.found is not none and true_count <= count_at_opening
  if not has_night_in_play { game.brief(progress.first_unwon()) }
}

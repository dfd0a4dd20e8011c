// The night that's being played, as it is at present. What the page draws may be an earlier minute.
import ./keeper
import ./progress
import ./rules/attempt { Attempt, Step }
import ./rules/levels { Level, stars }
import ./rules/time { EveningMinute }
import ./speaker

// The night that the browser had kept when this page opened.
pub var found = keeper.find()

pub var level = @found?.level else progress.first_unwon()
pub var attempt = @found?.attempt else Attempt(@level.setup())

pub live stage = @attempt.night.stage
pub live is_over = @attempt.night.is_over()
pub live is_door_open = @attempt.night.held is not none

pub fn start(chosen: Level) {
  @level = chosen
  @attempt = Attempt(chosen.setup())
}

pub fn go_back(minute: EveningMinute) { @attempt = @attempt.back_at(minute) }

pub fn play(step: Step, is_silent: Bool = false) {
  earlier = @attempt.diary.size
  @attempt.play(step)
  if is_silent { return }
  for entry in @attempt.diary[earlier..] { speaker.play_event(entry.event) }
}

// The night is kept as it's played, since a page may go without warning. A pause needn't be kept,
// as that's how any night comes back, and so a tab that's being left never writes over another.
pub fn keep(has_midnight_card: Bool = false) { keeper.keep(@level, @attempt, has_midnight_card) }

// This follows any steps that could have ended the night.
pub fn keep_or_finish(has_midnight_card: Bool = false) {
  :over(ending) = @stage else return keep(has_midnight_card: has_midnight_card)
  speaker.play_ending(ending)

  // The night goes first, in case the stars need its room.
  keeper.throw_away()
  progress.award(@level, stars(@attempt.night).size, not @attempt.has_gone_back)
}

// What the player can do in a night.
import ./clock
import ./grips { Grip }
import ./keeper
import ./present
import ./progress
import ./rules/diary { Event }
import ./rules/levels { Level }
import ./rules/time { EveningMinute, latest_minute }
import ./speaker
import ./synth { Synth }

// The minute that's picked, while the player is looking back.
pub var picked: EveningMinute? = none

// The page draws the picked minute in place of the present, which is left as it is.
live shown = if @picked is some(minute) { present.attempt.back_at(minute) } else { present.attempt }
pub live night = @shown.night
pub live diary = @shown.diary
pub live is_looking_back = @picked is not none
pub live is_settled = clock.has_ending_played_out and not @is_looking_back
pub live now = if @is_looking_back { F64(@night.tick) } else { clock.now }

// A raid that was interrupted goes on when the button is held again.
pub live can_grab = clock.is_running or (clock.is_raid_paused and not @is_looking_back)

// The rules count the ticks that the door is open, and these tie that to the player's hand.
tested claim if clock.is_running { present.is_door_open == (grips.count > 0) }

tested claim if clock.halt is not none {
  grips.count == 0 and (not present.is_door_open or clock.is_raid_paused)
}

// A hold is timed in real seconds, and so is the wait for the raid.
tested claim if clock.is_hurrying { present.stage == :evening and not present.is_door_open }

// Nothing moves behind the player's back while they're looking.
tested claim if @is_looking_back { not clock.is_running and not @can_grab }

// What a crash has undone is known only a moment after the page opens, and by then the player may
// have gone on to something else.
task recover_from_crash {
  opened_on = (present.level, clock.halt, present.attempt.steps.size)
  is_night_gone = await keeper.recover()
  await progress.recover()
  if opened_on == (present.level, clock.halt, present.attempt.steps.size)
      and (is_night_gone or present.found is none) {
    brief(progress.first_unwon())
  }
}

pub fn choose(level: Level) {
  brief(level)
  keeper.throw_away()
}

fn brief(level: Level) {
  @picked = none
  present.start(level)
  clock.reset(:briefing)
}

pub fn carry_on() {
  Synth.switch_on()
  clock.run_unhurried()
  present.keep()
}

pub fn pause() {
  if not clock.is_running { return }
  if present.stage != :raiding { present.play(:shut) }
  clock.reset(:paused)
}

// A key that's let go in another window is never reported.
task pause_when_away {
  loop {
    await Window.wait_for(["blur", "visibilitychange"])
    pause()
  }
}

pub fn look_back() { pick(latest_minute(present.attempt.night.tick)) }

pub fn pick(minute: EveningMinute) { @picked = minute }

pub fn stop_looking() { @picked = none }

pub fn play_from(minute: EveningMinute) {
  Synth.switch_on()
  @picked = none
  present.go_back(minute)
  is_midnight = present.stage == :lurking
  clock.reset(if is_midnight { :midnight } else { none })
  present.keep(has_midnight_card: is_midnight)
}

pub fn grab(grip: Grip) {
  if not @can_grab or grips.has(grip) { return }
  Synth.switch_on()
  clock.run_unhurried()
  grips.add(grip)
  if present.is_door_open { return }
  present.play(:open)
  speaker.play_squeals(present.attempt.night)
  present.keep_or_finish()
}

pub fn let_go(grip: Grip) {
  if not grips.has(grip) { return }
  grips.remove(grip)
  if grips.count > 0 or present.is_over { return }
  present.play(:shut)
  present.keep_or_finish()
}

// The browser took the pointer away, which isn't the player letting go of a raid.
pub fn lose_grip(grip: Grip) {
  is_last = grips.has(grip) and grips.count == 1
  if present.stage == :raiding and is_last { pause() } else { let_go(grip) }
}

// How many ticks ago this last happened, if it has.
pub fn age_of(event: Event) -> F64? {
  entry = try @diary.last_where(entry => entry.event == event)
  @now - F64(entry.tick)
}

pub fn is_recent(event: Event, ticks: Int) -> Bool {
  age = age_of(event) else return false
  age < F64(ticks)
}

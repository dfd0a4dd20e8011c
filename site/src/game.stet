// What the player can do in a night.
import ./clock
import ./grips { Grip }
import ./keeper
import ./present
import ./rules/levels { Level }
import ./rules/time { EveningMinute }
import ./shown
import ./speaker
import ./synth { Synth }

// A raid that was interrupted goes on when the button is held again.
pub live can_grab = clock.is_running or (clock.is_raid_paused and not shown.is_looking_back)

// The rules count the ticks that the door is open, and these tie that to the player's hand.
tested claim if clock.is_running { present.is_door_open == (grips.count > 0) }

tested claim if clock.halt is not none {
  grips.count == 0 and (not present.is_door_open or clock.is_raid_paused)
}

// A hold is timed in real seconds, and so is the wait for the raid.
tested claim if clock.is_hurrying { present.stage == :evening and not present.is_door_open }

// Nothing moves behind the player's back while they're looking.
tested claim if shown.is_looking_back { not clock.is_running and not @can_grab }

pub fn choose(level: Level) {
  brief(level)
  keeper.throw_away()
}

// Unlike choosing a night, this leaves the kept one alone.
pub fn brief(level: Level) {
  shown.stop_looking()
  present.start(level)
  clock.reset(:briefing)
}

pub fn carry_on() {
  Synth.switch_on()
  clock.run_unhurried()
  present.keep()
}

pub fn pause() {
  if not clock.is_running { return }
  if present.stage != :raiding { present.play(:shut) }
  clock.reset(:paused)
}

// A key that's let go in another window is never reported.
task pause_when_away {
  loop {
    await Window.wait_for(["blur", "visibilitychange"])
    pause()
  }
}

pub fn play_from(minute: EveningMinute) {
  Synth.switch_on()
  shown.stop_looking()
  present.go_back(minute)
  is_midnight = present.stage == :lurking
  clock.reset(if is_midnight { :midnight } else { none })
  present.keep(has_midnight_card: is_midnight)
}

pub fn grab(grip: Grip) {
  if not @can_grab or grips.has(grip) { return }
  Synth.switch_on()
  clock.run_unhurried()
  grips.add(grip)
  if present.is_door_open { return }
  present.play(:open)
  speaker.play_squeals(present.attempt.night)
  present.keep_or_finish()
}

pub fn let_go(grip: Grip) {
  if not grips.has(grip) { return }
  grips.remove(grip)
  if grips.count > 0 or present.is_over { return }
  present.play(:shut)
  present.keep_or_finish()
}

// The browser took the pointer away, which isn't the player letting go of a raid.
pub fn lose_grip(grip: Grip) {
  is_last = grips.has(grip) and grips.count == 1
  if present.stage == :raiding and is_last { pause() } else { let_go(grip) }
}

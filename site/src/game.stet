// The night that's being played, and the clock and the button that drive it.
import ./keeper
import ./presses
import ./progress
import ./rules/attempt { Attempt, Step }
import ./rules/diary { Event }
import ./rules/levels { Level, stars }
import ./rules/night { Night }
import ./rules/time { EveningMinute, latest_minute, ticks_per_second }
import ./speaker
import ./synth { Synth }

// A hidden or busy tab misses frames, and shouldn't lose the night for it.
const longest_frame_ms = 250.0
const hurrying_speed = 12.0
const ticks_between_wheeks = 7
const settling_ticks = 36.0

pub type Grip = key(Text) | pointer(Int)

// Why the clock is stopped in a night that isn't over.
pub type Halt = briefing | paused | midnight

// The night that the browser had kept when this page opened.
var found = keeper.find()

pub var halt: Halt? = match @found {
  none => :briefing
  some(kept) => if kept.has_midnight_card { :midnight } else { :paused }
}

pub var level = @found?.level else progress.first_unwon()
pub var attempt = @found?.attempt else Attempt(@level.setup())
pub var is_hurrying = false

// The minute that's picked, while the player is looking back.
pub var picked: EveningMinute? = none

// How much of the next tick has gone by. Once the night is over, this runs on past 1, so that the
// last ripples can spread.
var part_tick = 0.0

// The fridge stays open until every key and finger has let go.
var grips: List<Grip> = []

// The page draws the picked minute in place of the present, which is left as it is.
live shown = if @picked is some(minute) { @attempt.back_at(minute) } else { @attempt }
pub live night = @shown.night
pub live diary = @shown.diary
pub live is_looking_back = @picked is not none

pub live is_running = @halt is none and not @attempt.night.is_over()

// A raid that was interrupted goes on when the button is held again.
pub live is_raid_paused = @halt == :paused and @attempt.night.stage == :raiding
pub live is_evening_running = @is_running and @attempt.night.stage == :evening
pub live can_grab = @is_running or (@is_raid_paused and not @is_looking_back)

// The ending is left on show for a moment before anything covers it.
live has_settled = @attempt.night.is_over() and @part_tick >= settling_ticks
pub live is_settled = @has_settled and not @is_looking_back

// The time in ticks, for drawings that move smoothly between them.
pub live now = F64(@night.tick) + if @is_looking_back { 0.0 } else { @part_tick }

// The rules count the ticks that the door is open, and these tie that to the player's hand.
tested claim if @is_running { (@attempt.night.held is none) == @grips.is_empty() }

tested claim if @halt is not none {
  @grips.is_empty() and (@attempt.night.held is none or @is_raid_paused)
}

// A hold is timed in real seconds, and so is the wait for the raid.
tested claim if @is_hurrying {
  @attempt.night.stage == :evening and @attempt.night.held is none
}

// Nothing moves behind the player's back while they're looking.
tested claim if @is_looking_back { not @is_running and not @can_grab }

// What a crash has undone is known only a moment after the page opens, and by then the player may
// have gone on to something else.
task recover_from_crash {
  opened_on = (@level, @halt, @attempt.steps.size)
  is_night_gone = await keeper.recover()
  await progress.recover()
  if opened_on == (@level, @halt, @attempt.steps.size) and (is_night_gone or @found is none) {
    brief(progress.first_unwon())
  }
}

pub fn choose(chosen: Level) {
  brief(chosen)
  keeper.throw_away()
}

fn brief(chosen: Level) {
  @picked = none
  @level = chosen
  @attempt = Attempt(chosen.setup())
  reset_clock(:briefing)
}

pub fn carry_on() {
  Synth.switch_on()
  @halt = none
  keep()
}

pub fn pause() {
  if not @is_running { return }
  if @attempt.night.stage != :raiding { play(:shut) }
  reset_clock(:paused)
}

pub fn look_back() { pick(latest_minute(@attempt.night.tick)) }

pub fn pick(minute: EveningMinute) { @picked = minute }

pub fn stop_looking() { @picked = none }

pub fn play_from(minute: EveningMinute) {
  Synth.switch_on()
  @picked = none
  @attempt = @attempt.back_at(minute)
  reset_clock(if @attempt.night.stage == :lurking { :midnight } else { none })
  keep()
}

// Hurrying only runs the clock faster, so the pigs and the baby still live through every tick.
pub fn toggle_hurry() {
  @is_hurrying = @is_evening_running and @attempt.night.held is none and not @is_hurrying
}

fn reset_clock(reason: Halt?) {
  @halt = reason
  @is_hurrying = false
  @part_tick = 0.0
  @grips = []
}

pub fn grab(grip: Grip) {
  if not @can_grab or @grips.has(grip) { return }
  Synth.switch_on()
  @halt = none
  @is_hurrying = false
  @grips.push(grip)
  if @attempt.night.held is not none { return }
  play(:open)
  wheek()
  keep_or_finish()
}

pub fn let_go(grip: Grip) {
  if not @grips.has(grip) { return }
  @grips.retain(other => other != grip)
  if not @grips.is_empty() or @attempt.night.is_over() { return }
  play(:shut)
  keep_or_finish()
}

// The browser took the pointer away, which isn't the player letting go of a raid.
pub fn lose_grip(grip: Grip) {
  if @attempt.night.stage == :raiding and @grips == [grip] { pause() } else { let_go(grip) }
}

// A key that's let go in another window is never reported.
task pause_when_away {
  loop {
    await Window.wait_for(["blur", "visibilitychange"])
    pause()
  }
}

task keep_time {
  run while @halt is none and not @has_settled

  var last_frame = await Window.next_frame()
  loop {
    frame = await Window.next_frame()
    seconds = seconds_played(frame - last_frame)
    speed = if @is_hurrying { hurrying_speed } else { 1.0 }
    @part_tick += seconds * speed * F64(ticks_per_second)
    last_frame = frame
    play_due_ticks()

    // These two cards come up by themselves, perhaps under a finger that's on its way down.
    if @halt == :midnight or @has_settled { presses.expect_card(frame) }
  }
}

fn play_due_ticks() {
  if not is_tick_due() { return }
  while is_tick_due() {
    @part_tick -= 1.0
    tick()
  }

  keep_or_finish()
}

fn is_tick_due() -> Bool { @part_tick >= 1.0 and @is_running }

fn seconds_played(frame_ms: F64) -> F64 { min(frame_ms, longest_frame_ms) / 1000.0 }

expect seconds_played(125.0) == 0.125 and seconds_played(60_000.0) == 0.25

fn tick() {
  before = copy @attempt.night
  play(:tick)
  if before.stage == :evening and @attempt.night.stage == :lurking { reset_clock(:midnight) }

  // A squeal is voiced as it begins, since it may be over, or the night may, before the next round.
  if has_new_squealer(before, @attempt.night) or @attempt.night.tick % ticks_between_wheeks == 0 {
    wheek()
  }
}

// The night is kept as it's played, since a page may go without warning. A pause needn't be kept,
// as that's how any night comes back, and so a tab that's being left never writes over another.
fn keep() { keeper.keep(@level, @attempt, @halt == :midnight) }

fn keep_or_finish() {
  :over(ending) = @attempt.night.stage else return keep()
  speaker.play_ending(ending)
  @is_hurrying = false
  @part_tick = 0.0

  // The night goes first, in case the stars need its room.
  keeper.throw_away()
  progress.award(@level, stars(@attempt.night).size, not @attempt.has_gone_back)
}

fn play(step: Step) {
  earlier = @attempt.diary.size
  @attempt.play(step)
  if @is_hurrying { return }
  for entry in @attempt.diary[earlier..] { speaker.play_event(entry.event) }
}

fn has_new_squealer(before: Night, after: Night) -> Bool {
  for i, pig in after.pigs {
    if pig.is_squealing() and not before.pigs[i].is_squealing() { return true }
  }

  false
}

fn wheek() {
  if @is_hurrying { return }
  for pig in @attempt.night.pigs {
    if pig.is_squealing() { speaker.wheek(pig.character) }
  }
}

// How many ticks ago this last happened, if it has.
pub fn age_of(event: Event) -> F64? {
  entry = try @diary.last_where(entry => entry.event == event)
  @now - F64(entry.tick)
}

pub fn is_recent(event: Event, ticks: Int) -> Bool {
  age = age_of(event) else return false
  age < F64(ticks)
}

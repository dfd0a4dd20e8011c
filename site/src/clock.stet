// The clock, which turns the browser's frames into the night's ticks.
import ./grips
import ./present
import ./presses
import ./rules/time { ticks_per_second }
import ./speaker

// A hidden or busy tab misses frames, and shouldn't lose the night for it.
const longest_frame_ms = 250.0
const hurrying_speed = 12.0

// An ending is left on show for this long, while the last ripples spread, before a card covers it.
pub const ending_ticks = 36

// Why the clock is stopped in a night that isn't over.
pub type Halt = briefing | paused | midnight

pub var halt: Halt? = match present.found {
  none => :briefing
  some(kept) => if kept.has_midnight_card { :midnight } else { :paused }
}

pub var is_hurrying = false

// How much of the next tick has gone by.
var part_tick = 0.0
var ticks_since_ending = 0.0

pub live is_running = @halt is none and not present.is_over
pub live is_evening_running = @is_running and present.stage == :evening
pub live is_raid_paused = @halt == :paused and present.stage == :raiding
pub live has_ending_played_out = @ticks_since_ending >= F64(ending_ticks)

// The time in ticks, for drawings that move smoothly between them, and on after the last.
pub live now = F64(present.attempt.night.tick)
  + if present.is_over { @ticks_since_ending } else { @part_tick }

// Puts the clock on the present tick, unhurried, with nothing holding the button. It runs on from
// there unless there's a reason to halt.
pub fn reset(reason: Halt?) {
  @halt = reason
  @is_hurrying = false
  @part_tick = 0.0
  @ticks_since_ending = 0.0
  grips.forget()
}

pub fn run_unhurried() {
  @halt = none
  @is_hurrying = false
}

// Hurrying only runs the clock faster, so the pigs and the baby still live through every tick.
pub fn toggle_hurry() {
  @is_hurrying = @is_evening_running and not present.is_door_open and not @is_hurrying
}

task keep_time {
  run while @halt is none and not @has_ending_played_out

  var last_frame = await Window.next_frame()
  loop {
    frame = await Window.next_frame()
    speed = if @is_hurrying { hurrying_speed } else { 1.0 }
    ticks = seconds_played(frame - last_frame) * speed * F64(ticks_per_second)
    last_frame = frame
    if present.is_over { @ticks_since_ending += ticks } else { play_for(ticks) }

    // These two cards come up by themselves, perhaps under a finger that's on its way down.
    if @halt == :midnight or @has_ending_played_out { presses.expect_card(frame) }
  }
}

fn seconds_played(frame_ms: F64) -> F64 { min(frame_ms, longest_frame_ms) / 1000.0 }

expect seconds_played(125.0) == 0.125 and seconds_played(60_000.0) == 0.25

fn play_for(ticks: F64) {
  @part_tick += ticks
  if not is_tick_due() { return }
  while is_tick_due() {
    @part_tick -= 1.0
    tick()
  }

  if present.is_over { @is_hurrying = false }
  present.keep_or_finish(has_midnight_card: @halt == :midnight)
}

fn is_tick_due() -> Bool { @part_tick >= 1.0 and @is_running }

fn tick() {
  before = copy present.attempt.night
  present.play(:tick, is_silent: @is_hurrying)
  if before.stage == :evening and present.stage == :lurking { reset(:midnight) }
  if not @is_hurrying { speaker.keep_squealing(before, present.attempt.night) }
}

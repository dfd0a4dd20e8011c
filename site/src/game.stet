// The night that's being played, and the clock and the button that drive it.
import ./rules/levels { Level }
import ./rules/night { Night }
import ./rules/time { ticks_per_second }

// A hidden or busy tab misses frames, and shouldn't lose the night for it.
const longest_frame_ms = 250.0

pub type Grip = key(Text) | pointer(Int)

pub var level = Level.kettle
pub var night = Night(Level.kettle.setup())

// How much of the next tick has gone by, from 0 to 1.
var part_tick = 0.0

// The fridge stays open until every key and finger has let go.
var grips: List<Grip> = []

pub live is_running = not @night.is_over()

// The time in ticks, for drawings that move smoothly between them.
pub live now = F64(@night.tick) + @part_tick

pub fn grab(grip: Grip) {
  if not @is_running or @grips.has(grip) { return }
  @grips.push(grip)
  if @grips.size == 1 { @night.open_fridge() }
}

pub fn let_go(grip: Grip) {
  if not @grips.has(grip) { return }
  @grips.retain(other => other != grip)
  if @grips.is_empty() { @night.shut_fridge() }
}

task keep_time {
  run while @is_running

  var last_frame = await Window.next_frame()
  loop {
    frame = await Window.next_frame()
    @part_tick += min(frame - last_frame, longest_frame_ms) * F64(ticks_per_second) / 1000.0
    last_frame = frame
    while @part_tick >= 1.0 {
      @part_tick -= 1.0
      @night.advance()
    }
  }
}

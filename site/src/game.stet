// The night that's being played, and the clock and the button that drive it.
import ./rules/diary { Entry, Event, events_between }
import ./rules/levels { Level }
import ./rules/night { Night }
import ./rules/time { ticks_per_second }

// A hidden or busy tab misses frames, and shouldn't lose the night for it.
const longest_frame_ms = 250.0

pub type Grip = key(Text) | pointer(Int)

pub var level = Level.kettle
pub var night = Night(Level.kettle.setup())
pub var diary: List<Entry> = []

// How much of the next tick has gone by, from 0 to 1.
var part_tick = 0.0

// The fridge stays open until every key and finger has let go.
var grips: List<Grip> = []

pub live is_running = not @night.is_over()

// The time in ticks, for drawings that move smoothly between them.
pub live now = F64(@night.tick) + @part_tick

pub fn grab(grip: Grip) {
  if not @is_running or @grips.has(grip) { return }
  @grips.push(grip)
  if @night.held is not none { return }
  @night.open_fridge()
  record([:noise(:fridge)])
}

pub fn let_go(grip: Grip) {
  if not @grips.has(grip) { return }
  @grips.retain(other => other != grip)
  if @grips.is_empty() { @night.shut_fridge() }
}

task keep_time {
  run while @is_running

  var last_frame = await Window.next_frame()
  loop {
    frame = await Window.next_frame()
    @part_tick += min(frame - last_frame, longest_frame_ms) * F64(ticks_per_second) / 1000.0
    last_frame = frame
    while @part_tick >= 1.0 {
      @part_tick -= 1.0
      tick()
    }
  }
}

fn tick() {
  before = copy @night
  @night.advance()
  record(events_between(before, @night))
}

fn record(events: [Event]) {
  for event in events { @diary.push(Entry { tick: @night.tick, event }) }
}

// How many ticks ago this last happened, if it has.
pub fn age_of(event: Event) -> F64? {
  entry = try @diary.last_where(entry => entry.event == event)
  @now - F64(entry.tick)
}

pub fn is_recent(event: Event, ticks: Int) -> Bool {
  age = age_of(event) else return false
  age < F64(ticks)
}

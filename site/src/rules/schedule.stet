// The household makes the same noises at the same minutes of every hour.
import ./sound { Sound }
import ./time { midnight, ticks_per_hour, ticks_per_minute }

pub type Minute = Int where 0 < it < 60

pub data Noise { minute: Minute, sound: Sound }

pub fn Noise.tick_in_hour(self) -> Int { @minute * ticks_per_minute }

// Whether this noise is part of the hour that `tick` falls in.
pub fn Noise.is_in_hour_of(self, tick: Size) -> Bool {
  tick < midnight or @sound.goes_on_at_midnight()
}

pub fn Noise.is_made_at(self, tick: Size) -> Bool {
  tick % ticks_per_hour == @tick_in_hour() and @is_in_hour_of(tick)
}

pub fn is_made(schedule: [Noise], sound: Sound, tick: Size) -> Bool {
  claim result == is_due(schedule, sound, tick)

  schedule.any(noise => noise.sound == sound and noise.is_made_at(tick))
}

// A sound is due as the clock turns to one of its minutes. From midnight, only two still are.
pub spec fn is_due(schedule: [Noise], sound: Sound, tick: Int) -> Bool {
  minute = tick / ticks_per_minute % 60
  tick % ticks_per_minute == 0
    and (tick < midnight or sound == :cuckoo or sound == :pipes)
    and any noise in schedule { noise.sound == sound and noise.minute == minute }
}

test "a noise comes round every hour, and only the house's own go on after midnight" {
  schedule = [Noise { minute: 10, sound: :kettle }, Noise { minute: 30, sound: :cuckoo }]
  ticks = List.filled_by(4 * ticks_per_hour, tick => tick)
  expect ticks.filter(tick => is_made(schedule, :kettle, tick)) == [80, 560, 1040]
  expect ticks.filter(tick => is_made(schedule, :cuckoo, tick)) == [240, 720, 1200, 1680]
}

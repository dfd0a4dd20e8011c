// The rules count time in ticks, so that a night plays out the same way on any screen.

pub const ticks_per_second = 20

// The clock on the wall runs fast: an hour passes in 24 seconds.
pub const ticks_per_minute = 8
pub const ticks_per_hour = 60 * ticks_per_minute

// Every evening runs from nine o'clock until midnight, and the raid has to begin before one.
const first_hour = 9
pub const midnight = (12 - first_hour) * ticks_per_hour
pub const last_chance = midnight + ticks_per_hour

claim midnight == 3 * 60 * ticks_per_minute and last_chance == 4 * 60 * ticks_per_minute

// The clock can be turned back to any whole minute up to midnight, counting from nine o'clock.
pub const midnight_minute = midnight / ticks_per_minute
pub type EveningMinute = Int where 0 <= it <= midnight_minute

pub fn latest_minute(tick: Size) -> EveningMinute { min(tick / ticks_per_minute, midnight_minute) }

expect latest_minute(7) == 0 and latest_minute(8) == 1 and latest_minute(1900) == 180

pub fn clock_face(tick: Size) -> Text {
  minutes = first_hour * 60 + tick / ticks_per_minute
  hour = (minutes / 60 - 1) % 12 + 1
  "{hour}:{(minutes % 60).zero_pad(2)} {if tick < midnight { "pm" } else { "am" }}"
}

expect clock_face(0) == "9:00 pm"
expect clock_face(1439) == "11:59 pm"
expect clock_face(1440) == "12:00 am"
expect clock_face(1960) == "1:05 am"

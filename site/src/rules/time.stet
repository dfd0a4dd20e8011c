// The rules count time in ticks, so that a night plays out the same way on any screen.

pub const ticks_per_second = 20

// The clock on the wall runs fast: an hour passes in 24 seconds.
pub const ticks_per_minute = 8
pub const ticks_per_hour = 60 * ticks_per_minute

// The night as the page draws it. That's the present, unless the player is looking back.
import ./clock
import ./present
import ./rules/diary { Event }
import ./rules/time { EveningMinute, latest_minute }

// The minute that's picked, while the player is looking back.
pub var picked: EveningMinute? = none
pub live is_looking_back = @picked is not none

// The picked minute is drawn in place of the present, which is left as it is.
live attempt = if @picked is some(minute) {
  present.attempt.back_at(minute)
} else {
  present.attempt
}

pub live night = @attempt.night
pub live diary = @attempt.diary

// The time in ticks, with a fraction.
pub live now = if @is_looking_back { F64(@night.tick) } else { clock.now }

// The ending's card is up, and the pigs' bars have given way to their graphs.
pub live has_ending_card = clock.has_ending_played_out and not @is_looking_back

pub fn look_back() { pick(latest_minute(present.attempt.night.tick)) }

pub fn pick(minute: EveningMinute) { @picked = minute }

pub fn stop_looking() { @picked = none }

// How many ticks ago this last happened, if it has.
pub fn age_of(event: Event) -> F64? {
  entry = try @diary.last_where(entry => entry.event == event)
  @now - F64(entry.tick)
}

pub fn is_recent(event: Event, ticks: Int) -> Bool {
  age = age_of(event) else return false
  age < F64(ticks)
}

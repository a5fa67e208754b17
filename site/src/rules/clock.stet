// The evening runs from seven o'clock to midnight in ticks, which take two minutes to play.

pub const tick_length = 100ms
pub const midnight = 1200

const opening_hour = 7
pub const ticks_per_minute = 4

pub type Tick = Int where 0 <= it <= midnight

// A tick that came late shortens the wait for the next, so that lateness doesn't add up. But time
// that's lost in a stall stays lost, since a burst of ticks would rob the player of their moment.
pub fn next_due(last_due: MonotonicTime, now: MonotonicTime) -> MonotonicTime {
  if now - last_due < tick_length { last_due + tick_length } else { now + tick_length }
}

pub fn time_of_day(tick: Tick) -> Text {
  minutes = tick / ticks_per_minute
  "{opening_hour + minutes / 60}:{(minutes % 60).zero_pad(2)}"
}

pub fn name_of_hour(tick: Tick) -> Text {
  if tick == midnight { "midnight" } else { time_of_day(tick) }
}

// The first tick at which the clock shows this time.
pub fn tick_at(hour: Int, minute: Int) -> Tick {
  ((hour - opening_hour) * 60 + minute) * ticks_per_minute
}

expect tick_at(8, 5) == 260
expect time_of_day(0) == "7:00"
expect time_of_day(263) == "8:05"
expect time_of_day(midnight) == "12:00"

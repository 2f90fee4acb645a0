// The bank's day, in ticks of half a minute from nine o'clock.

pub const summons = 780  // The goats are called to the manager's desk.
pub const closing = 960  // The manager decides, and after that nobody learns anything.
pub const last = 1120    // The closing ceremony is over.

pub type Tick = Int where 0 <= it <= last

pub fn minutes_since_midnight(tick: Int) -> Int { 9 * 60 + tick / 2 }

pub fn time_text(tick: Int) -> Text {
  minutes = minutes_since_midnight(tick)
  "{(minutes / 60).zero_pad(2)}:{(minutes % 60).zero_pad(2)}"
}

expect time_text(0) == "09:00" and time_text(closing) == "17:00"

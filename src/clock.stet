// The length of a night. A minute at the kiln is a second at the keyboard.

pub const tick_time = 200ms
pub const ticks_per_minute = 5
pub const night_minutes = 600
pub const night_ticks = night_minutes * ticks_per_minute

const dusk_hour = 20

pub type Tick = Int where 0 <= it <= night_ticks

// Returns what a clock on the wall shows this many minutes after dusk.
pub fn wall_time(minute: Int) -> Text {
  "{((dusk_hour + minute / 60) % 24).zero_pad(2)}:{(minute % 60).zero_pad(2)}"
}

expect tick_time * night_ticks == 10m
expect wall_time(0) == "20:00" and wall_time(245) == "00:05" and wall_time(night_minutes) == "06:00"

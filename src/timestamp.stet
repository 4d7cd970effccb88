// The times that a log can hold, and how they're written.
import time

// Milliseconds since 1970 in UTC, up to the end of the year 9999.
pub const max_time = 253_402_300_799_999
pub type Time = Int where 0 <= it <= max_time

pub fn time_text(at: Time) -> Text { time.format_ms(Moment.from_ms(at)) }

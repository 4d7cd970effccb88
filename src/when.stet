// A time as it's typed on the command line.
import time
import ./timestamp { Time, time_text }

pub data When { time: Time }

pub When is Shown {
  fn text(self) -> Text { time_text(@time) }
}

pub When is FromText {
  misfit = "has to be a real date or time in UTC, from 1970 to 9999, such as 2026-11-18 or 2026-11-18T09:50Z"

  fn read(text: Str) -> When? {
    (day, rest) = text.cut('T')
    date = try time.Date.parse(day)
    moment = if rest is some(clock) { date.at(try parse_clock(clock)) } else { date.start_of_day() }
    When { time: try Time.of(moment.ms()) }
  }
}

fn parse_clock(text: Str) -> time.TimeOfDay? {
  clock = try text.strip_suffix("Z")

  // These are HH:MM, HH:MM:SS and HH:MM:SS.mmm. The library would take a fraction of any length.
  if clock.size is not 5 | 8 | 12 { return none }
  time.TimeOfDay.parse(clock)
}

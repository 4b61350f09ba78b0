// Plain values for the library's tests to vary.
import time { Date }
import ./climate { Climate, Day }

pub fn date(text: Str) -> Date { Date.read(text) else panic("not a date") }

// Days with a mean of 15 °C, and 12 mol of light in 12 hours.
pub fn mild_days(count: Size, from: Str = "2026-01-01") -> List<Day> {
  List.filled_by(count, offset => Day {
    date: date(from).plus_days(offset) else panic("past the end of the calendar"),
    low: 10,
    high: 20,
    light: 12,
    day_length: 12,
  })
}

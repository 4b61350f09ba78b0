// Plain values for the library's tests to vary.
import time { Date }
import ./climate { Day }
import ./crops { Crop, Stage }

pub fn date(text: Str) -> Date { Date.read(text) else panic("not a date") }

// Days with a mean of 15 °C, and 12 mol of light in 12 hours.
pub fn mild_days(count: Size, from: Str = "2026-01-01") -> List<Day> {
  List.filled_by(count, offset => Day {
    date: date(from).plus_days(offset) else panic("past the end of the calendar"),
    low: 10,
    high: 20,
    light: 12,
    day_length: 12,
  })
}

// A stage that five mild days complete, within all of its limits.
pub fn leafing() -> Stage {
  Stage {
    name: "leafing",
    base_temperature: 5,
    degree_days: 50,
    max_days: 10,
    killing_cold: 0,
    killing_heat: 35,
    min_light: 10,
    min_day_length: 10,
    max_day_length: 16,
  }
}

// A hardy stage of three mild days that needs no light, and then `leafing`.
pub fn salad() -> Crop {
  sprouting = Stage {
    name: "sprouting",
    base_temperature: 5,
    degree_days: 25,
    max_days: 10,
    killing_cold: -5,
  }

  Crop { name: "Salad", stages: [sprouting, leafing()] }
}

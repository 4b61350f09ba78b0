// Plain values for the library's tests to vary.
import random { Rng }
import time { Date }
import ./climate { Day }
import ./crops { Crop, Stage }
import ./units { Celsius, DegreeDays, Hours, Moles }

pub fn date(text: Str) -> Date { Date.read(text) else panic("not a date") }

// Days with a mean of 15 °C, and 12 mol of light in 12 hours.
pub fn mild_days(count: Size, from: Str = "2026-01-01") -> List<Day> {
  List.filled_by(count, offset => Day {
    date: date(from).plus_days(offset) else panic("past the end of the calendar"),
    low: 10,
    high: 20,
    light: 12,
    day_length: 12,
  })
}

// A stage that five mild days complete, within all of its limits.
pub fn leafing() -> Stage {
  Stage {
    name: "leafing",
    base_temperature: 5,
    degree_days: 50,
    max_days: 10,
    killing_cold: 0,
    killing_heat: 35,
    min_light: 10,
    min_day_length: 10,
    max_day_length: 16,
  }
}

// A hardy stage of three mild days that needs no light, and then `leafing`.
pub fn salad() -> Crop {
  sprouting = Stage {
    name: "sprouting",
    base_temperature: 5,
    degree_days: 25,
    max_days: 10,
    killing_cold: -5,
  }

  Crop { name: "Salad", stages: [sprouting, leafing()] }
}

// Stages that are all like `leafing`, apart from their names.
pub fn kale(stage_count: Size) -> Crop {
  stages = List.filled_by(stage_count, at => Stage { ..leafing(), name: "stage {at}" })
  Crop { name: "Kale", stages }
}

// The values are coarse, so that many readings sit exactly on a limit.
pub fn random_records(edit rng: Rng) -> List<Day> {
  count = match rng.below(8) {
    0 | 1 => 364 + rng.below(4)
    2 => 365 + rng.below(400)
    else => 1 + rng.below(60)
  }

  // Most of the longer records hold February 29, 2024, or start or end close to it.
  first_day = ["01-01", "02-27", "02-28", "03-01", "03-02"][rng.below(5)]
  var records = mild_days(count, from: "{2023 + rng.below(2)}-{first_day}")
  for edit day in records {
    day.low = Celsius(rng.below(20) - 3)
    day.high = day.low + Celsius(rng.below(20))
    day.light = Moles.units(90 * rng.below(15))
    day.day_length = Hours.units(10 * rng.below(161))
  }

  records
}

// From one to five years of mild days, with spells of other weather, so that the years differ.
pub fn random_years(edit rng: Rng) -> List<Day> {
  first_day = ["01-01", "02-28", "03-01", "07-15"][rng.below(4)]
  var records = mild_days(366 + rng.below(1500), from: "{2021 + rng.below(4)}-{first_day}")
  for _ in 0..rng.below(60) {
    start = rng.below(records.size)
    low = Celsius(rng.below(25) - 6)
    high = low + Celsius(rng.below(20))
    (light, day_length) = (Moles.units(90 * rng.below(15)), Hours.units(10 * rng.below(161)))
    for number in start..min(start + 1 + rng.below(30), records.size) {
      records[number] = Day { date: records[number].date, low, high, light, day_length }
    }
  }

  records
}

fn random_stage(edit rng: Rng, name: Str) -> Stage {
  Stage {
    name,
    base_temperature: Celsius(rng.below(10)),
    degree_days: DegreeDays(1 + rng.below(40)),
    max_days: 1 + rng.below(15),
    killing_cold: Celsius(rng.below(5) - 5),
    killing_heat: if rng.below(2) == 0 { Celsius(28 + rng.below(5)) } else { none },
    min_light: Moles.units(90 * rng.below(15)),
    min_day_length: Hours(rng.below(2) * rng.below(13)),
    max_day_length: if rng.below(2) == 0 { 24 } else { Hours.units(10 * (130 + rng.below(40))) },
  }
}

pub fn random_crop(edit rng: Rng) -> Crop {
  stage_count = 1 + rng.below(4)
  stages = List.filled_by(stage_count, at => random_stage(edit rng, "stage {at}"))
  Crop { name: "Weed", stages }
}

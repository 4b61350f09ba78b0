import random
import ./greenhouse/climate { Day }
import ./greenhouse/samples { leafing, mild_days, random_crop, salad }

test "each shortage is given with its own figures" {
  climate = Climate.new(mild_days(1))
  day = Day { ..mild_days(1)[0], low: 0, high: 40 }
  cases: List<(Shortage, Text)> = [
    (:killing_night(day), "killing night (0 °C on 2026-01-01)"),
    (:killing_heat(day), "killing heat (40 °C on 2026-01-01)"),
    (:too_little_warmth(49.995), "too little warmth (49.995 of 50 degree days in 10 days)"),
    (:days_too_long(Day { ..day, day_length: 21 }), "days too long (21 h on 2026-01-01, limit 16)"),
    (:days_too_short(Day { ..day, day_length: 4 }), "days too short (4 h on 2026-01-01, needs 10)"),
    (
      :too_little_light(1),
      "too little light (1 of 10 mol/m² a day); the lamp can't make it up in 16 h a day",
    ),
  ]
  names = StageNames(salad())
  for (shortage, words) in cases {
    expect describe(climate, names, leafing(), :ruled_out(shortage)) == "leafing: {words}"
  }
}

test "a shortage is set against the limit that it breaks, and no other" {
  climate = Climate.new(mild_days(1))
  stage = Stage { ..leafing(), max_days: 7, min_light: 8, min_day_length: 9 }
  expect explain(climate, stage, :too_little_warmth(1)).ends_with("(1 of 50 degree days in 7 days)")
  expect explain(climate, stage, :too_little_light(1)).ends_with("(1 of 8 mol/m² a day)")
  expect explain(climate, stage, :days_too_short(mild_days(1)[0])).ends_with("needs 9)")
}

test "a day-by-day plan counts each stage's warmth from its own base temperature" {
  climate = Climate.new(mild_days(3))
  first = Stage { ..leafing(), degree_days: 10 }
  second = Stage { ..first, name: "flowering", base_temperature: 9 }
  crop = Crop { name: "Pea", stages: [first, second] }
  plan = daily(climate, crop, sowings.sow(climate, crop, 200, 0))
  rows = plan.lines().filter(line => line.starts_with("  2026"))
  expect rows.map(row => row.words().list()[3]) == ["10.000", "6.000", "12.000"]
}

test "the weekly list suggests no lamps for a sowing that a later stage rules out" {
  climate = Climate.new(mild_days(7).map(day => Day { ..day, light: 9 }))
  crop = Crop {
    name: "Basil",
    stages: [leafing(), Stage { ..leafing(), name: "flowering", killing_cold: 10 }],
  }

  expect weekly(climate, crop, assessments.sow_weekly(climate, crop, 200)).lines() == [
    "Basil: unsuitable so far (less than a year of records)",
    "  2026-01-01  unsuitable  flowering: killing night (10 °C on 2026-01-06)",
  ]
}

test "a window's lamp hours run from the least to the most, whichever weeks need them" {
  // These need 5, 10 and 20 lamp hours, and 5 would sort last as text.
  needs: List<units.DailyLight> = [9.1, 8.2, 6.4]
  order = each([0, 1, 2], [0, 2, 1], [1, 0, 2], [1, 2, 0], [2, 0, 1], [2, 1, 0])
  var days = mild_days(21)
  for number, edit day in days { day.light = needs[order[number / 7]] }
  climate = Climate.new(days)
  crop = Crop { name: "Cress", stages: [leafing()] }
  expect summary(climate, crop, assessments.assess(climate, crop, 250)).lines() == [
    "Cress: marginal",
    "  sow  2026-01-01 to 2026-01-15  harvest 2026-01-05 to 2026-01-19, with 5 to 20 lamp hours",
  ]
}

test "ruled-out weeks only share a line if they're neighbors, with the same stage and shortage" {
  // A sowing leafs for five days, and flowers for two.
  var days = mild_days(42)
  for number in [0, 7, 21, 33] { days[number].low = -1 }
  days[40].high = 40
  climate = Climate.new(days)
  crop = Crop {
    name: "Pea",
    stages: [leafing(), Stage { ..leafing(), name: "flowering", degree_days: 10.001 }],
  }

  expect summary(climate, crop, assessments.assess(climate, crop, 250)).lines() == [
    "Pea: suitable",
    "  sow  2026-01-15                harvest 2026-01-21",
    "  not  2026-01-01 to 2026-01-08  leafing: killing night",
    "  not  2026-01-22                leafing: killing night",
    "  not  2026-01-29                flowering: killing night",
    "  not  2026-02-05                flowering: killing heat",
  ]
}

test "a date between two weeks has its own line, in date order among those of the weeks" {
  // A sowing takes one day. The frost of January 3 is next to a week that's ruled out already.
  var days = mild_days(36)
  for number in [0, 2, 8, 13, 21, 34] { days[number].low = -1 }
  climate = Climate.new(days)
  crop = Crop { name: "Cress", stages: [Stage { ..leafing(), degree_days: 1 }] }
  expect summary(climate, crop, assessments.assess(climate, crop, 250)).lines() == [
    "Cress: suitable",
    "  sow  2026-01-08  harvest 2026-01-08",
    "  sow  2026-01-15  harvest 2026-01-15",
    "  sow  2026-01-29  harvest 2026-01-29",
    "  sow  2026-02-05  harvest 2026-02-05",
    "  not  2026-01-01  leafing: killing night",
    "  not  2026-01-09  leafing: killing night",
    "  not  2026-01-14  leafing: killing night",
    "  not  2026-01-22  leafing: killing night",
    "  not  2026-02-04  leafing: killing night",
  ]
}

test "a report blames the records only if there's less than a year of them" (seed: u32) {
  // These are near the calendar's end, so a stage with the longest time limit reaches it.
  (count, from) = (each(1, 364, 365, 366), each("9997-01-01", "9998-12-31"))
  climate = Climate.new(mild_days(count, from))
  var rng = random.new(seed)
  var crop = random_crop(edit rng)
  for edit stage in crop.stages {
    stage.min_light = 0
    stage.max_days = 9_999
    if rng.below(2) == 0 { stage.base_temperature = 15 }
  }

  assessment = assessments.assess(climate, crop, 200)
  last = assessment.weeks[assessment.weeks.size - 1]
  for text in [
    summary(climate, crop, assessment),
    weekly(climate, crop, assessment.weeks),
    daily(climate, crop, last),
  ] {
    // Nothing in these mild days can stop a sowing, except running out of them.
    expect text.contains("records") == (count < 365 and last.verdict() == :unsuitable)
  }
}

test "a crop is only called unsuitable outright on a full year of records" {
  (from, count, is_a_year) = each(
    ("2026-01-01", 1, false),
    ("2026-01-01", 364, false),
    ("2026-01-01", 365, true),
    ("2024-01-01", 365, false),
    ("2024-01-01", 366, true),
  )
  climate = Climate.new(mild_days(count, from))
  quick = Stage { ..leafing(), degree_days: 1 }
  condemned: Str = if is_a_year {
    "unsuitable"
  } else {
    "unsuitable so far (less than a year of records)"
  }

  (stage, verdict) = each(
    (quick, "suitable"),
    (Stage { ..quick, min_light: 13 }, "marginal"),
    (Stage { ..quick, killing_cold: 10 }, condemned),
  )
  crop = Crop { name: "Pea", stages: [stage] }
  assessment = assessments.assess(climate, crop, 200)
  expect summary(climate, crop, assessment).lines()[0] == "Pea: {verdict}"
  expect weekly(climate, crop, assessment.weeks).lines()[0] == "Pea: {verdict}"
  expect daily(climate, crop, assessment.weeks[0]).lines()[0] == "Pea: {verdict.cut(' ').0}"
}

test "a name can't forge a line of a report, or send the terminal a command" {
  name = "x\n  sow\u{1b}[2J"
  climate = Climate.new(mild_days(1))
  crop = Crop { name, stages: [Stage { ..leafing(), name }] }
  assessment = assessments.assess(climate, crop, 200)
  text = summary(climate, crop, assessment)
    + weekly(climate, crop, assessment.weeks)
    + daily(climate, crop, assessment.weeks[0])
  expect not text.contains("\n  sow") and not text.contains("\u{1b}")
}

test "a name can't forge a line of a calendar or a timer, or send a command from one" {
  name = "x\n  forged\u{1b}[2J"
  var days = mild_days(365).map(day => Day { ..day, light: 9 })
  days[100].low = -1
  climate = Climate.new(days)
  crop = Crop { name, stages: [Stage { ..leafing(), name }] }
  on = month_day(0)
  sown = trials.sow_yearly(climate, crop, 200, on)
  text = sowing_calendar(climate, crop, calendars.plan_year(climate, crop, 200))
    + yearly(climate, crop, on, sown, timers.set_timers(climate, crop, sown))
  expect text.contains("Timer for x") and text.contains("killing night")
  expect not text.contains("\n  forged") and not text.contains("\u{1b}")
}

test "every report numbers the stages itself, if two of their names would be printed alike" {
  // A sowing is lit for five days in each stage, and the frost rules out a weekly one in its
  // second.
  var days = mild_days(365).map(day => Day { ..day, light: 9 })
  days[103].low = -1
  climate = Climate.new(days)
  crop = Crop {
    name: "Pea",
    stages: [Stage { ..leafing(), name: "a\t" }, Stage { ..leafing(), name: "a\n" }],
  }

  assessment = assessments.assess(climate, crop, 200)
  on = month_day(0)
  sown = trials.sow_yearly(climate, crop, 200, on)
  for text in [
    summary(climate, crop, assessment),
    weekly(climate, crop, assessment.weeks),
    daily(climate, crop, assessment.weeks[0]),
    sowing_calendar(climate, crop, calendars.plan_year(climate, crop, 200)),
    yearly(climate, crop, on, sown, timers.set_timers(climate, crop, sown)),
  ] {
    expect text.contains("a\u{fffd} (stage 2): ") and not text.contains("a\u{fffd}: ")
  }
}

test "both figures in a count of years are written the same way" {
  expect years(1000, 1000) == "1000 of 1000 years"
}

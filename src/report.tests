import ./greenhouse/climate { Day }
import ./greenhouse/samples { leafing, mild_days }

test "each shortage is given with its own figures" {
  day = Day { ..mild_days(1)[0], low: 0, high: 40 }
  cases: List<(Shortage, Text)> = [
    (:killing_night(day), "killing night (0 °C on 2026-01-01)"),
    (:killing_heat(day), "killing heat (40 °C on 2026-01-01)"),
    (:too_little_warmth(49.995), "too little warmth (49.995 of 50 degree days in 10 days)"),
    (:days_too_long(Day { ..day, day_length: 21 }), "days too long (21 h on 2026-01-01, limit 16)"),
    (:days_too_short(Day { ..day, day_length: 4 }), "days too short (4 h on 2026-01-01, needs 10)"),
    (:too_little_light(1), "too little light (1 of 10 mol/m² a day); the lamp can't make it up"),
  ]
  for (shortage, words) in cases {
    expect describe(leafing(), :ruled_out(shortage)) == "leafing: {words}"
  }
}

test "the weekly list suggests no lamps for a sowing that a later stage rules out" {
  climate = Climate.new(mild_days(7).map(day => Day { ..day, light: 9 }))
  crop = Crop {
    name: "Basil",
    stages: [leafing(), Stage { ..leafing(), name: "flowering", killing_cold: 10 }],
  }

  expect weekly(climate, crop, assessments.assess(climate, crop, 200)).lines() == [
    "Basil: unsuitable",
    "  2026-01-01  unsuitable  flowering: killing night (10 °C on 2026-01-06)",
  ]
}

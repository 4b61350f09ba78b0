import ./samples { leafing, mild_days }

// A lamp of 250 µmol/m²/s gives 0.9 mol an hour.
const lamp = 250

fn days_of(light: units.DailyLight, day_length: DayLength) -> List<Day> {
  mild_days(5).map(day => Day { ..day, light, day_length })
}

test "dim days get the fewest quarters of an hour that are enough" {
  expect suggest(leafing(), days_of(8.2, 12), lamp)
    == Lighting { setting: LampSetting { day_length: 14 }, total_hours: 10 }
  expect suggest(leafing(), days_of(8.19, 12), lamp)
    == Lighting { setting: LampSetting { day_length: 14.25 }, total_hours: 11.25 }
}

test "short days are lengthened even if they're bright, and longer ones are left alone" {
  var days = days_of(12, 8)
  days[0].day_length = 15
  expect suggest(leafing(), days, lamp)
    == Lighting { setting: LampSetting { day_length: 10 }, total_hours: 8 }
}

test "lighting may reach the longest day, but never pass it" {
  expect suggest(leafing(), days_of(6.4, 12), lamp)
    == Lighting { setting: LampSetting { day_length: 16 }, total_hours: 20 }
  expect suggest(leafing(), days_of(6.39, 12), lamp)
    == Lighting { setting: LampSetting { day_length: 16, in_daylight: 0.25 }, total_hours: 21.25 }
  expect suggest(Stage { ..leafing(), max_day_length: 16.1 }, days_of(6.39, 12), lamp)
    == Lighting { setting: LampSetting { day_length: 16.1 }, total_hours: 20.5 }
}

test "the figure in daylight is a whole quarter, even if no day has that much" {
  stage = Stage { ..leafing(), min_light: 9.09, max_day_length: 10.1 }
  expect suggest(stage, days_of(0, 10.1), lamp)
    == Lighting { setting: LampSetting { day_length: 10.1, in_daylight: 10.25 }, total_hours: 50.5 }
  expect suggest(Stage { ..stage, min_light: 9.1 }, days_of(0, 10.1), lamp) is none
}

test "every quarter of an hour in daylight can be suggested, up to the whole day" {
  // This lamp gives 0.9 mol in a quarter of an hour.
  quarters = each(1..=96)
  stage = Stage { ..leafing(), min_light: units.Moles.units(90 * quarters), max_day_length: 24 }
  in_daylight = Hours.units(25 * quarters)
  expect suggest(stage, days_of(0, 24), 1000) == Lighting {
    setting: LampSetting { day_length: 24, in_daylight },
    total_hours: in_daylight * 5,
  }
}

test "every quarter of an hour can be suggested, up to the last one of the day" {
  day_length = Hours.units(25 * each(1..=96))
  stage = Stage { ..leafing(), min_light: 0, min_day_length: day_length, max_day_length: 24 }
  expect suggest(stage, days_of(0, 0), lamp)
    == Lighting { setting: LampSetting { day_length }, total_hours: day_length * 5 }
}

test "a polar night can be lit around the clock, and a midnight sun only in daylight" {
  stage = Stage { ..leafing(), min_light: 21.6, max_day_length: 24 }
  expect suggest(stage, days_of(0, 0), lamp)
    == Lighting { setting: LampSetting { day_length: 24 }, total_hours: 120 }
  expect suggest(Stage { ..stage, min_light: 21.61 }, days_of(0, each(0, 24)), lamp) is none
  expect suggest(stage, days_of(21, 24), lamp)
    == Lighting { setting: LampSetting { day_length: 24, in_daylight: 0.75 }, total_hours: 3.75 }
}

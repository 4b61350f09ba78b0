import ./lamps { LampSetting }
import ./samples { kale, leafing, mild_days, salad }

// Sown on day 2, the salad sprouts on days 2 to 4, and leafs on days 5 to 9.
fn sow_salad(take days: List<Day>) -> Sowing { sow(Climate.new(days), salad(), 250, 2) }

test "stages follow one another, and spare warmth isn't carried over" {
  sowing = sow_salad(mild_days(10))
  expect sowing.runs.map(run => (run.start, run.end)) == [(2, 5), (5, 10)]
  expect sowing.verdict() == :suitable
}

test "a frost is judged by the stage that it falls in" {
  var days = mild_days(12)
  night = each(0..12)
  days[night] = Day { ..days[night], low: -1, high: 31 }
  expect sow_salad(days).verdict() == if 5 <= night <= 9 { :unsuitable } else { :suitable }
}

test "one stage's spare light doesn't help the next" {
  var days = mild_days(10)
  for number in 0..10 {
    days[number].light = if number < 5 { 60 } else { 8.2 }
  }

  sowing = sow_salad(days)
  expect sowing.verdict() == :marginal
  expect sowing.runs[1].outcome == :needs_lamps(:too_little_light(8.2), Lighting {
    setting: LampSetting { day_length: 14 },
    total_hours: 10,
  })
}

test "a sowing's lamp hours are those of all its stages, lit or not" {
  // Each stage takes five days, and the lamp gives 0.9 mol an hour.
  var days = mild_days(20)
  stage_light: List<units.DailyLight> = [8.2, 12, 9.1, 6.4]
  for number in 0..20 { days[number].light = stage_light[number / 5] }
  crop = kale(4)
  sowing = sow(Climate.new(days), crop, 250, 0)
  expect sowing.runs.map(run => run.lighting()?.total_hours) == [10, none, 5, 20]
  expect sowing.lamp_hours() == 35
  expect sow_salad(mild_days(10)).lamp_hours() == 0
}

test "lamps don't rescue a sowing from a frost, long days or deep darkness" {
  dim = mild_days(10).map(day => Day { ..day, light: 8.2 })
  var days = copy dim
  days[9].low = 0
  expect sow_salad(days).runs[1].outcome is :ruled_out(:killing_night(_))
  expect sow_salad(dim.map(day => Day { ..day, day_length: 21 })).runs[1].outcome
    is :ruled_out(:days_too_long(_))

  // In all of the stage's 16 hours, this lamp gives 8.64 mol.
  dark = Climate.new(dim.map(day => Day { ..day, light: 1 }))
  expect sow(dark, salad(), 150, 2).runs[1].outcome == :ruled_out(:too_little_light(1))
}

test "a sowing that outlasts the records doesn't pass, even if they end between two stages" {
  expect sow_salad(mild_days(each(5, 9))).runs[1].outcome == :ruled_out(:records_end)
}

test "a cause is a stage and a kind of shortage, whatever the day and the reading" {
  var days = mild_days(10)
  expect sow_salad(days).cause(salad()) is none
  days[each(5, 9)].low = each(0, -1)
  expect sow_salad(days).cause(salad()) == Cause { stage: "leafing", shortage: :killing_night }
  days[2].low = -5
  expect sow_salad(days).cause(salad()) == Cause { stage: "sprouting", shortage: :killing_night }
}

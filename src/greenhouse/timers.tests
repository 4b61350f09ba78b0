import ./samples { kale, leafing, mild_days }
import ./sowings { sow }
import ./units { DayLength }

// Takes each trial's light and day length, and sets the timer for the first of two five-day stages.
// The lamp gives 0.9 mol an hour.
fn timer_for(
  years: [(units.DailyLight, DayLength)],
  frost: Size? = none,
  spare: Spare = 0,
) -> Timer? {
  var days = mild_days(10 * years.size)
  for number, edit day in days { (day.light, day.day_length) = years[number / 10] }
  if frost is some(number) { days[number].low = -1 }
  climate = Climate.new(days)
  crop = kale(2)
  trials = List.filled_by(years.size, year => sow(climate, crop, 250, 10 * year))
  set_timer(climate, crop, trials, 0, spare)
}

test "a timer has the longest day that's advised, and runs in years that needed no lamps" {
  expect timer_for([(9.1, 12), (8.2, 12), (12, 11), (12, 15)])
    == Timer { setting: LampSetting { day_length: 14 }, total_hours: [10, 10, 15, 0] }
}

test "a timer has the most hours in daylight that are advised, whichever year needs them" {
  expect timer_for([(5.5, 12), (4.6, 12), (12, 8)])
    == Timer { setting: LampSetting { day_length: 16, in_daylight: 2 }, total_hours: [30, 30, 50] }
}

test "a year that a later stage rules out neither sets the timer nor counts in its hours" {
  expect timer_for([(4.6, 12), (9.1, 12)], frost: 9)
    == Timer { setting: LampSetting { day_length: 13 }, total_hours: [5] }
  expect timer_for([(4.6, 12), (12, 12)], frost: 9) is none
  expect timer_for([(4.6, 12)], frost: 9) is none
}

test "spare time lengthens the days, and is counted in every passing trial" {
  expect timer_for([(9.1, 12), (8.2, 12), (12, 14.25), (12, 15)], spare: 0.5)
    == Timer { setting: LampSetting { day_length: 14.5 }, total_hours: [12.5, 12.5, 1.25, 0] }
}

test "spare time goes on a timer's hours in daylight if it has any, as far as a day has them" {
  expect timer_for([(4.6, 12), (12, 3)], spare: 1.5)
    == Timer { setting: LampSetting { day_length: 16, in_daylight: 3.5 }, total_hours: [37.5, 80] }
}

test "spare time gives no timer to a stage that has none" {
  expect timer_for([(12, 12)], spare: 6) is none
  expect timer_for([(4.6, 12)], frost: 9, spare: 6) is none
}

test "spare time stops at the stage's longest day, and the rest goes in daylight" {
  expect timer_for([(8.2, 12)], spare: 2)
    == Timer { setting: LampSetting { day_length: 16 }, total_hours: [20] }
  expect timer_for([(8.2, 12)], spare: 2.25)
    == Timer { setting: LampSetting { day_length: 16, in_daylight: 0.25 }, total_hours: [21.25] }
  expect timer_for([(6.4, 12)], spare: 0.5)
    == Timer { setting: LampSetting { day_length: 16, in_daylight: 0.5 }, total_hours: [22.5] }
  expect add_spare(Stage { ..leafing(), max_day_length: 14.1 }, LampSetting { day_length: 14 }, 0.5)
    == LampSetting { day_length: 14.1, in_daylight: 0.4 }
}

test "spare time takes neither a day length nor the hours in daylight past 24" {
  stage = Stage { ..leafing(), max_day_length: 24 }
  expect add_spare(stage, LampSetting { day_length: 23 }, 6)
    == LampSetting { day_length: 24, in_daylight: 5 }
  expect add_spare(stage, LampSetting { day_length: 24, in_daylight: each(18, 18.25, 24) }, 6)
    == LampSetting { day_length: 24, in_daylight: 24 }
}

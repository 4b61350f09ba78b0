import ./crops { Crop }
import ./samples { leafing, mild_days }
import ./sowings { sow }

// Takes each trial's light and day length, and sets the timer for the first of two five-day stages.
// The lamp gives 0.9 mol an hour.
fn timer_for(years: [(units.DailyLight, DayLength)], frost: Size? = none) -> Timer? {
  var days = mild_days(10 * years.size)
  for number, edit day in days { (day.light, day.day_length) = years[number / 10] }
  if frost is some(number) { days[number].low = -1 }
  climate = Climate.new(days)
  crop = Crop { name: "Kale", stages: [leafing(), leafing()] }
  set_timer(climate, List.filled_by(years.size, year => sow(climate, crop, 250, 10 * year)), 0)
}

test "a timer has the longest day that's advised, and runs in years that needed no lamps" {
  expect timer_for([(9.1, 12), (8.2, 12), (12, 11), (12, 15)])
    == Timer { day_length: 14, in_daylight: 0, total_hours: [10, 10, 15, 0] }
}

test "it has the most hours in daylight too, whichever year needs them" {
  expect timer_for([(5.5, 12), (4.6, 12), (12, 8)])
    == Timer { day_length: 16, in_daylight: 2, total_hours: [30, 30, 50] }
}

test "a year that a later stage rules out neither sets the timer nor counts in its hours" {
  expect timer_for([(4.6, 12), (9.1, 12)], frost: 9)
    == Timer { day_length: 13, in_daylight: 0, total_hours: [5] }
  expect timer_for([(4.6, 12), (12, 12)], frost: 9) is none
  expect timer_for([(4.6, 12)], frost: 9) is none
}

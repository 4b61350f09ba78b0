import ./samples { mild_days, salad }

fn sowing_dates(count: Size, from: Str, month: time.Month, day: time.Day) -> List<Text> {
  climate = Climate.new(mild_days(count, from))
  trials = sow_yearly(climate, salad(), 200, MonthDay { month, day })
  trials.map(trial => "{climate.day(trial.start).date}")
}

test "a date is tried in each year that records it, on either side of a leap day" {
  // These run to 2025-02-28.
  expect sowing_dates(731, "2023-03-01", 3, 1) == ["2023-03-01", "2024-03-01"]
  expect sowing_dates(731, "2023-03-01", 2, 28) == ["2024-02-28", "2025-02-28"]
  expect sowing_dates(730, "2023-03-01", 2, 28) == ["2024-02-28"]
  expect sowing_dates(365, "9999-01-01", 12, 31) == ["9999-12-31"]
}

test "there are no trials on less than a year of records, even for a date that they have" {
  expect sowing_dates(364, "2025-01-01", 1, 1) fails LessThanAYear {}
  expect sowing_dates(365, "2024-01-01", 1, 1) fails LessThanAYear {}
  expect sowing_dates(366, "2024-01-01", 1, 1) == ["2024-01-01"]
}

test "a date is read only as MM-DD, and only if every year has it" {
  expect MonthDay.parse("10-08") == MonthDay { month: 10, day: 8 }
  expect MonthDay.parse("02-28") == MonthDay { month: 2, day: 28 }
  expect MonthDay.parse(each("02-29", "04-31", "13-01", "00-10", "10-00")) is none
}

test "no spelling of a date but MM-DD is read" {
  expect MonthDay.parse(each("", "10-8", "1-08", "+1-08", "10/08", "1008", "Oct 8")) is none
  expect MonthDay.parse(each(" 10-08", "10-08 ", "2026-10-08", "10-08T00:00:00Z")) is none
}

test "the numbers run through all the dates of the calendar, in order" {
  var expected = List<MonthDay>()
  for at, length in [31, 28, 31, 30, 31, 30, 31, 31, 30, 31, 30, 31] {
    for day in 1..=length { expected.push(MonthDay { month: at + 1, day }) }
  }

  expect List.filled_by(dates_per_year, number => month_day(number)) == expected
}

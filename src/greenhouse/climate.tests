import ./samples { date, mild_days }

fn refusal(take days: List<Day>) -> Text {
  _ = Climate.new(days) catch e { return "{e}" }
  "accepted"
}

test "records are put in order" {
  climate = Climate.new(mild_days(5).reversed())
  expect climate.records == mild_days(5)
  expect climate.find(date("2026-01-03")) == 2
  expect climate.find(date("2026-01-06")) is none
  expect climate.find(date("2025-12-31")) is none
}

test "records with a gap, a repeat or swapped temperatures are refused" {
  var days = mild_days(3)
  expect Climate.new([]) fails :no_days
  expect Climate.new([days[0], days[2]]) fails :gap(_, _)
  expect Climate.new([days[0], days[1], days[0]]) fails :repeated(_)
  days[1].low = 20.01
  expect Climate.new(days) fails :low_above_high(_)
}

test "a missing or repeated day is found wherever it is, and named" {
  var days = mild_days(5)
  at = each(1..4)
  expect refusal(days + [days[at - 1]]) == "2026-01-0{at} is there twice"
  expect refusal(days + [days[4]]) == "2026-01-05 is there twice"
  days.remove(at)
  expect refusal(days) == "days are missing between 2026-01-0{at} and 2026-01-0{at + 2}"
}

test "a low may equal the high, but not pass it" {
  var days = mild_days(5)
  at = each(0..5)
  days[at].low = 20
  expect refusal(days) == "accepted"
  days[at].low = 20.01
  expect refusal(days) == "the low is above the high on 2026-01-0{at + 1}"
}

test "less than a year doesn't repeat" {
  expect Climate.new(mild_days(364)).horizon() == 364
  expect Climate.new(mild_days(365, from: "2024-01-01")).horizon() == 365
}

test "every night of the last year comes round again, under a new date" {
  (from, count, year_length) = each(
    ("2026-01-01", 365, 365),
    ("2024-01-01", 366, 366),
    ("2023-03-01", 366, 366),
    ("2024-01-01", 900, 365),
  )
  var days = mild_days(count, from)
  for number in 0..count { days[number].low = units.Celsius.units(number) }
  climate = Climate.new(days)
  last_year = days.last_items(year_length).map(day => day.low)
  later = climate.days(count, count + 2 * year_length)
  expect later.map(day => day.low) == last_year + last_year
  expect later[0].date == date(from).plus_days(count)
}

test "wherever the records end, the next day is the same date of the year before" {
  // 2024 is a leap year, and 2100 isn't. A day's low spells its date, as 2.28 does February 28.
  var days = mild_days(1200, from: each("2022-01-01", "2098-01-01"))
  for edit day in days {
    day.low = units.Celsius.units(100 * day.date.month + day.date.day)
  }

  for count in 366..days.size {
    next = Climate.new(days[..count]).day(count)
    expect next.low == if days[count].low == 2.29 { 3.01 } else { days[count].low }
  }
}

test "a year that starts the day after February 29 has 365 days, and one that holds it has 366" {
  (from, year_length) = each(("2024-03-01", 365), ("2024-02-29", 366), ("2023-03-02", 366))
  expect not Climate.new(mild_days(year_length - 1, from)).repeats()
  expect Climate.new(mild_days(year_length, from)).repeats()
}

test "each day is the one after the last, through the records' end and two leap days" {
  climate = Climate.new(mild_days(each(365, 366, 800), from: "2026-01-01"))
  dates = date("2026-01-01").through(date("2032-12-31"))
  expect climate.days(0, dates.size).map(day => day.date) == dates
}

test "the year repeats until the calendar ends" {
  climate = Climate.new(mild_days(365, from: each("2026-01-01", "9999-01-01")))
  expect climate.day(climate.horizon() - 1).date == date("9999-12-31")
}

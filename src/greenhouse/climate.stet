// A greenhouse's daily records, and the days that are expected to follow them.
part proofs/calendar

import time { Date }
import ./units { DailyLight, DayLength, Temperature }

const calendar_end: time.DayNumber = Date { year: 9999, month: 12, day: 31 }.day_number()

pub data Day {
  date: Date,
  low: Temperature,
  high: Temperature,
  light: DailyLight,
  day_length: DayLength,
}

pub type ClimateError = no_days | repeated(Date) | gap(Date, Date) | low_above_high(Date)

ClimateError is Shown {
  fn text(self) -> Text {
    match self {
      :no_days => "there are no days"
      :repeated(date) => "{date} is there twice"
      :gap(before, after) => "days are missing between {before} and {after}"
      :low_above_high(date) => "the low is above the high on {date}"
    }
  }
}

// Days are numbered from 0, which is the first record. If there's a year of records or more, their
// last year repeats after them, and `year_length` is the number of days in it.
pub type Climate { pub readonly records: List<Day>, year_length: Int? }
  where records.size > 0
    and (if year_length is some(length) { 1 <= length <= records.size } else { true })
  claim is_daily(@records)
  claim repeats_last_year(@records, @year_length)

// Each record is for the day after the one before it.
pub spec fn is_daily(records: [Day]) -> Bool {
  every at, day in records {
    time.epoch_day(day.date) == time.epoch_day(records[0].date) + at
  }
}

// The days in the year that ends on `last`, which has the latest February to have ended by then.
pub spec fn days_in_year_ending(last: Date) -> Int {
  is_february_over =
    last.month > 2 or (last.month == 2 and last.day == time.days_in_month(last.year, 2))
  february = time.days_in_month(if is_february_over { last.year } else { last.year - 1 }, 2)
  if february == 29 { 366 } else { 365 }
}

pub spec fn is_leap_day(date: Date) -> Bool { date.month == 2 and date.day == 29 }

spec fn repeats_last_year(records: [Day], year_length: Int?) -> Bool {
  last = records.last() else return false
  year = days_in_year_ending(last.date)
  if year_length is some(length) { length == year <= records.size } else { records.size < year }
}

// Takes the records in any order. A gap is refused, since a killing night could hide in it.
pub fn Climate.new(take records: List<Day>) -> Climate fails ClimateError {
  // No record is lost, changed or made up.
  claim if succeeds { is_permutation(result.records, old records) }

  // Good records are never refused, and bad ones always are.
  claim succeeds == are_usable((old records).sorted_by(day => day.date.day_number()))

  records.sort_by(day => day.date.day_number())
  check_records(records)
  year_length = last_year_length(records)
  Climate { records, year_length }
}

pub spec fn are_usable(records: [Day]) -> Bool {
  records.size > 0 and is_daily(records) and (every day in records { day.low <= day.high })
}

fn check_records(records: [Day]) fails ClimateError {
  proved require every at in 1..records.size { records[at - 1].date <= records[at].date }

  claim succeeds == are_usable(records)

  if records.is_empty() { fail :no_days }
  if records.first_where(day => day.low > day.high) is some(day) { fail :low_above_high(day.date) }
  for at in 1..records.size {
    (before, after) = (records[at - 1].date, records[at].date)
    if before == after { fail :repeated(after) }
    if time.days_between(before, after) > 1 { fail :gap(before, after) }
  }
}

// Returns none if the records cover less than a year.
fn last_year_length(records: [Day]) -> Int? {
  proved require records.size > 0 and is_daily(records)

  claim repeats_last_year(records, result)

  proof leap_day_is_found(records)
  has_leap_day = records.last_items(365).any(day => day.date.month == 2 and day.date.day == 29)
  length = if has_leap_day { 366 } else { 365 }
  if records.size >= length { length } else { none }
}

pub fn Climate.last_date(self) -> Date { @records[@records.size - 1].date }

pub fn Climate.repeats(self) -> Bool {
  claim result == (@records.size >= days_in_year_ending(@last_date()))

  @year_length is not none
}

// The number of days that `day` can answer for.
pub fn Climate.horizon(self) -> Size {
  claim result >= @records.size
  claim if @repeats() {
    time.epoch_day(@records[0].date) + result - 1 == calendar_end
  } else {
    result == @records.size
  }

  if not @repeats() { return @records.size }
  @records.size + calendar_end - @last_date().day_number()
}

pub fn Climate.day(self, number: Size) -> Day {
  require number < @horizon()

  claim never panics
  claim if number < @records.size { result == @records[number] }

  // After the records, each day has the readings of one in their last year, taken in order.
  claim if number >= @records.size {
    year = days_in_year_ending(@last_date())
    source = @records[@records.size - year + (number - @records.size) % year]
    result == Day { ..source, date: result.date }
  }

  // Consecutive numbers are consecutive dates, both in the records and after them.
  claim time.epoch_day(result.date) == time.epoch_day(@records[0].date) + number

  if number < @records.size { return @records[number] }
  length = @year_length else panic("only records that repeat have days after them")
  beyond = number - @records.size
  date = Date.from_day_number(@last_date().day_number() + 1 + beyond)
  Day { ..@records[@records.size - length + beyond % length], date }
}

// The days from `start` up to, but not including, `end`.
pub fn Climate.days(self, start: Size, end: Size) -> List<Day> {
  require start <= end <= @horizon()

  claim result.size == end - start
  claim every number in start..end { result[number - start] == @day(number) }

  List.filled_by(end - start, offset => @day(start + offset))
}

// Returns the number of a recorded day, or none if the date is outside the records.
pub fn Climate.find(self, date: Date) -> Size? {
  claim (result is not none) == (@records[0].date <= date <= @last_date())
  claim if result is some(number) { number < @records.size and @day(number).date == date }

  // A date within the records can only be this far along them.
  spec offset = time.epoch_day(date) - time.epoch_day(@records[0].date)
  prove if 0 <= offset < @records.size { @records[offset].date == date }

  @records.find_where(day => day.date == date)
}

// No season is skipped or lived twice where the records end: the repeated year takes up from the
// same date a year before. For a February 29 that's March 1.
pub proof fn the_year_repeats_in_season(climate: Climate) {
  require climate.horizon() > climate.records.size

  spec next = climate.day(climate.records.size)

  claim any source in climate.records {
    next == Day { ..source, date: next.date }
      and source.date.year == next.date.year - 1
      and source.date.month == (if is_leap_day(next.date) { 3 } else { next.date.month })
      and source.date.day == (if is_leap_day(next.date) { 1 } else { next.date.day })
  }

  source = climate.records[climate.records.size - days_in_year_ending(climate.last_date())]
  a_year_apart(source.date, climate.last_date(), next.date)
}

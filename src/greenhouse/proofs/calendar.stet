// The facts about leap years that the claims in climate.stet rest on.
part of climate

proof fn a_year_apart(first: Date, last: Date, next: Date) {
  require time.epoch_day(next) == time.epoch_day(last) + 1
  require time.epoch_day(next) == time.epoch_day(first) + days_in_year_ending(last)

  claim first.year == next.year - 1
  claim first.month == (if is_leap_day(next) { 3 } else { next.month })
  claim first.day == (if is_leap_day(next) { 1 } else { next.day })

  // These steps halve the time of the search.
  time.epoch_day_is_monotonic(last, next)
  prove days_in_year_ending(last)
    == time.day_number(next.year, next.month, next.day)
      - time.day_number(next.year - 1, next.month, next.day)
  time.day_number_matches_epoch_day(first)
  time.day_number_matches_epoch_day(next)
}

// Looking for February 29 in the last 365 records agrees with the calendar.
proof fn leap_day_is_found(records: [Day]) {
  require records.size > 0 and is_daily(records)

  spec last = records[records.size - 1].date

  claim if records.size >= 365 {
    (days_in_year_ending(last) == 366)
      == any day in records[records.size - 365..] { is_leap_day(day.date) }
  }

  if records.size < 365 { return }
  year = records[records.size - 365..]
  if year.first_where(day => is_leap_day(day.date)) is some(day) {
    leap_day_lengthens_year(day.date, last)
  } else if days_in_year_ending(last) == 366 {
    leap_day = leap_day_before(last)
    at = 364 - (time.epoch_day(last) - time.epoch_day(leap_day))
    prove year[at].date == leap_day  // The records have no gaps, so it's among them.
  }
}

proof fn leap_day_lengthens_year(leap_day: Date, last: Date) {
  require is_leap_day(leap_day) and 0 <= time.epoch_day(last) - time.epoch_day(leap_day) < 365

  claim days_in_year_ending(last) == 366
}

spec fn leap_day_before(last: Date) -> Date {
  require days_in_year_ending(last) == 366

  claim is_leap_day(result) and 0 <= time.epoch_day(last) - time.epoch_day(result) < 365

  year = if last.month > 2 or is_leap_day(last) { last.year } else { last.year - 1 }
  Date { year, month: 2, day: 29 }
}

// Tries one date of the calendar in every recorded year.
import time { Date }
import ./climate { Climate, days_in_year_ending }
import ./crops { Crop }
import ./lamps { Lamp }
import ./sowings { Sowing, sow }

// Any year without a February 29.
const common_year = 2001

// One of the 365 dates that every year has.
pub data MonthDay { month: time.Month, day: time.Day }
  where day <= time.days_in_month(common_year, month)

pub const dates_per_year = 365

// A date's place in the calendar, from 0 for January 1.
pub type DateNumber = Int where 0 <= it < dates_per_year

pub fn month_day(number: DateNumber) -> MonthDay {
  date = Date.from_day_number(Date { year: common_year, month: 1, day: 1 }.day_number() + number)
  MonthDay { month: date.month, day: date.day }
}

// Reads a date that's written as MM-DD.
pub fn MonthDay.parse(text: Str) -> MonthDay? {
  date = try Date.read("{common_year}-{text}")
  MonthDay { month: date.month, day: date.day }
}

pub type LessThanAYear {}

// Sows on this date in every year that records it, and returns those trials, oldest first.
pub fn sow_yearly(climate: Climate, crop: Crop, lamp: Lamp, date: MonthDay) -> List<Sowing>
    fails LessThanAYear {
  claim succeeds == climate.repeats()
  claim if succeeds {
    result.size > 0 and are_trials(result, climate, crop, lamp, date)
  }

  if not climate.repeats() { fail LessThanAYear {} }
  proof a_year_records_every_date(climate, date)
  var trials = List<Sowing>()
  for start, day in climate.records {
    if day.date.month == date.month and day.date.day == date.day {
      trials.push(sow(climate, crop, lamp, start))
    }
  }

  trials
}

pub spec fn falls_on(day: Date, date: MonthDay) -> Bool {
  day.month == date.month and day.day == date.day
}

// Whether these are the sowings on this date in all the years that record it, once each and in
// order.
pub spec fn are_trials(
  trials: [Sowing],
  climate: Climate,
  crop: Crop,
  lamp: Lamp,
  date: MonthDay,
) -> Bool {
  (every trial in trials {
    trial.start < climate.records.size
      and falls_on(climate.records[trial.start].date, date)
      and trial == sow(climate, crop, lamp, trial.start)
  })
    and (every start, day in climate.records {
      if falls_on(day.date, date) {
        any trial in trials { trial.start == start }
      }
    })
    and (every at in 1..trials.size { trials[at - 1].start < trials[at].start })
}

proof fn a_year_records_every_date(climate: Climate, date: MonthDay) {
  require climate.repeats()

  claim any day in climate.records { falls_on(day.date, date) }

  last = climate.last_date()
  is_past = date.month < last.month or (date.month == last.month and date.day <= last.day)
  year = if is_past { last.year } else { last.year - 1 }
  latest = Date { year, month: date.month, day: date.day }
  before_last = time.epoch_day(last) - time.epoch_day(latest)
  prove 0 <= before_last < days_in_year_ending(last)
  at = climate.records.size - 1 - before_last
  time.epoch_day_round_trip(climate.records[at].date)
}

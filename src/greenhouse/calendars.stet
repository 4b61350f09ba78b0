// A sowing calendar from all the recorded years. `plan_year` makes one.
import ./climate { Climate }
import ./crops { Crop }
import ./lamps { Lamp }
import ./outlooks { Harvest, Kind, Odds, Outlook, default_odds, weigh }
import ./sowings { Verdict, sow }
import ./trials { DateNumber, LessThanAYear, dates_per_year, falls_on, month_day, sow_yearly }

// There's an outlook for each date, by its number.
pub data Calendar { outlooks: List<Outlook> } where outlooks.size == dates_per_year

// The dates from `first` to `last`, which all have this kind. A line may go on past December 31.
pub data Line { first: DateNumber, last: DateNumber, kind: Kind }

pub spec fn covers(line: Line, date: Int) -> Bool {
  if line.first <= line.last {
    line.first <= date <= line.last
  } else {
    line.first <= date < 365 or 0 <= date <= line.last
  }
}

pub fn plan_year(climate: Climate, crop: Crop, lamp: Lamp, odds: Odds = default_odds) -> Calendar
    fails LessThanAYear {
  claim succeeds == climate.repeats()
  claim if succeeds {
    every date, outlook in result.outlooks {
      yearly = sow_yearly(climate, crop, lamp, month_day(date))
      weigh(yearly, crop, odds) returns _ and outlook == weigh(yearly, crop, odds)
    }
  }

  var outlooks = List<Outlook>()
  for date in 0..dates_per_year {
    invariant date == 0 or climate.repeats()

    outlooks.push(weigh(sow_yearly(climate, crop, lamp, month_day(date)), crop, odds))
  }

  Calendar { outlooks }
}

// A crop is as good as its best date.
pub fn Calendar.verdict(self) -> Verdict {
  claim (result == :suitable) == any outlook in @outlooks { outlook.kind == :sow }
  claim (result == :unsuitable) == every outlook in @outlooks { outlook.kind is :avoid(_) }

  if @outlooks.any(outlook => outlook.kind == :sow) { return :suitable }
  if @outlooks.all(outlook => outlook.kind is :avoid(_)) { :unsuitable } else { :marginal }
}

// Returns each run of neighboring dates with the same kind, in order of their first dates.
pub fn Calendar.lines(self) -> List<Line> {
  // Every date is on exactly one line, which has its own kind.
  claim every date in 0..365 {
    any line in result { covers(line, date) }
  }

  claim every at in 1..result.size {
    result[at - 1].first <= result[at - 1].last and result[at - 1].last + 1 == result[at].first
  }

  claim every line in result {
    every date in 0..365 {
      if covers(line, date) { @outlooks[date].kind == line.kind }
    }
  }

  // A line only ends where the kind changes, unless it's the whole year.
  claim if result.size == 1 {
    result[0].first == 0 and result[0].last == 364
  } else {
    result.size > 1
      and (result[result.size - 1].last + 1) % 365 == result[0].first
      and every line in result { @outlooks[(line.last + 1) % 365].kind != line.kind }
  }

  var lines = List<Line>()
  for date, outlook in @outlooks {
    invariant if lines.last() is some(line) { line.last + 1 == date } else { date == 0 }
    invariant every line in lines {
      line.first <= line.last < date
        and every number in line.first..=line.last { @outlooks[number].kind == line.kind }
    }

    invariant every line in lines {
      line.last + 1 == date or @outlooks[line.last + 1].kind != line.kind
    }

    if edit lines.last() is some(line) and line.kind == outlook.kind {
      line.last = date
    } else {
      lines.push(Line { first: date, last: date, kind: outlook.kind })
    }
  }

  // December 31 and January 1 are neighbors.
  if lines.size > 1 and lines[0].kind == lines[lines.size - 1].kind {
    january = lines.remove(0)
    lines[lines.size - 1].last = january.last
  }

  lines
}

pub fn Line.dates(self) -> List<DateNumber> {
  claim every date in result { covers(self, date) }
  claim every date in 0..365 {
    if covers(self, date) { result.has(date) }
  }

  count = (@last - @first).floor_mod(dates_per_year) + 1
  dates: List<DateNumber> = List.filled_by(count, offset => (@first + offset) % dates_per_year)
  prove every date in 0..365 {
    if covers(self, date) { dates[(date - @first).floor_mod(365)] == date }
  }

  dates
}

// The line's date with the lowest share of passes, and then the fewest trials.
pub fn Calendar.worst_date(self, line: Line) -> DateNumber {
  claim covers(line, result)
  claim every date in 0..365 {
    if covers(line, date) { not is_worse(@outlooks[date], @outlooks[result]) }
  }

  var worst = line.first
  dates = line.dates()
  for at, date in dates {
    invariant every seen in dates[..at] { not is_worse(@outlooks[seen], @outlooks[worst]) }

    if is_worse(@outlooks[date], @outlooks[worst]) { worst = date }
  }

  worst
}

fn is_worse(outlook: Outlook, other: Outlook) -> Bool {
  // The shares are compared over a common denominator.
  (i128(outlook.harvests.size) * other.years, outlook.years)
    < (i128(other.harvests.size) * outlook.years, other.years)
}

// The harvests of all the line's passing trials.
pub fn Calendar.harvests(self, line: Line) -> List<Harvest> {
  line.dates().flat_map(date => @outlooks[date].harvests)
}

// No bad year is averaged away. A sowing on any date of a `sow` line passes in every year that
// records it, and needs no lamps unless the line says so.
pub proof fn a_date_to_sow_passes_every_year(
  climate: Climate,
  crop: Crop,
  lamp: Lamp,
  odds: Odds,
  line: Line,
  date: DateNumber,
  start: Size,
) {
  require climate.repeats()
  require plan_year(climate, crop, lamp, odds).lines().has(line) and covers(line, date)
  require start < climate.records.size and falls_on(climate.records[start].date, month_day(date))

  spec verdict = sow(climate, crop, lamp, start).verdict()

  claim if line.kind == :sow { verdict == :suitable }
  claim if line.kind == :sow_with_lamps { verdict != :unsuitable }

  yearly = sow_yearly(climate, crop, lamp, month_day(date))
  prove plan_year(climate, crop, lamp, odds).outlooks[date].kind == line.kind
  prove weigh(yearly, crop, odds).kind == line.kind
  prove yearly.has(sow(climate, crop, lamp, start))
}

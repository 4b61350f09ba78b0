// Compares the library with a plain model that grows each sowing a day at a time. The model shares
// the library's types, but calls none of its code.
import random
import time { Date }
import ./assessments { assess }
import ./calendars { plan_year }
import ./climate { Climate, Day }
import ./crops { Crop, Stage }
import ./lamps { Lighting }
import ./outlooks { Kind }
import ./samples { random_crop, random_records, random_years }
import ./sowings { Cause, Outcome, Verdict }

// A stage's first day, the day after its last, and how it went.
type Entry = (Int, Int, Text)

// The record to go back to after the last one, which is the next date's, a year earlier.
fn restart(records: [Day]) -> Size? {
  next = try records[records.size - 1].date.plus_days(1)
  anniversary = Date.of(next.year - 1, next.month, next.day) else Date.of(next.year - 1, 3, 1)
  records.find_where(day => day.date == anniversary)
}

fn model_sowing(records: [Day], crop: Crop, lamp: Int, sown: Int) -> List<Entry> {
  var entries = List<Entry>(), today = sown, record = sown
  for stage in crop.stages {
    var days = List<Day>(), warmth = 0.0  // Whole and half degrees are exact in a float.
    while warmth < F64(stage.degree_days) and days.size < stage.max_days {
      if record == records.size { record = restart(records) else break }
      day = records[record]
      mean = (F64(day.low) + F64(day.high)) / 2.0
      if mean > F64(stage.base_temperature) { warmth += mean - F64(stage.base_temperature) }
      days.push(day)
      today += 1
      record += 1
    }

    outcome = model_outcome(stage, days, warmth >= F64(stage.degree_days), lamp)
    entries.push((today - days.size, today, outcome))
    if outcome != "met" and not outcome.starts_with("lamps") { break }
  }

  entries
}

fn model_outcome(stage: Stage, days: [Day], is_complete: Bool, lamp: Int) -> Text {
  if days.any(day => day.low <= stage.killing_cold) { return "frost" }
  if stage.killing_heat is some(limit) and days.any(day => day.high >= limit) { return "heat" }
  if not is_complete and days.size == stage.max_days { return "cool" }
  if days.any(day => day.day_length > stage.max_day_length) { return "long" }
  if not is_complete { return "unrecorded" }

  // Turn the timer up a quarter of an hour at a time, until it's enough: first to lengthen the
  // days, and then in daylight.
  for quarters in 0..=192 {
    target = min(quarters * 25, stage.max_day_length.units)
    by_day = max(0, quarters - 96) * 25
    var micromoles = 0, hundredths = 0, has_short_day = false
    for day in days {
      extra = max(0, target - day.day_length.units)
      lit = extra + min(by_day, day.day_length.units)
      hundredths += lit
      micromoles += day.light.units * 1_000_000 / 100 + lamp * lit * 3600 / 100
      if day.day_length.units + extra < stage.min_day_length.units { has_short_day = true }
    }

    if not has_short_day and micromoles / days.size >= stage.min_light.units * 1_000_000 / 100 {
      return if hundredths == 0 { "met" } else { "lamps {target} {by_day} {hundredths}" }
    }
  }

  "dark"
}

// A sowing's verdict, its harvest day, and its lamp hours in hundredths.
fn model_totals(entries: [Entry]) -> (Verdict, Size?, Int) {
  var hundredths = 0
  for (_, _, outcome) in entries {
    if outcome.words().list() is ["lamps", _, _, hours] {
      hundredths += hours.to_int() else panic("the model wrote a number")
    } else if outcome != "met" {
      return (:unsuitable, none, hundredths)
    }
  }

  (if hundredths > 0 { :marginal } else { :suitable }, entries[entries.size - 1].1 - 1, hundredths)
}

// Each window's first and last day, and the days between two weeks that split one.
fn model_windows(records: [Day], crop: Crop, lamp: Int) -> (List<(Int, Int, Verdict)>, List<Int>) {
  verdicts = List.filled_by(records.size, sown => {
    model_totals(model_sowing(records, crop, lamp, sown)).0
  })

  var windows = List<(Int, Int, Verdict)>(), splits = List<Int>()
  for sown in 0..records.size by 7 {
    verdict = verdicts[sown]
    if verdict == :unsuitable { continue }
    var first = sown
    if sown > 0 and verdicts[sown - 7] == verdict {
      worse = List
        .filled_by(6, offset => sown - 6 + offset)
        .filter(day => Int(verdicts[day]) > Int(verdict))
      if worse.is_empty() { first = (windows.pop() else panic("last week passed")).0 }
      splits.extend(worse)
    }

    windows.push((first, sown, verdict))
  }

  (windows, splits)
}

fn describe(outcome: Outcome) -> Text {
  match outcome {
    :met => "met"
    :needs_lamps(_, Lighting { setting, total_hours }) =>
      "lamps {setting.day_length.units} {setting.in_daylight.units} {total_hours.units}"
    :ruled_out(:killing_night(_)) => "frost"
    :ruled_out(:killing_heat(_)) => "heat"
    :ruled_out(:too_little_warmth(_)) => "cool"
    :ruled_out(:days_too_long(_)) => "long"
    :ruled_out(:records_end) => "unrecorded"
    :ruled_out(:too_little_light(_)) => "dark"
    :ruled_out(:days_too_short(_)) => "short"
  }
}

// Returns the kinds of outcome that came up.
fn compare_with_model(seed: u32) -> Set<Text> {
  var rng = random.new(seed), kinds = Set<Text>()
  records = random_records(edit rng)
  crop = random_crop(edit rng)
  lamp = 25 * (1 + rng.below(10))
  assessment = assess(Climate.new(records), crop, lamp)
  weeks = assessment.weeks
  actual = weeks.map(sowing => {
    sowing.runs.map(run => (Int(run.start), Int(run.end), describe(run.outcome)))
  })

  var expected = List<List<Entry>>()
  for sown in 0..records.size by 7 { expected.push(model_sowing(records, crop, lamp, sown)) }
  expect actual == expected
  expect weeks.map(sowing => (sowing.verdict(), sowing.harvest_day(), sowing.lamp_hours().units))
    == expected.map(entries => model_totals(entries))

  windows =
    assessment.windows().map(window => (7 * window.start, 7 * window.end - 7, window.verdict))
  splits = assessment.setbacks.flat_map(setbacks => setbacks.map(sowing => Int(sowing.start)))
  expect (windows, splits) == model_windows(records, crop, lamp)

  for entries in expected {
    for (_, _, outcome) in entries {
      kinds.add(outcome.cut(' ').0)
      if outcome.words().list() is ["lamps", _, by_day, _] and by_day != "0" {
        kinds.add("daylight")
      }
    }
  }

  kinds
}

test "every sowing matches the model" (seed: u32) { _ = compare_with_model(seed) }

test "the comparison reaches every outcome, and short days alone never rule a sowing out" {
  var kinds = Set<Text>()
  for seed in 0..100 { kinds.add_all(compare_with_model(u32(seed))) }
  expect kinds.keys().sorted().join(" ")
    == "cool dark daylight frost heat lamps long met unrecorded"
}

// A date's kind, with its cause, how many trials it has, and each passing one's days and lamp
// hours.
data ModelDate { kind: Text, years: Int, harvests: List<(Int, Int)> }

// A line's first and last date, its kind, its count, and all its harvests.
type ModelLine = (Int, Int, Text, (Int, Int), List<(Int, Int)>)

fn model_date(records: [Day], crop: Crop, lamp: Int, odds: Int, date: Date) -> ModelDate {
  var harvests = List<(Int, Int)>(), causes = List<Text>()
  for year in records[0].date.year..=records[records.size - 1].date.year {
    sown = time.days_between(records[0].date, Date { ..date, year })
    if not (0 <= sown < records.size) { continue }
    entries = model_sowing(records, crop, lamp, sown)
    (_, harvest_day, hundredths) = model_totals(entries)
    if harvest_day is some(last) {
      harvests.push((last + 1 - sown, hundredths))
    } else {
      causes.push("{crop.stages[entries.size - 1].name} {entries[entries.size - 1].2}")
    }
  }

  years = harvests.size + causes.size
  var kind = if harvests.any(harvest => harvest.1 > 0) { "lamps" } else { "sow" }
  if causes.reversed().max_by(cause => causes.count(other => other == cause)) is some(cause) {
    kind = if harvests.size * 100 / years >= odds { "risk {cause}" } else { "not {cause}" }
  }

  ModelDate { kind, years, harvests }
}

// Starts a line at each date that differs from the day before, and follows it round the year.
fn model_lines(dates: [ModelDate]) -> List<ModelLine> {
  var firsts = List
    .filled_by(365, date => Int(date))
    .filter(date => dates[date].kind != dates[(date + 364) % 365].kind)
  if firsts.is_empty() { firsts.push(0) }
  firsts.map(first => {
    var run = List<ModelDate>()
    while run.size < 365 and dates[(first + run.size) % 365].kind == dates[first].kind {
      run.push(dates[(first + run.size) % 365])
    }

    // Any number of years up to six divides 60.
    worst = run.sorted_by(date => (60 * date.harvests.size / date.years, date.years))[0]
    count = (Int(worst.harvests.size), worst.years)
    (first, (first + run.size - 1) % 365, worst.kind, count, run.flat_map(date => date.harvests))
  })
}

fn describe_kind(kind: Kind) -> Text {
  match kind {
    :sow => "sow"
    :sow_with_lamps => "lamps"
    :risk(cause) => "risk {describe_cause(cause)}"
    :avoid(cause) => "not {describe_cause(cause)}"
  }
}

fn describe_cause(cause: Cause) -> Text {
  "{cause.stage} {["frost", "heat", "cool", "long", "unrecorded", "dark", "short"][Int(cause.shortage)]}"
}

// Returns the kinds of line that came up.
fn compare_calendar_with_model(seed: u32) -> Set<Text> {
  var rng = random.new(seed)
  records = random_years(edit rng)
  crop = random_crop(edit rng)
  (lamp, odds) = (25 * (1 + rng.below(10)), [1, 50, 66, 67, 75, 80, 100][rng.below(7)])
  calendar = plan_year(Climate.new(records), crop, lamp, odds)
  actual: List<ModelLine> = calendar.lines().map(line => {
    worst = calendar.outlooks[calendar.worst_date(line)]
    count = (Int(worst.harvests.size), Int(worst.years))
    harvests = calendar.harvests(line).map(harvest => (harvest.day, harvest.lamp_hours.units))
    (Int(line.first), Int(line.last), describe_kind(line.kind), count, harvests)
  })

  year = Date { year: 2027, month: 1, day: 1 }.through(Date { year: 2027, month: 12, day: 31 })
  expected = model_lines(year.map(date => model_date(records, crop, lamp, odds, date)))
  expect actual == expected

  var kinds = Set.of(expected.map(line => "{line.2.cut(' ').0}"))
  if expected.any(line => line.0 > line.1) { kinds.add("wrapped") }
  kinds
}

test "every line of a calendar matches the model" (seed: u32) {
  _ = compare_calendar_with_model(seed)
}

test "the calendars that are compared have every kind of line" {
  var kinds = Set<Text>()
  for seed in 0..10 { kinds.add_all(compare_calendar_with_model(u32(seed))) }
  expect kinds.keys().sorted().join(" ") == "lamps not risk sow wrapped"
}

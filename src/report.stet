// Puts the library's answers into words for a gardener.
import printf
import time
import unicode
import ./greenhouse/assessments { Assessment, best_verdict }
import ./greenhouse/calendars { Calendar, Line }
import ./greenhouse/climate { Climate }
import ./greenhouse/crops { Crop, Stage }
import ./greenhouse/growth { daily_warmth }
import ./greenhouse/lamps { Lamp, LampSetting }
import ./greenhouse/limits { Shortage, ShortageKind }
import ./greenhouse/outlooks { Kind }
import ./greenhouse/sowings { Cause, Outcome, Sowing, StageRun, Verdict }
import ./greenhouse/timers { Timer }
import ./greenhouse/trials { MonthDay, month_day }
import ./greenhouse/units { DegreeDays, Hours }
import ./stage_names { StageNames }

// A crop's verdict, its sowing windows, and what rules out the other dates.
pub fn summary(climate: Climate, crop: Crop, assessment: Assessment) -> Text {
  windows = assessment.windows().map(window => {
    window_row(climate, assessment.weeks[window.start..window.end], window.verdict)
  })

  crop_heading(climate, crop, assessment.verdict())
    + indented_table(windows + ruled_out_rows(climate, crop, assessment))
}

fn ruled_out_rows(climate: Climate, crop: Crop, assessment: Assessment) -> List<List<Text>> {
  // Neighboring weeks can share a line, but a date between two weeks has its own.
  var stretches = assessment.weeks.chunks_by(sowing => sowing.cause(crop))
  for setbacks in assessment.setbacks { stretches.append(setbacks.chunks(1).list()) }
  stretches.sort_by(stretch => stretch[0].start)

  names = StageNames(crop)
  stretches.filter_map(stretch => {
    cause = try stretch[0].cause(crop)
    row: List<Text> = ["not", sowing_dates(climate, stretch), name_cause(climate, names, cause)]
    row
  })
}

fn window_row(climate: Climate, weeks: [Sowing], verdict: Verdict) -> List<Text> {
  harvests = weeks.filter_map(sowing => sowing.harvest_day()).sorted()
  var details = "harvest {span(harvests.map(day => "{climate.day(day).date}"))}"
  if verdict == :marginal {
    details += ", {with_lamp_hours(weeks.map(sowing => sowing.lamp_hours()))}"
  }

  ["sow", sowing_dates(climate, weeks), details]
}

fn name_cause(climate: Climate, names: StageNames, cause: Cause) -> Text {
  "{names.printed(cause.stage)}: {label(climate, cause.shortage)}"
}

// Every weekly sowing, with the figures behind its verdict.
pub fn weekly(climate: Climate, crop: Crop, weeks: [Sowing]) -> Text {
  crop_heading(climate, crop, best_verdict(weeks))
    + sowing_table(climate, crop, StageNames(crop), weeks)
}

// When to sow in any year, and how often that has worked.
pub fn sowing_calendar(climate: Climate, crop: Crop, calendar: Calendar) -> Text {
  names = StageNames(crop)
  rows = calendar.lines().sorted_by(line => Int(section(line.kind))).map(line => {
    dates = span([name_date(month_day(line.first)), name_date(month_day(line.last))])
    row: List<Text> = [section(line.kind).word, dates, line_details(climate, names, calendar, line)]
    row
  })

  heading(crop.name, calendar.verdict().name) + indented_table(rows)
}

// A calendar's sections in the order that they're printed, with the word that starts their lines.
table Section | word: Str {
  sow         | "sow"
  risk        | "risk"
  avoid       | "not"
}

fn section(kind: Kind) -> Section {
  match kind {
    :sow | :sow_with_lamps => :sow
    :risk(_) => :risk
    :avoid(_) => :avoid
  }
}

fn line_details(climate: Climate, names: StageNames, calendar: Calendar, line: Line) -> Text {
  if line.kind is :avoid(cause) { return name_cause(climate, names, cause) }
  worst = calendar.outlooks[calendar.worst_date(line)]
  harvests = calendar.harvests(line)
  days = harvests.map(harvest => harvest.day).sorted()
  hours = harvests.map(harvest => harvest.lamp_hours)

  var details = years(worst.harvests.size, worst.years)
  details += ", harvest on day {span(days.map(day => "{day}"))}"
  if hours.any(total => total > 0) { details += ", {with_lamp_hours(hours)}" }
  if line.kind is :risk(cause) { details += "; {name_cause(climate, names, cause)}" }
  details
}

// One date's trial in every year, and the timer of each stage that has one.
pub fn yearly(
  climate: Climate,
  crop: Crop,
  date: MonthDay,
  trials: [Sowing],
  timers: [Timer?],
) -> Text {
  passes = trials.count(trial => trial.verdict() != :unsuitable)
  names = StageNames(crop)
  var timer_rows = List<List<Text>>()
  for at, stage in crop.stages {
    timer = timers[at] else continue
    name = names.printed(stage.name)
    timer_rows.push(["Timer for {name}: {advice(timer.setting, timer.total_hours)}"])
  }

  heading("{crop.name} on {name_date(date)}", "passes in {years(passes, trials.size)}")
    + sowing_table(climate, crop, names, trials)
    + indented_table(timer_rows)
}

fn sowing_table(climate: Climate, crop: Crop, names: StageNames, sowings: [Sowing]) -> Text {
  var rows = List<List<Text>>()
  for sowing in sowings {
    var lines = List<Text>()
    if sowing.harvest_day() is some(day) { lines.push("harvest {climate.day(day).date}") }
    for at, run in sowing.runs {
      is_decisive = match run.outcome {
        :met => false
        :needs_lamps(_, _) => sowing.verdict() == :marginal
        :ruled_out(_) => true
      }

      if is_decisive {
        lines.push(describe(climate, names, crop.stages[at], run.outcome))
      }
    }

    rows.push(["{climate.day(sowing.start).date}", sowing.verdict().name, lines[0]])
    for line in lines[1..] { rows.push(["", "", line]) }
  }

  indented_table(rows)
}

// One sowing, with a line for each growing day.
pub fn daily(climate: Climate, crop: Crop, sowing: Sowing) -> Text {
  names = StageNames(crop)
  var text = heading(crop.name, sowing.verdict().name)
  for at, run in sowing.runs {
    description = describe(climate, names, crop.stages[at], run.outcome)
    text += "\n{printf.replace_control_chars(description)}\n"
    text += stage_table(climate, crop.stages[at], run)
  }

  text
}

fn stage_table(climate: Climate, stage: Stage, run: StageRun) -> Text {
  var rows: List<List<Text>> = [
    ["date", "low", "high", "degree days", "light", "day length", "lamp hours"],
  ]
  lit = run.lighting()?.setting
  if lit is some(setting) and setting.in_daylight > 0 { rows[0].push("in daylight") }
  var warmth: DegreeDays = 0
  for day in climate.days(run.start, run.end) {
    warmth += daily_warmth(stage, day)
    var row: List<Text> = [
      "{day.date}",
      "{day.low}",
      "{day.high}",
      "{warmth}",
      "{day.light}",
      "{day.day_length}",
      lit.map(setting => "{setting.hours_outside_daylight(day)}") else "-",
    ]
    if lit is some(setting) and setting.in_daylight > 0 {
      row.push("{setting.hours_in_daylight(day)}")
    }

    rows.push(row)
  }

  indented_table(rows, [:left, :right, :right, :right, :right, :right, :right, :right])
}

// What the answers rest on, beyond the gardener's own files.
pub fn assumptions(climate: Climate, lamp: Lamp) -> Text {
  var text = "Lamp hours are for a lamp of {lamp} µmol/m²/s.\n"
  if climate.repeats() {
    text += "Days after {climate.last_date()} repeat the last recorded year.\n"
  }

  text
}

fn describe(climate: Climate, names: StageNames, stage: Stage, outcome: Outcome) -> Text {
  details: Text = match outcome {
    :met => "within its limits"
    :needs_lamps(shortage, lighting) =>
      "{explain(climate, stage, shortage)}; {advice(lighting.setting, [lighting.total_hours])}"
    :ruled_out(shortage) if shortage is :too_little_light(_) => explain(climate, stage, shortage)
      + "; the lamp can't make it up in {number(stage.max_day_length)} h a day"
    :ruled_out(shortage) => explain(climate, stage, shortage)
  }

  "{names.printed(stage.name)}: {details}"
}

fn advice(setting: LampSetting, total_hours: [Hours]) -> Text {
  var text = "lengthen days to {number(setting.day_length)} h"
  if setting.in_daylight > 0 {
    text += ", and add {number(setting.in_daylight)} h a day in daylight,"
  }

  "{text} {with_lamp_hours(total_hours)}"
}

fn with_lamp_hours(totals: [Hours]) -> Text {
  "with {span(totals.sorted().map(hours => number(hours)))} lamp hours"
}

fn explain(climate: Climate, stage: Stage, shortage: Shortage) -> Text {
  figures = match shortage {
    :killing_night(day) => "{number(day.low)} °C on {day.date}"
    :killing_heat(day) => "{number(day.high)} °C on {day.date}"
    :too_little_warmth(gathered) => "{number(gathered)} of {number(stage.degree_days)} degree days in {stage.max_days.with_noun("day", "days")}"
    :days_too_long(day) =>
      "{number(day.day_length)} h on {day.date}, limit {number(stage.max_day_length)}"
    :records_end if climate.repeats() =>
      "still short of {number(stage.degree_days)} degree days when the calendar ends"
    :records_end => "a full year of them would repeat"
    :too_little_light(mean) => "{number(mean)} of {number(stage.min_light)} mol/m² a day"
    :days_too_short(day) =>
      "{number(day.day_length)} h on {day.date}, needs {number(stage.min_day_length)}"
  }

  "{label(climate, shortage.kind())} ({figures})"
}

fn label(climate: Climate, shortage: ShortageKind) -> Text {
  match shortage {
    :killing_night => "killing night"
    :killing_heat => "killing heat"
    :too_little_warmth => "too little warmth"
    :days_too_long => "days too long"
    :records_end => if climate.repeats() { "never warm enough" } else { "the records end" }
    :too_little_light => "too little light"
    :days_too_short => "days too short"
  }
}

// Part of a year can't condemn a crop, since the rest of it might suit.
fn crop_heading(climate: Climate, crop: Crop, verdict: Verdict) -> Text {
  if verdict == :unsuitable and not climate.repeats() {
    return heading(crop.name, "unsuitable so far (less than a year of records)")
  }

  heading(crop.name, verdict.name)
}

fn heading(subject: Str, verdict: Str) -> Text {
  "{printf.replace_control_chars(subject)}: {verdict}\n"
}

fn name_date(date: MonthDay) -> Text {
  "{time.month_names[date.month - 1].first_bytes(3)} {date.day}"
}

fn years(passes: Int, trials: Int) -> Text {
  "{passes} of {trials} {if trials == 1 { "year" } else { "years" }}"
}

fn sowing_dates(climate: Climate, weeks: [Sowing]) -> Text {
  span(weeks.map(sowing => "{climate.day(sowing.start).date}"))
}

// Takes values in order, and gives "first to last", or just the one if those are the same.
fn span(values: [Text]) -> Text {
  require values.size > 0

  (first, last) = (values[0], values[values.size - 1])
  if first == last { first } else { "{first} to {last}" }
}

fn number<D: Decimal>(value: D) -> Text { value.text().without_trailing_zeros() }

fn indented_table(rows: [List<Text>], alignments: [unicode.Align] = []) -> Text {
  unicode.format_table(rows, alignments).lines().map(line => "  {line}\n").join("")
}

// These tests do what a report says, on random greenhouses, and check that it works. The library
// only makes the reports. The checks read the printed words and work out the lamp's light for
// themselves, since with the library's code for that they would share its mistakes.
import random { Rng }
import time
import server/scenarios { run_command }
import ./greenhouse/assessments
import ./greenhouse/calendars
import ./greenhouse/climate { Climate, Day }
import ./greenhouse/crops { Crop, Stage }
import ./greenhouse/lamps { Lamp }
import ./greenhouse/samples { date, random_crop, random_records, random_years }
import ./greenhouse/sowings
import ./greenhouse/timers { Spare, set_timers }
import ./greenhouse/trials { month_day }
import ./greenhouse/units { Hours }
import ./main { with_files, write_files }
import ./report { sowing_calendar, summary, yearly }

// One day's lamp hours outside daylight, and those in it.
data LampDay { by_night: Int, by_day: Int }

// Checks that a stage that's lit like this keeps to its limits, and returns its lamp hours.
fn check_lit_stage(stage: Stage, days: [Day], lamp: Int, timetable: [LampDay]) -> Int {
  for at, day in days {
    expect day.low > stage.killing_cold and timetable[at].by_day <= day.day_length.units
    expect stage.min_day_length.units
      <= day.day_length.units + timetable[at].by_night
      <= stage.max_day_length.units
  }

  total = timetable.sum(hours => hours.by_night + hours.by_day)
  expect days.sum(day => day.light.units) * 10_000 + total * 36 * lamp
    >= stage.min_light.units * 10_000 * days.size
  total
}

// Reads a printed figure. Every figure in this file is in hundredths.
fn hundredths(figure: Str) -> Int { (Hours.read(figure) else panic("not a number")).units }

fn figure_after(line: Str, words: Str) -> Int? {
  hundredths((try line.cut_text(words).1).cut(' ').0)
}

// At least a year of records, with a crop and a lamp.
fn random_greenhouse(edit rng: Rng) -> (Climate, Crop, Lamp) {
  climate = Climate.new(random_years(edit rng))
  crop = random_crop(edit rng)
  (climate, crop, 25 * (1 + rng.below(10)))
}

// Plans

// These are too few to repeat, so a sowing that passes only meets recorded days.
fn short_records(edit rng: Rng) -> List<Day> {
  var records = random_records(edit rng)
  records.truncate(70)
  records
}

// Runs the lamp by the plan that --sow printed, and checks that the crop gets all that it needs.
fn follow_plan(plan: Str, records: [Day], crop: Crop, lamp: Int, sown: Size) {
  sections = plan.split_text("\n\n").list()
  expect sections.size == crop.stages.size + 2  // The others are the heading and the assumptions.
  var today = sown
  for at, stage in crop.stages {
    lines = sections[at + 1].lines()
    rows = lines[2..].map(line => line.words().list())
    days = records[today..today + rows.size]
    is_lit_by_day = lines[0].contains("in daylight")
    expect lines[1].ends_with(if is_lit_by_day { "in daylight" } else { "lamp hours" })
    expect rows.all(row => row.size == (if is_lit_by_day { 8 } else { 7 }))
    expect rows.map(row => "{row[0]}") == days.map(day => "{day.date}")

    timetable = rows.map(row => LampDay {
      by_night: if row[6] == "-" { 0 } else { hundredths(row[6]) },
      by_day: if is_lit_by_day { hundredths(row[7]) } else { 0 },
    })

    expect check_lit_stage(stage, days, lamp, timetable)
      == (figure_after(lines[0], " with ") else 0)
    today += rows.size
  }
}

test "a gardener who follows a printed plan keeps every stage within its limits" with scenarios {
  with_files([], [], () => {
    var rng = random.new(1), lit_plans = 0, daylight_plans = 0
    for round in 0..400 {
      records = short_records(edit rng)
      crop = random_crop(edit rng)

      // The later lamps are weak, so that some have to run in daylight.
      lamp_step = if round < 200 { 25 } else { 4 }
      (lamp, sown) = (lamp_step * (1 + rng.below(40)), rng.below(min(records.size, 10)))
      write_files(records, [crop])
      plan = run_command("days.csv crops.json --lamp {lamp} --sow {records[sown].date}").stdout
      if plan.starts_with("Weed: unsuitable") { continue }
      follow_plan(plan, records, crop, lamp, sown)
      if plan.starts_with("Weed: marginal") { lit_plans += 1 }
      if plan.contains("in daylight") { daylight_plans += 1 }
    }

    expect lit_plans >= 20 and daylight_plans >= 5
  })
}

// Tries the lighting that a plan says isn't enough, on the plan's last stage, which it rules out.
fn try_rejected_lighting(plan: Str, crop: Crop, lamp: Int) {
  sections = plan.split_text("\n\n").list()
  stage = crop.stages[sections.size - 3]
  lines = sections[sections.size - 2].lines()
  day_length = figure_after(lines[0], "; the lamp can't make it up in ")
    else panic("it doesn't say what was tried")
  expect day_length == stage.max_day_length.units

  rows = lines[2..].map(line => line.words().list())
  micromoles = rows.sum(row => hundredths(row[4]) * 10_000 + day_length * 36 * lamp)
  expect micromoles < stage.min_light.units * 10_000 * rows.size
}

test "a plan that's ruled out for light says what lighting fails, and it does" with scenarios {
  with_files([], [], () => {
    var rng = random.new(2), dim_plans = 0
    for _ in 0..200 {
      records = short_records(edit rng)
      crop = random_crop(edit rng)
      lamp = 1 + rng.below(100)
      write_files(records, [crop])
      plan = run_command("days.csv crops.json --lamp {lamp} --sow {records[0].date}").stdout
      if not plan.contains("can't make it up") { continue }
      try_rejected_lighting(plan, crop, lamp)
      dim_plans += 1
    }

    expect dim_plans >= 20
  })
}

// Windows

// Sows on every date of a summary's windows, and returns how many of those aren't weekly ones.
fn sow_throughout_windows(seed: u32) -> Int {
  var rng = random.new(seed), in_between = 0
  climate = Climate.new(random_records(edit rng))
  crop = random_crop(edit rng)
  lamp = 25 * (1 + rng.below(40))
  for line in summary(climate, crop, assessments.assess(climate, crop, lamp)).lines() {
    words = line.words().list()
    if words[0] != "sow" { continue }
    last = if words[2] == "to" { words[3] } else { words[1] }
    for sown in date(words[1]).through(date(last)) {
      start = climate.find(sown) else panic("a window goes beyond the records")
      verdict = sowings.sow(climate, crop, lamp, start).verdict()
      expect verdict == :suitable or (verdict == :marginal and line.ends_with("lamp hours"))
      if start % 7 != 0 { in_between += 1 }
    }
  }

  in_between
}

test "every date in a printed window passes, and without lamps if it names none" (seed: u32) {
  _ = sow_throughout_windows(seed)
}

test "the random greenhouses have windows of more than one date" {
  expect List.filled_by(100, seed => sow_throughout_windows(u32(seed))).sum() >= 200
}

// Calendars

// A date such as "Apr" and "7", as a month and a day.
fn read_date(month: Str, day: Str) -> (Int, Int) {
  at = time.month_names.find_where(name => name.starts_with(month)) else panic("not a month")
  (at + 1, day.to_int() else panic("not a day"))
}

// Sows on each recorded date that a printed `sow` line includes, and returns how many need lamps.
fn sow_throughout_calendar(seed: u32) -> Int {
  var rng = random.new(seed), lit = 0
  (climate, crop, lamp) = random_greenhouse(edit rng)
  calendar = calendars.plan_year(climate, crop, lamp, 1 + rng.below(100))
  for line in sowing_calendar(climate, crop, calendar).lines() {
    words = line.words().list()
    if words[0] != "sow" { continue }
    first = read_date(words[1], words[2])
    last = if words[3] == "to" { read_date(words[4], words[5]) } else { first }
    for start, day in climate.records {
      today = (Int(day.date.month), Int(day.date.day))
      is_included = if first <= last { first <= today <= last } else { not (last < today < first) }
      if not is_included or today == (2, 29) { continue }
      verdict = sowings.sow(climate, crop, lamp, start).verdict()
      expect verdict == :suitable or (verdict == :marginal and line.ends_with("lamp hours"))
      if verdict == :marginal { lit += 1 }
    }
  }

  lit
}

test "every date on a printed sow line passes in every year, with lamps only if it says so" (
  seed: u32,
) {
  _ = sow_throughout_calendar(seed)
}

test "the random greenhouses have sow lines that need lamps" {
  expect List.filled_by(20, seed => sow_throughout_calendar(u32(seed))).sum() >= 200
}

// Timers

// A timer's day length and hours in daylight.
fn read_setting(timer: Str) -> (Int, Int) {
  (figure_after(timer, "lengthen days to ") else 0, figure_after(timer, "and add ") else 0)
}

// Runs the printed timers in each trial that passes, and returns how many also run in daylight.
fn follow_timers(seed: u32, spare: Spare = 0) -> Int {
  var rng = random.new(seed), in_daylight = 0
  (climate, crop, lamp) = random_greenhouse(edit rng)
  for _ in 0..20 {
    on = month_day(rng.below(365))
    sown = trials.sow_yearly(climate, crop, lamp, on)
    lines = yearly(climate, crop, on, sown, set_timers(climate, crop, sown, spare)).lines()
    passing = sown.filter(trial => trial.verdict() != :unsuitable)
    expect figure_after(lines[0], "passes in ") == 100 * passing.size
    for at, stage in crop.stages {
      timer = lines.first_where(line => line.starts_with("  Timer for {stage.name}:")) else ""
      (day_length, by_day) = read_setting(timer)
      totals = passing.map(trial => {
        days = climate.days(trial.runs[at].start, trial.runs[at].end)
        timetable = days.map(day => LampDay {
          by_night: max(day_length - day.day_length.units, 0),
          by_day: min(by_day, day.day_length.units),
        })

        check_lit_stage(stage, days, lamp, timetable)
      })

      if timer.is_empty() { continue }
      hours = timer.cut_text(" with").1 else panic("a timer has lamp hours")
      least = figure_after(hours, " ")
      expect (least, figure_after(hours, " to ") else least) == (totals.min(), totals.max())
      if by_day > 0 { in_daylight += 1 }
    }
  }

  in_daylight
}

test "the printed timers get every passing trial through, within its day lengths" (seed: u32) {
  _ = follow_timers(seed)
}

test "with spare time, the printed timers still get every passing trial through" (seed: u32) {
  _ = follow_timers(seed, Hours.units(25 * (1 + Int(seed) % 24)))
}

test "the random greenhouses have timers that run in daylight" {
  expect List.filled_by(20, seed => follow_timers(u32(seed))).sum() >= 20
}

// Compares the printed reports with and without spare time, and returns where that time went.
// These years have at most 16 hours of daylight, so the limit of 24 in daylight is never reached.
fn compare_spare_timers(seed: u32) -> Set<Text> {
  var rng = random.new(seed), places = Set<Text>()
  (climate, crop, lamp) = random_greenhouse(edit rng)
  for _ in 0..20 {
    (on, spare) = (month_day(rng.below(365)), 25 * rng.below(25))
    sown = trials.sow_yearly(climate, crop, lamp, on)
    plain = yearly(climate, crop, on, sown, set_timers(climate, crop, sown)).lines()
    spare_timers = set_timers(climate, crop, sown, Hours.units(spare))
    longer = yearly(climate, crop, on, sown, spare_timers).lines()
    expect longer.size == plain.size
    for at, line in plain {
      if spare == 0 or not line.starts_with("  Timer for") {
        expect longer[at] == line
        continue
      }

      (day_length, by_day) = read_setting(line)
      (new_day_length, new_by_day) = read_setting(longer[at])
      expect new_day_length >= day_length and new_by_day >= by_day
      expect new_day_length + new_by_day == day_length + by_day + spare
      if by_day > 0 { expect new_day_length == day_length }
      places.add(
        if by_day > 0 { "daylight" } else if new_by_day > 0 { "overflow" } else { "night" }
      )
    }
  }

  places
}

test "spare time sets each printed timer that much longer, and changes no other line" (seed: u32) {
  _ = compare_spare_timers(seed)
}

test "the random timers take spare time by night, in daylight and beyond the longest day" {
  var places = Set<Text>()
  for seed in 0..20 { places.add_all(compare_spare_timers(u32(seed))) }
  expect places.keys().sorted().join(" ") == "daylight night overflow"
}

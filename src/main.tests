// These tests run the real main on a simulated machine.
import json
import server/scenarios { CommandResult, run_command, write_file }
import ./greenhouse/climate { Day }
import ./greenhouse/crops { Stage }
import ./greenhouse/samples { leafing, mild_days, salad }
import ./greenhouse/units { DailyLight }

fn to_csv(days: [Day]) -> Text {
  rows = days.map(day => "{day.date},{day.low},{day.high},{day.light},{day.day_length}\n")
  "date,low,high,light,day_length\n" + rows.join("")
}

// Runs the scene on a machine that has these as days.csv and crops.json.
pub fn with_files(days: [Day], crops: [Crop], scene: fn()) {
  scenarios.run(main, autostart: false, () => {
    write_files(days, crops)
    scene()
  })
}

pub fn write_files(days: [Day], crops: [Crop]) {
  write_file("days.csv", to_csv(days))
  write_file("crops.json", json.encode(crops))
}

// The salad takes eight days. Its first two sowings are fine, the third meets a frost, the next two
// need lamps, and the last outlasts the records.
fn salad_days() -> List<Day> {
  var days = mild_days(40)
  days[18].low = -1.5
  for number in 24..40 {
    days[number].light = if number < 31 { 9.28 } else { 8.56 }
  }

  days
}

fn with_salad(scene: fn()) { with_files(salad_days(), [salad()], scene) }

fn printed(text: Str, lamp: Int = 200) -> CommandResult {
  CommandResult { stdout: "{text}\n\nLamp hours are for a lamp of {lamp} µmol/m²/s.\n" }
}

fn refused(message: Str) -> CommandResult {
  CommandResult { exit_code: 2, stderr: "greenhouse: {message}\n" }
}

test "the summary has the verdict, the windows and what rules out the rest" with scenarios {
  expected = """
    Salad: suitable
      sow  2026-01-01 to 2026-01-08  harvest 2026-01-08 to 2026-01-15
      sow  2026-01-22 to 2026-01-29  harvest 2026-01-29 to 2026-02-05, with 5 to 10 lamp hours
      not  2026-01-15                leafing: killing night
      not  2026-02-05                leafing: the records end
    """
  with_salad(() => {
    expect run_command("days.csv crops.json") == printed(expected)
  })
}

// Steady days from May 1, with 10 mol of light in 16 hours.
fn may_days(count: Size) -> List<Day> {
  steady_days(count, from: "2026-05-01").map(day => Day { ..day, light: 10, day_length: 16 })
}

// Two steady days complete it.
fn bean() -> Crop {
  Crop {
    name: "Bean",
    stages: [Stage { ..steady_stage("growing"), degree_days: 20, min_light: 8 }],
  }
}

// Three dark days with a mean of 10 °C, the last of which is very short.
fn october_days() -> List<Day> {
  var days = mild_days(3, from: "2026-10-01")
    .map(day => Day { ..day, low: 5, high: 15, light: 1, day_length: 10 })
  days[2].day_length = 2
  days
}

test "a frost between two weekly sowings splits their window, and is named" with scenarios {
  var days = may_days(16)
  (days[3].low, days[3].high) = (-1, 21)
  expected = """
    Bean: suitable
      sow  2026-05-01                harvest 2026-05-02
      sow  2026-05-08 to 2026-05-15  harvest 2026-05-09 to 2026-05-16
      not  2026-05-03                growing: killing night
      not  2026-05-04                growing: killing night
    """
  with_files(days, [bean()], () => {
    expect run_command("days.csv crops.json") == printed(expected)
  })
}

test "a date that needs lamps splits a window that names none, but isn't ruled out" with scenarios {
  var days = may_days(16)
  days[3].light = 4
  expected = """
    Bean: suitable
      sow  2026-05-01                harvest 2026-05-02
      sow  2026-05-08 to 2026-05-15  harvest 2026-05-09 to 2026-05-16
    """
  with_files(days, [bean()], () => {
    expect run_command("days.csv crops.json") == printed(expected)
  })
}

test "a weaker lamp saves fewer sowings" with scenarios {
  with_salad(() => {
    expect run_command("days.csv crops.json --lamp 50").stdout
      .contains("harvest 2026-01-29 to 2026-02-05, with 20 to 40 lamp hours")
    output = run_command("days.csv crops.json --lamp 20").stdout
    expect output.contains("sow  2026-01-22                harvest 2026-01-29, with 50 lamp hours")
    expect output.contains("not  2026-01-29                leafing: too little light")
    expect run_command("days.csv crops.json --lamp 0").exit_code == 2
    expect run_command("days.csv crops.json --lamp 1").exit_code == 0
    expect run_command("days.csv crops.json --lamp 10000").exit_code == 0
    expect run_command("days.csv crops.json --lamp 10001").exit_code == 2
  })
}

test "a bad file is named, with what's wrong with it" with scenarios {
  with_salad(() => {
    write_file("gap.csv", to_csv(salad_days()).replace("2026-01-05", "2026-02-10"))
    write_file("bare.json", `[{"name": "Salad", "stages": []}]`)
    expect run_command("x crops.json") == refused(`"x": no such file or folder`)
    expect run_command("gap.csv crops.json")
      == refused("gap.csv: days are missing between 2026-01-04 and 2026-01-06")
    expect run_command("days.csv bare.json")
      == refused(`bare.json: "[0].stages": must have at least one stage`)
  })
}

test "--weeks gives the figures for every sowing" with scenarios {
  expected = """
    Salad: suitable
      2026-01-01  suitable    harvest 2026-01-08
      2026-01-08  suitable    harvest 2026-01-15
      2026-01-15  unsuitable  leafing: killing night (-1.5 °C on 2026-01-19)
      2026-01-22  marginal    harvest 2026-01-29
                              leafing: too little light (9.28 of 10 mol/m² a day); lengthen days to 13 h with 5 lamp hours
      2026-01-29  marginal    harvest 2026-02-05
                              leafing: too little light (8.56 of 10 mol/m² a day); lengthen days to 14 h with 10 lamp hours
      2026-02-05  unsuitable  leafing: the records end (a full year of them would repeat)
    """
  with_salad(() => {
    expect run_command("days.csv crops.json --weeks") == printed(expected)
  })
}

test "--crop picks a crop by its name, in any case" with scenarios {
  with_files(salad_days(), [salad(), Crop { ..salad(), name: "Grænkál" }], () => {
    output = run_command("days.csv crops.json --crop GRÆNKÁL").stdout
    expect output.starts_with("Grænkál: suitable") and not output.contains("Salad")
    expect run_command("days.csv crops.json --crop fig") == refused("no crop is named fig")
    expect run_command("days.csv crops.json --crop sal") == refused("no crop is named sal")
    write_file("empty.json", "[]")
    expect run_command("days.csv empty.json") == refused("empty.json: there are no crops")
  })
}

test "--sow lists each growing day once, under its stage" with scenarios {
  expected = """
    Salad: marginal

    sprouting: within its limits
      date          low   high  degree days  light  day length  lamp hours
      2026-01-27  10.00  20.00       10.000   9.28       12.00           -
      2026-01-28  10.00  20.00       20.000   9.28       12.00           -
      2026-01-29  10.00  20.00       30.000   9.28       12.00           -

    leafing: too little light (8.84 of 10 mol/m² a day); lengthen days to 13.75 h with 8.75 lamp hours
      date          low   high  degree days  light  day length  lamp hours
      2026-01-30  10.00  20.00       10.000   9.28       12.00        1.75
      2026-01-31  10.00  20.00       20.000   9.28       12.00        1.75
      2026-02-01  10.00  20.00       30.000   8.56       12.00        1.75
      2026-02-02  10.00  20.00       40.000   8.56       12.00        1.75
      2026-02-03  10.00  20.00       50.000   8.56       12.00        1.75
    """
  with_salad(() => {
    expect run_command("days.csv crops.json --sow 2026-01-27") == printed(expected)
    expect run_command("days.csv crops.json --sow 2025-12-31")
      == refused("2025-12-31 isn't in the records")
    expect run_command("days.csv crops.json --sow 2026-01-27 --weeks").exit_code == 2
  })
}

test "--lamp sets the lamp hours of every stage, in each kind of report" with scenarios {
  // Each stage takes two days, and this lamp gives 1.8 mol an hour.
  var days = mild_days(4).map(day => Day { ..day, light: 8.2 })
  (days[1].day_length, days[2].day_length, days[3].light) = (15, 11, 4.6)
  stage = Stage { ..leafing(), degree_days: 20 }
  kale = Crop { name: "Kale", stages: [stage, Stage { ..stage, name: "heading" }] }
  summary = """
    Kale: marginal
      sow  2026-01-01  harvest 2026-01-04, with 6 lamp hours
    """
  weekly = """
    Kale: marginal
      2026-01-01  marginal  harvest 2026-01-04
                            leafing: too little light (8.2 of 10 mol/m² a day); lengthen days to 14 h with 2 lamp hours
                            heading: too little light (6.4 of 10 mol/m² a day); lengthen days to 13.5 h with 4 lamp hours
    """
  daily = """
    Kale: marginal

    leafing: too little light (8.2 of 10 mol/m² a day); lengthen days to 14 h with 2 lamp hours
      date          low   high  degree days  light  day length  lamp hours
      2026-01-01  10.00  20.00       10.000   8.20       12.00        2.00
      2026-01-02  10.00  20.00       20.000   8.20       15.00        0.00

    heading: too little light (6.4 of 10 mol/m² a day); lengthen days to 13.5 h with 4 lamp hours
      date          low   high  degree days  light  day length  lamp hours
      2026-01-03  10.00  20.00       10.000   8.20       11.00        2.50
      2026-01-04  10.00  20.00       20.000   4.60       12.00        1.50
    """
  with_files(days, [kale], () => {
    expect run_command("days.csv crops.json --lamp 500") == printed(summary, lamp: 500)
    expect run_command("days.csv crops.json --lamp 500 --weeks") == printed(weekly, lamp: 500)
    expect run_command("days.csv crops.json --lamp 500 --sow 2026-01-01")
      == printed(daily, lamp: 500)
  })
}

test "without --crop, every crop is judged by its own limits, in the file's order" with scenarios {
  basil = Crop { name: "Basil", stages: [Stage { ..leafing(), killing_cold: 10 }] }
  with_files(salad_days(), [salad(), basil], () => {
    output = run_command("days.csv crops.json").stdout
    expect output.lines().filter(line => not line.starts_with(" ")).first_items(3)
      == ["Salad: suitable", "", "Basil: unsuitable so far (less than a year of records)"]
  })
}

test "short records leave a crop unsuitable so far, but one sowing just unsuitable" with scenarios {
  stage = Stage { ..steady_stage("leafing"), degree_days: 500, max_days: 90 }
  summary = """
    Leek: unsuitable so far (less than a year of records)
      not  2026-05-05 to 2026-05-12  leafing: the records end
    """
  daily = """
    Leek: unsuitable

    leafing: the records end (a full year of them would repeat)
      date         low   high  degree days  light  day length  lamp hours
      2026-10-02  5.00  15.00       10.000   1.00       10.00           -
      2026-10-03  5.00  15.00       20.000   1.00        2.00           -
    """
  with_files(may_days(16)[4..], [Crop { name: "Leek", stages: [stage] }], () => {
    expect run_command("days.csv crops.json") == printed(summary)
    write_file("days.csv", to_csv(october_days()))
    expect run_command("days.csv crops.json --sow 2026-10-02") == printed(daily)
  })
}

test "a December sowing meets January's frost, and the report says that the year repeats"
    with scenarios {
  var days = mild_days(365)
  days[4].low = -2
  with_files(days, [salad()], () => {
    output = run_command("days.csv crops.json --weeks").stdout
    expect output.contains("2026-12-31  unsuitable  leafing: killing night (-2 °C on 2027-01-05)")
    expect output.ends_with("Days after 2026-12-31 repeat the last recorded year.\n")
  })
}

test "max_days may be 9,999, and no more" with scenarios {
  melon = `[{"name": "Melon", "stages": [{"name": "germination", "base_temperature": 20,`
    + ` "degree_days": 30, "max_days": 9999, "killing_cold": 0}]}]`
  expected = """
    Melon: unsuitable
      not  2026-01-01 to 2026-12-31  germination: too little warmth

    Lamp hours are for a lamp of 200 µmol/m²/s.
    Days after 2026-12-31 repeat the last recorded year.
    """
  with_files(mild_days(365), [], () => {
    write_file("crops.json", melon)
    expect run_command("days.csv crops.json") == CommandResult { stdout: "{expected}\n" }
    for (max_days, rule) in [
      (10_000, "at most 9,999"),
      (Int.max_value(), "at most 9,999"),
      (0, "more than 0"),
    ] {
      write_file("crops.json", melon.replace("9999", "{max_days}"))
      expect run_command("days.csv crops.json")
        == refused(`crops.json: "[0].stages[0].max_days": must be ` + rule)
    }
  })
}

test "a stage that the repeated year never warms isn't blamed on the records" with scenarios {
  // The year only has to repeat once before the calendar ends.
  stage = Stage { ..leafing(), base_temperature: 15, max_days: 9_999 }
  with_files(mild_days(365, from: "9998-01-01"), [Crop { name: "Cacao", stages: [stage] }], () => {
    expect run_command("days.csv crops.json").stdout.lines()[1]
      == "  not  9998-01-01 to 9998-12-31  leafing: never warm enough"
    expect run_command("days.csv crops.json --sow 9998-12-31").stdout.lines()[2]
      == "leafing: never warm enough (still short of 50 degree days when the calendar ends)"
  })
}

test "a dim stage isn't ruled out if the lamp can save it in daylight" with scenarios {
  // Run from dawn to dusk, the lamp would add 8.64 mol, which is enough.
  with_files(mild_days(8).map(day => Day { ..day, light: 2 }), [salad()], () => {
    expect run_command("days.csv crops.json --weeks").stdout.lines()[2].trim()
      == "leafing: too little light (2 of 10 mol/m² a day); lengthen days to 16 h,"
        + " and add 7.25 h a day in daylight, with 56.25 lamp hours"
  })
}

// The three October days complete it, and can be lengthened to 12 hours.
fn short_day_crop(name: Str, min_light: DailyLight) -> Crop {
  Crop { name, stages: [Stage { ..steady_stage("leafing"), min_light, max_day_length: 12 }] }
}

test "--sow lists the hours in daylight, and a short day gets just what it has" with scenarios {
  expected = """
    Spinach: marginal

    leafing: too little light (1 of 8 mol/m² a day); lengthen days to 12 h, and add 6.75 h a day in daylight, with 29.5 lamp hours
      date         low   high  degree days  light  day length  lamp hours  in daylight
      2026-10-01  5.00  15.00       10.000   1.00       10.00        2.00         6.75
      2026-10-02  5.00  15.00       20.000   1.00       10.00        2.00         6.75
      2026-10-03  5.00  15.00       30.000   1.00        2.00       10.00         2.00
    """
  with_files(october_days(), [short_day_crop("Spinach", 8)], () => {
    expect run_command("days.csv crops.json --sow 2026-10-01") == printed(expected)
  })
}

test "the lamp runs in daylight once longer days fail, until all of it fails too" with scenarios {
  crops = [
    short_day_crop("Cress", 4.36),
    short_day_crop("Rocket", 4.37),
    short_day_crop("Chard", 9.64),
    short_day_crop("Kale", 9.65),
  ]
  expected = """
    Cress: marginal
      2026-10-01  marginal  harvest 2026-10-03
                            leafing: too little light (1 of 4.36 mol/m² a day); lengthen days to 12 h with 14 lamp hours

    Rocket: marginal
      2026-10-01  marginal  harvest 2026-10-03
                            leafing: too little light (1 of 4.37 mol/m² a day); lengthen days to 12 h, and add 0.25 h a day in daylight, with 14.75 lamp hours

    Chard: marginal
      2026-10-01  marginal  harvest 2026-10-03
                            leafing: too little light (1 of 9.64 mol/m² a day); lengthen days to 12 h, and add 10 h a day in daylight, with 36 lamp hours

    Kale: unsuitable so far (less than a year of records)
      2026-10-01  unsuitable  leafing: too little light (1 of 9.65 mol/m² a day); the lamp can't make it up in 12 h a day
    """
  with_files(october_days(), crops, () => {
    expect run_command("days.csv crops.json --weeks") == printed(expected)
  })
}

// Days with a mean of 10 °C, and 12 mol of light in 12 hours.
fn steady_days(count: Size, from: Str) -> List<Day> {
  mild_days(count, from).map(day => Day { ..day, low: 8, high: 12 })
}

// A stage that three of those days complete.
fn steady_stage(name: crops.Name) -> Stage {
  Stage { name, base_temperature: 0, degree_days: 30, max_days: 10, killing_cold: 0 }
}

// Five years with frosty winters, a few odd nights and days, and three odd Octobers.
fn five_years() -> List<Day> {
  var days = steady_days(1826, from: "2021-01-01")
  frosts = ["2021-06-10", "2021-07-10", "2022-05-04", "2023-06-10", "2023-10-05", "2024-02-29"]
  for edit day in days {
    today = "{day.date}"
    if today[5..] >= "12-20" or today[5..] <= "01-10" { (day.low, day.high) = (-2, 2) }
    if frosts.any(frost => frost == today) { (day.low, day.high) = (-1, 21) }
    if today == "2024-07-10" or today == "2025-06-10" { day.high = 31 }
    if "2022-10-01" <= today <= "2022-10-10" { day.light = 8 }
    if "2024-10-05" <= today <= "2024-10-08" { (day.light, day.day_length) = (6, 11) }
    if "2025-10-01" <= today <= "2025-10-10" { (day.low, day.high, day.day_length) = (6, 10, 13.5) }
  }

  days
}

// A crop that each kind of odd weather in those five years affects.
fn with_five_years_of_cress(scene: fn()) {
  stages = [
    Stage { ..steady_stage("germination"), degree_days: 20, min_day_length: 12 },
    Stage { ..steady_stage("leafing"), killing_heat: 30, min_light: 10, max_day_length: 16 },
  ]
  with_files(five_years(), [Crop { name: "Cress", stages }], scene)
}

fn printed_for_years(text: Str, last_date: Str, lamp: Int = 200) -> CommandResult {
  ending = "Days after {last_date} repeat the last recorded year.\n"
  CommandResult { stdout: printed(text, lamp).stdout + ending }
}

test "--on lists a date's trials, and then a timer for each stage that needs lamps" with scenarios {
  expected = """
    Cress on Oct 4: passes in 4 of 5 years
      2021-10-04  suitable    harvest 2021-10-08
      2022-10-04  marginal    harvest 2022-10-08
                              leafing: too little light (8 of 10 mol/m² a day); lengthen days to 15 h with 9 lamp hours
      2023-10-04  unsuitable  germination: killing night (-1 °C on 2023-10-05)
      2024-10-04  marginal    harvest 2024-10-08
                              germination: days too short (11 h on 2024-10-05, needs 12); lengthen days to 12 h with 1 lamp hours
                              leafing: too little light (6 of 10 mol/m² a day); lengthen days to 16 h, and add 0.75 h a day in daylight, with 17.25 lamp hours
      2025-10-04  suitable    harvest 2025-10-10
      Timer for germination: lengthen days to 12 h with 0 to 1 lamp hours
      Timer for leafing: lengthen days to 16 h, and add 0.75 h a day in daylight, with 13 to 17.25 lamp hours
    """
  with_five_years_of_cress(() => {
    expect run_command("days.csv crops.json --on 10-04")
      == printed_for_years(expected, "2025-12-31")
  })
}

test "--on needs a calendar date and a year of records, and no other report" with scenarios {
  with_five_years_of_cress(() => {
    for text in ["02-29", "10-4", "2025-10-04"] {
      expect run_command("days.csv crops.json --on {text}")
        == refused("--on takes a date that every year has, as MM-DD, and not {text}")
    }

    write_file("short.csv", to_csv(salad_days()))
    expect run_command("short.csv crops.json --on 01-04")
      == refused("short.csv: this report needs a year of records")
    for other in ["--weeks", "--sow 2025-10-04"] {
      expect run_command("days.csv crops.json --on 10-04 {other}")
        == refused("give only one of --calendar, --on, --weeks and --sow (see --help)")
    }
  })
}

// Crops that pass always, on all but a few dates, on only a few, never, and only with lamps.
// There's a year and a half of records, so the dates from July on have just one trial.
fn with_each_kind_of_calendar(scene: fn()) {
  var days = steady_days(546, from: "2025-01-01")
  (days[68].low, days[68].high) = (4, 16)  // March 10
  for april in 90..120 { days[april].day_length = 10 }
  crops = [
    Crop { name: "Kale", stages: [steady_stage("leafing")] },
    Crop { name: "Basil", stages: [Stage { ..steady_stage("leafing"), killing_cold: 5 }] },
    Crop { name: "Bean", stages: [Stage { ..steady_stage("flowering"), max_day_length: 11 }] },
    Crop { name: "Melon", stages: [Stage { ..steady_stage("ripening"), base_temperature: 9 }] },
    Crop { name: "Lettuce", stages: [Stage { ..steady_stage("leafing"), min_light: 13 }] },
  ]
  with_files(days, crops, scene)
}

test "with one trial, the timer is that trial's advice, and with no pass there's none"
    with scenarios {
  lettuce = """
    Lettuce on Sep 7: passes in 1 of 1 year
      2025-09-07  marginal  harvest 2025-09-09
                            leafing: too little light (12 of 13 mol/m² a day); lengthen days to 13.5 h with 4.5 lamp hours
      Timer for leafing: lengthen days to 13.5 h with 4.5 lamp hours
    """
  bean = """
    Bean on Sep 7: passes in 0 of 1 year
      2025-09-07  unsuitable  flowering: days too long (12 h on 2025-09-07, limit 11)
    """
  with_each_kind_of_calendar(() => {
    expect run_command("days.csv crops.json --on 09-07 --crop lettuce")
      == printed_for_years(lettuce, "2026-06-30")
    expect run_command("days.csv crops.json --on 09-07 --crop bean --lamp 50")
      == printed_for_years(bean, "2026-06-30", lamp: 50)
  })
}

test "--calendar has the dates to sow, then the risks, and then the rest" with scenarios {
  expected = """
    Cress: suitable
      sow   Jan 11 to Feb 24  5 of 5 years, harvest on day 5
      sow   Mar 1 to Apr 29   5 of 5 years, harvest on day 5
      sow   May 5 to Jun 5    5 of 5 years, harvest on day 5
      sow   Jun 11 to Jul 5   5 of 5 years, harvest on day 5
      sow   Jul 11 to Sep 27  5 of 5 years, harvest on day 5 to 6
      sow   Sep 28 to Sep 30  5 of 5 years, harvest on day 5 to 7, with 0 to 9 lamp hours
      sow   Oct 6 to Oct 8    5 of 5 years, harvest on day 5 to 7, with 0 to 9 lamp hours
      sow   Oct 9 to Dec 15   5 of 5 years, harvest on day 5 to 6
      risk  Feb 25 to Feb 27  4 of 5 years, harvest on day 5; leafing: killing night
      risk  Feb 28            4 of 5 years, harvest on day 5; germination: killing night
      risk  Apr 30 to May 2   4 of 5 years, harvest on day 5; leafing: killing night
      risk  May 3 to May 4    4 of 5 years, harvest on day 5; germination: killing night
      risk  Jul 9 to Jul 10   4 of 5 years, harvest on day 5; germination: killing night
      risk  Oct 1 to Oct 3    4 of 5 years, harvest on day 5 to 7, with 0 to 17.25 lamp hours; leafing: killing night
      risk  Oct 4 to Oct 5    4 of 5 years, harvest on day 5 to 7, with 0 to 18.25 lamp hours; germination: killing night
      not   Jun 6 to Jun 8    leafing: killing night
      not   Jun 9 to Jun 10   germination: killing night
      not   Jul 6 to Jul 8    leafing: killing heat
      not   Dec 16 to Dec 18  leafing: killing night
      not   Dec 19 to Jan 10  germination: killing night
    """
  with_five_years_of_cress(() => {
    expect run_command("days.csv crops.json --calendar")
      == printed_for_years(expected, "2025-12-31")
  })
}

test "--odds moves dates from not to risk, and --lamp sets the calendar's lamp hours"
    with scenarios {
  expected = """
    Cress: suitable
      sow   Jan 11 to Feb 24  5 of 5 years, harvest on day 5
      sow   Mar 1 to Apr 29   5 of 5 years, harvest on day 5
      sow   May 5 to Jun 5    5 of 5 years, harvest on day 5
      sow   Jun 11 to Jul 5   5 of 5 years, harvest on day 5
      sow   Jul 11 to Sep 27  5 of 5 years, harvest on day 5 to 6
      sow   Sep 28 to Sep 30  5 of 5 years, harvest on day 5 to 7, with 0 to 17.25 lamp hours
      sow   Oct 6 to Oct 8    5 of 5 years, harvest on day 5 to 7, with 0 to 17.25 lamp hours
      sow   Oct 9 to Dec 15   5 of 5 years, harvest on day 5 to 6
      risk  Feb 25 to Feb 27  4 of 5 years, harvest on day 5; leafing: killing night
      risk  Feb 28            4 of 5 years, harvest on day 5; germination: killing night
      risk  Apr 30 to May 2   4 of 5 years, harvest on day 5; leafing: killing night
      risk  May 3 to May 4    4 of 5 years, harvest on day 5; germination: killing night
      risk  Jun 9 to Jun 10   3 of 5 years, harvest on day 5; germination: killing night
      risk  Jul 6 to Jul 8    3 of 5 years, harvest on day 5; leafing: killing heat
      risk  Jul 9 to Jul 10   4 of 5 years, harvest on day 5; germination: killing night
      risk  Oct 1 to Oct 3    4 of 5 years, harvest on day 5 to 7, with 0 to 33.75 lamp hours; leafing: killing night
      risk  Oct 4 to Oct 5    4 of 5 years, harvest on day 5 to 7, with 0 to 34.75 lamp hours; germination: killing night
      not   Jun 6 to Jun 8    leafing: killing night
      not   Dec 16 to Dec 18  leafing: killing night
      not   Dec 19 to Jan 10  germination: killing night
    """
  with_five_years_of_cress(() => {
    expect run_command("days.csv crops.json --calendar --odds 60 --lamp 100")
      == printed_for_years(expected, "2025-12-31", lamp: 100)
  })
}

test "each crop has a calendar, whose lines count their worst date's years" with scenarios {
  expected = """
    Kale: suitable
      sow  Jan 1 to Dec 31  1 of 1 year, harvest on day 3

    Basil: suitable
      sow   Mar 11 to Mar 7  1 of 1 year, harvest on day 3
      risk  Mar 8 to Mar 10  1 of 2 years, harvest on day 3; leafing: killing night

    Bean: marginal
      risk  Apr 1 to Apr 28   1 of 2 years, harvest on day 3; flowering: days too long
      not   Apr 29 to Mar 31  flowering: days too long

    Melon: unsuitable
      not  Jan 1 to Dec 31  ripening: too little warmth

    Lettuce: marginal
      sow  Jan 1 to Dec 31  1 of 1 year, harvest on day 3, with 4.25 to 4.75 lamp hours
    """
  with_each_kind_of_calendar(() => {
    expect run_command("days.csv crops.json --calendar --odds 50")
      == printed_for_years(expected, "2026-06-30")
    expect run_command("days.csv crops.json --calendar --crop bean") == printed_for_years(
      "Bean: unsuitable\n  not  Jan 1 to Dec 31  flowering: days too long",
      "2026-06-30",
    )
  })
}

test "--calendar needs a year of records, and no other report" with scenarios {
  with_each_kind_of_calendar(() => {
    write_file("short.csv", to_csv(steady_days(364, from: "2025-01-01")))
    expect run_command("short.csv crops.json --calendar")
      == refused("short.csv: this report needs a year of records")
    for other in ["--weeks", "--sow 2025-10-04", "--on 10-04"] {
      expect run_command("days.csv crops.json --calendar {other}")
        == refused("give only one of --calendar, --on, --weeks and --sow (see --help)")
    }
  })
}

test "--odds is a whole number from 1 to 100, and only goes with --calendar" with scenarios {
  with_each_kind_of_calendar(() => {
    for (odds, exit_code) in [("0", 2), ("1", 0), ("100", 0), ("101", 2), ("79.5", 2)] {
      expect run_command("days.csv crops.json --calendar --odds {odds}").exit_code == exit_code
    }

    for options in ["--odds 80", "--on 10-04 --odds 80", "--weeks --odds 80"] {
      expect run_command("days.csv crops.json {options}")
        == refused("--odds needs --calendar (see --help)")
    }
  })
}

// Three years with dull Octobers, a frost in the last of them, and three dark days in one December.
// The crops need a timer by night, one in daylight too, one for each of two stages, and none.
fn with_each_kind_of_timer(scene: fn()) {
  var days = steady_days(1096, from: "2024-01-01")
  for edit day in days {
    today = "{day.date}"
    (day.light, day.day_length) = (10, 10)
    if "2024-10-07" <= today <= "2024-10-09" { day.light = 6 }
    if "2024-10-10" <= today <= "2024-10-12" { day.light = 8 }
    if "2025-10-07" <= today <= "2025-10-09" { day.day_length = 11 }
    if "2025-12-04" <= today <= "2025-12-06" { (day.light, day.day_length) = (0, 4) }
    if today == "2025-12-05" { day.day_length = 1.5 }
    if "2026-10-07" <= today <= "2026-10-09" { day.light = 4 }
    if today == "2026-10-09" { (day.low, day.high) = (-1, 21) }
    if "2026-10-10" <= today <= "2026-10-12" { day.light = 8 }
  }

  germination = steady_stage("germination")
  leaves = Stage { ..steady_stage("leafing"), min_light: 8 }
  onion_stages = [
    germination,
    Stage { ..steady_stage("leafing"), min_day_length: 12 },
    Stage { ..steady_stage("bulbing"), min_light: 9 },
  ]
  crops = [
    Crop { name: "Lettuce", stages: [germination, Stage { ..leaves, max_day_length: 18 }] },
    Crop { name: "Spinach", stages: [germination, Stage { ..leaves, max_day_length: 12 }] },
    Crop { name: "Onion", stages: onion_stages },
    Crop { name: "Radish", stages: [Stage { ..steady_stage("growing"), min_light: 5 }] },
  ]
  with_files(days, crops, scene)
}

test "--spare sets every timer longer, and leaves the trials as they are" with scenarios {
  expected = """
    Lettuce on Oct 4: passes in 2 of 3 years
      2024-10-04  marginal    harvest 2024-10-09
                              leafing: too little light (6 of 8 mol/m² a day); lengthen days to 13 h with 9 lamp hours
      2025-10-04  suitable    harvest 2025-10-09
      2026-10-04  unsuitable  leafing: killing night (-1 °C on 2026-10-09)
      Timer for leafing: lengthen days to 13.5 h with 7.5 to 10.5 lamp hours

    Spinach on Oct 4: passes in 2 of 3 years
      2024-10-04  marginal    harvest 2024-10-09
                              leafing: too little light (6 of 8 mol/m² a day); lengthen days to 12 h, and add 1 h a day in daylight, with 9 lamp hours
      2025-10-04  suitable    harvest 2025-10-09
      2026-10-04  unsuitable  leafing: killing night (-1 °C on 2026-10-09)
      Timer for leafing: lengthen days to 12 h, and add 1.5 h a day in daylight, with 7.5 to 10.5 lamp hours

    Onion on Oct 4: passes in 2 of 3 years
      2024-10-04  marginal    harvest 2024-10-12
                              leafing: days too short (10 h on 2024-10-07, needs 12); lengthen days to 12 h with 6 lamp hours
                              bulbing: too little light (8 of 9 mol/m² a day); lengthen days to 11.5 h with 4.5 lamp hours
      2025-10-04  marginal    harvest 2025-10-12
                              leafing: days too short (11 h on 2025-10-07, needs 12); lengthen days to 12 h with 3 lamp hours
      2026-10-04  unsuitable  leafing: killing night (-1 °C on 2026-10-09)
      Timer for leafing: lengthen days to 12.5 h with 4.5 to 7.5 lamp hours
      Timer for bulbing: lengthen days to 12 h with 6 lamp hours

    Radish on Oct 4: passes in 3 of 3 years
      2024-10-04  suitable  harvest 2024-10-06
      2025-10-04  suitable  harvest 2025-10-06
      2026-10-04  suitable  harvest 2026-10-06
    """
  with_each_kind_of_timer(() => {
    expect run_command("days.csv crops.json --on 10-04 --spare 0.5")
      == printed_for_years(expected, "2026-12-31")
  })
}

test "--spare 0 is the same as leaving it out" with scenarios {
  expected = """
    Lettuce on Oct 4: passes in 2 of 3 years
      2024-10-04  marginal    harvest 2024-10-09
                              leafing: too little light (6 of 8 mol/m² a day); lengthen days to 13 h with 9 lamp hours
      2025-10-04  suitable    harvest 2025-10-09
      2026-10-04  unsuitable  leafing: killing night (-1 °C on 2026-10-09)
      Timer for leafing: lengthen days to 13 h with 6 to 9 lamp hours
    """
  with_each_kind_of_timer(() => {
    expect run_command("days.csv crops.json --crop lettuce --on 10-04 --spare 0")
      == printed_for_years(expected, "2026-12-31")
    expect run_command("days.csv crops.json --crop lettuce --on 10-04")
      == printed_for_years(expected, "2026-12-31")
  })
}

test "--spare works with --lamp" with scenarios {
  expected = """
    Lettuce on Oct 4: passes in 2 of 3 years
      2024-10-04  marginal    harvest 2024-10-09
                              leafing: too little light (6 of 8 mol/m² a day); lengthen days to 11.5 h with 4.5 lamp hours
      2025-10-04  suitable    harvest 2025-10-09
      2026-10-04  unsuitable  leafing: killing night (-1 °C on 2026-10-09)
      Timer for leafing: lengthen days to 13.25 h with 6.75 to 9.75 lamp hours
    """
  with_each_kind_of_timer(() => {
    expect run_command("days.csv crops.json --crop lettuce --on 10-04 --spare 1.75 --lamp 400")
      == printed_for_years(expected, "2026-12-31", lamp: 400)
  })
}

test "spare hours in daylight only run for as long as a day has daylight" with scenarios {
  expected = """
    Spinach on Dec 1: passes in 3 of 3 years
      2024-12-01  suitable  harvest 2024-12-06
      2025-12-01  marginal  harvest 2025-12-06
                            leafing: too little light (0 of 8 mol/m² a day); lengthen days to 12 h, and add 2.75 h a day in daylight, with 33.5 lamp hours
      2026-12-01  suitable  harvest 2026-12-06
      Timer for leafing: lengthen days to 12 h, and add 8.75 h a day in daylight, with 32.25 to 36 lamp hours
    """
  with_each_kind_of_timer(() => {
    expect run_command("days.csv crops.json --crop spinach --on 12-01 --spare 6")
      == printed_for_years(expected, "2026-12-31")
  })
}

test "--spare never lengthens days beyond the stage's maximum" with scenarios {
  with_each_kind_of_timer(() => {
    expect run_command("days.csv crops.json --crop lettuce --on 10-04 --spare 6").stdout.contains(
      "Timer for leafing: lengthen days to 18 h, and add 1 h a day in daylight, with 24 to 27 lamp hours\n"
    )
  })
}

test "--spare is a whole number of quarter hours from 0 to 6, and only goes with --on"
    with scenarios {
  with_each_kind_of_timer(() => {
    for figure in ["0.3", "6.25", "-0.25", "0.251", "0.001", "half", "99999999999999999999"] {
      outcome = run_command("days.csv crops.json --on 10-04 --spare {figure}")
      expect outcome.exit_code == 2 and outcome.stdout == "" and outcome.stderr.contains("--spare")
    }

    for options in ["--calendar --spare 0.5", "--weeks --spare 1", "--spare 0"] {
      expect run_command("days.csv crops.json {options}")
        == refused("--spare needs --on (see --help)")
    }
  })
}

// Steady days that end in a frost, with a column of notes whose last few are given.
fn noted_csv(count: Size, from: Str, last_notes: [Str]) -> Text {
  var days = steady_days(count, from)
  days[count - 1].low = -5
  var lines = to_csv(days).lines().map(line => "{line},")
  lines[0] += "note"
  for at, note in last_notes { lines[lines.size - last_notes.size + at] += note }
  lines.join("\n") + "\n"
}

// For a test that writes a climate of its own.
fn with_bean(scene: fn()) { with_files([], [bean()], scene) }

// The bean's weeks on nine days from May 1, the last of which has a frost.
const bean_weeks = """
  Bean: suitable
    2026-05-01  suitable    harvest 2026-05-02
    2026-05-08  unsuitable  growing: killing night (-5 °C on 2026-05-09)
  """

fn refused_for_quote(line: Int) -> CommandResult {
  refused(
    "notes.csv: line {line}: a quoted cell holds a line break and a date, so it may hide a record"
      + " (is a quote there meant as a ditto mark?)"
  )
}

test "ditto marks that would hide the last record, or the first, are refused" with scenarios {
  with_bean(() => {
    write_file("notes.csv", noted_csv(375, "2025-01-01", ["door left open", `"`, `"`]))
    expect run_command("notes.csv crops.json --sow 2026-01-09") == refused_for_quote(line: 375)

    var text = "note,date,low,high,light,day_length\n"
    for at, row in to_csv(mild_days(9, from: "2026-05-01")).lines()[1..] {
      text += "{if at < 2 { `"` } else { "" }},{row}\n"
    }

    write_file("notes.csv", text)
    expect run_command("notes.csv crops.json --weeks") == refused_for_quote(line: 2)
  })
}

test "a quoted note may hold a date, or a line break" with scenarios {
  var notes = List.filled<Str>(9, "")
  notes[0] = `"sown, as on 2025-05-01"`
  (notes[7], notes[8]) = ("\"vent stuck,\nmended at noon\"", `"a ""hard"" frost"`)
  with_bean(() => {
    write_file("notes.csv", noted_csv(9, "2026-05-01", notes))
    expect run_command("notes.csv crops.json --weeks") == printed(bean_weeks)
  })
}

// It has a stage of each name. In mild days the first is at its longest day, and the rest need
// lamps.
fn crop_with_stages(name: Str, stage_names: [Str]) -> Crop {
  var stages = stage_names.map(stage => Stage { ..steady_stage(stage), min_light: 13 })
  stages[0] = Stage { ..stages[0], min_light: 0, max_day_length: 12 }
  Crop { name, stages }
}

test "a crop with two stages of one name is refused, whichever report or crop is asked for"
    with scenarios {
  // A Crop can't repeat a name, so that's done in its JSON.
  crops = [crop_with_stages("Pea", ["growing"]), crop_with_stages("Leek", ["growing", "again"])]
  with_files(mild_days(365, from: "2025-01-01"), [], () => {
    write_file("crops.json", json.encode(crops).replace("again", "growing"))
    for options in ["--on 05-01", "", "--weeks", "--calendar", "--sow 2025-05-01", "--crop pea"] {
      expect run_command("days.csv crops.json {options}")
        == refused(`crops.json: Leek has two stages named "growing"`)
    }
  })
}

test "no two of a crop's timers or pieces of lamp advice are printed under one name"
    with scenarios {
  // A report can't show some characters, so it replaces them or leaves them out.
  names: List<Str> = ["a", "A", "a ", "a\t", "a\n", "a\u{fffd}", "a\u{200e}", "a (stage 2)"]
  var stage_names = List<List<Str>>()
  for at, name in names {
    for other in names[..at] { stage_names.push(["sprouting", other, name]) }
  }

  stage_names.push(["sprouting"] + names)
  with_files(mild_days(365), [], () => {
    for stages in stage_names {
      write_file("crops.json", json.encode([crop_with_stages("Pea", stages)]))
      for (options, lines_per_stage) in [("--on 05-01", 2), ("--sow 2026-05-01", 1)] {
        lines = run_command("days.csv crops.json {options}").stdout.lines()
        labels = lines.filter(line => line.contains("lengthen days")).map(line => line.cut(':').0)
        expect Set.of(labels).size == lines_per_stage * (stages.size - 1)
      }
    }
  })
}

test "ignored columns may share a name, but a second low is refused by its name" with scenarios {
  var flags = "date,low,flag,high,flag,light,day_length,note,Note\n"
  var lows = "date,low,high,light,day_length,Low\n"
  for day in 1..=9 {
    low = if day < 9 { 10 } else { -5 }
    flags += "2026-05-0{day},{low},ok,20,ok,12,12,dry,calm\n"
    lows += "2026-05-0{day},{low},20,12,12,10\n"
  }

  with_bean(() => {
    write_file("flags.csv", flags)
    write_file("lows.csv", lows)
    expect run_command("flags.csv crops.json --weeks") == printed(bean_weeks)
    expect run_command("lows.csv crops.json")
      == refused("lows.csv: line 1: two columns are named low")
  })
}

test "a quote inside a note is ordinary text" with scenarios {
  var notes = List.filled<Str>(9, "")
  (notes[0], notes[7], notes[8]) = (`sowed "Roma"`, `5" of snow`, `now 7"`)
  summary = """
    Bean: suitable
      sow  2026-05-01  harvest 2026-05-02
      not  2026-05-08  growing: killing night
    """
  with_bean(() => {
    write_file("tabs.csv", noted_csv(9, "2026-05-01", notes).replace(",", "\t"))
    expect run_command("tabs.csv crops.json --weeks") == printed(bean_weeks)
    notes[1] = `"aired, briefly"`
    write_file("notes.csv", noted_csv(9, "2026-05-01", notes))
    expect run_command("notes.csv crops.json") == printed(summary)
  })
}

test "a Nordic spreadsheet is read, with its rows in any order" with scenarios {
  rows = [
    "\u{feff}Date;LOW;High;Light;Day_Length",
    "2026-05-03;-0,5;20,5;11,2551;16,7",
    "2026-05-01;4,125;15,375;9,5;16,5",
    ";;;;",
    "2026-05-04;5;15;12;16,8",
    "2026-05-02;0,006;19,99;10;16,6",
  ]
  stages = [
    Stage { ..steady_stage("sprouting"), degree_days: 19 },
    Stage { ..steady_stage("leafing"), degree_days: 20, killing_cold: -1, min_light: 8 },
  ]
  expected = """
    Grænkál: suitable

    sprouting: within its limits
      date         low   high  degree days  light  day length  lamp hours
      2026-05-01  4.12  15.38        9.750   9.50       16.50           -
      2026-05-02  0.01  19.99       19.750  10.00       16.60           -

    leafing: within its limits
      date          low   high  degree days  light  day length  lamp hours
      2026-05-03  -0.50  20.50       10.000  11.26       16.70           -
      2026-05-04   5.00  15.00       20.000  12.00       16.80           -
    """
  with_files([], [Crop { name: "Grænkál", stages }], () => {
    write_file("days.csv", rows.join("\r\n") + "\r\n")
    expect run_command("days.csv crops.json --sow 2026-05-01") == printed(expected)
  })
}

test "bars may separate the cells" with scenarios {
  var days = may_days(9)
  days[8].high = 30
  stage = Stage { ..steady_stage("leafing"), degree_days: 20, killing_heat: 30 }
  expected = """
    Grænkál: suitable
      2026-05-01  suitable    harvest 2026-05-02
      2026-05-08  unsuitable  leafing: killing heat (30 °C on 2026-05-09)
    """
  with_files([], [bean(), Crop { name: "Grænkál", stages: [stage] }], () => {
    write_file("days.csv", to_csv(days).replace(",", "|"))
    expect run_command("days.csv crops.json --crop GRÆNKÁL --weeks") == printed(expected)
  })
}

test "a climate that can be read with two separators is refused" with scenarios {
  text = "date;low;high;light;day_length;a,date,low,high,light,day_length,b\n"
    + "2026-05-01;5;15;10;16;a,2026-05-01,-5,0,1,1,b\n"
  with_bean(() => {
    write_file("days.csv", text)
    expect run_command("days.csv crops.json")
      == refused("days.csv: the columns can be read with more than one separator")
  })
}

test "a missing day is refused by the dates on either side of it" with scenarios {
  days = may_days(5)
  with_files(days[..2] + days[3..], [bean()], () => {
    expect run_command("days.csv crops.json")
      == refused("days.csv: days are missing between 2026-05-02 and 2026-05-04")
  })
}

test "a misspelled limit is refused by its name" with scenarios {
  with_salad(() => {
    write_file("crops.json", json.encode([salad()]).replace("max_day_length", "max_daylength"))
    outcome = run_command("days.csv crops.json")
    expect outcome.exit_code == 2 and outcome.stdout == ""
    expect outcome.stderr.contains("max_daylength")
  })
}

test "stages whose names would be printed alike are numbered" with scenarios {
  days = steady_days(6, from: "2026-10-01").map(day => Day { ..day, light: 6, day_length: 10 })
  stages = [
    Stage { ..steady_stage("leafing\t"), min_light: 7 },
    Stage { ..steady_stage("leafing\n"), min_light: 8 },
  ]
  expected = """
    Pea: marginal
      2026-10-01  marginal  harvest 2026-10-06
                            leafing\u{fffd} (stage 1): too little light (6 of 7 mol/m² a day); lengthen days to 11.5 h with 4.5 lamp hours
                            leafing\u{fffd} (stage 2): too little light (6 of 8 mol/m² a day); lengthen days to 13 h with 9 lamp hours
    """
  with_files(days, [Crop { name: "Pea", stages }], () => {
    expect run_command("days.csv crops.json --weeks") == printed(expected)
  })
}

// One dim leap year, with a frost on March 1.
fn with_dim_leap_year(scene: fn()) {
  var days = steady_days(366, from: "2024-01-01")
  for edit day in days { (day.light, day.day_length) = (5.2, 10) }
  (days[60].low, days[60].high) = (-1, 21)
  stage = steady_stage("leafing")
  crops = [
    Crop { name: "Spinach", stages: [Stage { ..stage, min_light: 8, max_day_length: 14.1 }] },
    Crop { name: "Leek", stages: [Stage { ..stage, degree_days: 700, max_days: 90 }] },
  ]
  with_files(days, crops, scene)
}

test "spare time beyond a stage's maximum goes in daylight, unrounded" with scenarios {
  expected = """
    Spinach on Oct 8: passes in 1 of 1 year
      2024-10-08  marginal  harvest 2024-10-10
                            leafing: too little light (5.2 of 8 mol/m² a day); lengthen days to 14 h with 12 lamp hours
      Timer for leafing: lengthen days to 14.1 h, and add 0.4 h a day in daylight, with 13.5 lamp hours
    """
  with_dim_leap_year(() => {
    expect run_command("days.csv crops.json --crop spinach --on 10-08 --spare 0.5")
      == printed_for_years(expected, "2024-12-31")
  })
}

test "a leap year repeats with all 366 days, so its frost of March 1 comes on March 2"
    with scenarios {
  expected = """
    Leek on Dec 31: passes in 0 of 1 year
      2024-12-31  unsuitable  leafing: killing night (-1 °C on 2025-03-02)
    """
  with_dim_leap_year(() => {
    expect run_command("days.csv crops.json --crop leek --on 12-31")
      == printed_for_years(expected, "2024-12-31")
  })
}

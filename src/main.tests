// These tests run the real main on a simulated machine.
import json
import server/scenarios { CommandResult, run_command, write_file }
import ./greenhouse/climate { Day }
import ./greenhouse/crops { Stage }
import ./greenhouse/samples { leafing, mild_days, salad }
import ./command/greenhouses {
  bean, may_days, october_days, salad_days, short_day_crop, steady_stage, with_salad,
}

pub fn to_csv(days: [Day]) -> Text {
  rows = days.map(day => "{day.date},{day.low},{day.high},{day.light},{day.day_length}\n")
  "date,low,high,light,day_length\n" + rows.join("")
}

// Runs the scene on a machine that has these as days.csv and crops.json.
pub fn with_files(days: [Day], crops: [Crop], scene: fn()) {
  scenarios.run(main, autostart: false, () => {
    write_files(days, crops)
    scene()
  })
}

pub fn write_files(days: [Day], crops: [Crop]) {
  write_file("days.csv", to_csv(days))
  write_file("crops.json", json.encode(crops))
}

pub fn printed(text: Str, lamp: Int = 200) -> CommandResult {
  CommandResult { stdout: "{text}\n\nLamp hours are for a lamp of {lamp} µmol/m²/s.\n" }
}

pub fn refused(message: Str) -> CommandResult {
  CommandResult { exit_code: 2, stderr: "greenhouse: {message}\n" }
}

test "the summary has the verdict, the windows and what rules out the rest" with scenarios {
  expected = """
    Salad: suitable
      sow  2026-01-01 to 2026-01-08  harvest 2026-01-08 to 2026-01-15
      sow  2026-01-22 to 2026-01-29  harvest 2026-01-29 to 2026-02-05, with 5 to 10 lamp hours
      not  2026-01-15                leafing: killing night
      not  2026-02-05                leafing: the records end
    """
  with_salad(() => {
    expect run_command("days.csv crops.json") == printed(expected)
  })
}

test "a frost between two weekly sowings splits their window, and is named" with scenarios {
  var days = may_days(16)
  (days[3].low, days[3].high) = (-1, 21)
  expected = """
    Bean: suitable
      sow  2026-05-01                harvest 2026-05-02
      sow  2026-05-08 to 2026-05-15  harvest 2026-05-09 to 2026-05-16
      not  2026-05-03                growing: killing night
      not  2026-05-04                growing: killing night
    """
  with_files(days, [bean()], () => {
    expect run_command("days.csv crops.json") == printed(expected)
  })
}

test "a date that needs lamps splits a window that names none, but isn't ruled out" with scenarios {
  var days = may_days(16)
  days[3].light = 4
  expected = """
    Bean: suitable
      sow  2026-05-01                harvest 2026-05-02
      sow  2026-05-08 to 2026-05-15  harvest 2026-05-09 to 2026-05-16
    """
  with_files(days, [bean()], () => {
    expect run_command("days.csv crops.json") == printed(expected)
  })
}

test "a weaker lamp saves fewer sowings" with scenarios {
  with_salad(() => {
    expect run_command("days.csv crops.json --lamp 50").stdout
      .contains("harvest 2026-01-29 to 2026-02-05, with 20 to 40 lamp hours")
    output = run_command("days.csv crops.json --lamp 20").stdout
    expect output.contains("sow  2026-01-22                harvest 2026-01-29, with 50 lamp hours")
    expect output.contains("not  2026-01-29                leafing: too little light")
    expect run_command("days.csv crops.json --lamp 0").exit_code == 2
    expect run_command("days.csv crops.json --lamp 1").exit_code == 0
    expect run_command("days.csv crops.json --lamp 10000").exit_code == 0
    expect run_command("days.csv crops.json --lamp 10001").exit_code == 2
  })
}

test "--weeks gives the figures for every sowing" with scenarios {
  expected = """
    Salad: suitable
      2026-01-01  suitable    harvest 2026-01-08
      2026-01-08  suitable    harvest 2026-01-15
      2026-01-15  unsuitable  leafing: killing night (-1.5 °C on 2026-01-19)
      2026-01-22  marginal    harvest 2026-01-29
                              leafing: too little light (9.28 of 10 mol/m² a day); lengthen days to 13 h with 5 lamp hours
      2026-01-29  marginal    harvest 2026-02-05
                              leafing: too little light (8.56 of 10 mol/m² a day); lengthen days to 14 h with 10 lamp hours
      2026-02-05  unsuitable  leafing: the records end (a full year of them would repeat)
    """
  with_salad(() => {
    expect run_command("days.csv crops.json --weeks") == printed(expected)
  })
}

test "--crop picks a crop by its name, in any case" with scenarios {
  with_files(salad_days(), [salad(), Crop { ..salad(), name: "Grænkál" }], () => {
    output = run_command("days.csv crops.json --crop GRÆNKÁL").stdout
    expect output.starts_with("Grænkál: suitable") and not output.contains("Salad")
    expect run_command("days.csv crops.json --crop fig") == refused("no crop is named fig")
    expect run_command("days.csv crops.json --crop sal") == refused("no crop is named sal")
    write_file("empty.json", "[]")
    expect run_command("days.csv empty.json") == refused("empty.json: there are no crops")
  })
}

test "--sow lists each growing day once, under its stage" with scenarios {
  expected = """
    Salad: marginal

    sprouting: within its limits
      date          low   high  degree days  light  day length  lamp hours
      2026-01-27  10.00  20.00       10.000   9.28       12.00           -
      2026-01-28  10.00  20.00       20.000   9.28       12.00           -
      2026-01-29  10.00  20.00       30.000   9.28       12.00           -

    leafing: too little light (8.84 of 10 mol/m² a day); lengthen days to 13.75 h with 8.75 lamp hours
      date          low   high  degree days  light  day length  lamp hours
      2026-01-30  10.00  20.00       10.000   9.28       12.00        1.75
      2026-01-31  10.00  20.00       20.000   9.28       12.00        1.75
      2026-02-01  10.00  20.00       30.000   8.56       12.00        1.75
      2026-02-02  10.00  20.00       40.000   8.56       12.00        1.75
      2026-02-03  10.00  20.00       50.000   8.56       12.00        1.75
    """
  with_salad(() => {
    expect run_command("days.csv crops.json --sow 2026-01-27") == printed(expected)
    expect run_command("days.csv crops.json --sow 2025-12-31")
      == refused("2025-12-31 isn't in the records")
    expect run_command("days.csv crops.json --sow 2026-01-27 --weeks").exit_code == 2
  })
}

test "--lamp sets the lamp hours of every stage, in each kind of report" with scenarios {
  // Each stage takes two days, and this lamp gives 1.8 mol an hour.
  var days = mild_days(4).map(day => Day { ..day, light: 8.2 })
  (days[1].day_length, days[2].day_length, days[3].light) = (15, 11, 4.6)
  stage = Stage { ..leafing(), degree_days: 20 }
  kale = Crop { name: "Kale", stages: [stage, Stage { ..stage, name: "heading" }] }
  summary = """
    Kale: marginal
      sow  2026-01-01  harvest 2026-01-04, with 6 lamp hours
    """
  weekly = """
    Kale: marginal
      2026-01-01  marginal  harvest 2026-01-04
                            leafing: too little light (8.2 of 10 mol/m² a day); lengthen days to 14 h with 2 lamp hours
                            heading: too little light (6.4 of 10 mol/m² a day); lengthen days to 13.5 h with 4 lamp hours
    """
  daily = """
    Kale: marginal

    leafing: too little light (8.2 of 10 mol/m² a day); lengthen days to 14 h with 2 lamp hours
      date          low   high  degree days  light  day length  lamp hours
      2026-01-01  10.00  20.00       10.000   8.20       12.00        2.00
      2026-01-02  10.00  20.00       20.000   8.20       15.00        0.00

    heading: too little light (6.4 of 10 mol/m² a day); lengthen days to 13.5 h with 4 lamp hours
      date          low   high  degree days  light  day length  lamp hours
      2026-01-03  10.00  20.00       10.000   8.20       11.00        2.50
      2026-01-04  10.00  20.00       20.000   4.60       12.00        1.50
    """
  with_files(days, [kale], () => {
    expect run_command("days.csv crops.json --lamp 500") == printed(summary, lamp: 500)
    expect run_command("days.csv crops.json --lamp 500 --weeks") == printed(weekly, lamp: 500)
    expect run_command("days.csv crops.json --lamp 500 --sow 2026-01-01")
      == printed(daily, lamp: 500)
  })
}

test "without --crop, every crop is judged by its own limits, in the file's order" with scenarios {
  basil = Crop { name: "Basil", stages: [Stage { ..leafing(), killing_cold: 10 }] }
  with_files(salad_days(), [salad(), basil], () => {
    output = run_command("days.csv crops.json").stdout
    expect output.lines().filter(line => not line.starts_with(" ")).first_items(3)
      == ["Salad: suitable", "", "Basil: unsuitable so far (less than a year of records)"]
  })
}

test "short records leave a crop unsuitable so far, but one sowing just unsuitable" with scenarios {
  stage = Stage { ..steady_stage("leafing"), degree_days: 500, max_days: 90 }
  summary = """
    Leek: unsuitable so far (less than a year of records)
      not  2026-05-05 to 2026-05-12  leafing: the records end
    """
  daily = """
    Leek: unsuitable

    leafing: the records end (a full year of them would repeat)
      date         low   high  degree days  light  day length  lamp hours
      2026-10-02  5.00  15.00       10.000   1.00       10.00           -
      2026-10-03  5.00  15.00       20.000   1.00        2.00           -
    """
  with_files(may_days(16)[4..], [Crop { name: "Leek", stages: [stage] }], () => {
    expect run_command("days.csv crops.json") == printed(summary)
    write_file("days.csv", to_csv(october_days()))
    expect run_command("days.csv crops.json --sow 2026-10-02") == printed(daily)
  })
}

test "a December sowing meets January's frost, and the report says that the year repeats"
    with scenarios {
  var days = mild_days(365)
  days[4].low = -2
  with_files(days, [salad()], () => {
    output = run_command("days.csv crops.json --weeks").stdout
    expect output.contains("2026-12-31  unsuitable  leafing: killing night (-2 °C on 2027-01-05)")
    expect output.ends_with("Days after 2026-12-31 repeat the last recorded year.\n")
  })
}

test "a stage that the repeated year never warms isn't blamed on the records" with scenarios {
  // The year only has to repeat once before the calendar ends.
  stage = Stage { ..leafing(), base_temperature: 15, max_days: 9_999 }
  with_files(mild_days(365, from: "9998-01-01"), [Crop { name: "Cacao", stages: [stage] }], () => {
    expect run_command("days.csv crops.json").stdout.lines()[1]
      == "  not  9998-01-01 to 9998-12-31  leafing: never warm enough"
    expect run_command("days.csv crops.json --sow 9998-12-31").stdout.lines()[2]
      == "leafing: never warm enough (still short of 50 degree days when the calendar ends)"
  })
}

test "a dim stage isn't ruled out if the lamp can save it in daylight" with scenarios {
  // Run from dawn to dusk, the lamp would add 8.64 mol, which is enough.
  with_files(mild_days(8).map(day => Day { ..day, light: 2 }), [salad()], () => {
    expect run_command("days.csv crops.json --weeks").stdout.lines()[2].trim()
      == "leafing: too little light (2 of 10 mol/m² a day); lengthen days to 16 h,"
        + " and add 7.25 h a day in daylight, with 56.25 lamp hours"
  })
}

test "--sow lists the hours in daylight, and a short day gets just what it has" with scenarios {
  expected = """
    Spinach: marginal

    leafing: too little light (1 of 8 mol/m² a day); lengthen days to 12 h, and add 6.75 h a day in daylight, with 29.5 lamp hours
      date         low   high  degree days  light  day length  lamp hours  in daylight
      2026-10-01  5.00  15.00       10.000   1.00       10.00        2.00         6.75
      2026-10-02  5.00  15.00       20.000   1.00       10.00        2.00         6.75
      2026-10-03  5.00  15.00       30.000   1.00        2.00       10.00         2.00
    """
  with_files(october_days(), [short_day_crop("Spinach", 8)], () => {
    expect run_command("days.csv crops.json --sow 2026-10-01") == printed(expected)
  })
}

test "the lamp runs in daylight once longer days fail, until all of it fails too" with scenarios {
  crops = [
    short_day_crop("Cress", 4.36),
    short_day_crop("Rocket", 4.37),
    short_day_crop("Chard", 9.64),
    short_day_crop("Kale", 9.65),
  ]
  expected = """
    Cress: marginal
      2026-10-01  marginal  harvest 2026-10-03
                            leafing: too little light (1 of 4.36 mol/m² a day); lengthen days to 12 h with 14 lamp hours

    Rocket: marginal
      2026-10-01  marginal  harvest 2026-10-03
                            leafing: too little light (1 of 4.37 mol/m² a day); lengthen days to 12 h, and add 0.25 h a day in daylight, with 14.75 lamp hours

    Chard: marginal
      2026-10-01  marginal  harvest 2026-10-03
                            leafing: too little light (1 of 9.64 mol/m² a day); lengthen days to 12 h, and add 10 h a day in daylight, with 36 lamp hours

    Kale: unsuitable so far (less than a year of records)
      2026-10-01  unsuitable  leafing: too little light (1 of 9.65 mol/m² a day); the lamp can't make it up in 12 h a day
    """
  with_files(october_days(), crops, () => {
    expect run_command("days.csv crops.json --weeks") == printed(expected)
  })
}

pub fn printed_for_years(text: Str, last_date: Str, lamp: Int = 200) -> CommandResult {
  ending = "Days after {last_date} repeat the last recorded year.\n"
  CommandResult { stdout: printed(text, lamp).stdout + ending }
}

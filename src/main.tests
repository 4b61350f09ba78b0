// These tests run the real main on a simulated machine.
import json
import server/scenarios { CommandResult, run_command, write_file }
import ./greenhouse/climate { Day }
import ./greenhouse/crops { Stage }
import ./greenhouse/samples { leafing, mild_days, salad }
import ./command/greenhouses {
  bean, may_days, october_days, salad_days, short_day_crop, steady_days, steady_stage,
  with_dim_leap_year, with_each_kind_of_calendar, with_five_years_of_cress, with_salad,
}

pub fn to_csv(days: [Day]) -> Text {
  rows = days.map(day => "{day.date},{day.low},{day.high},{day.light},{day.day_length}\n")
  "date,low,high,light,day_length\n" + rows.join("")
}

// Runs the scene on a machine that has these as days.csv and crops.json.
pub fn with_files(days: [Day], crops: [Crop], scene: fn()) {
  scenarios.run(main, autostart: false, () => {
    write_files(days, crops)
    scene()
  })
}

pub fn write_files(days: [Day], crops: [Crop]) {
  write_file("days.csv", to_csv(days))
  write_file("crops.json", json.encode(crops))
}

pub fn printed(text: Str, lamp: Int = 200) -> CommandResult {
  CommandResult { stdout: "{text}\n\nLamp hours are for a lamp of {lamp} µmol/m²/s.\n" }
}

pub fn refused(message: Str) -> CommandResult {
  CommandResult { exit_code: 2, stderr: "greenhouse: {message}\n" }
}

test "the summary has the verdict, the windows and what rules out the rest" with scenarios {
  expected = """
    Salad: suitable
      sow  2026-01-01 to 2026-01-08  harvest 2026-01-08 to 2026-01-15
      sow  2026-01-22 to 2026-01-29  harvest 2026-01-29 to 2026-02-05, with 5 to 10 lamp hours
      not  2026-01-15                leafing: killing night
      not  2026-02-05                leafing: the records end
    """
  with_salad(() => {
    expect run_command("days.csv crops.json") == printed(expected)
  })
}

test "a frost between two weekly sowings splits their window, and is named" with scenarios {
  var days = may_days(16)
  (days[3].low, days[3].high) = (-1, 21)
  expected = """
    Bean: suitable
      sow  2026-05-01                harvest 2026-05-02
      sow  2026-05-08 to 2026-05-15  harvest 2026-05-09 to 2026-05-16
      not  2026-05-03                growing: killing night
      not  2026-05-04                growing: killing night
    """
  with_files(days, [bean()], () => {
    expect run_command("days.csv crops.json") == printed(expected)
  })
}

test "a date that needs lamps splits a window that names none, but isn't ruled out" with scenarios {
  var days = may_days(16)
  days[3].light = 4
  expected = """
    Bean: suitable
      sow  2026-05-01                harvest 2026-05-02
      sow  2026-05-08 to 2026-05-15  harvest 2026-05-09 to 2026-05-16
    """
  with_files(days, [bean()], () => {
    expect run_command("days.csv crops.json") == printed(expected)
  })
}

test "a weaker lamp saves fewer sowings" with scenarios {
  with_salad(() => {
    expect run_command("days.csv crops.json --lamp 50").stdout
      .contains("harvest 2026-01-29 to 2026-02-05, with 20 to 40 lamp hours")
    output = run_command("days.csv crops.json --lamp 20").stdout
    expect output.contains("sow  2026-01-22                harvest 2026-01-29, with 50 lamp hours")
    expect output.contains("not  2026-01-29                leafing: too little light")
    expect run_command("days.csv crops.json --lamp 0").exit_code == 2
    expect run_command("days.csv crops.json --lamp 1").exit_code == 0
    expect run_command("days.csv crops.json --lamp 10000").exit_code == 0
    expect run_command("days.csv crops.json --lamp 10001").exit_code == 2
  })
}

test "--weeks gives the figures for every sowing" with scenarios {
  expected = """
    Salad: suitable
      2026-01-01  suitable    harvest 2026-01-08
      2026-01-08  suitable    harvest 2026-01-15
      2026-01-15  unsuitable  leafing: killing night (-1.5 °C on 2026-01-19)
      2026-01-22  marginal    harvest 2026-01-29
                              leafing: too little light (9.28 of 10 mol/m² a day); lengthen days to 13 h with 5 lamp hours
      2026-01-29  marginal    harvest 2026-02-05
                              leafing: too little light (8.56 of 10 mol/m² a day); lengthen days to 14 h with 10 lamp hours
      2026-02-05  unsuitable  leafing: the records end (a full year of them would repeat)
    """
  with_salad(() => {
    expect run_command("days.csv crops.json --weeks") == printed(expected)
  })
}

test "--crop picks a crop by its name, in any case" with scenarios {
  with_files(salad_days(), [salad(), Crop { ..salad(), name: "Grænkál" }], () => {
    output = run_command("days.csv crops.json --crop GRÆNKÁL").stdout
    expect output.starts_with("Grænkál: suitable") and not output.contains("Salad")
    expect run_command("days.csv crops.json --crop fig") == refused("no crop is named fig")
    expect run_command("days.csv crops.json --crop sal") == refused("no crop is named sal")
    write_file("empty.json", "[]")
    expect run_command("days.csv empty.json") == refused("empty.json: there are no crops")
  })
}

test "--sow lists each growing day once, under its stage" with scenarios {
  expected = """
    Salad: marginal

    sprouting: within its limits
      date          low   high  degree days  light  day length  lamp hours
      2026-01-27  10.00  20.00       10.000   9.28       12.00           -
      2026-01-28  10.00  20.00       20.000   9.28       12.00           -
      2026-01-29  10.00  20.00       30.000   9.28       12.00           -

    leafing: too little light (8.84 of 10 mol/m² a day); lengthen days to 13.75 h with 8.75 lamp hours
      date          low   high  degree days  light  day length  lamp hours
      2026-01-30  10.00  20.00       10.000   9.28       12.00        1.75
      2026-01-31  10.00  20.00       20.000   9.28       12.00        1.75
      2026-02-01  10.00  20.00       30.000   8.56       12.00        1.75
      2026-02-02  10.00  20.00       40.000   8.56       12.00        1.75
      2026-02-03  10.00  20.00       50.000   8.56       12.00        1.75
    """
  with_salad(() => {
    expect run_command("days.csv crops.json --sow 2026-01-27") == printed(expected)
    expect run_command("days.csv crops.json --sow 2025-12-31")
      == refused("2025-12-31 isn't in the records")
    expect run_command("days.csv crops.json --sow 2026-01-27 --weeks").exit_code == 2
  })
}

test "--lamp sets the lamp hours of every stage, in each kind of report" with scenarios {
  // Each stage takes two days, and this lamp gives 1.8 mol an hour.
  var days = mild_days(4).map(day => Day { ..day, light: 8.2 })
  (days[1].day_length, days[2].day_length, days[3].light) = (15, 11, 4.6)
  stage = Stage { ..leafing(), degree_days: 20 }
  kale = Crop { name: "Kale", stages: [stage, Stage { ..stage, name: "heading" }] }
  summary = """
    Kale: marginal
      sow  2026-01-01  harvest 2026-01-04, with 6 lamp hours
    """
  weekly = """
    Kale: marginal
      2026-01-01  marginal  harvest 2026-01-04
                            leafing: too little light (8.2 of 10 mol/m² a day); lengthen days to 14 h with 2 lamp hours
                            heading: too little light (6.4 of 10 mol/m² a day); lengthen days to 13.5 h with 4 lamp hours
    """
  daily = """
    Kale: marginal

    leafing: too little light (8.2 of 10 mol/m² a day); lengthen days to 14 h with 2 lamp hours
      date          low   high  degree days  light  day length  lamp hours
      2026-01-01  10.00  20.00       10.000   8.20       12.00        2.00
      2026-01-02  10.00  20.00       20.000   8.20       15.00        0.00

    heading: too little light (6.4 of 10 mol/m² a day); lengthen days to 13.5 h with 4 lamp hours
      date          low   high  degree days  light  day length  lamp hours
      2026-01-03  10.00  20.00       10.000   8.20       11.00        2.50
      2026-01-04  10.00  20.00       20.000   4.60       12.00        1.50
    """
  with_files(days, [kale], () => {
    expect run_command("days.csv crops.json --lamp 500") == printed(summary, lamp: 500)
    expect run_command("days.csv crops.json --lamp 500 --weeks") == printed(weekly, lamp: 500)
    expect run_command("days.csv crops.json --lamp 500 --sow 2026-01-01")
      == printed(daily, lamp: 500)
  })
}

test "without --crop, every crop is judged by its own limits, in the file's order" with scenarios {
  basil = Crop { name: "Basil", stages: [Stage { ..leafing(), killing_cold: 10 }] }
  with_files(salad_days(), [salad(), basil], () => {
    output = run_command("days.csv crops.json").stdout
    expect output.lines().filter(line => not line.starts_with(" ")).first_items(3)
      == ["Salad: suitable", "", "Basil: unsuitable so far (less than a year of records)"]
  })
}

test "short records leave a crop unsuitable so far, but one sowing just unsuitable" with scenarios {
  stage = Stage { ..steady_stage("leafing"), degree_days: 500, max_days: 90 }
  summary = """
    Leek: unsuitable so far (less than a year of records)
      not  2026-05-05 to 2026-05-12  leafing: the records end
    """
  daily = """
    Leek: unsuitable

    leafing: the records end (a full year of them would repeat)
      date         low   high  degree days  light  day length  lamp hours
      2026-10-02  5.00  15.00       10.000   1.00       10.00           -
      2026-10-03  5.00  15.00       20.000   1.00        2.00           -
    """
  with_files(may_days(16)[4..], [Crop { name: "Leek", stages: [stage] }], () => {
    expect run_command("days.csv crops.json") == printed(summary)
    write_file("days.csv", to_csv(october_days()))
    expect run_command("days.csv crops.json --sow 2026-10-02") == printed(daily)
  })
}

test "a December sowing meets January's frost, and the report says that the year repeats"
    with scenarios {
  var days = mild_days(365)
  days[4].low = -2
  with_files(days, [salad()], () => {
    output = run_command("days.csv crops.json --weeks").stdout
    expect output.contains("2026-12-31  unsuitable  leafing: killing night (-2 °C on 2027-01-05)")
    expect output.ends_with("Days after 2026-12-31 repeat the last recorded year.\n")
  })
}

test "a stage that the repeated year never warms isn't blamed on the records" with scenarios {
  // The year only has to repeat once before the calendar ends.
  stage = Stage { ..leafing(), base_temperature: 15, max_days: 9_999 }
  with_files(mild_days(365, from: "9998-01-01"), [Crop { name: "Cacao", stages: [stage] }], () => {
    expect run_command("days.csv crops.json").stdout.lines()[1]
      == "  not  9998-01-01 to 9998-12-31  leafing: never warm enough"
    expect run_command("days.csv crops.json --sow 9998-12-31").stdout.lines()[2]
      == "leafing: never warm enough (still short of 50 degree days when the calendar ends)"
  })
}

test "a dim stage isn't ruled out if the lamp can save it in daylight" with scenarios {
  // Run from dawn to dusk, the lamp would add 8.64 mol, which is enough.
  with_files(mild_days(8).map(day => Day { ..day, light: 2 }), [salad()], () => {
    expect run_command("days.csv crops.json --weeks").stdout.lines()[2].trim()
      == "leafing: too little light (2 of 10 mol/m² a day); lengthen days to 16 h,"
        + " and add 7.25 h a day in daylight, with 56.25 lamp hours"
  })
}

test "--sow lists the hours in daylight, and a short day gets just what it has" with scenarios {
  expected = """
    Spinach: marginal

    leafing: too little light (1 of 8 mol/m² a day); lengthen days to 12 h, and add 6.75 h a day in daylight, with 29.5 lamp hours
      date         low   high  degree days  light  day length  lamp hours  in daylight
      2026-10-01  5.00  15.00       10.000   1.00       10.00        2.00         6.75
      2026-10-02  5.00  15.00       20.000   1.00       10.00        2.00         6.75
      2026-10-03  5.00  15.00       30.000   1.00        2.00       10.00         2.00
    """
  with_files(october_days(), [short_day_crop("Spinach", 8)], () => {
    expect run_command("days.csv crops.json --sow 2026-10-01") == printed(expected)
  })
}

test "the lamp runs in daylight once longer days fail, until all of it fails too" with scenarios {
  crops = [
    short_day_crop("Cress", 4.36),
    short_day_crop("Rocket", 4.37),
    short_day_crop("Chard", 9.64),
    short_day_crop("Kale", 9.65),
  ]
  expected = """
    Cress: marginal
      2026-10-01  marginal  harvest 2026-10-03
                            leafing: too little light (1 of 4.36 mol/m² a day); lengthen days to 12 h with 14 lamp hours

    Rocket: marginal
      2026-10-01  marginal  harvest 2026-10-03
                            leafing: too little light (1 of 4.37 mol/m² a day); lengthen days to 12 h, and add 0.25 h a day in daylight, with 14.75 lamp hours

    Chard: marginal
      2026-10-01  marginal  harvest 2026-10-03
                            leafing: too little light (1 of 9.64 mol/m² a day); lengthen days to 12 h, and add 10 h a day in daylight, with 36 lamp hours

    Kale: unsuitable so far (less than a year of records)
      2026-10-01  unsuitable  leafing: too little light (1 of 9.65 mol/m² a day); the lamp can't make it up in 12 h a day
    """
  with_files(october_days(), crops, () => {
    expect run_command("days.csv crops.json --weeks") == printed(expected)
  })
}

pub fn printed_for_years(text: Str, last_date: Str, lamp: Int = 200) -> CommandResult {
  ending = "Days after {last_date} repeat the last recorded year.\n"
  CommandResult { stdout: printed(text, lamp).stdout + ending }
}

test "--on lists a date's trials, and then a timer for each stage that needs lamps" with scenarios {
  expected = """
    Cress on Oct 4: passes in 4 of 5 years
      2021-10-04  suitable    harvest 2021-10-08
      2022-10-04  marginal    harvest 2022-10-08
                              leafing: too little light (8 of 10 mol/m² a day); lengthen days to 15 h with 9 lamp hours
      2023-10-04  unsuitable  germination: killing night (-1 °C on 2023-10-05)
      2024-10-04  marginal    harvest 2024-10-08
                              germination: days too short (11 h on 2024-10-05, needs 12); lengthen days to 12 h with 1 lamp hours
                              leafing: too little light (6 of 10 mol/m² a day); lengthen days to 16 h, and add 0.75 h a day in daylight, with 17.25 lamp hours
      2025-10-04  suitable    harvest 2025-10-10
      Timer for germination: lengthen days to 12 h with 0 to 1 lamp hours
      Timer for leafing: lengthen days to 16 h, and add 0.75 h a day in daylight, with 13 to 17.25 lamp hours
    """
  with_five_years_of_cress(() => {
    expect run_command("days.csv crops.json --on 10-04")
      == printed_for_years(expected, "2025-12-31")
  })
}

test "--on needs a calendar date and a year of records, and no other report" with scenarios {
  with_five_years_of_cress(() => {
    for text in ["02-29", "10-4", "2025-10-04"] {
      expect run_command("days.csv crops.json --on {text}")
        == refused("--on takes a date that every year has, as MM-DD, and not {text}")
    }

    write_file("short.csv", to_csv(salad_days()))
    expect run_command("short.csv crops.json --on 01-04")
      == refused("short.csv: this report needs a year of records")
    for other in ["--weeks", "--sow 2025-10-04"] {
      expect run_command("days.csv crops.json --on 10-04 {other}")
        == refused("give only one of --calendar, --on, --weeks and --sow (see --help)")
    }
  })
}

test "with one trial, the timer is that trial's advice, and with no pass there's none"
    with scenarios {
  lettuce = """
    Lettuce on Sep 7: passes in 1 of 1 year
      2025-09-07  marginal  harvest 2025-09-09
                            leafing: too little light (12 of 13 mol/m² a day); lengthen days to 13.5 h with 4.5 lamp hours
      Timer for leafing: lengthen days to 13.5 h with 4.5 lamp hours
    """
  bean = """
    Bean on Sep 7: passes in 0 of 1 year
      2025-09-07  unsuitable  flowering: days too long (12 h on 2025-09-07, limit 11)
    """
  with_each_kind_of_calendar(() => {
    expect run_command("days.csv crops.json --on 09-07 --crop lettuce")
      == printed_for_years(lettuce, "2026-06-30")
    expect run_command("days.csv crops.json --on 09-07 --crop bean --lamp 50")
      == printed_for_years(bean, "2026-06-30", lamp: 50)
  })
}

test "--calendar has the dates to sow, then the risks, and then the rest" with scenarios {
  expected = """
    Cress: suitable
      sow   Jan 11 to Feb 24  5 of 5 years, harvest on day 5
      sow   Mar 1 to Apr 29   5 of 5 years, harvest on day 5
      sow   May 5 to Jun 5    5 of 5 years, harvest on day 5
      sow   Jun 11 to Jul 5   5 of 5 years, harvest on day 5
      sow   Jul 11 to Sep 27  5 of 5 years, harvest on day 5 to 6
      sow   Sep 28 to Sep 30  5 of 5 years, harvest on day 5 to 7, with 0 to 9 lamp hours
      sow   Oct 6 to Oct 8    5 of 5 years, harvest on day 5 to 7, with 0 to 9 lamp hours
      sow   Oct 9 to Dec 15   5 of 5 years, harvest on day 5 to 6
      risk  Feb 25 to Feb 27  4 of 5 years, harvest on day 5; leafing: killing night
      risk  Feb 28            4 of 5 years, harvest on day 5; germination: killing night
      risk  Apr 30 to May 2   4 of 5 years, harvest on day 5; leafing: killing night
      risk  May 3 to May 4    4 of 5 years, harvest on day 5; germination: killing night
      risk  Jul 9 to Jul 10   4 of 5 years, harvest on day 5; germination: killing night
      risk  Oct 1 to Oct 3    4 of 5 years, harvest on day 5 to 7, with 0 to 17.25 lamp hours; leafing: killing night
      risk  Oct 4 to Oct 5    4 of 5 years, harvest on day 5 to 7, with 0 to 18.25 lamp hours; germination: killing night
      not   Jun 6 to Jun 8    leafing: killing night
      not   Jun 9 to Jun 10   germination: killing night
      not   Jul 6 to Jul 8    leafing: killing heat
      not   Dec 16 to Dec 18  leafing: killing night
      not   Dec 19 to Jan 10  germination: killing night
    """
  with_five_years_of_cress(() => {
    expect run_command("days.csv crops.json --calendar")
      == printed_for_years(expected, "2025-12-31")
  })
}

test "--odds moves dates from not to risk, and --lamp sets the calendar's lamp hours"
    with scenarios {
  expected = """
    Cress: suitable
      sow   Jan 11 to Feb 24  5 of 5 years, harvest on day 5
      sow   Mar 1 to Apr 29   5 of 5 years, harvest on day 5
      sow   May 5 to Jun 5    5 of 5 years, harvest on day 5
      sow   Jun 11 to Jul 5   5 of 5 years, harvest on day 5
      sow   Jul 11 to Sep 27  5 of 5 years, harvest on day 5 to 6
      sow   Sep 28 to Sep 30  5 of 5 years, harvest on day 5 to 7, with 0 to 17.25 lamp hours
      sow   Oct 6 to Oct 8    5 of 5 years, harvest on day 5 to 7, with 0 to 17.25 lamp hours
      sow   Oct 9 to Dec 15   5 of 5 years, harvest on day 5 to 6
      risk  Feb 25 to Feb 27  4 of 5 years, harvest on day 5; leafing: killing night
      risk  Feb 28            4 of 5 years, harvest on day 5; germination: killing night
      risk  Apr 30 to May 2   4 of 5 years, harvest on day 5; leafing: killing night
      risk  May 3 to May 4    4 of 5 years, harvest on day 5; germination: killing night
      risk  Jun 9 to Jun 10   3 of 5 years, harvest on day 5; germination: killing night
      risk  Jul 6 to Jul 8    3 of 5 years, harvest on day 5; leafing: killing heat
      risk  Jul 9 to Jul 10   4 of 5 years, harvest on day 5; germination: killing night
      risk  Oct 1 to Oct 3    4 of 5 years, harvest on day 5 to 7, with 0 to 33.75 lamp hours; leafing: killing night
      risk  Oct 4 to Oct 5    4 of 5 years, harvest on day 5 to 7, with 0 to 34.75 lamp hours; germination: killing night
      not   Jun 6 to Jun 8    leafing: killing night
      not   Dec 16 to Dec 18  leafing: killing night
      not   Dec 19 to Jan 10  germination: killing night
    """
  with_five_years_of_cress(() => {
    expect run_command("days.csv crops.json --calendar --odds 60 --lamp 100")
      == printed_for_years(expected, "2025-12-31", lamp: 100)
  })
}

test "each crop has a calendar, whose lines count their worst date's years" with scenarios {
  expected = """
    Kale: suitable
      sow  Jan 1 to Dec 31  1 of 1 year, harvest on day 3

    Basil: suitable
      sow   Mar 11 to Mar 7  1 of 1 year, harvest on day 3
      risk  Mar 8 to Mar 10  1 of 2 years, harvest on day 3; leafing: killing night

    Bean: marginal
      risk  Apr 1 to Apr 28   1 of 2 years, harvest on day 3; flowering: days too long
      not   Apr 29 to Mar 31  flowering: days too long

    Melon: unsuitable
      not  Jan 1 to Dec 31  ripening: too little warmth

    Lettuce: marginal
      sow  Jan 1 to Dec 31  1 of 1 year, harvest on day 3, with 4.25 to 4.75 lamp hours
    """
  with_each_kind_of_calendar(() => {
    expect run_command("days.csv crops.json --calendar --odds 50")
      == printed_for_years(expected, "2026-06-30")
    expect run_command("days.csv crops.json --calendar --crop bean") == printed_for_years(
      "Bean: unsuitable\n  not  Jan 1 to Dec 31  flowering: days too long",
      "2026-06-30",
    )
  })
}

test "--calendar needs a year of records, and no other report" with scenarios {
  with_each_kind_of_calendar(() => {
    write_file("short.csv", to_csv(steady_days(364, from: "2025-01-01")))
    expect run_command("short.csv crops.json --calendar")
      == refused("short.csv: this report needs a year of records")
    for other in ["--weeks", "--sow 2025-10-04", "--on 10-04"] {
      expect run_command("days.csv crops.json --calendar {other}")
        == refused("give only one of --calendar, --on, --weeks and --sow (see --help)")
    }
  })
}

test "--odds is a whole number from 1 to 100, and only goes with --calendar" with scenarios {
  with_each_kind_of_calendar(() => {
    for (odds, exit_code) in [("0", 2), ("1", 0), ("100", 0), ("101", 2), ("79.5", 2)] {
      expect run_command("days.csv crops.json --calendar --odds {odds}").exit_code == exit_code
    }

    for options in ["--odds 80", "--on 10-04 --odds 80", "--weeks --odds 80"] {
      expect run_command("days.csv crops.json {options}")
        == refused("--odds needs --calendar (see --help)")
    }
  })
}

// Three years with dull Octobers, a frost in the last of them, and three dark days in one December.
// The crops need a timer by night, one in daylight too, one for each of two stages, and none.
fn with_each_kind_of_timer(scene: fn()) {
  var days = steady_days(1096, from: "2024-01-01")
  for edit day in days {
    today = "{day.date}"
    (day.light, day.day_length) = (10, 10)
    if "2024-10-07" <= today <= "2024-10-09" { day.light = 6 }
    if "2024-10-10" <= today <= "2024-10-12" { day.light = 8 }
    if "2025-10-07" <= today <= "2025-10-09" { day.day_length = 11 }
    if "2025-12-04" <= today <= "2025-12-06" { (day.light, day.day_length) = (0, 4) }
    if today == "2025-12-05" { day.day_length = 1.5 }
    if "2026-10-07" <= today <= "2026-10-09" { day.light = 4 }
    if today == "2026-10-09" { (day.low, day.high) = (-1, 21) }
    if "2026-10-10" <= today <= "2026-10-12" { day.light = 8 }
  }

  germination = steady_stage("germination")
  leaves = Stage { ..steady_stage("leafing"), min_light: 8 }
  onion_stages = [
    germination,
    Stage { ..steady_stage("leafing"), min_day_length: 12 },
    Stage { ..steady_stage("bulbing"), min_light: 9 },
  ]
  crops = [
    Crop { name: "Lettuce", stages: [germination, Stage { ..leaves, max_day_length: 18 }] },
    Crop { name: "Spinach", stages: [germination, Stage { ..leaves, max_day_length: 12 }] },
    Crop { name: "Onion", stages: onion_stages },
    Crop { name: "Radish", stages: [Stage { ..steady_stage("growing"), min_light: 5 }] },
  ]
  with_files(days, crops, scene)
}

test "--spare sets every timer longer, and leaves the trials as they are" with scenarios {
  expected = """
    Lettuce on Oct 4: passes in 2 of 3 years
      2024-10-04  marginal    harvest 2024-10-09
                              leafing: too little light (6 of 8 mol/m² a day); lengthen days to 13 h with 9 lamp hours
      2025-10-04  suitable    harvest 2025-10-09
      2026-10-04  unsuitable  leafing: killing night (-1 °C on 2026-10-09)
      Timer for leafing: lengthen days to 13.5 h with 7.5 to 10.5 lamp hours

    Spinach on Oct 4: passes in 2 of 3 years
      2024-10-04  marginal    harvest 2024-10-09
                              leafing: too little light (6 of 8 mol/m² a day); lengthen days to 12 h, and add 1 h a day in daylight, with 9 lamp hours
      2025-10-04  suitable    harvest 2025-10-09
      2026-10-04  unsuitable  leafing: killing night (-1 °C on 2026-10-09)
      Timer for leafing: lengthen days to 12 h, and add 1.5 h a day in daylight, with 7.5 to 10.5 lamp hours

    Onion on Oct 4: passes in 2 of 3 years
      2024-10-04  marginal    harvest 2024-10-12
                              leafing: days too short (10 h on 2024-10-07, needs 12); lengthen days to 12 h with 6 lamp hours
                              bulbing: too little light (8 of 9 mol/m² a day); lengthen days to 11.5 h with 4.5 lamp hours
      2025-10-04  marginal    harvest 2025-10-12
                              leafing: days too short (11 h on 2025-10-07, needs 12); lengthen days to 12 h with 3 lamp hours
      2026-10-04  unsuitable  leafing: killing night (-1 °C on 2026-10-09)
      Timer for leafing: lengthen days to 12.5 h with 4.5 to 7.5 lamp hours
      Timer for bulbing: lengthen days to 12 h with 6 lamp hours

    Radish on Oct 4: passes in 3 of 3 years
      2024-10-04  suitable  harvest 2024-10-06
      2025-10-04  suitable  harvest 2025-10-06
      2026-10-04  suitable  harvest 2026-10-06
    """
  with_each_kind_of_timer(() => {
    expect run_command("days.csv crops.json --on 10-04 --spare 0.5")
      == printed_for_years(expected, "2026-12-31")
  })
}

test "--spare 0 is the same as leaving it out" with scenarios {
  expected = """
    Lettuce on Oct 4: passes in 2 of 3 years
      2024-10-04  marginal    harvest 2024-10-09
                              leafing: too little light (6 of 8 mol/m² a day); lengthen days to 13 h with 9 lamp hours
      2025-10-04  suitable    harvest 2025-10-09
      2026-10-04  unsuitable  leafing: killing night (-1 °C on 2026-10-09)
      Timer for leafing: lengthen days to 13 h with 6 to 9 lamp hours
    """
  with_each_kind_of_timer(() => {
    expect run_command("days.csv crops.json --crop lettuce --on 10-04 --spare 0")
      == printed_for_years(expected, "2026-12-31")
    expect run_command("days.csv crops.json --crop lettuce --on 10-04")
      == printed_for_years(expected, "2026-12-31")
  })
}

test "--spare works with --lamp" with scenarios {
  expected = """
    Lettuce on Oct 4: passes in 2 of 3 years
      2024-10-04  marginal    harvest 2024-10-09
                              leafing: too little light (6 of 8 mol/m² a day); lengthen days to 11.5 h with 4.5 lamp hours
      2025-10-04  suitable    harvest 2025-10-09
      2026-10-04  unsuitable  leafing: killing night (-1 °C on 2026-10-09)
      Timer for leafing: lengthen days to 13.25 h with 6.75 to 9.75 lamp hours
    """
  with_each_kind_of_timer(() => {
    expect run_command("days.csv crops.json --crop lettuce --on 10-04 --spare 1.75 --lamp 400")
      == printed_for_years(expected, "2026-12-31", lamp: 400)
  })
}

test "spare hours in daylight only run for as long as a day has daylight" with scenarios {
  expected = """
    Spinach on Dec 1: passes in 3 of 3 years
      2024-12-01  suitable  harvest 2024-12-06
      2025-12-01  marginal  harvest 2025-12-06
                            leafing: too little light (0 of 8 mol/m² a day); lengthen days to 12 h, and add 2.75 h a day in daylight, with 33.5 lamp hours
      2026-12-01  suitable  harvest 2026-12-06
      Timer for leafing: lengthen days to 12 h, and add 8.75 h a day in daylight, with 32.25 to 36 lamp hours
    """
  with_each_kind_of_timer(() => {
    expect run_command("days.csv crops.json --crop spinach --on 12-01 --spare 6")
      == printed_for_years(expected, "2026-12-31")
  })
}

test "--spare never lengthens days beyond the stage's maximum" with scenarios {
  with_each_kind_of_timer(() => {
    expect run_command("days.csv crops.json --crop lettuce --on 10-04 --spare 6").stdout.contains(
      "Timer for leafing: lengthen days to 18 h, and add 1 h a day in daylight, with 24 to 27 lamp hours\n"
    )
  })
}

test "--spare is a whole number of quarter hours from 0 to 6, and only goes with --on"
    with scenarios {
  with_each_kind_of_timer(() => {
    for figure in ["0.3", "6.25", "-0.25", "0.251", "0.001", "half", "99999999999999999999"] {
      outcome = run_command("days.csv crops.json --on 10-04 --spare {figure}")
      expect outcome.exit_code == 2 and outcome.stdout == "" and outcome.stderr.contains("--spare")
    }

    for options in ["--calendar --spare 0.5", "--weeks --spare 1", "--spare 0"] {
      expect run_command("days.csv crops.json {options}")
        == refused("--spare needs --on (see --help)")
    }
  })
}

test "spare time beyond a stage's maximum goes in daylight, unrounded" with scenarios {
  expected = """
    Spinach on Oct 8: passes in 1 of 1 year
      2024-10-08  marginal  harvest 2024-10-10
                            leafing: too little light (5.2 of 8 mol/m² a day); lengthen days to 14 h with 12 lamp hours
      Timer for leafing: lengthen days to 14.1 h, and add 0.4 h a day in daylight, with 13.5 lamp hours
    """
  with_dim_leap_year(() => {
    expect run_command("days.csv crops.json --crop spinach --on 10-08 --spare 0.5")
      == printed_for_years(expected, "2024-12-31")
  })
}

test "a leap year repeats with all 366 days, so its frost of March 1 comes on March 2"
    with scenarios {
  expected = """
    Leek on Dec 31: passes in 0 of 1 year
      2024-12-31  unsuitable  leafing: killing night (-1 °C on 2025-03-02)
    """
  with_dim_leap_year(() => {
    expect run_command("days.csv crops.json --crop leek --on 12-31")
      == printed_for_years(expected, "2024-12-31")
  })
}

// The two reports on the weekly sowings: the summary, and --weeks.
import server/scenarios { run_command, write_file }
import ../greenhouse/climate { Day }
import ../greenhouse/crops { Crop, Stage }
import ../greenhouse/samples { leafing, mild_days, salad }
import ../main { printed, to_csv, with_files }
import ./greenhouses { bean, may_days, october_days, short_day_crop, steady_stage, with_salad }

test "the summary has the verdict, the windows and what rules out the rest" with scenarios {
  expected = """
    Salad: suitable
      sow  2026-01-01 to 2026-01-08  harvest 2026-01-08 to 2026-01-15
      sow  2026-01-22 to 2026-01-29  harvest 2026-01-29 to 2026-02-05, with 5 to 10 lamp hours
      not  2026-01-15                leafing: killing night
      not  2026-02-05                leafing: the records end
    """
  with_salad(() => {
    expect run_command("days.csv crops.json") == printed(expected)
  })
}

test "a frost between two weekly sowings splits their window, and is named" with scenarios {
  var days = may_days(16)
  (days[3].low, days[3].high) = (-1, 21)
  expected = """
    Bean: suitable
      sow  2026-05-01                harvest 2026-05-02
      sow  2026-05-08 to 2026-05-15  harvest 2026-05-09 to 2026-05-16
      not  2026-05-03                growing: killing night
      not  2026-05-04                growing: killing night
    """
  with_files(days, [bean()], () => {
    expect run_command("days.csv crops.json") == printed(expected)
  })
}

test "a date that needs lamps splits a window that names none, but isn't ruled out" with scenarios {
  var days = may_days(16)
  days[3].light = 4
  expected = """
    Bean: suitable
      sow  2026-05-01                harvest 2026-05-02
      sow  2026-05-08 to 2026-05-15  harvest 2026-05-09 to 2026-05-16
    """
  with_files(days, [bean()], () => {
    expect run_command("days.csv crops.json") == printed(expected)
  })
}

test "short records leave a crop unsuitable so far, but one sowing just unsuitable" with scenarios {
  stage = Stage { ..steady_stage("leafing"), degree_days: 500, max_days: 90 }
  summary = """
    Leek: unsuitable so far (less than a year of records)
      not  2026-05-05 to 2026-05-12  leafing: the records end
    """
  daily = """
    Leek: unsuitable

    leafing: the records end (a full year of them would repeat)
      date         low   high  degree days  light  day length  lamp hours
      2026-10-02  5.00  15.00       10.000   1.00       10.00           -
      2026-10-03  5.00  15.00       20.000   1.00        2.00           -
    """
  with_files(may_days(16)[4..], [Crop { name: "Leek", stages: [stage] }], () => {
    expect run_command("days.csv crops.json") == printed(summary)
    write_file("days.csv", to_csv(october_days()))
    expect run_command("days.csv crops.json --sow 2026-10-02") == printed(daily)
  })
}

test "a stage that the repeated year never warms isn't blamed on the records" with scenarios {
  // The year only has to repeat once before the calendar ends.
  stage = Stage { ..leafing(), base_temperature: 15, max_days: 9_999 }
  with_files(mild_days(365, from: "9998-01-01"), [Crop { name: "Cacao", stages: [stage] }], () => {
    expect run_command("days.csv crops.json").stdout.lines()[1]
      == "  not  9998-01-01 to 9998-12-31  leafing: never warm enough"
    expect run_command("days.csv crops.json --sow 9998-12-31").stdout.lines()[2]
      == "leafing: never warm enough (still short of 50 degree days when the calendar ends)"
  })
}

test "--weeks gives the figures for every sowing" with scenarios {
  expected = """
    Salad: suitable
      2026-01-01  suitable    harvest 2026-01-08
      2026-01-08  suitable    harvest 2026-01-15
      2026-01-15  unsuitable  leafing: killing night (-1.5 °C on 2026-01-19)
      2026-01-22  marginal    harvest 2026-01-29
                              leafing: too little light (9.28 of 10 mol/m² a day); lengthen days to 13 h with 5 lamp hours
      2026-01-29  marginal    harvest 2026-02-05
                              leafing: too little light (8.56 of 10 mol/m² a day); lengthen days to 14 h with 10 lamp hours
      2026-02-05  unsuitable  leafing: the records end (a full year of them would repeat)
    """
  with_salad(() => {
    expect run_command("days.csv crops.json --weeks") == printed(expected)
  })
}

test "a December sowing meets January's frost, and the report says that the year repeats"
    with scenarios {
  var days = mild_days(365)
  days[4].low = -2
  with_files(days, [salad()], () => {
    output = run_command("days.csv crops.json --weeks").stdout
    expect output.contains("2026-12-31  unsuitable  leafing: killing night (-2 °C on 2027-01-05)")
    expect output.ends_with("Days after 2026-12-31 repeat the last recorded year.\n")
  })
}

test "a dim stage isn't ruled out if the lamp can save it in daylight" with scenarios {
  // Run from dawn to dusk, the lamp would add 8.64 mol, which is enough.
  with_files(mild_days(8).map(day => Day { ..day, light: 2 }), [salad()], () => {
    expect run_command("days.csv crops.json --weeks").stdout.lines()[2].trim()
      == "leafing: too little light (2 of 10 mol/m² a day); lengthen days to 16 h,"
        + " and add 7.25 h a day in daylight, with 56.25 lamp hours"
  })
}

test "the lamp runs in daylight once longer days fail, until all of it fails too" with scenarios {
  crops = [
    short_day_crop("Cress", 4.36),
    short_day_crop("Rocket", 4.37),
    short_day_crop("Chard", 9.64),
    short_day_crop("Kale", 9.65),
  ]
  expected = """
    Cress: marginal
      2026-10-01  marginal  harvest 2026-10-03
                            leafing: too little light (1 of 4.36 mol/m² a day); lengthen days to 12 h with 14 lamp hours

    Rocket: marginal
      2026-10-01  marginal  harvest 2026-10-03
                            leafing: too little light (1 of 4.37 mol/m² a day); lengthen days to 12 h, and add 0.25 h a day in daylight, with 14.75 lamp hours

    Chard: marginal
      2026-10-01  marginal  harvest 2026-10-03
                            leafing: too little light (1 of 9.64 mol/m² a day); lengthen days to 12 h, and add 10 h a day in daylight, with 36 lamp hours

    Kale: unsuitable so far (less than a year of records)
      2026-10-01  unsuitable  leafing: too little light (1 of 9.65 mol/m² a day); the lamp can't make it up in 12 h a day
    """
  with_files(october_days(), crops, () => {
    expect run_command("days.csv crops.json --weeks") == printed(expected)
  })
}

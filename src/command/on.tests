// --on and --spare.
import server/scenarios { run_command, write_file }
import ../greenhouse/crops { Crop, Stage }
import ../main { printed_for_years, refused, to_csv, with_files }
import ./greenhouses {
  salad_days, steady_days, steady_stage, with_dim_leap_year, with_each_kind_of_calendar,
  with_five_years_of_cress,
}

test "--on lists a date's trials, and then a timer for each stage that needs lamps" with scenarios {
  expected = """
    Cress on Oct 4: passes in 4 of 5 years
      2021-10-04  suitable    harvest 2021-10-08
      2022-10-04  marginal    harvest 2022-10-08
                              leafing: too little light (8 of 10 mol/m² a day); lengthen days to 15 h with 9 lamp hours
      2023-10-04  unsuitable  germination: killing night (-1 °C on 2023-10-05)
      2024-10-04  marginal    harvest 2024-10-08
                              germination: days too short (11 h on 2024-10-05, needs 12); lengthen days to 12 h with 1 lamp hours
                              leafing: too little light (6 of 10 mol/m² a day); lengthen days to 16 h, and add 0.75 h a day in daylight, with 17.25 lamp hours
      2025-10-04  suitable    harvest 2025-10-10
      Timer for germination: lengthen days to 12 h with 0 to 1 lamp hours
      Timer for leafing: lengthen days to 16 h, and add 0.75 h a day in daylight, with 13 to 17.25 lamp hours
    """
  with_five_years_of_cress(() => {
    expect run_command("days.csv crops.json --on 10-04")
      == printed_for_years(expected, "2025-12-31")
  })
}

test "with one trial, the timer is that trial's advice, and with no pass there's none"
    with scenarios {
  lettuce = """
    Lettuce on Sep 7: passes in 1 of 1 year
      2025-09-07  marginal  harvest 2025-09-09
                            leafing: too little light (12 of 13 mol/m² a day); lengthen days to 13.5 h with 4.5 lamp hours
      Timer for leafing: lengthen days to 13.5 h with 4.5 lamp hours
    """
  bean = """
    Bean on Sep 7: passes in 0 of 1 year
      2025-09-07  unsuitable  flowering: days too long (12 h on 2025-09-07, limit 11)
    """
  with_each_kind_of_calendar(() => {
    expect run_command("days.csv crops.json --on 09-07 --crop lettuce")
      == printed_for_years(lettuce, "2026-06-30")
    expect run_command("days.csv crops.json --on 09-07 --crop bean --lamp 50")
      == printed_for_years(bean, "2026-06-30", lamp: 50)
  })
}

test "a leap year repeats with all 366 days, so its frost of March 1 comes on March 2"
    with scenarios {
  expected = """
    Leek on Dec 31: passes in 0 of 1 year
      2024-12-31  unsuitable  leafing: killing night (-1 °C on 2025-03-02)
    """
  with_dim_leap_year(() => {
    expect run_command("days.csv crops.json --crop leek --on 12-31")
      == printed_for_years(expected, "2024-12-31")
  })
}

test "--on needs a calendar date and a year of records, and no other report" with scenarios {
  with_five_years_of_cress(() => {
    for text in ["02-29", "10-4", "2025-10-04"] {
      expect run_command("days.csv crops.json --on {text}")
        == refused("--on takes a date that every year has, as MM-DD, and not {text}")
    }

    write_file("short.csv", to_csv(salad_days()))
    expect run_command("short.csv crops.json --on 01-04")
      == refused("short.csv: this report needs a year of records")
    for other in ["--weeks", "--sow 2025-10-04"] {
      expect run_command("days.csv crops.json --on 10-04 {other}")
        == refused("give only one of --calendar, --on, --weeks and --sow (see --help)")
    }
  })
}

// Three years with dull Octobers, a frost in the last of them, and three dark days in one December.
// The crops need a timer by night, one in daylight too, one for each of two stages, and none.
fn with_each_kind_of_timer(scene: fn()) {
  var days = steady_days(1096, from: "2024-01-01")
  for edit day in days {
    today = "{day.date}"
    (day.light, day.day_length) = (10, 10)
    if "2024-10-07" <= today <= "2024-10-09" { day.light = 6 }
    if "2024-10-10" <= today <= "2024-10-12" { day.light = 8 }
    if "2025-10-07" <= today <= "2025-10-09" { day.day_length = 11 }
    if "2025-12-04" <= today <= "2025-12-06" { (day.light, day.day_length) = (0, 4) }
    if today == "2025-12-05" { day.day_length = 1.5 }
    if "2026-10-07" <= today <= "2026-10-09" { day.light = 4 }
    if today == "2026-10-09" { (day.low, day.high) = (-1, 21) }
    if "2026-10-10" <= today <= "2026-10-12" { day.light = 8 }
  }

  germination = steady_stage("germination")
  leaves = Stage { ..steady_stage("leafing"), min_light: 8 }
  onion_stages = [
    germination,
    Stage { ..steady_stage("leafing"), min_day_length: 12 },
    Stage { ..steady_stage("bulbing"), min_light: 9 },
  ]
  crops = [
    Crop { name: "Lettuce", stages: [germination, Stage { ..leaves, max_day_length: 18 }] },
    Crop { name: "Spinach", stages: [germination, Stage { ..leaves, max_day_length: 12 }] },
    Crop { name: "Onion", stages: onion_stages },
    Crop { name: "Radish", stages: [Stage { ..steady_stage("growing"), min_light: 5 }] },
  ]
  with_files(days, crops, scene)
}

test "--spare sets every timer longer, and leaves the trials as they are" with scenarios {
  expected = """
    Lettuce on Oct 4: passes in 2 of 3 years
      2024-10-04  marginal    harvest 2024-10-09
                              leafing: too little light (6 of 8 mol/m² a day); lengthen days to 13 h with 9 lamp hours
      2025-10-04  suitable    harvest 2025-10-09
      2026-10-04  unsuitable  leafing: killing night (-1 °C on 2026-10-09)
      Timer for leafing: lengthen days to 13.5 h with 7.5 to 10.5 lamp hours

    Spinach on Oct 4: passes in 2 of 3 years
      2024-10-04  marginal    harvest 2024-10-09
                              leafing: too little light (6 of 8 mol/m² a day); lengthen days to 12 h, and add 1 h a day in daylight, with 9 lamp hours
      2025-10-04  suitable    harvest 2025-10-09
      2026-10-04  unsuitable  leafing: killing night (-1 °C on 2026-10-09)
      Timer for leafing: lengthen days to 12 h, and add 1.5 h a day in daylight, with 7.5 to 10.5 lamp hours

    Onion on Oct 4: passes in 2 of 3 years
      2024-10-04  marginal    harvest 2024-10-12
                              leafing: days too short (10 h on 2024-10-07, needs 12); lengthen days to 12 h with 6 lamp hours
                              bulbing: too little light (8 of 9 mol/m² a day); lengthen days to 11.5 h with 4.5 lamp hours
      2025-10-04  marginal    harvest 2025-10-12
                              leafing: days too short (11 h on 2025-10-07, needs 12); lengthen days to 12 h with 3 lamp hours
      2026-10-04  unsuitable  leafing: killing night (-1 °C on 2026-10-09)
      Timer for leafing: lengthen days to 12.5 h with 4.5 to 7.5 lamp hours
      Timer for bulbing: lengthen days to 12 h with 6 lamp hours

    Radish on Oct 4: passes in 3 of 3 years
      2024-10-04  suitable  harvest 2024-10-06
      2025-10-04  suitable  harvest 2025-10-06
      2026-10-04  suitable  harvest 2026-10-06
    """
  with_each_kind_of_timer(() => {
    expect run_command("days.csv crops.json --on 10-04 --spare 0.5")
      == printed_for_years(expected, "2026-12-31")
  })
}

test "--spare 0 is the same as leaving it out" with scenarios {
  expected = """
    Lettuce on Oct 4: passes in 2 of 3 years
      2024-10-04  marginal    harvest 2024-10-09
                              leafing: too little light (6 of 8 mol/m² a day); lengthen days to 13 h with 9 lamp hours
      2025-10-04  suitable    harvest 2025-10-09
      2026-10-04  unsuitable  leafing: killing night (-1 °C on 2026-10-09)
      Timer for leafing: lengthen days to 13 h with 6 to 9 lamp hours
    """
  with_each_kind_of_timer(() => {
    expect run_command("days.csv crops.json --crop lettuce --on 10-04 --spare 0")
      == printed_for_years(expected, "2026-12-31")
    expect run_command("days.csv crops.json --crop lettuce --on 10-04")
      == printed_for_years(expected, "2026-12-31")
  })
}

test "--spare adds to the timer that's found for the given --lamp" with scenarios {
  expected = """
    Lettuce on Oct 4: passes in 2 of 3 years
      2024-10-04  marginal    harvest 2024-10-09
                              leafing: too little light (6 of 8 mol/m² a day); lengthen days to 11.5 h with 4.5 lamp hours
      2025-10-04  suitable    harvest 2025-10-09
      2026-10-04  unsuitable  leafing: killing night (-1 °C on 2026-10-09)
      Timer for leafing: lengthen days to 13.25 h with 6.75 to 9.75 lamp hours
    """
  with_each_kind_of_timer(() => {
    expect run_command("days.csv crops.json --crop lettuce --on 10-04 --spare 1.75 --lamp 400")
      == printed_for_years(expected, "2026-12-31", lamp: 400)
  })
}

test "spare hours in daylight only run for as long as a day has daylight" with scenarios {
  expected = """
    Spinach on Dec 1: passes in 3 of 3 years
      2024-12-01  suitable  harvest 2024-12-06
      2025-12-01  marginal  harvest 2025-12-06
                            leafing: too little light (0 of 8 mol/m² a day); lengthen days to 12 h, and add 2.75 h a day in daylight, with 33.5 lamp hours
      2026-12-01  suitable  harvest 2026-12-06
      Timer for leafing: lengthen days to 12 h, and add 8.75 h a day in daylight, with 32.25 to 36 lamp hours
    """
  with_each_kind_of_timer(() => {
    expect run_command("days.csv crops.json --crop spinach --on 12-01 --spare 6")
      == printed_for_years(expected, "2026-12-31")
  })
}

test "--spare never lengthens days beyond the stage's maximum" with scenarios {
  with_each_kind_of_timer(() => {
    expect run_command("days.csv crops.json --crop lettuce --on 10-04 --spare 6").stdout.contains(
      "Timer for leafing: lengthen days to 18 h, and add 1 h a day in daylight, with 24 to 27 lamp hours\n"
    )
  })
}

test "spare time beyond a stage's maximum goes in daylight, unrounded" with scenarios {
  expected = """
    Spinach on Oct 8: passes in 1 of 1 year
      2024-10-08  marginal  harvest 2024-10-10
                            leafing: too little light (5.2 of 8 mol/m² a day); lengthen days to 14 h with 12 lamp hours
      Timer for leafing: lengthen days to 14.1 h, and add 0.4 h a day in daylight, with 13.5 lamp hours
    """
  with_dim_leap_year(() => {
    expect run_command("days.csv crops.json --crop spinach --on 10-08 --spare 0.5")
      == printed_for_years(expected, "2024-12-31")
  })
}

test "--spare is a whole number of quarter hours from 0 to 6, and only goes with --on"
    with scenarios {
  with_each_kind_of_timer(() => {
    for figure in ["0.3", "6.25", "-0.25", "0.251", "0.001", "half", "99999999999999999999"] {
      outcome = run_command("days.csv crops.json --on 10-04 --spare {figure}")
      expect outcome.exit_code == 2 and outcome.stdout == "" and outcome.stderr.contains("--spare")
    }

    for options in ["--calendar --spare 0.5", "--weeks --spare 1", "--spare 0"] {
      expect run_command("days.csv crops.json {options}")
        == refused("--spare needs --on (see --help)")
    }
  })
}

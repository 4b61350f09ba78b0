// --sow. ../advice.tests follows the plans that it prints.
import server/scenarios { run_command }
import ../main { printed, refused, with_files }
import ./greenhouses { october_days, short_day_crop, with_salad }

test "--sow lists each growing day once, under its stage" with scenarios {
  expected = """
    Salad: marginal

    sprouting: within its limits
      date          low   high  degree days  light  day length  lamp hours
      2026-01-27  10.00  20.00       10.000   9.28       12.00           -
      2026-01-28  10.00  20.00       20.000   9.28       12.00           -
      2026-01-29  10.00  20.00       30.000   9.28       12.00           -

    leafing: too little light (8.84 of 10 mol/m² a day); lengthen days to 13.75 h with 8.75 lamp hours
      date          low   high  degree days  light  day length  lamp hours
      2026-01-30  10.00  20.00       10.000   9.28       12.00        1.75
      2026-01-31  10.00  20.00       20.000   9.28       12.00        1.75
      2026-02-01  10.00  20.00       30.000   8.56       12.00        1.75
      2026-02-02  10.00  20.00       40.000   8.56       12.00        1.75
      2026-02-03  10.00  20.00       50.000   8.56       12.00        1.75
    """
  with_salad(() => {
    expect run_command("days.csv crops.json --sow 2026-01-27") == printed(expected)
    expect run_command("days.csv crops.json --sow 2025-12-31")
      == refused("2025-12-31 isn't in the records")
    expect run_command("days.csv crops.json --sow 2026-01-27 --weeks").exit_code == 2
  })
}

test "--sow lists the hours in daylight, and a short day gets just what it has" with scenarios {
  expected = """
    Spinach: marginal

    leafing: too little light (1 of 8 mol/m² a day); lengthen days to 12 h, and add 6.75 h a day in daylight, with 29.5 lamp hours
      date         low   high  degree days  light  day length  lamp hours  in daylight
      2026-10-01  5.00  15.00       10.000   1.00       10.00        2.00         6.75
      2026-10-02  5.00  15.00       20.000   1.00       10.00        2.00         6.75
      2026-10-03  5.00  15.00       30.000   1.00        2.00       10.00         2.00
    """
  with_files(october_days(), [short_day_crop("Spinach", 8)], () => {
    expect run_command("days.csv crops.json --sow 2026-10-01") == printed(expected)
  })
}

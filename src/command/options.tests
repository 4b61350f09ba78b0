// --crop and --lamp, which go with any report.
import server/scenarios { run_command, write_file }
import ../greenhouse/climate { Day }
import ../greenhouse/crops { Crop, Stage }
import ../greenhouse/samples { leafing, mild_days, salad }
import ../main { printed, refused, with_files }
import ./greenhouses { salad_days, with_salad }

test "--crop picks a crop by its name, in any case" with scenarios {
  with_files(salad_days(), [salad(), Crop { ..salad(), name: "Grænkál" }], () => {
    output = run_command("days.csv crops.json --crop GRÆNKÁL").stdout
    expect output.starts_with("Grænkál: suitable") and not output.contains("Salad")
    expect run_command("days.csv crops.json --crop fig") == refused("no crop is named fig")
    expect run_command("days.csv crops.json --crop sal") == refused("no crop is named sal")
    write_file("empty.json", "[]")
    expect run_command("days.csv empty.json") == refused("empty.json: there are no crops")
  })
}

test "without --crop, every crop is judged by its own limits, in the file's order" with scenarios {
  basil = Crop { name: "Basil", stages: [Stage { ..leafing(), killing_cold: 10 }] }
  with_files(salad_days(), [salad(), basil], () => {
    output = run_command("days.csv crops.json").stdout
    expect output.lines().filter(line => not line.starts_with(" ")).first_items(3)
      == ["Salad: suitable", "", "Basil: unsuitable so far (less than a year of records)"]
  })
}

test "a weaker lamp saves fewer sowings" with scenarios {
  with_salad(() => {
    expect run_command("days.csv crops.json --lamp 50").stdout
      .contains("harvest 2026-01-29 to 2026-02-05, with 20 to 40 lamp hours")
    output = run_command("days.csv crops.json --lamp 20").stdout
    expect output.contains("sow  2026-01-22                harvest 2026-01-29, with 50 lamp hours")
    expect output.contains("not  2026-01-29                leafing: too little light")
    expect run_command("days.csv crops.json --lamp 0").exit_code == 2
    expect run_command("days.csv crops.json --lamp 1").exit_code == 0
    expect run_command("days.csv crops.json --lamp 10000").exit_code == 0
    expect run_command("days.csv crops.json --lamp 10001").exit_code == 2
  })
}

test "--lamp sets the lamp hours of every stage, in each kind of report" with scenarios {
  // Each stage takes two days, and this lamp gives 1.8 mol an hour.
  var days = mild_days(4).map(day => Day { ..day, light: 8.2 })
  (days[1].day_length, days[2].day_length, days[3].light) = (15, 11, 4.6)
  stage = Stage { ..leafing(), degree_days: 20 }
  kale = Crop { name: "Kale", stages: [stage, Stage { ..stage, name: "heading" }] }
  summary = """
    Kale: marginal
      sow  2026-01-01  harvest 2026-01-04, with 6 lamp hours
    """
  weekly = """
    Kale: marginal
      2026-01-01  marginal  harvest 2026-01-04
                            leafing: too little light (8.2 of 10 mol/m² a day); lengthen days to 14 h with 2 lamp hours
                            heading: too little light (6.4 of 10 mol/m² a day); lengthen days to 13.5 h with 4 lamp hours
    """
  daily = """
    Kale: marginal

    leafing: too little light (8.2 of 10 mol/m² a day); lengthen days to 14 h with 2 lamp hours
      date          low   high  degree days  light  day length  lamp hours
      2026-01-01  10.00  20.00       10.000   8.20       12.00        2.00
      2026-01-02  10.00  20.00       20.000   8.20       15.00        0.00

    heading: too little light (6.4 of 10 mol/m² a day); lengthen days to 13.5 h with 4 lamp hours
      date          low   high  degree days  light  day length  lamp hours
      2026-01-03  10.00  20.00       10.000   8.20       11.00        2.50
      2026-01-04  10.00  20.00       20.000   4.60       12.00        1.50
    """
  with_files(days, [kale], () => {
    expect run_command("days.csv crops.json --lamp 500") == printed(summary, lamp: 500)
    expect run_command("days.csv crops.json --lamp 500 --weeks") == printed(weekly, lamp: 500)
    expect run_command("days.csv crops.json --lamp 500 --sow 2026-01-01")
      == printed(daily, lamp: 500)
  })
}

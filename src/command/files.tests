// What the command makes of its two files, and how it refuses bad ones.
import json
import server/scenarios { CommandResult, run_command, write_file }
import ../greenhouse/climate { Day }
import ../greenhouse/crops { Crop, Stage }
import ../greenhouse/samples { mild_days, salad }
import ../main { printed, refused, to_csv, with_files }
import ./greenhouses { bean, may_days, salad_days, steady_days, steady_stage, with_salad }

// For a test that writes a climate of its own.
fn with_bean(scene: fn()) { with_files([], [bean()], scene) }

// Steady days that end in a frost, with a column of notes whose last few are given.
fn noted_csv(count: Size, from: Str, last_notes: [Str]) -> Text {
  var days = steady_days(count, from)
  days[count - 1].low = -5
  var lines = to_csv(days).lines().map(line => "{line},")
  lines[0] += "note"
  for at, note in last_notes { lines[lines.size - last_notes.size + at] += note }
  lines.join("\n") + "\n"
}

// The bean's weeks on nine days from May 1, the last of which has a frost.
const bean_weeks = """
  Bean: suitable
    2026-05-01  suitable    harvest 2026-05-02
    2026-05-08  unsuitable  growing: killing night (-5 °C on 2026-05-09)
  """

// Climates that are read

test "a Nordic spreadsheet is read, with its rows in any order" with scenarios {
  rows = [
    "\u{feff}Date;LOW;High;Light;Day_Length",
    "2026-05-03;-0,5;20,5;11,2551;16,7",
    "2026-05-01;4,125;15,375;9,5;16,5",
    ";;;;",
    "2026-05-04;5;15;12;16,8",
    "2026-05-02;0,006;19,99;10;16,6",
  ]
  stages = [
    Stage { ..steady_stage("sprouting"), degree_days: 19 },
    Stage { ..steady_stage("leafing"), degree_days: 20, killing_cold: -1, min_light: 8 },
  ]
  expected = """
    Grænkál: suitable

    sprouting: within its limits
      date         low   high  degree days  light  day length  lamp hours
      2026-05-01  4.12  15.38        9.750   9.50       16.50           -
      2026-05-02  0.01  19.99       19.750  10.00       16.60           -

    leafing: within its limits
      date          low   high  degree days  light  day length  lamp hours
      2026-05-03  -0.50  20.50       10.000  11.26       16.70           -
      2026-05-04   5.00  15.00       20.000  12.00       16.80           -
    """
  with_files([], [Crop { name: "Grænkál", stages }], () => {
    write_file("days.csv", rows.join("\r\n") + "\r\n")
    expect run_command("days.csv crops.json --sow 2026-05-01") == printed(expected)
  })
}

test "bars may separate the cells" with scenarios {
  var days = may_days(9)
  days[8].high = 30
  stage = Stage { ..steady_stage("leafing"), degree_days: 20, killing_heat: 30 }
  expected = """
    Grænkál: suitable
      2026-05-01  suitable    harvest 2026-05-02
      2026-05-08  unsuitable  leafing: killing heat (30 °C on 2026-05-09)
    """
  with_files([], [bean(), Crop { name: "Grænkál", stages: [stage] }], () => {
    write_file("days.csv", to_csv(days).replace(",", "|"))
    expect run_command("days.csv crops.json --crop GRÆNKÁL --weeks") == printed(expected)
  })
}

test "a quoted note may hold a date, or a line break" with scenarios {
  var notes = List.filled<Str>(9, "")
  notes[0] = `"sown, as on 2025-05-01"`
  (notes[7], notes[8]) = ("\"vent stuck,\nmended at noon\"", `"a ""hard"" frost"`)
  with_bean(() => {
    write_file("notes.csv", noted_csv(9, "2026-05-01", notes))
    expect run_command("notes.csv crops.json --weeks") == printed(bean_weeks)
  })
}

test "a quote inside a note is ordinary text" with scenarios {
  var notes = List.filled<Str>(9, "")
  (notes[0], notes[7], notes[8]) = (`sowed "Roma"`, `5" of snow`, `now 7"`)
  summary = """
    Bean: suitable
      sow  2026-05-01  harvest 2026-05-02
      not  2026-05-08  growing: killing night
    """
  with_bean(() => {
    write_file("tabs.csv", noted_csv(9, "2026-05-01", notes).replace(",", "\t"))
    expect run_command("tabs.csv crops.json --weeks") == printed(bean_weeks)
    notes[1] = `"aired, briefly"`
    write_file("notes.csv", noted_csv(9, "2026-05-01", notes))
    expect run_command("notes.csv crops.json") == printed(summary)
  })
}

test "ignored columns may share a name, but a second low is refused by its name" with scenarios {
  var flags = "date,low,flag,high,flag,light,day_length,note,Note\n"
  var lows = "date,low,high,light,day_length,Low\n"
  for day in 1..=9 {
    low = if day < 9 { 10 } else { -5 }
    flags += "2026-05-0{day},{low},ok,20,ok,12,12,dry,calm\n"
    lows += "2026-05-0{day},{low},20,12,12,10\n"
  }

  with_bean(() => {
    write_file("flags.csv", flags)
    write_file("lows.csv", lows)
    expect run_command("flags.csv crops.json --weeks") == printed(bean_weeks)
    expect run_command("lows.csv crops.json")
      == refused("lows.csv: line 1: two columns are named low")
  })
}

// Files that are refused

test "a bad file is named, with what's wrong with it" with scenarios {
  with_salad(() => {
    write_file("gap.csv", to_csv(salad_days()).replace("2026-01-05", "2026-02-10"))
    write_file("bare.json", `[{"name": "Salad", "stages": []}]`)
    expect run_command("x crops.json") == refused(`"x": no such file or folder`)
    expect run_command("gap.csv crops.json")
      == refused("gap.csv: days are missing between 2026-01-04 and 2026-01-06")
    expect run_command("days.csv bare.json")
      == refused(`bare.json: "[0].stages": must have at least one stage`)
  })
}

test "a missing day is refused by the dates on either side of it" with scenarios {
  days = may_days(5)
  with_files(days[..2] + days[3..], [bean()], () => {
    expect run_command("days.csv crops.json")
      == refused("days.csv: days are missing between 2026-05-02 and 2026-05-04")
  })
}

test "a climate that can be read with two separators is refused" with scenarios {
  text = "date;low;high;light;day_length;a,date,low,high,light,day_length,b\n"
    + "2026-05-01;5;15;10;16;a,2026-05-01,-5,0,1,1,b\n"
  with_bean(() => {
    write_file("days.csv", text)
    expect run_command("days.csv crops.json")
      == refused("days.csv: the columns can be read with more than one separator")
  })
}

fn refused_for_quote(line: Int) -> CommandResult {
  refused(
    "notes.csv: line {line}: a quoted cell holds a line break and a date, so it may hide a record"
      + " (is a quote there meant as a ditto mark?)"
  )
}

test "ditto marks that would hide the last record, or the first, are refused" with scenarios {
  with_bean(() => {
    write_file("notes.csv", noted_csv(375, "2025-01-01", ["door left open", `"`, `"`]))
    expect run_command("notes.csv crops.json --sow 2026-01-09") == refused_for_quote(line: 375)

    var text = "note,date,low,high,light,day_length\n"
    for at, row in to_csv(mild_days(9, from: "2026-05-01")).lines()[1..] {
      text += "{if at < 2 { `"` } else { "" }},{row}\n"
    }

    write_file("notes.csv", text)
    expect run_command("notes.csv crops.json --weeks") == refused_for_quote(line: 2)
  })
}

test "a misspelled limit is refused by its name" with scenarios {
  with_salad(() => {
    write_file("crops.json", json.encode([salad()]).replace("max_day_length", "max_daylength"))
    outcome = run_command("days.csv crops.json")
    expect outcome.exit_code == 2 and outcome.stdout == ""
    expect outcome.stderr.contains("max_daylength")
  })
}

test "max_days may be 9,999, and no more" with scenarios {
  melon = `[{"name": "Melon", "stages": [{"name": "germination", "base_temperature": 20,`
    + ` "degree_days": 30, "max_days": 9999, "killing_cold": 0}]}]`
  expected = """
    Melon: unsuitable
      not  2026-01-01 to 2026-12-31  germination: too little warmth

    Lamp hours are for a lamp of 200 µmol/m²/s.
    Days after 2026-12-31 repeat the last recorded year.
    """
  with_files(mild_days(365), [], () => {
    write_file("crops.json", melon)
    expect run_command("days.csv crops.json") == CommandResult { stdout: "{expected}\n" }
    for (max_days, rule) in [
      (10_000, "at most 9,999"),
      (Int.max_value(), "at most 9,999"),
      (0, "more than 0"),
    ] {
      write_file("crops.json", melon.replace("9999", "{max_days}"))
      expect run_command("days.csv crops.json")
        == refused(`crops.json: "[0].stages[0].max_days": must be ` + rule)
    }
  })
}

// Stage names

// It has a stage of each name. In mild days the first is at its longest day, and the rest need
// lamps.
fn crop_with_stages(name: Str, stage_names: [Str]) -> Crop {
  var stages = stage_names.map(stage => Stage { ..steady_stage(stage), min_light: 13 })
  stages[0] = Stage { ..stages[0], min_light: 0, max_day_length: 12 }
  Crop { name, stages }
}

test "a crop with two stages of one name is refused, whichever report or crop is asked for"
    with scenarios {
  // A Crop can't repeat a name, so that's done in its JSON.
  crops = [crop_with_stages("Pea", ["growing"]), crop_with_stages("Leek", ["growing", "again"])]
  with_files(mild_days(365, from: "2025-01-01"), [], () => {
    write_file("crops.json", json.encode(crops).replace("again", "growing"))
    for options in ["--on 05-01", "", "--weeks", "--calendar", "--sow 2025-05-01", "--crop pea"] {
      expect run_command("days.csv crops.json {options}")
        == refused(`crops.json: Leek has two stages named "growing"`)
    }
  })
}

test "stages whose names would be printed alike are numbered" with scenarios {
  days = steady_days(6, from: "2026-10-01").map(day => Day { ..day, light: 6, day_length: 10 })
  stages = [
    Stage { ..steady_stage("leafing\t"), min_light: 7 },
    Stage { ..steady_stage("leafing\n"), min_light: 8 },
  ]
  expected = """
    Pea: marginal
      2026-10-01  marginal  harvest 2026-10-06
                            leafing\u{fffd} (stage 1): too little light (6 of 7 mol/m² a day); lengthen days to 11.5 h with 4.5 lamp hours
                            leafing\u{fffd} (stage 2): too little light (6 of 8 mol/m² a day); lengthen days to 13 h with 9 lamp hours
    """
  with_files(days, [Crop { name: "Pea", stages }], () => {
    expect run_command("days.csv crops.json --weeks") == printed(expected)
  })
}

test "no two of a crop's timers or pieces of lamp advice are printed under one name"
    with scenarios {
  // A report can't show some characters, so it replaces them or leaves them out.
  names: List<Str> = ["a", "A", "a ", "a\t", "a\n", "a\u{fffd}", "a\u{200e}", "a (stage 2)"]
  var stage_names = List<List<Str>>()
  for at, name in names {
    for other in names[..at] { stage_names.push(["sprouting", other, name]) }
  }

  stage_names.push(["sprouting"] + names)
  with_files(mild_days(365), [], () => {
    for stages in stage_names {
      write_file("crops.json", json.encode([crop_with_stages("Pea", stages)]))
      for (options, lines_per_stage) in [("--on 05-01", 2), ("--sow 2026-05-01", 1)] {
        lines = run_command("days.csv crops.json {options}").stdout.lines()
        labels = lines.filter(line => line.contains("lengthen days")).map(line => line.cut(':').0)
        expect Set.of(labels).size == lines_per_stage * (stages.size - 1)
      }
    }
  })
}

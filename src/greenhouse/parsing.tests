import random { Rng }
import ./samples { mild_days, salad }

const header = "date,low,high,light,day_length\n"

fn refusal(text: Str) -> Text {
  _ = parse_climate(text) catch e { return "{e}" }
  "accepted"
}

fn climate_error(rows: Str) -> Text { refusal(header + rows) }

test "a climate's columns are found by name, and its readings are rounded" {
  text =
    "Day_Length, date,low,high,light,note\r\n11.99666, 2026-01-01,10.004,20,12,windy\r\n,,,,,\r\n"
  expect parse_climate(text).records == mild_days(1)
}

// The day on a row whose four readings are these.
fn read_day(low: Str, high: Str, light: Str, day_length: Str) -> Day {
  parse_climate("{header}2026-01-01,{low},{high},{light},{day_length}").records[0]
}

test "every reading is rounded to the nearest hundredth, and a tie to the even one" {
  (written, hundredths) = each(
    ("1.004", 100),
    ("1.005", 100),
    ("1.0051", 101),
    ("1.009", 101),
    ("1.015", 102),
    ("0.29", 29),  // As a float, a hundred times this is just under 29.
    ("0.004", 0),
  )
  day = read_day(written, written, written, written)
  expect [day.low.units, day.high.units, day.light.units, day.day_length.units] == [hundredths; 4]
  frost = read_day("-{written}", "-{written}", "0", "0")
  expect frost.low.units == -hundredths and frost.high.units == -hundredths
}

test "a night at or just below a killing cold never reads as above it" (limit: Temperature) {
  for thousandths in 0..10 {
    low = units.DegreeDays.units(max(10 * limit.units - thousandths, -100_000))
    expect read_day("{low}", "100", "0", "0").low <= limit
  }
}

test "readings of two places come back exactly, each in its own column" (day: Day) {
  (low, high) = (min(day.low, day.high), max(day.low, day.high))
  text = "light,high,day_length,date,low\n{day.light},{high},{day.day_length},{day.date},{low}\n"
  expect parse_climate(text).records == [Day { ..day, low, high }]
  expect parse_climate(text.replace(",", ";").replace(".", ",")).records
    == [Day { ..day, low, high }]
}

test "the ends of each range are accepted, and a hundredth beyond them isn't" {
  expect climate_error("2026-01-01,-100,100,0,0\n2026-01-02,-100,100,500,24") == "accepted"
  (readings, column) = each(
    ("-100.01,20,12,12", "low"),
    ("10,100.01,12,12", "high"),
    ("10,20,-0.01,12", "light"),
    ("10,20,500.01,12", "light"),
    ("10,20,12,-0.01", "day_length"),
  )
  expect climate_error("2026-01-01,{readings}").starts_with("line 2: {column} must be")
}

// Skipping a first or last row would leave no gap to give it away.
test "a row that's incomplete or ambiguous is refused, and never skipped" {
  row = each(",-5,20,12,12", "2026-01-02,-5,,,", "2026-01-02,-5,20", "2026-01-02,-1,5,20,12,12")
  expect climate_error("2026-01-01,10,20,12,12\n{row}\n").contains("line 3")
}

test "semicolons can go with either decimal mark, but not with both" {
  nordic = "date;low;high;light;day_length\n2026-01-01;-1,500;20,5;12;12\n"
  expect parse_climate(nordic).records[0].low == -1.5
  expect parse_climate(nordic.replace(",", ".")).records[0].low == -1.5
  expect parse_climate(nordic.replace("-1,", "-1.")) fails csv.RecordError { .. }
}

test "one decimal comma, in any row, sets the mark for the whole file" {
  text = "date;low;high;light;day_length\n2026-01-01;1;20;12;12\n2026-01-02;2;20;12;11,5\n"
  expect parse_climate(text).records[1].day_length == 11.5
  expect parse_climate(text.replace(";1;", ";1.5;")) fails csv.RecordError { .. }
}

test "a header that lacks a column is refused by that column's name" {
  text = "date,low,high,day_length\n2026-01-01,10,20,12\n".replace(",", each(",", ";"))
  expect parse_climate(text) fails csv.RecordError { column: "light", .. }
}

test "a comma in a note isn't taken for a decimal mark" {
  text = "date;low;high;light;day_length;note\n2026-01-01;-1.5;20;12;12;cold, windy\n"
  expect parse_climate(text).records[0].low == -1.5
}

test "what's in another column never changes how a day is read" (day: Day, noise: Text) {
  (separator, mark) = each((",", "."), (";", "."), (";", ","), ("\t", "."), ("\t", ","))
  other = noise + each("", ", ", "; ", "\t", " 1,5", " 1.5", ",,,,,,", ";;;;;;", "||||||")
  (heading, note) = each(("note", other), ("note {other}", "none"), ("note {other}", other))
  record = Day { ..day, low: min(day.low, day.high), high: max(day.low, day.high) }
  cells = "{record.date} {record.low} {record.high} {record.light} {record.day_length}"

  var writer = csv.Writer.for_programs(separator[0])
  writer.write_row(["date", "low", "high", "light", "day_length", heading])
  writer.write_row(cells.words().map(cell => cell.replace(".", mark)) + [note])
  expect parse_climate(writer.take_text()).records == [record]
}

test "a quoted cell with a line break and a date is refused, by the line where its row begins" {
  separator = each(",", ";", "\t", "|")
  (head, first, second, line) = each(
    (`"`, `"`, "", 1),
    ("note", `"`, `"`, 2),
    ("note", `"`, `now 7"`, 2),
    ("note", `"`, `5" of snow`, 2),
    ("note", `"`, `"aired"`, 2),
    ("note", `"`, `",extra`, 2),
    ("note", "\"a\nb\"", "\"as on\n2025-05-01\"", 4),
    ("note", "\"2025-05-01\r\n\"", "", 2),
    ("note", "\"a\r2025-02-30T00:00\"", "", 2),
  )
  text = "date,low,high,light,day_length,{head}\n"
    + "2026-01-01,10,20,12,12,{first}\n2026-01-02,10,20,12,12,{second}\n"
  expect refusal(text.replace(",", separator)).starts_with("line {line}: a quoted cell holds")
}

test "a ditto mark in the header is named even if it takes in some of our columns" {
  text = "date,\",low,high,light,day_length\n2026-01-01,{each(`"`, `"dry"`)},10,20,12,12\n"
  expect refusal(text.replace(",", each(",", ";", "\t", "|")))
    .starts_with("line 1: a quoted cell holds")
}

test "if no column is repeated, a stray quote doesn't hide an earlier bad reading" {
  expect climate_error("2026-01-01,-999,20,12,12\n\"").starts_with("line 2: low must be")
}

test "a hidden record is named before any other fault, and a repeated column before any row's" {
  head = "date,low,high,light,day_length,note,low\n"
  rows = "2026-01-01,-999,20,12,12,,\n2026-01-02,10,20,12,12,\",\n"
  expect refusal(head + rows) == "line 1: two columns are named low"
  expect refusal(head + rows + "2026-01-03,10,20,12,12,\",\n")
    .starts_with("line 3: a quoted cell holds")
}

test "a header that isn't well formed is refused for that, even if it repeats a column" {
  ending = each("\r", "\r\r\n", ",\"a\" b\n", ",\"a\n")
  expect parse_climate("date,low,high,light,day_length,low{ending}") fails csv.ParseError {
    line: 1,
    ..,
  }
}

test "if ignored columns share a name, a stray quote is named before an earlier bad reading" {
  rows = "2026-01-01,-999,20,12,12,,\n2026-01-02,10,20,12,12,,\"\n"
  expect refusal("date,low,high,light,day_length,a,b\n{rows}").starts_with("line 2: low must be")
  expect refusal("date,low,high,light,day_length,a,a\n{rows}") == "a quote isn't closed, on line 3"
}

test "a short row is named before an earlier bad reading only while the decimal mark is unknown" {
  text = header + "2026-01-01,-999,20.5,12,12\n2026-01-02,10\n"
  expect parse_climate(text) fails BadReading { line: 2, .. }
  expect parse_climate(text.replace(",", ";")) fails csv.ParseError { line: 3, .. }
  expect parse_climate(text.replace(",", ";").replace(".", ",")) fails BadReading { line: 2, .. }
}

test "if several separators fit the header but none reads the rows, the first one's fault is named" {
  head = "date;low;high;light;day_length;a|date|low|high|light|day_length|b\n"
  expect parse_climate("{head}2026-01-01;-999;20;12;12;dry\n") fails BadReading { line: 2, .. }
  expect refusal(head) == "there are no days"
}

test "a line break and a date only count together, and in one cell" {
  notes = each("\"a\nb\",\"2025-05-01\"", "\"2025-05\n-01\",", "\"2025-5-1\n555-12-34\",")
  text = "date,low,high,light,day_length,note,wind\n2026-01-01,10,20,12,12,{notes}\n"
  expect parse_climate(text).records == mild_days(1)
}

// Up to six days, no two of which have the same readings.
fn a_few_days(edit rng: Rng) -> List<Day> {
  var days = mild_days(1 + rng.below(6))
  for at, edit day in days { day.low = Celsius.units(125 * at - 550) }
  days
}

// Writes the days among some other columns, whose headings and cells go in just as they're given.
fn logger_csv(edit rng: Rng, days: [Day], headings: [Str], notes: [Str]) -> Text {
  separator = [",", ";", "\t", "|"][rng.below(4)]
  mark = if separator != "," and rng.below(2) == 0 { "," } else { "." }
  var columns: List<List<Text>> = [
    ["date"] + days.map(day => "{day.date}"),
    ["low"] + days.map(day => "{day.low}".replace(".", mark)),
    ["high"] + days.map(day => "{day.high}".replace(".", mark)),
    ["light"] + days.map(day => "{day.light}".replace(".", mark)),
    ["day_length"] + days.map(day => "{day.day_length}".replace(".", mark)),
  ]
  for _ in 0..1 + rng.below(3) {
    var column: List<Text> = [headings[rng.below(headings.size)]]
    for _ in days { column.push(notes[rng.below(notes.size)]) }
    columns.push(column)
  }

  rng.shuffle(edit columns)
  rows = List.filled_by(days.size + 1, at => columns.map(column => column[at]).join(separator))
  ending = ["\n", "\r\n"][rng.below(2)]
  rows.join(ending) + ending.repeat(rng.below(3))
}

test "whatever quotes are in the other columns, every day is read or the file is refused" (
  seed: u32,
) {
  var rng = random.new(seed)
  quoted: List<Str> = [`"`, ` "`, `""`, `"""`, `"open`, `shut"`, `5" of snow`, `"a, b"`, "\"a\nb\""]
  for _ in 0..50 {
    days = a_few_days(edit rng)
    (first, second) = (quoted[rng.below(quoted.size)], quoted[rng.below(quoted.size)])
    text = logger_csv(edit rng, days, ["note", "wind", "", first], ["", "dry", first, second])
    climate = parse_climate(text) catch _ { continue }
    expect climate.records == days
  }
}

const other_headings: List<Str> = [
  "flag",
  "Flag",
  " flag ",
  `"flag"`,
  "flag 2",
  "flag 3",
  "lows",
  "",
  " ",
  "\"a\nb\"",
  "Ský",
]

test "the days are read as they're written, whatever the other columns are called" (seed: u32) {
  var rng = random.new(seed)
  for _ in 0..50 {
    days = a_few_days(edit rng)
    text = logger_csv(edit rng, days, other_headings, ["", "ok", "-99", "2026-01-01"])
    expect parse_climate(text).records == days
  }
}

// A cell that begins with anything but a quote, and may have quotes anywhere after that.
fn bare_cell(edit rng: Rng) -> Text {
  var cell = " ".repeat(rng.below(2)) + ["5", "a", "é", "2026-01-01"][rng.below(4)]
  for _ in 0..rng.below(5) { cell += [`"`, `"`, " ", "x", "'", `\`][rng.below(6)] }
  cell
}

test "a quote after a cell's start never joins two cells or two rows" (seed: u32) {
  var rng = random.new(seed)
  for _ in 0..50 {
    days = a_few_days(edit rng)
    bare = List.filled_by(3, _ => bare_cell(edit rng))
    cells: List<Str> = [bare[0], bare[1], bare[2], "", `"a,;|""b"""`, "\"a\nb\""]
    expect parse_climate(logger_csv(edit rng, days, cells, cells)).records == days
  }
}

test "a quote in a reading is refused, and so is a cell that begins with one but isn't well quoted" {
  row = each(`12",`, `1"2,`, `12, "a"`, `12, "`, `12,"a" b`, `12,"a`, "12,5\"\r2026-01-02")
  text = "date,low,high,light,day_length,note\n2026-01-01,10,20,12,{row}\n"
  expect refusal(text.replace(",", each(",", ";", "\t", "|"))).contains("on line 2")
}

test "a heading that lists our columns is never taken for the header" {
  (separator, inner) = (each(",", ";", "\t", "|"), each(",", ";", "\t", "|"))
  if inner == separator { return }
  quote = each("", `"`)
  heading = "{quote}a,date,low,high,light,day_length,b{quote}".replace(",", inner)
  note = "{quote}a,2026-01-01,-5,0,1,1,b{quote}".replace(",", inner)
  head = "date,low,high,light,day_length,".replace(",", separator) + heading
  row = "2026-01-01,10,20,12,12,".replace(",", separator)
  expect parse_climate("{head}\n{row}dry\n").records == mild_days(1)

  // With a note to match, nothing shows which of the two is the record.
  expect refusal("{head}\n{row}{note}\n") == "the columns can be read with more than one separator"
}

test "other columns may have blank headings" {
  expect parse_climate(" , ,,,{header},,,,2026-01-01,10,20,12,12\n").records == mild_days(1)
}

test "a second column of ours is refused by its name, in any capitals" {
  (name, separator) = (each("date", "low", "high", "light", "day_length"), each(",", ";", "\t"))
  heading = each(name, " {name.upper_ascii()} ")
  text = "flag,flag,{heading},{header}ok,ok,1,2026-01-01,10,20,12,12\n".replace(",", separator)
  expect refusal(text) == "line 1: two columns are named {name}"
}

test "a fault is given its own line, whatever headings are repeated above it" {
  text = "\u{feff}\n\"a\nb\",\"a\nb\",{header},,2026-01-01,-999,20,12,12\n"
  expect refusal(text) == "line 5: low must be -100 to 100 °C"
}

test "a reading that's missing or impossible is refused" {
  expect climate_error("2026-01-01,-999,20,12,12") == "line 2: low must be -100 to 100 °C"
  expect climate_error("2026-01-01,10,1e300,12,12") == "line 2: high must be -100 to 100 °C"
  expect climate_error("2026-01-01,10,20,-1,12") == "line 2: light must be 0 to 500 mol/m²"
  expect climate_error("2026-01-01,10,20,12,24.01") == "line 2: day_length must be 0 to 24 hours"
  expect climate_error("2026-01-01,{each("", "NaN", "mild")},20,12,12").contains("line 2")
  expect climate_error("") == "there are no days"
}

const salad_json = `[{"name": "Salad", "stages": [`
  + `{"name": "sprouting", "base_temperature": 5, "degree_days": 25, "max_days": 10,`
  + ` "killing_cold": -5},`
  + `{"name": "leafing", "base_temperature": 5, "degree_days": 50, "max_days": 10,`
  + ` "killing_cold": 0, "killing_heat": 35, "min_light": 10,`
  + ` "min_day_length": 10, "max_day_length": 16}]}]`

test "crops are read with their optional limits" { expect parse_crops(salad_json) == [salad()] }

test "a limit that's left out rules nothing out" {
  stage = parse_crops(salad_json)[0].stages[0]
  expect stage.killing_heat is none and stage.min_light == 0
  expect stage.min_day_length == 0 and stage.max_day_length == 24
}

test "a limit that's misspelled, missing or impossible is refused" {
  (right, wrong) = each(
    ("max_day_length", "max_daylength"),
    (`"killing_cold": 0,`, ""),
    (`"killing_cold": 0,`, `"killing_cold": 0.005,`),
    (`"killing_cold": 0,`, `"killing_cold": 0, "killing_cold": -9,`),
    (`"degree_days": 50`, `"degree_days": 0`),
    (`"max_days": 10`, `"max_days": 0`),
    (`"max_day_length": 16`, `"max_day_length": 9`),
    (`"max_day_length": 16`, `"max_day_length": 25`),
    ("Salad", " "),
  )
  expect parse_crops(salad_json.replace(right, wrong)) fails json.Error { .. }
}

expect parse_crops(`[{"name": "Salad", "stages": []}]`) fails json.Error { .. }

test "stage names are compared exactly as they're written, and only within a crop" {
  name = each("Sprouting", "sprouting ", "sprouting\u{200b}")
  crop = salad_json.replace("leafing", name).trim_chars(ascii_set("[]"))
  expect parse_crops("[{crop}, {crop}]").map(read => read.stages[1].name) == [name, name]
  expect parse_crops(salad_json.replace("leafing", `sproutin\u0067`)) fails RepeatedStage {
    crop: "Salad",
    stage: "sprouting",
  }
}

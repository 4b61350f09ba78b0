// Reads a climate from CSV, and crops from JSON. README.md describes both formats.
import csv
import json
import time { Date }
import ./climate { Climate, Day }
import ./crops { Crop }
import ./units { Celsius, DailyLight, DayLength, Hours, Moles, Temperature }

const separators: List<csv.Separator> = [',', ';', '\t', '|']

pub data BadReading { line: Size, column: Text, expected: Text }

BadReading is Shown {
  fn text(self) -> Text { "line {@line}: {@column} must be {@expected}" }
}

// These are floats because loggers and spreadsheets write any number of decimal places. Limits have
// two, so rounding to the nearest hundredth can't turn a killing night into a safe one.
data Row { date: Date, low: F64, high: F64, light: F64, day_length: F64 }

Row is csv.Csv

pub fn parse_climate(text: Str) -> Climate {
  separator = find_separator(text)
  options = csv.RecordOptions { trim_cells: true, decimal_mark: find_decimal_mark(text, separator) }
  var reader = row_reader(text, separator), days = List<Day>()
  while reader.next() {
    // A spreadsheet saves a blank row as a line of commas.
    if reader.row.all(cell => cell.is_blank()) { continue }
    days.push(reader.decode<Row>(options).to_day(reader.line))
  }

  Climate.new(days)
}

fn row_reader(text: Str, separator: csv.Separator) -> csv.Reader {
  var reader = csv.named_reader(text, separator)
  reader.rename_columns(name => name.trim().lower_ascii())
  reader
}

// The separator is the one that sets our own columns apart, whatever is in the others.
fn find_separator(text: Str) -> csv.Separator {
  for separator in separators {
    reader = row_reader(text, separator) catch _ { continue }
    if csv.column_names<Row>().all(name => reader.names.has(name)) { return separator }
  }

  // The header is wrong, and reading it with the likeliest separator will say how.
  csv.guess_separator(text)
}

// A Nordic spreadsheet writes 4,5 for four and a half, and puts semicolons between its cells. Only
// our own columns count, since a note may have a comma for any reason.
fn find_decimal_mark(text: Str, separator: csv.Separator) -> csv.DecimalMark {
  if separator == ',' { return :point }
  columns = csv.column_names<Row>()
  var reader = row_reader(text, separator)
  while reader.next() {
    if columns.any(name => reader.get(name) is some(cell) and cell.has(',')) { return :comma }
  }

  :point
}

fn Row.to_day(self, line: Size) -> Day {
  Day {
    date: @date,
    low: to_temperature(@low)
      else fail BadReading { line, column: "low", expected: "-100 to 100 °C" },
    high: to_temperature(@high)
      else fail BadReading { line, column: "high", expected: "-100 to 100 °C" },
    light: to_light(@light)
      else fail BadReading { line, column: "light", expected: "0 to 500 mol/m²" },
    day_length: to_day_length(@day_length)
      else fail BadReading { line, column: "day_length", expected: "0 to 24 hours" },
  }
}

fn to_temperature(reading: F64) -> Temperature? {
  Temperature.of(try Celsius.from_float(reading, :half_even))
}

fn to_light(reading: F64) -> DailyLight? {
  DailyLight.of(try Moles.from_float(reading, :half_even))
}

fn to_day_length(reading: F64) -> DayLength? {
  DayLength.of(try Hours.from_float(reading, :half_even))
}

// An unknown field is refused, since a misspelled limit would otherwise go untested.
pub fn parse_crops(text: Str) -> List<Crop> { json.decode_strict<List<Crop>>(text) }

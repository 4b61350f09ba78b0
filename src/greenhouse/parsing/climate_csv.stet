// Reads a climate from CSV, by giving meaning to the cells that sheets.stet gets out of the file.
part of parsing

import csv
import time { Date }
import ../climate { Climate, Day }
import ../units { Celsius, DailyLight, DayLength, Hours, Moles, Temperature }
import ./sheets { Sheet }

// These are floats because loggers and spreadsheets write any number of decimal places. Limits have
// two, so rounding to the nearest hundredth can't turn a killing night into a safe one.
data Row { date: Date, low: F64, high: F64, light: F64, day_length: F64 }

Row is csv.Csv

const our_columns: List<Text> = csv.column_names<Row>()

pub data UnclearSeparator {}

UnclearSeparator is Shown {
  fn text(self) -> Text { "the columns can be read with more than one separator" }
}

pub data BadReading { line: Size, column: Text, expected: Text }

BadReading is Shown {
  fn text(self) -> Text { "line {@line}: {@column} must be {@expected}" }
}

// Only a file's first fault is named. The order is that of the steps: `Sheet.new`, then
// `find_decimal_mark`, then each row in turn, and last the days together, in `Climate.new`.
pub fn parse_climate(text: Str) -> Climate {
  separators = sheets.possible_separators(text, our_columns)
  if separators.size > 1 and try_separators(text, separators) is some(days) {
    return Climate.new(days)
  }

  // Either there's no choice, or none of them gives any days and this will say why.
  Climate.new(read_days(Sheet.new(text, separators[0], our_columns)))
}

// If another column's heading lists ours, several separators fit the header, and only the rows can
// tell. Returns the days from the one separator that gives any.
fn try_separators(text: Str, separators: [csv.Separator]) -> List<Day>? {
  var found: List<Day>? = none
  for separator in separators {
    days = read_days(Sheet.new(text, separator, our_columns)) catch _ { continue }
    if days.is_empty() { continue }
    if found is not none { fail UnclearSeparator {} }
    found = days
  }

  found
}

fn read_days(sheet: Sheet) -> List<Day> {
  options = csv.RecordOptions { trim_cells: true, decimal_mark: find_decimal_mark(sheet) }
  var reader = sheet.rows(), days = List<Day>()
  while reader.next() {
    // A spreadsheet saves a blank row as a line of commas.
    if reader.row.all(cell => cell.is_blank()) { continue }
    days.push(reader.decode<Row>(options).to_day(reader.line))
  }

  days
}

// A Nordic spreadsheet writes 4,5 for four and a half, and puts semicolons between its cells. Only
// our own columns count, since a note may have a comma for any reason. This reads as far as the
// first decimal comma, and fails at a broken row before it.
fn find_decimal_mark(sheet: Sheet) -> csv.DecimalMark {
  if sheet.separator == ',' { return :point }
  var reader = sheet.rows()
  while reader.next() {
    if our_columns.any(name => reader.get(name) is some(cell) and cell.has(',')) { return :comma }
  }

  :point
}

fn Row.to_day(self, line: Size) -> Day {
  Day {
    date: @date,
    low: to_temperature(@low)
      else fail BadReading { line, column: "low", expected: "-100 to 100 °C" },
    high: to_temperature(@high)
      else fail BadReading { line, column: "high", expected: "-100 to 100 °C" },
    light: to_light(@light)
      else fail BadReading { line, column: "light", expected: "0 to 500 mol/m²" },
    day_length: to_day_length(@day_length)
      else fail BadReading { line, column: "day_length", expected: "0 to 24 hours" },
  }
}

fn to_temperature(reading: F64) -> Temperature? {
  Temperature.of(try Celsius.from_float(reading, :half_even))
}

fn to_light(reading: F64) -> DailyLight? {
  DailyLight.of(try Moles.from_float(reading, :half_even))
}

fn to_day_length(reading: F64) -> DayLength? {
  DayLength.of(try Hours.from_float(reading, :half_even))
}

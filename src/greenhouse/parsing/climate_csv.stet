// Reads a climate from CSV.
part of parsing

import csv
import system { no_limit }
import time { Date }
import ../climate { Climate, Day }
import ../units { Celsius, DailyLight, DayLength, Hours, Moles, Temperature }

const separators: List<csv.Separator> = [',', ';', '\t', '|']

// A quote that doesn't begin its cell is ordinary text, as in 5" of snow.
const leniency = csv.Leniency { quotes: :allow_bare }

pub data BadReading { line: Size, column: Text, expected: Text }

BadReading is Shown {
  fn text(self) -> Text { "line {@line}: {@column} must be {@expected}" }
}

pub data RepeatedColumn { line: Size, column: Text }

RepeatedColumn is Shown {
  fn text(self) -> Text { "line {@line}: two columns are named {@column}" }
}

pub data UnclearSeparator {}

UnclearSeparator is Shown {
  fn text(self) -> Text { "the columns can be read with more than one separator" }
}

pub data HiddenRecord { line: Size }

HiddenRecord is Shown {
  fn text(self) -> Text {
    "line {@line}: a quoted cell holds a line break and a date, so it may hide a record"
      + " (is a quote there meant as a ditto mark?)"
  }
}

// These are floats because loggers and spreadsheets write any number of decimal places. Limits have
// two, so rounding to the nearest hundredth can't turn a killing night into a safe one.
data Row { date: Date, low: F64, high: F64, light: F64, day_length: F64 }

Row is csv.Csv

pub fn parse_climate(text: Str) -> Climate { Climate.new(read_days(text, find_separator(text))) }

fn read_days(text: Str, separator: csv.Separator) -> List<Day> {
  strict = to_strict_csv(text, separator)
  check_quoted_cells(strict, separator)
  sheet = with_unique_headings(strict, separator)
  decimal_mark = find_decimal_mark(sheet, separator)
  options = csv.RecordOptions { trim_cells: true, decimal_mark }
  var reader = row_reader(sheet, separator), days = List<Day>()
  while reader.next() {
    // A spreadsheet saves a blank row as a line of commas.
    if reader.row.all(cell => cell.is_blank()) { continue }
    days.push(reader.decode<Row>(options).to_day(reader.line))
  }

  days
}

// Quotes the cells that need it, and keeps the line numbers.
fn to_strict_csv(text: Str, separator: csv.Separator) -> Text {
  if text.has('"') { csv.repair(text, separator, leniency) } else { text }
}

// Two ditto marks read as one quoted cell, which takes in the records between them. This looks at
// the header too, and at rows of any length.
fn check_quoted_cells(text: Str, separator: csv.Separator) {
  if not text.has('"') { return }
  var reader = csv.reader(text, separator)
  loop {
    // A broken row keeps the cells before its fault, and a ditto mark there is the likelier cause.
    // Otherwise the fault is reported in its turn, when the days are read.
    has_row = reader.next() catch _ { false }
    if reader.row.any(may_hide_record) { fail HiddenRecord { line: reader.line } }
    if not has_row { return }
  }
}

// Only a quoted cell can hold a line break.
fn may_hide_record(cell: Str) -> Bool { (cell.has('\n') or cell.has('\r')) and has_date(cell) }

// The date needn't exist, since a record with a mistyped one mustn't be lost either.
fn has_date(cell: Str) -> Bool {
  shape = cell.bytes.map(byte => if byte.is_digit() { u8('0') } else { byte })
  shape.contains("0000-00-00")
}

// The reader refuses any name that's repeated, so this numbers the repeats among the ignored
// columns. It only adds to a heading, since taking a line break out would change the line numbers.
fn with_unique_headings(take text: Text, separator: csv.Separator) -> Text {
  var header = csv.reader(text, separator), seen = Set<Text>(), changes = List<csv.Change>()
  if not header.next() { return text }
  for at, heading in header.row {
    name = column_name(heading)
    if heading.is_empty() or seen.add(name) { continue }
    if csv.column_names<Row>().has(name) { fail RepeatedColumn { line: header.line, column: name } }
    var numbered = "{heading} {at + 1}"
    while not seen.add(column_name(numbered)) { numbered += " {at + 1}" }
    changes.push(:set(header.row_number, at, numbered))
  }

  if changes.is_empty() { return text }
  csv.with_changes(text, csv.Writer.for_programs(separator), changes) catch csv.MissingRow(_) {
    panic("the header was just read")
  }
}

fn column_name(heading: Str) -> Text { heading.trim().lower_ascii() }

fn row_reader(text: Str, separator: csv.Separator) -> csv.Reader {
  var reader = csv.named_reader(text, separator)
  reader.rename_columns(column_name)
  reader
}

// The separator is the one that sets our own columns apart, whatever is in the others.
fn find_separator(text: Str) -> csv.Separator {
  fitting = separators.filter(separator => has_our_columns(text, separator))
  if fitting.is_empty() { return likeliest_separator(text) }
  if fitting.size == 1 { return fitting[0] }

  // Another column's heading lists ours, so only the rows can tell.
  readable = fitting.filter(separator => is_readable(text, separator))
  if readable.size > 1 { fail UnclearSeparator {} }
  readable.first() else fitting[0]
}

// The header is wrong, and reading it with this will say how. A stray quote may be the cause.
fn likeliest_separator(text: Str) -> csv.Separator {
  unquoted = text.replace(`"`, "")
  separators.first_where(separator => has_our_columns(unquoted, separator))
    else csv.guess_separator(text)
}

fn has_our_columns(text: Str, separator: csv.Separator) -> Bool {
  // This goes by lines, so that only the header is repaired.
  var header = csv.line_reader_with(csv.Options { separator, leniency, max_row_bytes: no_limit })
  for line in text.split('\n') {
    match header.add_line(line.trim_suffix("\r")) {
      :need_input => {}
      :invalid(_) => return false
      :row => {
        names = header.row.map(column_name)
        return csv.column_names<Row>().all(name => names.has(name))
      }
    }
  }

  false
}

fn is_readable(text: Str, separator: csv.Separator) -> Bool {
  days = read_days(text, separator) catch _ { return false }
  not days.is_empty()
}

// A Nordic spreadsheet writes 4,5 for four and a half, and puts semicolons between its cells. Only
// our own columns count, since a note may have a comma for any reason.
fn find_decimal_mark(text: Str, separator: csv.Separator) -> csv.DecimalMark {
  if separator == ',' { return :point }
  columns = csv.column_names<Row>()
  var reader = row_reader(text, separator)
  while reader.next() {
    if columns.any(name => reader.get(name) is some(cell) and cell.has(',')) { return :comma }
  }

  :point
}

fn Row.to_day(self, line: Size) -> Day {
  Day {
    date: @date,
    low: to_temperature(@low)
      else fail BadReading { line, column: "low", expected: "-100 to 100 °C" },
    high: to_temperature(@high)
      else fail BadReading { line, column: "high", expected: "-100 to 100 °C" },
    light: to_light(@light)
      else fail BadReading { line, column: "light", expected: "0 to 500 mol/m²" },
    day_length: to_day_length(@day_length)
      else fail BadReading { line, column: "day_length", expected: "0 to 24 hours" },
  }
}

fn to_temperature(reading: F64) -> Temperature? {
  Temperature.of(try Celsius.from_float(reading, :half_even))
}

fn to_light(reading: F64) -> DailyLight? {
  DailyLight.of(try Moles.from_float(reading, :half_even))
}

fn to_day_length(reading: F64) -> DayLength? {
  DayLength.of(try Hours.from_float(reading, :half_even))
}

// Gets the cells out of a CSV file, as a logger or a spreadsheet wrote it. What they mean is left
// to the caller, which passes the names of the `columns` that it needs, in lower case.
import csv { Separator }
import system { no_limit }

const separators: List<Separator> = [',', ';', '\t', '|']

// A quote that doesn't begin its cell is ordinary text, as in 5" of snow.
const leniency = csv.Leniency { quotes: :allow_bare }

// A file in a form that csv's strict reader takes, with every row on the line that it came from.
pub type Sheet { pub readonly separator: Separator, text: Text }

// A file's first row, and the line on which it begins.
type Header { line: Size, headings: List<Text> }

pub data HiddenRecord { line: Size }

HiddenRecord is Shown {
  fn text(self) -> Text {
    "line {@line}: a quoted cell holds a line break and a date, so it may hide a record"
      + " (is a quote there meant as a ditto mark?)"
  }
}

pub data RepeatedColumn { line: Size, column: Text }

RepeatedColumn is Shown {
  fn text(self) -> Text { "line {@line}: two columns are named {@column}" }
}

pub fn Sheet.new(text: Str, separator: Separator, columns: [Text]) -> Sheet {
  // The repair comes first, since the other steps would stop at a bare quote.
  strict: Text = if text.has('"') { csv.repair(text, separator, leniency) } else { text }

  // A ditto mark can cause any of the later faults, so it's named before them.
  refuse_hidden_records(strict, separator)

  // If the header can't be read, `rows` says why.
  header = read_header(text, separator) else return Sheet { separator, text: strict }
  changes = number_repeats(header, columns)
  if changes.is_empty() { return Sheet { separator, text: strict } }

  // This reads the whole file, so it names a stray quote before the faults of any earlier rows.
  writer = csv.Writer.for_programs(separator)
  renamed = csv.with_changes(strict, writer, changes) catch csv.MissingRow(_) {
    panic("the header was just read")
  }

  Sheet { separator, text: renamed }
}

// Returns a reader for the rows below the header, which finds a cell by its column's name. It fails
// at a row that's broken, or that has more or fewer cells than the header.
pub fn Sheet.rows(self) -> csv.Reader {
  var reader = csv.named_reader(@text, @separator)
  reader.rename_columns(column_name)
  reader
}

// Returns each separator that sets the columns apart in the header. If none does, it returns a
// guess, since reading the file with that will say what's wrong.
pub fn possible_separators(text: Str, columns: [Text]) -> List<Separator> {
  fitting = separators.filter(separator => has_columns(text, separator, columns))
  if not fitting.is_empty() { return fitting }

  // A stray quote may be all that's wrong with the header.
  unquoted = text.replace(`"`, "")
  likeliest = separators.first_where(separator => has_columns(unquoted, separator, columns))
  [likeliest else csv.guess_separator(text)]
}

fn has_columns(text: Str, separator: Separator, columns: [Text]) -> Bool {
  // A header that's cut off between its CR and its LF still shows the separator.
  header = read_header(text.trim_suffix("\r"), separator) else return false
  names = header.headings.map(column_name)
  columns.all(column => names.has(column))
}

// Returns none if the header is missing or broken. It goes a line at a time, so that trying a
// separator doesn't cost a repair of the whole file.
fn read_header(text: Str, separator: Separator) -> Header? {
  var reader = csv.line_reader_with(csv.Options { separator, leniency, max_row_bytes: no_limit })
  var rest = text
  while not rest.is_empty() {
    line_end = rest.find('\n').map(at => at + 1) else rest.size
    match reader.add_line(rest[..line_end]) {
      :need_input => rest = rest[line_end..]
      :invalid(_) => return none
      :row => return Header { line: reader.line, headings: reader.row }
    }
  }

  none
}

fn column_name(heading: Str) -> Text { heading.trim().lower_ascii() }

// Two ditto marks read as one quoted cell, which takes in the records between them. This looks at
// the header too, and at rows of any length.
fn refuse_hidden_records(strict: Str, separator: Separator) {
  if not strict.has('"') { return }
  var reader = csv.reader(strict, separator)
  loop {
    // A broken row keeps the cells before its fault, and a ditto mark there is the likelier cause.
    // Otherwise the fault is left for a later step to name.
    has_row = reader.next() catch _ { false }
    if reader.row.any(may_hide_record) { fail HiddenRecord { line: reader.line } }
    if not has_row { return }
  }
}

// Only a quoted cell can hold a line break.
fn may_hide_record(cell: Str) -> Bool { (cell.has('\n') or cell.has('\r')) and has_date(cell) }

// The date needn't exist, since a record with a mistyped one mustn't be lost either.
fn has_date(cell: Str) -> Bool {
  shape = cell.bytes.map(byte => if byte.is_digit() { u8('0') } else { byte })
  shape.contains("0000-00-00")
}

// csv's reader refuses any name that's repeated, so this returns changes that number the repeats,
// and fails if one of them is among `columns`. A change only adds to a heading, since taking a line
// break out would change the line numbers.
fn number_repeats(header: Header, columns: [Text]) -> List<csv.Change> {
  var seen = Set<Text>(), changes = List<csv.Change>()
  for at, heading in header.headings {
    name = column_name(heading)
    if heading.is_empty() or seen.add(name) { continue }
    if columns.has(name) { fail RepeatedColumn { line: header.line, column: name } }
    var numbered = "{heading} {at + 1}"
    while not seen.add(column_name(numbered)) { numbered += " {at + 1}" }

    // Only blank lines come before the header, so its line is also its row's number.
    changes.push(:set(header.line, at, numbered))
  }

  changes
}

// Reads a CSV file's rows, and the names, numbers and times in its cells. A row that can't be
// understood is refused and never skipped, since it could be the correction that withdraws a call.
import csv
import time
import unicode
import ./names { matching_key, plain_spelling }

// Why a file is refused.
pub data Invalid { message: Text }

pub fn invalid_on(line: Size, problem: Str) -> Invalid {
  Invalid { message: "line {line}: {problem}" }
}

// A CSV file that's read a row at a time. `columns` finds a column by the key of its heading.
// `scout` reads each row first, and takes any number of cells, so it sees every line break.
pub type Sheet { reader: csv.Reader, scout: csv.Reader, pub readonly columns: Map<Text, Size> }

pub fn Sheet.new(text: Str) -> Sheet {
  var scout = csv.reader(text, ',')
  refuse_line_break(edit scout)
  reader = csv.named_reader(text, ',') catch e { fail Invalid { message: "{e}" } }

  var columns = Map<Text, Size>()
  for at, heading in reader.names {
    key = matching_key(heading)
    if key.is_empty() { fail Invalid { message: "column {at + 1} has no heading" } }
    if columns.has(key) {
      fail Invalid { message: "two columns are called \"{plain_spelling(heading)}\"" }
    }

    columns[key] = at
  }

  Sheet { reader, scout, columns }
}

pub fn Sheet.column(self, heading: Str) -> Size {
  @columns.get(heading) else fail Invalid { message: "there's no \"{heading}\" column" }
}

// Moves to the next row that has anything in it.
pub fn Sheet.next(edit self) -> Bool {
  loop {
    refuse_line_break(edit @scout)
    has_row = @reader.next() catch e { fail Invalid { message: "{e}" } }
    if not has_row { return false }
    if not @reader.row.all(cell => cell.is_blank()) { return true }
  }
}

// Reads a row, and fails unless it's on one line. Two stray quotes, such as ditto marks, turn the
// rows between them into one cell of valid CSV, which can't be told from a note with a line break.
fn refuse_line_break(edit scout: csv.Reader) {
  var problem: Text? = none
  _ = scout.next() catch e {
    match e.kind {
      :unclosed_quote => problem = "a quote isn't closed"
      :bare_cr => problem = "a CR isn't followed by an LF (a line has to end in LF or CRLF)"
      else => {}  // The sheet's own reader gives any other mistake.
    }
  }

  if scout.row.any(cell => cell.has('\n') or cell.has('\r')) {
    problem = "a cell has a line break inside it"
  }

  if problem is some(found) {
    fail invalid_on(scout.line, "{found}. Remove any stray quote, and keep each row on one line")
  }
}

// The line that the current row is on.
pub fn Sheet.line(self) -> Size { @reader.line }

pub fn Sheet.invalid(self, problem: Str) -> Invalid { invalid_on(@line(), problem) }

pub fn Sheet.heading(self, column: Size) -> Str { unicode.trim(@reader.names[column]) }
pub fn Sheet.cell(self, column: Size) -> Str { unicode.trim(@reader.row[column]) }

fn Sheet.expected(self, column: Size, wanted: Str) -> Invalid {
  @invalid("\"{@heading(column)}\" should be {wanted}, not \"{@cell(column)}\"")
}

pub fn Sheet.name(self, column: Size) -> Str {
  name = @cell(column)
  if name.is_empty() { fail @expected(column, "a name") }
  name
}

pub fn Sheet.number(self, column: Size) -> Size {
  cell = @cell(column)
  if cell.parse_digits(10) is some(digits) and Size.of(digits) is some(number) { return number }
  is_huge = not cell.is_empty() and cell.bytes.all(byte => byte.is_digit())
  fail @expected(column, if is_huge { "a smaller number" } else { "a whole number from 0 up" })
}

pub fn Sheet.moment(self, column: Size) -> Moment {
  parse_time(@cell(column)) else fail @expected(column, "a local time such as 2026-11-08 20:05")
}

fn parse_time(text: Str) -> Moment? {
  (date, clock) = text.cut(if text.has('T') { 'T' } else { ' ' })
  (try time.Date.parse(date)).at(try time.TimeOfDay.parse(try clock))
}

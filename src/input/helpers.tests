// What the tests of reading the files share.
import ../election { Election }
import ../samples { mill_and_quay }
import ./reports { parse_reports }
import ./stations { parse_stations }

pub fn parse(reports: Str) -> Election { parse_reports(reports, parse_stations(mill_and_quay)) }

// The message that the files are refused with, or else "no problem".
pub fn problem_in(stations: Str, reports: Str = "time,station,Ana,Bo") -> Text {
  _ = parse_reports(reports, parse_stations(stations)) catch e { return e.message }
  "no problem"
}

pub fn problem_in_report(row: Str) -> Text {
  problem_in(mill_and_quay, "time,station,Ana,Bo\n{row}")
}

// A row of `cells` with one more put in. `column` is taken around to the start if it's past the
// end.
pub fn row_with(extra: Str, column: u8, cells: Str) -> Text {
  var row = cells.split(',').list()
  row.insert(Int(column) % (row.size + 1), extra)
  row.join(",") + "\n"
}

pub const one_line_each = "Remove any stray quote, and keep each row on one line"

pub fn line_break_on(line: Int) -> Text {
  "line {line}: a cell has a line break inside it. {one_line_each}"
}

// The rules of the reports file. Of several mistakes, the message gives the first that's found, so
// the order of the checks here is part of what a user sees.
import ../election { Ballots, Election, Report, Station }
import ./misdated { Row, refuse_misdated }
import ./names { unspaced_key }
import ./sheet { Invalid, Sheet }
import ./stations { Register }

pub fn parse_reports(text: Str, take register: Register) -> Election {
  var sheet = Sheet(text)
  columns = find_columns(sheet)
  candidates: List<Text> = columns.candidates.map(column => copy sheet.heading(column))
  check_candidates(candidates)

  var rows = List<Row>()
  while sheet.next() {
    rows.push(Row { line: sheet.line(), report: read_report(sheet, columns, register) })
  }

  refuse_misdated(rows, register.stations)
  Election {
    candidates,
    regions: register.regions,
    stations: register.stations,
    reports: in_time_order(rows),
  }
}

// Where each kind of cell is in a row.
data Columns { time: Size, station: Size, spoiled: Size?, note: Size?, candidates: List<Size> }

// Every other column is a candidate, or is refused as a figure.
const known_headings: List<Text> = ["time", "station", "spoiled", "note"]

fn find_columns(sheet: Sheet) -> Columns {
  Columns {
    time: sheet.column("time"),
    station: sheet.column("station"),
    spoiled: sheet.columns.get("spoiled"),
    note: sheet.columns.get("note"),
    candidates: sheet.columns.filter_map((key, at) => if known_headings.has(key) {
      none
    } else {
      at
    }),
  }
}

fn check_candidates(headings: [Text]) {
  if headings.first_where(heading => is_figure(heading)) is some(heading) {
    fail Invalid {
      message: "column \"{heading}\" isn't a candidate. Ballots for nobody belong under "
        + "\"spoiled\", and other figures have to be left out",
    }
  }

  if headings.size < 2 {
    fail Invalid { message: "there have to be columns for at least two candidates" }
  }
}

const figure_words: List<Text> = [
  "total", "valid", "invalid", "blank", "spoilt", "spoiled", "rejected", "turnout", "registered",
]

// Whether a heading is for a figure, such as "Total votes", that would skew a call as a candidate.
fn is_figure(heading: Str) -> Bool {
  letters = unspaced_key(heading)
  figure_words.any(word => letters.strip_prefix(word) is some("" | "votes" | "ballots"))
}

// Reads the sheet's current row.
fn read_report(sheet: Sheet, columns: Columns, register: Register) -> Report {
  name = sheet.name(columns.station)
  station =
    register.find(name) else fail sheet.invalid("station \"{name}\" isn't in the list of stations")
  ballots = read_ballots(sheet, columns)
  time = sheet.moment(columns.time)
  refuse_unexplained_zeros(sheet, columns, ballots, register.stations[station])
  Report { time, station, ballots }
}

fn read_ballots(sheet: Sheet, columns: Columns) -> Ballots {
  var ballots = Ballots { votes: columns.candidates.map(column => sheet.number(column)) }
  if columns.spoiled is some(column) and not sheet.cell(column).is_empty() {
    ballots.spoiled = sheet.number(column)
  }

  ballots
}

// Zeros may mean "nothing yet", and then the station's voters could still overturn a call.
fn refuse_unexplained_zeros(sheet: Sheet, columns: Columns, ballots: Ballots, station: Station) {
  is_all_zeros = ballots.spoiled == 0 and ballots.votes.all(votes => votes == 0)
  if not is_all_zeros or station.registered == 0 { return }
  if columns.note is some(column) and unspaced_key(sheet.cell(column)) == "nobodyvoted" { return }

  fail sheet.invalid(
    "station \"{station.name}\" has no votes and none spoiled. Leave the row out if nothing is "
      + "counted yet, or else write \"nobody voted\" as its note"
  )
}

// The sort is stable, so of two reports with one time, the lower row is the later.
fn in_time_order(take rows: List<Row>) -> List<Report> {
  var reports = List<Report>()
  reports.reserve(rows.size)
  for row in take rows { reports.push(take row.report) }

  reports.sort_by(report => report.time)
  reports
}

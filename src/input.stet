// Reads the two CSV files.
import ./election { Ballots, Election, Report, Station }
import ./input/names { matching_key, unspaced_key }
import ./input/sheet { Invalid, Sheet }

// What the stations file holds. `positions` finds a station by the key of its name.
pub type Register { regions: List<Text>, stations: List<Station>, positions: Map<Text, Size> }

// Every other column of the reports file is a candidate, or is refused as a figure.
const report_columns: List<Text> = ["time", "station", "spoiled", "note"]

const figure_words: List<Text> = [
  "total", "valid", "invalid", "blank", "spoilt", "spoiled", "rejected", "turnout", "registered",
]

pub fn parse_stations(text: Str) -> Register {
  var sheet = Sheet(text)
  station_column = sheet.column("station")
  region_column = sheet.column("region")
  registered_column = sheet.column("registered")

  var register = Register { regions: [], stations: [], positions: Map() }
  var region_positions = Map<Text, Size>(), voters: Size = 0
  while sheet.next() {
    name = sheet.name(station_column)
    key = matching_key(name)
    if register.positions.has(key) { fail sheet.invalid("station \"{name}\" is listed twice") }

    region_name = sheet.name(region_column)
    region = region_positions.get_or_insert(matching_key(region_name), register.regions.size)
    if region == register.regions.size { register.regions.push(region_name) }

    registered = sheet.number(registered_column)
    voters = Size.of(voters + registered) else fail sheet.invalid("too many voters to add up")
    register.positions[key] = register.stations.size
    register.stations.push(Station { name, region, registered })
  }

  if voters == 0 { fail Invalid { message: "there are no registered voters" } }
  register
}

pub fn parse_reports(text: Str, take register: Register) -> Election {
  var sheet = Sheet(text)
  time_column = sheet.column("time")
  station_column = sheet.column("station")
  spoiled_column = sheet.columns.get("spoiled")
  note_column = sheet.columns.get("note")
  candidate_columns =
    sheet.columns.filter_map((key, at) => if report_columns.has(key) { none } else { at })
  candidates: List<Text> = candidate_columns.map(column => copy sheet.heading(column))
  if candidates.first_where(heading => is_figure(heading)) is some(heading) {
    fail Invalid {
      message: "column \"{heading}\" isn't a candidate. Ballots for nobody belong under "
        + "\"spoiled\", and other figures have to be left out",
    }
  }

  if candidates.size < 2 {
    fail Invalid { message: "there have to be columns for at least two candidates" }
  }

  var reports = List<Report>(), lines = List<Size>()
  while sheet.next() {
    name = sheet.name(station_column)
    station = register.positions.get(matching_key(name))
      else fail sheet.invalid("station \"{name}\" isn't in the list of stations")
    var ballots = Ballots { votes: candidate_columns.map(column => sheet.number(column)) }
    if spoiled_column is some(column) and not sheet.cell(column).is_empty() {
      ballots.spoiled = sheet.number(column)
    }

    moment = sheet.moment(time_column)
    listed = register.stations[station]
    if listed.registered > 0 and ballots.spoiled == 0 and ballots.votes.all(votes => votes == 0) {
      // Zeros may mean "nothing yet", and then the station's voters could still overturn a call.
      nobody_voted =
        note_column is some(column) and unspaced_key(sheet.cell(column)) == "nobodyvoted"
      if not nobody_voted {
        fail sheet.invalid(
          "station \"{listed.name}\" has no votes and none spoiled. Leave the row out if nothing "
            + "is counted yet, or else write \"nobody voted\" as its note"
        )
      }
    }

    reports.push(Report { time: moment, station, ballots })
    lines.push(sheet.line())
  }

  if find_misdated(reports) is some((row, above)) {
    name = register.stations[reports[row].station].name
    fail Invalid {
      message: "line {lines[row]}: station \"{name}\" has a time more than six hours before the one "
        + "on line {lines[above]}. Check the times, and if they're right, put the rows in time order",
    }
  }

  // The sort is stable, so of two reports with one time, the lower row is the later.
  reports.sort_by(report => report.time)
  Election { candidates, regions: register.regions, stations: register.stations, reports }
}

// Whether a heading is for a figure, such as "Total votes", that would skew a call as a candidate.
fn is_figure(heading: Str) -> Bool {
  letters = unspaced_key(heading)
  figure_words.any(word => letters.strip_prefix(word) is some("" | "votes" | "ballots"))
}

spec fn is_misdated(rows: [Report], row: Int, above: Int) -> Bool {
  0 <= above < row < rows.size
    and rows[above].station == rows[row].station
    and rows[above].time - rows[row].time > 6h
}

// A correction with the wrong date would lose to the report that it corrects. Given the rows in the
// file's order, this returns the positions of such a row and of one above that it would lose to.
fn find_misdated(rows: [Report]) -> (Size, Size)? {
  claim match result {
    some((row, above)) => is_misdated(rows, row, above)
    none => every row in 0..rows.size {
      every above in 0..row { not is_misdated(rows, row, above) }
    }
  }

  var latest_by_station = Map<Size, Size>()
  for row, report in rows {
    invariant every station, at in latest_by_station { at < row and rows[at].station == station }
    invariant every above in 0..row {
      latest_by_station.get(rows[above].station) is some(at) and rows[above].time <= rows[at].time
    }

    latest = latest_by_station.get(report.station) else row
    if rows[latest].time - report.time > 6h { return (row, latest) }
    if report.time >= rows[latest].time { latest_by_station[report.station] = row }
  }

  none
}

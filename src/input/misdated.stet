// A correction with the wrong date would lose to the report that it corrects. So a row is refused
// if it's dated more than six hours before one above it for the same station.
import ../election { Report, Station }
import ./sheet { invalid_on }

// A report, and the line of the file that it's on.
pub data Row { line: Size, report: Report }

// The rows have to be in the file's order.
pub fn refuse_misdated(rows: [Row], stations: [Station]) {
  (row, above) = find_misdated(rows) else return
  name = stations[rows[row].report.station].name
  fail invalid_on(
    rows[row].line,
    "station \"{name}\" has a time more than six hours before the one on line {rows[above].line}. "
      + "Check the times, and if they're right, put the rows in time order",
  )
}

spec fn is_misdated(rows: [Row], row: Int, above: Int) -> Bool {
  0 <= above < row < rows.size
    and rows[above].report.station == rows[row].report.station
    and rows[above].report.time - rows[row].report.time > 6h
}

// Returns the positions of a misdated row, and of one above that it would lose to.
fn find_misdated(rows: [Row]) -> (Size, Size)? {
  claim match result {
    some((row, above)) => is_misdated(rows, row, above)
    none => every row in 0..rows.size {
      every above in 0..row { not is_misdated(rows, row, above) }
    }
  }

  var latest_by_station = Map<Size, Size>()
  for row in 0..rows.size {
    invariant every station, at in latest_by_station {
      at < row and rows[at].report.station == station
    }

    invariant every above in 0..row {
      latest_by_station.get(rows[above].report.station) is some(at)
        and rows[above].report.time <= rows[at].report.time
    }

    report = rows[row].report
    latest = latest_by_station.get(report.station) else row
    if rows[latest].report.time - report.time > 6h { return (row, latest) }
    if report.time >= rows[latest].report.time { latest_by_station[report.station] = row }
  }

  none
}

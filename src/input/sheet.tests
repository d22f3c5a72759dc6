import server/scenarios
import ../election { Ballots, Report, Station }
import ../main { run_on }
import ../samples { mill_and_quay, mill_quay_and_farm }
import ./helpers { line_break_on, one_line_each, parse, problem_in, problem_in_report, row_with }
import ./reports { parse_reports }
import ./stations { parse_stations }

// Columns and cells

test "columns come in any order, and names match whatever their case" {
  register =
    parse_stations("\u{feff}Registered, Region ,phone,Station\r\n9,Été,,A\r\n,,,\r\n0, éTÉ,,B\r\n")
  expect register.regions == ["Été"]

  election = parse_reports(
    "Ana,Note,STATION,\"Bo, Jr\",Spoiled,Time\n1,hi, b ,2,3,1970-01-01T00:00:07",
    register,
  )
  expect election.candidates == ["Ana", "Bo, Jr"]
  expect election.stations[0] == Station { name: "A", region: 0, registered: 9 }
  expect election.reports == [
    Report {
      time: Moment.epoch() + 7s,
      station: 1,
      ballots: Ballots { votes: [1, 2], spoiled: 3 },
    },
  ]
}

test "files that a spreadsheet saved are read as they are" with scenarios {
  stations =
    "\u{feff}Registered,phone,Station,Region\r\n100,555 0101,Mill,North\r\n50,,Quay,South\r\n"
  reports = "\u{feff}Ana,\"Bo, Jr\",Cy,STATION,Time\r\n"
    + "45,30,20,Mill,2026-11-08T20:05:30\r\n"
    + ",,,,\r\n"
    + "25,10,10,Quay,2026-11-08T20:30:07.25\r\n"
  expect run_on(reports, stations).summary() == """
    20:30:07.250 A runoff is certain
    A runoff is certain, since 20:30:07.250
      Ana: 50.0%, all in
      Bo, Jr: 28.6%, all in
      Cy: 21.4%, all in
    """
}

test "votes have to be whole numbers" {
  votes = each("", "-1", "1.5", "ten")
  expect problem_in_report("2026-11-08 20:00,Mill,1,{votes}")
    == "line 2: \"Bo\" should be a whole number from 0 up, not \"{votes}\""
}

test "a time needs a real date, and no time zone" {
  written = each("20:00", "2026-02-30 20:00", "2026-11-08 24:00", "2026-11-08T20:00:00+01:00")
  expect problem_in_report("{written},Mill,1,2")
    == "line 2: \"time\" should be a local time such as 2026-11-08 20:05, not \"{written}\""
}

// Ditto marks and other stray quotes

// To CSV, the first ditto mark opens a quote and the second closes it.
test "ditto marks can't hide the correction that withdraws a call" with scenarios {
  reports = """
    time,station,Ana,Bo,note
    2026-11-08 20:05,Mill,90,5,bad line
    2026-11-08 20:10,Quay,1,5,"
    2026-11-08 20:30,Mill,9,5,"
    """
  expect run_on(reports, mill_quay_and_farm).refusal() == "reports: {line_break_on(3)}"
}

test "ditto marks can't hide a correction, even after a missing cell" with scenarios {
  reports = """
    time,station,note,Ana,Bo
    2026-11-08 20:05,Mill,,85,10
    2026-11-08 20:10,Farm,",5
    2026-11-08 20:30,Mill,misheard,18,80
    2026-11-08 20:40,Quay,",4,3
    """
  expect run_on(reports, mill_quay_and_farm).refusal() == "reports: {line_break_on(3)}"
}

test "ditto marks can't hide a station's voters" with scenarios {
  stations = """
    station,region,registered,note
    Mill,North,100,new
    Quay,South,50,"
    Farm,South,500,"
    """
  expect run_on("time,station,Ana,Bo\n2026-11-08 20:05,Mill,90,5", stations).refusal()
    == "stations: {line_break_on(3)}"
}

test "ditto marks can't hide a station, even after an address on two lines" with scenarios {
  stations = """
    station,address,region,registered
    Mill,Mill Lane,North,100
    Farm,"Old Barn
    Farm Road",",200
    Quay,Dock Street,",50
    """
  expect run_on("time,station,Ana,Bo\n2026-11-08 20:05,Mill,85,10\n", stations).refusal()
    == "stations: {line_break_on(3)}"
}

table Note       | typed: Str                                  | may_be_refused: Bool {
  plain          | "bad line"                                  | false
  with_commas    | `"said 4, 5, 6, 7, 8"`                      | false
  with_quotes    | `"heard ""85"", twice"`                     | false
  with_two_lines | "\"1 Mill Road, Old Town,\nNorth, by bus\"" | true
  ditto          | `"`                                         | true
  never_closed   | `"not sure`                                 | true
  never_opened   | `he said"`                                  | true
}

test "a station is never lost in a note" (heading: Note, notes: List<Note>, column: u8) {
  var file = row_with(heading.typed, column, "station,region,registered")
  for at, note in notes {
    file.add(row_with(note.typed, column, "Station {at},North,1"))
  }

  file.add(row_with("", column, "Last,North,1"))

  register = parse_stations(file) catch _ {
    expect heading.may_be_refused or notes.any(note => note.may_be_refused)
    return
  }

  expect register.stations.size == notes.size + 1
}

test "a report is never lost in a note" (notes: List<Note>, column: u8) {
  var file = row_with("note", column, "time,station,Ana,Bo")
  for at, note in notes {
    file.add(row_with(note.typed, column, "2026-11-08 20:00,Mill,{at},1"))
  }

  election = parse(file) catch _ {
    expect notes.any(note => note.may_be_refused)
    return
  }

  expect election.reports.map(report => Int(report.ballots.votes[0]))
    == List.filled_by(notes.size, at => at)
}

// Whether a file was refused, or else gave a station or a report for each line under its heading.
fn hides_no_row(listed: Str, phoned: Str) -> Bool {
  register = parse_stations(listed) catch _ { return true }
  if register.stations.size != listed.count("\n") - 1 { return false }
  election = parse_reports(phoned, register) catch _ { return true }
  election.reports.size == phoned.count("\n") - 1
}

test "no line is ever hidden in another, even if a row has too few cells or too many" {
  (first, last) = (each(Note.all).typed, each(Note.all).typed)
  column = each(u8(0), 1, 2, 3, 4)
  for extra in ["", ",5", ",{last}"] {
    for cut in ["", ",1"] {
      listed = row_with("note", column, "station,region,registered")
        + row_with(first, column, "Farm,South,1".trim_suffix(cut) + extra)
        + row_with("", column, "Mill,North,1")
        + row_with(last, column, "Quay,South,1")
      phoned = row_with("note", column, "time,station,Ana,Bo")
        + row_with(first, column, "2026-11-08 20:00,Mill,2,1".trim_suffix(cut) + extra)
        + row_with("", column, "2026-11-08 20:10,Mill,3,1")
        + row_with(last, column, "2026-11-08 20:20,Quay,4,1")
      expect hides_no_row(listed, phoned) and hides_no_row(mill_and_quay, phoned)
    }
  }
}

// Line breaks

test "an honest note on two lines is refused too" with scenarios {
  reports = "time,station,Ana,Bo,note\n2026-11-08 20:05,Mill,85,10,\"bad line,\nphone again\"\n"
  expect run_on(reports).refusal() == "reports: {line_break_on(2)}"
}

// Puts the rows on lines 2, 4 and 6. A `column` past the end of the row adds a cell to it.
fn with_cell(typed: Str, row: Size, column: Size, take rows: List<Text>) -> Text {
  var cells = rows[row].split(',').list()
  if column < cells.size { cells[column] = typed } else { cells.push(typed) }
  changed = cells.join(",")
  rows[row] = changed
  "\r\n" + rows.join("\r\n\n") + "\n"
}

test "a line break in any cell or heading is refused, with the line where its row starts" {
  line_break = each("\n", "\r", "\r\n")
  (row, column) = (each(Size(0), 1, 2), each(Size(0), 1, 2, 3, 4, 5))
  refusal = line_break_on(2 * row + 2)
  for form in [`"a|b"`, `"|1"`, `"1|"`, `"|"`, `"a|b"c`, `"a|b","a|b"`, `"a|b",c"`] {
    typed = form.replace("|", line_break)
    listed = with_cell(typed, row, column, ["station,region,registered,note", "Mill,A,1,", ",,,"])
    expect problem_in(listed) == refusal

    report = "2026-11-08 20:00,Mill,1,2,"
    phoned = with_cell(typed, row, column, ["time,station,Ana,Bo,note", report, ",,,,"])
    expect problem_in(mill_and_quay, phoned) == refusal
  }
}

test "a quote that's never closed, or a CR outside quotes, gets the same advice" {
  problem =
    problem_in_report("2026-11-08 20:00,Mill,1,{each(`"`, "2\r3")}\n2026-11-08 20:10,Mill,1,2")
  expect problem.starts_with("line 2: ") and problem.ends_with(one_line_each)
}

import server/scenarios
import ../main { run_on }
import ../samples { mill_and_quay, mill_quay_and_farm }
import ./helpers { parse, problem_in, problem_in_report, row_with }
import ./stations { parse_stations }

test "reports are ordered by time, past midnight too, and then by row" {
  election = parse("""
    time,station,Ana,Bo,spoiled
    2026-11-09 00:10,Mill,3,0,
    2026-11-08 23:50,Mill,2,0,
    2026-11-08 23:50,Mill,1,0,
    """)
  expect election.reports.map(report => report.ballots.votes[0]) == [2, 1, 3]
}

// Mistakes

test "a mistake in the reports' headings is refused" {
  expect problem_in(mill_and_quay, "time,station,Ana,spoiled")
    == "there have to be columns for at least two candidates"
  expect problem_in(mill_and_quay, "time,station,Ana,ANA") == `two columns are called "ana"`
  expect problem_in(mill_and_quay, "time,station,Ana,Bo,") == "column 5 has no heading"
}

test "a report from an unknown station, or with a cell missing, is refused" {
  expect problem_in_report("2026-11-08 20:00,Mil,1,2")
    == `line 2: station "Mil" isn't in the list of stations`
  expect problem_in_report("2026-11-08 20:00,Mill,1").contains("line 2")
}

test "an empty cell for a candidate isn't a zero" with scenarios {
  expect run_on("time,station,Ana,Bo\n2026-11-08 20:05,Mill,85,\n").refusal()
    == `reports: line 2: "Bo" should be a whole number from 0 up, not ""`
}

// Each case mends the mistake that the one above it was refused for.
test "of several mistakes in the headings or in one row, the same one is always given" {
  (headings, row, problem) = each(
    ("total", "", `there's no "time" column`),
    ("total,time", "", `there's no "station" column`),
    ("total,time,station", "", `column "total" isn't a candidate`),
    ("time,station", "late,Key", "at least two candidates"),
    ("time,spoiled,Ana,Bo,station", "late,z,x,y,Key", `station "Key" isn't in the list`),
    ("time,spoiled,Ana,Bo,station", "late,z,x,y,Mill", `"Ana" should be a whole number`),
    ("time,spoiled,Ana,Bo,station", "late,z,0,y,Mill", `"Bo" should be a whole number`),
    ("time,spoiled,Ana,Bo,station", "late,z,0,0,Mill", `"spoiled" should be a whole number`),
    ("time,spoiled,Ana,Bo,station", "late,0,0,0,Mill", `"time" should be a local time`),
    ("time,spoiled,Ana,Bo,station", "2026-11-08 20:00,0,0,0,Mill", "no votes and none spoiled"),
  )
  expect problem_in(mill_and_quay, "{headings}\n{row}").contains(problem)
}

// Columns of figures

test "a column of totals or spoilt ballots is refused, and not a candidate" with scenarios {
  (heading, mill, quay) =
    each(("total", "40,5,45", "20,3,23"), ("Spoilt  Ballots", "45,40,8", "22,20,4"))
  ran = run_on("""
    time,station,Ana,Bo,{heading}
    2026-11-08 20:05,Mill,{mill}
    2026-11-08 20:30,Quay,{quay}
    """)
  expect ran.refusal()
    == "reports: column \"{heading}\" isn't a candidate. Ballots for nobody "
      + "belong under \"spoiled\", and other figures have to be left out"
}

test "Anna Blank is a candidate" with scenarios {
  ran = run_on("""
    time,station,Anna Blank,Bo,spoiled
    2026-11-08 20:05,Mill,45,40,8
    2026-11-08 20:30,Quay,22,20,4
    """)
  expect ran.summary().contains("Anna Blank is certain to win, since 20:30")
}

const figures: List<Text> = [
  "total", "valid", "invalid", "blank", "spoilt", "rejected", "turnout", "registered",
]

test "no heading of a figure is a candidate, however it's typed" {
  listed = figures + (figures + ["spoiled"]).flat_map(word => ["{word} votes", "{word} ballots"])
  gap = each(" ", "   ", "", "\t", "\u{2028}", "\u{a0}")
  column = each(u8(0), 3, 4)
  for heading in listed {
    spaced = heading.replace(" ", gap)
    for typed in [spaced, spaced.upper_ascii(), spaced[..1].upper_ascii() + spaced[1..]] {
      expect problem_in(mill_and_quay, row_with("\" {typed} \"", column, "time,station,Ana,Bo"))
        == "column \"{typed}\" isn't a candidate. Ballots for nobody belong under \"spoiled\", "
          + "and other figures have to be left out"
    }
  }
}

test "any other heading is a candidate, even if it has one of those words" {
  word = each(figures + ["spoiled"])
  name = each("Anna {word}", "{word} Jr", "{word}s", "votes {word}", "{word} votes ballots")
  expect parse("time,station,{name},Votes,Ballots").candidates == [name, "Votes", "Ballots"]
}

// Rows of zeros

test "a row of zeros for nothing yet is refused, even if a report replaces it" with scenarios {
  reports = each(
    """
      time,station,Ana,Bo
      2026-11-08 20:05,Mill,55,45
      2026-11-08 20:05,Quay,0,0
      """,
    """
      time,station,Ana,Bo,spoiled,note
      2026-11-08 20:05,Mill,55,45,0,
      2026-11-08 20:10,Quay,0,0,,nothing yet
      2026-11-08 20:30,Quay,10,35,1,
      """,
  )
  expect run_on(reports).refusal()
    == "reports: line 3: station \"Quay\" has no votes and none spoiled. Leave "
      + "the row out if nothing is counted yet, or else write \"nobody voted\" as its note"
}

test "zeros count if nobody voted, nobody could, or some ballots were spoiled" with scenarios {
  reports = """
    time,station,Ana,Bo,spoiled,note
    2026-11-08 20:05,Mill,55,45,0,
    2026-11-08 20:10,Post,0,0,,
    2026-11-08 20:20,Quay,0,0,,Nobody  Voted
    2026-11-08 20:30,Farm,0,0,2,
    """
  expect run_on(reports, "{mill_quay_and_farm}Post,South,0\n").summary() == """
    20:30 Ana is certain to win
    Ana is certain to win, since 20:30
      Ana: 55.0%, all in
      Bo: 45.0%, all in
    """
}

table Remark  | typed: Str                   | says_nobody_voted: Bool {
  empty       | ""                           | false
  not_yet     | "nothing yet"                | false
  one_word    | "nobody"                     | false
  more_after  | "nobody voted yet"           | false
  more_before | "not sure nobody voted"      | false
  doubtful    | "nobody voted?"              | false
  exact       | "nobody voted"               | true
  capitals    | "NOBODY Voted"               | true
  spaced      | "\" nobody \t\u{a0}voted \"" | true
  unspaced    | "NobodyVoted"                | true
}

// Post has no voters.
data Entered { is_post: Bool, is_earlier: Bool, nonzero_column: Column?, remark: Remark }
type Column = Int where 0 <= it <= 2

test "zeros stand for a station's voters only if nobody voted" (rows: List<Entered>, zero: u8) {
  listed = "station,region,registered\nMill,North,1\nPost,North,0\n"
  var file = "time,station, NOTE,Ana,Bo,spoiled\n"
  for at, row in rows {
    var cells: List<Str> = ["0", "00", if zero % 2 == 0 { "0" } else { "" }]
    if row.nonzero_column is some(column) { cells[column] = "1" }
    clock = if row.is_earlier { "20:00" } else { "20:10" }
    station = if row.is_post { "Post" } else { "MILL" }
    file.add("2026-11-08 {clock},{station},{row.remark.typed},{cells.join(",")}\n")

    if row.is_post or row.nonzero_column is not none or row.remark.says_nobody_voted {
      expect parse_reports(file, parse_stations(listed)).reports.size == at + 1
    } else {
      below =
        each("", "2026-11-08 20:20,Mill,,1,0,0\n", "2026-11-08 20:20,Mill,nobody voted,0,0,0\n")
      expect problem_in(listed, file + below)
        .starts_with("line {at + 2}: station \"Mill\" has no votes and none spoiled.")
      return
    }
  }
}

test "only the note `nobody voted` lets a row of zeros count" {
  remark = each(Remark.all)
  problem =
    problem_in(mill_and_quay, "time,station,Ana,Bo,note\n2026-11-08 20:00,Mill,0,0,{remark.typed}")
  expect (problem == "no problem") == remark.says_nobody_voted
}

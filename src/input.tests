import time
import ./input/helpers { parse, problem_in, problem_in_report, row_with }
import ./samples { mill_and_quay }

test "reports are ordered by time, past midnight too, and then by row" {
  election = parse("""
    time,station,Ana,Bo,spoiled
    2026-11-09 00:10,Mill,3,0,
    2026-11-08 23:50,Mill,2,0,
    2026-11-08 23:50,Mill,1,0,
    """)
  expect election.reports.map(report => report.ballots.votes[0]) == [2, 1, 3]
}

test "a mistake in the stations is refused" {
  expect problem_in("") == `there's no "station" column`
  expect problem_in("station,region,registered") == "there are no registered voters"
  expect problem_in("{mill_and_quay}MILL,East,5") == `line 4: station "MILL" is listed twice`
  expect problem_in("{mill_and_quay}Farm,,5") == `line 4: "region" should be a name, not ""`
  expect problem_in("{mill_and_quay}Farm,East,{1 << 56}") == "line 4: too many voters to add up"
  expect problem_in("{mill_and_quay}Farm,East,99999999999999999999")
    == `line 4: "registered" should be a smaller number, not "99999999999999999999"`
}

test "a mistake in the reports' headings is refused" {
  expect problem_in(mill_and_quay, "time,station,Ana,spoiled")
    == "there have to be columns for at least two candidates"
  expect problem_in(mill_and_quay, "time,station,Ana,ANA") == `two columns are called "ana"`
  expect problem_in(mill_and_quay, "time,station,Ana,Bo,") == "column 5 has no heading"
}

test "a report from an unknown station, or with a cell missing, is refused" {
  expect problem_in_report("2026-11-08 20:00,Mil,1,2")
    == `line 2: station "Mil" isn't in the list of stations`
  expect problem_in_report("2026-11-08 20:00,Mill,1").contains("line 2")
}

// Each case mends the mistake that the one above it was refused for.
test "of several mistakes in the headings or in one row, the same one is always given" {
  (headings, row, problem) = each(
    ("total", "", `there's no "time" column`),
    ("total,time", "", `there's no "station" column`),
    ("total,time,station", "", `column "total" isn't a candidate`),
    ("time,station", "late,Key", "at least two candidates"),
    ("time,spoiled,Ana,Bo,station", "late,z,x,y,Key", `station "Key" isn't in the list`),
    ("time,spoiled,Ana,Bo,station", "late,z,x,y,Mill", `"Ana" should be a whole number`),
    ("time,spoiled,Ana,Bo,station", "late,z,0,y,Mill", `"Bo" should be a whole number`),
    ("time,spoiled,Ana,Bo,station", "late,z,0,0,Mill", `"spoiled" should be a whole number`),
    ("time,spoiled,Ana,Bo,station", "late,0,0,0,Mill", `"time" should be a local time`),
    ("time,spoiled,Ana,Bo,station", "2026-11-08 20:00,0,0,0,Mill", "no votes and none spoiled"),
  )
  expect problem_in(mill_and_quay, "{headings}\n{row}").contains(problem)
}

// The times are three hours apart, give or take a millisecond, so that many land on the limit.
type Watch = Int where 0 <= it <= 8
data Call { is_quay: Bool, watch: Watch, is_just_after: Bool, has_gap_below: Bool }

fn Call.station(self) -> Str {
  if @is_quay { "Quay" } else { "Mill" }
}

fn Call.ms(self) -> Int {
  @watch * 3 * 3_600_000 + if @is_just_after { 1 } else { 0 }
}

fn Call.row(self, votes: Int) -> Text {
  written = time.format(Moment.from_ms(@ms())).trim_suffix("Z")
  gap = if @has_gap_below { "\n" } else { "" }
  "{written},{@station()},{votes},1,bad line\n{gap}"
}

test "a row never loses to one above it that's dated over six hours later" (calls: List<Call>) {
  var file = "time,station,Ana,Bo,note\n"
  var lines = List<Int>()
  for at, call in calls {
    lines.push(file.count("\n") + 1)
    file.add(call.row(at))

    // A refusal may name any row above that this one would lose to.
    var refusals = List<Text>()
    for above, other in calls[..at] {
      if other.is_quay == call.is_quay and other.ms() - call.ms() > 6 * 3_600_000 {
        refusals.push(
          "line {lines[at]}: station \"{call.station()}\" has a time more than six hours before "
            + "the one on line {lines[above]}. "
            + "Check the times, and if they're right, put the rows in time order"
        )
      }
    }

    if refusals.is_empty() {
      expect parse(file).reports.size == at + 1
    } else {
      rows_below = calls[at + 1..].map(below => below.row(0)).join("")
      expect refusals.has(problem_in(mill_and_quay, file + rows_below))
      return
    }
  }
}

const figures: List<Text> = [
  "total", "valid", "invalid", "blank", "spoilt", "rejected", "turnout", "registered",
]

test "no heading of a figure is a candidate, however it's typed" {
  listed = figures + (figures + ["spoiled"]).flat_map(word => ["{word} votes", "{word} ballots"])
  gap = each(" ", "   ", "", "\t", "\u{2028}", "\u{a0}")
  column = each(u8(0), 3, 4)
  for heading in listed {
    spaced = heading.replace(" ", gap)
    for typed in [spaced, spaced.upper_ascii(), spaced[..1].upper_ascii() + spaced[1..]] {
      expect problem_in(mill_and_quay, row_with("\" {typed} \"", column, "time,station,Ana,Bo"))
        == "column \"{typed}\" isn't a candidate. Ballots for nobody belong under \"spoiled\", "
          + "and other figures have to be left out"
    }
  }
}

test "any other heading is a candidate, even if it has one of those words" {
  word = each(figures + ["spoiled"])
  name = each("Anna {word}", "{word} Jr", "{word}s", "votes {word}", "{word} votes ballots")
  expect parse("time,station,{name},Votes,Ballots").candidates == [name, "Votes", "Ballots"]
}

test "the stations file may have a column for any figure" {
  expect problem_in("station,region,registered,Total,valid votes\nMill,North,100,45,40")
    == "no problem"
}

table Remark  | typed: Str                   | says_nobody_voted: Bool {
  empty       | ""                           | false
  not_yet     | "nothing yet"                | false
  one_word    | "nobody"                     | false
  more_after  | "nobody voted yet"           | false
  more_before | "not sure nobody voted"      | false
  doubtful    | "nobody voted?"              | false
  exact       | "nobody voted"               | true
  capitals    | "NOBODY Voted"               | true
  spaced      | "\" nobody \t\u{a0}voted \"" | true
  unspaced    | "NobodyVoted"                | true
}

// Post has no voters.
data Entered { is_post: Bool, is_earlier: Bool, nonzero_column: Column?, remark: Remark }
type Column = Int where 0 <= it <= 2

test "zeros stand for a station's voters only if nobody voted" (rows: List<Entered>, zero: u8) {
  listed = "station,region,registered\nMill,North,1\nPost,North,0\n"
  var file = "time,station, NOTE,Ana,Bo,spoiled\n"
  for at, row in rows {
    var cells: List<Str> = ["0", "00", if zero % 2 == 0 { "0" } else { "" }]
    if row.nonzero_column is some(column) { cells[column] = "1" }
    clock = if row.is_earlier { "20:00" } else { "20:10" }
    station = if row.is_post { "Post" } else { "MILL" }
    file.add("2026-11-08 {clock},{station},{row.remark.typed},{cells.join(",")}\n")

    if row.is_post or row.nonzero_column is not none or row.remark.says_nobody_voted {
      expect parse_reports(file, parse_stations(listed)).reports.size == at + 1
    } else {
      below =
        each("", "2026-11-08 20:20,Mill,,1,0,0\n", "2026-11-08 20:20,Mill,nobody voted,0,0,0\n")
      expect problem_in(listed, file + below)
        .starts_with("line {at + 2}: station \"Mill\" has no votes and none spoiled.")
      return
    }
  }
}

test "only the note `nobody voted` lets a row of zeros count" {
  remark = each(Remark.all)
  problem =
    problem_in(mill_and_quay, "time,station,Ana,Bo,note\n2026-11-08 20:00,Mill,0,0,{remark.typed}")
  expect (problem == "no problem") == remark.says_nobody_voted
}

import time
import server/scenarios
import ../main { run_on }
import ../samples { mill_and_quay }
import ./helpers { parse, problem_in }

test "a misdated correction is refused, and not ignored" with scenarios {
  (reported, corrected) = each(("23:50", "00:10"), ("20:05", "08:30"))
  ran = run_on("""
    time,station,Ana,Bo
    2026-11-08 {reported},Mill,85,10
    2026-11-08 {corrected},Mill,58,10
    """)
  expect ran.refusal()
    == "reports: line 3: station \"Mill\" has a time more than six hours before "
      + "the one on line 2. Check the times, and if they're right, put the rows in time order"
}

test "a time is checked against every row above it for its station" with scenarios {
  ran = run_on("""
    time,station,Ana,Bo
    2026-11-08 23:00,Mill,85,10
    2026-11-08 19:00,Mill,84,10
    2026-11-08 21:00,Quay,10,30
    2026-11-08 16:59,mill,58,10
    """)
  expect ran.refusal().contains("line 5: station \"Mill\"") and ran.refusal().contains("on line 2.")
}

test "a station's rows may be six hours out of order, and different stations' more" with scenarios {
  (top_row, told) = each(
    ("2026-11-09 02:05,Mill,58,10", "02:05 Call withdrawn by a correction"),
    ("2026-11-09 09:00,Quay,10,30", "Ana: 70.4%, all in"),
  )
  ran = run_on("time,station,Ana,Bo\n{top_row}\n2026-11-08 20:05,Mill,85,10\n")
  expect ran.summary().contains(told)
}

test "a repeat can be misdated, or show that another row is" with scenarios {
  (rows, line) = each(
    ("2026-11-08 00:10,Mill,85,10", 3),
    ("2026-11-09 09:00,Mill,85,10\n2026-11-08 23:55,Mill,58,10", 4),
  )
  ran = run_on("time,station,Ana,Bo\n2026-11-08 23:50,Mill,85,10\n{rows}")
  expect ran.refusal()
    == "reports: line {line}: station \"Mill\" has a time more than "
      + "six hours before the one on line {line - 1}. Check the times, and if they're right, put "
      + "the rows in time order"
}

test "any other mistake is given before a misdated row, even one below it" with scenarios {
  reports = """
    time,station,Ana,Bo
    2026-11-08 23:50,Mill,85,10
    2026-11-08 00:10,Mill,58,10
    2026-11-08 23:55,Key,10,30
    """
  expect run_on(reports).refusal() == `reports: line 4: station "Key" isn't in the list of stations`
}

// The times are three hours apart, give or take a millisecond, so that many land on the limit.
type Watch = Int where 0 <= it <= 8
data TimedRow { is_quay: Bool, watch: Watch, is_just_after: Bool, has_gap_below: Bool }

fn TimedRow.station(self) -> Str {
  if @is_quay { "Quay" } else { "Mill" }
}

fn TimedRow.ms(self) -> Int {
  @watch * 3 * 3_600_000 + if @is_just_after { 1 } else { 0 }
}

fn TimedRow.typed(self, votes: Int) -> Text {
  written = time.format(Moment.from_ms(@ms())).trim_suffix("Z")
  gap = if @has_gap_below { "\n" } else { "" }
  "{written},{@station()},{votes},1,bad line\n{gap}"
}

test "a row never loses to one above it that's dated over six hours later" (rows: List<TimedRow>) {
  var file = "time,station,Ana,Bo,note\n"
  var lines = List<Int>()
  for at, row in rows {
    lines.push(file.count("\n") + 1)
    file.add(row.typed(at))

    // A refusal may name any row above that this one would lose to.
    var refusals = List<Text>()
    for above, other in rows[..at] {
      if other.is_quay == row.is_quay and other.ms() - row.ms() > 6 * 3_600_000 {
        refusals.push(
          "line {lines[at]}: station \"{row.station()}\" has a time more than six hours before "
            + "the one on line {lines[above]}. "
            + "Check the times, and if they're right, put the rows in time order"
        )
      }
    }

    if refusals.is_empty() {
      expect parse(file).reports.size == at + 1
    } else {
      rows_below = rows[at + 1..].map(below => below.typed(0)).join("")
      expect refusals.has(problem_in(mill_and_quay, file + rows_below))
      return
    }
  }
}

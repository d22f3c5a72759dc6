import server/scenarios
import ./chart { chart }
import ./main { run_on }
import ./model { Call, Night, Row }
import ./picture { Picture, picture_of, precision }
import ./race { Race }
import ./samples { at_minute, election_with, mill_and_quay, report }
import ./timeline { replay }

// One station keeps correcting itself, which makes and withdraws a call over and over.
fn flip_flops(minutes: [u8]) -> Election {
  times = minutes.sorted()
  election_with([100, 50], List.filled_by(times.size, at => report(times[at], 0, [
    if at % 2 == 0 { 90 } else { 9 },
    5,
    5,
  ])))
}

test "flags stay on the page and never overlap" (minutes: List<u8>) {
  election = flip_flops(minutes)
  timeline = replay(election)
  flags = place_flags(election, timeline.changes(), Axis(timeline.steps))
  for at, flag in flags {
    expect flag.left >= 0.0 and flag.left + flag.width <= svg.page_width
    expect flags[..at].all(
      earlier => earlier.row != flag.row or earlier.left + earlier.width < flag.left
    )
  }
}

test "every change has a line at its time, and only that of a call that still holds is solid" {
  size = each(1, 2, 20, 21)
  election = flip_flops(List.filled_by(size, minute => u8(minute)))
  timeline = replay(election)
  (changes, axis) = (timeline.changes(), Axis(timeline.steps))
  picture = draw(election, changes, place_flags(election, changes, axis), axis, 300.0, 400.0).xml()
  for minute in 0..size {
    expect picture.contains(" {svg.px(axis.x(at_minute(minute)))},400.0\"")
  }

  expect picture.count(`stroke-dasharray="none"`) == size % 2
}

test "the flags go to the last eight changes" {
  election = flip_flops(List.filled_by(10, minute => u8(minute)))
  timeline = replay(election)
  flags = place_flags(election, timeline.changes(), Axis(timeline.steps))
  expect flags.map(flag => flag.text.first_bytes(5)).join(" ")
    == "00:02 00:03 00:04 00:05 00:06 00:07 00:08 00:09"
}

// A win has the color of the winner's name.
fn ink_for(call: Call, night: Night, picture: Picture) -> Text {
  match call {
    :win(winner) => picture.label(night.candidates[winner]).get("fill")
    :runoff => svg.ink
    :open => svg.muted
  }
}

test "the bar is filled just while a result is certain, and pale if that didn't last" (seed: u64) {
  night = Night(seed)
  picture = picture_of(night, each(none, 2))
  changes = night.changes()
  for probe in picture.probes(night) {
    paint = picture.paint_at(picture.label("Result certain"), probe.x)
    call = night.at(probe.minute).call()
    if call == :open {
      expect paint.get("fill") == svg.wash
    } else {
      expect paint.get("fill") == ink_for(call, night, picture)
      expect paint.is_pale == changes.any(change => change.minute > probe.minute)
    }
  }
}

fn told(night: Night, change: model.Change) -> Text {
  "{model.clock(change.minute)} · {night.change_news(change)}"
}

test "each change has a line through every panel at its minute, and a flag on it" (seed: u64) {
  night = Night(seed)
  picture = picture_of(night, each(none, 2))
  changes = night.changes()
  frames = picture.frames()
  lines = picture.shapes.filter(shape => shape.tag == "polyline" and shape.tooltip != "")
  expect lines.map(line => line.tooltip) == changes.map(change => told(night, change))
  expect picture.texts().count(label => label.text.get(2) == ':' and label.text.contains(" · "))
    == changes.size

  for at, change in changes {
    stands = at == changes.size - 1 and change.after != :open
    [top, bottom] = lines[at].corners() else panic("a line has two ends")
    expect picture.x_of(change.minute) == top.x and bottom.x == top.x
    expect frames.all(frame => top.y < frame.top and frame.bottom < bottom.y)
    expect lines[at].get("stroke") == ink_for(change.after, night, picture)
    expect (lines[at].get("stroke-dasharray") == "none") == stands

    warning = if stands or change.after == :open { "" } else { " (later withdrawn)" }
    flag = picture.label(told(night, change) + warning)
    cloth = picture.paint_at(flag, flag.x())
    expect cloth.y() == top.y and picture.paint_at(flag, top.x - precision) == cloth
    expect cloth.get("fill")
      == if stands { ink_for(change.after, night, picture) } else { svg.wash }
  }
}

// A lane is left out if it would be empty.
fn expect_lane(picture: Picture, name: Str, symbol: Str, rows: [Row]) {
  marks = picture.labels(symbol)
  in_order = rows.sorted_by(row => row.minute)
  expect marks.map(mark => picture.hover(mark)) == in_order.map(row => {
    together = in_order.filter(other => other.minute == row.minute)
    together.map(other => "{model.clock(other.minute)} · Station {other.station}").join("\n")
  })

  for at, mark in marks { expect picture.x_of(in_order[at].minute) == mark.x() }

  if rows.is_empty() {
    expect picture.labels(name).is_empty()
  } else {
    expect picture.beside(picture.label(name), "text").map(shape => shape.text).join("")
      == symbol.repeat(rows.size) + rows.size.with_noun("report")
  }
}

test "each correction and each impossible report is marked at its minute" (seed: u64) {
  picture = picture_of(Night(seed), each(none, 2))
  night = Night(seed).without_ignored_rows()
  var corrections = List<Row>()
  for at, row in night.rows {
    is_second =
      night.rows[..at].any(above => above.station == row.station and above.minute == row.minute)
    if is_second or night.latest(row.station, row.minute - 1) is not none { corrections.push(row) }
  }

  expect_lane(picture, "Corrections", "◆", corrections)
  impossible = night.rows.filter(row => night.is_impossible(row))
  expect_lane(picture, "More votes than voters", "×", impossible)
}

test "of two corrections in one minute, hovering names both" with scenarios {
  reports = """
    time,station,Ana,Bo,note
    2026-11-08 20:05,Mill,85,10,
    2026-11-08 20:10,Quay,5,5,
    2026-11-08 20:30,Mill,58,10,"heard ""85"", twice"
    2026-11-08 20:30,Quay,5,6,
    """
  ran = run_on(reports, "{mill_and_quay}Farm,South,60\n")
  expect ran.summary() == """
    20:10 Ana is certain to win
    20:30 Call withdrawn by a correction
    No result is certain yet
      Ana: 79.7%, can finish 45.3% to 88.5%
      Bo: 20.3%, can finish 11.5% to 54.7%
    """

  picture = ran.picture()
  mark = picture.labels("◆")[0]
  expect picture.hover(mark, each(-3.0, 0.0, 3.0)) == "20:30 · Mill\n20:30 · Quay"
  expect picture.beside(mark, "text").last()?.text == "2 reports"
}

// A night of at least ten hours, so a minute is about a pixel. After each gap, another station
// corrects itself to more votes than voters, while the first one makes or withdraws a call.
fn crowded_night(gaps: [Duration]) -> Election {
  var reports: List<Report> = [report(0, 0, [9, 5, 5]), report(600, 1, [1, 0, 0])]
  var time = at_minute(100)
  for at, gap in gaps {
    time += gap
    reports.push(report(0, at + 2, [1, 0, 0]))
    reports.push(Report { ..report(0, at + 2, [2, 0, 0]), time })
    reports.push(Report { ..report(0, 0, [if at % 2 == 0 { 9000 } else { 9 }, 5, 5]), time })
  }

  election_with([Size(10_000)] + List.filled(gaps.size + 1, Size(1)), reports)
}

// Returns the tooltips. Each has to name its own mark, among others that overlap it, in time order.
fn expect_to_reach_every_mark(election: Election) -> List<Text> {
  picture = Picture(chart(election, replay(election)))
  var tooltips = List<Text>()
  for (symbol, reports) in [("◆", election.corrections()), ("×", election.impossible_reports())] {
    marks = picture.labels(symbol)
    lines = reports.map(each => "{words.when(election, each.time)} · Station {each.station}")
    expect marks.size == lines.size
    for at, mark in marks {
      tooltip = picture.hover(mark)
      shown = tooltip.lines().map(line => copy line)
      starts = List.filled_by(shown.size, back => at - back).filter(start => start >= 0)
      start = starts.first_where(first => lines[first..].first_items(shown.size) == shown)
      expect start is some(first)
        and marks[first..first + shown.size].all(other => (other.x() - mark.x()).abs() < 7.0)
      tooltips.push(tooltip)
    }
  }

  tooltips
}

table Pause | length: Duration {
  no_time   | 0s
  instant   | 1ms
  seconds   | 20s
  minute    | 1m
  minutes   | 3m
  long      | 11m
}

test "hovering on a mark names its report, however close the others are" (pauses: List<Pause>) {
  _ = expect_to_reach_every_mark(crowded_night(pauses.map(pause => pause.length)))
}

test "in a count of over a day, each line of a shared tooltip has its day" {
  expect expect_to_reach_every_mark(crowded_night([24h]))[0]
    == "2 Jan 01:40 · Station 2\n2 Jan 01:40 · Station 0"
}

test "in a rush of corrections, no tooltip is so long that a browser would cut it" {
  tooltips = expect_to_reach_every_mark(crowded_night(List.filled(80, each(6s, 15s))))
  expect tooltips.all(tooltip => tooltip.char_count() <= 1024)
}

test "a stretch of a bar is never drawn with no width, however soon the next begins" {
  election = crowded_night(List.filled(40, each(1ms, 1s, 2s, 3s)))
  timeline = replay(election)
  picture = Picture(chart(election, timeline, Race(timeline, 2)))
  expect picture.shapes.all(shape => shape.tag != "rect" or shape.number("width") > 0.0)
}

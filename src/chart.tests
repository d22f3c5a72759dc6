import ./model { Night, last_minute }
import ./picture { Patch, Picture, Shape, Spot, picture_of }
import ./samples { Phoned, crowded_night, election_with, report, tiny_election }
import ./timeline { replay }

fn drawn(election: Election) -> Text { chart(election, replay(election)) }

fn bands_in(source: Str) -> List<Shape> {
  Picture(source).shapes.filter(shape => shape.tag == "polygon")
}

fn share_lines_in(source: Str) -> List<Shape> {
  Picture(source).shapes.filter(shape => shape.get("stroke-width") == "2.4")
}

test "the leader's band and share are drawn to scale" {
  picture =
    drawn(election_with([50, 30, 20], [report(0, 0, [10, 40, 0]), report(9, 1, [10, 20, 0])]))
  band = bands_in(picture)[0].corners().map(corner => corner.y)
  share = share_lines_in(picture)[0].corners().map(corner => corner.y)
  (top, bottom) = (band[0], band[band.size - 1])
  var percents = (band + share).map(y => (100.0 * (bottom - y) / (bottom - top)).to_fixed(0))
  percents.dedup()

  // Along the best finish, back along the worst, and then the share.
  expect percents.join(" ") == "100 90 80 60 40 0 80 75"
  expect picture.contains(
    each(">best 80.0%<", ">worst 60.0%<", ">75.0%<", ">60 votes<", "2 of 3 stations in")
  )
}

test "the share has a gap while a correction leaves no votes counted" {
  reports = [report(0, 0, [1, 2, 3]), report(1, 0, [99, 2, 3]), report(2, 0, [9, 2, 3])]
  expect share_lines_in(drawn(election_with([50], reports))).size == 2 * 3
}

test "before any report, anything is possible" {
  picture = drawn(election_with([50], []))
  expect picture.contains(">No reports yet<")
  expect picture.count(">best 100.0%<") == 3 and picture.count(">worst 0.0%<") == 3
}

test "a name can't break the picture" {
  election = Election { ..election_with([50], []), candidates: ["<b>&", "\u{1}", "Cy"] }
  picture = drawn(election)
  expect picture.contains("&lt;b&gt;&amp;")
    and not picture.contains("<b>")
    and not picture.contains("\u{1}")
}

test "any count can be drawn" (phoned: List<Phoned>) {
  picture = drawn(tiny_election(phoned))
  expect bands_in(picture).map(band => band.corners().is_empty()) == [false, false, false]
  expect not ["NaN", "inf", "Inf", "=\"-"].any(bad => picture.contains(bad))
}

test "a withdrawn call is flagged beside the correction that withdrew it" {
  picture = drawn(election_with([100, 50], [report(1, 0, [90, 5, 5]), report(7, 0, [900, 5, 5])]))
  expect picture.contains(">No result is certain yet</text>")
  expect picture.contains(">00:01 · Ana is certain to win (later withdrawn)</text>")
  expect picture.contains(">00:07 · Call withdrawn by a correction</text>")
  expect picture.count("◆") == 1 and picture.count("×") == 1
  expect picture.count("<title>00:07 · Station 0</title>") == 2
}

fn drawn_with(votes: List<Size>, outstanding: Size) -> Text {
  drawn(election_with([10_000, outstanding], [report(0, 0, votes)]))
}

test "a margin of one vote is spelled out" {
  expect drawn_with([4000, 5001, 0], 1000)
    .contains("At worst, Bo ends with 5,001 of 10,001 votes, and it takes 5,001 to win.")
  expect drawn_with([4000, 5001, 0], 1001).contains("Bo needs 1 more vote to be sure")
  expect drawn_with([4000, 4000, 1000], 1000)
    .contains("Nobody can do better than 5,000 of 10,000 votes, and it takes 5,001 to win.")
  expect drawn_with([4000, 4000, 1000], 1001).contains("Each of the tied leaders needs 1,001 more")
}

// These figures come from the finishes, and not from the formula for a band.
fn expected_reason(night: Night) -> Text {
  tally = night.at(last_minute)
  most = tally.votes.max() else panic("there are candidates")
  turnout = tally.finishes.map(finish => finish.sum()).max() else panic("a count can finish")
  var majority = 0
  while majority <= turnout - majority { majority += 1 }

  target = "of {turnout.with_noun("vote")}, and it takes {majority} to win."
  match tally.call() {
    :win(winner) => "At worst, {night.candidates[winner]} ends with {most} {target}"
    :runoff => "Nobody can do better than {most + tally.missing} {target}"
    :open => {
      leader = tally.votes.find(most) else panic("somebody has the most")
      is_tied = tally.votes[leader + 1..].has(most)
      who = if is_tied { "Each of the tied leaders" } else { night.candidates[leader][..] }
      "{who} needs {(majority - most).with_noun("more vote")} to be sure of a win at any turnout."
    }
  }
}

fn expected_progress(night: Night) -> Text {
  tally = night.at(last_minute)
  stations = List.filled_by(night.stations.size, at => at)
  stations_in = stations.count(station => night.is_in(station, last_minute))
  "{stations_in} of {stations.size.with_noun("station")} in · "
    + "{tally.votes.sum().with_noun("vote")} counted · "
    + "{tally.missing.with_noun("voter")} outstanding"
}

test "the lines at the top agree with trying every finish" (seed: u64) {
  night = Night(seed)
  expect picture_of(night).texts()[..3].map(line => line.text)
    == [night.headline(), expected_reason(night), expected_progress(night)]
}

test "a station with more votes than voters isn't in" {
  picture = drawn(election_with([100, 50], [report(1, 0, [90, 5, 6]), report(2, 1, [1, 2, 3])]))
  expect picture.contains(">1 of 2 stations in · 6 votes counted · 100 voters outstanding<")
}

test "both time axes give the date at their start, and again at midnight" {
  row = model.Row { minute: 2, station: 0, votes: [0, 0], spoiled: 0 }
  picture = picture_of(Night {
    candidates: ["Ana", "Bo"],
    stations: [model.Station { region: "North", registered: 1 }],
    rows: [row, model.Row { ..row, minute: 5, votes: [1, 0] }],
  })

  for (date, minute) in [("8 Nov 2026", 1), ("9 Nov 2026", 4)] {
    expect picture.labels(date).map(label => picture.x_of(minute) == label.x()) == [true, true]
  }
}

// How light a color such as #1667b1 looks, from 0 to 1. This is close to WCAG's measure.
fn luminance(color: Str) -> F64 {
  var total = 0.0
  for at, weight in [0.2126, 0.7152, 0.0722] {
    level = color[1 + 2 * at..3 + 2 * at].parse_digits(16) else panic("a color is #rrggbb")
    total += weight * (F64(level) / 255.0).pow(2.2)
  }

  total
}

fn contrast(color: Str, other: Str) -> F64 {
  (first, second) = (luminance(color) + 0.05, luminance(other) + 0.05)
  max(first / second, second / first)
}

test "no label or panel is painted over, and every label stands out" (seed: u64) {
  picture = picture_of(Night(seed), each(none, 2))
  frames = picture.frames()
  var labels = List<Spot>(), patches = List<Patch>()
  for shape in picture.shapes {
    if shape.tag == "text" {
      spot = Spot { x: shape.x(), y: shape.y() - 4.0 }
      beneath = patches.last_where(patch => patch.covers(spot)) else panic("it's off the paper")
      expect contrast(shape.get("fill"), beneath.color) >= 3.0
      labels.push(spot)
    } else if shape.tag == "rect" and shape.get("fill") != "none" {
      patch = shape.patch()
      expect not labels.any(spot => patch.covers(spot))

      is_paper = patches.is_empty()
      expect is_paper or frames.all(frame => patch.bottom <= frame.top or frame.bottom <= patch.top)
      patches.push(patch)
    }
  }
}

test "a long list of contenders wraps, with room to spare" {
  names: List<Text> = List.filled_by(16, at => "Mohammed Hammond {at}")
  tie = election_with([100], [])
  election = Election {
    ..tie,
    candidates: names,
    reports: [report(0, 0, List.filled(16, Size(6)))],
  }

  timeline = replay(election)
  lines = Picture(chart(election, timeline, Race(timeline, 2))).texts()
  rows = lines[1..4].map(line => line.text)
  expect rows.join(" ") == "Contending: {names.join(", ")}."
  expect rows.all(row => margin + 1.1 * svg.Font.name.width(row) < page_width)
}

test "a stretch of a bar is never drawn with no width, however soon the next begins" {
  election = crowded_night(List.filled(40, each(1ms, 1s, 2s, 3s)))
  timeline = replay(election)
  picture = Picture(chart(election, timeline, Race(timeline, 2)))
  expect picture.shapes.all(shape => shape.tag != "rect" or shape.number("width") > 0.0)
}

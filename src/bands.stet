// Each candidate's share inside their band. Early in a count all the bands cover nearly everything,
// so each gets a panel of its own.
import markup
import ./axis { Axis }
import ./election { Election }
import ./places
import ./race { Race }
import ./svg { Pen, Point, margin, plot_left, plot_right }
import ./tally { Band }
import ./timeline { Step, Timeline }
import ./words

const palette: [Str] = [
  "#1667b1", "#c2362f", "#12805c", "#8348b5", "#a86400", "#b83280", "#0b7f91", "#667318",
]

const panel_height = 140.0
const panel_gap = 24.0
const bar_gap = 6.0

pub fn color(candidate: Size) -> Str { palette[candidate % palette.size] }

// From the top of one panel to the top of the next.
fn spacing(race: Race?) -> F64 {
  panel_height + panel_gap + if race is none { 0.0 } else { bar_gap + places.bar_height }
}

pub fn height(election: Election, race: Race?) -> F64 {
  F64(election.candidates.size) * spacing(race) - panel_gap
}

// The leader comes first, but colors follow the file, so that they stay put from run to run.
pub fn draw(election: Election, timeline: Timeline, race: Race?, axis: Axis, top: F64) -> Html {
  tally = timeline.count.tally()
  ranking = List.filled_by(tally.votes.size, at => Size(at)).sorted_by(at => -tally.votes[at])
  var shapes: Html = ""
  for rank, candidate in ranking {
    panel = Panel { candidate, top: top + F64(rank) * spacing(race) }
    shapes.add(axis.grid(panel.top, panel.top + panel_height))
    shapes.add(panel.scale())
    shapes.add(panel.band(timeline.steps, axis))
    shapes.add(panel.share(timeline.steps, axis))
    shapes.add(panel.band_ends(tally.band(candidate), words.closing(timeline.count)))

    middle = panel.y(1, 2)
    shapes.add(
      svg.side_name(middle - 22.0, election.candidates[candidate], :name, color(candidate))
    )
    shapes.add(svg.text(margin, middle + 7.0, words.share(tally, candidate), :figure, svg.ink))
    shapes.add(svg.text(margin, middle + 27.0, tally.votes[candidate].with_noun("vote")))
    if race is some(known) {
      runner = known.runners[candidate]
      bar_top = panel.top + panel_height + bar_gap
      shapes.add(places.caption(words.standing(election, tally, runner), middle + 47.0))
      shapes.add(places.bar(election, candidate, runner.turns, color(candidate), axis, bar_top))
    }
  }

  shapes
}

data Panel { candidate: Size, top: F64 }

fn Panel.y(self, part: Int, whole: Int) -> F64 {
  @top + panel_height * (1.0 - F64(part) / F64(whole))
}

fn Panel.scale(self) -> Html {
  var shapes: Html = ""
  for percent in [0, 50, 100] {
    y = @y(percent, 100)
    pen = if percent == 50 {
      Pen { color: svg.ink, dashes: "2 3" }
    } else {
      Pen { color: svg.grid }
    }

    shapes.add(svg.across(y, pen))
    shapes.add(svg.text(plot_left - 8.0, y + 4.0, "{percent}%", anchor: :end))
  }

  shapes
}

// Returns the heights of the best and the worst finish. A count that ends with no votes at all
// closes at zero.
fn Panel.edges(self, band: Band) -> (F64, F64) {
  if band.total == 0 { return (@y(0, 1), @y(0, 1)) }
  (@y(band.best, band.total), @y(band.worst, band.total))
}

fn Panel.band(self, steps: [Step], axis: Axis) -> Html {
  var best: List<Point> = [Point { x: plot_left, y: @y(1, 1) }]
  var worst: List<Point> = [Point { x: plot_left, y: @y(0, 1) }]
  for step in steps {
    x = axis.x(step.time)
    (best_y, worst_y) = @edges(step.tally.band(@candidate))
    best.push(Point { x, y: best_y })
    worst.push(Point { x, y: worst_y })
  }

  upper = svg.staircase(best)
  lower = svg.staircase(worst)
  pen = Pen { color: color(@candidate), width: 0.8 }
  Html.join([
    svg.tint(upper + lower.reversed(), pen.color),
    svg.line(upper, pen),
    svg.line(lower, pen),
  ])
}

// There's no share while no votes are counted, so the line has a gap there.
fn Panel.share(self, steps: [Step], axis: Axis) -> Html {
  pen = Pen { color: color(@candidate), width: 2.4 }
  var shapes: Html = "", levels = List<Point>()
  for step in steps {
    x = axis.x(step.time)
    counted = step.tally.counted()
    if counted > 0 {
      levels.push(Point { x, y: @y(step.tally.votes[@candidate], counted) })
    } else if not levels.is_empty() {
      shapes.add(svg.line(svg.staircase(levels, end: x), pen))
      levels.clear()
    }
  }

  if not levels.is_empty() { shapes.add(svg.line(svg.staircase(levels), pen)) }
  shapes
}

// Labels the band where it ends. The labels are pushed apart if it's narrow, and kept in the panel.
fn Panel.band_ends(self, band: Band, closing: Text?) -> Html {
  x = plot_right + 10.0
  (best_y, worst_y) = @edges(band)
  middle = ((best_y + worst_y) / 2.0).clamp(@top + 8.0, @top + panel_height - 8.0)
  if closing is some(label) {
    return svg.text(x, middle + 4.0, label, :label, color(@candidate))
  }

  Html.join([
    svg.text(
      x,
      min(best_y, middle - 8.0) + 4.0,
      "best {words.best(band)}",
      :label,
      color(@candidate),
    ),
    svg.text(
      x,
      max(worst_y, middle + 8.0) + 4.0,
      "worst {words.worst(band)}",
      :label,
      color(@candidate),
    ),
  ])
}

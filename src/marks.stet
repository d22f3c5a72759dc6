// Marks the reports that explain a change, in a lane for each kind, and gives each mark a tooltip.
import markup
import ./axis { Axis }
import ./election { Election, Report }
import ./svg { Pen, lane_height, margin, plot_right }
import ./words

// A row with `symbol` at the time of each report.
pub type Lane { name: Text, symbol: Text, reports: List<Report> }

// A lane is left out if it would be empty.
pub fn lanes(election: Election) -> List<Lane> {
  var all: List<Lane> = [
    Lane { name: "Corrections", symbol: "◆", reports: election.corrections() },
    Lane { name: "More votes than voters", symbol: "×", reports: election.impossible_reports() },
  ]

  all.retain(lane => not lane.reports.is_empty())
  all
}

// The tooltips are apart, because they have to go on top of anything else that crosses the lane.
pub data DrawnLane { shapes: Html, tooltips: Html }

pub fn Lane.draw(self, election: Election, axis: Axis, top: F64) -> DrawnLane {
  var shapes = svg.text(margin, top + 13.0, @name)
  shapes.add(svg.across(top + lane_height / 2.0, Pen { color: svg.grid }))
  for report in @reports {
    shapes.add(svg.text(axis.x(report.time), top + 14.0, @symbol, :name, svg.ink, :middle))
  }

  shapes.add(svg.text(plot_right + 10.0, top + 13.0, @reports.size.with_noun("report")))
  DrawnLane { shapes, tooltips: tooltips(election, @reports, axis, top) }
}

// Marks that share a tooltip. `first` and `last` are the pixels that their centers are in.
type Cluster { first: F64, last: F64, lines: List<Text> }

// Marks overlap if they're closer than this.
const mark_width = 6.0

// A browser cuts a long tooltip, so a cluster with this many lines ends with its pixel.
const full_tooltip = 12

// How far from a mark's center its tooltip shows, if no other is nearer.
const reach = 7.0

fn Cluster.has_room_at(self, pixel: F64) -> Bool {
  pixel == @last or (pixel - @first < mark_width and @lines.size < full_tooltip)
}

fn Cluster.border_with(self, next: Cluster) -> F64 { ((@last + 1.0 + next.first) / 2.0).floor() }

fn clusters(election: Election, reports: [Report], axis: Axis) -> List<Cluster> {
  var found = List<Cluster>()
  for report in reports {
    pixel = svg.pixel(axis.x(report.time))
    if not (found.last()?.has_room_at(pixel) else false) {
      found.push(Cluster { first: pixel, last: pixel, lines: [] })
    }

    edit cluster = found[found.size - 1]
    cluster.last = pixel
    station = election.stations[report.station].name
    cluster.lines.push("{words.when(election, report.time)} · {station}")
  }

  found
}

// The tooltips are on unseen areas that never overlap, so none hides another.
fn tooltips(election: Election, reports: [Report], axis: Axis, top: F64) -> Html {
  var areas: Html = ""
  all = clusters(election, reports, axis)
  for at, cluster in all {
    var left = cluster.first - reach, right = cluster.last + 1.0 + reach
    if all.get(at - 1) is some(before) { left = max(left, before.border_with(cluster)) }
    if all.get(at + 1) is some(next) { right = min(right, cluster.border_with(next)) }
    areas.add(svg.hover_area(cluster.lines.join("\n"), left, top, right - left, lane_height))
  }

  areas
}

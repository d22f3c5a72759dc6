// Marks when calls were made and withdrawn, and the reports that explain it.
import markup
import ./axis { Axis }
import ./bands
import ./election { Election, Report }
import ./svg { Pen, margin, plot_left, plot_right }
import ./tally { Outcome }
import ./timeline { Change }
import ./words

pub const lane_height = 24.0
const flag_height = 24.0
const flag_spacing = 30.0

// More flags than this would push the bands off the screen. Earlier changes keep their lines.
const max_flags = 8

fn color(called: Outcome?) -> Str {
  match called {
    some(:win(winner)) => bands.color(winner)
    some(:runoff) => svg.ink
    none => svg.muted
  }
}

fn caption(election: Election, change: Change) -> Text {
  "{words.when(election, change.time)} · {words.change(election, change)}"
}

// Row 0 is the lowest.
pub type Flag { text: Text, left: F64, width: F64, row: Int }

// A flag hangs to the left of its line, above the earlier ones, so that no line crosses it.
pub fn place_flags(election: Election, changes: [Change], axis: Axis) -> List<Flag> {
  var flags = List<Flag>()
  flagged = changes.last_items(max_flags)
  for at, change in flagged {
    var text = svg.Font.label.shorten(caption(election, change), plot_right - 2.0 * margin)
    if change.called is not none and at < flagged.size - 1 { text += " (later withdrawn)" }
    width = svg.Font.label.width(text) + 16.0
    left = max(axis.x(change.time) + 1.0 - width, margin)
    in_the_way = flags.filter(flag => flag.left + flag.width + 6.0 > left)
    row = in_the_way.map(flag => flag.row + 1).max() else 0
    flags.push(Flag { text, left, width, row })
  }

  flags
}

fn Flag.rise(self) -> F64 { flag_spacing * F64(@row + 1) + 4.0 }

pub fn flags_height(flags: [Flag]) -> F64 { flags.max_by(flag => flag.row)?.rise() else 0.0 }

// Draws a line from `top` to `bottom` at each change, with the flags above. Only the call that
// still stands is solid, so that a withdrawn one can't be mistaken for the result.
pub fn draw(
  election: Election,
  changes: [Change],
  flags: [Flag],
  axis: Axis,
  top: F64,
  bottom: F64,
) -> Html {
  var lines: Html = "", banners: Html = ""
  unflagged = changes.size - flags.size
  for at, change in changes {
    stands = at == changes.size - 1 and change.called is not none
    var line_top = top
    if flags.get(at - unflagged) is some(flag) {
      line_top -= flag.rise()
      banners.add(
        if stands {
          flag.draw(line_top, color(change.called), svg.paper)
        } else {
          flag.draw(line_top, svg.wash, color(change.called))
        }
      )
    }

    pen = Pen {
      color: color(change.called),
      width: if stands { 2.0 } else { 1.2 },
      dashes: if stands { "none" } else { "5 4" },
    }

    line = svg.down(axis.x(change.time), line_top, bottom, pen)
    lines.add(svg.with_tooltip(caption(election, change), line))
  }

  Html.join([lines, banners])
}

fn Flag.draw(self, top: F64, background: Str, foreground: Str) -> Html {
  Html.join([
    svg.rect(@left, top, @width, flag_height, background),
    svg.text(@left + @width / 2.0, top + 16.0, @text, :label, foreground, :middle),
  ])
}

// A bar that's colored for as long as each call stood, and pale if it was withdrawn.
pub fn call_lane(election: Election, changes: [Change], axis: Axis, top: F64) -> Html {
  var shapes = svg.text(margin, top + 13.0, "Result certain")
  shapes.add(svg.rect(plot_left, top, plot_right - plot_left, 18.0, svg.wash))
  for at, span in axis.spans(changes.map(change => change.time)) {
    change = changes[at]
    if change.called is none { continue }
    var bar = svg.rect(span.left, top, span.visible_width(), 18.0, color(change.called))
    if at < changes.size - 1 { bar = svg.pale(bar) }
    shapes.add(svg.with_tooltip(caption(election, change), bar))
  }

  shapes
}

// A row with `symbol` at the time of each report.
pub fn report_lane(name: Str, symbol: Str, reports: [Report], axis: Axis, top: F64) -> Html {
  var shapes = svg.text(margin, top + 13.0, name)
  shapes.add(svg.across(top + 9.0, Pen { color: svg.grid }))
  for report in reports {
    shapes.add(svg.text(axis.x(report.time), top + 14.0, symbol, :name, svg.ink, :middle))
  }

  shapes.add(svg.text(plot_right + 10.0, top + 13.0, reports.size.with_noun("report")))
  shapes
}

// Marks that share a tooltip. `first` and `last` are the pixels that their centers are in.
type Cluster { first: F64, last: F64, lines: List<Text> }

// Marks overlap if they're closer than this.
const mark_width = 6.0

// A browser cuts a long tooltip, so a cluster with this many lines ends with its pixel.
const full_tooltip = 12

// How far from a mark's center its tooltip shows, if no other is nearer.
const reach = 7.0

fn Cluster.has_room_at(self, pixel: F64) -> Bool {
  pixel == @last or (pixel - @first < mark_width and @lines.size < full_tooltip)
}

fn Cluster.border_with(self, next: Cluster) -> F64 { ((@last + 1.0 + next.first) / 2.0).floor() }

fn clusters(election: Election, reports: [Report], axis: Axis) -> List<Cluster> {
  var found = List<Cluster>()
  for report in reports {
    pixel = svg.pixel(axis.x(report.time))
    if not (found.last()?.has_room_at(pixel) else false) {
      found.push(Cluster { first: pixel, last: pixel, lines: [] })
    }

    edit cluster = found[found.size - 1]
    cluster.last = pixel
    station = election.stations[report.station].name
    cluster.lines.push("{words.when(election, report.time)} · {station}")
  }

  found
}

// The tooltips for a lane's marks. They're on unseen areas that never overlap, so none hides
// another. They have to be drawn after anything else that crosses the lane.
pub fn report_tooltips(election: Election, reports: [Report], axis: Axis, top: F64) -> Html {
  var areas: Html = ""
  all = clusters(election, reports, axis)
  for at, cluster in all {
    var left = cluster.first - reach, right = cluster.last + 1.0 + reach
    if all.get(at - 1) is some(before) { left = max(left, before.border_with(cluster)) }
    if all.get(at + 1) is some(next) { right = min(right, cluster.border_with(next)) }
    areas.add(svg.hover_area(cluster.lines.join("\n"), left, top, right - left, 18.0))
  }

  areas
}

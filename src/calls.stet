// Draws when calls were made and withdrawn: a bar in their lane, and a line and a flag at each
// change.
import markup
import ./axis { Axis }
import ./bands
import ./election { Election }
import ./svg { Pen, lane_height, margin, plot_left, plot_right }
import ./tally { Outcome }
import ./timeline { Change }
import ./words

const flag_height = 24.0
const flag_spacing = 30.0

// More flags than this would push the bands off the screen. Earlier changes keep their lines.
const max_flags = 8

fn color(called: Outcome?) -> Str {
  match called {
    some(:win(winner)) => bands.color(winner)
    some(:runoff) => svg.ink
    none => svg.muted
  }
}

fn caption(election: Election, change: Change) -> Text {
  "{words.when(election, change.time)} · {words.change(election, change)}"
}

// Row 0 is the lowest.
pub type Flag { text: Text, left: F64, width: F64, row: Int }

// A flag hangs to the left of its line, above the earlier ones, so that no line crosses it.
pub fn arrange_flags(election: Election, changes: [Change], axis: Axis) -> List<Flag> {
  var flags = List<Flag>()
  flagged = changes.last_items(max_flags)
  for at, change in flagged {
    var text = svg.Font.label.shorten(caption(election, change), plot_right - 2.0 * margin)
    if change.called is not none and at < flagged.size - 1 { text += " (later withdrawn)" }
    width = svg.Font.label.width(text) + 16.0
    left = max(axis.x(change.time) + 1.0 - width, margin)
    in_the_way = flags.filter(flag => flag.left + flag.width + 6.0 > left)
    row = in_the_way.map(flag => flag.row + 1).max() else 0
    flags.push(Flag { text, left, width, row })
  }

  flags
}

fn Flag.rise(self) -> F64 { flag_spacing * F64(@row + 1) + 4.0 }

pub fn flags_height(flags: [Flag]) -> F64 { flags.max_by(flag => flag.row)?.rise() else 0.0 }

// Draws a line from `top` to `bottom` at each change, with the flags above. Only the call that
// still stands is solid, so that a withdrawn one can't be mistaken for the result.
pub fn lines_and_flags(
  election: Election,
  changes: [Change],
  flags: [Flag],
  axis: Axis,
  top: F64,
  bottom: F64,
) -> Html {
  var lines: Html = "", banners: Html = ""
  unflagged = changes.size - flags.size
  for at, change in changes {
    stands = at == changes.size - 1 and change.called is not none
    var line_top = top
    if flags.get(at - unflagged) is some(flag) {
      line_top -= flag.rise()
      banners.add(
        if stands {
          flag.draw(line_top, color(change.called), svg.paper)
        } else {
          flag.draw(line_top, svg.wash, color(change.called))
        }
      )
    }

    pen = Pen {
      color: color(change.called),
      width: if stands { 2.0 } else { 1.2 },
      dashes: if stands { "none" } else { "5 4" },
    }

    line = svg.down(axis.x(change.time), line_top, bottom, pen)
    lines.add(svg.with_tooltip(caption(election, change), line))
  }

  Html.join([lines, banners])
}

fn Flag.draw(self, top: F64, background: Str, foreground: Str) -> Html {
  Html.join([
    svg.rect(@left, top, @width, flag_height, background),
    svg.text(@left + @width / 2.0, top + 16.0, @text, :label, foreground, :middle),
  ])
}

// A bar that's colored for as long as each call stood, and pale if it was withdrawn.
pub fn lane(election: Election, changes: [Change], axis: Axis, top: F64) -> Html {
  var shapes = svg.text(margin, top + 13.0, "Result certain")
  shapes.add(svg.rect(plot_left, top, plot_right - plot_left, lane_height, svg.wash))
  for at, span in axis.spans(changes.map(change => change.time)) {
    change = changes[at]
    if change.called is none { continue }
    var bar = svg.rect(span.left, top, span.visible_width(), lane_height, color(change.called))
    if at < changes.size - 1 { bar = svg.pale(bar) }
    shapes.add(svg.with_tooltip(caption(election, change), bar))
  }

  shapes
}

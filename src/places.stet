// Draws who is through to the runoff and who is out: a bar under each panel, and its legend.
import markup
import unicode/wrapping
import ./axis { Axis }
import ./election { Election }
import ./legend { Legend, swatch_height, swatch_width }
import ./race { Turn }
import ./standing { Places, Standing }
import ./svg { margin, plot_left, plot_right }
import ./words

// The legend's swatches are pieces of a bar.
pub const bar_height = swatch_height

// A candidate's bar. It's empty while they're in doubt, and pale where a correction ended a
// stretch.
pub fn bar(
  election: Election,
  candidate: Size,
  turns: [Turn],
  color: Str,
  axis: Axis,
  top: F64,
) -> Html {
  var shapes = svg.rect(plot_left, top, plot_right - plot_left, bar_height, svg.wash)
  for at, span in axis.spans(turns.map(turn => turn.time)) {
    turn = turns[at]
    if turn.after == :in_doubt { continue }
    var shape = stretch(turn.after, span.left, top, span.visible_width(), color)
    var tooltip = "{words.when(election, turn.time)} · {words.turn(election, candidate, turn)}"
    if turns.get(at + 1) is some(ending) {
      shape = svg.pale(shape)
      tooltip += " (taken back at {words.when(election, ending.time)})"
    }

    shapes.add(svg.with_tooltip(tooltip, shape))
  }

  shapes
}

// Through fills the bar and out is a thin line along it, so that they differ without color.
fn stretch(standing: Standing, left: F64, top: F64, width: F64, color: Str) -> Html {
  match standing {
    :through => svg.rect(left, top, width, bar_height, color)
    :out => svg.rect(left, top + bar_height / 2.0 - 2.0, width, 4.0, svg.ink)
    :in_doubt => ""
  }
}

pub fn explanation(places: Places) -> Text {
  "The runoff has {places.with_commas()} places. Through means winning or reaching the runoff, "
    + "whatever the outstanding voters do. Out means that neither is possible."
}

pub fn legend(top: F64) -> Html {
  var row = Legend(top)
  row.add_title("The bar under each panel")
  for (standing, is_pale, meaning) in [
    (Standing.through, false, "through"),
    (Standing.out, false, "out"),
    (Standing.in_doubt, false, "in doubt"),
    (Standing.through, true, "through, until a correction"),
    (Standing.out, true, "out, until a correction"),
  ] {
    row.add(meaning, x => {
      empty = svg.rect(x, top, swatch_width, bar_height, svg.wash)
      sample = stretch(standing, x, top, swatch_width, svg.ink)
      Html.join([empty, if is_pale { svg.pale(sample) } else { sample }])
    })
  }

  row.shapes
}

// Writes a candidate's standing on the left of their panel, clear of the scale's labels.
pub fn caption(text: Str, y: F64) -> Html {
  font = svg.Font.label
  var room = plot_left - margin - 32.0

  // Two rows are kept about even, or "through" could be left by itself and misread.
  if font.width(text) > room { room = min(room, 0.64 * font.width(text)) }

  var shapes: Html = ""
  for at, row in wrapping.at_spaces(text, room, word => font.width(word)) {
    shapes.add(svg.text(margin, y + 15.0 * F64(at), row, font, svg.ink))
  }

  svg.with_tooltip(text, shapes)
}

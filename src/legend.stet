// A legend: a row of swatches, each followed by what it means.
import markup
import ./svg { plot_left }

pub const swatch_width = 24.0
pub const swatch_height = 14.0
const gap_before_words = 7.0
const gap_after_words = 15.0

// `x` is where the next swatch goes.
pub type Legend { top: F64, x: F64 = plot_left, pub readonly shapes: Html = "" }

pub fn Legend.new(top: F64) -> Legend { Legend { top } }

// Names the whole row, on the left of the plot.
pub fn Legend.add_title(edit self, title: Str) { @add_words(svg.margin, title) }

// `draw_swatch` is given the swatch's left edge.
pub fn Legend.add(edit self, meaning: Str, draw_swatch: fn(F64) -> Html) {
  indent = swatch_width + gap_before_words
  @shapes.add(draw_swatch(@x))
  @add_words(@x + indent, meaning)
  @x += indent + gap_after_words + svg.Font.small.width(meaning)
}

fn Legend.add_words(edit self, x: F64, words: Str) { @shapes.add(svg.text(x, @top + 11.0, words)) }

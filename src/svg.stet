// The page's measurements, and the few shapes that the chart is made of.
import markup
import unicode

pub const page_width = 1200.0
pub const margin = 32.0
pub const plot_left = 256.0
pub const plot_right = 1076.0

// The lanes are the rows above the panels: one for the calls, and one for each kind of mark.
pub const lane_height = 18.0
pub const lane_spacing = 24.0

pub const paper = "#ffffff"
pub const wash = "#eef1f4"
pub const ink = "#1f2933"
pub const muted = "#5f6b78"
pub const grid = "#e2e6ea"

pub data Point { x: F64, y: F64 }
pub type Anchor = start | middle | end

pub table Font | size: Int | weight: Int {
  title        | 26        | 700
  figure       | 24        | 700
  name         | 15        | 700
  body         | 14        | 400
  label        | 12        | 700
  small        | 12        | 400
}

// This is an estimate, since the viewer chooses the typeface.
pub fn Font.width(self, words: Str) -> F64 {
  capitals = words.char_list().count(letter => unicode.is_upper(letter))
  F64(@size) * (0.54 * F64(unicode.display_width(words)) + 0.22 * F64(capitals))
}

pub fn Font.shorten(self, words: Str, room: F64) -> Text {
  // No column is narrower than half the font's size.
  var columns = (2.0 * room / F64(@size)).to_int() else panic("the room is part of the page")
  while @width(unicode.truncate(words, columns)) > room { columns -= 1 }
  unicode.truncate(words, columns)
}

pub fn px(length: F64) -> Text { length.to_fixed(1) }

// The left edge of the pixel that `x` is in, once `px` has rounded it.
pub fn pixel(x: F64) -> F64 { (px(x).to_float() else panic("px writes a number")).floor() }

pub fn text(
  x: F64,
  y: F64,
  words: Str,
  font: Font = :small,
  color: Str = muted,
  anchor: Anchor = :start,
) -> Html {
  """
    <text x="{px(x)}" y="{px(y)}" font-size="{font.size}" font-weight="{font.weight}"
      fill="{color}" text-anchor="{anchor.name}">{words}</text>
    """
}

// Shortens a name to fit on the left of the plot. A tooltip has the whole of it.
pub fn side_name(y: F64, name: Str, font: Font, color: Str) -> Html {
  shown = font.shorten(name, plot_left - margin - 12.0)
  with_tooltip(name, text(margin, y, shown, font, color))
}

pub fn with_tooltip(tooltip: Str, shape: Html) -> Html {
  "<g><title>{tooltip}</title>{shape}</g>\n"
}

// A rectangle that paints nothing, but has a tooltip.
pub fn hover_area(tooltip: Str, x: F64, y: F64, width: F64, height: F64) -> Html {
  area: Html = """
    <rect x="{px(x)}" y="{px(y)}" width="{px(width)}" height="{px(height)}" fill="none"
      pointer-events="all"/>
    """
  with_tooltip(tooltip, area)
}

// Fades what a correction took back.
pub fn pale(shape: Html) -> Html { "<g opacity=\"0.35\">{shape}</g>" }

pub fn rect(x: F64, y: F64, width: F64, height: F64, color: Str) -> Html {
  """
    <rect x="{px(x)}" y="{px(y)}" width="{px(width)}" height="{px(height)}" fill="{color}"/>
    """
}

pub data Pen { color: Str, width: F64 = 1.0, dashes: Str = "none" }

pub fn line(points: [Point], pen: Pen) -> Html {
  """
    <polyline points="{coordinates(points)}" fill="none"
      stroke="{pen.color}" stroke-width="{px(pen.width)}" stroke-dasharray="{pen.dashes}"/>
    """
}

pub fn across(y: F64, pen: Pen) -> Html {
  line([Point { x: plot_left, y }, Point { x: plot_right, y }], pen)
}

pub fn down(x: F64, top: F64, bottom: F64, pen: Pen) -> Html {
  line([Point { x, y: top }, Point { x, y: bottom }], pen)
}

pub fn tint(outline: [Point], color: Str) -> Html {
  """
    <polygon points="{coordinates(outline)}" fill="{color}" fill-opacity="0.2"/>
    """
}

fn coordinates(points: [Point]) -> Text {
  points.map(point => "{px(point.x)},{px(point.y)}").join(" ")
}

// Returns the corners of a line that holds each level until the next, and the last until `end`.
// A slope would show a certainty too early. Moves too small to see are left out, which keeps
// the file small for a national count.
pub fn staircase(levels: [Point], end: F64 = plot_right) -> List<Point> {
  first = levels.first() else return []
  var corners: List<Point> = [first], y = first.y
  for level in levels {
    if (level.y - y).abs() < 0.05 { continue }
    corners.extend([Point { x: level.x, y }, level])
    y = level.y
  }

  corners.push(Point { x: end, y })
  corners
}

test "a staircase has corners only where the level changes" {
  levels = [Point { x: 1.0, y: 5.0 }, Point { x: 2.0, y: 5.0 }, Point { x: 3.0, y: 7.0 }]
  expect coordinates(staircase(levels)) == "1.0,5.0 3.0,5.0 3.0,7.0 1076.0,7.0"
}

test "a name in capitals is cut sooner" {
  expect Font.name.shorten("maximilian", 90.0) == "maximilian"
  expect Font.name.shorten("MAXIMILIAN", 90.0) == "MAXIMIL…"
}

// Reads a chart back from its SVG as a person would: times and shares from the labels on the axes,
// and rows from the names beside them. It takes no measurement from the code that draws.
import ./chart { chart }
import ./input/reports { parse_reports }
import ./input/stations { parse_stations }
import ./model { Night, Share, last_minute }
import ./race { Race }
import ./repeats { without_repeats }
import ./timeline { replay }

// Coordinates are written to a tenth of a pixel, and a smaller move than 0.05 is left out.
pub const precision = 0.15

pub data Spot { x: F64, y: F64 }

// `tooltip` and `is_pale` come from the groups around the shape.
pub data Shape { tag: Text, attributes: Map<Text, Text>, text: Text, tooltip: Text, is_pale: Bool }

// The shapes are in the order that they're painted in.
pub data Picture { shapes: List<Shape> }

pub fn picture_of(night: Night, places: Int? = none) -> Picture {
  register = parse_stations(night.stations_file())
  election = without_repeats(parse_reports(night.reports_file(), register))
  timeline = replay(election)
  Picture(chart(election, timeline, places.map(number => Race(timeline, number))))
}

pub fn Picture.new(source: Str) -> Picture {
  var shapes = List<Shape>(), groups = List<Shape>()
  for piece in source.split('<') {
    (inside, some(text)) = piece.cut('>') else continue
    tag = inside.words().first() else panic("a tag has a name")
    var shape = Shape {
      tag,
      attributes: attributes(inside[tag.size..]),
      text,
      tooltip: groups.last()?.tooltip else "",
      is_pale: groups.last()?.is_pale else false,
    }

    if shape.attributes.has("opacity") { shape.is_pale = true }
    expect not shape.attributes.has("transform")  // It would move things without our noticing.
    match tag {
      "g" => groups.push(shape)
      "/g" => _ = groups.pop()
      "title" => groups[groups.size - 1].tooltip = text
      else => if not tag.starts_with("/") { shapes.push(shape) }
    }
  }

  Picture { shapes }
}

fn attributes(source: Str) -> Map<Text, Text> {
  var found = Map<Text, Text>()
  for pair in source.split('"').list().chunks(2) {
    if pair is [name, value] { found[name.trim().trim_suffix("=")] = value }
  }

  found
}

fn number(text: Str) -> F64 { text.to_float() else panic("{text} isn't a number") }

pub fn Shape.get(self, name: Str) -> Text { @attributes.get(name) else "" }
pub fn Shape.number(self, name: Str) -> F64 { number(@get(name)) }
pub fn Shape.x(self) -> F64 { @number("x") }
pub fn Shape.y(self) -> F64 { @number("y") }

pub fn Shape.corners(self) -> List<Spot> {
  @get("points").words().map(point => {
    (x, some(y)) = point.cut(',') else panic("a point is x,y")
    Spot { x: number(x), y: number(y) }
  })
}

// What a rectangle paints.
pub data Patch { left: F64, top: F64, right: F64, bottom: F64, color: Text }

pub fn Shape.patch(self) -> Patch {
  (left, top) = (@x(), @y())
  (right, bottom) = (left + @number("width"), top + @number("height"))
  Patch { left, top, right, bottom, color: @get("fill") }
}

pub fn Patch.covers(self, spot: Spot) -> Bool {
  @left < spot.x < @right and @top < spot.y < @bottom
}

// The heights at which a line or an outline passes `x`.
pub fn Shape.heights_at(self, x: F64) -> List<F64> {
  corners = @corners()
  var heights = List<F64>()
  for at in 1..corners.size {
    (from, to) = (corners[at - 1], corners[at])
    if (from.x < x) != (to.x < x) {
      heights.push(from.y + (to.y - from.y) * (x - from.x) / (to.x - from.x))
    }
  }

  heights
}

pub fn Picture.texts(self) -> List<Shape> { @shapes.filter(shape => shape.tag == "text") }

pub fn Picture.labels(self, text: Str) -> List<Shape> {
  @shapes.filter(shape => shape.tag == "text" and shape.text == text)
}

pub fn Picture.label(self, text: Str) -> Shape {
  [only] = @labels(text) else panic("there should be one label that says {text}")
  only
}

// The shapes of one kind on the same row as `label`.
pub fn Picture.beside(self, label: Shape, tag: Str) -> List<Shape> {
  middle = label.y() - 4.0
  @shapes.filter(
    shape => shape.tag == tag
      and shape != label
      and if tag == "rect" {
        shape.y() < middle < shape.y() + shape.number("height")
      } else {
        (shape.y() - label.y()).abs() < 3.0
      }
  )
}

// The rectangle that's on top at `x`, on the same row as `label`.
pub fn Picture.paint_at(self, label: Shape, x: F64) -> Shape {
  @beside(label, "rect").last_where(rect => rect.x() < x < rect.x() + rect.number("width"))
    else panic("the paper is under everything")
}

// Whether a pointer at `spot` is over this shape. A symbol is taken to fill its font's square, and
// a dashed line to have no gaps. Only rectangles, centered text and upright lines are looked at.
fn Shape.is_under(self, spot: Spot) -> Bool {
  match @tag {
    "rect" => {
      patch = @patch()
      (patch.color != "none" or @get("pointer-events") == "all")
        and patch.left <= spot.x < patch.right
        and patch.top <= spot.y < patch.bottom
    }
    "text" => {
      size = @number("font-size")
      @get("text-anchor") == "middle"
        and (spot.x - @x()).abs() <= size / 2.0
        and @y() - size <= spot.y <= @y()
    }
    "polyline" => @corners() is [top, bottom]
      and top.x == bottom.x
      and (spot.x - top.x).abs() <= @number("stroke-width") / 2.0
      and top.y <= spot.y <= bottom.y
    else => false
  }
}

// The tooltip that's shown with the pointer on the middle of a mark, or `right` of that.
pub fn Picture.hover(self, mark: Shape, right: F64 = 0.0) -> Text {
  spot = Spot { x: mark.x() + right, y: mark.y() - 5.0 }
  @shapes.last_where(shape => shape.is_under(spot))?.tooltip else ""
}

// The lines that run across the plot.
fn Picture.rules(self) -> List<Shape> {
  @shapes.filter(shape => shape.corners() is [from, to] and from.y == to.y and from.x < to.x)
}

// Where the axis has this minute, if it does.
pub fn Picture.x_of(self, minute: Int) -> F64? {
  labels = @labels(model.clock(minute))
  x = (try labels.first()).x()
  expect labels.all(label => label.x() == x and label.get("text-anchor") == "middle")
  x
}

// Where to look, and the minute whose count it should show.
pub data Probe { x: F64, minute: Int }

// Looks at both ends of the plot, just before and after each minute, and halfway to the next.
pub fn Picture.probes(self, night: Night) -> List<Probe> {
  [left, right] = @rules()[0].corners() else panic("a rule has two ends")
  var probes: List<Probe> = [
    Probe { x: left.x + precision, minute: -1 },
    Probe { x: right.x - precision, minute: last_minute },
  ]

  heeded = night.without_ignored_rows().rows
  for minute in 0..=last_minute {
    if heeded.any(row => row.minute == minute) { expect @x_of(minute) is not none }
    x = @x_of(minute) else continue
    probes.push(Probe { x: x - precision, minute: minute - 1 })
    probes.push(Probe { x: x + precision, minute })
    if @x_of(minute + 1) is some(next) { probes.push(Probe { x: (x + next) / 2.0, minute }) }
  }

  probes.filter(probe => left.x < probe.x < right.x)
}

// What's drawn between a 100% line and the 0% line beneath it.
pub data Frame { top: F64, bottom: F64, shapes: List<Shape> }

pub fn Picture.frames(self) -> List<Frame> {
  rules = @rules().map(rule => rule.corners()[0].y)
  var frames = List<Frame>()
  for at, full in @labels("100%") {
    top = nearest(rules, full.y())
    bottom = nearest(rules, @labels("0%")[at].y())
    expect (nearest(rules, @labels("50%")[at].y()) - (top + bottom) / 2.0).abs() < precision

    // A label may hang over the edge by half its height.
    shapes = @shapes.filter(shape => match shape.tag {
      "text" => top - 6.0 <= shape.y() <= bottom + 6.0
      "polygon" | "polyline" => shape.corners().all(corner => top <= corner.y <= bottom)
      else => false
    })

    frames.push(Frame { top, bottom, shapes })
  }

  frames.sorted_by(frame => frame.top)
}

fn nearest(heights: [F64], y: F64) -> F64 {
  heights.min_by(height => (height - y).abs()) else panic("a label has a line")
}

// The label with the name of the panel's candidate.
pub fn Frame.name(self, night: Night) -> Shape {
  [name] =
    @shapes.filter(shape => night.candidates.has(shape.text)) else panic("a panel has one name")
  name
}

pub fn Frame.candidate(self, night: Night) -> Int {
  night.candidates.find(@name(night).text) else panic("the name is a candidate's")
}

// Whether `heights` are just these shares, which go from the highest to the lowest.
pub fn Frame.shows(self, heights: [F64], shares: [Share]) -> Bool {
  if heights.size != shares.size { return false }
  for at, height in heights.sorted_by(each => each) {
    due = @bottom + (@top - @bottom) * F64(shares[at].part) / F64(shares[at].whole)
    if not ((height - due).abs() < precision) { return false }
  }

  true
}

// A strip for each region, which is darker while the region is more underrepresented.
import markup
import ./axis { Axis }
import ./election { Election }
import ./legend { Legend, swatch_height, swatch_width }
import ./regions { Coverage, Shortfall, Stretch }
import ./svg { plot_left, plot_right }
import ./timeline { Timeline }
import ./words

const strip_height = 18.0
const strip_spacing = 22.0

table color(shortfall: Shortfall) -> Str {
  :even   => svg.wash
  :slight => "#fbe3b6"
  :clear  => "#f2ad5c"
  :severe => "#c8641b"
}

table meaning(shortfall: Shortfall) -> Str {
  :even   => "fair share or more"
  :slight => "a little short"
  :clear  => "under 80% of its share"
  :severe => "under half of its share"
}

pub fn height(election: Election) -> F64 { F64(election.regions.size) * strip_spacing }

pub fn draw(election: Election, timeline: Timeline, axis: Axis, top: F64) -> Html {
  registered = regions.registered_by_region(election)
  var shapes: Html = ""
  for region, stretches in regions.stretches_by_region(election, timeline.steps) {
    y = top + F64(region) * strip_spacing
    shapes.add(svg.side_name(y + 14.0, election.regions[region], :body, svg.ink))
    shapes.add(strip(stretches, axis, y))
    coverage = Coverage {
      voters_in: timeline.count.voters_in[region],
      registered: registered[region],
    }

    shapes.add(svg.text(plot_right + 10.0, y + 13.0, progress(coverage)))
  }

  shapes
}

// This rounds down, so that 100% means that nobody is missing.
fn progress(coverage: Coverage) -> Text {
  if coverage.registered == 0 { return "no voters" }
  "{words.percent(coverage.voters_in, coverage.registered, :floor)} in"
}

// Each pixel gets the shade that the region had at its middle. With edges on whole pixels, the
// stretches meet exactly, however short they are.
fn strip(stretches: [Stretch], axis: Axis, y: F64) -> Html {
  var shapes = svg.rect(plot_left, y, plot_right - plot_left, strip_height, color(:even))
  for at, span in axis.spans(stretches.map(stretch => stretch.since)) {
    shortfall = stretches[at].shortfall
    (left, right) = (span.left.round(), span.right.round())
    if shortfall == :even or left == right { continue }
    shapes.add(svg.rect(left, y, right - left, strip_height, color(shortfall)))
  }

  // Smoothed edges would leave a pale seam between two stretches.
  "<g shape-rendering=\"crispEdges\">{shapes}</g>\n"
}

pub fn legend(top: F64) -> Html {
  var row = Legend(top)
  for shortfall in Shortfall.all {
    row.add(
      meaning(shortfall),
      x => svg.rect(x, top, swatch_width, swatch_height, color(shortfall)),
    )
  }

  note = "A region has its fair share when it makes up as much of the counted stations' voters as of all registered voters."
  Html.join([row.shapes, svg.text(plot_left, top + 34.0, note)])
}

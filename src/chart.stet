// Lays out the whole picture, from the top down.
import markup
import unicode/wrapping
import ./axis { Axis }
import ./bands
import ./calls
import ./election { Election }
import ./marks
import ./places
import ./race { Race }
import ./strips
import ./svg { lane_spacing, margin, page_width, plot_left, plot_right, px }
import ./timeline { Timeline }
import ./words

pub fn chart(election: Election, timeline: Timeline, race: Race? = none) -> Text {
  axis = Axis(timeline.steps)
  changes = timeline.changes()
  tally = timeline.count.tally()
  var page = Page {}
  page.paragraph(words.headline(election, changes), :title, svg.ink)
  if race is some(known) and words.lineup(election, tally, known) is some(line) {
    // Names in bold can be wider than their estimate, so this line wraps early.
    page.paragraph(line, :name, svg.ink, right: plot_right)
  }

  page.paragraph(words.reason(election, tally), :body, svg.ink)
  page.paragraph(progress(timeline), :body, svg.ink)
  page.paragraph(how_to_read, :body, svg.muted)
  if race is some(known) {
    page.paragraph(places.explanation(known.places), :body, svg.muted)
    page.add(places.legend(page.y + 6.0), 6.0 + places.bar_height)
  }

  flags = calls.arrange_flags(election, changes, axis)
  page.y += 18.0 + calls.flags_height(flags)
  top = page.y
  page.add(calls.lane(election, changes, axis, page.y), lane_spacing)
  var tooltips: Html = ""
  for lane in marks.lanes(election) {
    drawn = lane.draw(election, axis, page.y)
    page.add(take drawn.shapes, lane_spacing)
    tooltips.add(drawn.tooltips)
  }

  page.y += 14.0
  page.add(bands.draw(election, timeline, race, axis, page.y), bands.height(election, race))
  times_under_bands = axis.labels(page.y)
  page.y += 36.0
  page.paragraph("Underrepresented regions", :name, svg.ink)
  page.y += 6.0
  page.add(strips.draw(election, timeline, axis, page.y), strips.height(election))

  // The calls' lines pass over the bands and the strips, and under the times between them.
  page.add(calls.lines_and_flags(election, changes, flags, axis, top, page.y), 0.0)
  page.add(tooltips, 0.0)
  page.add(times_under_bands, 0.0)
  page.add(axis.labels(page.y), 52.0)
  page.add(strips.legend(page.y), 34.0)
  page.document()
}

const how_to_read =
  "The line is the share so far. The band runs from the worst to the best finish still possible. "
    + "It takes more than 50% to win without a runoff."

fn progress(timeline: Timeline) -> Text {
  count = timeline.count
  tally = count.tally()
  "{count.stations_in().with_commas()} of {count.entries.size.with_noun("station")} in · "
    + "{tally.counted().with_noun("vote")} counted · "
    + "{tally.outstanding.with_noun("voter")} outstanding"
}

// `y` is the bottom of what's been drawn so far.
type Page { shapes: List<Html> = [], y: F64 = 12.0 }

fn Page.add(edit self, take shape: Html, height: F64) {
  @shapes.push(shape)
  @y += height
}

fn Page.paragraph(
  edit self,
  text: Str,
  font: svg.Font,
  color: Str,
  right: F64 = page_width - margin,
) {
  for row in wrapping.at_spaces(text, right - margin, word => font.width(word)) {
    @add(svg.text(margin, @y + 1.2 * F64(font.size), row, font, color), 1.55 * F64(font.size))
  }
}

fn Page.document(self) -> Text {
  height = (@y + margin).ceil()
  picture: Html = """
    <svg xmlns="http://www.w3.org/2000/svg" width="{px(page_width)}" height="{px(height)}"
      viewBox="0 0 {px(page_width)} {px(height)}" font-family="Helvetica, Arial, sans-serif">
    {svg.rect(0.0, 0.0, page_width, height, svg.paper)}
    {@shapes}
    </svg>

    """
  picture.xml()
}

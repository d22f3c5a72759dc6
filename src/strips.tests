import ./model { Night, last_minute }
import ./picture { Picture, picture_of }
import ./samples { at_minute, election_with, report }
import ./timeline { replay }

// The North has stations 0 and 2, and the South has 1 and 3.
fn sample() -> Election {
  votes: List<Size> = [1, 1, 1]
  election_with(
    [50, 30, 50, 70],
    [
      report(1, 0, votes),
      report(2, 1, votes),
      report(3, 3, votes),
      report(4, 2, votes),
      report(5, 3, [71, 0, 0]),
    ],
  )
}

test "regions fall behind and catch up, and an impossible correction sets one back" {
  election = sample()
  found = regions.stretches_by_region(election, replay(election).steps)
  expect found.map(
    stretches => stretches.map(each => "{words.clock(each.since)} {each.shortfall.name}").join(", ")
  ) == ["00:03 clear, 00:04 even", "00:01 severe, 00:02 clear, 00:03 even, 00:05 severe"]
}

test "a shortfall that still holds is shaded to the end of its own region's strip" {
  election = sample()
  timeline = replay(election)
  axis = Axis(timeline.steps)
  picture = draw(election, timeline, axis, 0.0).xml()
  left = axis.x(at_minute(5))
  expect picture.contains(
    svg.rect(left, strip_spacing, plot_right - left, strip_height, color(:severe)).xml()
  )
  expect picture.cut_text(">South</text>").1 is some(rest) and rest.contains(">30.0% in<")
}

// The words that the legend has after each color's swatch.
fn legend_of(picture: Picture) -> Map<Text, Text> {
  first = picture.label("fair share or more")
  labels = picture.texts().filter(label => label.y() == first.y())
  var meanings = Map<Text, Text>()
  for swatch in picture.beside(first, "rect").filter(rect => rect.get("fill") != svg.paper) {
    expect not meanings.has(swatch.get("fill"))
    after = labels.filter(label => label.x() > swatch.x())
    meanings[swatch.get("fill")] =
      after.min_by(label => label.x())?.text else panic("a swatch has a label")
  }

  meanings
}

test "at every minute, the legend says of each strip what's true of its region" (seed: u64) {
  night = Night(seed)
  picture = picture_of(night, each(none, 2))
  (meanings, probes) = (legend_of(picture), picture.probes(night))
  for region in night.regions() {
    name = picture.label(region)
    for probe in probes {
      fill = picture.paint_at(name, probe.x).get("fill")
      expect meanings.get(fill) == night.representation(region, probe.minute)
    }
  }
}

test "the strips go by the stations file, and each says how much of it is in" (seed: u64) {
  night = Night(seed)
  picture = picture_of(night, each(none, 2))
  names = night.regions().map(region => picture.label(region))
  expect names == names.sorted_by(name => name.y())
  for name in names {
    counted = night.counted(last_minute, name.text)
    expect picture.beside(name, "text").map(label => label.text)
      == [if counted.whole == 0 { "no voters" } else { "{counted.rounded_down()} in" }]
  }
}

test "a region with one voter missing is never 100% in" {
  election = election_with([each(999, 9_999, (1 << 56) - 1), 0, 1], [report(0, 0, [0, 0, 0])])
  timeline = replay(election)
  expect draw(election, timeline, Axis(timeline.steps), 0.0).xml().contains(">99.9% in<")
}

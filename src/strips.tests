import ./election { Report }
import ./model { Night, last_minute }
import ./picture { Picture, Probe, picture_of }
import ./samples { Few, at_minute, election_with, report, report_at }
import ./timeline { replay }

// The North has stations 0 and 2, and the South has 1 and 3.
fn sample() -> Election {
  votes: List<Size> = [1, 1, 1]
  election_with(
    [50, 30, 50, 70],
    [
      report(1, 0, votes),
      report(2, 1, votes),
      report(3, 3, votes),
      report(4, 2, votes),
      report(5, 3, [71, 0, 0]),
    ],
  )
}

test "regions fall behind and catch up, and an impossible correction sets one back" {
  election = sample()
  found = regions.stretches_by_region(election, replay(election).steps)
  expect found.map(
    stretches => stretches.map(each => "{words.clock(each.since)} {each.shortfall.name}").join(", ")
  ) == ["00:03 clear, 00:04 even", "00:01 severe, 00:02 clear, 00:03 even, 00:05 severe"]
}

test "a shortfall that still holds is shaded to the end of its own region's strip" {
  election = sample()
  timeline = replay(election)
  axis = Axis(timeline.steps)
  picture = draw(election, timeline, axis, 0.0).xml()
  left = axis.x(at_minute(5)).round()
  expect picture.contains(
    svg.rect(left, strip_spacing, plot_right - left, strip_height, color(:severe)).xml()
  )
  expect picture.cut_text(">South</text>").1 is some(rest) and rest.contains(">30.0% in<")
}

// The words that the legend has after each color's swatch.
fn legend_of(picture: Picture) -> Map<Text, Text> {
  first = picture.label("fair share or more")
  labels = picture.texts().filter(label => label.y() == first.y())
  var meanings = Map<Text, Text>()
  for swatch in picture.beside(first, "rect").filter(rect => rect.get("fill") != svg.paper) {
    expect not meanings.has(swatch.get("fill"))
    after = labels.filter(label => label.x() > swatch.x())
    meanings[swatch.get("fill")] =
      after.min_by(label => label.x())?.text else panic("a swatch has a label")
  }

  meanings
}

// The probe's own minute, or two if one ends inside its pixel.
fn minutes_in_pixel(picture: Picture, probe: Probe) -> List<Int> {
  for minute in [probe.minute, probe.minute + 1] {
    if picture.x_of(minute) is some(x) and probe.x.floor() < x < probe.x.floor() + 1.0 {
      return [minute - 1, minute]
    }
  }

  [probe.minute]
}

test "at every minute, the legend says of each strip what's true of its region" (seed: u64) {
  night = Night(seed)
  picture = picture_of(night, each(none, 2))
  (meanings, probes) = (legend_of(picture), picture.probes(night))
  for region in night.regions() {
    name = picture.label(region)
    for probe in probes {
      fill = picture.paint_at(name, probe.x).get("fill")
      expect minutes_in_pixel(picture, probe)
        .any(minute => meanings.get(fill) == night.representation(region, minute))
    }
  }
}

test "the strips go by the stations file, and each says how much of it is in" (seed: u64) {
  night = Night(seed)
  picture = picture_of(night, each(none, 2))
  names = night.regions().map(region => picture.label(region))
  expect names == names.sorted_by(name => name.y())
  for name in names {
    counted = night.counted(last_minute, name.text)
    expect picture.beside(name, "text").map(label => label.text)
      == [if counted.whole == 0 { "no voters" } else { "{counted.rounded_down()} in" }]
  }
}

test "a region with one voter missing is never 100% in" {
  election = election_with([each(999, 9_999, (1 << 56) - 1), 0, 1], [report(0, 0, [0, 0, 0])])
  timeline = replay(election)
  expect draw(election, timeline, Axis(timeline.steps), 0.0).xml().contains(">99.9% in<")
}

// In ten hours, a pixel is about 47 seconds.
type Wait = Int where 0 <= it <= 7
const waits = [1ms, 1s, 2s, 7s, 23s, 47s, 61s, 5m]

// After a wait, one of South's three stations is counted, or is outstanding again. That's done
// `times` times over, so South can change its shade many times in a pixel, or once in many.
data Burst { wait: Wait, station: Few, times: Times }
type Times = Int where 1 <= it <= 100

fn restless_south(bursts: [Burst]) -> Election {
  var reports: List<Report> = [report(0, 0, [1, 1, 1]), report(600, 2, [1, 1, 1])]
  var time = at_minute(1), is_in = [false, false, false]
  for burst in bursts {
    for _ in 0..burst.times {
      time += waits[burst.wait]
      is_in[burst.station] = not is_in[burst.station]
      votes: Size = if is_in[burst.station] { 1 } else { 99 }
      reports.push(report_at(time, 2 * burst.station + 1, [votes, 0, 0]))
    }
  }

  election_with([70, 15, 30, 35, 0, 50], reports)
}

test "each pixel of a strip has a shade that its region had in that pixel" (bursts: List<Burst>) {
  election = restless_south(bursts)
  timeline = replay(election)
  axis = Axis(timeline.steps)
  picture = Picture(draw(election, timeline, axis, 0.0).xml())
  for region, stretches in regions.stretches_by_region(election, timeline.steps) {
    row = picture.beside(picture.label(election.regions[region]), "rect").map(rect => rect.patch())
    changes = stretches.map(stretch => axis.x(stretch.since))
    shades = [Shortfall.even] + stretches.map(stretch => stretch.shortfall)
    var left = plot_left
    while left < plot_right {
      first = changes.partition_point(x => x <= left)
      had = shades[first..=changes.partition_point(x => x < left + 1.0)]
      for x in [left + 0.01, left + 0.5, left + 0.99] {
        paint = row.last_where(patch => patch.left < x < patch.right)?.color
        expect had.any(shade => paint == color(shade))
      }

      left += 1.0
    }
  }
}

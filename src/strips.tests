import ./samples { at_minute, election_with, report }
import ./timeline { replay }

// The North has stations 0 and 2, and the South has 1 and 3.
fn sample() -> Election {
  votes: List<Size> = [1, 1, 1]
  election_with(
    [50, 30, 50, 70],
    [
      report(1, 0, votes),
      report(2, 1, votes),
      report(3, 3, votes),
      report(4, 2, votes),
      report(5, 3, [71, 0, 0]),
    ],
  )
}

test "regions fall behind and catch up, and an impossible correction sets one back" {
  election = sample()
  found = stretches_by_region(replay(election).steps, regions.registered_by_region(election))
  expect found.map(
    stretches => stretches.map(each => "{words.clock(each.since)} {each.shortfall.name}").join(", ")
  ) == ["00:03 clear, 00:04 even", "00:01 severe, 00:02 clear, 00:03 even, 00:05 severe"]
}

test "a shortfall that still holds is shaded to the end of its own region's strip" {
  election = sample()
  timeline = replay(election)
  axis = Axis(timeline.steps)
  picture = draw(election, timeline, axis, 0.0).xml()
  left = axis.x(at_minute(5))
  expect picture.contains(
    svg.rect(left, strip_spacing, plot_right - left, strip_height, color(:severe)).xml()
  )
  expect picture.cut_text(">South</text>").1 is some(rest) and rest.contains(">30.0% in<")
}

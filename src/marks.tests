import ./samples { at_minute, election_with, report }
import ./timeline { replay }

// One station keeps correcting itself, which makes and withdraws a call by turns.
fn flip_flops(minutes: [u8]) -> Election {
  times = minutes.sorted()
  election_with([100, 50], List.filled_by(times.size, at => report(times[at], 0, [
    if at % 2 == 0 { 90 } else { 9 },
    5,
    5,
  ])))
}

test "flags stay on the page and never overlap" (minutes: List<u8>) {
  election = flip_flops(minutes)
  timeline = replay(election)
  flags = place_flags(election, timeline.changes(), Axis(timeline.steps))
  for at, flag in flags {
    expect flag.left >= 0.0 and flag.left + flag.width <= svg.page_width
    expect flags[..at].all(
      earlier => earlier.row != flag.row or earlier.left + earlier.width < flag.left
    )
  }
}

test "every change has a line at its time, and only a standing call's is solid" {
  size = each(1, 2, 20, 21)
  election = flip_flops(List.filled_by(size, minute => u8(minute)))
  timeline = replay(election)
  (changes, axis) = (timeline.changes(), Axis(timeline.steps))
  picture = draw(election, changes, place_flags(election, changes, axis), axis, 300.0, 400.0).xml()
  for minute in 0..size {
    expect picture.contains(" {svg.px(axis.x(at_minute(minute)))},400.0\"")
  }

  expect picture.count(`stroke-dasharray="none"`) == size % 2
}

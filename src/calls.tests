import ./model { Call, Night }
import ./picture { Picture, picture_of, precision }
import ./samples { at_minute, election_with, report }
import ./timeline { replay }

// One station keeps correcting itself, which makes and withdraws a call over and over.
fn flip_flops(minutes: [u8]) -> Election {
  times = minutes.sorted()
  election_with([100, 50], List.filled_by(times.size, at => report(times[at], 0, [
    if at % 2 == 0 { 90 } else { 9 },
    5,
    5,
  ])))
}

test "flags stay on the page and never overlap" (minutes: List<u8>) {
  election = flip_flops(minutes)
  timeline = replay(election)
  flags = arrange_flags(election, timeline.changes(), Axis(timeline.steps))
  for at, flag in flags {
    expect flag.left >= 0.0 and flag.left + flag.width <= svg.page_width
    expect flags[..at].all(
      earlier => earlier.row != flag.row or earlier.left + earlier.width < flag.left
    )
  }
}

test "every change has a line at its time, and only that of a call that still holds is solid" {
  size = each(1, 2, 20, 21)
  election = flip_flops(List.filled_by(size, minute => u8(minute)))
  timeline = replay(election)
  (changes, axis) = (timeline.changes(), Axis(timeline.steps))
  picture = lines_and_flags(
    election,
    changes,
    arrange_flags(election, changes, axis),
    axis,
    300.0,
    400.0,
  ).xml()
  for minute in 0..size {
    expect picture.contains(" {svg.px(axis.x(at_minute(minute)))},400.0\"")
  }

  expect picture.count(`stroke-dasharray="none"`) == size % 2
}

test "the flags go to the last eight changes" {
  election = flip_flops(List.filled_by(10, minute => u8(minute)))
  timeline = replay(election)
  flags = arrange_flags(election, timeline.changes(), Axis(timeline.steps))
  expect flags.map(flag => flag.text.first_bytes(5)).join(" ")
    == "00:02 00:03 00:04 00:05 00:06 00:07 00:08 00:09"
}

// A win has the color of the winner's name.
fn ink_for(call: Call, night: Night, picture: Picture) -> Text {
  match call {
    :win(winner) => picture.label(night.candidates[winner]).get("fill")
    :runoff => svg.ink
    :open => svg.muted
  }
}

test "the bar is filled just while a result is certain, and pale if that didn't last" (seed: u64) {
  night = Night(seed)
  picture = picture_of(night, each(none, 2))
  changes = night.changes()
  for probe in picture.probes(night) {
    paint = picture.paint_at(picture.label("Result certain"), probe.x)
    call = night.at(probe.minute).call()
    if call == :open {
      expect paint.get("fill") == svg.wash
    } else {
      expect paint.get("fill") == ink_for(call, night, picture)
      expect paint.is_pale == changes.any(change => change.minute > probe.minute)
    }
  }
}

fn told(night: Night, change: model.Change) -> Text {
  "{model.clock(change.minute)} · {night.change_news(change)}"
}

test "each change has a line through every panel at its minute, and a flag on it" (seed: u64) {
  night = Night(seed)
  picture = picture_of(night, each(none, 2))
  changes = night.changes()
  frames = picture.frames()
  lines = picture.shapes.filter(shape => shape.tag == "polyline" and shape.tooltip != "")
  expect lines.map(line => line.tooltip) == changes.map(change => told(night, change))
  expect picture.texts().count(label => label.text.get(2) == ':' and label.text.contains(" · "))
    == changes.size

  for at, change in changes {
    stands = at == changes.size - 1 and change.after != :open
    [top, bottom] = lines[at].corners() else panic("a line has two ends")
    expect picture.x_of(change.minute) == top.x and bottom.x == top.x
    expect frames.all(frame => top.y < frame.top and frame.bottom < bottom.y)
    expect lines[at].get("stroke") == ink_for(change.after, night, picture)
    expect (lines[at].get("stroke-dasharray") == "none") == stands

    warning = if stands or change.after == :open { "" } else { " (later withdrawn)" }
    flag = picture.label(told(night, change) + warning)
    cloth = picture.paint_at(flag, flag.x())
    expect cloth.y() == top.y and picture.paint_at(flag, top.x - precision) == cloth
    expect cloth.get("fill")
      == if stands { ink_for(change.after, night, picture) } else { svg.wash }
  }
}

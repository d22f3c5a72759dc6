import ./model { Night, Share, last_minute }
import ./picture { picture_of }

test "at every minute, each panel shows its own candidate's band and share" (seed: u64) {
  night = Night(seed)
  picture = picture_of(night, each(none, 2))
  frames = picture.frames()
  expect frames.size == night.candidates.size
  for probe in picture.probes(night) {
    tally = night.at(probe.minute)
    for frame in frames {
      candidate = frame.candidate(night)
      ink = frame.name(night).get("fill")
      tints = frame.shapes.filter(shape => shape.tag == "polygon")
      lines = frame.shapes.filter(shape => shape.get("stroke") == ink)
      edges = lines.filter(line => line.number("stroke-width") < 2.0)
      bold = lines.filter(line => line.number("stroke-width") >= 2.0)

      (worst, best) = tally.range(candidate)
      expect tints.map(tint => tint.get("fill")) == [ink]
      expect frame.shows(tints[0].heights_at(probe.x), [best, worst])
      expect frame.shows(edges.flat_map(edge => edge.heights_at(probe.x)), [best, worst])

      shares = [tally.share(candidate)].filter(share => share.whole > 0)
      expect frame.shows(bold.flat_map(line => line.heights_at(probe.x)), shares)
    }
  }
}

test "the panels go by votes, and each gives its candidate's latest figures" (seed: u64) {
  night = Night(seed)
  tally = night.at(last_minute)
  frames = picture_of(night).frames()
  order = frames.map(frame => frame.candidate(night))
  expect order == List.filled_by(night.candidates.size, at => at).sorted_by(at => -tally.votes[at])
  expect Set.of(frames.map(frame => frame.name(night).get("fill"))).size == frames.size

  for rank, frame in frames {
    candidate = order[rank]
    (worst, best) = tally.range(candidate)
    var expected: List<Text> = [
      "0%",
      "50%",
      "100%",
      night.candidates[candidate],
      tally.share(candidate).rounded(),
      tally.votes[candidate].with_noun("vote"),
    ]

    if tally.missing == 0 {
      expected.push(night.closing_words())
    } else {
      expected.extend(["best {best.rounded_up()}", "worst {worst.rounded_down()}"])
    }

    texts = frame.shapes.filter(shape => shape.tag == "text")
    expect texts.map(shape => shape.text).sorted() == expected.sorted()
  }
}

test "each panel has one dotted line, at 50%" {
  for frame in picture_of(Night(1)).frames() {
    dotted = frame.shapes.filter(shape => shape.get("stroke-dasharray") is not "" | "none")
    heights = dotted.flat_map(line => line.heights_at(plot_right - 1.0))
    expect frame.shows(heights, [Share { part: 1, whole: 2 }])
  }
}

import ./model { Night }
import ./picture { Frame, Picture, Shape, picture_of }

// The rectangles just under a panel, in the order that they're painted in.
fn bar_under(frame: Frame, picture: Picture) -> List<Shape> {
  picture.shapes.filter(
    shape => shape.tag == "rect"
      and frame.bottom < shape.patch().top
      and shape.patch().bottom <= frame.bottom + 20.0
  )
}

// How a piece of a bar looks without its colors: the height and the paleness of each layer.
fn look(rects: [Shape]) -> List<(Text, Bool)> {
  rects.map(rect => (rect.get("height"), rect.is_pale))
}

fn look_in_legend(picture: Picture, meaning: Str) -> List<(Text, Bool)> {
  label = picture.label(meaning)
  x = label.x() - 15.0
  look(
    picture.beside(label, "rect")[1..].filter(rect => rect.patch().left < x < rect.patch().right)
  )
}

test "the legend gives the places, and its samples differ without color" {
  picture = picture_of(Night(1), 3)
  expect picture.texts().any(
    line => line.text.starts_with(
      "The runoff has 3 places. Through means winning or reaching the runoff"
    )
  )

  meanings: [Str] = [
    "through",
    "out",
    "in doubt",
    "through, until a correction",
    "out, until a correction",
  ]
  expect Set.of(meanings.map(meaning => look_in_legend(picture, meaning))).size == meanings.size
  for meaning in meanings {
    expect look_in_legend(picture, meaning).any(layer => layer.1) == meaning.contains("until")
  }
}

test "at every minute, each bar shows its candidate's standing as the legend does" (seed: u64) {
  night = Night(seed)
  places = 2 + Int(seed % 3)
  picture = picture_of(night, places)
  turns = night.turns(places)
  probes = picture.probes(night)
  for frame in picture.frames() {
    candidate = frame.candidate(night)
    own = turns.filter(turn => turn.candidate == candidate)
    bar = bar_under(frame, picture)
    for probe in probes {
      layers = bar.filter(rect => rect.patch().left < probe.x < rect.patch().right)
      began = own.last_where(turn => turn.minute <= probe.minute)
      if began is some(turn) and turn.after != :in_doubt {
        var meaning = "{turn.after.name}"
        var tooltip = "{model.clock(turn.minute)} · {night.turn_news(turn)}"
        if own.first_where(later => later.minute > probe.minute) is some(ending) {
          meaning += ", until a correction"
          tooltip += " (taken back at {model.clock(ending.minute)})"
        }

        expect look(layers) == look_in_legend(picture, meaning)
        expect layers[1].tooltip == tooltip
      } else {
        expect look(layers) == look_in_legend(picture, "in doubt")
      }
    }
  }
}

test "the chart has the summary's words, under the headline and in each panel" (seed: u64) {
  night = Night(seed)
  places = 2 + Int(seed % 3)
  picture = picture_of(night, places)
  plain = picture_of(night)
  lines = picture.texts().map(line => line.text)
  expect lines[0] == night.headline()
  expect lines[1] == (night.lineup(places) else plain.texts()[1].text)

  // A panel has the same labels as without places, and then the standing.
  frames = picture.frames()
  for at, without in plain.frames() {
    usual = without.shapes.filter(shape => shape.tag == "text").map(shape => shape.text)
    labels = frames[at].shapes.filter(shape => shape.tag == "text").map(shape => shape.text)
    candidate = without.candidate(night)
    expect labels[..usual.size] == usual
    expect labels[usual.size..].join(" ") == night.last_words(candidate, places)
  }
}

test "the longest standings take two rows, clear of the scale" {
  votes = each(1, 13, 1200, 12_345_678, 1 << 56).with_noun("more vote")
  text = each("needs {votes} to be through", "through since 10 Nov 2026 20:05:00.900")
  rows = Picture(caption(text, 100.0).xml()).texts().map(row => row.text)
  expect rows.size == 2 and rows.join(" ") == text and not rows.has("through")
  expect rows.all(row => margin + svg.Font.label.width(row) < plot_left - 30.0)
}

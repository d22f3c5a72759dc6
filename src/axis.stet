// The time axis, which the bands, the marks and the strips share.
import markup
import time
import ./svg { Pen, plot_left, plot_right }
import ./timeline { Step }
import ./words

pub type Axis { start: Moment, length: Duration, ticks: List<Moment> }

const max_intervals = 11
const round_intervals = [1m, 2m, 5m, 10m, 15m, 30m, 1h, 2h, 3h, 6h, 12h]

// Leaves room at both ends, to show the count before the first report and after the last.
pub fn Axis.new(steps: [Step]) -> Axis {
  if steps.is_empty() { return Axis { start: Moment.epoch(), length: 1m, ticks: [] } }

  span = steps[steps.size - 1].time - steps[0].time
  room = max(span / 30, 1m)
  start = steps[0].time - room
  length = span + room * 2
  Axis { start, length, ticks: round_times(start, length) }
}

fn round_times(start: Moment, length: Duration) -> List<Moment> {
  least = length / max_intervals
  whole_days = 24h * least.ms().ceil_div(24h.ms())
  interval = (round_intervals.first_where(each => each >= least) else whole_days).ms()
  var ticks = List<Moment>()
  for tick in start.ms().ceil_div(interval)..=(start + length).ms().floor_div(interval) {
    ticks.push(Moment.from_ms(tick * interval))
  }

  ticks
}

pub fn Axis.x(self, moment: Moment) -> F64 {
  plot_left + (plot_right - plot_left) * (moment - @start).float_seconds() / @length.float_seconds()
}

// Where a stretch of time lies across the plot.
pub data Span { left: F64, right: F64 }

// The stretches that begin at these times. Each runs to the next, and the last to the plot's edge.
pub fn Axis.spans(self, starts: [Moment]) -> List<Span> {
  edges = starts.map(start => @x(start))
  List.filled_by(edges.size, at => Span {
    left: edges[at],
    right: edges.get(at + 1) else plot_right,
  })
}

// This is never rounded to nothing, or a run of short stretches would leave a hole in a bar.
pub fn Span.visible_width(self) -> F64 { max(@right - @left, 0.1) }

pub fn Axis.grid(self, top: F64, bottom: F64) -> Html {
  Html.join(@ticks.map(tick => svg.down(@x(tick), top, bottom, Pen { color: svg.grid })))
}

// Each tick shows the clock, and the first of each day has the date beneath it.
pub fn Axis.labels(self, top: F64) -> Html {
  var labels: Html = ""
  for at, tick in @ticks {
    labels.add(label(@x(tick), top + 18.0, words.clock(tick)))
    if at == 0 or time.date(tick) != time.date(@ticks[at - 1]) {
      labels.add(label(@x(tick), top + 33.0, words.day_and_year(tick)))
    }
  }

  labels
}

// The patch of paper hides any line that would strike through the text.
fn label(x: F64, y: F64, text: Str) -> Html {
  width = svg.Font.small.width(text)
  patch = svg.rect(x - width / 2.0, y - 12.0, width, 15.0, svg.paper)
  Html.join([patch, svg.text(x, y, text, anchor: :middle)])
}

test "a stretch runs to the next, and the last to the edge of the plot" {
  axis = Axis { start: Moment.epoch(), length: 2h, ticks: [] }
  middle = (plot_left + plot_right) / 2.0
  expect axis.spans([]).is_empty()
  expect axis.spans([Moment.epoch(), Moment.epoch() + 1h])
    == [Span { left: plot_left, right: middle }, Span { left: middle, right: plot_right }]
}

test "ticks fall on round times" {
  expect round_times(Moment.epoch() + 7m, 3h).map(tick => words.clock(tick))
    == ["00:30", "01:00", "01:30", "02:00", "02:30", "03:00"]
}

test "a count of any length has a readable number of ticks" (seconds: u32) {
  length = 2m + Duration.from_seconds(seconds)
  expect 2 <= round_times(Moment.epoch() + 1s, length).size <= 12
}

// Draws the histogram of timing errors, and the clock's speed along the recording.
import markup
import ./analysis { Analysis, Speed }
import ./histogram { Histogram }
import ./plot { Plot, box, label, path }
import ./trace { Range }

const height = 180.0

fn key(plot: Plot, from_right: F64, class: Str, words: Str) -> Html {
  (x, base) = (plot.right() - from_right, plot.top - 10.0)
  "{path(class, box(x, base - 9.0, x + 9.0, base))}{label(x + 14.0, base, "note", words)}"
}

// The rare errors in the tails are the ones that cause misreads, so even one is drawn tall enough
// to see.
fn bar_pixels(plot: Plot, count: Int) -> F64 {
  if count == 0 { 0.0 } else { max((plot.bottom() - plot.y(F64(count))).round(), 2.0) }
}

pub fn draw_errors(histogram: Histogram, left: F64, top: F64, width: F64) -> Html {
  bins = histogram.rising.size
  var tallest = 5  // With less, the axis would show fractions of a transition.
  for bin in 0..bins {
    tallest = max(tallest, histogram.rising[bin] + histogram.falling[bin])
  }

  across = Range { low: -histogram.reach, high: histogram.reach }
  plot = Plot {
    left,
    top,
    width,
    height,
    across,
    up: Range { low: 0.0, high: 1.08 * F64(tallest) },
  }

  var rising = "", falling = ""
  bin_width = width / F64(bins)
  for bin in 0..bins {
    x = left + F64(bin) * bin_width
    joint = plot.bottom() - bar_pixels(plot, histogram.rising[bin])
    rising += box(x, joint, x + bin_width - 1.0, plot.bottom())
    falling += box(x, joint - bar_pixels(plot, histogram.falling[bin]), x + bin_width - 1.0, joint)
  }

  Html.join([
    plot.frame("Timing errors", "bits early (-) or late (+)", "transitions"),
    key(plot, 112.0, "rising", "rising"),
    key(plot, 48.0, "falling", "falling"),
    path("rising", rising),
    path("falling", falling),
  ])
}

// The line has two points for each pixel however long the recording is, and breaks at each gap.
fn speed_line(plot: Plot, speeds: [Speed]) -> Text {
  var steps = ""
  var reached: F64? = none
  for column in speeds.chunks_by(speed => plot.x(speed.start).floor()) {
    (start, end) = (column[0].start, column[column.size - 1].end)
    heights = column.map(speed => plot.y(speed.percent)).sorted_by(y => y)
    pen = if reached == start { "L" } else { "M" }
    steps += "{pen}{plot.x((start + end) / 2.0)} {heights[0]}V{heights[heights.size - 1]}"
    reached = end
  }

  steps
}

// Marks stretches of time, each at least two pixels wide, from `top` down.
fn bands(plot: Plot, stretches: [(F64, F64)], top: F64) -> Text {
  var boxes = stretches.map(((start, end)) => {
    left = plot.x(start).floor()
    box(left, top, max(plot.x(end).ceil(), left + 2.0), plot.bottom())
  })

  boxes.dedup()
  boxes.join("")
}

pub fn draw_speed(analysis: Analysis, left: F64, top: F64, width: F64) -> Html {
  recording = analysis.recording
  (slowest, fastest) = analysis.speed_range()
  reach = 1.3 * max(max(-slowest, fastest), 0.1)
  across = Range { low: 0.0, high: F64(recording.samples.size - 1) }
  plot = Plot { left, top, width, height, across, up: Range { low: -reach, high: reach } }
  (unit, labeled) = if recording.rate is some(rate) {
    start = recording.start_seconds
    ("seconds", Range { low: start, high: start + across.high / rate })
  } else {
    ("samples", across)
  }

  var parts: List<Html> = [
    Plot { ..plot, across: labeled }.frame("Clock speed", unit, "% faster than usual"),
    key(plot, 66.0, "lost", "clock lost"),
    path("lost", bands(plot, analysis.timeline.gaps.map(gap => (gap.start, gap.end)), top)),
    path("speed", speed_line(plot, analysis.speeds)),
  ]

  if analysis.keep_out is some(keep_out) {
    stretches = keep_out.intruders.map(bit => (bit.start, bit.end))
    parts.push(key(plot, 200.0, "intruder", "keep-out entered"))
    parts.push(path("intruder", bands(plot, stretches, plot.bottom() - 16.0)))
  }

  Html.join(parts)
}

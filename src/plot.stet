// A rectangle of the chart with two axes, and the marks that can be drawn in it.
import markup
import ./report
import ./trace { Range }

pub data Plot { left: F64, top: F64, width: F64, height: F64, across: Range, up: Range }

// A viewer can't draw to a point that's extremely far off the page.
fn pixel(position: F64) -> F64 { position.clamp(-1e6, 1e6).round_to(1) }

pub fn Plot.x(self, value: F64) -> F64 {
  pixel(@left + (value - @across.low) / @across.size() * @width)
}

pub fn Plot.y(self, value: F64) -> F64 { pixel(@top + (@up.high - value) / @up.size() * @height) }
pub fn Plot.right(self) -> F64 { @left + @width }
pub fn Plot.bottom(self) -> F64 { @top + @height }

pub fn label(x: F64, y: F64, class: Str, words: Str) -> Html {
  "<text x='{x}' y='{y}' class='{class}'>{words}</text>\n"
}

pub fn path(class: Str, steps: Str) -> Html { "<path class='{class}' d='{steps}'/>\n" }

// The steps of a path around a rectangle.
pub fn box(left: F64, top: F64, right: F64, bottom: F64) -> Text {
  "M{left} {top}H{right}V{bottom}H{left}z"
}

pub fn Plot.outline(self) -> Text { box(@left, @top, @right(), @bottom()) }

// Returns round values and their labels, which cut the range into at most `most` parts.
fn ticks(range: Range, most: F64) -> List<(F64, Text)> {
  least_step = range.size() / most
  power = 10.0.pow(least_step.log10().floor())
  step = power * ([1.0, 2.0, 5.0].first_where(factor => factor * power >= least_step) else 10.0)
  slack = 1e-9  // Rounding mustn't drop a tick that's at an end of the range.
  (first, last) = ((range.low / step - slack).ceil(), (range.high / step + slack).floor())
  List.filled_by((last - first + 1.0).to_int_clamped(0, 100), i => {
    value = (first + F64(i)) * step
    (value, report.number(value, step).with_commas())
  })
}

// Draws the background, the grid and the labels.
pub fn Plot.frame(self, title: Str, across_title: Str, up_title: Str) -> Html {
  var grid = "", labels = List<Html>()
  for (value, words) in ticks(@across, @width / 60.0) {
    grid += "M{@x(value)} {@top}V{@bottom()}"
    labels.push(label(@x(value), @bottom() + 18.0, "note middle", words))
  }

  for (value, words) in ticks(@up, @height / 36.0) {
    grid += "M{@left} {@y(value)}H{@right()}"
    labels.push(label(@left - 8.0, @y(value) + 4.0, "note end", words))
  }

  labels.push(label(@left, @top - 10.0, "heading", title))
  labels.push(label(@left + @width / 2.0, @bottom() + 38.0, "note middle", across_title))
  upright = label(-@top - @height / 2.0, @left - 58.0, "note middle", up_title)
  "{path("screen", @outline())}{path("grid", grid)}{labels}<g transform='rotate(-90)'>{upright}</g>"
}

test "ticks fall on round numbers, up to both ends" {
  expect ticks(Range { low: -0.3, high: 0.3 }, 7.0).map(tick => tick.1)
    == ["-0.3", "-0.2", "-0.1", "0.0", "0.1", "0.2", "0.3"]
  expect ticks(Range { low: 10.0, high: 4500.0 }, 4.0).map(tick => tick.1) == ["2,000", "4,000"]
}

test "values rise to the right and upward" {
  range = Range { low: 0.0, high: 4.0 }
  plot = Plot { left: 10.0, top: 20.0, width: 400.0, height: 200.0, across: range, up: range }
  expect (plot.x(1.0), plot.y(1.0)) == (110.0, 170.0)
}

// Draws the eye, with the keep-out shape and the measurements on top of it.
import colors
import markup
import ./analysis { Analysis }
import ./density { rows }
import ./opening { Opening }
import ./plot { Plot, box, label, path }
import ./report
import ./trace { Range, strips }

const cell_pixels = 2
const shades = 24

// The darkest shade is well above the background, since a single stray bit is what matters most.
fn color_of(shade: Int) -> colors.Color {
  level = F64(shade) / F64(shades - 1)
  hue = (262.0 - 150.0 * level).to_radians()
  colors.oklab(0.46 + 0.51 * level, 0.12 * hue.cos(), 0.12 * hue.sin())
}

// A plain logarithm would give most of the eye the same few pale shades.
fn shade_of(count: Int, most: Int) -> Int? {
  if count == 0 { return none }
  level = (F64(count).ln() / F64(most + 1).ln()).powi(2)
  (F64(shades) * level).to_int_clamped(0, shades - 1)
}

// Shows all of the signal, except for a spike that would squash the eye.
fn view_of(analysis: Analysis) -> Range {
  levels = analysis.levels
  var low = levels.low, high = levels.high
  for volts in analysis.recording.samples {
    low = min(low, volts)
    high = max(high, volts)
  }

  Range {
    low: max(low, levels.low - 0.5 * levels.swing()) - 0.08 * levels.swing(),
    high: min(high, levels.high + 0.5 * levels.swing()) + 0.08 * levels.swing(),
  }
}

// The overlay is repeated for half a bit on each side, so that both crossings are seen whole.
fn cells(plot: Plot, columns: [List<Int>], most: Int) -> Html {
  var outlines: List<Text> = List.filled(shades, "")
  for x in 0..2 * strips {
    var y = 0
    for run in columns[(x + strips / 2) % strips].chunks_by(count => shade_of(count, most)) {
      if shade_of(run[0], most) is some(shade) { outlines[shade] += "M{x} {y}h1v{run.size}h-1z" }
      y += run.size
    }
  }

  var layers = List<Html>()
  for shade, outline in outlines {
    layers.push("<path fill='{color_of(shade)}' d='{outline}'/>\n")
  }

  placing = "translate({plot.left} {plot.top}) scale({cell_pixels})"
  "<g transform='{placing}' shape-rendering='crispEdges'>{layers}</g>\n"
}

fn color_key(plot: Plot, most: Int) -> Html {
  (left, base) = (plot.right() - 60.0 - 5.0 * F64(shades), plot.top - 10.0)
  var parts: List<Html> = [
    label(left - 6.0, base, "note end", "bits through a point: 1"),
    label(plot.right() - 54.0, base, "note", most.with_commas()),
  ]

  for shade in 0..shades {
    x = left + 5.0 * F64(shade)
    parts.push("<path fill='{color_of(shade)}' d='{box(x, base - 9.0, x + 5.0, base)}'/>")
  }

  Html.join(parts)
}

fn rulers(plot: Plot, analysis: Analysis, opening: Opening) -> Html {
  (x, y) = (plot.x(opening.best_phase()), plot.y(opening.best_volts))
  (left, right) = (plot.x(opening.phases().low), plot.x(opening.phases().high))
  top = max(plot.y(opening.clear.high), plot.top)
  bottom = min(plot.y(opening.clear.low), plot.bottom())
  Html.join([
    path("ruler", "M{left} {y}H{right}m0 -5v10M{left} {y}m0 -5v10"),
    path("ruler", "M{x} {top}V{bottom}m-5 0h10M{x} {top}m-5 0h10"),
    "<circle class='best' cx='{x}' cy='{y}' r='6'/>\n",
    label(
      x + 10.0,
      min((y + top) / 2.0, y - 12.0),
      "halo",
      report.volts(analysis, opening.clear.size()),
    ),
    label(x - 12.0, y + 20.0, "halo end", report.bits(opening.phases().size())),
  ])
}

pub fn draw(analysis: Analysis, left: F64, top: F64) -> Html {
  plot = Plot {
    left,
    top,
    width: F64(2 * strips * cell_pixels),
    height: F64(rows * cell_pixels),
    across: Range { low: -0.5, high: 1.5 },
    up: view_of(analysis),
  }

  columns = density.overlay(analysis.recording.samples, analysis.timeline.bits, plot.up)
  most = columns.filter_map(column => column.max()).max() else panic("the grid has cells")
  var marks = List<Html>()
  if analysis.keep_out is some(keep_out) {
    points = keep_out.corners.map(corner => "{plot.x(corner.phase)} {plot.y(corner.volts)}")
    marks.push(path("shape", "M{points.join("L")}z"))
  }

  if analysis.opening is some(opening) { marks.push(rulers(plot, analysis, opening)) }
  Html.join([
    plot.frame(
      "{analysis.timeline.bits.size.with_noun("bit")} overlaid",
      "time within the bit",
      "volts",
    ),
    color_key(plot, most),
    cells(plot, columns, most),
    "<clipPath id='eye'><path d='{plot.outline()}'/></clipPath><g clip-path='url(#eye)'>{marks}</g>\n",
  ])
}

// Lays out the whole chart as an SVG file.
import markup
import ./analysis { Analysis }
import ./eye_plot
import ./plot { box, label, path }
import ./report
import ./timing_plots

const style: Html = embed "style.html"
const width = 1200.0
const height = 910.0
const most_listed = 5  // The report lists every intruder.

// One finding in the column beside the eye.
type Card { heading: Text, figure: Text, color: Text = "", notes: List<Text> }

fn opening_cards(analysis: Analysis) -> List<Card> {
  opening = analysis.opening
    else return [Card { heading: "Opening", figure: "closed", notes: ["no point reads every bit"] }]

  share = report.number(100.0 * opening.clear.size() / analysis.levels.swing(), 1.0)
  clear_volts = report.volts(analysis, opening.clear.size())
  [
    Card {
      heading: "Opening",
      figure: "{clear_volts} × {report.bits(opening.phases().size())}",
      notes: ["the worst bits leave {share}% of the swing"],
    },
    Card {
      heading: "Best reading",
      figure: report.best_reading(analysis, opening),
      color: "best",
      notes: ["marked by the ring"],
    },
  ]
}

fn timing_card(analysis: Analysis) -> Card {
  Card {
    heading: "Timing error",
    figure: "{report.bits(analysis.histogram.rms)} rms",
    notes: ["the worst is {report.signed(analysis.histogram.worst, 0.001)} bit"],
  }
}

fn lost_card(analysis: Analysis) -> Card {
  heading = "Clock lost"
  gaps = analysis.timeline.gaps
  if gaps.is_empty() {
    return Card { heading, figure: "never", notes: ["every whole bit is overlaid"] }
  }

  Card {
    heading,
    figure: gaps.size.with_noun("stretch", "stretches"),
    color: "lost",
    notes: ["about {gaps.sum(gap => gap.bit_count).with_noun("bit")} left out"],
  }
}

fn keep_out_card(analysis: Analysis) -> Card {
  heading = "Keep-out shape"
  keep_out = analysis.keep_out else return Card { heading, figure: "not given", notes: [] }
  intruders = keep_out.intruders
  if intruders.is_empty() { return Card { heading, figure: "clear", notes: [] } }

  var notes = intruders.first_items(most_listed).map(bit => report.bit_position(analysis, bit))
  if intruders.size > most_listed {
    notes.push("and {(intruders.size - most_listed).with_commas()} more in the report")
  }

  Card { heading, figure: "entered by {intruders.size.with_noun("bit")}", color: "intruder", notes }
}

fn findings(analysis: Analysis, left: F64, top: F64) -> Html {
  others: List<Card> = [timing_card(analysis), lost_card(analysis), keep_out_card(analysis)]
  var parts = List<Html>(), y = top
  for card in opening_cards(analysis) + others {
    parts.push(label(left, y, "heading", card.heading))
    parts.push(label(left, y + 28.0, "figure {card.color}", card.figure))
    for i, note in card.notes {
      parts.push(label(left, y + 48.0 + 17.0 * F64(i), "note", note))
    }

    y += 90.0
  }

  Html.join(parts)
}

pub fn svg(analysis: Analysis, name: Str) -> Text {
  title = "Eye diagram of {name}"
  parts: List<Html> = [
    path("page", box(0.0, 0.0, width, height)),
    label(84.0, 44.0, "title", title),
    label(84.0, 66.0, "note", report.pace(analysis)),
    eye_plot.draw(analysis, 84.0, 110.0),
    findings(analysis, 920.0, 100.0),
    timing_plots.draw_errors(analysis.histogram, 84.0, 672.0, 357.0),
    timing_plots.draw_speed(analysis, 540.0, 672.0, 620.0),
  ]

  page: Html = """
    <svg xmlns='http://www.w3.org/2000/svg' width='{width}' height='{height}' viewBox='0 0 {width} {height}'>
    <title>{title}</title>
    {style}{parts}</svg>

    """
  page.xml()
}

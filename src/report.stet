// Puts an analysis into words.
import ./analysis { Analysis }
import ./opening { Opening }
import ./timeline { Bit, Gap }
import ./trace

// Prints a number with enough places to show a change of `step`, and never as -0.
pub fn number(value: F64, step: F64) -> Text {
  text = value.to_fixed((-step.log10() - 1e-9).ceil().to_int_clamped(0, 100))
  if text.to_float() == 0.0 { text.trim_prefix("-") } else { text }
}

pub fn signed(value: F64, step: F64) -> Text {
  text = number(value, step)
  if value > 0.0 and text.to_float() != 0.0 { "+{text}" } else { text }
}

pub fn volts(analysis: Analysis, value: F64) -> Text {
  "{number(value, analysis.levels.swing() / 300.0)} V"
}

pub fn bits(value: F64) -> Text { "{number(value, 0.001)} bit" }

fn moment(analysis: Analysis, time: F64) -> Text {
  sample = "sample {trace.sample_at(time + 0.5)}"
  rate = analysis.recording.rate else return sample
  "{sample}, {number(analysis.recording.start_seconds + time / rate, 1.0 / rate)} s"
}

pub fn bit_position(analysis: Analysis, bit: Bit) -> Text {
  "bit {bit.number} ({moment(analysis, bit.start)})"
}

fn gap_position(analysis: Analysis, gap: Gap) -> Text {
  "from bit {gap.first_bit} ({moment(analysis, gap.start)})"
    + " until bit {gap.first_bit + gap.bit_count} ({moment(analysis, gap.end)})"
}

pub fn pace(analysis: Analysis) -> Text {
  length = "{number(analysis.bit_length, 0.01)} samples a bit"
  bit_rate = (analysis.recording.rate else return length) / analysis.bit_length
  "{number(bit_rate, bit_rate / 1000.0).with_commas()} bit/s, {length}"
}

pub fn best_reading(analysis: Analysis, opening: Opening) -> Text {
  "{volts(analysis, opening.best_volts)} at {number(opening.best_phase(), 0.01)} bit"
}

fn opening_lines(analysis: Analysis) -> List<Text> {
  opening = analysis.opening else return ["Opening       none: the eye is closed"]
  height = volts(analysis, opening.clear.size())
  [
    "Opening       {height} high, {bits(opening.phases().size())} wide",
    "Best reading  {best_reading(analysis, opening)}",
  ]
}

pub fn lines(analysis: Analysis) -> List<Text> {
  Analysis { levels, timeline, histogram, .. } = analysis
  (slowest, fastest) = analysis.speed_range()
  var report: List<Text> = [
    "Overlaid      {timeline.bits.size.with_noun("bit")}",
    "Levels        {volts(analysis, levels.low)} and {volts(analysis, levels.high)},"
      + " threshold {volts(analysis, levels.threshold)}",
    "Clock         {pace(analysis)}",
    "Speed         {signed(slowest, 0.1)}% to {signed(fastest, 0.1)}%",
    "Timing error  {bits(histogram.rms)} rms, worst {signed(histogram.worst, 0.001)} bit",
  ]

  report += opening_lines(analysis)
  report.push("Clock lost    {timeline.gaps.size.with_noun("stretch", "stretches")}")
  for gap in timeline.gaps { report.push("  {gap_position(analysis, gap)}") }

  if analysis.keep_out is some(keep_out) {
    report.push("Keep-out      entered by {keep_out.intruders.size.with_noun("bit")}")
    for bit in keep_out.intruders { report.push("  {bit_position(analysis, bit)}") }
  } else {
    report.push("Keep-out      not checked, since no --keep-out was given")
  }

  report
}

expect number(-0.0004, 0.001) == "0.000" and number(1234.56, 20.0) == "1235"
expect signed(0.26, 0.1) == "+0.3" and signed(0.01, 0.1) == "0.0"

import random
import ./clock
import ./recording { Recording }
import ./signals { Line, random_bits }

type Piece = signal(bits: u8, speed: u8, jitter: u8) | hiss(u8) | steady(length: u8, volts: i8)

fn spliced(pieces: [Piece]) -> List<F64> {
  var rng = random.new(1)
  pieces.flat_map(piece => match piece {
    :signal(bits, speed, jitter) => {
      line = Line { bit_length: 5.0 - F64(speed) / 85.0, jitter: F64(jitter) / 1000.0 }
      line.send(random_bits(Int(bits) + 30, bits)).samples
    }
    :hiss(length) => List.filled_by(length, _ => rng.normal())
    :steady(length, volts) => List.filled(length, F64(volts))
  })
}

test "any splice is charted, with all but its partial end bits accounted for" (
  pieces: [Piece; 5],
  is_serial: Bool,
) {
  samples = spliced(pieces)
  settings = clock.Settings { frame_bits: if is_serial { 10 } else { none } }
  findings = analysis.analyze(Recording { samples }, settings, :box(1.0, 1.0)) catch _ { return }
  expect findings.timeline.start < 2.0 * findings.bit_length
  expect F64(samples.size - 1) - findings.timeline.end < 2.0 * findings.bit_length

  chart = svg(findings, "splice")
  expect chart.ends_with("</svg>\n") and not chart.contains("NaN") and not chart.contains("inf")
}

// Measures the eye's opening, and picks the best point in it for reading. It goes by the worst bit,
// since one bad bit is enough for a misread.
import ./timeline { Bit }
import ./trace { Range, strips }

pub data Opening {
  best_strip: Int,
  best_volts: F64,
  clear: Range,      // the voltages that are clear of traces in the best strip
  first_strip: Int,  // the strips in which the best voltage is clear of traces
  end_strip: Int,
}

pub fn Opening.best_phase(self) -> F64 { (F64(@best_strip) + 0.5) / F64(strips) }

pub fn Opening.phases(self) -> Range {
  Range { low: F64(@first_strip) / F64(strips), high: F64(@end_strip) / F64(strips) }
}

// A good reading point has room both in voltage and, on its nearer side, in time.
fn Opening.room(self) -> F64 {
  @clear.size() * min(@best_phase() - @phases().low, @phases().high - @best_phase())
}

spec fn enters(range: Range, clear: Range) -> Bool {
  range.high > clear.low and range.low < clear.high
}

// Returns the space in each strip that's above every low bit and below every high bit.
fn clearances(samples: [F64], bits: [Bit], threshold: F64) -> List<Range> {
  claim result.size == strips
  claim every bit in bits {
    every strip in 0..strips {
      not enters(trace.range_in(samples, bit, strip), result[strip])
    }
  }

  var clear = List.filled(strips, Range { low: -F64.infinity(), high: F64.infinity() })
  for bit in bits {
    is_high = trace.mean_volts(samples, bit.start, bit.end) > threshold
    for strip in 0..strips {
      range = trace.range_in(samples, bit, strip)
      if is_high and range.low < clear[strip].high { clear[strip].high = range.low }
      if not is_high and range.high > clear[strip].low { clear[strip].low = range.high }
    }
  }

  clear
}

fn is_inside(volts: F64, clear: Range) -> Bool { clear.low < volts < clear.high }

spec fn fits(opening: Opening, clear: [Range]) -> Bool {
  0 <= opening.first_strip <= opening.best_strip < opening.end_strip <= clear.size
    and identical(opening.clear, clear[opening.best_strip])
    and every strip in opening.first_strip..opening.end_strip {
      is_inside(opening.best_volts, clear[strip])
    }
}

fn opening_at(clear: [Range], strip: Int) -> Opening? {
  claim if result is some(opening) { fits(opening, clear) }

  volts = (clear[strip].low + clear[strip].high) / 2.0
  if not is_inside(volts, clear[strip]) { return none }
  var first_strip = strip, end_strip = strip + 1
  while first_strip > 0 and is_inside(volts, clear[first_strip - 1]) { first_strip -= 1 }
  while end_strip < clear.size and is_inside(volts, clear[end_strip]) { end_strip += 1 }
  Opening { best_strip: strip, best_volts: volts, clear: clear[strip], first_strip, end_strip }
}

// Returns none if the eye is closed.
pub fn measure(samples: [F64], bits: [Bit], threshold: F64) -> Opening? {
  // No trace crosses the line that measures the height, or the one that measures the width.
  claim if result is some(opening) {
    every bit in bits {
      not enters(trace.range_in(samples, bit, opening.best_strip), opening.clear)
        and every strip in opening.first_strip..opening.end_strip {
          range = trace.range_in(samples, bit, strip)
          not (range.low <= opening.best_volts <= range.high)
        }
    }
  }

  // The best point is on both of those lines.
  claim if result is some(opening) {
    opening.first_strip <= opening.best_strip < opening.end_strip
      and opening.clear.low < opening.best_volts < opening.clear.high
  }

  clear = clearances(samples, bits, threshold)
  var best: Opening? = none
  for strip in 0..strips {
    opening = opening_at(clear, strip) else continue
    if opening.room() > (best?.room() else 0.0) { best = opening }
  }

  best
}

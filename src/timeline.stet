// Divides a recording into the bits that have a clock, and the gaps where the clock was lost.

pub data Bit { number: Int, start: F64, end: F64 }

// Bits in a gap can't be counted, so `bit_count` is an estimate from its duration.
pub data Gap { first_bit: Int, bit_count: Int, start: F64, end: F64 }

pub type Timeline {
  pub readonly bits: List<Bit> = [],
  pub readonly gaps: List<Gap> = [],
  pub readonly start: F64,
  pub readonly end: F64,
  next_number: Int,
}
  // No part of a bit is in a gap.
  claim every bit in @bits {
    every gap in @gaps { bit.end <= gap.start or gap.end <= bit.start }
  }
  // Nothing is left out silently.
  claim every time: F64 {
    if @start <= time < @end {
      @bits.any(bit => bit.start <= time < bit.end) or @gaps.any(gap => gap.start <= time < gap.end)
    }
  }
  // No two bits share a moment or a number.
  claim every i in 0..@bits.size {
    every j in 0..i {
      @bits[j].end <= @bits[i].start and @bits[j].number < @bits[i].number
    }
  }
  claim every bit in @bits { bit.start < bit.end <= @end and bit.number < @next_number }
  claim every gap in @gaps { gap.start < gap.end <= @end }

pub fn Timeline.new(start: F64, first_number: Int) -> Timeline {
  Timeline { start, end: start, next_number: first_number }
}

pub fn Timeline.add_bit(edit self, end: F64) {
  require end > @end

  @bits.push(Bit { number: @next_number, start: @end, end })
  @next_number += 1
  @end = end
}

pub fn Timeline.add_gap(edit self, end: F64, bit_count: Size) {
  require end > @end

  @gaps.push(Gap { first_bit: @next_number, bit_count, start: @end, end })
  @next_number += bit_count
  @end = end
}

pub fn Bit.length(self) -> F64 { @end - @start }

// A phase is a moment within a bit: 0 at its start, and 1 at its end.
pub fn Bit.phase_at(self, time: F64) -> F64 { (time - @start) / @length() }

test "bits are numbered on across a gap" {
  var timeline = Timeline(2.0, 0)
  timeline.add_bit(12.0)
  timeline.add_gap(43.0, 3)
  timeline.add_bit(53.0)
  expect timeline.bits.map(bit => (bit.number, bit.start)) == [(0, 2.0), (4, 43.0)]
  expect timeline.gaps == [Gap { first_bit: 1, bit_count: 3, start: 12.0, end: 43.0 }]
}

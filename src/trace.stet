// The signal as a line through its samples.
import ./timeline { Bit }

// To be overlaid, each bit is cut into this many strips of time.
pub const strips = 200

pub data Range { low: F64, high: F64 }

pub fn Range.size(self) -> F64 { @high - @low }

// The sample at or before a moment.
pub fn sample_at(time: F64) -> Int {
  time.floor().to_int() else panic("a moment is within its recording")
}

pub fn volts_at(samples: [F64], time: F64) -> F64 {
  at = sample_at(time)
  if F64(at) == time { return samples[at] }
  samples[at] + (time - F64(at)) * (samples[at + 1] - samples[at])
}

fn samples_between(samples: [F64], from: F64, to: F64) -> [F64] {
  samples[sample_at(from) + 1..sample_at(to) + 1]
}

pub fn mean_volts(samples: [F64], from: F64, to: F64) -> F64 {
  inside = samples_between(samples, from, to)
  if inside.is_empty() { return volts_at(samples, (from + to) / 2.0) }
  inside.sum() / F64(inside.size)
}

// All the voltages that a bit's trace takes in one strip, so that no spike is too narrow to count.
pub fn range_in(samples: [F64], bit: Bit, strip: Int) -> Range {
  width = bit.length() / F64(strips)
  from = bit.start + F64(strip) * width
  to = if strip == strips - 1 { bit.end } else { from + width }
  (first, last) = (volts_at(samples, from), volts_at(samples, to))
  var range = Range { low: min(first, last), high: max(first, last) }
  for volts in samples_between(samples, from, to) {
    range = Range { low: min(range.low, volts), high: max(range.high, volts) }
  }

  range
}

expect volts_at([0.0, 4.0], 0.25) == 1.0
expect volts_at([0.0, 4.0], 1.0) == 4.0
expect mean_volts([9.0, 1.0, 2.0, 9.0], 0.5, 2.5) == 1.5

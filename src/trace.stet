// The signal as a line through its samples.

// The sample at or before a moment.
pub fn sample_at(time: F64) -> Int {
  time.floor().to_int() else panic("a moment is within its recording")
}

pub fn volts_at(samples: [F64], time: F64) -> F64 {
  at = sample_at(time)
  if F64(at) == time { return samples[at] }
  samples[at] + (time - F64(at)) * (samples[at + 1] - samples[at])
}

// The mean of the samples after `from`, up to `to`.
pub fn mean_volts(samples: [F64], from: F64, to: F64) -> F64 {
  inside = samples[sample_at(from) + 1..sample_at(to) + 1]
  if inside.is_empty() { return volts_at(samples, (from + to) / 2.0) }
  inside.sum() / F64(inside.size)
}

expect volts_at([0.0, 4.0], 0.25) == 1.0
expect volts_at([0.0, 4.0], 1.0) == 4.0
expect mean_volts([9.0, 1.0, 2.0, 9.0], 0.5, 2.5) == 1.5

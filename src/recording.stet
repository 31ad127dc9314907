// A recorded signal. Throughout the program, a moment is a position in it, counted in samples from
// 0, and the signal runs in a straight line from each sample to the next.

// These leave room to multiply two values without overflow.
pub type Voltage = F64 where -1e30 <= it <= 1e30, "must be between -1e30 and 1e30"
pub type Rate = F64 where 1e-30 <= it <= 1e30, "must be between 1e-30 and 1e30"

pub data Recording {
  samples: List<F64>,
  rate: Rate? = none,        // samples per second, if that's known
  start_seconds: F64 = 0.0,  // the time of the first sample
}

// A Kalman filter and smoother for a clock whose speed wanders at random.
import math { tau }

// When the clock ticked and how fast it was going, in samples. The variances are in square bits, so
// that nothing depends on the sample rate.
pub data Belief {
  time: F64,
  bit_length: F64,
  time_variance: F64 = jitter_variance,
  length_variance: F64 = 0.02 * 0.02,
  covariance: F64 = 0.0,
}

// This is as much jitter as a readable signal can have.
pub const jitter_variance = 0.12 * 0.12

pub type Filter { follow_bits: F64, wander_per_bit: F64 }

// The smoothed clock follows half of a wobble that takes `follow_bits`, if there's a transition on
// every other bit. It follows nearly all of a slower one, and little of a quicker one.
pub fn Filter.new(follow_bits: F64) -> Filter {
  Filter { follow_bits, wander_per_bit: 2.0 * jitter_variance * (tau / follow_bits).powi(4) }
}

pub fn Filter.predict(self, now: Belief, bits: F64) -> Belief {
  wander = @wander_per_bit * bits
  Belief {
    time: now.time + bits * now.bit_length,
    bit_length: now.bit_length,
    time_variance: now.time_variance
      + 2.0 * bits * now.covariance
      + bits * bits * (now.length_variance + wander / 3.0),
    covariance: now.covariance + bits * (now.length_variance + wander / 2.0),
    length_variance: now.length_variance + wander,
  }
}

pub fn Belief.observe(self, transition_time: F64, weight: F64 = 1.0) -> Belief {
  variance = @time_variance + jitter_variance / weight
  surprise = transition_time - @time
  time_gain = @time_variance / variance
  length_gain = @covariance / variance
  Belief {
    time: @time + time_gain * surprise,
    bit_length: @bit_length + length_gain * surprise,
    time_variance: (1.0 - time_gain) * @time_variance,
    covariance: (1.0 - time_gain) * @covariance,
    length_variance: @length_variance - length_gain * @covariance,
  }
}

// Starts the clock again at `time`, after a pause, and keeps only what's known of its speed.
pub fn Filter.restart(self, now: Belief, time: F64) -> Belief {
  bits = min((time - now.time) / now.bit_length, @follow_bits)
  Belief {
    time,
    bit_length: now.bit_length,
    length_variance: now.length_variance + @wander_per_bit * bits,
  }
}

// Keeps later transitions from moving this tick. The smoother can't divide by a variance of 0.
pub fn Belief.pinned(self) -> Belief { Belief { ..self, time_variance: jitter_variance / 1000.0 } }

// Corrects `now` with hindsight, given the corrected belief `bits` later (Rauch-Tung-Striebel).
// That takes out the filter's lag behind a change of speed.
pub fn Filter.smooth(self, now: Belief, bits: F64, later: Belief) -> Belief {
  ahead = @predict(now, bits)
  (time_miss, length_miss) = (later.time - ahead.time, later.bit_length - ahead.bit_length)
  determinant = ahead.time_variance * ahead.length_variance - ahead.covariance.powi(2)
  time_pull = (ahead.length_variance * time_miss - ahead.covariance * length_miss) / determinant
  length_pull = (ahead.time_variance * length_miss - ahead.covariance * time_miss) / determinant
  now.pulled(time_pull, length_pull + bits * time_pull)
}

pub fn Filter.smooth_across_restart(self, now: Belief, later: Belief) -> Belief {
  ahead = @restart(now, later.time)
  now.pulled(0.0, (later.bit_length - ahead.bit_length) / ahead.length_variance)
}

fn Belief.pulled(self, time_pull: F64, length_pull: F64) -> Belief {
  Belief {
    ..self,
    time: @time + @time_variance * time_pull + @covariance * length_pull,
    bit_length: @bit_length + @covariance * time_pull + @length_variance * length_pull,
  }
}

// The log of how much likelier a transition at this time is from this clock than from noise, which
// would put it anywhere in the bit. One in twenty is allowed to be wild.
pub fn Belief.evidence(self, transition_time: F64) -> F64 {
  error = (transition_time - @time) / @bit_length
  variance = @time_variance + jitter_variance
  density = [-1.0, 0.0, 1.0].sum(slip => (-(error + slip).powi(2) / (2.0 * variance)).exp())
  (0.05 + 0.95 * density / (tau * variance).sqrt()).ln()
}

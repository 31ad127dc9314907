const start = Belief { time: 0.0, bit_length: 10.0 }

// Returns the share of a wobble in the transitions' times that's in the smoothed clock.
fn share_followed(wobble_bits: F64) -> F64 {
  filter = Filter(100.0)
  var beliefs: List<Belief> = [start]
  for i in 1..2000 {
    time = 20.0 * F64(i) + (tau * 2.0 * F64(i) / wobble_bits).sin()
    beliefs.push(filter.predict(beliefs[i - 1], 2.0).observe(time))
  }

  var peak = 0.0
  for i in reverse 500..1999 {
    beliefs[i] = filter.smooth(beliefs[i], 2.0, beliefs[i + 1])
    if i < 1500 { peak = max(peak, beliefs[i].time - 20.0 * F64(i)) }
  }

  peak
}

test "slow wobbles are followed, and quick ones aren't" {
  expect share_followed(400.0).is_near(1.0, 0.01)
  expect share_followed(100.0).is_near(0.5, 0.01)
  expect share_followed(25.0) < 0.01
}

test "a transition on the tick is evidence for the clock, and one between ticks is against it" {
  expect start.evidence(0.0) > 0.5
  expect start.evidence(5.0) < -2.0
}

test "the time of a restart says nothing about the clock before it" {
  filter = Filter(100.0)
  expect filter.smooth_across_restart(start, filter.restart(start, 1234.5)) == start
}

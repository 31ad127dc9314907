import random
import ./signals { Line, random_bits }

fn locks_in(samples: [F64]) -> List<Lock> {
  levels = Levels { low: -1.0, high: 1.0, threshold: 0.0 }
  found = transitions.find(samples, levels)
  filter = Filter(100.0)
  Tracker { samples, levels, transitions: found, usual_bit_length: 12.3, filter }.locks()
}

fn reaches(locks: [Lock]) -> List<(Bool, Bool)> {
  locks.map(lock => (lock.reaches_start, lock.reaches_end))
}

test "one lock holds through wow, jitter and glitches" (seed: u16) {
  var signal = Line { wow: 0.03, jitter: 0.05, noise: 0.1, seed }.send(random_bits(1000, seed))
  for bit in 100..900 by 100 {
    signal.spoil(F64(bit) + 0.4, F64(bit) + 0.6, volts => -volts)
  }

  expect reaches(locks_in(signal.samples)) == [(true, true)]
}

test "silence or noise breaks the lock" (seed: u16, is_noisy: Bool) {
  var signal = Line { jitter: 0.03, seed }.send(random_bits(600, seed)), rng = random.new(seed)
  signal.spoil(250.0, 350.0, _ => if is_noisy { rng.normal() } else { 0.0 })
  expect reaches(locks_in(signal.samples)) == [(true, false), (false, true)]
}

test "silence at the ends has no clock" {
  var signal = Line {}.send(random_bits(300))
  signal.spoil(0.0, 50.0, _ => 0.0)
  signal.spoil(250.0, 301.0, _ => 0.0)
  expect reaches(locks_in(signal.samples)) == [(false, false)]
}

test "noise of any pitch has no clock" {
  memory = each(0.0, 0.8, 0.9, 0.95, 0.98)
  var rng = random.new(1), volts = 0.0
  samples = List.filled_by(100_000, _ => {
    volts = memory * volts + (1.0 - memory * memory).sqrt() * rng.normal()
    volts
  })

  expect locks_in(samples).is_empty()
}

test "clean transitions at random times have no clock" {
  var rng = random.new(1)
  held = List.filled_by(5000, i => (i % 2 == 0, 0.6 + 3.0 * rng.float()))
  expect locks_in(Line {}.send_held(held).samples).is_empty()
}

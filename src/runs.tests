import random
import ./signals { Line, Signal, random_bits }
import ./transitions { Levels }

fn estimated(signal: Signal) -> F64 {
  found = transitions.find(signal.samples, Levels { low: -1.0, high: 1.0, threshold: 0.0 })
  estimate(between(found))?.bit_length else panic("no bit length was found")
}

test "a run counts as the nearest whole number of bits" {
  expect whole_bits(each(9996.0, 10004.0), 10.0) == 1000
  expect whole_bits(4.0, 10.0) == 0
}

test "the bit length is found at any scale, with jitter or skew" {
  bit_length = each(3.1, 8.0, 36.75, 210.0)
  (jitter, late_rise) = each((0.0, 0.0), (0.1, 0.0), (0.0, 0.25), (0.03, -0.2))
  signal = Line { bit_length, jitter, late_rise }.send(random_bits(400))
  expect estimated(signal).is_near(bit_length, 0.03 * bit_length)
}

test "a code with no single-bit runs is read, even after a long leader tone" {
  var rng = random.new(1)
  held = List.filled_by(1000, i => (i % 2 == 0, if i < 800 { 2.0 } else { F64(2 + rng.below(3)) }))
  expect estimated(Line { jitter: 0.03 }.send_held(held)).is_near(12.3, 0.3)
}

test "a square wave is read as single bits" {
  expect estimated(Line {}.send(List.filled_by(100, i => i % 2 == 0))).is_near(12.3, 0.3)
}

test "glitches aren't taken for bits" {
  var signal = Line {}.send(random_bits(600))
  for bit in 0..600 by 40 {
    signal.spoil(F64(bit) + 0.4, F64(bit) + 0.6, volts => -volts)
  }

  expect estimated(signal).is_near(12.3, 0.3)
}

expect estimate([]) is none

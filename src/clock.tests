import random
import ./signals { Line, Signal, random_bits }

// Every bit has to start where the bit with that number was really sent.
fn expect_true_positions(timeline: Timeline, signal: Signal, tolerance: F64) {
  for bit in timeline.bits {
    expect bit.start.is_near(signal.starts[bit.number], tolerance * bit.length())
  }
}

fn expect_whole(signal: Signal, tolerance: F64) {
  timeline = recover(signal.samples).timeline
  expect timeline.gaps == []
  expect timeline.bits.size >= signal.starts.size - 3
  expect_true_positions(timeline, signal, tolerance)
}

fn rms(errors: [TimingError]) -> F64 {
  (errors.sum(error => error.bits * error.bits) / F64(errors.size)).sqrt()
}

test "no bit slips on a wandering, noisy tape" (seed: u16, length: u8) {
  bit_length = 5.0 + F64(length) / 10.0
  line = Line { bit_length, wow: 0.02, drift: 0.05, jitter: 0.04, noise: 0.08, seed }
  expect_whole(line.send(random_bits(800, seed)), 0.25)
}

test "a large, slow change of speed is followed" {
  expect_whole(Line { drift: each(-0.3, 0.5) }.send(random_bits(5000)), 0.05)
}

test "very few samples a bit are enough" {
  expect_whole(Line { bit_length: each(2.3, 3.0, 3.7), slope: 0.9 }.send(random_bits(1000)), 0.2)
}

test "jitter is measured, and wow isn't counted in it" {
  bits = random_bits(5000)
  expect rms(recover(Line { wow: 0.03 }.send(bits).samples).errors) < 0.005
  expect rms(recover(Line { wow: 0.03, jitter: 0.05 }.send(bits).samples).errors)
    .is_near(0.05, 0.004)
}

test "a late transition has a positive error" {
  errors = recover(Line { late_rise: 0.2 }.send(random_bits(500)).samples).errors
  expect errors.all(error => error.bits.is_near(if error.is_rising { 0.1 } else { -0.1 }, 0.03))
}

test "a long run is counted exactly" (seed: u8, level: Bool) {
  run = List.filled(each(15, 17, 60, 1000), level)
  bits = random_bits(300, seed) + run + random_bits(300, seed)
  expect_whole(Line { bit_length: 7.7, jitter: 0.03, drift: 0.02, seed }.send(bits), 0.25)
}

test "an idle line before and after the data has a clock" {
  idle = List.filled(3000, true)
  expect_whole(Line { noise: 0.01 }.send(idle + random_bits(200) + idle), 0.25)
}

test "a dropout is reported, and none of it is overlaid" (seed: u16, is_noisy: Bool) {
  var signal = Line { jitter: 0.02, seed }.send(random_bits(700, seed)), rng = random.new(seed)
  signal.spoil(300.0, 360.0, _ => rng.normal() * if is_noisy { 0.8 } else { 0.03 })
  timeline = recover(signal.samples).timeline
  [gap] = timeline.gaps else panic("expected one gap")
  expect signal.starts[270] <= gap.start <= signal.starts[300]
  expect signal.starts[360] <= gap.end <= signal.starts[390]
  expect_true_positions(timeline, signal, 0.1)
}

test "the clock is found again after a splice" {
  first = Line { bit_length: 12.0 }.send(random_bits(300)).samples[..3594]
  second = Line { bit_length: each(12.0, 14.5) }.send(random_bits(300, 2)).samples
  [gap] = recover(first + second).timeline.gaps else panic("expected one gap")
  expect gap.start < 3594.0 < gap.end and gap.bit_count < 50
}

test "a given bit length and threshold are used" {
  tone = Line {}.send(List.filled_by(400, i => i % 4 < 2))
  recovered = recover(tone.samples, Settings { bit_length: 12.0, threshold: 0.1 })
  expect_true_positions(recovered.timeline, tone, 0.05)
  expect recovered.levels.threshold == 0.1
}

test "a flat line or noise has no clock" {
  expect recover([]) fails NotFound.no_transitions
  expect recover([2.0, 2.0]) fails NotFound.no_transitions
  var rng = random.new(1)
  hiss = List.filled_by(50_000, _ => rng.normal())
  width = each(1, 4, 30)
  expect recover(List.filled_by(49_000, i => hiss[i..i + width].sum())) fails NotFound.no_clock
}

test "each character on a serial line has its own clock" (seed: u8, idles_high: Bool) {
  set_time_limit(120s)
  (least_stop, spread) = each((1.0, 0.0), (1.5, 0.0), (1.0, 3.0), (1.0, 200.0))
  var rng = random.new(seed)
  var held: List<(Bool, F64)> = [(idles_high, 30.0)]
  for _ in 0..40 {
    held.push((not idles_high, 1.0))
    for _ in 0..8 { held.push((rng.chance(0.5), 1.0)) }
    held.push((idles_high, least_stop + spread * rng.float()))
  }

  signal = Line { jitter: 0.01, noise: 0.02, seed }.send_held(held)
  recovered = recover(signal.samples, Settings { frame_bits: 10 })
  expect recovered.timeline.gaps == []
  expect rms(recovered.errors) < 0.02
  for start in signal.starts[1..400] {
    expect recovered.timeline.bits.any(bit => bit.start.is_near(start, 1.0))
  }
}

test "heavy noise on finely sampled slopes doesn't lose the clock" {
  expect_whole(Line { bit_length: 400.0, noise: 0.2 }.send(random_bits(200)), 0.05)
}

test "a line so slow that single bits barely cross the threshold has a clock" {
  var signal = Line {}.send(random_bits(1000)), charge = 0.0
  signal.spoil(0.0, 1001.0, volts => {
    charge += (volts - charge) / 13.0
    charge
  })

  timeline = recover(signal.samples).timeline
  expect timeline.gaps == [] and timeline.bits.all(bit => bit.length().is_near(12.3, 0.3))
}

test "a serial line's slow rise is timed from the start bit, and isn't taken for speed" {
  bits = [true, true] + random_bits(800).chunks(8).list().flat_map(byte => [false] + byte + [true])
  recovered = recover(Line { late_rise: 0.15 }.send(bits).samples, Settings { frame_bits: 10 })
  late = recovered.errors.filter(error => error.is_rising)
  expect rms(late).is_near(0.15, 0.02)
  lengths = recovered.timeline.bits.map(bit => bit.length()).sorted_by(length => length)
  expect lengths[lengths.size / 2].is_near(12.3, 0.12)
}

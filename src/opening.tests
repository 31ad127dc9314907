import ./signals { Line, Signal, random_bits }

fn opening_of(signal: Signal) -> Opening {
  measure(signal.samples, signal.bits(), 0.0) else panic("the eye is closed")
}

test "a clean eye is fully open, and is best read at its center" {
  opening = opening_of(Line {}.send(random_bits(100)))
  expect opening.clear == Range { low: -1.0, high: 1.0 }
  expect opening.phases().size().is_near(1.0, 0.011)
  expect opening.best_phase().is_near(0.5, 0.005) and opening.best_volts == 0.0
}

test "late transitions narrow the eye and move the best moment" {
  opening = opening_of(Line { late_rise: 0.3 }.send(random_bits(100)))
  expect opening.phases().size().is_near(0.7, 0.011)
  expect opening.best_phase().is_near(0.65, 0.005)
}

test "one weak bit lowers the eye and moves the best voltage" {
  var signal = Line {}.send([true, true, true] + random_bits(100))
  signal.spoil(0.9, 2.1, _ => 0.2)
  opening = opening_of(signal)
  expect opening.clear == Range { low: -1.0, high: 0.2 } and opening.best_volts == -0.4
}

test "a spike that's narrower than a strip still bounds the eye" {
  var signal = Line { bit_length: 2000.0 }.send([true, false, true])
  signal.samples[2605] = 1.0
  expect opening_of(signal).phases().low == 0.305
}

test "an eye with traces all through it is closed" {
  samples = List.filled_by(2001, i => if i % 2 == 0 { 1.0 } else if i < 1000 { -0.5 } else { -2.0 })
  bits = [Bit { number: 0, start: 0.0, end: 1000.0 }, Bit { number: 1, start: 1000.0, end: 2000.0 }]
  expect measure(samples, bits, 0.0) is none
  expect measure(samples, [], 0.0) is none
}

import ./signals { Line, random_bits }

const unit = Levels { low: -1.0, high: 1.0, threshold: 0.0 }

test "a transition is timed between its samples" {
  expect find([-1.0, -0.25, 0.75, 1.0, -1.0], unit)
    == [Transition { time: 1.25, is_rising: true }, Transition { time: 3.5, is_rising: false }]
}

test "noise at the threshold adds no transitions" {
  expect find([-0.75, 0.25, -0.25, 0.75], unit) == [Transition { time: 1.5, is_rising: true }]
  expect find([0.1, -1.0, 0.2, -1.0], unit).is_empty()
}

test "a flat or empty recording has no levels" {
  expect guess_levels([]).is_empty()
  expect guess_levels([3.0, 3.0, 3.0]).is_empty()
}

test "clicks and long silence don't move the levels" {
  var signal = Line {}.send(random_bits(1000))
  signal.spoil(100.0, 700.0, _ => 0.0)
  signal.spoil(800.0, 803.0, _ => 40.0)
  expect guess_levels(signal.samples)[0] == unit
}

test "one guess suits a line that's nearly always idle" {
  signal = Line { noise: 0.05 }.send(List.filled(5000, true) + random_bits(10))
  expect guess_levels(signal.samples).any(levels => levels.threshold.abs() < 0.05)
}

test "every change of level is found where it happened" (bits: List<Bool>) {
  sent = [false] + bits
  signal = Line { noise: 0.02 }.send(sent)
  var found = find(signal.samples, unit).reversed()
  for i in 1..sent.size {
    if sent[i] == sent[i - 1] { continue }
    transition = found.pop() else panic("a transition was missed")
    expect transition.is_rising == sent[i] and (transition.time - signal.starts[i]).abs() < 0.2
  }

  expect found.is_empty()
}

fn corners_of(text: Str, threshold: F64 = 0.0) -> List<Point> {
  (parse_shape(text) else panic("not a shape")).corners(threshold)
}

// The samples make up exactly one bit.
fn is_hit(shape: Str, samples: [F64]) -> Bool {
  enters(samples, Bit { number: 0, start: 0.0, end: F64(samples.size - 1) }, corners_of(shape))
}

test "boxes and diamonds are centered on the threshold" {
  expect corners_of("box:0.5,2", 3.0) == corners_of("0.25,2 0.25,4 0.75,4 0.75,2", 9.0)
  expect corners_of("diamond:1,2", 3.0) == corners_of("0,3 0.5,4 1,3 0.5,2")
}

test "a shape prints as it's read" {
  text = each("box:0.5,2", "diamond:1,0.25", "0,1 0.5,-2 1,1")
  expect parse_shape(text) is some(shape) and "{shape}" == text
}

test "a shape that's malformed or leaves the bit is refused" {
  text = each("", "box:1", "box:2,1", "box:0.5,-1", "oval:1,1", "0,0 1,1", "0,0 1,1 -0.1,0")
  expect parse_shape(text) is none
}

test "a trace enters even if no sample is inside, or it only touches" {
  expect is_hit("box:0.01,0.01", [-1.0, -1.0, 1.0, 1.0])
  expect is_hit("diamond:0.5,2", [1.0, 1.0]) and not is_hit("diamond:0.5,1.999", [1.0, 1.0])
  expect is_hit("box:0.5,2", [1.0, 1.0])
  expect is_hit("box:1,2", [0.0, 0.0])
}

test "a trace may dip into a shape's notch" {
  notched = "0.25,0 0.25,4 0.5,1 0.75,4 0.75,0"
  expect not is_hit(notched, [5.0, 5.0, 2.0, 5.0, 5.0])
  expect is_hit(notched, [5.0, 5.0, 0.5, 5.0, 5.0])
}

type Level = Int where -20 <= it <= 20

// The model walks along the trace in tiny steps, and measures each point in units of the shape.
test "the listed bits are those that a plain model finds" (levels: [Level; 8], is_box: Bool) {
  samples = levels.map(level => F64(level) / 10.0)
  bits = [Bit { number: 0, start: 0.3, end: 3.6 }, Bit { number: 1, start: 3.6, end: 6.8 }]
  listed =
    intruders(samples, bits, corners_of(if is_box { "box:0.9,0.5" } else { "diamond:0.9,0.5" }))
  for bit in bits {
    var nearest = 99.0
    for step in 0..=5000 {
      time = bit.start + (bit.end - bit.start) * F64(step) / 5000.0
      var volts = 0.0
      for i, sample in samples { volts += sample * max(1.0 - (time - F64(i)).abs(), 0.0) }
      (across, up) = ((F64(step) / 5000.0 - 0.5).abs() / 0.45, volts.abs() / 0.25)
      nearest = min(nearest, if is_box { max(across, up) } else { across + up })
    }

    if nearest < 0.999999 { expect listed.count(other => other == bit) == 1 }
    if nearest > 1.006 { expect not listed.has(bit) }  // That allows for half a step.
  }
}

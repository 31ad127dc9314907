const range = Range { low: 0.0, high: 10_000.0 }
const square = Plot { left: 0.0, top: 0.0, width: 100.0, height: 100.0, across: range, up: range }

test "a single error has a visible bar" {
  expect [0, 1, 5000].map(count => bar_pixels(square, count)) == [0.0, 2.0, 50.0]
}

test "the speed line breaks where the clock was lost" {
  speeds = [0.0, 1000.0, 5000.0].map(start => Speed { start, end: start + 1000.0, percent: start })
  expect speed_line(square, speeds) == "M5 100V100L15 90V90M55 50V50"
}

test "brief stretches in one pixel share a visible mark" {
  expect bands(square, [(510.0, 511.0), (520.0, 521.0)], 90.0) == "M5 90H7V100H5z"
}

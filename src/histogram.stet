// Sums up the timing errors. All of them are in bits.
import ./clock { TimingError }

const bin_count = 51  // It's odd, so that no error at all is in the middle of a bin.

pub data Histogram {
  reach: F64,  // the bins run from -reach to reach
  rising: List<Int>,
  falling: List<Int>,
  rms: F64,
  worst: F64,
}

fn bin_of(error: F64, reach: F64) -> Int {
  position = (error + reach) / (2.0 * reach) * F64(bin_count)
  bin = position.floor().to_int(0, bin_count) else panic("the bins reach the worst error")
  min(bin, bin_count - 1)  // The last bin includes its upper end.
}

pub fn of(errors: [TimingError]) -> Histogram {
  claim result.rising.sum() == errors.count(error => error.is_rising)
  claim result.rising.sum() + result.falling.sum() == errors.size

  worst = errors.max_by(error => error.bits.abs())?.bits else 0.0
  reach = [0.02, 0.05, 0.1, 0.2, 0.3].first_where(limit => worst.abs() <= limit) else 0.5
  var rising = List.filled(bin_count, 0), falling = List.filled(bin_count, 0)
  for error in errors {
    bin = bin_of(error.bits, reach)
    if error.is_rising { rising[bin] += 1 } else { falling[bin] += 1 }
  }

  rms = errors.sum(error => error.bits * error.bits / F64(errors.size)).sqrt()
  Histogram { reach, rising, falling, rms, worst }
}

test "each error goes in its own bin, up to both ends" {
  histogram = of([-0.5, 0.0, 0.0, 0.5].map(bits => TimingError { bits, is_rising: bits > 0.0 }))
  expect (histogram.falling[0], histogram.falling[25], histogram.rising[50]) == (1, 2, 1)
  expect histogram.rms == 0.125.sqrt()
}

test "the bins close in on small errors" {
  histogram = of([0.01, -0.07].map(bits => TimingError { bits, is_rising: true }))
  expect histogram.reach == 0.1 and histogram.worst == -0.07
  expect of([]).rms == 0.0
}

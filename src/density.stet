// Overlays the bits, by counting how many pass through each cell of a grid.
import ./timeline { Bit }
import ./trace { Range, strips }

pub const rows = 240

// Returns a list of counts for each strip, from the top of `view` down. What's outside it is cut
// off.
pub fn overlay(samples: [F64], bits: [Bit], view: Range) -> List<List<Int>> {
  // At first, each cell holds its difference from the one above, so a steep trace costs no more.
  var columns = List.filled(strips, List.filled(rows + 1, 0))
  for bit in bits {
    for strip, edit column in columns {
      range = trace.range_in(samples, bit, strip)
      column[row_of(range.high, view).to_int_clamped(0, rows)] += 1
      column[(row_of(range.low, view) + 1.0).to_int_clamped(0, rows)] -= 1
    }
  }

  for edit column in columns {
    for row in 1..rows { column[row] += column[row - 1] }
    column.truncate(rows)
  }

  columns
}

fn row_of(volts: F64, view: Range) -> F64 {
  ((view.high - volts) / view.size() * F64(rows)).floor()
}

test "only the given bits are counted, and only within the view" {
  samples = [0.5, 0.5, 0.5, -0.5, -0.5, 9.0, 9.0, -9.0, -9.0]
  bits = [0, 1, 5, 7].map(number => Bit { number, start: F64(number), end: F64(number + 1) })
  columns = overlay(samples, bits, Range { low: -1.0, high: 1.0 })
  expect columns.all(column => column[60] == 2 and column.sum() == 2)
}

test "a slope is drawn with no holes" {
  bit = Bit { number: 0, start: 0.0, end: 1.0 }
  columns = overlay([-9.0, 9.0], [bit], Range { low: -1.0, high: 1.0 })
  for row in 0..rows { expect columns.any(column => column[row] == 1) }
}

// The user's keep-out shape, and the bits whose traces enter it.
import ./recording { Voltage }
import ./timeline { Bit }
import ./trace

pub data Point { phase: F64, volts: F64 }

// A box or a diamond is centered on the middle of the bit, and on the threshold.
pub type Shape =
  | box(bits: F64, volts: F64)
  | diamond(bits: F64, volts: F64)
  | polygon(corners: List<Point>)

fn parse_point(text: Str) -> Point? {
  (first, second) = text.cut(',')
  phase = try first.to_float()
  volts = try Voltage.of(try (try second).to_float())
  if 0.0 <= phase <= 1.0 { Point { phase, volts } } else { none }
}

fn parse_shape(text: Str) -> Shape? {
  (name, some(numbers)) = text.cut(':') else {
    var corners = List<Point>()
    for word in text.words() { corners.push(try parse_point(word)) }
    return if corners.size >= 3 { :polygon(corners) } else { none }
  }

  size = try parse_point(numbers)
  if size.phase <= 0.0 or size.volts <= 0.0 { return none }
  match name {
    "box" => :box(size.phase, size.volts)
    "diamond" => :diamond(size.phase, size.volts)
    else => none
  }
}

pub Shape is Shown {
  fn text(self) -> Text {
    match self {
      :box(bits, volts) => "box:{bits},{volts}"
      :diamond(bits, volts) => "diamond:{bits},{volts}"
      :polygon(corners) => corners.map(corner => "{corner.phase},{corner.volts}").join(" ")
    }
  }
}

pub Shape is FromText {
  misfit = "must be box:BITS,VOLTS or diamond:BITS,VOLTS, or three or more corners such as '0.2,0 0.5,1 0.8,0', and fit within one bit"

  fn read(text: Str) -> Shape? { parse_shape(text) }
}

pub fn Shape.corners(self, threshold: F64) -> List<Point> {
  (bits, volts, offsets) = match self {
    :box(bits, volts) => (bits, volts, [(-0.5, -0.5), (-0.5, 0.5), (0.5, 0.5), (0.5, -0.5)])
    :diamond(bits, volts) => (bits, volts, [(-0.5, 0.0), (0.0, 0.5), (0.5, 0.0), (0.0, -0.5)])
    :polygon(corners) => return corners
  }

  offsets.map(((across, up)) => Point { phase: 0.5 + across * bits, volts: threshold + up * volts })
}

type Segment { from: Point, to: Point }

// This is positive on one side of the segment's line, and negative on the other.
fn Segment.side_of(self, point: Point) -> F64 {
  (@to.phase - @from.phase) * (point.volts - @from.volts)
    - (@to.volts - @from.volts) * (point.phase - @from.phase)
}

// Whether all of `other` is later than this segment, above it, or to one side of its line.
fn Segment.shuts_out(self, other: Segment) -> Bool {
  if max(@from.phase, @to.phase) < min(other.from.phase, other.to.phase) { return true }
  if max(@from.volts, @to.volts) < min(other.from.volts, other.to.volts) { return true }
  (first, second) = (@side_of(other.from), @side_of(other.to))
  min(first, second) > 0.0 or max(first, second) < 0.0
}

fn meets_outline(piece: Segment, corners: [Point]) -> Bool {
  for i, corner in corners {
    side = Segment { from: corner, to: corners[(i + 1) % corners.size] }
    if not side.shuts_out(piece) and not piece.shuts_out(side) { return true }
  }

  false
}

// Touching counts as entering. The shape lies within the bit and the trace spans the whole bit, so
// a trace can't get inside without meeting the outline.
fn enters(samples: [F64], bit: Bit, corners: [Point]) -> Bool {
  var from = Point { phase: 0.0, volts: trace.volts_at(samples, bit.start) }
  for sample in trace.sample_at(bit.start)..=trace.sample_at(bit.end) {
    time = min(F64(sample + 1), bit.end)
    to = Point { phase: bit.phase_at(time), volts: trace.volts_at(samples, time) }
    if meets_outline(Segment { from, to }, corners) { return true }
    from = to
  }

  false
}

pub fn intruders(samples: [F64], bits: [Bit], corners: [Point]) -> List<Bit> {
  bits.filter(bit => enters(samples, bit, corners))
}

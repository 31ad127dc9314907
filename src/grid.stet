// Lays out the boundaries between the bits of one lock.
import ./kalman { Filter }
import ./runs
import ./tracker { Lock, Tick }

type Pace { time: F64, bit_length: F64, weight: F64 }

// `growth` is how much longer the last of its bits is than the first.
type Span { bits: Int, bit_length: F64, growth: F64 = 0.0 }

fn smoothed(take ticks: List<Tick>, filter: Filter) -> List<Tick> {
  for i in reverse 0..ticks.size - 1 {
    (now, later) = (ticks[i].belief, ticks[i + 1].belief)
    ticks[i].belief = match ticks[i + 1].step {
      :counted(bits) => filter.smooth(now, F64(bits), later)
      :pause | :start_bit => filter.smooth_across_restart(now, later)
    }
  }

  ticks
}

// Averages the bit length over the ticks from `index` toward the time `limit`, which may be on
// either side, and returns their mean time too. Counting n bits takes a bit length that's good to 1
// part in 2n, which one tick's isn't.
fn mean_pace(ticks: [Tick], index: Int, limit: F64) -> Pace {
  time = ticks[index].belief.time
  var first = index, end = index + 1
  while first > 0 and limit <= ticks[first - 1].belief.time < time { first -= 1 }
  while end < ticks.size and time < ticks[end].belief.time <= limit { end += 1 }
  Pace {
    time: ticks[first..end].sum(tick => tick.belief.time) / F64(end - first),
    bit_length: ticks[first..end].sum(tick => tick.belief.bit_length) / F64(end - first),
    weight: F64(end - first),
  }
}

// The bits between the tick `index` and the one before it.
fn span_before(ticks: [Tick], index: Int) -> Span {
  (from, to) = (ticks[index - 1].belief.time, ticks[index].belief.time)
  duration = to - from
  if ticks[index].step is :counted(bits) { return Span { bits, bit_length: duration / F64(bits) } }

  before = mean_pace(ticks, index - 1, from - duration / 2.0)
  after = mean_pace(ticks, index, to + duration / 2.0)
  change = after.bit_length - before.bit_length
  bit_length = before.bit_length + change * after.weight / (before.weight + after.weight)

  // A character's clock runs on until the next start bit, and the last bit takes up the remainder.
  // That bit is seldom made short, since its slope would then look slower than it is.
  if ticks[index].step is :start_bit {
    return Span { bits: runs.whole_bits(duration - bit_length / 4.0, bit_length), bit_length }
  }

  bits = runs.whole_bits(duration, bit_length)
  growth = change * duration / (after.time - before.time)
  Span { bits, bit_length: duration / F64(bits), growth }
}

// Carries the clock on from the first or last tick to that end of the recording, nearest first.
fn carried_on(ticks: [Tick], index: Int, limit: F64) -> List<F64> {
  time = ticks[index].belief.time
  step = mean_pace(ticks, index, time - (limit - time)).bit_length.copysign(limit - time)
  count =
    ((limit - time) / step).floor().to_int() else panic("a run is no longer than its recording")
  List.filled_by(count, i => time + F64(i + 1) * step)
}

// Returns the boundaries in order. A bit that's only partly in the recording is left out.
pub fn boundaries(lock: Lock, filter: Filter, recording_end: F64) -> List<F64> {
  ticks = smoothed(lock.ticks, filter)
  var times = List<F64>()
  if lock.reaches_start { times += carried_on(ticks, 0, 0.0).reversed() }
  times.push(ticks[0].belief.time)
  for i in 1..ticks.size {
    Span { bits, bit_length, growth } = span_before(ticks, i)
    for bit in 1..bits {
      mean_so_far = bit_length - growth / 2.0 * F64(bits - bit) / F64(bits)
      times.push(ticks[i - 1].belief.time + F64(bit) * mean_so_far)
    }

    times.push(ticks[i].belief.time)
  }

  if lock.reaches_end { times += carried_on(ticks, ticks.size - 1, recording_end) }
  times.filter(time => 0.0 <= time <= recording_end)
}

// Finds the stretches of a recording in which the transitions keep to a clock. Each transition adds
// evidence for the clock or against it, and a lock ends where the total was at its highest.
import ./kalman { Belief, Filter }
import ./runs
import ./trace
import ./transitions { Levels, Transition }

const evidence_to_lock = 15.0  // About 17 clean transitions.
const evidence_to_lose = 15.0  // About 6 transitions that are far from any tick.
const evidence_forgiven = 4.0  // At an end of the recording, there's no room to make up for a slip.
const stray_evidence = -2.5    // A transition that fits worse than this doesn't steer the clock.
const glitch_evidence = -1.5
const missed_stop_evidence = -2.0  // This is what tells a serial line's idle level from the other.

// The ticks next to a lost stretch may be noise that fits by chance, so this many are given up.
const doubtful_ticks = 4

// The clock can drift by much of a bit in a longer run, so it's started again after one.
const pause_bits = 16.5

// A signal that's at neither level for this long has dropped out, and isn't sending a long run.
const dropout_bits = 8

// How a tick follows from the one before it.
pub type Step = counted(bits: Int) | pause | start_bit

// On an asynchronous serial line, each character has its own clock, which its start bit sets.
pub data Framing { bits: Int, idles_high: Bool }

// A transition that steered the clock, by its index, and what was believed just after it.
pub data Tick { transition: Int, step: Step, belief: Belief, character_start: F64? = none }

pub data Lock {
  ticks: List<Tick>,
  reaches_start: Bool,  // whether the clock also holds from the start of the recording
  reaches_end: Bool,
  evidence: F64,
}

pub fn Lock.last_bit_length(self) -> F64 { @ticks[@ticks.size - 1].belief.bit_length }

pub data Tracker {
  samples: [F64],
  levels: Levels,
  transitions: [Transition],
  usual_bit_length: F64,
  filter: Filter,
  framing: Framing? = none,
}

// The next attempt starts at the transition `next`.
type Attempt { ticks: List<Tick>, evidence: F64, next: Int }

fn Tracker.is_glitch(self, index: Int, bit_length: F64) -> Bool {
  [index - 1, index + 1].any(
    other => @transitions.get(other) is some(neighbor)
      and (neighbor.time - @transitions[index].time).abs() < bit_length / 2.0
  )
}

// Looks at the run that ends with this transition, or with the recording if there's no such one.
fn Tracker.drops_out_before(self, index: Int) -> Bool {
  end = @transitions.get(index)?.time else F64(@samples.size - 1)
  var time = @transitions.get(index - 1)?.time else 0.0
  var quiet_bits = 0
  while time + @usual_bit_length <= end and quiet_bits < dropout_bits {
    volts = trace.mean_volts(@samples, time, time + @usual_bit_length)
    is_quiet = (volts - @levels.threshold).abs() <= @levels.hysteresis()
    quiet_bits = if is_quiet { quiet_bits + 1 } else { 0 }
    time += @usual_bit_length
  }

  quiet_bits == dropout_bits
}

// A serial line may idle for any time, so only its runs at the other level are whole bits.
pub fn timed_runs(found: [Transition], framing: Framing?) -> List<runs.Run> {
  runs.between(found).filter(run => some(run.is_high) != framing?.idles_high)
}

// As in a receiver, a character is over in the middle of its stop bit.
fn Tracker.is_past_character(self, index: Int, start: F64?, bit_length: F64) -> Bool {
  @framing is some(framing)
    and start is some(time)
    and @transitions[index].time - time > (F64(framing.bits) - 0.5) * bit_length
}

fn Tracker.is_start_bit(self, index: Int, last_start: F64?, bit_length: F64) -> Bool {
  leaves_idle = @framing?.idles_high == some(not @transitions[index].is_rising)
  leaves_idle and (last_start is none or @is_past_character(index, last_start, bit_length))
}

fn Tracker.first_tick(self, index: Int) -> Tick? {
  if @is_glitch(index, @usual_bit_length) { return none }
  end = min(index + runs.window_runs + 1, @transitions.size)
  window = timed_runs(@transitions[..end].last_items(runs.window_runs + 1), @framing)
  bit_length = try runs.local_bit_length(window, @usual_bit_length)
  belief = Belief { time: @transitions[index].time, bit_length }
  character_start = if @is_start_bit(index, none, bit_length) { some(belief.time) } else { none }
  Tick { transition: index, step: :pause, belief, character_start }
}

// Glitches don't interrupt a pause.
fn Tracker.ends_pause(self, index: Int, last: Tick) -> Bool {
  var before = index - 1
  while before > last.transition and @is_glitch(before, last.belief.bit_length) { before -= 1 }
  @transitions[index].time - @transitions[before].time > pause_bits * last.belief.bit_length
}

// Returns the evidence from a transition, and its tick unless it's a stray.
fn Tracker.weigh(self, index: Int, last: Tick) -> (F64, Tick?) {
  time = @transitions[index].time
  if @is_glitch(index, last.belief.bit_length) { return (glitch_evidence, none) }
  if @is_start_bit(index, last.character_start, last.belief.bit_length) {
    belief = @filter.restart(last.belief, time).pinned()
    return (0.0, Tick { transition: index, step: :start_bit, belief, character_start: time })
  }

  if @ends_pause(index, last) {
    belief = @filter.restart(last.belief, time)
    return (0.0, Tick { transition: index, step: :pause, belief })
  }

  bits = runs.whole_bits(time - last.belief.time, last.belief.bit_length)
  if bits < 1 { return (stray_evidence, none) }
  expected = @filter.predict(last.belief, F64(bits))
  evidence = expected.evidence(time)
  if evidence < stray_evidence { return (evidence, none) }

  // A character ends by returning to idle, so if that slope is slow, it looks like a slow clock.
  weight = if @framing?.idles_high == some(@transitions[index].is_rising) { 0.05 } else { 1.0 }
  belief = expected.observe(time, weight)
  tick = Tick { ..last, transition: index, step: :counted(bits), belief }
  missed_stop = @is_past_character(index, last.character_start, last.belief.bit_length)
  (if missed_stop { evidence + missed_stop_evidence } else { evidence }, tick)
}

fn Tracker.is_plausible(self, belief: Belief) -> Bool {
  @usual_bit_length / 1.5 < belief.bit_length < @usual_bit_length * 1.5
}

fn Tracker.follow(self, first: Tick) -> Attempt {
  least_evidence = if first.transition == 0 { -evidence_forgiven } else { 0.0 }
  var ticks: List<Tick> = [first]
  var evidence = 0.0, peak = 0.0, ticks_at_peak = 1, index = first.transition + 1
  while index < @transitions.size and not @drops_out_before(index) {
    (weight, new_tick) = @weigh(index, ticks[ticks.size - 1])
    evidence += weight
    if evidence < max(least_evidence, peak - evidence_to_lose) { break }
    if new_tick is some(tick) {
      if not @is_plausible(tick.belief) { break }
      ticks.push(tick)
    }

    index += 1
    peak = max(peak, evidence)
    forgiven = if index == @transitions.size { evidence_forgiven } else { 0.0 }
    if evidence + forgiven >= peak { ticks_at_peak = ticks.size }
  }

  ticks.truncate(ticks_at_peak)
  next = if peak < evidence_to_lock { index } else { ticks[ticks.size - 1].transition + 1 }
  Attempt { ticks, evidence: peak, next }
}

fn Tracker.confirm(self, attempt: Attempt) -> Lock? {
  if attempt.evidence < evidence_to_lock { return none }
  reaches_start = attempt.ticks[0].transition == 0 and not @drops_out_before(0)
  reaches_end = attempt.next == @transitions.size and not @drops_out_before(attempt.next)
  from = if reaches_start { 0 } else { doubtful_ticks }
  to = attempt.ticks.size - if reaches_end { 0 } else { doubtful_ticks }
  Lock { ticks: attempt.ticks[from..to], reaches_start, reaches_end, evidence: attempt.evidence }
}

pub fn Tracker.locks(self) -> List<Lock> {
  var locks = List<Lock>(), index = 0
  while index < @transitions.size {
    first = @first_tick(index) else {
      index += 1
      continue
    }

    attempt = @follow(first)
    if @confirm(attempt) is some(lock) { locks.push(lock) }
    index = attempt.next
  }

  locks
}

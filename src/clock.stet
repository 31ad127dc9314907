// Recovers a recording's clock: its levels, where each bit lies, and how late each transition is.
import ./grid
import ./kalman { Filter }
import ./runs { Estimate }
import ./timeline { Timeline }
import ./tracker { Framing, Lock, Tracker }
import ./transitions { Levels, Transition }

pub data Settings {
  threshold: F64? = none,   // worked out from the recording if it's none
  bit_length: F64? = none,  // likewise
  follow_bits: F64 = 100.0,
  frame_bits: Int? = none,  // the bits in a character, on an asynchronous serial line
}

// How far a transition is from the nearest boundary, in bits. It's positive if it's late.
pub data TimingError { bits: F64, is_rising: Bool }

pub data Recovered { levels: Levels, timeline: Timeline, errors: List<TimingError> }

pub type NotFound = no_transitions | no_clock

type Reading { levels: Levels, transitions: List<Transition>, estimate: Estimate }

// A serial line idles high at logic levels and low on an RS-232 cable, so both are tried.
fn Settings.framings(self) -> List<Framing?> {
  bits = @frame_bits else return [none]
  [Framing { bits, idles_high: true }, Framing { bits, idles_high: false }]
}

// Takes the guess at the levels whose transitions look most like a signal. The earlier guesses are
// the more robust, so a later one has to be clearly better.
fn best_reading(samples: [F64], settings: Settings) -> Reading {
  var best: Reading? = none
  var failure = NotFound.no_transitions
  for guess in transitions.guess_levels(samples).flat_map(found => found.with_each_hysteresis()) {
    levels = Levels { ..guess, threshold: settings.threshold else guess.threshold }
    found = transitions.find(samples, levels)
    if not found.is_empty() { failure = :no_clock }
    estimate = settings.framings()
        .filter_map(framing => runs.estimate(tracker.timed_runs(found, framing)))
        .max_by(fit => fit.evidence)
      else continue
    if estimate.evidence > 1.25 * (best?.estimate.evidence else 0.0) {
      best = Reading { levels, transitions: found, estimate }
    }
  }

  best else fail failure
}

// A transition that starts the clock again has no error of its own. Strays and glitches do.
fn timing_errors(found: [Transition], lock: Lock, boundaries: [F64]) -> List<TimingError> {
  restarts =
    Set.of(lock.ticks.filter(tick => tick.step is not :counted(_)).map(tick => tick.transition))
  var errors = List<TimingError>(), bit = 0
  for index in lock.ticks[0].transition..=lock.ticks[lock.ticks.size - 1].transition {
    if restarts.has(index) { continue }
    Transition { time, is_rising } = found[index]
    while bit + 2 < boundaries.size and boundaries[bit + 1] <= time { bit += 1 }
    phase = (time - boundaries[bit]) / (boundaries[bit + 1] - boundaries[bit])
    errors.push(TimingError { bits: phase - phase.round(), is_rising })
  }

  errors
}

fn skip_to(edit timeline: Timeline, time: F64, bit_length: F64) {
  timeline.add_gap(time, runs.whole_bits(time - timeline.end, bit_length))
}

fn add_lock(edit timeline: Timeline, lock: Lock, length_before: F64?, boundaries: [F64]) {
  (start, first_length) = (boundaries[0], lock.ticks[0].belief.bit_length)
  if lock.reaches_start {
    timeline = Timeline(start, runs.whole_bits(start, first_length))
  } else {
    skip_to(edit timeline, start, ((length_before else first_length) + first_length) / 2.0)
  }

  for end in boundaries[1..] { timeline.add_bit(end) }
}

fn find_locks(samples: [F64], reading: Reading, settings: Settings) -> List<Lock> {
  attempts = settings.framings().map(
    framing => Tracker {
      samples,
      levels: reading.levels,
      transitions: reading.transitions,
      usual_bit_length: settings.bit_length else reading.estimate.bit_length,
      filter: Filter(settings.follow_bits),
      framing,
    }.locks()
  )

  attempts.max_by(locks => locks.sum(lock => lock.evidence)) else panic("there's always a framing")
}

pub fn recover(samples: [F64], settings: Settings = Settings {}) -> Recovered {
  reading = best_reading(samples, settings)
  end = F64(samples.size - 1)
  locks = find_locks(samples, reading, settings)
  last_lock = locks.last() else fail NotFound.no_clock
  var timeline = Timeline(0.0, 0), errors = List<TimingError>()
  for i, lock in locks {
    boundaries = grid.boundaries(lock, Filter(settings.follow_bits), end)
    add_lock(edit timeline, lock, locks.get(i - 1)?.last_bit_length(), boundaries)
    errors += timing_errors(reading.transitions, lock, boundaries)
  }

  if not last_lock.reaches_end { skip_to(edit timeline, end, last_lock.last_bit_length()) }
  Recovered { levels: reading.levels, timeline, errors }
}

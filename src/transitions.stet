// Finds a signal's two levels, and the moments when it passes from one to the other.
import sorted

pub data Levels { low: F64, high: F64, threshold: F64, hysteresis_share: F64 = 0.15 }
pub data Transition { time: F64, is_rising: Bool }

pub fn Levels.swing(self) -> F64 { @high - @low }

// How far past the threshold the signal has to go, so that noise on a slope isn't a transition.
pub fn Levels.hysteresis(self) -> F64 { @hysteresis_share * @swing() }

// Heavy noise needs more hysteresis than usual, and a line so slow that single bits barely cross
// the threshold needs less.
pub fn Levels.with_each_hysteresis(self) -> List<Levels> {
  [self, Levels { ..self, hysteresis_share: 0.3 }, Levels { ..self, hysteresis_share: 0.04 }]
}

fn median(values: [F64]) -> F64? { (try sorted.quantiles(values, [0.5]))[0] }

// The middle third is left out, since it holds the slopes and any silence.
fn levels_between(samples: [F64], bottom: F64, top: F64) -> Levels? {
  third = (top - bottom) / 3.0
  low = try median(samples.filter(volts => volts < bottom + third))
  high = try median(samples.filter(volts => volts > top - third))
  Levels { low, high, threshold: (low + high) / 2.0 }
}

// A few extreme samples may be clicks on a tape, or the only data on a line that's mostly idle. So
// this gives a guess for each share of them that might be ignored, starting with the largest.
pub fn guess_levels(samples: [F64]) -> List<Levels> {
  var guesses = List<Levels>()
  for ignored in [0.1, 0.01, 0.001, 0.0001, 0.0] {
    some([bottom, top]) = sorted.quantiles(samples, [ignored, 1.0 - ignored]) else continue
    guess = levels_between(samples, bottom, top) else continue
    is_repeat = guesses.any(
      known => (known.low - guess.low).abs() + (known.high - guess.high).abs()
        < known.swing() / 10.0
    )
    if not is_repeat { guesses.push(guess) }
  }

  guesses
}

// If noise takes a slope across the threshold several times, its transition is midway between the
// first crossing and the last.
pub fn find(samples: [F64], levels: Levels) -> List<Transition> {
  var found = List<Transition>()
  var was_high: Bool? = none
  var first_crossing: F64? = none
  var last_crossing = 0.0
  for i, volts in samples {
    is_high = volts > levels.threshold
    if i > 0 and is_high != (samples[i - 1] > levels.threshold) {
      last_crossing = F64(i) - (volts - levels.threshold) / (volts - samples[i - 1])
      first_crossing = first_crossing else last_crossing
    }

    if (volts - levels.threshold).abs() <= levels.hysteresis() { continue }
    if was_high == some(not is_high) and first_crossing is some(first) {
      found.push(Transition { time: (first + last_crossing) / 2.0, is_rising: is_high })
    }

    was_high = is_high
    first_crossing = none
  }

  found
}

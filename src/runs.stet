// Estimates the bit length from the runs between transitions, which last whole numbers of bits.
// It looks at a few dozen runs at a time, since the speed changes little over so few.
import ./transitions { Transition }

pub data Run { duration: F64, is_high: Bool }

// `evidence` is the log of how much likelier the runs are with this bit length than as noise.
pub data Estimate { bit_length: F64, evidence: F64 }

pub const shortest_bit = 2.0  // With fewer samples than this, a bit has no shape to draw.
pub const window_runs = 32

const search_step = 1.02

// The bit length is looked for within this factor of its usual value. Its square is under 2, so
// that a stretch with only even runs isn't read at half speed.
const search_reach = 1.35

// A longer run fits almost any bit length, so it's no evidence.
const longest_telling_run = 12.0

const misfit = -3.0  // The evidence from a run that's nowhere near a whole number of bits.

pub fn whole_bits(duration: F64, bit_length: F64) -> Int {
  require duration.abs() <= 1e15, 1.0 <= bit_length <= 1e15

  claim F64(result) == (duration / bit_length).round()

  (duration / bit_length).round().to_int() else panic("a run is no longer than its recording")
}

// Given the right bit length, no bit is gained or dropped in a run whose end is a little off.
pub proof fn no_bit_slips(bits: Int, bit_length: F64, error: F64) {
  require 0 <= bits <= 1_000_000_000, 1.0 <= bit_length <= 1e5, error.abs() <= 0.49

  claim whole_bits((F64(bits) + error) * bit_length, bit_length) == bits

  spec duration = (F64(bits) + error) * bit_length
  prove (duration / bit_length - F64(bits)).abs() <= 0.495
}

pub fn between(transitions: [Transition]) -> List<Run> {
  List.filled_by(max(transitions.size - 1, 0), i => Run {
    duration: transitions[i + 1].time - transitions[i].time,
    is_high: transitions[i].is_rising,
  })
}

// How much longer a high run is than a whole number of bits, or how much shorter a low one is.
fn excess(run: Run, bit_length: F64) -> F64 {
  bits = run.duration / bit_length
  if run.is_high { bits - bits.round() } else { bits.round() - bits }
}

fn with_neighbors<T>(items: [T], at: Int) -> [T] { items[max(at - 1, 0)..min(at + 2, items.size)] }

fn is_glitch(run: Run, bit_length: F64) -> Bool { run.duration < bit_length / 2.0 }

fn evidence_for(window: [Run], bit_length: F64) -> F64 {
  // Many lines rise and fall at different speeds, which gives every run the same excess.
  skew = (window.sum(run => excess(run, bit_length)) / F64(window.size)).clamp(-0.15, 0.15)
  var evidence = 0.0
  for i, run in window {
    // A glitch cuts a run into three pieces, but only counts as one misfit.
    follows_glitch = i > 0 and is_glitch(window[i - 1], bit_length)
    if is_glitch(run, bit_length) and not follows_glitch { evidence += misfit }
    is_cut = with_neighbors(window, i).any(piece => is_glitch(piece, bit_length))
    if is_cut or run.duration > longest_telling_run * bit_length { continue }

    miss = (excess(run, bit_length) - skew) / 0.15
    evidence += max(1.0 - miss * miss / 2.0, misfit)
  }

  evidence
}

// Returns the bit lengths in a range that fit better than chance, and better than their neighbors.
fn candidates_between(window: [Run], shortest: F64, longest: F64) -> List<Estimate> {
  var tried = List<Estimate>(), bit_length = max(shortest, shortest_bit)
  while bit_length < longest {
    tried.push(Estimate { bit_length, evidence: evidence_for(window, bit_length) })
    bit_length *= search_step
  }

  var peaks = List<Estimate>()
  for i, guess in tried {
    is_peak = with_neighbors(tried, i).all(other => other.evidence <= guess.evidence)
    if is_peak and guess.evidence > 0.0 { peaks.push(guess) }
  }

  peaks
}

fn candidates(window: [Run]) -> List<Estimate> {
  durations = window.map(run => run.duration).sorted_by(duration => duration)
  candidates_between(window, durations[window.size / 4] / 6.0, durations[window.size / 2] * 2.0)
}

// A steady tone fits several bit lengths, so a near tie goes to the one nearest the usual.
fn best_near(guesses: [Estimate], usual: F64) -> Estimate? {
  guesses
    .filter(guess => usual / search_reach <= guess.bit_length <= usual * search_reach)
    .max_by(guess => guess.evidence - 10.0 * (guess.bit_length / usual).ln().abs())
}

// A half or a third of the true bit length fits as well as it does, and may fit a glitch too. So
// every good fit gets the same vote, apart from a slight preference for longer bits.
fn vote(fit: Estimate) -> F64 {
  min(fit.evidence, F64(window_runs) / 2.0) * fit.bit_length.pow(0.05)
}

// Returns the bit length in one window of runs, given the recording's usual one.
pub fn local_bit_length(window: [Run], usual: F64) -> F64? {
  nearby = candidates_between(window, usual / search_reach, usual * search_reach)
  best_near(nearby, usual)?.bit_length
}

// Returns the recording's usual bit length: the one that explains most of it, when each window may
// be somewhat faster or slower.
pub fn estimate(runs: [Run]) -> Estimate? {
  windows = runs.chunks(window_runs).map(candidates).filter(found => not found.is_empty())
  longest = try windows.flat_map(found => found).max_by(guess => guess.bit_length)?.bit_length
  var totals = List<Estimate>(), usual = shortest_bit
  while usual <= longest * search_reach {
    fits = windows.filter_map(found => best_near(found, usual)).sorted_by(fit => fit.bit_length)
    if fits.get(fits.size / 2) is some(median) {
      totals.push(Estimate { ..median, evidence: fits.sum(vote) })
    }

    usual *= 1.1
  }

  totals.max_by(total => total.evidence)
}

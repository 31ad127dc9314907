// Makes signals for the tests, whose true bits and timing are known.
import math { pi, tau }
import random
import ./timeline { Bit }

// Times are in bits, except for `bit_length`, which is in samples. The levels are -1 V and 1 V.
pub data Line {
  bit_length: F64 = 12.3,
  slope: F64 = 0.4,       // how long a transition takes
  jitter: F64 = 0.0,      // the standard deviation of a transition's time
  late_rise: F64 = 0.0,   // how late every rising transition is
  noise: F64 = 0.0,       // the standard deviation of a voltage
  wow: F64 = 0.0,         // the fraction by which the bit length wobbles
  wow_bits: F64 = 600.0,  // how long a wobble takes
  drift: F64 = 0.0,       // the fraction by which the bit length grows from start to end
  seed: Int = 1,
}

pub data Signal { samples: List<F64>, starts: List<F64> }

pub fn random_bits(count: Size, seed: Int = 1) -> List<Bool> {
  var rng = random.new(seed)
  List.filled_by(count, _ => rng.chance(0.5))
}

pub fn Line.send(self, bits: [Bool]) -> Signal { @send_held(bits.map(bit => (bit, 1.0))) }

// Sends each level for its own number of bits.
pub fn Line.send_held(self, levels: [(Bool, F64)]) -> Signal {
  var rng = random.new(@seed), starts = List<F64>(), time = 0.0
  var changes = List<(F64, F64)>()
  for i, (is_high, held) in levels {
    starts.push(time)
    if i > 0 and is_high != levels[i - 1].0 {
      delay = @jitter * rng.normal() + if is_high { @late_rise } else { 0.0 }
      changes.push((time + delay * @bit_length, if is_high { 2.0 } else { -2.0 }))
    }

    stretch = @wow * (tau * F64(i) / @wow_bits).sin() + @drift * F64(i) / F64(levels.size)
    time += held * @bit_length * (1.0 + stretch)
  }

  width = @slope * @bit_length
  var samples = List<F64>(), settled = if levels[0].0 { 1.0 } else { -1.0 }, done = 0
  while F64(samples.size) <= time + 1.0 {
    now = F64(samples.size)
    while done < changes.size and changes[done].0 + width / 2.0 < now {
      settled += changes[done].1
      done += 1
    }

    moving = changes[done..].first_items(3)
      .sum(((at, step)) => step * (1.0 + (pi * ((now - at) / width).clamp(-0.5, 0.5)).sin()) / 2.0)
    samples.push(settled + moving + @noise * rng.normal())
  }

  Signal { samples, starts: starts + [time] }
}

// Changes the samples between two positions, which are counted in bits.
pub fn Signal.spoil(edit self, from: F64, to: F64, change: fn(F64) -> F64) {
  (start, end) = (@time_of(from), @time_of(to))
  for i, edit volts in @samples {
    if start <= F64(i) < end { volts = change(volts) }
  }
}

pub fn Signal.time_of(self, position: F64) -> F64 {
  bit = position.floor().to_int_clamped(0, @starts.size - 2)
  @starts[bit] + (position - F64(bit)) * (@starts[bit + 1] - @starts[bit])
}

// The bits as they were really sent.
pub fn Signal.bits(self) -> List<Bit> {
  List.filled_by(@starts.size - 1, i => Bit { number: i, start: @starts[i], end: @starts[i + 1] })
}

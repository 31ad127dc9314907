// All that's measured in a recording. The report and the chart both show this.
import sorted
import ./clock
import ./histogram { Histogram }
import ./keep_out { Point, Shape }
import ./opening { Opening }
import ./recording { Recording }
import ./timeline { Bit, Timeline }
import ./transitions { Levels }

pub data KeepOut { corners: List<Point>, intruders: List<Bit> }

// How much faster than usual the clock runs, over a few bits.
pub data Speed { start: F64, end: F64, percent: F64 }

pub data Analysis {
  recording: Recording,
  levels: Levels,
  timeline: Timeline,
  bit_length: F64,  // the median, in samples
  speeds: List<Speed>,
  opening: Opening?,
  histogram: Histogram,
  keep_out: KeepOut?,
}

fn median_length(bits: [Bit]) -> F64 {
  (sorted.quantiles(bits.map(bit => bit.length()), [0.5]) else panic("there are no bits"))[0]
}

// Medians pass over the odd bit that fills the time before a start bit.
fn speeds_of(bits: [Bit], usual_length: F64) -> List<Speed> {
  group_bits = 9
  var speeds = List<Speed>()
  for group in bits.chunks(group_bits) {
    (first, last) = (group[0], group[group.size - 1])
    if last.number - first.number != group_bits - 1 { continue }
    percent = 100.0 * (usual_length / median_length(group) - 1.0)
    speeds.push(Speed { start: first.start, end: last.end, percent })
  }

  speeds
}

pub fn analyze(take recording: Recording, settings: clock.Settings, shape: Shape?) -> Analysis {
  clock.Recovered { levels, timeline, errors } = clock.recover(recording.samples, settings)
  bit_length = median_length(timeline.bits)
  Analysis {
    levels,
    bit_length,
    speeds: speeds_of(timeline.bits, bit_length),
    opening: opening.measure(recording.samples, timeline.bits, levels.threshold),
    histogram: histogram.of(errors),
    keep_out: shape.map(given => {
      corners = given.corners(levels.threshold)
      KeepOut { intruders: keep_out.intruders(recording.samples, timeline.bits, corners), corners }
    }),
    timeline,
    recording,
  }
}

// The slowest and the fastest speed, in percent.
pub fn Analysis.speed_range(self) -> (F64, F64) {
  slowest = @speeds.min_by(speed => speed.percent)?.percent else 0.0
  (slowest, @speeds.max_by(speed => speed.percent)?.percent else 0.0)
}

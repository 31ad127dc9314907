// The command: it reads the options and the recording, and writes what the other modules make.
import cli
import io
import ./analysis
import ./chart
import ./clock
import ./keep_out
import ./recording { Rate, Recording, Voltage }
import ./report
import ./runs
import ./text_format
import ./wav

type Channel = Int where it >= 1, "must be 1 or more"
type FrameBits = Int where it >= 3, "must count a start bit, the data and a stop bit"

// A clock that's any quicker would follow single transitions, and hide their errors.
type FollowBits = Int where it >= 30, "must be 30 or more"

// Recovers the clock of a recorded digital signal, and draws its eye diagram.
data Options {
  recording: cli.FileOrDash,  // a WAV file, or text with lines of VOLTS or SECONDS,VOLTS
  out: cli.File?,             // where to save the chart (eye.svg by default)
  keep_out: keep_out.Shape?,  // box:BITS,VOLTS or diamond:BITS,VOLTS or corners '0.2,0 0.5,1 0.8,0'
  channel: Channel = 1,       // which channel to read
  rate: Rate?,                // samples per second, in place of what the recording says
  bit_rate: Rate?,            // roughly the bits per second, in place of an estimate
  threshold: Voltage?,        // the voltage between low and high, in place of their midpoint
  frame: FrameBits?,          // for a serial line, the bits in a character: 10 for 8N1
  follow: FollowBits = 100,   // follow wobbles in speed that take more than this many bits
}

Options is cli.Cli {
  recording as "RECORDING",
  out as "-o --out FILE",
  keep_out as "-k --keep-out SHAPE",
  rate as "--rate HZ",
  bit_rate as "--bit-rate HZ",
  threshold as "--threshold VOLTS",
  frame as "--frame BITS",
  follow as "--follow BITS"
}

table BadBitRate | message: LogLine {
  no_rate        | "--bit-rate needs --rate, since the recording has no times"
  too_fast       | "--bit-rate leaves fewer than 2 samples a bit"
  too_slow       | "--bit-rate makes a bit longer than the recording"
}

table explanation(failure: clock.NotFound) -> LogLine {
  :no_transitions => "the signal never crosses its threshold"
  :no_clock       => "found no clock, which takes about 20 regular transitions. For a serial line, try --frame"
}

// Also says which file the bytes came from, even if that was by `< file`.
fn read_input(path: Path?) -> (List<u8>, io.Stat?) {
  if path is some(named) { return (io.reader(named).read_all(), io.stat(named)) }
  file = io.open_stdin() else return (io.read_stdin(), none)
  (file.read_all(), file.stat())
}

fn read_recording(options: Options) -> (Recording, io.Stat?) {
  (contents, source) = read_input(options.recording.path())
  if wav.is_wav(contents) {
    return (wav.parse(contents, options.channel, options.rate), source)
  }

  (text_format.parse(contents, options.channel, options.rate), source)
}

fn given_bit_length(bit_rate: Rate?, recording: Recording) -> F64? {
  given = try bit_rate
  bit_length = (recording.rate else fail BadBitRate.no_rate) / given
  if bit_length < runs.shortest_bit { fail BadBitRate.too_fast }
  if bit_length > F64(recording.samples.size) { fail BadBitRate.too_slow }
  bit_length
}

fn clock_settings(options: Options, recording: Recording) -> clock.Settings {
  clock.Settings {
    threshold: options.threshold,
    bit_length: given_bit_length(options.bit_rate, recording),
    follow_bits: F64(options.follow),
    frame_bits: options.frame,
  }
}

fn would_overwrite(source: io.Stat?, chart_path: Path) -> Bool {
  source is some(input) and io.stat(chart_path) is some(output) and output.is_same_file(input)
}

fn recording_name(options: Options) -> Text {
  if options.recording.path() is none { return "standard input" }
  path = options.recording.text()
  path.cut_last('/').1 else path
}

fn report_unsaved(error: io.Error) -> u8 { io.report(3, "eye: can't save the chart: {error}") }

fn main() -> u8 {
  options = cli.read<Options>("eye") catch e { return cli.report(e) }
  (recording, source) = read_recording(options) catch e {
    return io.report(2, "eye: can't read the recording: {e}")
  }

  chart_path = options.out?.path() else "eye.svg"
  is_clash = would_overwrite(source, chart_path) catch e { return report_unsaved(e) }
  if is_clash {
    return io.report(2, "eye: the chart would overwrite the recording")
  }

  settings = clock_settings(options, recording) catch e { return io.report(2, "eye: {e.message}") }
  findings = analysis.analyze(recording, settings, options.keep_out) catch e {
    return io.report(1, "eye: {explanation(e)}")
  }

  svg = chart.svg(findings, recording_name(options))
  io.save_or_print(chart_path, add => add(svg)) catch e { return report_unsaved(e) }
  for line in report.lines(findings) { Console.print(line) }
  0
}

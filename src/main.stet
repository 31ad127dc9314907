// The command: it reads the options and the recording, and writes what the other modules make.
import cli
import io
import ./recording { Rate, Recording }
import ./text_format
import ./wav

type Channel = Int where it >= 1, "must be 1 or more"

// Recovers the clock of a recorded digital signal, and draws its eye diagram.
data Options {
  recording: cli.FileOrDash,  // a WAV file, or text with lines of VOLTS or SECONDS,VOLTS
  channel: Channel = 1,       // which channel to read
  rate: Rate?,                // samples per second, in place of what the recording says
}

Options is cli.Cli { recording as "RECORDING", rate as "--rate HZ" }

fn read_recording(options: Options) -> Recording {
  contents = io.reader_or_stdin(options.recording.path()).read_all()
  if wav.is_wav(contents) { return wav.parse(contents, options.channel, options.rate) }
  text_format.parse(contents, options.channel, options.rate)
}

fn main() -> u8 {
  options = cli.read<Options>("eye") catch e { return cli.report(e) }
  recording = read_recording(options) catch e {
    return io.report(2, "eye: can't read the recording: {e}")
  }

  Console.print("{recording.samples.size} samples")
  0
}

// Reads one channel of an uncompressed WAV file. Full scale counts as 1 V.
import cursor
import ./recording { Rate, Recording, Voltage }

pub type Error = damaged | cut_short | unsupported | no_such_channel(channels: Int)

pub Error is Shown {
  fn text(self) -> LogLine {
    match self {
      :damaged => "the WAV file is damaged"
      :cut_short => "the WAV file is cut short"
      :unsupported => "a WAV file has to hold 8, 16, 24 or 32-bit PCM, or floats"
      :no_such_channel(channels) => "--channel is too high, since its last channel is {channels}"
    }
  }
}

table Encoding | tag: Int | bytes: Int {
  pcm8         | 1        | 1
  pcm16        | 1        | 2
  pcm24        | 1        | 3
  pcm32        | 1        | 4
  float32      | 3        | 4
  float64      | 3        | 8
}

type Format { encoding: Encoding, channels: Int, rate: Rate }

const extensible_tag = 0xfffe  // The real tag comes later in the chunk.

// A recorder that writes to a pipe can't go back to fill in the size, and leaves a huge one.
const unknown_size = 0x7fff_0000

fn parse_format(chunk: [u8]) -> Format {
  var fields = cursor.new(chunk)
  var tag = Int(fields.le16())
  channels = Int(fields.le16())
  rate = Rate.of(F64(fields.le32())) else fail Error.damaged
  _bytes_per_second = fields.le32()
  frame_bytes = Int(fields.le16())
  bytes = Int(fields.le16()).ceil_div(8)
  if tag == extensible_tag { tag = Int(chunk.le16(24) else fail Error.damaged) }

  encoding = Encoding.all.first_where(known => known.tag == tag and known.bytes == bytes)
    else fail Error.unsupported
  if channels == 0 or frame_bytes != channels * bytes { fail Error.damaged }
  Format { encoding, channels, rate }
}

fn decode(sample: [u8], encoding: Encoding) -> F64 {
  var bytes = cursor.new(sample)
  match encoding {
    :pcm8 => F64(Int(bytes.u8()) - 128).ldexp(-7)
    :pcm16 => F64(i16.wrap(bytes.le16())).ldexp(-15)
    :pcm24 => F64(i32.wrap(bytes.le24() << 8)).ldexp(-31)
    :pcm32 => F64(i32.wrap(bytes.le32())).ldexp(-31)
    :float32 => F64(F32.from_bits(bytes.le32()))
    :float64 => F64.from_bits(bytes.le64())
  }
}

fn read_channel(frames: [u8], format: Format, channel: Int) -> List<F64> {
  if channel > format.channels { fail Error.no_such_channel(format.channels) }
  var samples = List<F64>()
  for frame in frames.chunks(format.channels * format.encoding.bytes) {
    if frame.size < format.channels * format.encoding.bytes { fail Error.cut_short }
    sample = decode(frame[(channel - 1) * format.encoding.bytes..], format.encoding)
    samples.push(Voltage.of(sample) else fail Error.damaged)
  }

  samples
}

fn read_chunks(file: [u8], channel: Int, rate: Rate?) -> Recording {
  var chunks = cursor.new(file)
  var format: Format? = none
  if not chunks.bytes(12).ends_with("WAVE") { fail Error.damaged }
  loop {
    name = chunks.bytes(4)
    size = Int(chunks.le32())
    if name == "data".bytes {
      known = format else fail Error.damaged
      frames = chunks.bytes(if size >= unknown_size { min(size, chunks.remaining()) } else { size })
      return Recording { samples: read_channel(frames, known, channel), rate: rate else known.rate }
    }

    body = chunks.bytes(size.round_up(2))
    if name == "fmt ".bytes { format = parse_format(body) }
  }
}

pub fn is_wav(file: [u8]) -> Bool { file.starts_with("RIFF") }

// Channels are counted from 1. If `rate` is given, it replaces the file's own.
pub fn parse(file: [u8], channel: Int, rate: Rate?) -> Recording {
  require channel >= 1

  read_chunks(file, channel, rate) catch cursor.Error(_) { fail Error.cut_short }
}

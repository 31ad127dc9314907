// A file at 8,000 samples a second, with a chunk of odd size to skip.
fn wav_file(tag: u16, bits: u16, channels: u16, frames: [u8], extension: [u8] = []) -> List<u8> {
  var file = concat(["RIFF....WAVEfmt "])
  file.put_le32(u32(16 + extension.size))
  file.put_le16(tag)
  file.put_le16(channels)
  file.put_le32(8000)
  file.put_le32(1000 * u32(bits * channels))
  file.put_le16(bits / 8 * channels)
  file.put_le16(bits)
  file.extend(extension)
  file.extend("LIST")
  file.put_le32(3)
  file.extend("abc.data")
  file.put_le32(u32(frames.size))
  file.extend(frames)
  file
}

fn samples_of(file: [u8]) -> List<F64> { parse(file, 1, none).samples }

test "each encoding has the same full scale" {
  expected: List<F64> = [-1.0, 0.5]
  expect samples_of(wav_file(1, 8, 1, [0, 192])) == expected
  expect samples_of(wav_file(1, 16, 1, [0, 0x80, 0, 0x40])) == expected
  expect samples_of(wav_file(1, 24, 1, [0, 0, 0x80, 0, 0, 0x40])) == expected
  expect samples_of(wav_file(1, 32, 1, [0, 0, 0, 0x80, 0, 0, 0, 0x40])) == expected
  expect samples_of(wav_file(3, 32, 1, [0, 0, 0x80, 0xbf, 0, 0, 0, 0x3f])) == expected
  expect samples_of(wav_file(3, 64, 1, [0, 0, 0, 0, 0, 0, 0xe0, 0x3f])) == [0.5]
  expect samples_of(wav_file(0xfffe, 8, 1, [0, 192], [22, 0, 8, 0, 0, 0, 0, 0, 1, 0])) == expected
}

test "one channel is read" {
  stereo = wav_file(1, 8, 2, [0, 192, 0, 64])
  expect parse(stereo, 2, none) == Recording { samples: [0.5, -0.5], rate: 8000.0 }
  expect parse(stereo, 1, 50.0) == Recording { samples: [-1.0, -1.0], rate: 50.0 }
  expect parse(stereo, 3, none) fails Error.no_such_channel(2)
}

test "a file from a pipe is read to its end" {
  var file = wav_file(1, 8, 1, [])
  file.truncate(file.size - 4)
  file.extend([0xff, 0xff, 0xff, 0xff, 192])
  expect samples_of(file) == [0.5]
}

test "damage is refused" {
  whole = wav_file(1, 16, 1, [1, 2, 3, 4])
  expect samples_of(whole[..each(0..whole.size)]) fails Error.cut_short
  expect samples_of(wav_file(2, 8, 1, [0])) fails Error.unsupported
  expect samples_of(wav_file(3, 32, 1, [0, 0, 0xc0, 0x7f])) fails Error.damaged
}

test "no changed byte causes a panic" (position: u8, byte: u8) {
  var file = wav_file(1, 16, 2, [1, 2, 3, 4, 5, 6, 7, 8])
  file[Int(position) % file.size] = byte
  recording = parse(file, 2, none) catch _ { return }
  expect recording.samples.size <= 2
}

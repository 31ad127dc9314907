// Reads samples from text: a voltage on each line, or a time and then a voltage for each channel.
import ./recording { Rate, Recording, Voltage }

pub type Error =
  | no_samples
  | no_such_channel(channels: Int)
  | bad_number(line: Int)
  | wrong_columns(line: Int)
  | uneven_times(sample: Int)

pub Error is Shown {
  fn text(self) -> LogLine {
    match self {
      :no_samples => "there are no samples in it"
      :no_such_channel(channels) => "--channel is too high, since its last channel is {channels}"
      :bad_number(line) => "line {line}: expected a number between -1e30 and 1e30"
      :wrong_columns(line) => "line {line}: the number of columns has changed"
      :uneven_times(sample) =>
        "the times don't rise evenly at sample {sample}. To ignore them, give --rate"
    }
  }
}

fn cells_of(line: [u8]) -> List<[u8]> {
  cells = if line.has(';') {
    line.trim_chars(";").split(';').list()
  } else if line.has(',') and not line.has('\t') {
    (line.strip_suffix(",") else line).split(',').list()
  } else {
    line.words().map(word => word.strip_suffix(",") else word)
  }

  cells.map(cell => cell.trim().trim_chars("\""))
}

// A comma that's left in a cell didn't separate the columns, so it's a decimal comma.
fn number_in(cell: [u8]) -> F64? {
  if cell.has(',') { cell.replace(",", ".").to_float() } else { cell.to_float() }
}

fn read_number(cell: [u8], line: Int) -> F64 {
  number = number_in(cell) else fail Error.bad_number(line)
  Voltage.of(number) else fail Error.bad_number(line)
}

fn is_heading(first_cell: [u8]) -> Bool {
  number_in(first_cell) is none and first_cell.utf8_lossy().to_inf_or_nan() is none
}

// Printed times are rounded, so they only have to be near their places. A missing row isn't.
fn rate_of(times: [F64]) -> Rate? {
  if times.size < 2 { return none }
  step = (times[times.size - 1] - times[0]) / F64(times.size - 1)
  for i in 1..times.size {
    if (times[i] - times[i - 1] - step).abs() >= step / 2.0 { fail Error.uneven_times(i) }
  }

  for i, time in times {
    if (time - times[0] - F64(i) * step).abs() >= step { fail Error.uneven_times(i) }
  }

  Rate.of(1.0 / step) else fail Error.uneven_times(1)
}

// Channels are counted from 1. If `rate` is given, a column of times is ignored.
pub fn parse(text: [u8], channel: Int, rate: Rate?) -> Recording {
  require channel >= 1

  var samples = List<F64>(), times = List<F64>(), columns = 0, line_number = 0
  for raw_line in (text.strip_prefix("\u{feff}") else text).split('\n') {
    line_number += 1
    line = raw_line.trim()
    if line.is_empty() or line.starts_with("#") { continue }

    cells = cells_of(line)
    if samples.is_empty() {
      if is_heading(cells[0]) { continue }
      columns = cells.size
      channels = max(columns - 1, 1)
      if channel > channels { fail Error.no_such_channel(channels) }
    }

    if cells.size != columns { fail Error.wrong_columns(line_number) }
    if columns > 1 and rate is none { times.push(read_number(cells[0], line_number)) }
    samples.push(read_number(cells[if columns == 1 { 0 } else { channel }], line_number))
  }

  if samples.is_empty() { fail Error.no_samples }
  Recording { samples, rate: rate else rate_of(times), start_seconds: times.first() else 0.0 }
}

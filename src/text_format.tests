test "a single column is voltages, with no rate" {
  expect parse("\u{feff}1.5\r\n\n# a comment\n-2e-1", 1, none) == Recording { samples: [1.5, -0.2] }
}

test "a first column of times gives the rate and the start" {
  text = each(
    "Model,X1\nx-axis,1,2\n-1,9,0.5\n-0.75,9,2\n",
    "-1, 9, 0.5,\n-0.75, 9, 2,\n",
    "\"-1\",\"9\",\"0.5\"\n\"-0.75\",\"9\",\"2\"\n",
    "-1  9 0.5\n-0.75 9 2\n",
    "-1,\t9,\t0.5\n-0.75,\t9,\t2\n",
    "-1\t9\t0,5\n-0,75\t9\t2\n",
    "Zeit;A;B\n-1;9;0,5\n-0,75;9;2\n",
  )
  expect parse(text, 2, none) == Recording { samples: [0.5, 2.0], rate: 4.0, start_seconds: -1.0 }
}

test "a given rate replaces the times" {
  expect parse("7,1\n7,2\n", 1, 50.0) == Recording { samples: [1.0, 2.0], rate: 50.0 }
}

test "damage is refused, and not skipped" {
  expect parse("volts\n", 1, none) fails Error.no_samples
  expect parse("1\n{each("oops", "nan", "9.9e37")}\n", 1, none) fails Error.bad_number(2)
  expect parse("nan\n1\n", 1, none) fails Error.bad_number(1)
  expect parse("0,1\n1\n", 1, none) fails Error.wrong_columns(2)
  expect parse("0,1\n", 2, none) fails Error.no_such_channel(1)
  expect parse("0,1\n1,1\n2,1\n4,1\n5,1\n", 1, none) fails Error.uneven_times(3)
  expect parse("1,1\n{each("1", "0")},1\n", 1, none) fails Error.uneven_times(1)
}

test "what's written is read back" (first: i16, rest: List<i16>) {
  samples = ([first] + rest).map(millivolts => F64(millivolts) / 1000.0)
  expect parse(samples.map(volts => "{volts}").join("\n"), 1, none).samples == samples
}

test "any bytes give samples or an error" (text: List<u8>) {
  recording = parse(text, 1, none) catch _ { return }
  expect not recording.samples.is_empty()
}

// These tests run the real main on a simulated machine.
import server/scenarios { CommandResult, read_file, run_command, write_file }
import ./signals { Line, random_bits }

// Ten samples a bit. Bit 101 is weak, and bits 300 to 349 are silent.
fn tape() -> Text {
  var signal =
    Line { bit_length: 10.0 }.send(random_bits(100) + [true, true, true] + random_bits(497))
  signal.spoil(101.25, 101.75, _ => 0.4)
  signal.spoil(300.0, 350.0, _ => 0.0)
  signal.samples[2..].map(volts => "{volts}\n").join("")
}

fn with_tool(scene: fn()) {
  scenarios.run(main, autostart: false, files: [("tape", tape())], scene)
}

fn refusal(exit_code: u8, message: Str) -> CommandResult {
  CommandResult { exit_code, stderr: "eye: {message}\n" }
}

test "the report has the weak bit and the dropout" with scenarios {
  with_tool(() => {
    expected = """
      Overlaid      534 bits
      Levels        -1.000 V and 1.000 V, threshold 0.000 V
      Clock         1,000.0 bit/s, 10.00 samples a bit
      Speed         0.0% to 0.0%
      Timing error  0.000 bit rms, worst -0.002 bit
      Opening       1.400 V high, 0.910 bit wide
      Best reading  -0.300 V at 0.50 bit
      Clock lost    1 stretch
        from bit 294 (sample 2938, 0.2938 s) until bit 359 (sample 3588, 0.3588 s)
      Keep-out      entered by 1 bit
        bit 101 (sample 1008, 0.1008 s)

      """
    expect run_command("tape --rate 10000 -k diamond:0.5,1") == CommandResult { stdout: expected }
  })
}

test "the options reach the clock" with scenarios {
  with_tool(() => {
    expect run_command("tape --rate 10000 --bit-rate 2000").stdout.contains("5.00 samples a bit")
    expect run_command("tape --threshold -0.2").stdout.contains("threshold -0.200 V")
    expect run_command("tape").stdout.contains("not checked")
  })
}

test "a recording that can't be used is explained" with scenarios {
  with_tool(() => {
    expect run_command("x") == refusal(2, "can't read the recording: \"x\": no such file or folder")
    expect run_command("-", input: "1\nx\n")
      == refusal(2, "can't read the recording: line 2: expected a number between -1e30 and 1e30")
    expect run_command("-", input: "1\n1\n") == refusal(1, "the signal never crosses its threshold")
    expect run_command("-", input: "1\n0\n1\n").stderr.starts_with("eye: found no clock")
  })
}

test "an option that can't be right is refused" with scenarios {
  with_tool(() => {
    expect run_command("tape --bit-rate 300")
      == refusal(2, "--bit-rate needs --rate, since the recording has no times")
    for option in [
      "-k box:2,1",
      "--rate 0",
      "--follow 5",
      "--frame 1",
      "--channel 0",
      "--rate 9 --bit-rate 5",
      "--rate 1e9 --bit-rate 1",
    ] {
      expect run_command("tape {option}").exit_code == 2
    }
  })
}

test "the chart shows the measurements" with scenarios {
  with_tool(() => {
    write_file("a<b", tape())
    expect run_command("a<b -k diamond:0.5,1").exit_code == 0
    svg = read_file("eye.svg") else panic("no chart was saved")
    for words in ["Eye diagram of a&lt;b", "1.400 V", "0.910 bit", "bit 101 (sample 1008)"] {
      expect svg.contains(">{words}</text>")
    }

    // The plot's center is at (484, 350). A bit is 400 pixels, and 2.32 V is 480.
    expect svg.contains("d='M384 350L484 246.6L584 350L484 453.4z'")
    expect svg.contains("cy='412.1' r='6'")
  })
}

test "the chart never replaces the recording" with scenarios {
  with_tool(() => {
    expect run_command("tape -o ./tape") == refusal(2, "the chart would overwrite the recording")
    expect read_file("tape") == tape()
    expect run_command("tape -o missing/eye.svg").exit_code == 3
  })
}

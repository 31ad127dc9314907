# Eye Diagram for Old Signals

`eye` recovers the wandering clock of a recorded digital signal, and overlays every bit to show how much margin is left. It prints a report, and saves an SVG chart with the eye, its measured opening, the best reading point, a histogram of timing errors, and the clock's speed along the recording.

## Try it

    stet build -o tmp/eye
    awk -f examples/worn-tape.awk > tmp/tape.csv
    tmp/eye tmp/tape.csv --keep-out diamond:0.5,1 --out tmp/tape.svg

```
Overlaid      3,897 bits
Levels        -1.011 V and 1.013 V, threshold 0.001 V
Clock         1,199 bit/s, 20.02 samples a bit
Speed         -2.5% to +2.7%
Timing error  0.037 bit rms, worst +0.122 bit
Opening       0.733 V high, 0.765 bit wide
Best reading  -0.006 V at 0.52 bit
Clock lost    1 stretch
  from bit 1489 (sample 29907, 1.24612 s) until bit 1591 (sample 31963, 1.33179 s)
Keep-out      entered by 3 bits
  bit 500 (sample 10148, 0.42283 s)
  bit 2222 (sample 44457, 1.85239 s)
  bit 3100 (sample 62017, 2.58405 s)
```

## Your own recording

Give it a WAV file, or text with a voltage on each line, or CSV with evenly spaced seconds and then a voltage for each channel. `-` reads standard input. It needs at least 2 samples a bit, and about 20 transitions. An hour of 44.1 kHz sound takes about 40 seconds and 2.5 GB.

| Option | What it does |
|-|-|
| `-o`, `--out FILE` | Saves the chart there, and not as eye.svg. |
| `-k`, `--keep-out SHAPE` | Lists every bit whose trace enters or touches the shape. |
| `--frame BITS` | Reads an asynchronous serial line, whose characters are this long: 10 for 8N1. **Without it, the pauses between characters can look like timing errors.** |
| `--channel N` | Reads that channel, and not the first. |
| `--rate HZ` | Sets the samples per second. |
| `--bit-rate HZ` | Gives the rough bit rate. Use it if the estimate is wrong, as it can be for a steady tone or one repeated byte. |
| `--threshold VOLTS` | Times the transitions at this voltage, and not midway between the levels. |
| `--follow BITS` | Follows wobbles in speed that take more than this many bits (100 by default). Quicker ones count as timing errors. |

`box:0.4,1` and `diamond:0.4,1` are shapes 0.4 bit wide and 1 V high, centered on the middle of the bit and on the threshold. For any other shape, list its corners as a time within the bit (0 to 1) and a voltage:

    tmp/eye tmp/tape.csv -o tmp/tape.svg -k '0.25,0 0.4,0.3 0.6,0.3 0.75,0 0.6,-0.3 0.4,-0.3'

It exits with 0 if it made a chart, 1 if it found no clock, 2 for a bad option or recording, and 3 if it couldn't save the chart.

## What's proved, and what's only tested

Proved:
- The recovered bits and the lost stretches never overlap, and leave no moment out between the first and the last. No two bits share a moment or a number. Deciding where the clock is lost is only tested.
- Given the right bit length (up to 100,000 samples), a run of up to a billion bits is counted exactly, even if its end is 0.49 bit off. Finding and following the bit length is only tested.
- No bit's voltage range in a strip of the eye (1/200 of a bit) crosses the lines that measure the opening, and the best reading point is on both. Working out those ranges, finding an opening when there is one, and choosing the best are only tested.
- The histogram's bins add up to the number of timing errors. Which bin each is in is only tested.

Only tested:
- The keep-out list, against a plain model.
- Clock recovery, on made-up signals with known wow, jitter, noise, dropouts and splices. It hasn't met a real tape yet.
- Reading the files, the report, the drawing, and the refusal to overwrite the recording.

Indexes and arithmetic that the compiler doesn't prove safe are checked at run time.

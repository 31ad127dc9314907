# Notes

## Open questions about the spec
- It names no input format. The command reads WAV, and text or CSV as an oscilloscope saves it.
- It doesn't say how the keep-out shape is given. It's a box, a diamond or any polygon, in fractions of a bit and volts. With no shape, nothing is checked.
- It doesn't say how slow a "slow change in speed" is. A wobble that takes more than 100 bits is followed, and `--follow` changes that.
- It names no line code, so a "bit" is the unit that all the runs are multiples of. In FM, MFM, Manchester or audio tones, that's a part of a data bit. Nothing is decoded.

## Rules that must always hold
1. Every bit whose trace enters my keep-out shape is listed, once, and no other bit is.
2. Nothing from a stretch where the clock was lost is in the overlay, and nothing is left out of the overlay without my being told.
3. A long run counts as the nearest whole number of bits, so the bits after it keep their positions.
4. The opening is never shown larger than it is: no overlaid trace passes through the best reading point or the lines that measure it.
5. A tape that slowly changes speed isn't blamed for timing errors, and noise isn't mistaken for a clock.
6. The histogram counts every timing error once.
7. My recording is never overwritten.

## Other rules that a user would notice
- Bits and samples are numbered from 0 at the start of the recording. A position is where the bit starts.
- The number of bits in a lost stretch is estimated from its duration, so later bit numbers may be off. Samples and seconds never are.
- A bit that's only partly in the recording, at either end, is neither overlaid nor reported. That's the one exception to rules 1 and 2.
- A trace is the straight line between samples, so it can enter the shape where no sample does.
- The opening is the worst case over all overlaid bits. A bit is high if its mean is above the threshold.
- The best point is midway up the opening, at the moment with the largest product of height and time to the nearer side.
- A run of more than 16 bits is counted by the speed on both sides of it, and the clock starts again at its end. A change of speed that's wholly inside it can't be seen.
- The clock is lost after about 6 transitions in a row that miss it, or 8 bits at neither level. A briefer fault stays in the overlay.
- A lost stretch includes 4 transitions on each side, since those may be noise that fits by chance.
- A recording has one usual bit rate and one pair of levels. The clock is looked for within a factor of 1.35 of that rate, and followed to 1.5.
- With `--frame`, either idle level works, and each character is timed from its start bit. The bit before a start bit takes up the idle time that isn't a whole bit.
- A transition that starts the clock (the first, a start bit, or the end of a long run) has no timing error.
- The picture cuts off spikes that are more than about half the swing beyond the levels. They still count in the measurements.
- The chart names the first 5 bits that enter the shape, and the report names them all.
- Full scale in a WAV file is 1 V. A WAV file that's cut short is refused.
- In text, blank lines, `#` lines and headings before the first number are skipped. Any other bad line is refused, as are uneven times and numbers beyond 1e30.
- Columns are split by commas, semicolons, tabs or spaces. With semicolons or tabs, a decimal comma works.

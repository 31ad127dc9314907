# Notes

## Open questions about the spec
- It names no input format. The command reads WAV, and text or CSV as an oscilloscope saves it.
- It doesn't say how the keep-out shape is given. It's a box, a diamond or any polygon, in fractions of a bit and volts. With no shape, nothing is checked.
- It doesn't say how slow a "slow change in speed" is. A wobble that takes more than 100 bits is followed, and `--follow` changes that.

## Rules that must always hold
1. Every bit whose trace enters my keep-out shape is listed, once, and no other bit is.
2. Nothing from a stretch where the clock was lost is in the overlay, and nothing is left out of the overlay without my being told.
3. A long run counts as the nearest whole number of bits, so the bits after it keep their positions.
4. The opening is never shown larger than it is: no overlaid trace passes through the best reading point or the lines that measure it.
5. A tape that slowly changes speed isn't blamed for timing errors, and noise isn't mistaken for a clock.
6. The histogram counts every timing error once.
7. My recording is never overwritten.

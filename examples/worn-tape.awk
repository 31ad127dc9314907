# Prints a made-up recording of a worn tape as CSV: 1,200 bit/s with wow, jitter and noise, three
# weak bits (500, 2222 and 3100), and a dropout from bit 1500 to bit 1580.
function uniform() { seed = seed * 16807 % 2147483647; return seed / 2147483647 }
function normal() { return sqrt(-2 * log(uniform())) * cos(6.2831853 * uniform()) }
function is_weak(n) { return n == 500 || n == 2222 || n == 3100 }

BEGIN {
  if (!bits) bits = 4000
  seed = 1977
  rate = 24000
  print "seconds,volts"
  for (bit = 0; bit < bits; bit++) {
    if (!is_weak(bit) && !is_weak(bit - 1)) level = uniform() < 0.5 ? -1 : 1
    gain = is_weak(bit) ? 0.4 : 1 + 0.06 * sin(bit / 53)
    if (bit >= 1500 && bit < 1580) gain = 0
    clock += 20 * (1 + 0.02 * sin(bit / 170) + 0.006 * sin(bit / 61))
    end = clock + 0.7 * normal()
    for (; sample < end; sample++) {
      # The playback amplifier is slow, and rings a little.
      slope += 0.07 * (level * gain - volts) - 0.3 * slope
      volts += slope
      printf "%.7f,%.4f\n", sample / rate, volts + 0.035 * normal()
    }
  }
}

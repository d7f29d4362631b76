// Looks for an oscillation in what may be noise.

import ./peaks { summit }
import ./spectrum { autocorrelation, magnitudes, power_of_two_from }

// A pattern that takes longer than this to repeat is noise, as a short dither table's is.
const longest_period = 4096

// It takes this many samples to see a pattern of that length begin again.
pub const pattern_length = longest_period * 3 / 2

// Whether over half of a wave's power repeats, or is at one frequency. The wave's mean is 0, and
// its size is about 1.
pub fn has_hum(wave: [F64]) -> Bool {
  // The padding keeps a lag from wrapping around.
  bins = magnitudes(wave, power_of_two_from(2 * wave.size))
  overlaps = autocorrelation(bins)
  strongest_power(bins) / F64(wave.size) > overlaps[0] / 2.0 or repeats(overlaps, wave.size)
}

// The same, for just a pattern that repeats.
pub fn has_pattern(wave: [F64]) -> Bool {
  repeats(autocorrelation(magnitudes(wave, power_of_two_from(2 * wave.size))), wave.size)
}

// A tone's power is split between two mirrored bins, except at the two ends.
fn strongest_power(bins: [F64]) -> F64 {
  at = bins.find_max_by(magnitude => magnitude) else panic("there's always a bin for 0 Hz")
  if at == 0 or at == bins.size - 1 { bins[at].powi(2) } else { 2.0 * summit(bins, at).powi(2) }
}

// Slow noise is like itself a moment later too, but unlike a limit cycle, it isn't after every
// number of periods. With only a few periods to go by, the likeness has to be closer.
fn repeats(overlaps: [F64], length: Size) -> Bool {
  power = overlaps[0] / F64(length)
  longest_lag = length - length / 4
  for period in 1..=min(longest_period, longest_lag) {
    count = longest_lag / period
    least = power * (0.5 + 0.45 / F64(count))
    var lag = period
    while lag <= count * period and overlaps[lag] / F64(length - lag) > least { lag += period }
    if lag > count * period { return true }
  }

  false
}

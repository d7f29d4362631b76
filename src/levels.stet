// Sizes of a stretch of samples.

import math

pub fn from_decibels(db: F64) -> F64 { (10.0).pow(db / 20.0) }

pub fn to_decibels(gain: F64) -> F64 { 20.0 * gain.log10() }

pub fn are_finite(samples: [F64]) -> Bool { samples.all(x => x.is_finite()) }

// Each sample is divided first, since their plain sum could overflow.
pub fn mean(samples: [F64]) -> F64 { math.sum_of(samples, x => x / F64(samples.size)) }

pub fn peak(samples: [F64]) -> F64 {
  claim if are_finite(samples) { is_peak_of(samples, result) }

  var largest = 0.0
  for x in samples { largest = max(largest, x.abs()) }
  largest
}

// The samples are scaled to about 1 first, so that their squares can't overflow or vanish.
pub fn rms(samples: [F64]) -> F64 {
  unit = max(peak(samples), F64.smallest_normal())
  unit * (math.sum_of(samples, x => (x / unit) * (x / unit)) / F64(samples.size)).sqrt()
}

// Returns the largest difference between two stretches.
pub fn distance(one: [F64], other: [F64]) -> F64 {
  require one.size == other.size

  var largest = 0.0
  for n, x in one { largest = max(largest, (x - other[n]).abs()) }
  largest
}

// Returns how much each sample differs from the one before it, starting from 0.
pub fn changes(samples: [F64]) -> List<F64> {
  List.filled_by(samples.size, n => if n == 0 { samples[0] } else { samples[n] - samples[n - 1] })
}

pub data Range { lowest: F64, highest: F64 }

pub fn range(samples: [F64]) -> Range {
  require not samples.is_empty()
  claim if are_finite(samples) {
    samples.has(result.lowest)
      and samples.has(result.highest)
      and every x in samples { result.lowest <= x <= result.highest }
  }

  var lowest = samples[0], highest = samples[0]
  for x in samples {
    lowest = min(lowest, x)
    highest = max(highest, x)
  }

  Range { lowest, highest }
}

// Half the distance from the lowest sample to the highest, which for a tone is its amplitude.
pub fn Range.swing(self) -> F64 { @highest / 2.0 - @lowest / 2.0 }

pub fn second_quarter(samples: [F64]) -> [F64] { samples[samples.size / 4..samples.size / 2] }
pub fn second_half(samples: [F64]) -> [F64] { samples[samples.size / 2..] }
pub fn last_quarter(samples: [F64]) -> [F64] { samples[samples.size - samples.size / 4..] }

// Whether each eighth of the last three quarters swings by no more than the one before it, and the
// last by less than the first. A limit cycle stays level, and noise goes up and down.
pub fn fades_steadily(samples: [F64]) -> Bool {
  eighth = samples.size / 8
  swings = List.filled_by(8, at => range(samples[at * eighth..(at + 1) * eighth]).swing())
  swings[7] < swings[2] and swings[2..].reversed().is_sorted()
}

pub spec fn are_within(samples: [F64], amplitude: F64) -> Bool {
  every x in samples {
    not (x.abs() > amplitude.abs()) and (x.is_finite() or not amplitude.is_finite())
  }
}

// It's the largest absolute value among the samples, or 0 if there are none.
pub spec fn is_peak_of(samples: [F64], size: F64) -> Bool {
  (every x in samples { x.abs() <= size }) and (size == 0.0 or any x in samples { x.abs() == size })
}

// What the shape of a noisy tone's output shows.

import math { tau }
import ./levels { Range, mean, peak, range }
import ./noise { Averaged }
import ./tone { Tone }

// A longer period is averaged down to this many phases.
const most_phases = 256

// Returns the range that the output would have with no noise. It has no swing if the tone itself is
// lost in the noise.
//
// The highest and lowest samples of a mean are still pushed apart by its noise, and most of all for
// a small signal, which would make every larger one seem to sag. So the cycle is rebuilt from just
// those harmonics that stand clear of the noise.
pub fn clean_range(averaged: Averaged, tone: Tone) -> Range {
  window = averaged.window
  level = mean(window)
  part = tone.part_of(window.map(x => x - level))
  if peak(part) <= averaged.noise.uncertainty { return Range { lowest: level, highest: level } }

  // The tone is kept apart, or the unevenness of the phases would give it harmonics of its own.
  rest = one_cycle(List.filled_by(window.size, n => window[n] - level - part[n]), tone)
  harmonics = harmonics_above(averaged.least_harmonic(), rest)
  cycle = one_cycle(part, tone)
  range(List.filled_by(cycle.size, at => level + cycle[at] + harmonics[at]))
}

// Returns one cycle of a wave, without the harmonics whose amplitude is `least` or under.
fn harmonics_above(least: F64, cycle: [F64]) -> List<F64> {
  size = cycle.size
  cosines = List.filled_by(size, at => (tau * F64(at) / F64(size)).cos())
  sines = List.filled_by(size, at => (tau * F64(at) / F64(size)).sin())

  var kept = List.filled(size, mean(cycle))
  for harmonic in 1..=size / 2 {
    share = (if 2 * harmonic == size { 1.0 } else { 2.0 }) / F64(size)
    var even = 0.0, odd = 0.0
    for at, x in cycle {
      even += share * x * cosines[harmonic * at % size]
      odd += share * x * sines[harmonic * at % size]
    }

    if even.hypot(odd) <= least { continue }
    for at in 0..size {
      kept[at] += even * cosines[harmonic * at % size] + odd * sines[harmonic * at % size]
    }
  }

  kept
}

// Puts a window's samples in the order of the tone's phase.
fn one_cycle(window: [F64], tone: Tone) -> List<F64> {
  size = min(tone.window / tone.window.gcd(tone.cycles), most_phases)
  var sums = List.filled(size, 0.0), counts = List.filled(size, 0), phase = 0
  for x in window {
    sums[phase * size / tone.window] += x
    counts[phase * size / tone.window] += 1
    phase = (phase + tone.cycles) % tone.window
  }

  List.filled_by(size, at => sums[at] / F64(counts[at]))
}

// Returns how far rounding that repeats with a window may have moved the tone in it. If the tone's
// period is long, that's as strong in the bins beside the tone's own. The largest of 12 is
// exceeded three times over only three times in a million.
pub fn rounding_near(window: [F64], tone: Tone) -> F64 {
  (size, share) = (tone.window, 2.0 / F64(tone.window))
  cosines = List.filled_by(size, at => share * (tau * F64(at) / F64(size)).cos())
  sines = List.filled_by(size, at => share * (tau * F64(at) / F64(size)).sin())

  // The harmonics are left out, unless there's nothing else.
  bins = List
    .filled_by(49, at => tone.cycles - 24 + at)
    .filter(bin => 0 < bin and 2 * bin <= size and bin != tone.cycles)
    .sorted_by(bin => (bin % tone.cycles == 0, (bin - tone.cycles).abs()))
  amplitudes = bins.first_items(12).map(bin => {
    var even = 0.0, odd = 0.0, at = 0
    for x in window {
      even += x * cosines[at]
      odd += x * sines[at]
      at = if at + bin < size { at + bin } else { at + bin - size }
    }

    even.hypot(odd)
  })

  3.0 * peak(amplitudes)
}

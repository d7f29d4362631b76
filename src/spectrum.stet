// Fourier transforms.

import math { pi, tau }

// The transform of an impulse response. It's only right for a linear filter, so it's used to
// suggest where to play a tone, and never as a result.
//
// It has the gain, and the group delay in samples, at even steps from 0 Hz to half the sample rate.
// A value that the transform can't give is NaN.
pub data Spectrum { gains: List<F64>, delays: List<F64> }

// `changes` has the differences between successive samples of the impulse response. Unlike the
// samples themselves, those come to an end in an integrator. `size` is a power of two.
pub fn Spectrum.of_changes(changes: [F64], size: Size) -> Spectrum {
  require changes.size <= size

  plain = transform(changes, size)
  ramped = transform(List.filled_by(changes.size, n => F64(n) * changes[n]), size)

  // Taking differences multiplied the gain by 2 sin(angle / 2), and added half a sample of delay.
  var spectrum = Spectrum { gains: [F64.nan()], delays: [F64.nan()] }
  for bin in 1..=size / 2 {
    length = plain[bin].length()
    spectrum.gains.push(length / (2.0 * (pi * F64(bin) / F64(size)).sin()))
    overlap = ramped[bin].real * plain[bin].real + ramped[bin].imaginary * plain[bin].imaginary
    spectrum.delays.push(overlap / (length * length) - 0.5)
  }

  spectrum
}

// The transform of some samples, which can be read at any frequency, and is exact but for rounding.
//
// A reading is the mean of the nearby bins, weighted by a bell curve. That alone would fade the
// samples toward both ends, so they're boosted by just as much before they're transformed.
pub type Continuum {
  bins: List<Complex>,  // From `reach` bins below 0 Hz to as many above half the sample rate.
  pub readonly size: Size,
  middle: Size,                // Time is counted from this sample, which keeps the boost small.
  pub readonly rounding: F64,  // How far off a reading may be.
}

// The bell's variance, in square bins, and the number of bins in which it falls below rounding.
const variance = 3.7
const reach = 18

const bell: List<F64> = List.filled_by(2 * reach + 1, at => {
  (-F64(at - reach).powi(2) / (2.0 * variance)).exp() / (tau * variance).sqrt()
})

// The transform at one frequency. `steepness` is how fast it changes, for each radian per sample.
pub data Value { length: F64, phase: F64, delay: F64, steepness: F64 }

// `size` is a power of two.
pub fn Continuum.new(samples: [F64], size: Size) -> Continuum {
  require 2 * samples.size <= size, size >= 2

  middle = samples.size / 2
  var boosted = List.filled(size, 0.0)
  for n, x in samples {
    angle = tau * F64(n - middle) / F64(size)
    boosted[(n - middle).floor_mod(size)] = x * (variance * angle * angle / 2.0).exp()
  }

  all = transform(boosted, size)
  Continuum {
    bins: List.filled_by(size / 2 + 2 * reach + 1, at => all[(at - reach).floor_mod(size)]),
    size,
    middle,
    rounding: 4.0 * F64.epsilon() * math.sum_of(boosted, x => x.abs()),
  }
}

// `frequency` is in cycles per sample, from 0 to a half. The delay is in samples.
pub fn Continuum.at(self, frequency: F64) -> Value {
  position = frequency * F64(@size)
  nearest = position.round().to_int(0, @size / 2) else panic("a frequency is out of range")

  // Moving the bell off a bin's center is the same as tilting it, which needs no `exp` in the loop.
  shift = position - F64(nearest)
  tilt_per_bin = (shift / variance).exp()
  var tilt = (-shift * (F64(reach) + shift / 2.0) / variance).exp(), sum = zero, slope = zero
  for at, bin in @bins[nearest..=nearest + 2 * reach] {
    weight = bell[at] * tilt
    sum += bin * weight
    slope += bin * (weight * (F64(at - reach) - shift))
    tilt *= tilt_per_bin
  }

  // This is the transform of the samples, each multiplied by its time.
  turned = slope * Complex { real: 0.0, imaginary: F64(@size) / (tau * variance) }
  ramped = turned + sum * F64(@middle)
  length = sum.length()
  Value {
    length,
    phase: sum.imaginary.atan2(sum.real) - tau * frequency * F64(@middle),
    delay: (ramped.real * (sum.real / length) + ramped.imaginary * (sum.imaginary / length))
      / length,
    steepness: ramped.length(),
  }
}

// The most that a transform's length and its steepness come to in some bins.
pub data Ceiling { length: F64, steepness: F64 }

// Returns one for each group of bins from 0 Hz to half the sample rate. `size` is a power of two.
pub fn ceilings(samples: [F64], size: Size, group_size: Size) -> List<Ceiling> {
  require samples.size <= size, group_size > 0

  transform(samples, size)[..size / 2].chunks(group_size).map(group => {
    var length = group[0].length(), change = 0.0
    for at in 1..group.size {
      length = max(length, group[at].length())
      change = max(change, (group[at] - group[at - 1]).length())
    }

    Ceiling { length, steepness: change * F64(size) / tau }
  })
}

// Returns the frequency with the most energy, in cycles per sample.
pub fn strongest_frequency(samples: [F64]) -> F64 {
  size = power_of_two_from(samples.size)
  bin = transform(samples, size)[..size / 2 + 1].find_max_by(value => value.length())
    else panic("there's always a bin for 0 Hz")
  F64(bin) / F64(size)
}

// Returns the transform's length in each bin from 0 Hz to half the sample rate. `size` is a power
// of two.
pub fn magnitudes(samples: [F64], size: Size) -> List<F64> {
  transform(samples, size)[..=size / 2].map(value => value.length())
}

// Given the `magnitudes` of some samples, returns for each lag the sum of each sample times the one
// that many later.
pub fn autocorrelation(bins: [F64]) -> List<F64> {
  size = 2 * (bins.size - 1)
  powers = List.filled_by(size, bin => bins[min(bin, size - bin)].powi(2))
  transform(powers, size)[..size / 2].map(value => value.real / F64(size))
}

pub fn power_of_two_from(least: Size) -> Size {
  var size = 1
  while size < least { size *= 2 }
  size
}

data Complex { real: F64, imaginary: F64 }
Complex is vector

const zero = Complex { real: 0.0, imaginary: 0.0 }

fn Complex.length(self) -> F64 { @real.hypot(@imaginary) }

fn Complex.times(self, other: Complex) -> Complex {
  Complex {
    real: @real * other.real - @imaginary * other.imaginary,
    imaginary: @real * other.imaginary + @imaginary * other.real,
  }
}

// A radix-2 FFT of the samples, padded with zeros to `size`. This is Stockham's form, which goes
// back and forth between two lists and so never has to reorder one.
fn transform(samples: [F64], size: Size) -> List<Complex> {
  require samples.size <= size

  var from = samples.map(x => Complex { real: x, imaginary: 0.0 }), to = List.filled(size, zero)
  from.grow_to(size, zero)

  half = size / 2
  var stride = 1
  while stride < size {
    for group in 0..half / stride {
      start = group * stride
      angle = -tau * F64(start) / F64(size)
      turn = Complex { real: angle.cos(), imaginary: angle.sin() }
      for at in start..start + stride {
        to[start + at] = from[at] + from[at + half]
        to[start + at + stride] = (from[at] - from[at + half]) * turn
      }
    }

    swap(edit from, edit to)
    stride *= 2
  }

  from
}

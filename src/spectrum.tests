import ./levels { changes }
import ./signal { Signal }
import ./specimens { Biquad, bench_of, rate }

test "the FFT agrees with the plain sum" (values: List<i8>) {
  samples = values.map(x => F64(x))
  size = power_of_two_from(samples.size)
  for bin, found in transform(samples, size) {
    var real = 0.0, imaginary = 0.0
    for n, x in samples {
      real += x * (tau * F64(bin * n) / F64(size)).cos()
      imaginary -= x * (tau * F64(bin * n) / F64(size)).sin()
    }

    expect found.real.is_near(real, 1e-6) and found.imaginary.is_near(imaginary, 1e-6)
  }
}

test "a biquad's spectrum is the textbook's" {
  biquad = Biquad.new(0.9, 100.0, 0.8, 300.0)
  impulse = bench_of(biquad, Biquad.step).effect_of(Signal.impulse, 1.0, 400)
  spectrum = Spectrum.of_changes(changes(impulse), 512)
  expect spectrum.gains.size == 257
  for bin in 1..=256 {
    exact = biquad.exact(rate * F64(bin) / 512.0)
    expect spectrum.gains[bin].is_near(exact.gain, 1e-9)
    expect (spectrum.delays[bin] / rate).is_near(exact.delay, 1e-9)
  }
}

test "a continuum agrees with the plain sum between its bins" (values: List<i8>, step: u16) {
  samples = values.map(x => F64(x))
  continuum = Continuum.new(samples, power_of_two_from(max(2, 2 * samples.size)))
  found = continuum.at(F64(step) / 131_070.0)

  var plain = zero, ramped = zero
  for n, x in samples {
    angle = -tau * F64(step * n % 131_070) / 131_070.0
    term = Complex { real: angle.cos(), imaginary: angle.sin() } * x
    plain += term
    ramped += term * F64(n)
  }

  expect found.length.is_near(plain.length(), 4.0 * continuum.rounding)
  if plain.length() > 1.0 {
    expect (found.length * found.phase.cos()).is_near(plain.real, 1e-8)
    expect (found.length * found.phase.sin()).is_near(plain.imaginary, 1e-8)
    overlap = ramped.real * plain.real + ramped.imaginary * plain.imaginary
    expect found.delay.is_near(overlap / plain.length().powi(2), 1e-6)
  }
}

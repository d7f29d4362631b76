import ./specimens { Hiss, smooth }

// Hiss with an RMS of 1, through a smoother.
fn slow_hiss(seed: u64, weight: F64) -> List<F64> {
  var hiss = Hiss { rms: 1.0, seed }, level = 0.0
  List.filled_by(21_000, _ => smooth(edit level, hiss.next(0.0), weight)).split_off(1000)
}

test "hiss is steady, and its level is within the uncertainty however slow it is" (seed: u64) {
  weight = each(1.0, 0.1, 0.005)
  samples = slow_hiss(seed, weight)
  noise = Noise.about_level(samples)
  expect noise.is_steady(0.0) and mean(samples).abs() <= noise.uncertainty
  expect noise.rms.is_near((weight / (2.0 - weight)).sqrt(), 0.4 * noise.rms)

  // The mean of 20,000 has a standard error of 0.007, whatever the smoother.
  expect noise.uncertainty < 0.2
}

test "a drift or a jump that's smaller than the hiss isn't steady" (seed: u64) {
  hiss = slow_hiss(seed, 1.0)
  drifting = Noise.about_level(List.filled_by(hiss.size, n => hiss[n] + F64(n) / 30_000.0))
  expect not drifting.is_steady(0.1) and drifting.is_steady(2.0)

  jumping = List.filled_by(hiss.size, n => hiss[n] + if n < 12_000 { 0.0 } else { 0.5 })
  expect not Noise.about_level(jumping).is_steady(0.1)
}

test "hiss that swells or fades isn't steady" (seed: u64) {
  (hiss, growth) = (slow_hiss(seed, 1.0), each(-1e-2, -2e-5, 2e-5, 1e-3))
  samples = List.filled_by(hiss.size, n => hiss[n] * (growth * F64(n)).exp())
  expect not Noise.about_level(samples).is_steady(F64.infinity())
}

test "a pattern that repeats doesn't seem to drift" {
  for period in 2..700 {
    expect Noise.about_level(List.filled_by(20_000, n => F64(n % period))).is_steady(0.0)
  }
}

test "the size of the noise doesn't matter" {
  size = each(1e-300, 1e300)
  noise = Noise.about_level(slow_hiss(1, 1.0).map(x => size * x))
  expect noise.is_steady(0.0) and noise.rms.is_near(size, 0.02 * size)
}

test "a jump isn't steady even if it comes at the very start or end" {
  hiss = slow_hiss(1, 1.0)
  jump_at = each(400, 1000, 3000, 4000, 16_000, 18_000, 19_000, 19_700)
  samples = List.filled_by(hiss.size, n => hiss[n] + if n < jump_at { 0.0 } else { 2.0 })
  expect not Noise.about_level(samples).is_steady(0.1)
}

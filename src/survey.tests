import ./specimens { Echo, bench_of, debounce, integrate, smooth }

test "a smoother's impulse response is the same from any initial state" {
  found = survey(bench_of(each(0.0, 5.0), smooth(_, _, 0.5)), 0.1)
  impulse = found.impulse.value() else panic("unsettled")
  for n, x in impulse.samples { expect x.is_near((0.5).powi(n + 1), 1e-12) }

  // What's left after 20 samples is 2^-20, which is just under the noise floor.
  expect found.memory == 20 and impulse.samples.size == 21 and impulse.peak_delay == 0.0
}

test "a long delay is found, and so is a faint echo" {
  delayed = survey(bench_of(Echo.new(5000, 0.0, -1.0), Echo.step), 1.0)
  expect delayed.memory == 5001 and delayed.impulse.value()?.peak_delay == 5.0
  expect survey(bench_of(Echo.new(5000, 1.0, 1e-5), Echo.step), 1.0).memory == 5001
}

test "an integrator settles at once, on a new level" {
  found = survey(bench_of(0.0, integrate), 0.5)
  expect found.memory == 0 and found.impulse.value()?.samples == [1.0]
}

test "the step shows a delay that the impulse doesn't" {
  expect survey(bench_of(0, debounce), 1.0).memory == 3001
}

test "a response that's still changing is inconclusive" {
  expect survey(bench_of(0.0, smooth(_, _, 1e-4)), 1.0).impulse == :inconclusive(:unsettled)

  late = survey(bench_of(Echo.new(39_000, 1.0, 0.5), Echo.step), 1.0)
  expect late.impulse == :inconclusive(:unsettled) and late.memory == 40_000

  unstable = survey(bench_of(0.0, smooth(_, _, 2.5)), 1.0)
  expect unstable.impulse == :inconclusive(:not_finite) and unstable.memory == 40_000
}

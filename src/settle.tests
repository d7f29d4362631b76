import ./specimens { Echo, bench_of, integrate, smooth, tone_at }

fn swing_of(reading: Reading<List<F64>>) -> F64 {
  range(reading.value() else panic("unsettled")).swing()
}

// Its gain creeps up by far less than the tolerance from one window to the next.
fn creep(edit gain: F64, x: F64) -> F64 {
  gain += 1e-6
  gain * x
}

fn add_hum(edit count: Int, x: F64) -> F64 {
  count += 1
  x + 0.01 * F64(count).sin()
}

test "a large initial state is waited out" {
  reading = settled_window(bench_of(1000.0, smooth(_, _, 0.01)), tone_at(500.0), 1.0, 0)
  expect swing_of(reading).is_near(0.01 / 1.99, 1e-9)
}

test "the quiet before a delayed tone isn't taken for the answer" {
  bench = bench_of(Echo.new(5000, 0.0, 1.0), Echo.step)
  expect swing_of(settled_window(bench, tone_at(250.0), 2.0, 5001)) == 2.0
}

test "a tone settles in an integrator, which keeps an offset" {
  expect swing_of(settled_window(bench_of(7.0, integrate), tone_at(500.0), 1.0, 0)) == 0.5
}

test "a slow drift is inconclusive" {
  tone = tone_at(250.0)
  expect settled_window(bench_of(1.0, creep), tone, 1.0, 0) == :inconclusive(:unsettled)
}

test "output that never repeats, or that overflows, is inconclusive" {
  tone = tone_at(250.0)
  expect settled_window(bench_of(0, add_hum), tone, 1.0, 0) == :inconclusive(:unsettled)
  expect settled_window(bench_of(0.0, smooth(_, _, 2.5)), tone, 1.0, 0)
    == :inconclusive(:not_finite)
}

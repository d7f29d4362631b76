import ./specimens { Biquad, bench_of, integrate, rate, shape, small_plan, smooth }

fn transfer_for<State: Owned + Copy>(bench: Bench<State>) -> Transfer? {
  transfer_of(bench, 0.1, bench.effect_of(:impulse, 0.1, small_plan().max_samples))
}

fn predict(biquad: Biquad, hz: F64) -> Prediction {
  transfer_for(bench_of(biquad, Biquad.step))?.at(hz) else panic("not linear")
}

fn is_textbook(biquad: Biquad, hz: F64) -> Bool {
  found = predict(biquad, hz)
  exact = biquad.exact(hz)
  found.is_accurate_for(found.delay)
    and found.gain.is_near(exact.gain, found.gain_error + 1e-9 * exact.gain)
    and ((found.phase - exact.phase) / 2.0).sin().abs() < 1e-6
    and found.delay.is_near(exact.delay * rate, found.delay_error + 1e-6)
}

test "a deep notch is the textbook's, at its bottom and beside it" {
  notch = Biquad.new(0.95, 50.0, each(0.999, 1.00001), 50.0)
  expect is_textbook(notch, each(0.0, 49.9, 50.0, 50.001, 500.0))
}

test "one integrator or two are the textbook's" {
  (a1, a2) = each((-1.0, 0.0), (-1.5, 0.5), (-2.0, 1.0))
  expect is_textbook(Biquad { b0: 1.0, b1: 0.3, b2: 0.0, a1, a2 }, each(1.0, 123.4, 500.0))
}

test "a ring that outlasts the trial leaves only its own frequency in doubt" {
  ringing = Biquad.new(1.0 - 1e-9, 100.0, 1.0 - 2e-9, 100.0)
  expect is_textbook(ringing, each(10.0, 90.0, 110.0))
  expect not predict(ringing, 100.0).is_accurate_for(1.0)
}

test "the delay is in doubt right beside an exact null, and no further" {
  null = Biquad.new(0.95, 50.0, 1.0, 50.0)
  expect not predict(null, 50.0 + 1e-7).is_accurate_for(20.0)
  expect is_textbook(null, 50.01)
}

fn smooth_with_offset(edit level: F64, x: F64) -> F64 { smooth(edit level, x + 40.0, 0.1) }

test "an offset and a warm start are linear" {
  transfer = transfer_for(bench_of(1000.0, smooth_with_offset)) else panic("not linear")
  expect transfer.at(0.0).is_accurate_for(9.0) and transfer.at(0.0).delay.is_near(9.0, 1e-6)
}

fn soften(x: F64) -> F64 { x.tanh() }
fn in_16_bits(x: F64) -> F64 { (x * 32_768.0).floor() / 32_768.0 }
fn in_single_precision(x: F64) -> F64 { F32(x) }
fn overflow(x: F64) -> F64 { x * F64.infinity() }

test "limiters, coarse arithmetic and output that isn't finite get no transfer" {
  expect transfer_for(bench_of<fn(F64) -> F64>(soften, shape)) is none
  expect transfer_for(bench_of<fn(F64) -> F64>(in_16_bits, shape)) is none
  expect transfer_for(bench_of<fn(F64) -> F64>(overflow, shape)) is none
}

test "a filter's precision is told from its rounding" {
  single = transfer_for(bench_of<fn(F64) -> F64>(in_single_precision, shape))
  expect single?.precision == :single
  expect transfer_for(bench_of(0.0, smooth(_, _, 0.1)))?.precision == :double
}

test "a warm start that's far larger than the impulse doesn't hide that a notch is linear" {
  notch = Biquad { ..Biquad.new(0.9991, 0.99, 1.00008, 0.99), s1: each(2.0, 20.0, 200.0) }
  expect transfer_for(bench_of(notch, Biquad.step)) is not none
}

test "a slow decay isn't taken for an integrator" {
  expect is_textbook(Biquad { b0: 7e-4, b1: 0.0, b2: 0.0, a1: -0.9993, a2: 0.0 }, 0.0)
}

import random
import ./plan { Plan }
import ./specimens {
  Biquad, Hissing, bench_of, integrate, noisy_plan, shape, small_plan, smooth, tone_at,
}

fn scaling_of<State: Owned + Copy>(bench: Bench<State>) -> Check {
  check_scaling(bench, [tone_at(10.0), tone_at(100.0)], 2000)
}

fn delaying_of<State: Owned + Copy>(bench: Bench<State>) -> Check {
  check_delaying(bench, [tone_at(10.0), tone_at(100.0)], 2000)
}

fn shaper(take curve: fn(F64) -> F64, plan: Plan = small_plan()) -> Bench<fn(F64) -> F64> {
  bench_of<fn(F64) -> F64>(curve, shape, plan)
}

fn limit(x: F64) -> F64 { x.clamp(-0.5, 0.5) }
fn rectify(x: F64) -> F64 { x.abs() }
fn bias(x: F64) -> F64 { x + 3.0 }

test "a linear filter passes both checks, whatever its initial state or offset" {
  warm = bench_of(50.0, smooth(_, _, 0.01))
  expect scaling_of(warm) == :holds and delaying_of(warm) == :holds

  integrator = bench_of(-2.0, integrate)
  expect scaling_of(integrator) == :holds and delaying_of(integrator) == :holds
  expect scaling_of(shaper(bias)) == :holds and delaying_of(shaper(bias)) == :holds
}

test "a limiter breaks scaling, and not delaying" {
  expect scaling_of(shaper(limit)) == :broken(Mismatch {
    signal: :impulse,
    amplitude: 0.1,
    delay: 0,
    sample: 0,
    expected: 0.05,
    actual: 0.1,
  })

  expect delaying_of(shaper(limit)) == :holds
  expect scaling_of(shaper(limit, Plan { ..small_plan(), amplitudes: [1.0] })) is :broken(_)
}

test "a rectifier breaks scaling only when the input is turned over" {
  expect scaling_of(shaper(rectify)) is :broken(found) and found.amplitude == -1.0
}

fn resonate_and_limit(edit biquad: Biquad, x: F64) -> F64 { biquad.step(x).clamp(-20.0, 20.0) }

test "clipping that only a resonance reaches breaks scaling" {
  bench = bench_of(Biquad.new(0.99, 100.0, 0.0, 0.0), resonate_and_limit)
  expect scaling_of(bench) is :broken(found) and found.signal == :tone(tone_at(100.0))
}

fn decimate(edit count: Int, x: F64) -> F64 {
  count += 1
  if count % 2 == 1 { x } else { 0.0 }
}

fn fade(edit gain: F64, x: F64) -> F64 {
  gain *= 0.999999
  gain * x
}

test "a filter that changes with time breaks delaying, and not scaling" {
  expect delaying_of(bench_of(0, decimate)) is :broken(fast) and fast.delay == 1
  expect delaying_of(bench_of(1.0, fade)) is :broken(slow) and slow.delay == 2499
  expect scaling_of(bench_of(0, decimate)) == :holds and scaling_of(bench_of(1.0, fade)) == :holds
}

test "output that overflows is inconclusive" {
  unstable = bench_of(0.0, smooth(_, _, 2.5))
  expect scaling_of(unstable) == :inconclusive and delaying_of(unstable) == :inconclusive
}

fn hissing(take curve: fn(F64) -> F64, rms: F64, plan: Plan) -> Bench<Hissing<fn(F64) -> F64>> {
  bench_of(Hissing<fn(F64) -> F64>.new(curve, shape, rms), Hissing<fn(F64) -> F64>.step, plan)
}

test "hiss breaks neither check, unless there's far more than is allowed" {
  allowed = hissing(bias, 0.01, noisy_plan(0.01))
  expect scaling_of(allowed) == :holds and delaying_of(allowed) == :holds

  excessive = hissing(bias, 0.01, noisy_plan(0.003))
  expect scaling_of(excessive) is :broken(_) and delaying_of(excessive) is :broken(_)
}

// Both kinds of noise have an RMS of 0.01. The second is a click in every 2,500 samples.
fn add_noise(edit rng: random.Rng, x: F64, is_gaussian: Bool) -> F64 {
  if x > 0.5 { _ = rng.next() }
  x + if is_gaussian { 0.01 * rng.normal() } else if rng.chance(0.0004) { 0.5 } else { 0.0 }
}

test "nor does noise whose peaks are far above its RMS" {
  bench = bench_of(random.new(1), add_noise(_, _, each(true, false)), noisy_plan(0.02))
  expect scaling_of(bench) == :holds and delaying_of(bench) == :holds
}

test "a limiter that stands clear of the allowed noise breaks scaling" {
  bench = hissing(limit, 0.0001, noisy_plan(each(0.001, 0.1)))
  expect scaling_of(bench) is :broken(_) and delaying_of(bench) == :holds
}

test "a filter that changes with time still breaks delaying" {
  bench = bench_of(Hissing.new(0, decimate, 0.001), Hissing<Int>.step, noisy_plan(0.01))
  expect delaying_of(bench) is :broken(_) and scaling_of(bench) == :holds
}

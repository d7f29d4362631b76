import math { pi }
import ./plan { Band, Plan }
import ./specimens { Biquad, Echo, bench_of, integrate, shape, small_plan, smooth, tone_at }
import ./survey { survey }

fn reading_at<State: Owned + Copy>(bench: Bench<State>, hz: F64) -> Reading<Response> {
  measure(bench, survey(bench, 1.0), tone_at(hz)).response
}

fn response_at<State: Owned + Copy>(bench: Bench<State>, hz: F64) -> Response {
  reading_at(bench, hz).value() else panic("inconclusive at {hz} Hz")
}

fn shaped(take curve: fn(F64) -> F64, hz: F64) -> Response {
  response_at(bench_of<fn(F64) -> F64>(curve, shape), hz)
}

type Hz = Int where 0 <= it <= 500
type Percent = Int where 0 <= it <= 97

test "a biquad measures as the textbook says" (poles: (Percent, Hz), zeros: (Percent, Hz), hz: Hz) {
  biquad = Biquad.new(F64(poles.0) / 100.0, F64(poles.1), F64(zeros.0) / 100.0, F64(zeros.1))
  found = response_at(bench_of(biquad, Biquad.step), F64(hz))
  exact = biquad.exact(F64(hz))
  expect found.gain.is_near(exact.gain, 1e-9 * exact.gain)
  expect found.gain_db.is_near(20.0 * exact.gain.log10(), 1e-4)
  expect found.phase is some(phase) and ((phase - exact.phase) / 2.0).sin().abs() < 1e-9
  expect found.delay is some(delay) and delay.is_near(exact.delay, 0.01 * exact.delay.abs() + 5e-5)
  expect found.distortion == 0.0
}

test "a delay of many cycles is measured exactly" {
  hz = each(0.0, 1.0, 123.0, 250.0, 499.0, 500.0)
  expect response_at(bench_of(Echo.new(700, 0.0, 1.0), Echo.step), hz).delay == 0.7
}

test "a null beside the tone doesn't disturb its delay" {
  bench = bench_of(Echo.new(5, 1.0, 1.0), Echo.step)
  beside_null = bench.settings.plan.tone_between(100.05, 100.1) else panic("no tone")
  expect measure(bench, survey(bench, 1.0), beside_null).response.value()?.delay == 0.0025
}

test "an integrator leads by half a sample" {
  expect response_at(bench_of(0.0, integrate), each(1.0, 300.0)).delay == -0.0005
}

fn Echo.step_and_limit(edit self, x: F64) -> F64 { @step(x).clamp(-0.5, 0.5) }

test "a limiter's delay is left out if the neighboring tones would be too long" {
  found = response_at(bench_of(Echo.new(5000, 0.0, 1.0), Echo.step_and_limit), 500.0)
  expect found.gain_db == -6.0206 and found.delay is none
}

test "a linear filter's delay needs no neighboring tones" {
  found = response_at(bench_of(Echo.new(5000, 0.0, 1.0), Echo.step), 500.0)
  expect found.gain_db == 0.0 and found.delay == 5.0
}

test "a limiter's delay of many cycles is measured exactly" {
  hz = each(0.0, 1.0, 123.0, 250.0, 499.0, 500.0)
  expect response_at(bench_of(Echo.new(700, 0.0, 1.0), Echo.step_and_limit), hz).delay == 0.7
}

test "a null beside the tone doesn't disturb a limiter's delay" {
  bench = bench_of(Echo.new(5, 1.0, 1.0), Echo.step_and_limit)
  beside_null = bench.settings.plan.tone_between(100.05, 100.1) else panic("no tone")
  expect measure(bench, survey(bench, 1.0), beside_null).response.value()?.delay == 0.0025
}

// An impulse passes straight through, and a tone comes out a sample late.
fn lag_when_busy(edit last: F64, x: F64) -> F64 {
  y = if x != 0.0 and last != 0.0 { last } else { x }
  last = x
  y
}

test "the impulse response isn't trusted for a tone that it doesn't explain" {
  bench = bench_of(0.0, lag_when_busy)
  expect survey(bench, 1.0).transfer is not none and response_at(bench, 123.0).delay == 0.001
}

test "rounding doesn't take a delay past a limit that it keeps" {
  // At 0 Hz the delay is two thirds of a sample.
  (max_delay, reported) = each((0.0006668, 0.0006668), (0.0006666, 0.667 / 1000.0))
  plan = Plan { ..small_plan(), bands: [Band { low_hz: 0.0, high_hz: 500.0, max_delay }] }
  expect response_at(bench_of(0.0, smooth(_, _, 0.6), plan), 0.0).delay == reported
}

fn cubic(x: F64) -> F64 { x + 0.1 * x * x * x }
fn affine(x: F64, slope: F64, offset: F64) -> F64 { slope * x + offset }

test "a cubic's third harmonic is its distortion" {
  // The cube of cos(t) is (3 cos(t) + cos(3t)) / 4. At 410 Hz the harmonic folds back to 230 Hz.
  found = shaped(cubic, each(10.0, 410.0))
  expect found.gain.is_near(1.075, 1e-12) and found.distortion.is_near(0.025 / 1.075, 1e-12)
}

test "an offset is neither gain nor distortion" {
  found = shaped(affine(_, -1.0, 40.0), each(0.0, 7.0, 500.0))
  expect found.gain_db == 0.0 and found.distortion == 0.0
  expect found.phase is some(phase) and phase.abs().is_near(pi, 1e-12)
}

test "a huge gain doesn't overflow" {
  expect shaped(affine(_, 1e300, 0.0), each(0.0, 7.0)).gain_db == 6000.0
}

test "where nothing gets through, there's no phase and no distortion" {
  notched = response_at(bench_of(Echo.new(5, 1.0, 1.0), Echo.step), 100.0)
  expect notched.gain < 1e-12
    and notched.phase is none
    and notched.delay is none
    and notched.distortion == 0.0

  mute = shaped(affine(_, 0.0, 0.0), each(0.0, 7.0))
  expect mute.gain_db == -F64.infinity() and mute.phase is none and mute.distortion == 0.0
}

test "a constant is inconclusive if the output is still creeping, however slowly" {
  expect reading_at(bench_of(0.0, integrate), 0.0) == :inconclusive(:unsettled)
  expect reading_at(bench_of(0.0, smooth(_, _, 1e-9)), 0.0) == :inconclusive(:unsettled)
}

fn smooth_in_16_bits(edit level: F64, x: F64) -> F64 {
  level = (smooth(edit level, x, 0.5) * 32_768.0).round() / 32_768.0
  level
}

test "above a raised noise floor, rounding doesn't swamp the delay of a slow tone" {
  plan = Plan { ..small_plan(), noise_floor_db: -60.0 }
  bench = bench_of(0.0, smooth_in_16_bits, plan)
  tone = plan.tone_between(0.5, 0.51) else panic("no tone")
  found = measure(bench, survey(bench, each(0.01, 0.02, 0.03)), tone).response.value()

  // This floor allows a thousandth of a radian, which across the aperture is half a sample.
  expect found?.delay is some(delay) and delay.is_near(0.001, 0.0005)
}

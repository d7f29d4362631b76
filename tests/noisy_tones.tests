// The readings of single tones, when the plan allows noise.

import prober { Plan, Reading, Response }
import ../src/measure { measure }
import ../src/specimens { Biquad, Hissing, amplify, bench_of, noisy_plan, tone_at }
import ../src/survey { survey }

fn reading_of<State: Owned + Copy>(
  take filter: Hissing<State>,
  hz: F64,
  max_noise: F64,
) -> Reading<Response> {
  bench =
    bench_of(filter, Hissing<State>.step, Plan { ..noisy_plan(max_noise), max_samples: 16_000 })
  measure(bench, survey(bench, 1.0), tone_at(hz)).response
}

type Hz = Int where 1 <= it <= 500
type Percent = Int where 0 <= it <= 97
type Decades = Int where 1 <= it <= 5  // Far fainter noise is taken for a double's rounding.

test "a hissing biquad's gain is within its uncertainty of the textbook's" (
  poles: (Percent, Hz),
  zeros: (Percent, Hz),
  hz: Hz,
  quietness: Decades,
  seed: u64,
) {
  biquad = Biquad.new(F64(poles.0) / 100.0, F64(poles.1), F64(zeros.0) / 100.0, F64(zeros.1))
  (exact, rms) = (biquad.exact(F64(hz)), (10.0).powi(-quietness) * biquad.exact(F64(hz)).gain)
  found = reading_of(Hissing.new(biquad, Biquad.step, rms, seed), F64(hz), 2.0 * rms).value()
    else panic("unsettled")
  expect found.gain.is_near(exact.gain, found.gain_uncertainty) and found.gain_uncertainty < rms
  expect found.noise.is_near(rms, 0.1 * rms)
  expect found.phase is some(phase)
    and ((phase - exact.phase) / 2.0).sin().abs() < found.gain_uncertainty / exact.gain
}

test "a generous max_noise changes nothing in a reading" {
  filter = Hissing.new(0.5, amplify, 0.01)
  expect reading_of(filter, 123.0, 0.02) == reading_of(filter, 123.0, 1000.0)
}

test "more noise than is allowed is inconclusive, unless it's within the tolerance" {
  expect reading_of(Hissing.new(1.0, amplify, 0.01), 123.0, 0.009) == :inconclusive(:unsettled)
  expect reading_of(Hissing.new(1.0, amplify, 1e-4), 123.0, 1e-5) is :settled(found)
    and found.noise.is_near(1e-4, 1e-5)
}

test "a tone that's lost in the noise has no phase" {
  expect reading_of(Hissing.new(0.0, amplify, 0.01), 123.0, 0.02) is :settled(found)
    and found.gain <= found.gain_uncertainty
    and found.phase is none
}

fn cubic(edit weight: F64, x: F64) -> F64 { x + weight * x * x * x }

test "distortion counts the noise in full, however few windows are averaged" {
  // The third harmonic has an RMS of 0.025 / √2.
  expected = (0.025 * 0.025 + 2.0 * 0.02 * 0.02).sqrt() / 1.075
  expect reading_of(Hissing.new(0.1, cubic, 0.02), each(0.5, 10.0, 123.0), 0.1) is :settled(found)
    and found.distortion.is_near(expected, 0.03 * expected)
}

// What it adds to a tone of 100 Hz repeats every three windows.
fn round_in_turns(edit count: Int, x: F64) -> F64 {
  count += 1
  x + if x == 0.0 { 0.0 } else { 0.002 * F64(count / 260 % 3 - 1) }
}

test "what repeats only every few windows is noise" {
  expect reading_of(Hissing.new(0, round_in_turns, 0.0), 100.0, 0.002) is :settled(found)
    and found.gain.is_near(1.0, found.gain_uncertainty)
    and found.noise.is_near(0.002 * (2.0 / 3.0).sqrt(), 2e-4)
}

// What settles when the plan allows noise, and what's a drift all the same.

import prober { Band, Plan, Report }
import ../src/specimens { Hissing, amplify, noisy_plan, probe_hissing, rate, smooth }

// It has a point at 0 Hz, and so goes down to the slowest tones.
fn plan_from_0_hz(max_noise: F64) -> Plan {
  Plan {
    ..noisy_plan(max_noise),
    bands: [Band { low_hz: 0.0, high_hz: 100.0 }],
    amplitudes: [1.0],
    points_per_octave: 1,
    max_samples: 16_000,
  }
}

fn has_settled_point(report: Report) -> Bool {
  report.curves[0].points.any(point => point.response is :settled(_))
}

test "a step and an impulse settle in hiss, and the report says how much there is" {
  report = probe_hissing(Hissing.new(0.0, smooth(_, _, 0.1), 0.001), plan_from_0_hz(0.01))
  curve = report.curves[0]
  expect report.verdict == :passed
  expect curve.nearest(0.0).response is :settled(found)
    and found.gain.is_near(1.0, found.gain_uncertainty)
    and found.noise.is_near(0.001, 1e-4)
    and found.distortion.is_near(0.001, 1e-4)
  expect curve.impulse is :settled(impulse)
    and impulse.peak_delay == 0.0
    and impulse.samples.last() == 0.0
  expect report.noise is some(rms) and rms == curve.largest_noise() and rms.is_near(0.001, 1e-4)
  expect "{report}".contains("\n  amplitude 1: noise is up to 0.0010")
}

test "nothing settles in more hiss than is allowed" {
  report = probe_hissing(Hissing.new(1.0, amplify, 0.01), plan_from_0_hz(0.009))
  expect not has_settled_point(report) and report.curves[0].impulse == :inconclusive(:unsettled)
  expect report.noise is none
}

fn grow(edit count: Int, x: F64, doubling: F64) -> F64 {
  count += 1
  x * (1.0 + F64(count - 1) / doubling)
}

test "a gain that drifts by less than max_noise doesn't settle" {
  set_time_limit(120s)
  plan = Plan {
    sample_rate: rate,
    bands: noisy_plan(0.01).bands,
    amplitudes: [0.01],
    max_noise: 0.01,
  }

  report = probe_hissing(Hissing.new(0, grow(_, _, 2e7), 0.0001), plan)
  expect report.verdict == :inconclusive and not has_settled_point(report)
  expect report.gaps is [gap] and gap.doubt == :unsettled
}

type Permille = Int where 0 <= it <= 10

test "no allowance hides a drift of 4% from any tone, or from a step" (hiss: Permille, seed: u64) {
  filter = Hissing.new(0, grow(_, _, 2e5), F64(hiss) / 1000.0, seed)
  expect not has_settled_point(probe_hissing(filter, plan_from_0_hz(1000.0)))
}

// Loses 2% of its gain once it has had some number of changes in its input, which only a tone has.
fn tire(edit state: (Int, F64), x: F64, stamina: Int) -> F64 {
  state = (state.0 + if x == state.1 { 0 } else { 1 }, x)
  if state.0 > stamina { 0.98 * x } else { x }
}

// A trial ends with a whole window, which may be an eighth short of the 16,000 samples.
type Stamina = Int where 1 <= it <= 13_900

fn expect_final_gains(stamina: Stamina, seed: u64) {
  plan = Plan { ..plan_from_0_hz(1.0), bands: [Band { low_hz: 20.0, high_hz: 100.0 }] }
  report = probe_hissing(Hissing.new((0, 0.0), tire(_, _, stamina), 0.005, seed), plan)
  for point in report.curves[0].points {
    found = point.response.value() else continue
    expect found.gain.is_near(0.98, 0.001 + found.gain_uncertainty)
  }
}

test "a gain that drops late is never read from before the drop" (stamina: Stamina, seed: u64) {
  expect_final_gains(stamina, seed)
}

test "nor is one that drops just after the middle of the longest trial" {
  expect_final_gains(8990, 2)
}

// Its hiss is ten times as strong in a quiet trial.
fn Hissing.step_with_agc(edit self, x: F64) -> F64 {
  x + @hiss.next(x) * if x.abs() > 0.1 { 0.1 } else { 1.0 }
}

test "the report gives the noise of a curve that's left out, if that has more" {
  plan = Plan { ..noisy_plan(0.01), amplitudes: [0.1, 1.0], points_per_octave: 1 }
  report = prober.probe(Hissing.new(1.0, amplify, 0.001), Hissing<F64>.step_with_agc, plan)
  expect report.curves.size == 1
    and "{report}".contains("at a smaller amplitude, noise is up to 0.001")
}

import prober { Band, Plan, Report, probe }
import ../src/specimens { Biquad, shape, small_plan, smooth }

fn amplitudes_of(report: Report) -> List<F64> { report.curves.map(curve => curve.amplitude) }
fn middle_band() -> Band { Band { low_hz: 50.0, high_hz: 200.0 } }

test "a linear filter gets one curve, and each violation once" {
  plan = Plan { ..small_plan(), bands: [Band { ..middle_band(), min_gain_db: 0.0 }] }
  report = probe(3.0, smooth(_, _, 0.1), plan)
  expect report.scaling == :holds and report.delaying == :holds
  expect amplitudes_of(report) == [1.0] and report.violations.size == 1
}

fn limit(x: F64) -> F64 { x.clamp(-0.5, 0.5) }

test "a limiter gets a curve for each amplitude, with that amplitude's gain" {
  plan = Plan { ..small_plan(), amplitudes: [2.0, 0.25, 1.0, 0.25] }
  report = probe<fn(F64) -> F64>(limit, shape, plan)
  expect report.scaling is :broken(_) and report.verdict == :passed
  expect amplitudes_of(report) == [0.25, 1.0, 2.0]
  expect report.curves.map(curve => curve.nearest(0.0).response.value()?.gain_db else 99.0)
    == [0.0, -6.0206, -12.0412]
}

fn resonate_and_limit(edit biquad: Biquad, x: F64) -> F64 { biquad.step(x).clamp(-70.0, 70.0) }

test "clipping at the very top of a resonance is enough to split the results" {
  plan = Plan { ..small_plan(), bands: [middle_band()] }
  report = probe(Biquad.new(0.99, 107.0, 0.0, 0.0), resonate_and_limit, plan)
  expect report.scaling is :broken(_) and amplitudes_of(report) == [0.01, 0.1, 1.0]
}

fn quantize(x: F64) -> F64 { (x * 1e6).round() / 1e6 }

test "a limit that only a quiet tone breaks is reported, even though scaling holds" {
  plan = Plan { ..small_plan(), bands: [Band { ..middle_band(), max_distortion: 1e-5 }] }
  report = probe<fn(F64) -> F64>(quantize, shape, plan)
  expect report.scaling == :holds and amplitudes_of(report) == [0.01, 0.1, 1.0]
  expect report.violations is [violation] and violation.amplitude == 0.01
}

// Delay, in filters whose output carries noise.

import prober { Band, Plan, Report }
import ../src/specimens {
  Biquad, Echo, Hissing, integrate, noisy_plan, probe_hissing, rate, smooth,
}

fn probe_smoother(max_delay: F64, max_gain_db: F64, max_noise: F64?) -> Report {
  bands = [
    Band { low_hz: 1.0, high_hz: 5.0, min_gain_db: -1.0, max_delay },
    Band { low_hz: 100.0, high_hz: 500.0, max_gain_db },
  ]

  filter = Hissing.new(0.0, smooth(_, _, 0.1), 0.0001)
  probe_hissing(filter, Plan { sample_rate: rate, bands, max_noise })
}

test "a hissing smoother passes if its hiss is allowed" {
  set_time_limit(240s)
  report = probe_smoother(0.012, -15.0, 0.001)
  expect report.verdict == :passed and report.scaling == :holds and report.delaying == :holds
  expect report.curves is [curve] and curve.peaks.is_empty()
  expect report.clipping.map(clipping => clipping.headroom)
    == [:clean_up_to(1.0), :clean_up_to(1.0)]
  for point in report.curves[0].points {
    expect point.response is :settled(found) and found.noise.is_near(0.0001, 0.00001)
  }
}

test "it oscillates after silence if its hiss isn't allowed" {
  set_time_limit(240s)
  max_noise: F64? = each(0.00001, none)
  report = probe_smoother(0.012, -15.0, max_noise)
  expect report.verdict == :failed and report.violations.is_empty()
  expect report.silences.all(silence => silence.ending is :oscillates(_))
}

test "it breaks a tighter delay limit and a tighter gain limit" {
  set_time_limit(240s)
  report = probe_smoother(0.008, -16.0, 0.001)
  [delay, gain] = report.violations else panic("not two violations")
  expect delay.limit == :max_delay and delay.measured.is_near(0.009, 0.05 * 0.009)
  expect gain.measured.is_near(-15.49, 0.05) and gain.hz.is_near(100.0, 1.0)
}

fn plan_for(band: Band) -> Plan {
  Plan {
    ..noisy_plan(10.0),
    bands: [band],
    amplitudes: [1.0],
    points_per_octave: 1,
    max_samples: 16_000,
  }
}

fn expect_true_delays(report: Report, exact: fn(F64) -> F64) {
  for point in report.curves[0].points {
    found = point.response.value() else continue
    delay = found.delay else continue
    expect delay.is_near(exact(point.tone.hz), found.delay_uncertainty)
  }
}

type Hz = Int where 0 <= it <= 500
type Percent = Int where 0 <= it <= 98
type Decades = Int where 1 <= it <= 6
type Share = Int where 50 <= it <= 150

test "noise never decides a biquad's delay limit, and each delay is within its uncertainty" (
  poles: (Percent, Hz),
  zeros: (Percent, Hz),
  share: Share,
  is_minimum: Bool,
  quietness: Decades,
  seed: u64,
) {
  biquad = Biquad.new(F64(poles.0) / 100.0, F64(poles.1), F64(zeros.0) / 100.0, F64(zeros.1))
  sign = if is_minimum { -1.0 } else { 1.0 }
  strains = List.filled_by(10_001, at => sign * biquad.exact(F64(at) / 20.0).delay)
  worst = strains.max() else panic("no strains")
  bound = worst + (F64(share) / 100.0 - 1.0) * max(worst.abs(), 0.001)
  wide = Band { low_hz: 0.0, high_hz: 500.0 }
  band = if is_minimum {
    Band { ..wide, min_delay: -bound }
  } else {
    Band { ..wide, max_delay: bound }
  }

  filter = Hissing.new(biquad, Biquad.step, (10.0).powi(-quietness), seed)
  report = probe_hissing(filter, plan_for(band))
  expect_true_delays(report, hz => biquad.exact(hz).delay)
  expect report.violations.all(found => sign * biquad.exact(found.hz).delay > bound)
  expect report.verdict != :passed or share >= 98

  // The gain is never below 1e-4, so this hiss leaves nothing in doubt.
  expect report.verdict != :inconclusive
    or quietness < 6
    or (share - 100).abs() < 10
    or zeros.0 > 90
}

test "a limit that's on the delay is too close to call" {
  band = Band { low_hz: 10.0, high_hz: 100.0, max_delay: 0.007 }
  report = probe_hissing(Hissing.new(Echo.new(7, 0.0, 1.0), Echo.step, 0.01), plan_for(band))
  expect report.verdict == :inconclusive and report.gaps is [gap] and gap.doubt == :too_close
}

test "the delay in a notch that's far narrower than the grid isn't missed" {
  // At 123.4 Hz it's 10,000 samples early, and a tenth of a hertz away it's only 250.
  notch = Biquad.new(0.0, 0.0, 0.9999, 123.4)
  band = Band { low_hz: 10.0, high_hz: 400.0, min_delay: -1.0 }
  (rms, verdict) = each((1e-6, prober.Verdict.failed), (0.1, :inconclusive))
  expect probe_hissing(Hissing.new(notch, Biquad.step, rms), plan_for(band)).verdict == verdict
}

fn Echo.step_and_limit(edit self, x: F64) -> F64 { @step(x).clamp(-0.5, 0.5) }

test "a limiter's delay comes from the tones beside it" {
  band = Band { low_hz: 0.0, high_hz: 500.0, min_delay: 0.019, max_delay: 0.021 }
  report =
    probe_hissing(Hissing.new(Echo.new(20, 0.0, 1.0), Echo.step_and_limit, 1e-4), plan_for(band))
  expect report.verdict == :passed
  expect_true_delays(report, _ => 0.02)
}

test "an integrator leads by half a sample" {
  band = Band { low_hz: 1.0, high_hz: 500.0, max_delay: 0.0 }
  report = probe_hissing(Hissing.new(0.0, integrate, 0.01), plan_for(band))
  expect report.verdict == :passed
  expect_true_delays(report, _ => -0.0005)
}

test "the delay on the flank of a narrow notch is that of the tone itself" {
  notch = Biquad.new(0.6, 164.2689, 0.99972, 164.2689)
  band = Band { low_hz: 100.0, high_hz: 200.0, min_delay: F64(each(-70..-60)) / 18.0 }
  report = probe_hissing(Hissing.new(notch, Biquad.step, 1e-4), plan_for(band))
  expect_true_delays(report, hz => notch.exact(hz).delay)
}

// Gain and distortion limits, on filters whose output carries noise.

import prober { Band, Plan, Report, probe }
import ../src/specimens { Hissing, amplify, noisy_plan, probe_hissing, rate, smooth }

fn probe_half(max_gain_db: F64, max_noise: F64) -> Report {
  bands = [Band { low_hz: 10.0, high_hz: 100.0, max_gain_db }]
  plan = Plan { sample_rate: rate, bands, amplitudes: [0.01], max_noise }
  probe_hissing(Hissing.new(0.5, amplify, 0.01), plan)
}

test "a tone that's under the hiss keeps one limit and breaks another" {
  set_time_limit(120s)
  max_noise = each(0.02, 1.0)
  expect probe_half(-5.0, max_noise).verdict == :passed

  report = probe_half(-7.0, max_noise)
  expect report.verdict == :failed and report.violations is [_]
}

test "a limit that the noise leaves too close to call is a gap" {
  set_time_limit(120s)
  report = probe_half(-6.02, each(0.02, 1.0))
  expect report.verdict == :inconclusive and report.violations.is_empty()
  expect report.gaps is [gap] and gap.doubt == :too_close
  expect "{report}".contains("10 to 100 Hz: the noise leaves it too close to call, at 10 Hz")
  for point in report.curves[0].points {
    expect point.response is :settled(found) and found.gain.is_near(0.5, found.gain_uncertainty)

    // The longest trial has a standard error of 0.002.
    expect point.response.value()?.gain_uncertainty is some(error) and error < 0.025
  }
}

type Millibels = Int where -60 <= it <= 60

test "noise never decides a gain limit, and one that's clear of it is decided" (
  margin: Millibels,
  is_minimum: Bool,
  seed: u64,
) {
  // The longest trial's uncertainty is about 0.1 dB, and the shortest's 0.4 dB.
  margin_db = F64(margin) / 100.0
  band = if is_minimum {
    Band { low_hz: 100.0, high_hz: 200.0, min_gain_db: -margin_db }
  } else {
    Band { low_hz: 100.0, high_hz: 200.0, max_gain_db: margin_db }
  }

  plan = Plan { ..noisy_plan(1.0), bands: [band], amplitudes: [1.0], max_samples: 16_000 }
  verdict = probe_hissing(Hissing.new(1.0, amplify, 0.1, seed), plan).verdict
  expect verdict != :passed or margin > 0
  expect verdict != :failed or margin < 0
  expect verdict != :inconclusive or margin.abs() < 25
}

test "distortion counts hiss in full, so a quiet tone breaks the limit" {
  set_time_limit(120s)
  bands = [Band { low_hz: 10.0, high_hz: 100.0, max_distortion: 0.05 }]
  report = probe_hissing(Hissing.new(1.0, amplify, 0.001), Plan {
    sample_rate: rate,
    bands,
    max_noise: 0.01,
  })

  expect report.verdict == :failed and report.curves[1].amplitude == 0.1
  expect report.violations is [found] and found.amplitude == 0.01 and 0.13 <= found.measured <= 0.16
  for point in report.curves[1].points {
    expect point.response is :settled(middle) and middle.distortion.is_near(0.0141, 0.0005)
  }
}

fn smooth_and_limit(edit level: F64, x: F64) -> F64 { smooth(edit level, x, 0.1).clamp(-0.5, 0.5) }

test "a filter with no noise gets the same readings and findings, whether or not it may have some" {
  band = Band {
    low_hz: 0.0,
    high_hz: 400.0,
    max_gain_db: 0.0,
    max_delay: 0.009,
    max_distortion: 0.1,
  }

  plan = Plan { ..noisy_plan(1e-4), bands: [band] }
  step: fn(edit F64, F64) -> F64 =
    each(smooth(_, _, 0.1), smooth(_, _, 0.002), smooth_and_limit, amplify)
  (allowing, plain) = (probe(1.0, step, plan), probe(1.0, step, Plan { ..plan, max_noise: none }))
  expect allowing.noise == 0.0 and plain.noise is none
  expect Report { ..allowing, noise: none } == plain
}

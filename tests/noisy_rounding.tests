// Fixed-point filters, whose rounding is noise at some tones and repeats at others.

import math { tau }
import prober { Band, Plan, Report, probe }
import ../src/specimens { Biquad, Hissing, noisy_plan, probe_hissing, smooth }

// Its output is rounded to 24 bits before it's fed back.
data Rounded { biquad: Biquad, last: [F64; 4] = [0.0; 4] }

fn Rounded.step(edit self, x: F64) -> F64 {
  Biquad { b0, b1, b2, a1, a2, .. } = @biquad
  exact = b0 * x + b1 * @last[0] + b2 * @last[1] - a1 * @last[2] - a2 * @last[3]
  y = (exact * 8_388_608.0).round() / 8_388_608.0
  @last = [x, @last[0], y, @last[2]]
  y
}

test "a low-pass with rounded feedback only gets a verdict if its noise is allowed" {
  set_time_limit(240s)
  biquad = Biquad {
    b0: 0.0000661655,
    b1: 0.000132331,
    b2: 0.0000661655,
    a1: -1.976861,
    a2: 0.977125662,
  }

  bands = [
    Band { low_hz: 20.0, high_hz: 60.0, min_gain_db: -0.5, max_gain_db: 0.5 },
    Band { low_hz: 1000.0, high_hz: 20_000.0, max_gain_db: -30.0 },
  ]

  max_noise: F64? = each(0.001, none)
  report = probe(Rounded { biquad }, Rounded.step, Plan { sample_rate: 48_000.0, bands, max_noise })
  if max_noise is none {
    expect report.verdict == :inconclusive
    return
  }

  expect report.verdict == :passed and report.scaling == :holds and report.delaying == :holds
  expect report.clipping.all(clipping => clipping.headroom == :clean_up_to(1.0))
  for curve in report.curves {
    expect curve.nearest(1000.0).response is :settled(found) and found.gain_db.is_near(-36.15, 0.1)
  }
}

fn second_order(hz: F64, is_high_pass: Bool) -> Biquad {
  angle = tau * hz / 48_000.0
  (damping, sign) = (angle.sin() / (2.0).sqrt(), if is_high_pass { -1.0 } else { 1.0 })
  b0 = (1.0 - sign * angle.cos()) / 2.0 / (1.0 + damping)
  a1 = -2.0 * angle.cos() / (1.0 + damping)
  Biquad { b0, b1: 2.0 * sign * b0, b2: b0, a1, a2: (1.0 - damping) / (1.0 + damping) }
}

fn probe_rounded(biquad: Biquad, band: Band, amplitude: F64) -> Report {
  plan = Plan { sample_rate: 48_000.0, bands: [band], amplitudes: [amplitude], max_noise: 0.001 }
  probe(Rounded { biquad }, Rounded.step, plan)
}

test "rounding that follows a slow tone doesn't break a delay limit, or make peaks" {
  set_time_limit(120s)

  // Its delay is at most 3.4 ms.
  biquad = second_order(80.0, true)
  band = Band { low_hz: 20.0, high_hz: 200.0, max_delay: 0.0044 }
  amplitude = each(0.01, 0.1, 1.0)
  report = probe_rounded(biquad, band, amplitude)
  expect report.verdict == if amplitude == 1.0 { :passed } else { :inconclusive }
  expect report.curves[0].peaks.is_empty()
  for point in report.curves[0].points {
    found = point.response.value() else continue
    delay = found.delay else continue
    expect delay.is_near(biquad.exact(point.tone.hz / 48.0).delay / 48.0, found.delay_uncertainty)
  }
}

test "the jump with which rounded feedback comes unstuck isn't clipping" {
  set_time_limit(120s)
  report = probe_rounded(second_order(500.0, false), Band { low_hz: 20.0, high_hz: 20_000.0 }, 0.01)
  expect report.clipping[0].headroom == :clean_up_to(0.01)
}

fn smooth_and_round(edit level: F64, x: F64) -> F64 {
  (smooth(edit level, x, 0.1) * 256.0).round() / 256.0
}

type Permille = Int where -100 <= it <= 100

test "rounding that repeats under a faint hiss doesn't decide a delay limit" (
  margin: Permille,
  seed: u64,
) {
  exact = Biquad { b0: 0.1, b1: 0.0, b2: 0.0, a1: -0.9, a2: 0.0 }.exact(10.0).delay
  band = Band { low_hz: 10.0, high_hz: 10.0, max_delay: exact * (1.0 + F64(margin) / 1000.0) }
  plan = Plan { ..noisy_plan(0.01), bands: [band], amplitudes: [1.0], max_samples: 16_000 }
  verdict = probe_hissing(Hissing.new(0.0, smooth_and_round, 1e-5, seed), plan).verdict
  expect (verdict != :passed or margin > 0) and (verdict != :failed or margin < 0)
  expect verdict != :inconclusive or margin.abs() < 50
}

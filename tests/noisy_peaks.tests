// Peaks and dips, in filters whose output carries noise.

import prober { Band, Plan }
import ../src/specimens { Biquad, Hissing, amplify, noisy_plan, probe_hissing }

fn plan_for(band: Band) -> Plan {
  Plan { ..noisy_plan(1.0), bands: [band], amplitudes: [1.0], max_samples: 16_000 }
}

type Decades = Int where 0 <= it <= 5

test "hiss makes no peaks, and isn't searched for them" (quietness: Decades, seed: u64) {
  band = Band { low_hz: 10.0, high_hz: 400.0, min_gain_db: -20.0, max_distortion: 10.0 }
  filter = Hissing.new(1.0, amplify, 0.5 * (10.0).powi(-quietness), seed)
  curve = probe_hissing(filter, plan_for(band)).curves[0]
  expect curve.peaks.is_empty() and curve.points.size < 30
}

test "a broad peak is climbed to within the noise" {
  biquad = Biquad.new(0.9, 123.0, 0.0, 0.0)
  band = Band { low_hz: 10.0, high_hz: 400.0 }
  [peak] = probe_hissing(Hissing.new(biquad, Biquad.step, 0.01), plan_for(band)).curves[0].peaks
    else panic("not one peak")
  top = List.filled_by(1000, at => biquad.exact(118.0 + F64(at) / 100.0).gain).max()
    else panic("none")
  expect peak.response is :settled(found) and found.gain.is_near(top, 0.002 * top)
}

test "a bell that's 6 Hz wide is found at an audio rate" {
  set_time_limit(240s)
  bell = Biquad {
    b0: 1.000283216,
    b1: -1.973402951,
    b2: 0.999147656,
    a1: -1.973402951,
    a2: 0.999430872,
  }

  bands = [Band { low_hz: 20.0, high_hz: 20_000.0, max_gain_db: 3.0 }]
  plan = Plan { sample_rate: 48_000.0, bands, max_noise: 0.0001 }
  report = probe_hissing(Hissing.new(bell, Biquad.step, 0.00001), plan)
  expect report.verdict == :failed
  expect report.violations is [found]
    and found.amplitude == 1.0
    and found.measured.is_near(6.0, 0.05)
    and found.hz.is_near(1234.0, 0.5)
}

type Hz = Int where 20 <= it <= 480
type Width = Int where 4 <= it <= 100  // Thousandths of the circle's radius.

// The ring after an impulse is about as large as the width, so it may be well under the hiss.
test "a narrow peak or dip that stands clear of the hiss is found" (
  center: Hz,
  width: Width,
  is_dip: Bool,
  seed: u64,
) {
  (near, far) = (1.0 - F64(width) / 1000.0, 1.0 - F64(width) / 500.0)
  hz = F64(center) + 0.37
  biquad = if is_dip { Biquad.new(far, hz, near, hz) } else { Biquad.new(near, hz, far, hz) }
  top_db = 20.0 * biquad.exact(hz).gain.log10()
  wide = Band { low_hz: 10.0, high_hz: 490.0 }
  band = if is_dip {
    Band { ..wide, min_gain_db: top_db + 0.3 }
  } else {
    Band { ..wide, max_gain_db: top_db - 0.3 }
  }

  report = probe_hissing(Hissing.new(biquad, Biquad.step, 0.02, seed), plan_for(band))
  expect report.verdict == :failed
    and report.violations is [found]
    and found.measured.is_near(20.0 * biquad.exact(found.hz).gain.log10(), 0.1)
}

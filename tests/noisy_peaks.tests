// Peaks and dips, in filters whose output carries noise.

import prober { Band, Plan }
import ../src/specimens { Biquad, Hissing, amplify, noisy_plan, probe_hissing }

fn plan_for(band: Band) -> Plan {
  Plan { ..noisy_plan(1.0), bands: [band], amplitudes: [1.0], max_samples: 16_000 }
}

type Decades = Int where 0 <= it <= 5

test "hiss makes no peaks, and isn't searched for them" (quietness: Decades, seed: u64) {
  band = Band { low_hz: 10.0, high_hz: 400.0, min_gain_db: -20.0, max_distortion: 10.0 }
  filter = Hissing.new(1.0, amplify, 0.5 * (10.0).powi(-quietness), seed)
  curve = probe_hissing(filter, plan_for(band)).curves[0]
  expect curve.peaks.is_empty() and curve.points.size < 30
}

test "a broad peak is climbed to within the noise" {
  biquad = Biquad.new(0.9, 123.0, 0.0, 0.0)
  band = Band { low_hz: 10.0, high_hz: 400.0 }
  [peak] = probe_hissing(Hissing.new(biquad, Biquad.step, 0.01), plan_for(band)).curves[0].peaks
    else panic("not one peak")
  top = List.filled_by(1000, at => biquad.exact(118.0 + F64(at) / 100.0).gain).max()
    else panic("none")
  expect peak.response is :settled(found) and found.gain.is_near(top, 0.002 * top)
}

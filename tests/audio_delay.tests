// Everyday audio filters in single precision. Their poles are so close to 0 Hz that they magnify
// each rounding ten thousand times.

import math { tau }
import prober { Band, Plan, Report, Verdict, probe }
import ../src/specimens { Biquad, DirectForm, rate }

const audio_rate = 48_000.0

fn report_on(biquad: Biquad, band: Band, noise_floor_db: F64 = -120.0) -> Report {
  plan = Plan { sample_rate: audio_rate, bands: [band], noise_floor_db }
  probe(DirectForm { biquad }, DirectForm.step, plan)
}

fn rumble_filter() -> Biquad {
  Biquad {
    b0: 0.99262144081,
    b1: -1.98524288162,
    b2: 0.99262144081,
    a1: -1.98518845406,
    a2: 0.98529730917,
  }
}

test "an 80 Hz high-pass passes a delay limit that it keeps, whatever the noise floor" {
  set_time_limit(120s)
  band = Band { low_hz: 20.0, high_hz: 20_000.0, max_delay: 0.005 }
  expect report_on(rumble_filter(), band, each(-120.0, -70.0)).verdict == :passed
}

test "an 80 Hz high-pass fails a delay limit that it breaks" {
  set_time_limit(120s)
  report = report_on(rumble_filter(), Band { low_hz: 20.0, high_hz: 20_000.0, max_delay: 0.0025 })
  expect report.verdict == :failed and not report.violations.is_empty()
  expect report.violations.all(
    found => found.measured.is_near(0.0034, 0.00005) and found.hz.is_near(52.0, 4.0)
  )
}

fn in_series(edit both: (DirectForm, DirectForm), x: F64) -> F64 { both.1.step(both.0.step(x)) }

test "two of them in series are judged too, though 20 Hz is 48 dB down" {
  set_time_limit(120s)
  (max_delay, verdict) = each((0.01, Verdict.passed), (0.0065, Verdict.failed))
  bands = [Band { low_hz: 20.0, high_hz: 20_000.0, max_delay }]
  one = DirectForm { biquad: rumble_filter() }
  expect probe((one, one), in_series, Plan { sample_rate: audio_rate, bands }).verdict == verdict
}

test "a 4 dB cut at 172 Hz passes a delay limit that it keeps" {
  set_time_limit(120s)
  cut = Biquad {
    b0: 0.99876488168,
    b1: -1.99280116957,
    b2: 0.99454148385,
    a1: -1.99280116957,
    a2: 0.99330636553,
  }

  expect report_on(cut, Band { low_hz: 100.0, high_hz: 8000.0, max_delay: 0.00075 }).verdict
    == :passed
}

// The usual designs, from the Audio EQ Cookbook.
type Shape = high_pass | low_pass | all_pass | bell | low_shelf

data Equalizer {
  shape: Shape,
  hz: Int where 80 <= it <= 250,
  gain_db: Int where 3 <= it <= 12,
  is_cut: Bool,
  is_direct: Bool,
}

fn Equalizer.biquad(self) -> Biquad {
  angle = tau * F64(@hz) / audio_rate
  (cos, damping) = (angle.cos(), angle.sin() / (2.0).sqrt())
  gain = (10.0).pow(F64(if @is_cut { -@gain_db } else { @gain_db }) / 40.0)
  poles = [1.0 + damping, -2.0 * cos, 1.0 - damping]
  (b, a) = match @shape {
    :high_pass => ([(1.0 + cos) / 2.0, -1.0 - cos, (1.0 + cos) / 2.0], poles)
    :low_pass => ([(1.0 - cos) / 2.0, 1.0 - cos, (1.0 - cos) / 2.0], poles)
    :all_pass => ([poles[2], poles[1], poles[0]], poles)
    :bell => (bell_side(gain, cos, damping), bell_side(1.0 / gain, cos, damping))
    :low_shelf => (shelf_side(gain, cos, damping), shelf_side(1.0 / gain, cos, damping))
  }

  Biquad {
    b0: b[0] / a[0],
    b1: b[1] / a[0],
    b2: b[2] / a[0],
    a1: a[1] / a[0],
    a2: a[2] / a[0],
  }.in_single()
}

fn bell_side(gain: F64, cos: F64, damping: F64) -> [F64; 3] {
  [1.0 + damping * gain, -2.0 * cos, 1.0 - damping * gain]
}

fn shelf_side(gain: F64, cos: F64, damping: F64) -> [F64; 3] {
  (level, slope) = (gain + 1.0 - (gain - 1.0) * cos, 2.0 * gain.sqrt() * damping)
  [level + slope, 2.0 * (gain - 1.0 - (gain + 1.0) * cos), level - slope]
}

// The textbook's formula is for the other tests' rate.
fn delay_of(biquad: Biquad, hz: F64) -> F64 {
  biquad.exact(hz * rate / audio_rate).delay * rate / audio_rate
}

fn Equalizer.probed(self, max_delay: F64, amplitude: F64) -> Report {
  plan = Plan {
    sample_rate: audio_rate,
    bands: [Band { low_hz: 40.0, high_hz: 1000.0, max_delay }],
    amplitudes: [amplitude],
    points_per_octave: 2,
    max_samples: 200_000,
    tolerance: 0.01,
  }

  if @is_direct {
    probe(DirectForm { biquad: @biquad() }, DirectForm.step, plan)
  } else {
    probe(@biquad(), Biquad.step_in_single, plan)
  }
}

type Percent = Int where 1 <= it <= 100

test "an everyday filter passes half as much again as its greatest delay, and never less than it" (
  equalizer: Equalizer,
  percent: Percent,
) {
  set_time_limit(120s)
  (biquad, amplitude) = (equalizer.biquad(), F64(percent) / 100.0)
  greatest = List.filled_by(961, at => delay_of(biquad, F64(40 + at))).max() else panic("no delays")
  expect equalizer.probed(1.5 * greatest, amplitude).verdict == :passed

  broken = equalizer.probed(0.98 * greatest, amplitude)
  expect broken.verdict != :passed
  expect broken.violations.all(found => delay_of(biquad, found.hz) > found.bound)
}

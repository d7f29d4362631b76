// Everyday audio filters in single precision. Their poles are so close to 0 Hz that they magnify
// each rounding ten thousand times.

import prober { Band, Plan, Report, probe }
import ../src/specimens { Biquad, DirectForm }

const audio_rate = 48_000.0

fn report_on(biquad: Biquad, band: Band, noise_floor_db: F64 = -120.0) -> Report {
  plan = Plan { sample_rate: audio_rate, bands: [band], noise_floor_db }
  probe(DirectForm { biquad }, DirectForm.step, plan)
}

fn rumble_filter() -> Biquad {
  Biquad {
    b0: 0.99262144081,
    b1: -1.98524288162,
    b2: 0.99262144081,
    a1: -1.98518845406,
    a2: 0.98529730917,
  }
}

test "an 80 Hz high-pass passes a delay limit that it keeps, whatever the noise floor" {
  set_time_limit(120s)
  band = Band { low_hz: 20.0, high_hz: 20_000.0, max_delay: 0.005 }
  expect report_on(rumble_filter(), band, each(-120.0, -70.0)).verdict == :passed
}

test "an 80 Hz high-pass fails a delay limit that it breaks" {
  set_time_limit(120s)
  report = report_on(rumble_filter(), Band { low_hz: 20.0, high_hz: 20_000.0, max_delay: 0.0025 })
  expect report.verdict == :failed and not report.violations.is_empty()
  expect report.violations.all(
    found => found.measured.is_near(0.0034, 0.00005) and found.hz.is_near(52.0, 4.0)
  )
}

test "a 4 dB cut at 172 Hz passes a delay limit that it keeps" {
  set_time_limit(120s)
  cut = Biquad {
    b0: 0.99876488168,
    b1: -1.99280116957,
    b2: 0.99454148385,
    a1: -1.99280116957,
    a2: 0.99330636553,
  }

  expect report_on(cut, Band { low_hz: 100.0, high_hz: 8000.0, max_delay: 0.00075 }).verdict
    == :passed
}

// The group delay of linear filters, above all in and around their notches.

import prober { Band, Plan, Report, probe }
import ../src/specimens { Biquad, rate }

fn biquad_in(biquad: Biquad, bands: [Band]) -> Report {
  probe(biquad, Biquad.step, Plan { sample_rate: rate, bands })
}

fn hum_band() -> Band { Band { low_hz: 10.0, high_hz: 200.0 } }

fn hum_notch() -> Biquad {
  Biquad { b0: 1.0, b1: -1.900211, b2: 0.998001, a1: -1.807007, a2: 0.9025 }
}

fn fails_with(report: Report, delay: F64, within_hz: F64) -> Bool {
  report.verdict == :failed
    and report.violations is [violation]
    and violation.measured.is_near(delay, 0.01 * delay.abs())
    and violation.hz.is_near(50.0, within_hz)
}

test "a hum notch passes a maximum delay that it keeps" {
  report = biquad_in(hum_notch(), [
    Band { ..hum_band(), max_delay: 0.019 },
    Band { low_hz: 50.0, high_hz: 50.0, max_gain_db: -30.0 },
  ])

  expect report.verdict == :passed
  expect report.curves[0].nearest(50.0).response.value()?.delay is some(delay)
    and delay.is_near(-0.9799, 0.0098)
}

test "a hum notch fails a minimum delay that it breaks" {
  expect fails_with(biquad_in(hum_notch(), [Band { ..hum_band(), min_delay: -0.7 }]), -0.9799, 0.05)
}

test "a notch that delays its center fails a maximum" {
  notch = Biquad { ..hum_notch(), b0: 0.998001, b2: 1.0 }
  expect fails_with(biquad_in(notch, [Band { ..hum_band(), max_delay: 0.7 }]), 1.019, 0.05)
}

test "a milder notch fails a minimum that it only just breaks" {
  notch = Biquad { b0: 1.0, b1: -1.896407, b2: 0.994009, a1: -1.711902, a2: 0.81 }
  expect fails_with(biquad_in(notch, [Band { ..hum_band(), min_delay: -0.3 }]), -0.3231, 0.1)
}

test "a 74 dB notch fails a minimum of a tenth of its delay" {
  notch = Biquad { ..hum_notch(), b1: -1.902094, b2: 0.99998 }
  expect fails_with(biquad_in(notch, [Band { ..hum_band(), min_delay: -10.0 }]), -99.98, 0.05)
}

fn mean_of_ten(edit last: [F64; 10], x: F64) -> F64 {
  for at in 1..10 { last[at - 1] = last[at] }
  last[9] = x
  last.sum() / 10.0
}

test "an exact null has no delay, and doesn't disturb the delay beside it" {
  bands = [
    Band { low_hz: 101.0, high_hz: 199.0, min_delay: 0.0045, max_delay: 0.0045 },
    Band { low_hz: 100.0, high_hz: 100.0, max_gain_db: -100.0 },
  ]

  report = probe([0.0; 10], mean_of_ten, Plan { sample_rate: rate, bands })
  expect report.verdict == :passed
  expect report.curves[0].nearest(100.0).response is :settled(null) and null.delay is none
}

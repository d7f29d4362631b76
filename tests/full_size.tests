// Real filters at an audio rate, with the default settings.

import math { tau }
import prober { Band, Plan, probe }
import ../src/specimens { Echo }

const audio_rate = 48_000.0

fn audio_band() -> Band { Band { low_hz: 20.0, high_hz: 20_000.0 } }

data Section { gain: F32, a1: F32, a2: F32, s1: F32 = 0.0, s2: F32 = 0.0 }

fn butterworth(hz: F64) -> Section {
  angle = tau * hz / audio_rate
  damping = angle.sin() / (2.0).sqrt()
  scale = 1.0 + damping
  Section {
    gain: F32((1.0 - angle.cos()) / (2.0 * scale)),
    a1: F32(-2.0 * angle.cos() / scale),
    a2: F32((1.0 - damping) / scale),
  }
}

fn Section.step(edit self, input: F64) -> F64 {
  x = @gain * F32(input)
  y = x + @s1
  @s1 = 2.0 * x - @a1 * y + @s2
  @s2 = x - @a2 * y
  y
}

test "rounding in a single-precision filter isn't taken for a fault" {
  set_time_limit(120s)
  bands = [Band { ..audio_band(), max_gain_db: 0.01 }, Band { low_hz: 1000.0, high_hz: 1000.0 }]
  report = probe(butterworth(1000.0), Section.step, Plan { sample_rate: audio_rate, bands })
  expect report.verdict == :passed and report.scaling == :holds and report.delaying == :holds
  expect report.curves is [curve] and curve.peaks.is_empty()
  expect report.curves[0].nearest(1000.0).response.value()?.gain_db == -3.0103
}

test "the peaks of an echo that comes a second late are found" {
  set_time_limit(120s)
  bands = [Band { low_hz: 100.2, high_hz: 110.7, min_gain_db: -6.0, max_gain_db: 3.5 }]
  plan = Plan { sample_rate: audio_rate, bands, amplitudes: [1.0] }
  report = probe(Echo.new(48_000, 1.0, 0.5), Echo.step, plan)
  [dip, peak] = report.violations else panic("not two violations")
  expect dip.measured.is_near(20.0 * (0.5).log10(), 0.01)
  expect peak.measured.is_near(20.0 * (1.5).log10(), 0.01)
  expect report.curves[0].peaks.size == 10
}

test "the deepest of an echo's many notches is found in its delay" {
  set_time_limit(120s)

  // Together the echoes are a little weaker at lower frequencies, so the notch at 19,960 Hz is
  // deepest.
  bands = [Band { ..audio_band(), min_delay: -1.0 }]
  plan = Plan { sample_rate: audio_rate, bands, amplitudes: [1.0] }
  report = probe((Echo.new(600, 0.0, 0.9799), Echo.new(601, 0.0, -0.0204)), add_echoes, plan)
  expect report.violations is [violation] and violation.hz.is_near(19_960.0, 1.0)
}

fn add_echoes(edit echoes: (Echo, Echo), x: F64) -> F64 { x + echoes.0.step(x) + echoes.1.step(x) }

fn control(edit state: (F64, F64), error: F64) -> F64 {
  (total, last) = state
  state = (total + error, error)
  2.0 * error + 0.001 * (total + error) + 5.0 * (error - last)
}

test "a PID controller is inconclusive at 0 Hz and nowhere else" {
  set_time_limit(120s)
  plan = Plan { sample_rate: audio_rate, bands: [Band { low_hz: 0.0, high_hz: 24_000.0 }] }
  [curve] = probe((0.0, 0.0), control, plan).curves else panic("not one curve")
  for point in curve.points {
    expect (point.response is :inconclusive(_)) == (point.tone.hz == 0.0)
  }

  expect curve.nearest(24_000.0).response is :settled(top) and top.gain.is_near(12.0005, 1e-9)
}

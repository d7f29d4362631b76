import prober { Band, Plan, probe }
import ../src/specimens { Biquad, shape, small_plan, smooth }

fn plan_of(band: Band, amplitudes: [F64]) -> Plan {
  Plan { ..small_plan(), bands: [band], amplitudes }
}

fn limit(x: F64) -> F64 { x.clamp(-0.5, 0.5) }

test "a limiter's report" {
  band = Band { low_hz: 7.0, high_hz: 7.0, min_gain_db: -1.0, min_delay: 0.5, max_distortion: 0.05 }
  expect "{probe<fn(F64) -> F64>(limit, shape, plan_of(band, [1.0]))}" == """
    failed
      7 to 7 Hz: gain is -4.3077 dB, below -1 dB, at 7 Hz and amplitude 1
      7 to 7 Hz: delay is 0 s, below 0.5 s, at 7 Hz and amplitude 1
      7 to 7 Hz: distortion is 23.294%, above 5%, at 7 Hz and amplitude 1
      scaling is broken: an impulse at amplitude 0.5 gave 0.5 and not 0.25 at sample 0
      delaying holds
      7 to 7 Hz: at 7 Hz, clips from amplitude 0.50505, with output from -0.5 to 0.5
    """
}

test "an oscillator's report" {
  band = Band { low_hz: 100.0, high_hz: 100.0 }
  expect "{probe(Biquad.new(1.0, 123.4, 0.0, 0.0), Biquad.step, plan_of(band, [1.0]))}" == """
    failed
      100 to 100 Hz: the output didn't settle, at 100 Hz and amplitude 1
      scaling holds
      delaying holds
      amplitude 1: after an impulse, the output didn't settle
      amplitude 1: after an impulse and silence, the output kept oscillating at 123.41 Hz, with amplitude 1.4286
    """
}

test "a resonator's report" {
  band = Band { low_hz: 50.0, high_hz: 200.0, max_gain_db: 20.0, max_delay: 0.05 }
  expect "{probe(Biquad.new(0.99, 100.0, 0.0, 0.0), Biquad.step, plan_of(band, [1.0]))}" == """
    failed
      50 to 200 Hz: gain is 38.6384 dB, above 20 dB, at 100 Hz and amplitude 1
      50 to 200 Hz: delay is 0.098507 s, above 0.05 s, at 100 Hz and amplitude 1
      scaling holds
      delaying holds
      amplitude 1: a peak of 38.6384 dB at 100 Hz
      50 to 200 Hz: at 100 Hz, no clipping up to amplitude 1
    """
}

test "an unstable filter's report" {
  band = Band { low_hz: 100.0, high_hz: 100.0 }
  expect "{probe(0.0, smooth(_, _, 2.5), plan_of(band, [1.0]))}" == """
    failed
      100 to 100 Hz: the output stopped being finite, at 100 Hz and amplitude 1
      scaling is inconclusive, since the output stopped being finite
      delaying is inconclusive, since the output stopped being finite
      amplitude 1: after an impulse, the output stopped being finite
      amplitude 1: at 100 Hz, the output stopped being finite
      amplitude 1: after an impulse and silence, the output stopped being finite
    """
}

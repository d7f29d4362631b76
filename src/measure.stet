import math { pi, tau }
import ./bench { Bench }
import ./plan { Settings }
import ./reading { Reading }
import ./response { Response }
import ./settle { settled_window }
import ./survey { Survey }
import ./tone { Tone, shortest_window }

pub data Point { tone: Tone, response: Reading<Response> }

// Measures one tone, at the survey's amplitude.
pub fn measure<State: Owned + Copy>(bench: Bench<State>, survey: Survey, tone: Tone) -> Point {
  claim identical(result.tone, tone)

  // A constant can't be told from an offset or a slow drift in a short trial, but the survey has
  // followed one for the longest.
  if tone.is_constant() { return Point { tone, response: survey.constant } }

  var response = play(bench, survey, tone)
  if edit response is :settled(found) and found.phase is some(phase) {
    if group_delay(bench, survey, Phase { hz: tone.hz, radians: phase }) is some(samples) {
      found = found.with_delay(samples, bench.settings.plan.sample_rate)
    }
  }

  Point { tone, response }
}

fn play<State: Owned + Copy>(bench: Bench<State>, survey: Survey, tone: Tone) -> Reading<Response> {
  match settled_window(bench, tone, survey.amplitude, survey.memory) {
    :inconclusive(doubt) => :inconclusive(doubt)
    :settled(output) => {
      :settled(Response.to_tone(tone, survey.amplitude, output, bench.settings.noise_floor()))
    }
  }
}

data Phase { hz: F64, radians: F64 }

// Returns the slope of the phase between a tone on each side of the center, in samples. If one side
// can't be measured, the center stands in for it.
fn group_delay<State: Owned + Copy>(bench: Bench<State>, survey: Survey, center: Phase) -> F64? {
  rate = bench.settings.plan.sample_rate
  gap = aperture(center.hz, survey.memory, bench.settings)
  below = phase_between(bench, survey, center.hz - gap, center.hz - 0.9 * gap) else center
  above = phase_between(bench, survey, center.hz + 0.9 * gap, center.hz + gap) else center
  if below.hz == above.hz { return none }

  // Half cycles are dropped as well as whole ones, since the sign flips at a null in the gain.
  turn = (above.radians - below.radians + pi / 2.0).floor_mod(pi) - pi / 2.0
  -turn / (tau * (above.hz - below.hz) / rate)
}

// Returns how far to each side of a frequency its phase is compared, in hertz.
fn aperture(hz: F64, memory: Size, settings: Settings) -> F64 {
  // A delay as long as the whole memory turns the phase by a sixth of a cycle across both sides.
  widest = settings.plan.sample_rate / (12.0 * F64(max(memory, shortest_window)))

  // A controller has next to no memory, and its phase bends in proportion to the frequency. That
  // calls for a small fraction, but a noisy phase needs a larger one to show its slope.
  fraction = (10.0 * settings.noise_floor().sqrt()).clamp(0.01, 0.5)
  min(widest, fraction * hz)
}

fn phase_between<State: Owned + Copy>(
  bench: Bench<State>,
  survey: Survey,
  low_hz: F64,
  high_hz: F64,
) -> Phase? {
  tone = try bench.settings.plan.tone_between(low_hz, high_hz)
  Phase { hz: tone.hz, radians: try play(bench, survey, tone).value()?.phase }
}

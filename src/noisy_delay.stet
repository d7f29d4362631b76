// The delay of a noisy reading, and the uncertainty of that.

import math { tau }
import ./bench { Bench }
import ./envelope { leaves_delay_open }
import ./measure { NotFinite, play, play_beside }
import ./response { Response }
import ./slope { Sample, Slope }
import ./survey { Survey }
import ./tone { Tone }

// The delay is the transfer's, if that explains the tone. The slope between neighboring tones can
// be surer, but takes at least four more trials of `length` samples.
pub fn with_noisy_delay<State: Owned + Copy>(
  bench: Bench<State>,
  survey: Survey,
  tone: Tone,
  found: Response,
  length: Size,
) -> Response fails NotFinite {
  claim every play<State>(_, _, _, _) returned reading {
    reading is not :inconclusive(:not_finite) or fails
  }

  plan = bench.settings.plan
  var best = Response { ..found, delay: none }
  prediction = survey.transfer?.at(tone.hz)
  is_linear = prediction?.explains(found, bench.settings) else true
  if is_linear and prediction is some(linear) and not linear.may_be_null {
    best = best.with_uncertain_delay(linear.delay, linear.delay_error, plan.sample_rate)

    // Rounding that repeats bends the slope between tones, and isn't in their uncertainty.
    if not (survey.hisses and leaves_delay_open(best, tone.hz, plan.bands)) { return best }
  }

  slope = slope_at(bench, survey, found, Search { hz: tone.hz, length, is_linear }) else return best
  other = found.with_uncertain_delay(slope.delay, slope.uncertainty(), plan.sample_rate)
  if best.delay is none or other.delay_uncertainty < best.delay_uncertainty { other } else { best }
}

// The center's frequency, the least length of a trial, and whether the filter is linear there.
data Search { hz: F64, length: Size, is_linear: Bool }

fn slope_at<State: Owned + Copy>(
  bench: Bench<State>,
  survey: Survey,
  found: Response,
  search: Search,
) -> Slope? fails NotFinite {
  claim every play<State>(_, _, _, _) returned reading {
    reading is not :inconclusive(:not_finite) or fails
  }

  center = try search.sample_of(found, 0.0)

  // A delay as long as the whole memory turns the phase by a sixth of a cycle at the outer ones.
  var reach = tau / (12.0 * F64(max(survey.memory, 16))), slope: Slope? = none
  var outer = samples_beside(bench, survey, search, 2.0 * reach)
  while not outer.is_empty() {
    inner = samples_beside(bench, survey, search, reach)
    if inner.is_empty() { break }

    closer = Slope.new(center, inner, outer)
    slope = if closer.is_jagged(reach) { none } else { closer }
    if slope is not none and not closer.is_bent() { break }
    (outer, reach) = (inner, reach / 2.0)
  }

  slope
}

// Measures a tone on each side that has one, nearly `reach` radians a sample away.
fn samples_beside<State: Owned + Copy>(
  bench: Bench<State>,
  survey: Survey,
  search: Search,
  reach: F64,
) -> List<Sample> fails NotFinite {
  claim every play<State>(_, _, _, _) returned reading {
    reading is not :inconclusive(:not_finite) or fails
  }

  Search { hz, length, .. } = search
  hz_per_radian = bench.settings.plan.sample_rate / tau
  var samples = List<Sample>()
  for offset in [-reach, reach] {
    (tone, found) = play_beside(bench, survey, hz, offset * hz_per_radian, length) else continue
    if tone.hz == hz { continue }
    samples.push(search.sample_of(found, (tone.hz - hz) / hz_per_radian) else continue)
  }

  samples
}

fn Search.sample_of(self, found: Response, offset: F64) -> Sample? {
  Response { gain, gain_uncertainty: error, .. } = found

  // A limiter's gain jumps at each tone that has only a few different samples, so it's left out.
  if not @is_linear {
    return Sample { offset, gain: 1.0, phase: try found.phase, error: error / gain }
  }

  // A tone with no phase may be anywhere within its own gain of 0.
  phase = found.phase else return Sample { offset, gain: 0.0, phase: 0.0, error: gain + error }
  Sample { offset, gain, phase, error }
}

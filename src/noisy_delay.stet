// The delay of a noisy reading, and the uncertainty of that.

import math { tau }
import ./bench { Bench }
import ./envelope { leaves_delay_open }
import ./filter { Trial }
import ./levels { are_within }
import ./measure { Averaging, NotFinite, play }
import ./response { Response }
import ./slope { Sample, Slope }
import ./survey { Survey }
import ./tone { Tone }

// Rounded feedback can move a slow tone by this many times the RMS of its noise.
const deadband = 30.0

// The delay is the transfer's, if that explains the tone. The slope between neighboring tones can
// be surer, but takes at least four more trials of `length` samples.
pub fn with_noisy_delay<State: Owned + Copy>(
  bench: Bench<State>,
  survey: Survey,
  tone: Tone,
  found: Response,
  length: Size,
) -> Response fails NotFinite {
  claim before Trial.feed(_, input, _) { are_within(input, survey.amplitude) }
  claim every play<State>(_, _, _, _) returned reading {
    reading is not :inconclusive(:not_finite) or fails
  }

  plan = bench.settings.plan
  var best = Response { ..found, delay: none }
  prediction = survey.transfer?.at(tone.hz)
  slack = deadband * survey.rounding / survey.amplitude
  is_linear = prediction?.explains(found, bench.settings, slack) else true
  if is_linear and prediction is some(linear) {
    if not linear.may_be_null {
      best = best.with_uncertain_delay(linear.delay, linear.delay_error, plan.sample_rate)
      if not leaves_delay_open(best, tone.hz, plan.bands) { return best }
    }

    // Rounded feedback follows a slow tone, which makes the phase jagged however long the trial.
    if survey.rounding > 0.0 { return best }
  }

  slope = slope_at(bench, survey, found, Search { hz: tone.hz, length, is_linear }) else return best
  other = found.with_uncertain_delay(slope.delay, slope.uncertainty(), plan.sample_rate)
  if best.delay is none or other.delay_uncertainty < best.delay_uncertainty { other } else { best }
}

// The center's frequency, the least length of a trial, and whether the filter is linear there.
// Angles are in radians a sample, and count from that frequency.
data Search { hz: F64, length: Size, is_linear: Bool }

fn slope_at<State: Owned + Copy>(
  bench: Bench<State>,
  survey: Survey,
  found: Response,
  search: Search,
) -> Slope? fails NotFinite {
  claim every play<State>(_, _, _, _) returned reading {
    reading is not :inconclusive(:not_finite) or fails
  }

  rounding = if search.is_linear {
    found.repeating_rest(survey.amplitude) / survey.amplitude
  } else {
    0.0
  }

  center = try search.sample_of(
    Response { ..found, gain_uncertainty: found.gain_uncertainty + rounding },
    0.0,
  )
  if not (center.error < center.gain) { return none }

  // A delay as long as the whole memory turns the phase by a sixth of a cycle at the outer ones.
  var reach = tau / (12.0 * F64(max(survey.memory, 16))), slope: Slope? = none
  var outer = samples_beside(bench, survey, search, 2.0 * reach)
  while not outer.is_empty() {
    inner = samples_beside(bench, survey, search, reach)
    if inner.is_empty() { break }

    closer = Slope.new(center, inner, outer)
    slope = if closer.is_jagged(reach) { none } else { closer }
    if slope is not none and not closer.is_bent() { break }
    (outer, reach) = (inner, reach / 2.0)
  }

  slope
}

// Measures a tone on each side that has one, nearly `reach` away.
fn samples_beside<State: Owned + Copy>(
  bench: Bench<State>,
  survey: Survey,
  search: Search,
  reach: F64,
) -> List<Sample> fails NotFinite {
  claim every play<State>(_, _, _, _) returned reading {
    reading is not :inconclusive(:not_finite) or fails
  }

  below = sample_between(bench, survey, search, -reach, -0.9 * reach)
  above = sample_between(bench, survey, search, 0.9 * reach, reach)
  [below, above].filter_map(sample => sample).filter(sample => sample.angle != 0.0)
}

// Measures a tone between two angles. Rounding that repeats with a short period is all at the tone
// and its harmonics, where it can't be told from them, so this one has a long period.
fn sample_between<State: Owned + Copy>(
  bench: Bench<State>,
  survey: Survey,
  search: Search,
  low: F64,
  high: F64,
) -> Sample? fails NotFinite {
  claim every play<State>(_, _, _, _) returned reading {
    reading is not :inconclusive(:not_finite) or fails
  }

  plan = bench.settings.plan
  hz_per_radian = plan.sample_rate / tau
  (low_hz, high_hz) = (search.hz + low * hz_per_radian, search.hz + high * hz_per_radian)
  tone = try plan.long_tone_between(low_hz, high_hz, max(search.length / 8, survey.memory))
  if tone.is_constant() { return none }

  // A limiter's harmonics would be taken for rounding.
  averaging = Averaging { length: search.length, counts_rounding: search.is_linear }
  reading = play(bench, survey, tone, averaging)
  if reading is :inconclusive(:not_finite) { fail NotFinite {} }

  search.sample_of(try reading.value(), (tone.hz - search.hz) / hz_per_radian)
}

fn Search.sample_of(self, found: Response, angle: F64) -> Sample? {
  Response { gain, gain_uncertainty: error, .. } = found

  // A limiter's gain jumps at each tone that has only a few different samples, so it's left out.
  if not @is_linear {
    return Sample { angle, gain: 1.0, phase: try found.phase, error: error / gain }
  }

  // A tone with no phase may be anywhere within its own gain of 0.
  phase = found.phase else return Sample { angle, gain: 0.0, phase: 0.0, error: gain + error }
  Sample { angle, gain, phase, error }
}

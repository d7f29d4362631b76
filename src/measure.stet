import math { pi, tau }
import ./bench { Bench }
import ./envelope { is_undecided }
import ./filter { Trial }
import ./levels { are_within, distance, peak }
import ./noise { Averaged, Noise }
import ./noisy_delay { with_noisy_delay }
import ./plan { Plan, Settings }
import ./reading { Reading }
import ./response { Response, rounded_seconds }
import ./settle { averaged_window, first_length, lengthening, settled_window }
import ./survey { Survey }
import ./tone { Tone, shortest_window }
import ./transfer { Prediction, shrinkage }
import ./waveform { rounding_near }

pub data Point { tone: Tone, response: Reading<Response> }

// Measures one tone, at the survey's amplitude. While noise leaves one of its limits undecided, it
// does so again with longer trials.
pub fn measure<State: Owned + Copy>(bench: Bench<State>, survey: Survey, tone: Tone) -> Point {
  claim identical(result.tone, tone)
  claim before Trial.feed(_, input, _) { are_within(input, survey.amplitude) }
  claim every measure_once<State>(_, _, _, _) returned point {
    point.response is not :inconclusive(:not_finite)
      or result.response is :inconclusive(:not_finite)
  }

  // A limit is only left undecided after the longest trial.
  claim if is_undecided(result, bench.settings.plan.bands) {
    measure_once<State>(_, _, _, bench.settings.plan.max_samples) called
  }

  plan = bench.settings.plan
  var length = first_length(survey.wait, plan)
  loop {
    point = measure_once(bench, survey, tone, length)
    if length == plan.max_samples or not is_undecided(point, plan.bands) { return point }
    length = min(lengthening * length, plan.max_samples)
  }
}

// A noisy tone is played for at least `length` samples.
fn measure_once<State: Owned + Copy>(
  bench: Bench<State>,
  survey: Survey,
  tone: Tone,
  length: Size,
) -> Point {
  claim identical(result.tone, tone)
  claim before Trial.feed(_, input, _) { are_within(input, survey.amplitude) }

  // Output that isn't finite shows in the point, whichever of the tones for it that came from.
  claim every play<State>(_, _, _, _) returned reading {
    reading is not :inconclusive(:not_finite) or result.response is :inconclusive(:not_finite)
  }

  // A constant can't be told from an offset or a slow drift in a short trial, but the survey has
  // followed one for the longest.
  var response = if tone.is_constant() {
    survey.constant
  } else {
    play(bench, survey, tone, Averaging { length })
  }

  plan = bench.settings.plan
  if edit response is :settled(found) and found.phase is some(phase) {
    prediction = survey.transfer?.at(tone.hz)
    if survey.is_noisy or found.noise > 0.0 {
      found = with_noisy_delay(bench, survey, tone, found, length) catch _ {
        return Point { tone, response: :inconclusive(:not_finite) }
      }
    } else if prediction is some(linear) and linear.explains(found, bench.settings) {
      found.delay = reported_delay(linear, tone.hz, plan)
    } else if prediction is some(linear) and is_spoiled_by_rounding(bench, survey, tone, linear) {
      // It would spoil the tone's neighbors too.
      found.delay = none
    } else if not tone.is_constant() {
      center = Phasor { hz: tone.hz, gain: found.gain, phase }
      delay = group_delay(bench, survey, center) catch _ {
        return Point { tone, response: :inconclusive(:not_finite) }
      }

      if delay is some(samples) { found = found.with_delay(samples, plan.sample_rate) }
    }
  }

  Point { tone, response }
}

// Whether a tone that wasn't as predicted may be down to a single's rounding, which can be far
// worse for a tone than for an impulse. Unlike a limiter's effect, that stays in proportion when
// the tone is inverted and shrunk.
fn is_spoiled_by_rounding<State: Owned + Copy>(
  bench: Bench<State>,
  survey: Survey,
  tone: Tone,
  linear: Prediction,
) -> Bool {
  claim before Trial.feed(_, input, _) { are_within(input, survey.amplitude) }

  // A warm start can't be shrunk, and a step adds up its rounding for the whole trial. That can
  // happen even if the impulse came out as exact as a double's.
  if tone.is_constant() and peak(bench.idle) > 0.0 { return true }
  if linear.precision == :double { return false }
  if linear.is_blurred() { return true }

  plan = bench.settings.plan
  length = min(max(survey.memory, plan.shortest_trial()) + tone.window, plan.max_samples)
  full = bench.effect_of(:tone(tone), survey.amplitude, length)
  tiny = bench.effect_of(:tone(tone), survey.amplitude * (-1.0 / shrinkage), length)
  distance(full, tiny.map(x => -x * shrinkage)) <= linear.precision.epsilon * peak(full)
}

// Returns a linear filter's delay in seconds. If only its rounding or its error takes it past a
// limit, it's reported as on that limit, so that a violation is always real.
fn reported_delay(linear: Prediction, hz: F64, plan: Plan) -> F64? {
  if not linear.has_delay() { return none }

  shortest = (linear.delay - linear.delay_error) / plan.sample_rate
  longest = (linear.delay + linear.delay_error) / plan.sample_rate
  var delay = rounded_seconds(linear.delay, plan.sample_rate)
  for band in plan.bands {
    if not band.covers(hz) { continue }
    for bound in [band.min_delay, band.max_delay] {
      if bound is some(seconds) and not linear.can_judge(seconds * plan.sample_rate) { return none }
    }

    if band.min_delay is some(least) and least <= longest { delay = max(delay, least) }
    if band.max_delay is some(most) and shortest <= most { delay = min(delay, most) }
  }

  delay
}

// How a tone is measured if it's noisy. Rounding that repeats is part of what an endless trial
// averages to, so it only counts toward the uncertainty if that's asked for.
pub data Averaging { length: Size, counts_rounding: Bool = false }

pub fn play<State: Owned + Copy>(
  bench: Bench<State>,
  survey: Survey,
  tone: Tone,
  averaging: Averaging,
) -> Reading<Response> {
  // What's analyzed is the window that this same tone settled to.
  claim before Response.to_tone(analyzed, _, window, _, _, _) {
    identical(analyzed, tone)
      and last output_of<State>(_, _, tone, _) returned :settled(output)
      and identical(output.window[..], window)
  }

  claim if result is :settled(_) { output_of<State> returned :settled(_) }
  claim before Trial.feed(_, input, _) { are_within(input, survey.amplitude) }

  match output_of(bench, survey, tone, averaging.length) {
    :inconclusive(doubt) => :inconclusive(doubt)
    :settled(Averaged { window, noise, .. }) => {
      // Steady noise is no fading ring, so it isn't excused as one.
      leftover = if noise.is_lasting() { 0.0 } else { survey.leftover.in_window_of(tone) }
      floor = bench.settings.noise_floor()
      rounding = if averaging.counts_rounding { rounding_near(window, tone) } else { 0.0 }
      counted = Noise { ..noise, uncertainty: max(noise.uncertainty, rounding) }
      :settled(Response.to_tone(tone, survey.amplitude, window, floor, leftover, counted))
    }
  }
}

fn output_of<State: Owned + Copy>(
  bench: Bench<State>,
  survey: Survey,
  tone: Tone,
  length: Size,
) -> Reading<Averaged> {
  claim if result is :settled(output) {
    (last settled_window<State>(_, tone, _, _) returned :settled(window)
        and identical(window, output.window))
      or (last averaged_window<State>(_, tone, _, _, _) returned :settled(averaged)
        and identical(averaged, output))
  }

  claim before settled_window(_, _, amplitude, _) { identical(amplitude, survey.amplitude) }
  claim before averaged_window(_, _, amplitude, _, _) { identical(amplitude, survey.amplitude) }

  if bench.settings.plan.max_noise is some(most) {
    reading = averaged_window(bench, tone, survey.amplitude, length, most)

    // A filter that has no noise is measured just as if none were allowed.
    has_noise = reading is :settled(averaged) and averaged.noise.is_lasting()
    if survey.is_noisy or has_noise or reading is :inconclusive(:not_finite) { return reading }
  }

  match settled_window(bench, tone, survey.amplitude, survey.wait) {
    :inconclusive(doubt) => :inconclusive(doubt)
    :settled(window) => :settled(Averaged { window })
  }
}

pub data NotFinite {}

data Phasor { hz: F64, gain: F64, phase: F64 }

// Returns the slope of the phase between a tone on each side of the center, in samples, which is
// all there is to go by in a nonlinear filter. If one side can't be measured, the center stands in.
fn group_delay<State: Owned + Copy>(bench: Bench<State>, survey: Survey, center: Phasor) -> F64?
    fails NotFinite {
  claim every play<State>(_, _, _, _) returned reading {
    reading is not :inconclusive(:not_finite) or fails
  }

  var gap = aperture(center.hz, survey.memory, bench.settings)
  var below = neighbor(bench, survey, center.hz, -gap) else center
  var above = neighbor(bench, survey, center.hz, gap) else center
  if below.hz == above.hz { return none }

  // A notch can be narrower than the aperture, so the two close in for as long as tones fit.
  while is_bent(below, center, above, bench.settings) {
    gap /= 2.0
    lower = neighbor(bench, survey, center.hz, -gap) else break
    upper = neighbor(bench, survey, center.hz, gap) else break
    if not (lower.hz < center.hz < upper.hz) { break }
    (below, above) = (lower, upper)
  }

  // Half cycles are dropped as well as whole ones, since the sign flips at a null in the gain.
  turn = (above.phase - below.phase + pi / 2.0).floor_mod(pi) - pi / 2.0
  -turn / (tau * (above.hz - below.hz) / bench.settings.plan.sample_rate)
}

// Whether the gain curves between three tones. Across a notch, the slope of the phase is off by
// about a third of the fraction that it curves by.
fn is_bent(below: Phasor, center: Phasor, above: Phasor, settings: Settings) -> Bool {
  bend = (below.gain / center.gain) * (above.gain / center.gain) - 1.0
  bend.abs() > 0.02 + settings.noise_floor() / center.gain
}

// Returns how far to each side of a frequency its phase is compared, in hertz.
fn aperture(hz: F64, memory: Size, settings: Settings) -> F64 {
  // A delay as long as the whole memory turns the phase by a sixth of a cycle across both sides.
  widest = settings.plan.sample_rate / (12.0 * F64(max(memory, shortest_window)))

  // A controller has next to no memory, and its phase bends in proportion to the frequency. That
  // calls for a small fraction, but a noisy phase needs a larger one to show its slope.
  fraction = (10.0 * settings.noise_floor().sqrt()).clamp(0.01, 0.5)
  min(widest, fraction * hz)
}

// Measures a tone that's nearly `offset_hz` away from a frequency.
fn neighbor<State: Owned + Copy>(
  bench: Bench<State>,
  survey: Survey,
  hz: F64,
  offset_hz: F64,
) -> Phasor? fails NotFinite {
  (near, far) = (hz + 0.9 * offset_hz, hz + offset_hz)
  tone = try bench.settings.plan.tone_between(min(near, far), max(near, far))
  reading =
    play(bench, survey, tone, Averaging { length: first_length(survey.wait, bench.settings.plan) })
  if reading is :inconclusive(:not_finite) { fail NotFinite {} }

  // This slope has no uncertainty, so noise mustn't get into it.
  found = try reading.value()
  if found.noise > 0.0 { return none }

  Phasor { hz: tone.hz, gain: found.gain, phase: try found.phase }
}

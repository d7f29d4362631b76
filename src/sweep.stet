// A response curve: tones across all the bands, at one amplitude.

import ./bench { Bench }
import ./filter { Trial }
import ./levels { are_within, peak }
import ./measure { Point, measure }
import ./peaks { clear_peaks }
import ./plan { Plan, Settings }
import ./reading { Reading }
import ./refine { refine }
import ./survey { Impulse, Survey }
import ./tone { Tone }

pub data Curve {
  amplitude: F64,
  points: List<Point>,  // These rise in frequency.
  peaks: List<Point>,   // The points at which the gain has a maximum, apart from the two ends.
  impulse: Reading<Impulse>,
}

// Returns the point that's closest to a frequency. Each edge of a band has one.
pub fn Curve.nearest(self, hz: F64) -> Point {
  @points.min_by(point => (point.tone.hz - hz).abs()) else panic("a sweep has points")
}

// Returns the largest RMS of any settled point's noise.
pub fn Curve.largest_noise(self) -> F64? {
  @points.filter_map(point => point.response.value()?.noise).max()
}

// Returns the settled tone with the highest gain in a range, leaving out 0 Hz.
internal fn Curve.strongest_tone(self, low_hz: F64 = 0.0, high_hz: F64 = F64.infinity()) -> Tone? {
  gains = @points.filter_map(point => {
    if point.tone.is_constant() or not (low_hz <= point.tone.hz <= high_hz) { return none }
    (point.tone, try point.response.value()?.gain)
  })

  gains.max_by(((_, gain)) => gain)?.0
}

pub fn sweep<State: Owned + Copy>(bench: Bench<State>, survey: Survey) -> Curve {
  claim identical(result.amplitude, survey.amplitude)
  claim before Trial.feed(_, input, _) { are_within(input, survey.amplitude) }

  var tones = first_tones(bench.settings)
  if survey.drifting is some(tone) { tones.push(tone) }
  var points = in_order(tones).map(tone => measure(bench, survey, tone))
  refine(bench, survey, edit points)

  gains = points.map(point => point.response.value()?.gain else F64.nan())
  rounding = rounding_in(points, survey.amplitude) / survey.amplitude
  errors = points.map(point => rounding + (point.response.value()?.gain_uncertainty else 0.0))
  peaks = clear_peaks(gains, at => errors[at], gain => bench.settings.allowance(gain, 1.0))
    .map(at => points[at])
  Curve { amplitude: survey.amplitude, points, peaks, impulse: survey.impulse }
}

// Returns how far rounding may move a noisy filter's tone, where it repeats and so doesn't average
// out. It's in the output's own units. Any distortion that repeats may be that, up to a few times
// the noise of the tones where it doesn't.
pub fn rounding_in(points: [Point], amplitude: F64) -> F64 {
  settled = points.filter_map(point => point.response.value())
  repeating = peak(settled.map(found => found.repeating_rest(amplitude)))
  min(3.0 * repeating, 6.0 * peak(settled.map(found => found.noise)))
}

// The tones that every curve starts with.
pub fn first_tones(settings: Settings) -> List<Tone> { settings.edges + grid(settings) }

fn in_order(tones: [Tone]) -> List<Tone> {
  var sorted = tones.sorted_by(tone => tone.hz)
  sorted.dedup_by(tone => tone.hz)
  sorted
}

// Fills each space between two edges, including the spaces between bands. Octaves never reach 0 Hz,
// so they start from the slowest tone that fits a trial.
fn grid(settings: Settings) -> List<Tone> {
  plan = settings.plan
  edges = in_order(settings.edges)
  var tones = List<Tone>()
  for at in 1..edges.size {
    tones.append(spread(plan, max(edges[at - 1].hz, plan.slowest_hz()), edges[at].hz))
  }

  tones
}

// Returns tones that are evenly spaced in pitch. They're half a step off the edges, and aren't
// moved to rounder frequencies, because a tone such as a third of the sample rate has so few
// different samples that it hides distortion.
fn spread(plan: Plan, low_hz: F64, high_hz: F64) -> List<Tone> {
  octaves = (high_hz / low_hz).log2()
  if octaves <= 0.0 { return [] }

  count = (octaves * F64(plan.points_per_octave)).ceil().to_int(0, 1 << 48)
    else panic("points_per_octave asks for more points than memory can hold")
  List.filled_by(count, at => at).filter_map(at => {
    hz = low_hz * (octaves * (F64(at) + 0.5) / F64(count)).exp2()
    plan.nearest_tone(hz, low_hz, high_hz, [1e-4, 1e-3, 1e-2])
  })
}

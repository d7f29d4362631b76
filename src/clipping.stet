// The input level at which the output stops growing in proportion.

import ./bench { Bench }
import ./crest { Summit, summit_near }
import ./filter { Trial }
import ./ladder { Rung, find_sag, up_to_ceiling }
import ./levels { Range, are_within, range }
import ./peaks { prominent_peaks }
import ./plan { Band, Settings }
import ./reading { Doubt }
import ./settle { averaged_window, first_length, settled_window }
import ./sweep { Curve, rounding_in }
import ./tone { Tone }
import ./waveform { clean_range }

// The output has begun to clip when its swing is down to this fraction of what it should be.
const sag = 0.99

// Gains that differ by less than this fraction are the same, for every purpose here.
const exact = 1e-6

// A gain that has moved by less than this fraction would move even a soft limit's level by under
// 1%.
const slight = 1e-4

// A filter is linear where its gains differ by no more than this, which allows for fine rounding.
const roughly = 3e-3

// A gain that has moved this far from a level stretch has left it, and isn't just rounded.
const departure = 0.05

// The amplitudes that are tried are close enough together to show the steps of a quantizer.
const rungs_per_octave = 8

// The search gives up on smaller tones once this many in a row haven't settled.
const most_misses = 4

// From one small signal to the next. With a round ratio, each could be rounded in the same
// proportion as the last.
const growth: F64 = (1.0).exp()

// Each halves the doubt about the level, which starts as a factor of two.
const bisections = 10

// One band's result, at the tone that it passes most strongly.
pub data Clipping { band: Band, hz: F64, headroom: Headroom }

pub type Headroom = clean_up_to(F64) | clips(Clip) | inconclusive(Doubt)

pub data Clip {
  // The amplitude at which clipping begins. It's 0 if every amplitude clips, as in a relay.
  input: F64,
  // How far the output got when it was driven hardest.
  lowest_output: F64,
  highest_output: F64,
}

// Returns none if the band has no settled tone above 0 Hz. `curve` should be the quietest, which
// clipping has flattened least.
pub fn find_clipping<State: Owned + Copy>(
  bench: Bench<State>,
  curve: Curve,
  band: Band,
  wait: Size,
) -> Clipping? {
  claim before Trial.feed(_, input, _) { are_within(input, bench.settings.hardest()) }

  tone = try curve.strongest_tone(band.lowest_hz(), band.highest_hz())
  plays_inverted = misses_trough(tone) and not keeps_offset(curve, bench.settings)
  plan = bench.settings.plan
  if not (curve.largest_noise() is some(rms) and rms > 0.0) {
    headroom = headroom_of(bench, Drive { tone, plays_inverted, wait })

    // There may be noise at other amplitudes than the curve's.
    if plan.max_noise is none or headroom is not :inconclusive(:unsettled) {
      return Clipping { band, hz: tone.hz, headroom }
    }
  }

  // A soft limit's level depends on the gain of a far smaller signal, which takes the longest
  // trials to measure well enough.
  blur = curve.amplitude * (curve.nearest(tone.hz).response.value()?.gain_uncertainty else 0.0)
    + rounding_in(curve.points, curve.amplitude)
  var headroom = headroom_of(bench, Drive { tone, plays_inverted, wait, blur })
  if headroom is :clips(clip) and clip.input > 0.0 {
    drive = Drive { tone, plays_inverted, wait: plan.max_samples, blur }
    headroom = headroom_of(bench, drive)
  }

  Clipping { band, hz: tone.hz, headroom }
}

// How the tone is played at each amplitude. If it's averaged, noise may move its swing by `blur`.
data Drive { tone: Tone, plays_inverted: Bool, wait: Size, blur: F64? = none }

fn headroom_of<State: Owned + Copy>(bench: Bench<State>, drive: Drive) -> Headroom {
  claim before Trial.feed(_, input, _) { are_within(input, bench.settings.hardest()) }

  search(
    bench.settings,
    drive.blur,
    amplitude => output_range(bench, drive, amplitude),
    amplitude => swing_of(bench, drive, amplitude) / amplitude,
  ) catch doubt {
    Headroom.inconclusive(doubt)
  }
}

// With a few samples to its period, and an odd number of them, a tone drives one side less than the
// other. That would put a soft limit 9% too high at a fifth of the sample rate.
fn misses_trough(tone: Tone) -> Bool {
  period = tone.window / tone.window.gcd(tone.cycles)
  period % 2 == 1 and period < 32
}

// An integrator keeps an offset from the start of a tone, and an inverted tone would count it
// twice.
fn keeps_offset(curve: Curve, settings: Settings) -> Bool {
  :settled(impulse) = curve.impulse else return true
  impulse.samples.last() is some(level) and level.abs() > settings.noise_floor()
}

fn output_range<State: Owned + Copy>(bench: Bench<State>, drive: Drive, amplitude: F64) -> Range
    fails Doubt {
  claim before Trial.feed(_, input, _) { are_within(input, amplitude) }

  plan = bench.settings.plan
  if drive.blur is not none and plan.max_noise is some(most) {
    return match averaged_window(
      bench,
      drive.tone,
      amplitude,
      first_length(drive.wait, plan),
      most,
    ) {
      :settled(averaged) => clean_range(averaged, drive.tone)
      :inconclusive(doubt) => fail doubt
    }
  }

  match settled_window(bench, drive.tone, amplitude, drive.wait) {
    :settled(output) => range(output)
    :inconclusive(doubt) => fail doubt
  }
}

fn swing_of<State: Owned + Copy>(bench: Bench<State>, drive: Drive, amplitude: F64) -> F64
    fails Doubt {
  claim before Trial.feed(_, input, _) { are_within(input, amplitude) }

  upright = output_range(bench, drive, amplitude)
  if not drive.plays_inverted { return upright.swing() }

  // If the tone is lost in the noise, that's all there is between the two trials' levels.
  if drive.blur is not none and upright.swing() == 0.0 { return 0.0 }

  inverted = output_range(bench, drive, -amplitude)
  range([upright.lowest, upright.highest, inverted.lowest, inverted.highest]).swing()
}

// Finds the lowest amplitude at which the gain falls short of the highest gain at any lower one.
fn search(
  settings: Settings,
  blur: F64?,
  output_at: fn(F64) -> Range fails Doubt,
  gain_at: fn(F64) -> F64 fails Doubt,
) -> Headroom fails Doubt {
  top = settings.hardest()
  extremes = output_at(top)

  // Like coarse rounding, noise hides the smallest signals, and makes the gain go up and down.
  found = if blur is none {
    onset(settings, top, gain_at)
  } else {
    onset_on_ladder(settings, top, 0.0, gain_at, blur)
  }

  input = found else return :clean_up_to(top)
  :clips(Clip { input, lowest_output: extremes.lowest, highest_output: extremes.highest })
}

fn onset(settings: Settings, top: F64, gain_at: fn(F64) -> F64 fails Doubt) -> F64? fails Doubt {
  small =
    small_signal(settings, top, gain_at) else return onset_on_ladder(settings, top, 0.0, gain_at)

  rungs = smooth_rungs(top, linear_up_to(settings, top, small, gain_at), gain_at)
    else return onset_on_ladder(settings, top, small.gain, gain_at)

  // Past a dead zone, the first level stretch may be what's left after a limiter has bent.
  if has_sagged(small.gain, small.highest_gain, settings) {
    lower = onset_on_ladder(settings, within(small.amplitude, top), small.gain, gain_at) catch _ {
      none
    }

    if lower is not none { return lower }
  }

  has_grown = rungs.any(rung => has_sagged(small.gain, rung.gain(), settings))
  earliest([
    onset_after(
      Summit { amplitude: 0.0, gain: small.gain, sure_gain: small.gain },
      rungs,
      top,
      gain_at,
    ),
    onset_past_crests(settings, rungs, top, small.gain, gain_at),
    if has_grown { onset_through_rounding(settings, rungs, top, gain_at) } else { none },
  ])
}

fn earliest(onsets: [F64?]) -> F64? { onsets.filter_map(input => input).min() }

// Returns an amplitude up to which the filter keeps its small-signal gain. A gain that has grown
// and been limited can be the same again, so one large amplitude that has it shows nothing.
fn linear_up_to(
  settings: Settings,
  top: F64,
  small: SmallSignal,
  gain_at: fn(F64) -> F64 fails Doubt,
) -> F64 {
  start = max(small.amplitude, settings.amplitudes[0] * settings.noise_floor())
  var reached = small.amplitude, amplitude = start.ln().ceil().exp()
  while amplitude <= top {
    gain = gain_at(within(amplitude, top)) catch _ { break }
    if not gain.is_near(small.gain, slight * small.gain) { break }
    (reached, amplitude) = (amplitude, amplitude * growth.sqrt())
  }

  reached
}

// Returns the rungs from `bottom` up to the top, or none if their gains go up and down or don't
// settle. Then the small signal was just too small to get past some rounding inside the filter, and
// its gain is nothing to go by.
fn smooth_rungs(top: F64, bottom: F64, gain_at: fn(F64) -> F64 fails Doubt) -> List<Rung>? {
  var rungs = List<Rung>()
  loop {
    amplitude = amplitude_at(top, rungs.size)
    gain = gain_at(amplitude) catch _ { return none }
    rungs.push(Rung { amplitude, swing: gain * amplitude })
    if amplitude <= bottom { break }
  }

  rungs.reverse()
  gains = up_to_ceiling(rungs).map(rung => rung.gain())
  if prominent_peaks(gains, gain => roughly * gain).size > 1 { none } else { rungs }
}

// Returns the amplitude from which the gain stays short of a summit's, until it surely is.
fn onset_after(summit: Summit, rungs: [Rung], top: F64, gain_at: fn(F64) -> F64 fails Doubt) -> F64?
    fails Doubt {
  least_gain = sag * summit.gain
  later = rungs.filter(rung => rung.amplitude > summit.amplitude)
  var clipped = try later.find_where(rung => rung.gain() < sag * summit.sure_gain)
  while clipped > 0 and later[clipped - 1].gain() < least_gain {
    // If it doesn't fall steadily, the summit was rounding, and only a later limit made it sure.
    if later[clipped - 1].gain() < later[clipped].gain() { return none }
    clipped -= 1
  }

  clean = if clipped > 0 { later[clipped - 1].amplitude } else { summit.amplitude }
  bisect(within(later[clipped].amplitude, top), amplitude => {
    amplitude > clean and gain_at(amplitude) < least_gain
  })
}

// Returns the first amplitude at which the gain is short of one that it has grown to, above
// `small_gain`.
fn onset_past_crests(
  settings: Settings,
  rungs: [Rung],
  top: F64,
  small_gain: F64,
  gain_at: fn(F64) -> F64 fails Doubt,
  blur: F64 = 0.0,
) -> F64? fails Doubt {
  var highest_gain = max(small_gain, settings.noise_floor()), first: F64? = none
  for at, rung in rungs {
    if first is some(input) and input < rung.amplitude { break }
    if rung.gain() <= (1.0 + slight) * highest_gain { continue }

    // As on the ladder, it's rounding that keeps the odd tone from settling.
    found = summit_near(rungs, at, blur, amplitude => {
      Rung { amplitude, swing: gain_at(within(amplitude, top)) * amplitude }
    }) catch _ {
      none
    }

    summit = found else continue
    highest_gain = max(highest_gain, summit.gain)
    first = earliest([first, onset_after(summit, rungs, top, gain_at)])
  }

  first
}

// Counts down from the top. The other rungs are at the same amplitudes wherever the top is, so that
// what's found on them doesn't depend on it.
fn amplitude_at(top: F64, rung: Size) -> F64 {
  claim if top.is_finite() and top > 0.0 { 0.0 <= result <= top }

  if rung == 0 { return top }

  per_octave = F64(rungs_per_octave)
  within((((per_octave * top.log2()).ceil() - F64(rung)) / per_octave).exp2(), top)
}

// This changes no rung's amplitude, but the prover doesn't know the range of `exp2`.
fn within(amplitude: F64, top: F64) -> F64 {
  claim if top.is_finite() and top > 0.0 { 0.0 <= result <= top }

  amplitude.max_ignoring_nan(0.0).min_ignoring_nan(top)
}

// Far below any amplitude in the plan, and a whole power of `growth` whatever those are.
fn faintest(settings: Settings) -> F64 {
  floor = settings.noise_floor()
  amplitude = (settings.amplitudes[0] * floor * floor).ln().floor().exp()
  amplitude.max_ignoring_nan(F64.smallest_normal())
}

// The gain at an amplitude below which it stays level, to within the fraction `unevenness`, and
// the highest gain on the way there.
data SmallSignal { amplitude: F64, gain: F64, unevenness: F64, highest_gain: F64 }

// Works up from the faintest amplitude to the first stretch where the gain is level. Returns none
// if there's no such stretch, as in a relay, a dead zone or coarse rounding.
fn small_signal(settings: Settings, top: F64, gain_at: fn(F64) -> F64 fails Doubt) -> SmallSignal? {
  floor = settings.noise_floor()
  var amplitude = faintest(settings)
  var gains = [0.0; 3], best: SmallSignal? = none, highest_gain = 0.0
  while amplitude <= top {
    invariant not (amplitude < 0.0)

    // A tone that's too small to settle tells nothing, like one that doesn't get through.
    gain = gain_at(amplitude) catch _ { 0.0 }
    if best is some(found) and not gain.is_near(found.gain, departure * found.gain) { break }

    gains = [gains[1], gains[2], gain]
    highest_gain = max(highest_gain, gain)
    unevenness = 2.0 * range(gains).swing() / gain
    if gain > floor and unevenness <= (best?.unevenness else roughly) {
      best = SmallSignal { amplitude, gain: gains[1], unevenness, highest_gain }
      if unevenness <= exact { break }
    }

    amplitude *= growth
  }

  best
}

// With no small-signal gain to go by, this tries every rung down to where the output stops
// changing. Returns the amplitude at which clipping begins, if it does.
fn onset_on_ladder(
  settings: Settings,
  top: F64,
  small_gain: F64,
  gain_at: fn(F64) -> F64 fails Doubt,
  blur: F64? = none,
) -> F64? fails Doubt {
  bottom = min(faintest(settings), top)
  least_swing = (gain_at(bottom) * bottom) catch _ { 0.0 }

  // Two noisy swings can be close by chance.
  sameness = if blur is none { exact } else { 0.0 }
  var rungs = List<Rung>(), number = 0, misses = 0
  loop {
    amplitude = amplitude_at(top, number)
    number += 1

    // Rounding keeps the odd tone from settling, and then every small one. Those are no loss once
    // the gain has leveled off.
    gain = gain_at(amplitude) catch doubt {
      misses += 1
      if misses < most_misses { continue }
      if has_leveled(rungs, settings) { break }
      fail doubt
    }

    misses = 0
    swing = gain * amplitude
    rungs.push(Rung { amplitude, swing })
    if amplitude <= bottom { break }
    if not swing.is_near(least_swing, sameness * least_swing) { continue }

    // A relay's output is as large for the faintest tone as for any.
    if rungs.size == 1 and swing > settings.noise_floor() * settings.amplitudes[0] { return 0.0 }

    // One more rung shows the jump with which the output starts, which may be its largest error.
    rungs.push(Rung { amplitude: amplitude_at(top, number), swing })
    break
  }

  rungs.reverse()
  earliest([
    onset_past_crests(settings, rungs, top, small_gain, gain_at, blur else 0.0),
    onset_through_rounding(settings, rungs, top, gain_at),
  ])
}

// Returns the first amplitude at which the gain has sagged by more than its ups and downs explain.
fn onset_through_rounding(
  settings: Settings,
  rungs: [Rung],
  top: F64,
  gain_at: fn(F64) -> F64 fails Doubt,
) -> F64? fails Doubt {
  found = try find_sag(rungs, (gain, full_gain) => has_sagged(gain, full_gain, settings))
  (best, clean) = (rungs[found.best], rungs[found.clipped - 1])
  if clean.amplitude <= min(faintest(settings), top) { return 0.0 }

  bisect(within(rungs[found.clipped].amplitude, top), amplitude => {
    amplitude > clean.amplitude and has_sagged(gain_at(amplitude), best.gain(), settings)
  })
}

// Whether the gain has stopped rising over the last octave of some falling rungs.
fn has_leveled(rungs: [Rung], settings: Settings) -> Bool {
  lowest = rungs.last() else return false
  higher = rungs.last_where(rung => rung.amplitude > 1.9 * lowest.amplitude) else return false
  not has_sagged(higher.gain(), lowest.gain(), settings)
}

// Returns the amplitude at which clipping begins, in the octave below one that's clipped.
fn bisect(highest: F64, is_clipped: fn(F64) -> Bool fails Doubt) -> F64 fails Doubt {
  var clean = 0.5, clipped = 1.0
  for _ in 0..bisections {
    invariant 0.0 <= clean <= 1.0 and 0.0 <= clipped <= 1.0

    middle = halfway(clean, clipped)
    if is_clipped(fraction_of(highest, middle)) { clipped = middle } else { clean = middle }
  }

  fraction_of(highest, clipped)
}

fn halfway(one: F64, other: F64) -> F64 {
  claim if 0.0 <= one <= 1.0 and 0.0 <= other <= 1.0 { 0.0 <= result <= 1.0 }

  (one + other) / 2.0
}

fn fraction_of(amplitude: F64, fraction: F64) -> F64 {
  claim if amplitude.is_finite() and 0.0 <= fraction <= 1.0 { result.abs() <= amplitude.abs() }

  amplitude * fraction
}

fn has_sagged(gain: F64, full_gain: F64, settings: Settings) -> Bool {
  gain < sag * full_gain - settings.noise_floor()
}

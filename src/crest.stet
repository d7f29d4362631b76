// Finds the top of a gain that has grown with the amplitude, as behind a gate or an expander.
//
// Rounding makes the gain rise and fall too, and from one rung to the next the two look alike. But
// growth is smooth when it's seen from close up, and rounding is a staircase.

import ./ladder { Rung, deepest_dents, up_to_ceiling }
import ./peaks { prominent_peaks }
import ./reading { Doubt }

// A top is found to within this fraction of its amplitude.
const sharpness = 1e-4

// How far to each side of a top the output is looked at, as a fraction of its amplitude.
const reach = 0.02

// Where in that reach. They're uneven, so that they can't all be on the same part of a step.
const offsets = [0.0, 0.155, 0.385, 0.595, 0.865, 1.0]

// Rounding that's under this fraction of the output is too fine to make a top by itself.
const fine = 2.5e-3

// Slopes that differ by less than this fraction may be the same one, blurred by feedback.
const same_slope = 0.25

// Three rungs, of which the middle one has the highest gain. At the ladder's end it's also the
// last.
data Crest { below: Rung, top: Rung, above: Rung }

// The highest gain, marked down by its rounding. `sure_gain` also allows for what feedback can make
// of that, as the ladder does.
pub data Summit { amplitude: F64, gain: F64, sure_gain: F64 }

// If the gain has grown to a crest at this rung, returns its very top. It's none if rounding may be
// all that there is to it. `rungs` rise in amplitude, and nothing is tried above the last. Noise
// may move a swing by `noise`, and the search for a top seeks that out.
pub fn summit_near(
  rungs: [Rung],
  at: Size,
  noise: F64,
  rung_at: fn(F64) -> Rung fails Doubt,
) -> Summit? fails Doubt {
  crest = try crest_at(rungs, at)
  if noise > fine * crest.top.swing or is_ragged(rungs, crest.top, 16.0 * crest.top.amplitude) {
    return none
  }

  Crest { below, top, above } = crest.narrowed(rung_at)
  room = rungs[rungs.size - 1].amplitude / above.amplitude - 1.0
  before = Side.new(below.amplitude, -reach, rung_at)
  after = Side.new(above.amplitude, min(reach, room), rung_at)

  // A side on which the output keeps up with the input would show any rounding by itself.
  rising = [before, after].filter(side => side.slope > top.gain() / 2.0)
  error = noise + (rising.map(side => side.dent).min() else max(before.dent, after.dent))
  if not (error <= fine * top.swing) { return none }

  // After a step of rounding, unlike a gate that opens, the output goes on as before, or there are
  // many more steps to come.
  if (above.swing - below.swing).abs() > fine * top.swing {
    blur = same_slope * max(before.slope.abs(), after.slope.abs()) + fine * top.gain()
    if not ((after.slope - before.slope).abs() > blur) { return none }
    if is_ragged(rungs, top, F64.infinity()) { return none }
  }

  Summit {
    amplitude: top.amplitude,
    gain: top.gain_with(-2.0 * error),
    sure_gain: top.gain_with(-16.0 * error),
  }
}

// A crest's gain is the highest for an octave, and isn't below the next. Fine rounding may put the
// highest anywhere on a level stretch, so the end of one counts too.
fn crest_at(rungs: [Rung], at: Size) -> Crest? {
  (top, above) = (rungs[at], rungs[min(at + 1, rungs.size - 1)])
  lower = rungs[..at].filter(rung => rung.amplitude > top.amplitude / 2.0)
  slack = if above.gain() < (1.0 - 2.0 * fine) * top.gain() { 2.0 * fine } else { 0.0 }
  if above.gain() > top.gain() or lower.any(rung => rung.gain() >= (1.0 + slack) * top.gain()) {
    return none
  }

  Crest { below: try lower.last(), top, above }
}

// Whether the gain keeps going up and down, from a quarter of a top's output up to some amplitude.
fn is_ragged(rungs: [Rung], top: Rung, highest: F64) -> Bool {
  around =
    up_to_ceiling(rungs).filter(rung => rung.swing >= top.swing / 4.0 and rung.amplitude <= highest)
  prominent_peaks(around.map(rung => rung.gain()), gain => fine * gain).size > 2
}

// The top may be a corner or a jump, so this goes by golden sections, and fits no curve to it.
fn Crest.narrowed(self, rung_at: fn(F64) -> Rung fails Doubt) -> Crest fails Doubt {
  var below = @below, top = @top, above = @above
  while above.amplitude - below.amplitude > sharpness * top.amplitude {
    is_below = top.amplitude - below.amplitude > above.amplitude - top.amplitude
    far = if is_below { below } else { above }
    inner = rung_at(top.amplitude + 0.38 * (far.amplitude - top.amplitude))
    if inner.gain() > top.gain() {
      if is_below { above = top } else { below = top }
      top = inner
    } else if is_below {
      below = inner
    } else {
      above = inner
    }
  }

  Crest { below, top, above }
}

// The output just to one side of a top. Its slope is the median, which a step or two doesn't move.
data Side { slope: F64, dent: F64 }

// `width` is a fraction of `start`, and is negative for the side below it.
fn Side.new(start: F64, width: F64, rung_at: fn(F64) -> Rung fails Doubt) -> Side fails Doubt {
  rungs =
    offsets.map(offset => rung_at(start * (1.0 + width * offset))).sorted_by(rung => rung.amplitude)
  slopes = List.filled_by(rungs.size - 1, at => {
    (rungs[at + 1].swing - rungs[at].swing) / (rungs[at + 1].amplitude - rungs[at].amplitude)
  })

  Side { slope: slopes.sorted()[slopes.size / 2], dent: deepest_dents(rungs)[rungs.size - 1] }
}

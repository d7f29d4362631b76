// Finds where the gain sags in a filter that has no small-signal gain, because of a dead zone or
// coarse rounding. Rounding makes the gain go up and down, so no single reading can be trusted.

// The swing of the output at one amplitude.
pub data Rung { amplitude: F64, swing: F64 }

pub fn Rung.gain(self) -> F64 { @swing / @amplitude }

pub fn Rung.gain_with(self, error: F64) -> F64 { (@swing + error) / @amplitude }

// Returns the rungs up to where the output has all but stopped growing. Beyond that, a gain that
// goes up and down is a sign of an overflow or a fold, and not of rounding.
pub fn up_to_ceiling(rungs: [Rung]) -> [Rung] {
  ceiling = rungs.map(rung => rung.swing).max() else return rungs
  last = rungs.find_where(rung => rung.swing >= 0.9 * ceiling) else return rungs
  rungs.first_items(last + 2)
}

// The rung whose gain stands in for the small-signal gain, and the rung from which the gain is
// short of that. Both are positions.
pub data Sag { best: Size, clipped: Size }

// Feedback can bias a small signal by many times its rounding, and what looks like a high gain
// there would make every larger signal seem clipped. So a gain is marked down by this many errors,
// or by the first of these that leaves some gain.
const cautions = [16.0, 8.0, 4.0, 2.0]

// `rungs` rise in amplitude. `is_short` compares a gain with the full gain. Returns none unless
// some rung is short of a lower one by more than rounding could make it.
pub fn find_sag(rungs: [Rung], is_short: fn(F64, F64) -> Bool) -> Sag? {
  dents = deepest_dents(rungs)

  // A rung may be on the first step of a staircase, so the next few steps count toward its error.
  start = first_step(rungs)
  errors = List.filled_by(rungs.size, position => {
    at = max(position, start)
    above = rungs[at..].find_where(rung => rung.swing > 4.0 * rungs[at].swing)
    dents[above.map(count => at + count) else rungs.size - 1]
  })

  safe = try cautions.filter_map(caution => best_rung(rungs, errors, caution)).first()
  least_gain = rungs[safe].gain_with(-errors[safe])
  var clipped = try List.filled_by(rungs.size, at => at).find_where(at => {
    at > safe and is_short(rungs[at].gain_with(max(errors[safe], dents[at - 1])), least_gain)
  })

  // Unlike a hard limit, a soft one has already sagged by the time that its gain is safe from bias.
  is_hard = is_flat_at(rungs, clipped) or is_flat_at(rungs, clipped + 1)
  best = if is_hard { safe } else { best_rung(rungs[..=safe], errors, 2.0) else safe }
  while clipped > best + 1 and is_short(rungs[clipped - 1].gain(), rungs[best].gain()) {
    clipped -= 1
  }

  Sag { best, clipped }
}

// A signal that's too small to move a rounded state gets through exactly, so the staircase only
// starts where the gain first changes. If the output grows little from there, that was a limit.
fn first_step(rungs: [Rung]) -> Size {
  at = rungs.find_where(rung => not rung.gain().is_near(rungs[0].gain(), 1e-3 * rungs[0].gain()))
    else return 0
  if rungs.any(rung => rung.swing > 16.0 * rungs[at].swing) { at } else { 0 }
}

// Returns the rung whose gain is highest when it's marked down, unless that leaves none any gain.
fn best_rung(rungs: [Rung], errors: [F64], caution: F64) -> Size? {
  gains = List.filled_by(rungs.size, at => rungs[at].gain_with(-caution * errors[at]))
  best = try gains.find_max_by(gain => gain)
  if gains[best] > 0.0 { best } else { none }
}

// Whether the output has all but stopped growing at a rung, if there is one there.
fn is_flat_at(rungs: [Rung], at: Size) -> Bool {
  rungs.get(at) is some(rung) and rung.swing < 1.02 * rungs[at - 1].swing
}

// Returns, for each rung, the furthest that it or a lower one lies under the line between its
// neighbors. A limiter only bends the other way, so that's about the error that rounding makes.
pub fn deepest_dents(rungs: [Rung]) -> List<F64> {
  var dents = List<F64>(), deepest = 0.0
  for at, rung in rungs {
    if 0 < at < rungs.size - 1 {
      (below, above) = (rungs[at - 1], rungs[at + 1])
      fraction = (rung.amplitude - below.amplitude) / (above.amplitude - below.amplitude)
      line = below.swing + fraction * (above.swing - below.swing)
      deepest = deepest.max_ignoring_nan(line - rung.swing)
    }

    dents.push(deepest)
  }

  dents
}

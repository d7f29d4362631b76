// Follows a linear filter's gain or delay across a band, in steps that can't pass over a peak.
//
// No grid is fine enough for that. A notch can be as narrow as it likes without ringing for any
// longer, so the steps have to shrink as they come to one.

import ./peaks { Bracket, Rated }
import ./plan { Plan, Settings }
import ./tone { Tone }
import ./transfer { Prediction, Transfer }

pub type Quantity = gain | delay

// A limit in a band. A minimum has a sign of -1, which turns it into a maximum.
pub data Bound { low_hz: F64, high_hz: F64, quantity: Quantity, sign: F64, most_strain: F64 }

pub fn Bound.covers(self, hz: F64) -> Bool { @low_hz <= hz <= @high_hz }

// Returns how much two strains of this size may differ and still count as level.
pub fn Bound.margin(self, strain: F64, settings: Settings) -> F64 {
  match @quantity {
    :gain => settings.allowance(strain.abs(), 1.0)
    :delay => settings.delay_allowance(strain)
  }
}

pub data Scan {
  // The least that the strain can be, in rising frequency, with the very top of each peak.
  profile: List<Rated>,
  // A frequency at which there's no telling whether a delay limit is kept, other than at a null.
  blind_hz: F64?,
  // Where the delay may be furthest past its limit, of all the places where there's no telling.
  least_sure: Prediction?,
}

pub fn scan(transfer: Transfer, limit: Bound, settings: Settings) -> Scan {
  var profile = List<Rated>(), blind_hz: F64? = none, least_sure: Prediction? = none
  var unread_from: F64? = none, has_null = false
  var hz = limit.low_hz, step = 0.0
  loop {
    found = transfer.at(hz)
    rated = limit.rate(found, settings)
    if rated is some(point) {
      profile.push(point)
    } else {
      unread_from = unread_from else hz
      if least_sure is not some(other) or limit.worst_delay(found) > limit.worst_delay(other) {
        least_sure = found
      }

      has_null = has_null or found.gain + found.gain_error <= settings.noise_floor()

      // Rough delays reach a long way from a null, and it can't excuse what they point to.
      if limit.is_likely_broken(found, settings) { blind_hz = blind_hz else hz }
    }

    is_done = hz == limit.high_hz
    if (rated is not none or is_done) and unread_from.take() is some(from) {
      if not has_null { blind_hz = blind_hz else (from + (hz - from) / 2.0) }
      has_null = false
    }

    if is_done { break }

    // A step grows slowly, because the gain is level for a moment between two notches. Steps also
    // start and end tiny, so that a peak beside an edge has a point on each side.
    // A rough delay is too uneven to be climbed, so the steps themselves have to reach its top.
    safe_step = if found.is_rough() { found.safe_step_hz / 4.0 } else { found.safe_step_hz }
    step = min(1.4 * step, (limit.high_hz - hz) / 2.0).min_ignoring_nan(safe_step)
    step = max(step, F64.epsilon() * settings.plan.sample_rate)
    hz = min(hz + step, limit.high_hz)
  }

  for at in 1..profile.size - 1 {
    bracket = Bracket { left: profile[at - 1], top: profile[at], right: profile[at + 1] }
    if bracket.top.strain >= max(bracket.left.strain, bracket.right.strain) {
      profile[at] = summit(transfer, limit, settings, bracket)
    }
  }

  Scan { profile, blind_hz, least_sure }
}

// Returns none if the gain or delay isn't known well enough to compare with the limit.
pub fn Bound.rate(self, found: Prediction, settings: Settings) -> Rated? {
  if @quantity == :gain {
    strain = @sign * found.gain - found.gain_error
    return if strain.is_finite() { Rated { hz: found.hz, strain } } else { none }
  }

  rate = settings.plan.sample_rate
  if not found.can_judge(@sign * @most_strain * rate) { return none }

  Rated { hz: found.hz, strain: (@sign * found.delay - found.delay_error) / rate }
}

fn Bound.worst_delay(self, found: Prediction) -> F64 {
  if found.may_be_null { F64.infinity() } else { @sign * found.delay + found.delay_error }
}

fn Bound.is_likely_broken(self, found: Prediction, settings: Settings) -> Bool {
  strain = (@sign * found.delay - found.likely_delay_error()) / settings.plan.sample_rate
  found.is_rough() and strain > @most_strain
}

fn summit(transfer: Transfer, limit: Bound, settings: Settings, start: Bracket) -> Rated {
  var bracket = start
  while bracket.headroom() > limit.margin(bracket.top.strain, settings) {
    (wide, _) = bracket.wider_side_first()
    hz = bracket.top.hz + 0.38 * (wide.hz - bracket.top.hz)
    if hz == bracket.top.hz or hz == wide.hz { break }
    bracket.narrow(limit.rate(transfer.at(hz), settings) else break)
  }

  bracket.top
}

// Returns the simplest tone that's level with a peak, or else the one that comes closest to that.
// For a delay limit, it passes over tones that would have no delay.
pub fn tone_at_peak(transfer: Transfer, limit: Bound, settings: Settings, peak: Rated) -> Tone? {
  level = peak.strain - limit.margin(peak.strain, settings)
  rated = tones_toward(peak.hz, limit, settings.plan).filter_map(tone => {
    found = transfer.at(tone.hz)
    has_delay = found.has_delay() and found.gain > settings.noise_floor()
    if limit.quantity == :delay and not has_delay { return none }

    (tone, min(try limit.rate(found, settings)?.strain, level))
  })

  rated.max_by(((_, strain)) => strain)?.0
}

// Returns tones in the band that are ever closer to a frequency, and have ever longer periods.
pub fn tones_toward(hz: F64, limit: Bound, plan: Plan) -> List<Tone> {
  var tones = List<Tone>(), reach = plan.sample_rate / 256.0
  while plan.tone_between(max(limit.low_hz, hz - reach), min(limit.high_hz, hz + reach))
      is some(tone) {
    if tones.last()?.hz == tone.hz { break }
    tones.push(tone)
    reach = (tone.hz - hz).abs() / 2.0
  }

  tones
}

// Compares response curves with the limits of each band.

import ./levels { to_decibels }
import ./measure { Point }
import ./plan { Band, Limit }
import ./reading { Doubt }
import ./response { Response }
import ./sweep { Curve }

// The point at which one curve breaks one of a band's limits by the most.
pub data Violation { band: Band, limit: Limit, bound: F64, amplitude: F64, hz: F64, measured: F64 }

// The first point of a curve at which a band couldn't be judged.
pub data Gap { band: Band, amplitude: F64, hz: F64, doubt: Doubt }

pub fn find_violations(curves: [Curve], bands: [Band]) -> List<Violation> {
  claim result.is_empty() == every curve in curves {
    every band in bands { is_never_broken(curve, band) }
  }

  claim every violation in result {
    is_among(violation.band, bands) and any curve in curves { shows(curve, violation) }
  }

  claim every curve in curves {
    every band in bands { is_reported(curve, band, result) }
  }

  curves.flat_map(curve => bands.flat_map(band => violations_in(curve, band)))
}

fn violations_in(curve: Curve, band: Band) -> List<Violation> {
  claim result.is_empty() == is_never_broken(curve, band)
  claim every violation in result { identical(violation.band, band) and shows(curve, violation) }
  claim is_reported(curve, band, result)

  Limit.all.filter_map(limit => worst_violation(curve, band, limit))
}

fn worst_violation(curve: Curve, band: Band, limit: Limit) -> Violation? {
  claim (result is none) == every point in curve.points { keeps(point, band, limit) }
  claim if result is some(violation) {
    identical(violation.band, band) and violation.limit == limit and shows(curve, violation)
  }

  bound = try band.bound(limit)
  var worst: Violation? = none
  for at, point in curve.points {
    invariant (worst is none) == every done in curve.points[..at] { keeps(done, band, limit) }
    invariant if worst is some(found) {
      identical(found.band, band)
        and found.limit == limit
        and identical(found.amplitude, curve.amplitude)
        and has_reading(curve, found)
        and every done in curve.points[..at] { not is_worse(done, found) }
    }

    if not band.covers(point.tone.hz) { continue }
    :settled(response) = point.response else continue
    measured = value_of(response, limit) else continue
    if is_within(limit, measured, bound) or is_too_close(response, limit, bound) { continue }
    if worst is some(other) and is_within(limit, measured, other.measured) { continue }

    // Nothing compares with a NaN, so any later point would take its place.
    if worst is some(other) and other.measured.is_nan() { break }
    worst = Violation {
      band,
      limit,
      bound,
      amplitude: curve.amplitude,
      hz: point.tone.hz,
      measured,
    }
  }

  worst
}

pub fn breaks(point: Point, band: Band, limit: Limit) -> Bool {
  claim result == not keeps(point, band, limit)

  :settled(response) = point.response else return false
  band.covers(point.tone.hz)
    and band.bound(limit) is some(bound)
    and value_of(response, limit) is some(measured)
    and not is_within(limit, measured, bound)
    and not is_too_close(response, limit, bound)
}

// Whether a reading's uncertainty reaches the bound, so that it neither keeps nor breaks it.
fn is_too_close(response: Response, limit: Limit, bound: F64) -> Bool {
  match limit {
    :min_gain_db | :max_gain_db => {
      Response { gain, gain_db, gain_uncertainty: error, .. } = response
      error > 0.0
        and not (bound < gain_db and bound < to_decibels(max(gain - error, 0.0)))
        and not (bound > gain_db and bound > to_decibels(gain + error))
    }
    :min_delay | :max_delay => {
      error = response.delay_uncertainty
      response.delay is some(delay)
        and error > 0.0
        and not (bound < delay - error or bound > delay + error)
    }
    :max_distortion => false
  }
}

// Whether noise leaves one of a point's limits undecided, so that longer trials are worth running.
pub fn is_undecided(point: Point, bands: [Band]) -> Bool {
  claim if result { point.response is :settled(_) }

  :settled(response) = point.response else return false
  bands.any(band => band.covers(point.tone.hz) and is_left_open(response, band))
}

pub fn leaves_delay_open(response: Response, hz: F64, bands: [Band]) -> Bool {
  bands.any(band => band.covers(hz) and is_delay_open(response, band))
}

fn is_left_open(response: Response, band: Band) -> Bool {
  is_open(response, band, :min_gain_db)
    or is_open(response, band, :max_gain_db)
    or is_delay_open(response, band)
}

// Noise can also leave a tone with no delay at all.
fn is_delay_open(response: Response, band: Band) -> Bool {
  is_open(response, band, :min_delay)
    or is_open(response, band, :max_delay)
    or (band.limits_delay() and response.delay is none and response.noise > 0.0)
}

fn is_open(response: Response, band: Band, limit: Limit) -> Bool {
  band.bound(limit) is some(bound) and is_too_close(response, limit, bound)
}

fn value_of(response: Response, limit: Limit) -> F64? {
  match limit {
    :min_gain_db | :max_gain_db => response.gain_db
    :min_delay | :max_delay => response.delay
    :max_distortion => response.distortion
  }
}

fn is_within(limit: Limit, value: F64, bound: F64) -> Bool {
  match limit {
    :min_gain_db | :min_delay => value >= bound
    :max_gain_db | :max_delay | :max_distortion => value <= bound
  }
}

pub fn find_gaps(curves: [Curve], bands: [Band]) -> List<Gap> {
  claim result.is_empty() == every curve in curves {
    every band in bands { is_fully_read(curve, band) }
  }

  curves.flat_map(curve => bands.filter_map(band => first_gap(curve, band)))
}

fn first_gap(curve: Curve, band: Band) -> Gap? {
  claim (result is none) == is_fully_read(curve, band)

  // With no point to look at, a band would pass by default.
  if not curve.points.any(point => band.covers(point.tone.hz)) {
    panic("a curve has a point at each edge of a band")
  }

  for point in curve.points {
    if band.covers(point.tone.hz) and doubt_about(point, band) is some(doubt) {
      return Gap { band, amplitude: curve.amplitude, hz: point.tone.hz, doubt }
    }
  }

  none
}

fn doubt_about(point: Point, band: Band) -> Doubt? {
  match point.response {
    :inconclusive(doubt) => doubt
    :settled(response) if is_left_open(response, band) => :too_close
    :settled(response) if band.limits_delay() and response.delay is none => :no_delay
    :settled(response) if hides_distortion(response, band) => :too_faint
    :settled(_) => none
  }
}

// What's too faint to count may be rounding or a ring, so it can't fail a filter. But it may not
// be.
fn hides_distortion(response: Response, band: Band) -> Bool {
  band.max_distortion is some(most)
    and response.distortion <= most
    and not (response.raw_distortion <= most)
}

// The claims' terms. They're written from the fields, and share no helper with the code.

// A band reaches one part in a million million past each edge.
spec fn is_inside(point: Point, band: Band) -> Bool {
  band.low_hz * (1.0 - 1e-12) <= point.tone.hz <= band.high_hz * (1.0 + 1e-12)
}

// The point doesn't break this limit, which it can only do if it's in the band and has settled, and
// by more than its uncertainty.
pub spec fn keeps(point: Point, band: Band, limit: Limit) -> Bool {
  :settled(response) = point.response else return true
  not is_inside(point, band) or is_in_doubt(response, band, limit) or match limit {
    :min_gain_db => is_ordered(band.min_gain_db, response.gain_db)
    :max_gain_db => is_ordered(response.gain_db, band.max_gain_db)
    :min_delay => is_ordered(band.min_delay, response.delay)
    :max_delay => is_ordered(response.delay, band.max_delay)
    :max_distortion => is_ordered(response.distortion, band.max_distortion)
  }
}

// The reading has an uncertainty, and the limit isn't beyond it on either side.
spec fn is_in_doubt(response: Response, band: Band, limit: Limit) -> Bool {
  match limit {
    :min_gain_db => band.min_gain_db is some(bound) and gain_may_be(bound, response)
    :max_gain_db => band.max_gain_db is some(bound) and gain_may_be(bound, response)
    :min_delay => band.min_delay is some(bound) and delay_may_be(bound, response)
    :max_delay => band.max_delay is some(bound) and delay_may_be(bound, response)
    :max_distortion => false
  }
}

spec fn gain_may_be(db: F64, response: Response) -> Bool {
  least_db = 20.0 * max(response.gain - response.gain_uncertainty, 0.0).log10()
  most_db = 20.0 * (response.gain + response.gain_uncertainty).log10()
  is_below = db < least_db and db < response.gain_db
  is_above = db > most_db and db > response.gain_db
  response.gain_uncertainty > 0.0 and not is_below and not is_above
}

spec fn delay_may_be(seconds: F64, response: Response) -> Bool {
  delay = response.delay else return false
  is_below = seconds < delay - response.delay_uncertainty
  is_above = seconds > delay + response.delay_uncertainty
  response.delay_uncertainty > 0.0 and not is_below and not is_above
}

spec fn is_ordered(lower: F64?, upper: F64?) -> Bool {
  if lower is some(low) and upper is some(high) { low <= high } else { true }
}

pub spec fn is_never_broken(curve: Curve, band: Band) -> Bool {
  every limit: Limit {
    every point in curve.points { keeps(point, band, limit) }
  }
}

// The band has points, they all settled, and each has a delay if the band limits it. None keeps a
// distortion limit only because of the noise floor, or has a limit within its uncertainty.
pub spec fn is_fully_read(curve: Curve, band: Band) -> Bool {
  (any point in curve.points { is_inside(point, band) }) and every point in curve.points {
    if is_inside(point, band) {
      point.response is :settled(response)
        and (response.delay is not none or (band.min_delay is none and band.max_delay is none))
        and (is_ordered(response.raw_distortion, band.max_distortion)
          or not is_ordered(response.distortion, band.max_distortion))
        and every limit: Limit { not is_in_doubt(response, band, limit) }
    }
  }
}

// No point in the band would break a limit if its reading were off by all of its uncertainty.
pub spec fn is_safe_from_noise(curve: Curve, band: Band) -> Bool {
  every point in curve.points {
    if is_inside(point, band) and point.response is :settled(response) {
      (not (response.gain_uncertainty > 0.0)
          or (is_ordered(
            20.0 * (response.gain + response.gain_uncertainty).log10(),
            band.max_gain_db,
          )
            and is_ordered(
              band.min_gain_db,
              20.0 * max(response.gain - response.gain_uncertainty, 0.0).log10(),
            )))
        and if response.delay is some(delay) and response.delay_uncertainty > 0.0 {
          is_ordered(delay + response.delay_uncertainty, band.max_delay)
            and is_ordered(band.min_delay, delay - response.delay_uncertainty)
        }
    }
  }
}

pub proof fn noise_never_passes(curve: Curve, bands: [Band]) {
  require is_clear(curve, bands)
  claim every band in bands { is_safe_from_noise(curve, band) }
}

pub spec fn is_clear(curve: Curve, bands: [Band]) -> Bool {
  every band in bands { is_fully_read(curve, band) and is_never_broken(curve, band) }
}

// The violation is a settled reading on the curve, inside its band and outside its limit by more
// than its uncertainty. No other such reading there is further outside.
pub spec fn shows(curve: Curve, violation: Violation) -> Bool {
  identical(curve.amplitude, violation.amplitude)
    and has_reading(curve, violation)
    and every point in curve.points { not is_worse(point, violation) }
}

spec fn is_worse(point: Point, violation: Violation) -> Bool {
  :settled(response) = point.response else return false
  measured = violation.measured
  is_inside(point, violation.band)
    and not is_in_doubt(response, violation.band, violation.limit)
    and match violation.limit {
      :min_gain_db => response.gain_db < measured
      :max_gain_db => response.gain_db > measured
      :min_delay => response.delay is some(delay) and delay < measured
      :max_delay => response.delay is some(delay) and delay > measured
      :max_distortion => response.distortion > measured
    }
}

spec fn has_reading(curve: Curve, violation: Violation) -> Bool {
  any point in curve.points {
    is_inside(point, violation.band)
      and identical(point.tone.hz, violation.hz)
      and point.response is :settled(response)
      and is_breach(response, violation)
  }
}

spec fn is_breach(response: Response, violation: Violation) -> Bool {
  Violation { band, bound, measured, .. } = violation
  (limit, reading, is_kept) = match violation.limit {
    :min_gain_db => (band.min_gain_db, some(response.gain_db), measured >= bound)
    :max_gain_db => (band.max_gain_db, some(response.gain_db), measured <= bound)
    :min_delay => (band.min_delay, response.delay, measured >= bound)
    :max_delay => (band.max_delay, response.delay, measured <= bound)
    :max_distortion => (band.max_distortion, some(response.distortion), measured <= bound)
  }

  identical(limit, some(bound))
    and identical(reading, some(measured))
    and not is_kept
    and not is_in_doubt(response, band, violation.limit)
}

pub spec fn is_among(band: Band, bands: [Band]) -> Bool {
  any other in bands { identical(other, band) }
}

// Each of the band's limits is either kept all along the curve, or has a violation.
pub spec fn is_reported(curve: Curve, band: Band, violations: [Violation]) -> Bool {
  every limit: Limit {
    (every point in curve.points { keeps(point, band, limit) }) or any violation in violations {
      identical(violation.band, band)
        and violation.limit == limit
        and identical(violation.amplitude, curve.amplitude)
    }
  }
}

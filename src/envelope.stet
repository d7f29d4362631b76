// Compares response curves with the limits of each band.

import ./measure { Point }
import ./plan { Band, Limit }
import ./reading { Doubt }
import ./response { Response }
import ./sweep { Curve }

// The point at which one curve breaks one of a band's limits by the most.
pub data Violation { band: Band, limit: Limit, bound: F64, amplitude: F64, hz: F64, measured: F64 }

// The first point of a curve at which a band couldn't be judged.
pub data Gap { band: Band, amplitude: F64, hz: F64, doubt: Doubt }

pub fn find_violations(curves: [Curve], bands: [Band]) -> List<Violation> {
  claim result.is_empty() == every curve in curves {
    every band in bands { is_never_broken(curve, band) }
  }

  claim every violation in result {
    is_among(violation.band, bands) and any curve in curves { shows(curve, violation) }
  }

  claim every curve in curves {
    every band in bands { is_reported(curve, band, result) }
  }

  curves.flat_map(curve => bands.flat_map(band => violations_in(curve, band)))
}

fn violations_in(curve: Curve, band: Band) -> List<Violation> {
  claim result.is_empty() == is_never_broken(curve, band)
  claim every violation in result { identical(violation.band, band) and shows(curve, violation) }
  claim is_reported(curve, band, result)

  Limit.all.filter_map(limit => worst_violation(curve, band, limit))
}

fn worst_violation(curve: Curve, band: Band, limit: Limit) -> Violation? {
  claim (result is none) == every point in curve.points { keeps(point, band, limit) }
  claim if result is some(violation) {
    identical(violation.band, band) and violation.limit == limit and shows(curve, violation)
  }

  bound = try band.bound(limit)
  var worst: Violation? = none
  for at, point in curve.points {
    invariant (worst is none) == every done in curve.points[..at] { keeps(done, band, limit) }
    invariant if worst is some(found) {
      identical(found.band, band)
        and found.limit == limit
        and identical(found.amplitude, curve.amplitude)
        and has_reading(curve, found)
        and every done in curve.points[..at] { not is_worse(done, found) }
    }

    if not band.covers(point.tone.hz) { continue }
    :settled(response) = point.response else continue
    measured = value_of(response, limit) else continue
    if is_within(limit, measured, bound) { continue }
    if worst is some(other) and is_within(limit, measured, other.measured) { continue }

    // Nothing compares with a NaN, so any later point would take its place.
    if worst is some(other) and other.measured.is_nan() { break }
    worst = Violation {
      band,
      limit,
      bound,
      amplitude: curve.amplitude,
      hz: point.tone.hz,
      measured,
    }
  }

  worst
}

pub fn breaks(point: Point, band: Band, limit: Limit) -> Bool {
  claim result == not keeps(point, band, limit)

  :settled(response) = point.response else return false
  band.covers(point.tone.hz)
    and band.bound(limit) is some(bound)
    and value_of(response, limit) is some(measured)
    and not is_within(limit, measured, bound)
}

fn value_of(response: Response, limit: Limit) -> F64? {
  match limit {
    :min_gain_db | :max_gain_db => response.gain_db
    :min_delay | :max_delay => response.delay
    :max_distortion => response.distortion
  }
}

fn is_within(limit: Limit, value: F64, bound: F64) -> Bool {
  match limit {
    :min_gain_db | :min_delay => value >= bound
    :max_gain_db | :max_delay | :max_distortion => value <= bound
  }
}

pub fn find_gaps(curves: [Curve], bands: [Band]) -> List<Gap> {
  claim result.is_empty() == every curve in curves {
    every band in bands { is_fully_read(curve, band) }
  }

  curves.flat_map(curve => bands.filter_map(band => first_gap(curve, band)))
}

fn first_gap(curve: Curve, band: Band) -> Gap? {
  claim (result is none) == is_fully_read(curve, band)

  // With no point to look at, a band would pass by default.
  if not curve.points.any(point => band.covers(point.tone.hz)) {
    panic("a curve has a point at each edge of a band")
  }

  for point in curve.points {
    if band.covers(point.tone.hz) and doubt_about(point, band) is some(doubt) {
      return Gap { band, amplitude: curve.amplitude, hz: point.tone.hz, doubt }
    }
  }

  none
}

fn doubt_about(point: Point, band: Band) -> Doubt? {
  match point.response {
    :inconclusive(doubt) => doubt
    :settled(response) if band.limits_delay() and response.delay is none => :no_delay
    :settled(response) if hides_distortion(response, band) => :too_faint
    :settled(_) => none
  }
}

// What's too faint to count may be rounding or a ring, so it can't fail a filter. But it may not
// be.
fn hides_distortion(response: Response, band: Band) -> Bool {
  band.max_distortion is some(most)
    and response.distortion <= most
    and not (response.raw_distortion <= most)
}

// The claims' terms. They're written from the fields, and share no helper with the code.

// A band reaches one part in a million million past each edge.
spec fn is_inside(point: Point, band: Band) -> Bool {
  band.low_hz * (1.0 - 1e-12) <= point.tone.hz <= band.high_hz * (1.0 + 1e-12)
}

// The point doesn't break this limit, which it can only do if it's in the band and has settled.
pub spec fn keeps(point: Point, band: Band, limit: Limit) -> Bool {
  :settled(response) = point.response else return true
  not is_inside(point, band) or match limit {
    :min_gain_db => is_ordered(band.min_gain_db, response.gain_db)
    :max_gain_db => is_ordered(response.gain_db, band.max_gain_db)
    :min_delay => is_ordered(band.min_delay, response.delay)
    :max_delay => is_ordered(response.delay, band.max_delay)
    :max_distortion => is_ordered(response.distortion, band.max_distortion)
  }
}

spec fn is_ordered(lower: F64?, upper: F64?) -> Bool {
  if lower is some(low) and upper is some(high) { low <= high } else { true }
}

pub spec fn is_never_broken(curve: Curve, band: Band) -> Bool {
  every limit: Limit {
    every point in curve.points { keeps(point, band, limit) }
  }
}

// The band has points, they all settled, and each has a delay if the band limits it. None keeps a
// distortion limit only because of the noise floor.
pub spec fn is_fully_read(curve: Curve, band: Band) -> Bool {
  (any point in curve.points { is_inside(point, band) }) and every point in curve.points {
    if is_inside(point, band) {
      point.response is :settled(response)
        and (response.delay is not none or (band.min_delay is none and band.max_delay is none))
        and (is_ordered(response.raw_distortion, band.max_distortion)
          or not is_ordered(response.distortion, band.max_distortion))
    }
  }
}

pub spec fn is_clear(curve: Curve, bands: [Band]) -> Bool {
  every band in bands { is_fully_read(curve, band) and is_never_broken(curve, band) }
}

// The violation is a settled reading on the curve, inside its band and outside its limit. No
// other reading there is further outside.
pub spec fn shows(curve: Curve, violation: Violation) -> Bool {
  identical(curve.amplitude, violation.amplitude)
    and has_reading(curve, violation)
    and every point in curve.points { not is_worse(point, violation) }
}

spec fn is_worse(point: Point, violation: Violation) -> Bool {
  :settled(response) = point.response else return false
  measured = violation.measured
  is_inside(point, violation.band) and match violation.limit {
    :min_gain_db => response.gain_db < measured
    :max_gain_db => response.gain_db > measured
    :min_delay => response.delay is some(delay) and delay < measured
    :max_delay => response.delay is some(delay) and delay > measured
    :max_distortion => response.distortion > measured
  }
}

spec fn has_reading(curve: Curve, violation: Violation) -> Bool {
  any point in curve.points {
    is_inside(point, violation.band)
      and identical(point.tone.hz, violation.hz)
      and point.response is :settled(response)
      and is_breach(response, violation)
  }
}

spec fn is_breach(response: Response, violation: Violation) -> Bool {
  Violation { band, bound, measured, .. } = violation
  (limit, reading, is_kept) = match violation.limit {
    :min_gain_db => (band.min_gain_db, some(response.gain_db), measured >= bound)
    :max_gain_db => (band.max_gain_db, some(response.gain_db), measured <= bound)
    :min_delay => (band.min_delay, response.delay, measured >= bound)
    :max_delay => (band.max_delay, response.delay, measured <= bound)
    :max_distortion => (band.max_distortion, some(response.distortion), measured <= bound)
  }

  identical(limit, some(bound)) and identical(reading, some(measured)) and not is_kept
}

pub spec fn is_among(band: Band, bands: [Band]) -> Bool {
  any other in bands { identical(other, band) }
}

// Each of the band's limits is either kept all along the curve, or has a violation.
pub spec fn is_reported(curve: Curve, band: Band, violations: [Violation]) -> Bool {
  every limit: Limit {
    (every point in curve.points { keeps(point, band, limit) }) or any violation in violations {
      identical(violation.band, band)
        and violation.limit == limit
        and identical(violation.amplitude, curve.amplitude)
    }
  }
}

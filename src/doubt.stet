// Leaves a gap in a band whose limit may be broken where no tone can show it.

import ./envelope { breaks, keeps }
import ./measure { Point }
import ./plan { Band, Limit }
import ./reading { Doubt }
import ./response { Response }

// Takes the reading from the point in a range that's nearest to `hz`, or for a doubt about the
// delay, only its delay. That passes over a point whose reading breaks a limit.
pub fn cast_doubt(
  edit points: [Point],
  doubt: Doubt,
  hz: F64,
  range_hz: (F64, F64),
  bands: [Band],
) {
  // A doubt never hides a fault.
  claim every at in 0..points.size { has_same_faults((old points)[at], points[at], bands) }

  var nearest: Size? = none
  for at, point in points {
    if not (range_hz.0 <= point.tone.hz <= range_hz.1) { continue }
    if nearest is some(best) and (points[best].tone.hz - hz).abs() <= (point.tone.hz - hz).abs() {
      continue
    }

    if break_alike(point, doubted(point, doubt), bands) { nearest = at }
  }

  if nearest is some(at) { points[at] = doubted(points[at], doubt) }
}

fn doubted(point: Point, doubt: Doubt) -> Point {
  :settled(response) = point.response else return point
  match doubt {
    :no_delay => Point { ..point, response: :settled(Response { ..response, delay: none }) }
    else => Point { ..point, response: :inconclusive(doubt) }
  }
}

fn break_alike(one: Point, other: Point, bands: [Band]) -> Bool {
  claim result == has_same_faults(one, other, bands)

  bands.all(band => Limit.all.all(limit => breaks(one, band, limit) == breaks(other, band, limit)))
}

spec fn has_same_faults(one: Point, other: Point, bands: [Band]) -> Bool {
  every band in bands {
    every limit: Limit { keeps(one, band, limit) == keeps(other, band, limit) }
  }
}

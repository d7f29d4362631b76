import ./measure { Point }
import ./response { Response }
import ./specimens { tone_at }
import ./survey { Impulse }

fn clean_curve(amplitude: F64) -> Curve {
  response = Response.to_constant(1.0, 1e-6)
  Curve {
    amplitude,
    points: [0.0, 100.0].map(hz => Point { tone: tone_at(hz), response: :settled(response) }),
    peaks: [],
    impulse: :settled(Impulse { samples: [1.0], peak_delay: 0.0 }),
  }
}

fn count_reported(quiet: Curve) -> Size {
  curves_to_report([quiet, clean_curve(1.0)], :holds, [Band { low_hz: 0.0, high_hz: 0.0 }]).size
}

test "a quiet curve is only left out if it has nothing of its own to say" {
  expect count_reported(clean_curve(0.1)) == 1
  expect count_reported(Curve { ..clean_curve(0.1), impulse: :inconclusive(:unsettled) }) == 2

  var broken_between_bands = clean_curve(0.1)
  broken_between_bands.points[1].response = :inconclusive(:not_finite)
  expect count_reported(broken_between_bands) == 2
}

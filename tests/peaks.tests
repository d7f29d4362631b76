import prober { Band, Plan, Report, probe }
import ../src/specimens { Biquad, small_plan, smooth }

fn biquad_in(biquad: Biquad, band: Band) -> Report {
  probe(biquad, Biquad.step, Plan { ..small_plan(), bands: [band], amplitudes: [1.0] })
}

fn wide_band() -> Band { Band { low_hz: 10.0, high_hz: 490.0 } }

// The textbook response at every hundredth of a hertz in a band.
fn exact_gains_db(biquad: Biquad, band: Band) -> List<F64> {
  count = ((band.high_hz - band.low_hz) * 100.0).to_int() else panic("too wide")
  List.filled_by(count + 1, at => 20.0 * biquad.exact(band.low_hz + F64(at) / 100.0).gain.log10())
}

fn highest_db(biquad: Biquad, band: Band) -> F64 {
  exact_gains_db(biquad, band).max() else panic("empty band")
}

test "the top of a resonance is found" {
  hz = each(23.4, 137.77, 250.3, 470.0)
  biquad = Biquad.new(0.99, hz, 0.0, 0.0)
  [peak] = biquad_in(biquad, wide_band()).curves[0].peaks else panic("not one peak")
  expect peak.tone.hz.is_near(hz, 0.2)
  expect peak.response is :settled(top)
    and top.gain_db.is_near(highest_db(biquad, wide_band()), 0.01)
}

test "a peak between an edge and the next point is found" {
  biquad = Biquad.new(0.99, 101.0, 0.0, 0.0)
  band = Band { low_hz: 100.0, high_hz: 400.0, max_gain_db: 0.0 }
  [violation] = biquad_in(biquad, band).violations else panic("not one violation")
  expect violation.measured.is_near(highest_db(biquad, band), 0.01)
}

test "the bottom of a dip is found where there's a minimum gain" {
  biquad = Biquad.new(0.0, 0.0, 0.99, 137.77)
  band = Band { ..wide_band(), min_gain_db: -30.0 }
  [violation] = biquad_in(biquad, band).violations else panic("not one violation")
  expect exact_gains_db(biquad, band).min() is some(lowest)
    and violation.measured.is_near(lowest, 0.01)
}

test "a gain that only falls has no peak" {
  expect probe(0.0, smooth(_, _, 0.1), small_plan()).curves.all(curve => curve.peaks.is_empty())
}

test "the points are still in order, each over whole cycles" {
  points = biquad_in(Biquad.new(0.99, 137.77, 0.0, 0.0), wide_band()).curves[0].points
  for at in 1..points.size { expect points[at - 1].tone.hz < points[at].tone.hz }
  for point in points {
    expect (point.tone.hz * F64(point.tone.window) / 1000.0).is_near(F64(point.tone.cycles), 1e-9)
  }
}

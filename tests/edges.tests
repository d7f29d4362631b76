// Edges that miss a tone, or half the sample rate, only because the rate was rounded.

import prober { Band, Flaw, Plan, PlanError, Report, probe }
import ../src/specimens { smooth }

fn smoother_in(bands: [Band]) -> Report {
  probe(0.0, smooth(_, _, 0.1), Plan { sample_rate: 1.0 / 0.00002, bands })
}

fn spot(min_gain_db: F64) -> Band { Band { low_hz: 50.0, high_hz: 50.0, min_gain_db } }
fn up_to(high_hz: F64) -> Band { Band { low_hz: 10_000.0, high_hz, max_gain_db: -20.0 } }

test "a controller that's given by its period passes bands at 50 Hz and up to half its rate" {
  expect smoother_in([spot(-0.1), up_to(25_000.0)]).verdict == :passed
}

test "the tone at such an edge is judged as part of the band" {
  report = smoother_in([spot(-0.01)])
  expect report.verdict == :failed
  expect report.violations is [violation]
    and violation.band == spot(-0.01)
    and violation.measured == -0.0154
}

test "a band that really goes past half the rate is refused" {
  expect smoother_in([up_to(25_001.0)]) fails PlanError { flaw: :edges, band: 0, recording: none }
}

// A tone with a short period, at a rate that's given by its own period.
data Spot { micros: Int where 1 <= it <= 5000, period: Int where 2 <= it <= 20 }

// How far an edge is from the tone, in tenths of a part in a million million.
type Near = Int where -9 <= it <= 9
type Far = Int where 11 <= it <= 1000

fn Spot.rate(self) -> F64 { 1.0 / (F64(@micros) * 1e-6) }
fn Spot.hz(self, miss: Int = 0) -> F64 { @rate() / F64(@period) * (1.0 + F64(miss) * 1e-13) }

fn Spot.probed(self, low_hz: F64, high_hz: F64) -> Report {
  // The smoother breaks each of these, and by the most at one edge or the other.
  bands = [
    Band { low_hz, high_hz, min_gain_db: 1.0, min_delay: 99.0 },
    Band { low_hz, high_hz, max_gain_db: -99.0 },
  ]

  plan = Plan { sample_rate: @rate(), bands, amplitudes: [1.0], max_samples: 4096 }
  probe(0.0, smooth(_, _, 0.5), plan)
}

fn is_judged_at(report: Report, limit: Str, hz: F64) -> Bool {
  point = report.curves[0].nearest(hz)
  gain_db = point.response.value()?.gain_db
  point.tone.hz.is_near(hz, 1e-15 * hz)
    and report.violations.any(found => found.limit.name == limit and found.measured == gain_db)
}

test "an edge that's a hair from a tone is on it" (spot: Spot, low: Near, high: Near) {
  alone = spot.probed(spot.hz(low), spot.hz(high))
  expect alone.violations.size == 3 and alone.gaps.is_empty() and alone.clipping.size == 2
  expect is_judged_at(alone, "min_gain_db", spot.hz())
  expect is_judged_at(spot.probed(spot.hz() / 2.0, spot.hz(high)), "min_gain_db", spot.hz())
  expect is_judged_at(spot.probed(spot.hz(low), spot.rate() / 2.0), "max_gain_db", spot.hz())
}

test "an edge that's any further isn't" (spot: Spot, miss: Far) {
  above: Flaw = if spot.period == 2 { :edges } else { :edge_out_of_reach }
  expect spot.probed(spot.hz(miss), spot.hz(miss)) fails PlanError {
    flaw: above,
    band: 0,
    recording: none,
  }

  expect spot.probed(spot.hz(-miss), spot.hz(-miss)) fails PlanError {
    flaw: :edge_out_of_reach,
    band: 0,
    recording: none,
  }

  expect spot.probed(spot.hz(), spot.hz(-miss)) fails PlanError {
    flaw: :edges,
    band: 0,
    recording: none,
  }

  expect spot.probed(spot.hz(1 - miss), spot.hz(-miss - 1)) fails PlanError {
    flaw: :edges,
    band: 0,
    recording: none,
  }
}

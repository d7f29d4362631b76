// Edges that miss a tone, or half the sample rate, only because the rate was rounded.

import prober { Band, Plan, PlanError, Report, probe }
import ../src/specimens { smooth }

fn smoother_in(bands: [Band]) -> Report {
  probe(0.0, smooth(_, _, 0.1), Plan { sample_rate: 1.0 / 0.00002, bands })
}

fn spot(min_gain_db: F64) -> Band { Band { low_hz: 50.0, high_hz: 50.0, min_gain_db } }
fn up_to(high_hz: F64) -> Band { Band { low_hz: 10_000.0, high_hz, max_gain_db: -20.0 } }

test "a controller that's given by its period passes bands at 50 Hz and up to half its rate" {
  expect smoother_in([spot(-0.1), up_to(25_000.0)]).verdict == :passed
}

test "the tone at such an edge is judged as part of the band" {
  report = smoother_in([spot(-0.01)])
  expect report.verdict == :failed
  expect report.violations is [violation]
    and violation.band == spot(-0.01)
    and violation.measured == -0.0154
}

test "a band that really goes past half the rate is refused" {
  expect smoother_in([up_to(25_001.0)]) fails PlanError { flaw: :edges, band: 0 }
}

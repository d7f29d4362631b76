// Output that isn't finite fails a filter, whichever trial brings it out.

import prober { Band, Plan, probe }
import ../src/specimens { rate, shape }

fn plan_up_to(max_amplitude: F64?) -> Plan {
  Plan { sample_rate: rate, bands: [Band { low_hz: 10.0, high_hz: 100.0 }], max_amplitude }
}

fn break_when_loud(x: F64) -> F64 {
  if x > 2.0 { F64.nan() } else { x }
}

test "a NaN that only the search for clipping reaches fails the filter" {
  report = probe<fn(F64) -> F64>(break_when_loud, shape, plan_up_to(4.0))
  expect report.verdict == :failed
}

test "a NaN that's out of reach doesn't" {
  report = probe<fn(F64) -> F64>(break_when_loud, shape, plan_up_to(2.0))
  expect report.verdict == :passed and report.clipping[0].headroom == :clean_up_to(2.0)
}

fn break_on_first_sample(edit count: Int, x: F64, low: F64, high: F64) -> F64 {
  count += 1
  if count == 1 and low < x < high { F64.infinity() } else { x }
}

test "an infinity that only an extra, quieter trial reaches fails the filter" {
  // These gauge the rounding, look for a late change and look for the small-signal gain.
  (low, high) = each((0.7, 0.71), (0.33, 0.34), (1e-15, 1e-13))
  report = probe(0, break_on_first_sample(_, _, low, high), plan_up_to(none))
  expect report.verdict == :failed
}

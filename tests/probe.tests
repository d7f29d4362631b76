// The package as its users see it.

import prober { Band, Plan, PlanError, probe }
import ../src/specimens { small_plan, smooth }

test "a smoother's curve runs from 0 Hz to half the sample rate" {
  report = probe(0.0, smooth(_, _, 0.1), small_plan())
  for curve in report.curves {
    expect curve.nearest(0.0).response is :settled(slow)
      and slow.gain_db == 0.0
      and slow.delay == 0.009
    expect curve.nearest(500.0).response is :settled(fast) and fast.gain.is_near(0.1 / 1.9, 1e-9)
  }
}

test "a bad plan is refused" {
  plan = Plan { sample_rate: 100.0, bands: [Band { low_hz: 0.0, high_hz: 60.0 }] }
  expect probe(0.0, smooth(_, _, 0.1), plan) fails PlanError {
    flaw: :edges,
    band: 0,
    recording: none,
  }
}

// The longest trial fills its count, so it panics if any trial carries on from another.
fn count_and_limit(edit count: Int, x: F64, most: Int) -> F64 {
  count += 1
  if count > most { panic("a trial didn't start afresh") }
  x.clamp(-0.5, 0.5)
}

test "every kind of trial starts from the initial state, and ends within max_samples" {
  report = probe(0, count_and_limit(_, _, small_plan().max_samples), small_plan())
  expect report.curves.size == 3 and report.clipping[0].headroom is :clips(_)
}

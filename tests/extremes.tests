// Whatever numbers a plan or a filter comes up with, there's a report or a refusal, and no panic.

import prober { Band, Plan, probe }
import ../src/specimens { smooth }

fn tiny_plan() -> Plan {
  Plan {
    sample_rate: 1.0,
    bands: [Band { low_hz: 0.0, high_hz: 0.5, min_gain_db: -1.0, max_delay: 1.0 }],
    amplitudes: [1.0],
    points_per_octave: 1,
    max_samples: 4096,
  }
}

fn smooth_and_limit(edit level: F64, x: F64, weight: F64) -> F64 {
  smooth(edit level, x, weight).clamp(-0.5, 0.5)
}

fn ends_well(plan: Plan) -> Bool {
  report = probe(0.0, smooth_and_limit(_, _, 0.5), plan) catch _ { return true }
  "{report}".starts_with(report.verdict.name) and report.curves.all(curve => curve.points.size > 0)
}

test "extreme settings" {
  x = each(5e-324, 1e-320, 1e-300, 1e-9, 0.999999, 1e9, 1e300, F64.max_value())
  expect ends_well(Plan {
    ..tiny_plan(),
    sample_rate: x,
    bands: [Band { low_hz: 0.0, high_hz: x / 2.0 }],
  })

  expect ends_well(Plan { ..tiny_plan(), amplitudes: [x, 1.0] })
  expect ends_well(Plan { ..tiny_plan(), max_amplitude: x })
  expect ends_well(Plan { ..tiny_plan(), tolerance: x })
  expect ends_well(Plan { ..tiny_plan(), noise_floor_db: -x })
  expect ends_well(Plan { ..tiny_plan(), bands: [Band { low_hz: 0.0, high_hz: x }] })
}

fn amplify_and_smooth(edit level: F64, x: F64, gain: F64) -> F64 {
  smooth(edit level, gain * x, 0.5)
}

test "a linear filter's delay is checked at any gain and any sample rate" {
  (gain, sample_rate) = each((1e307, 1.0), (1e280, 1.0), (1.0, 1e-303), (1.0, 1e300))
  bands = [Band { low_hz: 0.0, high_hz: sample_rate / 2.0, max_delay: 0.9 / sample_rate }]
  report = probe(0.0, amplify_and_smooth(_, _, gain), Plan { ..tiny_plan(), sample_rate, bands })
  expect report.violations is [violation] and violation.hz == 0.0
}

// Repeats a list of outputs, whatever its input is.
fn replay(edit at: Int, _input: F64, outputs: [F64]) -> F64 {
  at += 1
  outputs[at % outputs.size]
}

test "a filter that ignores its input never passes" (first: F64, rest: List<F64>) {
  report = probe(0, replay(_, _, [first].list() + rest), tiny_plan())
  expect report.verdict != :passed and "{report}".starts_with(report.verdict.name)
}

test "any smoother gets a report" (level: F64, weight: F64) {
  report = probe(level, smooth(_, _, weight), tiny_plan())
  expect "{report}".starts_with(report.verdict.name)
}

// Filters that only a tone changes, and only long after it has begun.

import prober { Band, Plan, probe }
import ../src/specimens { smooth }

// Blocks a constant, and halves its gain once it has had too much power, as a loudspeaker's
// protection does. Neither an impulse nor a step has enough.
data Protector { most_heat: F64, offset: F64 = 0.0, heat: F64 = 0.0 }

fn Protector.step(edit self, x: F64) -> F64 {
  y = x - smooth(edit @offset, x, 0.002)
  @heat += y * y
  if @heat > @most_heat { 0.5 * y } else { y }
}

test "a gain that drops after two seconds isn't taken for settled" {
  set_time_limit(120s)
  bands = [Band { low_hz: 500.0, high_hz: 2000.0, min_gain_db: -1.0 }]
  plan = Plan { sample_rate: 48_000.0, bands, amplitudes: [0.01, 1.0], points_per_octave: 2 }
  report = probe(Protector { most_heat: 48_000.0 }, Protector.step, plan)
  expect report.violations is [violation]
    and violation.amplitude == 1.0
    and violation.measured.is_near(-6.03, 0.01)
  expect report.scaling is :broken(_)
}

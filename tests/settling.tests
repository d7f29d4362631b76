// Filters that only a tone changes, and only long after it has begun.

import prober { Band, Plan, probe }
import ../src/specimens { Biquad, small_plan, smooth }

// Blocks a constant, and halves its gain once it has had too much power, as a loudspeaker's
// protection does. Neither an impulse nor a step has enough.
data Protector { most_heat: F64, offset: F64 = 0.0, heat: F64 = 0.0 }

fn Protector.step(edit self, x: F64) -> F64 {
  y = x - smooth(edit @offset, x, 0.002)
  @heat += y * y
  if @heat > @most_heat { 0.5 * y } else { y }
}

test "a gain that drops after two seconds isn't taken for settled" {
  set_time_limit(120s)
  bands = [Band { low_hz: 500.0, high_hz: 2000.0, min_gain_db: -1.0 }]
  plan = Plan { sample_rate: 48_000.0, bands, amplitudes: [0.01, 1.0], points_per_octave: 2 }
  report = probe(Protector { most_heat: 48_000.0 }, Protector.step, plan)
  expect report.violations is [violation]
    and violation.amplitude == 1.0
    and violation.measured.is_near(-6.03, 0.01)
  expect report.scaling is :broken(_)
}

// The same behind a resonance, so that the power depends on the frequency. The gain either drops
// at once or sinks little by little.
data Tuned { biquad: Biquad, most_heat: F64, is_gradual: Bool, heat: F64 = 0.0 }

fn Tuned.step(edit self, x: F64) -> F64 {
  y = @biquad.step(x)
  @heat += y * y
  y * @share_at(@heat)
}

fn Tuned.share_at(self, heat: F64) -> F64 {
  if @is_gradual { return 1.0 / (1.0 + 0.005 * heat / @most_heat) }
  if heat > @most_heat { 0.5 } else { 1.0 }
}

type Hz = Int where 20 <= it <= 480
type Percent = Int where 1 <= it <= 90

fn expect_final_gains(center_hz: Hz, onset: Percent, is_gradual: Bool) {
  plan = Plan { ..small_plan(), amplitudes: [1.0], points_per_octave: 1, max_samples: 16_000 }

  // It blocks both of the band's edges, and overheats `onset` of the way through a trial at its
  // center.
  biquad = Biquad { ..Biquad.new(0.9, F64(center_hz), 0.0, 0.0), b1: 0.0, b2: -1.0 }
  power = biquad.exact(F64(center_hz)).gain.powi(2) / 2.0
  most_heat = power * F64(plan.max_samples * onset) / 100.0
  filter = Tuned { biquad, most_heat, is_gradual }
  for point in probe(filter, Tuned.step, plan).curves[0].points {
    gain = point.response.value()?.gain else continue
    cold = biquad.exact(point.tone.hz).gain

    // The last window may end early, by up to an eighth of the trial.
    lasts = [0.85, 1.01].map(part => {
      heat = part * F64(plan.max_samples) * cold * cold / 2.0
      cold * filter.share_at(heat)
    })

    expect lasts.any(last => gain.is_near(last, 0.003 * last + 1e-6))
  }
}

test "every gain that's reported is the one that a trial of the full length ends with" (
  center_hz: Hz,
  onset: Percent,
  is_gradual: Bool,
) {
  set_time_limit(120s)
  expect_final_gains(center_hz, onset, is_gradual)
}

test "a change just before the strongest tone would be measured doesn't hide those of weaker ones" {
  expect_final_gains(22, 7, false)
}

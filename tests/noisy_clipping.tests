// Clipping, in filters whose output carries noise.

import prober { Band, Headroom, Plan }
import ../src/specimens { Hiss, Hissing, noisy_plan, probe_hissing, rate, smooth }

fn limit(edit rail: F64, x: F64) -> F64 { x.clamp(-rail, rail) }
fn saturate(edit rail: F64, x: F64) -> F64 { rail * (x / rail).tanh() }

fn headroom_of<State: Owned + Copy>(take filter: Hissing<State>, hz: F64) -> Headroom {
  bands = [Band { low_hz: hz, high_hz: hz }]
  plan = Plan { ..noisy_plan(10.0), bands, amplitudes: [1.0], max_samples: 16_000 }
  probe_hissing(filter, plan).clipping[0].headroom
}

test "a hard limit before hiss has a curve for each amplitude, and its own level" {
  set_time_limit(240s)
  plan = Plan { sample_rate: rate, bands: noisy_plan(0.001).bands, max_noise: 0.001 }
  report = probe_hissing(Hissing.new(0.5, limit, 0.0001), plan)
  expect report.verdict == :passed and report.scaling is :broken(_) and report.curves.size == 3
  expect report.clipping[0].headroom is :clips(clip)
    and clip.input.is_near(0.505, 0.02 * 0.505)
    and clip.lowest_output.is_near(-0.5, 0.001)
    and clip.highest_output.is_near(0.5, 0.001)
}

type Hz = Int where 1 <= it <= 500
type Decades = Int where 0 <= it <= 6
type Color = white | low | high

// Adds hiss that's stronger at one end of the spectrum.
fn add_colored(edit state: (Hiss, F64), x: F64, color: Color) -> F64 {
  hiss = state.0.next(x)
  x + match color {
    :white => hiss
    :low => 5.0 * smooth(edit state.1, hiss, 0.05)
    :high => hiss - replace(edit state.1, hiss)
  }
}

test "noise isn't clipping" (hz: Hz, quietness: Decades, color: Color, seed: u64) {
  hiss = Hiss { rms: (10.0).powi(-quietness), seed }
  filter = Hissing.new((hiss, 0.0), add_colored(_, _, color), 0.0)
  expect headroom_of(filter, F64(hz)) == :clean_up_to(1.0)
}

type Rail = Int where 10 <= it <= 90

test "a limiter's level is right to within 2% if it stands clear of the hiss" (
  hz: Hz,
  percent: Rail,
  is_soft: Bool,
  seed: u64,
) {
  // A tanh's gain is 1% short at 0.1742 of its rail.
  rail = F64(percent) / 100.0
  (filter, level) = if is_soft {
    (Hissing.new(rail, saturate, 1e-5 * rail, seed), 0.1742 * rail)
  } else {
    (Hissing.new(rail, limit, 3e-3 * rail, seed), rail / 0.99)
  }

  expect headroom_of(filter, F64(hz)) is :clips(clip) and clip.input.is_near(level, 0.02 * level)
}

fn relay(edit size: F64, x: F64) -> F64 {
  if x == 0.0 { 0.0 } else { size.copysign(x) }
}

fn round(edit step: F64, x: F64) -> F64 { step * (x / step).round() }

test "before hiss, a relay still clips from 0, and rounding still doesn't clip" {
  expect headroom_of(Hissing.new(1.0, relay, 1e-3), 123.0) is :clips(clip) and clip.input == 0.0
  expect headroom_of(Hissing.new(1.0 / 128.0, round, each(1e-5, 1e-3, 1e-2)), 123.0)
    == :clean_up_to(1.0)
}

test "a crest that's only noise isn't taken for a soft limit's highest gain" {
  expect headroom_of(Hissing.new(0.1, saturate, 1e-6), 57.0) is :clips(clip)
    and clip.input.is_near(0.01742, 0.02 * 0.01742)
}

// Its gain grows with the square of the signal, up to the rail.
fn expand_and_limit(edit rail: F64, x: F64) -> F64 { (4.0 * x * x * x).clamp(-rail, rail) }

test "a limit behind a gain that grows has its own level" {
  expect headroom_of(Hissing.new(0.5, expand_and_limit, each(1e-6, 1e-4, 1e-3)), 57.0)
      is :clips(clip)
    and clip.input.is_near(0.505, 0.02 * 0.505)
}

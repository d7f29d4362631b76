// Filters with known responses, and a small plan, for the other tests to share.

import math { tau }
import prober { Report, probe }
import ./bench { Bench }
import ./filter { Filter }
import ./plan { Band, Plan, Settings }
import ./tone { Tone }

// At this rate, a millisecond is one sample.
pub const rate = 1000.0

pub fn small_plan() -> Plan {
  Plan {
    sample_rate: rate,
    bands: [Band { low_hz: 0.0, high_hz: 500.0 }],
    points_per_octave: 2,
    max_samples: 40_000,
  }
}

pub fn bench_of<State: Owned + Copy>(
  take initial: State,
  take step: fn(edit State, F64) -> F64,
  plan: Plan = small_plan(),
) -> Bench<State> {
  Bench.new(Filter.new(initial, step), Settings.new(plan))
}

pub fn smooth(edit level: F64, x: F64, weight: F64) -> F64 {
  level += weight * (x - level)
  level
}

pub fn integrate(edit total: F64, x: F64) -> F64 {
  total += x
  total
}

// Mixes the input with a delayed copy of it.
pub type Echo { line: List<F64>, at: Size, dry: F64, wet: F64 }

pub fn Echo.new(delay: Size, dry: F64, wet: F64) -> Echo {
  Echo { line: List.filled(delay, 0.0), at: 0, dry, wet }
}

pub fn Echo.step(edit self, x: F64) -> F64 {
  delayed = replace(edit @line[@at], x)
  @at = (@at + 1) % @line.size
  @dry * x + @wet * delayed
}

// Passes its input only once that has been nonzero for 3,000 samples.
pub fn debounce(edit held: Int, x: F64) -> F64 {
  held = if x == 0.0 { 0 } else { held + 1 }
  if held > 3000 { x } else { 0.0 }
}

pub fn tone_at(hz: F64) -> Tone { small_plan().tone_between(hz, hz) else panic("no such tone") }

// A filter with two poles and two zeros.
pub data Biquad { b0: F64, b1: F64, b2: F64, a1: F64, a2: F64, s1: F64 = 0.0, s2: F64 = 0.0 }

// Its poles are at the given radius and frequency, and so are its zeros.
pub fn Biquad.new(pole_radius: F64, pole_hz: F64, zero_radius: F64, zero_hz: F64) -> Biquad {
  Biquad {
    b0: 1.0,
    b1: -2.0 * zero_radius * (tau * zero_hz / rate).cos(),
    b2: zero_radius * zero_radius,
    a1: -2.0 * pole_radius * (tau * pole_hz / rate).cos(),
    a2: pole_radius * pole_radius,
  }
}

pub fn Biquad.step(edit self, x: F64) -> F64 {
  y = @b0 * x + @s1
  @s1 = @b1 * x - @a1 * y + @s2
  @s2 = @b2 * x - @a2 * y
  y
}

// The same, computed in single precision.
pub fn Biquad.step_in_single(edit self, input: F64) -> F64 {
  x = F32(input)
  y = F32(@b0) * x + F32(@s1)
  @s1 = F32(@b1) * x - F32(@a1) * y + F32(@s2)
  @s2 = F32(@b2) * x - F32(@a2) * y
  y
}

// The same again in direct form I, which keeps its last two inputs and outputs.
pub data DirectForm { biquad: Biquad, last: [F32; 4] = [0.0; 4] }

pub fn DirectForm.step(edit self, input: F64) -> F64 {
  Biquad { b0, b1, b2, a1, a2, .. } = @biquad
  x = F32(input)
  y = F32(b0) * x
    + F32(b1) * @last[0]
    + F32(b2) * @last[1]
    - F32(a1) * @last[2]
    - F32(a2) * @last[3]
  @last = [x, @last[0], y, @last[2]]
  y
}

// Rounds the coefficients as `step_in_single` does, so that `exact` describes that filter.
pub fn Biquad.in_single(self) -> Biquad {
  Biquad { ..self, b0: F32(@b0), b1: F32(@b1), b2: F32(@b2), a1: F32(@a1), a2: F32(@a2) }
}

// The textbook response, worked out from the coefficients with no simulation.
pub data Exact { gain: F64, phase: F64, delay: F64 }

pub fn Biquad.exact(self, hz: F64) -> Exact {
  zeros = polynomial_at(@b0, @b1, @b2, tau * hz / rate)
  poles = polynomial_at(1.0, @a1, @a2, tau * hz / rate)
  Exact {
    gain: zeros.gain / poles.gain,
    phase: zeros.phase - poles.phase,
    delay: zeros.delay - poles.delay,
  }
}

fn polynomial_at(c0: F64, c1: F64, c2: F64, angle: F64) -> Exact {
  real = c0 + c1 * angle.cos() + c2 * (2.0 * angle).cos()
  imaginary = -c1 * angle.sin() - c2 * (2.0 * angle).sin()
  ramp_real = c1 * angle.cos() + 2.0 * c2 * (2.0 * angle).cos()
  ramp_imaginary = -c1 * angle.sin() - 2.0 * c2 * (2.0 * angle).sin()
  gain = real.hypot(imaginary)
  samples = (ramp_real * real + ramp_imaginary * imaginary) / (gain * gain)
  Exact { gain, phase: imaginary.atan2(real), delay: samples / rate }
}

// A filter with no state, which applies a function to each sample.
pub fn shape(edit curve: fn(F64) -> F64, x: F64) -> F64 { curve(x) }

// White, uniform noise. Each input sample stirs it, so trials with different input hiss
// differently.
pub data Hiss { rms: F64, seed: u64 = 1 }

pub fn Hiss.next(edit self, x: F64) -> F64 {
  @seed = (@seed ^ x.bits() ^ (@seed >> 29)) *% 0x9E37_79B9_7F4A_7C15 +% 1
  mixed = (@seed ^ (@seed >> 32)) *% 0xD6E8_FEB8_6659_FD93
  @rms * (12.0).sqrt() * (F64(mixed >> 11) / 9_007_199_254_740_992.0 - 0.5)
}

// Any filter, with hiss added to its output.
pub data Hissing<State: Owned + Copy> {
  state: State,
  inner: fn(edit State, F64) -> F64,
  hiss: Hiss,
}

pub fn Hissing.new(
  take state: State,
  take inner: fn(edit State, F64) -> F64,
  rms: F64,
  seed: u64 = 1,
) -> Hissing<State> {
  Hissing { state, inner, hiss: Hiss { rms, seed } }
}

pub fn Hissing.step(edit self, x: F64) -> F64 { @inner(edit @state, x) + @hiss.next(x) }

pub fn amplify(edit gain: F64, x: F64) -> F64 { gain * x }

pub fn noisy_plan(max_noise: F64) -> Plan {
  Plan { ..small_plan(), bands: [Band { low_hz: 10.0, high_hz: 100.0 }], max_noise }
}

pub fn probe_hissing<State: Owned + Copy>(take filter: Hissing<State>, plan: Plan) -> Report {
  probe(filter, Hissing<State>.step, plan)
}

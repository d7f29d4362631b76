// Filters with known responses, and a small plan, for the other tests to share.

import ./bench { Bench }
import ./filter { Filter }
import ./plan { Band, Plan, Settings }
import ./tone { Tone }

// At this rate, a millisecond is one sample.
pub const rate = 1000.0

pub fn small_plan() -> Plan {
  Plan {
    sample_rate: rate,
    bands: [Band { low_hz: 0.0, high_hz: 500.0 }],
    points_per_octave: 2,
    max_samples: 40_000,
  }
}

pub fn bench_of<State: Owned + Copy>(
  take initial: State,
  take step: fn(edit State, F64) -> F64,
  plan: Plan = small_plan(),
) -> Bench<State> {
  Bench.new(Filter.new(initial, step), Settings.new(plan))
}

pub fn smooth(edit level: F64, x: F64, weight: F64) -> F64 {
  level += weight * (x - level)
  level
}

pub fn integrate(edit total: F64, x: F64) -> F64 {
  total += x
  total
}

// Mixes the input with a delayed copy of it.
pub type Echo { line: List<F64>, at: Size, dry: F64, wet: F64 }

pub fn Echo.new(delay: Size, dry: F64, wet: F64) -> Echo {
  Echo { line: List.filled(delay, 0.0), at: 0, dry, wet }
}

pub fn Echo.step(edit self, x: F64) -> F64 {
  delayed = replace(edit @line[@at], x)
  @at = (@at + 1) % @line.size
  @dry * x + @wet * delayed
}

// Passes its input only once that has been nonzero for 3,000 samples.
pub fn debounce(edit held: Int, x: F64) -> F64 {
  held = if x == 0.0 { 0 } else { held + 1 }
  if held > 3000 { x } else { 0.0 }
}

pub fn tone_at(hz: F64) -> Tone { small_plan().tone_between(hz, hz) else panic("no such tone") }

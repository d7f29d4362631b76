// What counts as rest when the plan allows noise.

import math { tau }
import prober { Ending, Oscillation, Plan, probe }
import ../src/silence { ending_after }
import ../src/specimens { Hiss, Hissing, bench_of, noisy_plan, rate, small_plan, smooth }

fn ending_of<State: Owned + Copy>(take filter: Hissing<State>, max_noise: F64?) -> Ending {
  ending_after(
    bench_of(filter, Hissing<State>.step, Plan { ..small_plan(), max_noise }),
    :step,
    1.0,
  )
}

fn add_offset(edit offset: F64, x: F64) -> F64 { x + offset }

test "hiss is at rest just if it's within max_noise" (seed: u64) {
  filter = Hissing.new(3.0, add_offset, 0.01, seed)
  expect ending_of(filter, 0.0105) is :rests(level) and level.is_near(3.0, 0.001)
  expect ending_of(filter, 0.0095) is not :rests(_)
  expect ending_of(filter, 0.0095) == ending_of(filter, none)
}

fn hiss_and_smooth(edit state: (Hiss, F64), x: F64) -> F64 {
  input = x + state.0.next(x)
  smooth(edit state.1, input, 0.01)
}

test "slow noise is at rest too" (seed: u64) {
  filter = Hissing.new((Hiss { rms: 0.01, seed }, 0.0), hiss_and_smooth, 0.0)
  expect ending_of(filter, 0.01) is :rests(_)
}

fn round_to_7_bits(edit last: F64, x: F64) -> F64 {
  last = ((x - 0.9 * last) * 128.0).round() / 128.0
  last
}

test "a bare limit cycle fails, however much noise is allowed" {
  set_time_limit(120s)
  plan = Plan { sample_rate: rate, bands: noisy_plan(0.1).bands, max_noise: 0.1 }
  report = probe(0.0, round_to_7_bits, plan)
  expect report.verdict == :failed and report.silences[2].amplitude == 1.0
  expect report.silences[2].ending == :oscillates(Oscillation { amplitude: 5.0 / 128.0, hz: 500.0 })
}

// Adds a table's samples over and over.
data Looped { samples: List<F64>, at: Size = 0 }

fn Looped.step(edit self, x: F64) -> F64 {
  @at = (@at + 1) % @samples.size
  x + @samples[@at]
}

fn looped_hiss(period: Size, seed: u64) -> Looped {
  var hiss = Hiss { rms: 0.01, seed }
  Looped { samples: List.filled_by(period, _ => hiss.next(0.0)) }
}

type Period = Int where 16 <= it <= 4096

test "a limit cycle of any shape isn't hidden by hiss that it stands clear of" (
  period: Period,
  seed: u64,
) {
  filter = Hissing.new(looped_hiss(period, seed), Looped.step, 0.001)
  ending = ending_of(filter, 1000.0)
  expect ending is not :rests(_) and ending == ending_of(filter, none)
}

test "hiss on a limit cycle can seem to fade by chance, whether or not noise is allowed" {
  filter = Hissing.new(looped_hiss(651, 9_102_877_533_006_963_127), Looped.step, 0.001)
  expect ending_of(filter, 1000.0) == :unsettled and ending_of(filter, none) == :unsettled
}

test "a pattern is noise if it takes more than 4096 samples to repeat" {
  (period, rests) = each((4096, false), (4097, true), (6000, true))
  filter = Hissing.new(looped_hiss(period, 1), Looped.step, 0.0)
  expect (ending_of(filter, 1.0) is :rests(_)) == rests
}

fn add_hum(edit count: Int, x: F64, hz: F64, size: F64) -> F64 {
  count += 1
  x + size * (tau * hz / rate * F64(count)).cos()
}

type Millihertz = Int where 1000 <= it <= 499_000

test "a hum is an oscillation if it has over half of the power" (at: Millihertz, seed: u64) {
  // Its power is 1.3 or 0.77 times the hiss's.
  (size, rests) = each((0.0161, false), (0.0124, true))
  filter = Hissing.new(0, add_hum(_, _, F64(at) / 1000.0, size), 0.01, seed)
  expect (ending_of(filter, 1.0) is :rests(_)) == rests
}

fn add_three_hums(edit count: Int, x: F64, hz: (F64, F64, F64)) -> F64 {
  count += 1
  x + [hz.0, hz.1, hz.2].sum(one => 0.01 * (tau * one / rate * F64(count)).cos())
}

test "several equal hums are at rest, unless together they repeat within 4096 samples" {
  (hz, rests) = each(((50.0, 70.0, 110.0), false), ((51.4159, 72.7183, 114.1421), true))
  filter = Hissing.new(0, add_three_hums(_, _, hz), 0.001)

  // The second three nearly repeat after 1595 samples, and a short trial can't tell that they
  // don't.
  bench = bench_of(filter, Hissing<Int>.step, Plan { ..noisy_plan(1.0), max_samples: 1_000_000 })
  expect (ending_after(bench, :step, 1.0) is :rests(_)) == rests
}

fn creep(edit level: F64, x: F64) -> F64 {
  level += 1e-6
  x + level
}

test "a level that drifts isn't at rest, however much noise is allowed" (seed: u64) {
  expect ending_of(Hissing.new(0.0, creep, 0.0, seed), 1000.0) == :unsettled
  expect ending_of(Hissing.new(0.0, creep, 0.005, seed), 1000.0) is not :rests(_)
}

test "a limit cycle is found even if it's longer than the last quarter of a short trial" {
  (period, max_samples) = each((4096, 10_000), (4096, 20_000), (1500, 4096))
  bench = bench_of(looped_hiss(period, 1), Looped.step, Plan { ..noisy_plan(1.0), max_samples })
  expect ending_after(bench, :impulse, 1.0) is :oscillates(_)
}

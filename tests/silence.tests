import prober { Band, Ending, Oscillation, Plan, Report, probe }
import random
import ../src/specimens { Biquad, integrate, shape, small_plan, smooth }

fn plan_at(amplitudes: [F64]) -> Plan {
  Plan { ..small_plan(), bands: [Band { low_hz: 20.0, high_hz: 200.0 }], amplitudes }
}

fn ending_of(report: Report) -> Ending {
  [silence] = report.silences else panic("not one amplitude")
  silence.ending
}

test "a stable filter comes to rest, and an integrator holds its level" {
  stable = probe(Biquad.new(0.99, 100.0, 0.0, 0.0), Biquad.step, plan_at([1.0]))
  expect stable.verdict == :passed and ending_of(stable) is :rests(level) and level.abs() < 1e-9

  holding = probe(0.0, integrate, plan_at([1.0]))
  expect holding.verdict == :passed and ending_of(holding) == :rests(1.0)
}

// Rounding to whole numbers keeps this filter swinging between 5 and -5.
fn round_each_step(edit last: F64, x: F64) -> F64 {
  last = x + (-0.9 * last).round()
  last
}

test "a limit cycle from rounding fails the filter" {
  report = probe(0.0, round_each_step, plan_at([100.0]))
  expect report.verdict == :failed and report.violations.is_empty()
  expect ending_of(report) is :oscillates(found) and found.amplitude == 5.0 and found.hz == 500.0
}

fn round_to_24_bits(edit last: F64, x: F64) -> F64 {
  last = ((x - 0.9 * last) * 8_388_608.0).round() / 8_388_608.0
  last
}

test "a limit cycle that's only above the noise floor of a quiet trial fails the filter" {
  bands = [Band { low_hz: 10.0, high_hz: 100.0 }]
  report = probe(0.0, round_to_24_bits, Plan { sample_rate: 1000.0, bands, amplitudes: [0.01] })
  expect report.verdict == :failed
  expect ending_of(report) == :oscillates(Oscillation { amplitude: 5.0 / 8_388_608.0, hz: 500.0 })
}

fn hum(edit swing: F64, x: F64) -> F64 {
  swing = -swing
  x + swing
}

type Decades = Int where -9 <= it <= 9
type Decibels = Int where 40 <= it <= 140

test "the output is at rest just when it swings by no more than each trial's own noise floor" (
  size: Decades,
  floor: Decibels,
) {
  amplitude = (10.0).powi(size)
  swing = amplitude * (10.0).pow(-F64(floor) / 20.0)
  amplitudes = [0.99 * amplitude, 1.01 * amplitude]
  plan = Plan { ..plan_at(amplitudes), max_samples: 4096, noise_floor_db: -F64(floor) }
  [quiet, loud] = probe(swing, hum, plan).silences else panic("not two amplitudes")
  expect quiet.ending is :oscillates(_) and loud.ending is :rests(_)
}

// A stable resonator whose sum wraps around, as a fixed-point one does.
fn wrap_on_overflow(edit last: (F64, F64), x: F64) -> F64 {
  y = (x + 1.5 * last.0 - 0.9 * last.1 + 1.0).floor_mod(2.0) - 1.0
  last = (y, last.0)
  y
}

test "an overflow oscillation is found at the amplitude that starts it" {
  report = probe((0.0, 0.0), wrap_on_overflow, plan_at([0.01, 0.9]))
  [quiet, loud] = report.silences else panic("not two amplitudes")
  expect quiet.amplitude == 0.01 and quiet.ending is :rests(_)
  expect loud.ending is :oscillates(found) and found.amplitude > 0.5
  expect report.verdict == :failed
}

test "an undamped or growing ring is found, with its frequency" {
  report = probe(Biquad.new(each(1.0, 1.0001), 123.4, 0.0, 0.0), Biquad.step, plan_at([1.0]))
  expect report.verdict == :failed
  expect ending_of(report) is :oscillates(found) and found.hz.is_near(123.4, 0.1)
}

fn hiss(edit rng: random.Rng, x: F64) -> F64 { x + 1e-4 * (rng.float() - 0.5) }

test "noise counts as oscillation unless it's below the noise floor" {
  expect ending_of(probe(random.new(1), hiss, plan_at([1.0]))) is :oscillates(_)
  expect probe(random.new(1), hiss, Plan { ..plan_at([1.0]), noise_floor_db: -80.0 }).verdict
    == :passed
}

test "a slow decay is inconclusive, and isn't called an oscillation" {
  ringing = probe(Biquad.new(each(0.9999, 0.999999), 123.4, 0.0, 0.0), Biquad.step, plan_at([1.0]))
  expect ringing.verdict == :inconclusive and ending_of(ringing) == :unsettled

  sinking = probe(0.0, smooth(_, _, 1e-5), plan_at([1.0]))
  expect sinking.verdict == :inconclusive and ending_of(sinking) == :unsettled
}

fn beat(edit rings: (Biquad, Biquad), x: F64) -> F64 { rings.0.step(x) - rings.1.step(x) }

test "two slow rings that beat count as an oscillation, until the trial is long enough" {
  rings = (Biquad.new(0.9999, 123.4, 0.0, 0.0), Biquad.new(0.9999, 123.45, 0.0, 0.0))
  plan = Plan { ..plan_at([1.0]), bands: [Band { low_hz: 20.0, high_hz: 20.0 }] }
  expect ending_of(probe(rings, beat, Plan { ..plan, max_samples: 4096 })) is :oscillates(_)
  expect ending_of(probe(rings, beat, Plan { ..plan, max_samples: 500_000 })) is :rests(_)
}

fn root(x: F64) -> F64 { x.sqrt() }

test "output that stops being finite fails the filter" {
  unstable = probe(0.0, smooth(_, _, 2.5), plan_at([1.0]))
  expect unstable.verdict == :failed and ending_of(unstable) == :not_finite
  expect probe<fn(F64) -> F64>(root, shape, plan_at([1.0])).verdict == :failed
}

fn break_when_low(edit level: F64, x: F64) -> F64 {
  if smooth(edit level, x, 0.1) < -0.9 { F64.nan() } else { level }
}

test "output that stops being finite fails the filter, even if only an inverted step shows it" {
  plan = Plan { ..plan_at([1.0]), bands: [Band { low_hz: 100.0, high_hz: 200.0 }] }
  expect probe(0.0, break_when_low, plan).verdict == :failed
}

// Divides by 0 until it has had some input.
fn normalize(edit loudest: F64, x: F64) -> F64 {
  loudest = max(loudest, x.abs())
  x / loudest
}

test "output that isn't finite with no input fails the filter" {
  expect probe(0.0, normalize, plan_at([1.0])).verdict == :failed
}

// A limiter that breaks once its input has changed sign more often than it would at 100 Hz.
data Tachometer { samples: Int = 0, turns: Int = 0, last: F64 = 0.0 }

fn Tachometer.step(edit self, x: F64) -> F64 {
  if x * @last < 0.0 { @turns += 1 }
  (@samples, @last) = (@samples + 1, x)
  if @turns > @samples / 5 + 1 { F64.nan() } else { x.clamp(-0.5, 0.5) }
}

test "output that isn't finite fails the filter, even if only a tone for a delay shows it" {
  plan = Plan { ..plan_at([1.0]), bands: [Band { low_hz: 100.0, high_hz: 100.0 }] }
  expect probe(Tachometer {}, Tachometer.step, plan).verdict == :failed
}

// Output that isn't finite fails a filter, whichever trial brings it out.

import prober { Band, Plan, Report, probe }
import sim
import tasks
import ../src/specimens { Biquad, rate, shape }

fn plan_up_to(max_amplitude: F64?) -> Plan {
  Plan { sample_rate: rate, bands: [Band { low_hz: 10.0, high_hz: 100.0 }], max_amplitude }
}

fn break_when_loud(x: F64) -> F64 {
  if x > 2.0 { F64.nan() } else { x }
}

test "a NaN that only the search for clipping reaches fails the filter" {
  report = probe<fn(F64) -> F64>(break_when_loud, shape, plan_up_to(4.0))
  expect report.verdict == :failed and report.not_finite_at == 4.0
  expect "{report}".lines()[1] == "  the output stopped being finite, at amplitude 4"
}

test "a NaN that's out of reach doesn't" {
  report = probe<fn(F64) -> F64>(break_when_loud, shape, plan_up_to(2.0))
  expect report.verdict == :passed and report.clipping[0].headroom == :clean_up_to(2.0)
}

fn break_on_first_sample(edit count: Int, x: F64, low: F64, high: F64) -> F64 {
  count += 1
  if count == 1 and low < x < high { F64.infinity() } else { x }
}

test "an infinity that only an extra, quieter trial reaches fails the filter" {
  // These gauge the rounding, look for a late change and look for the small-signal gain.
  (low, high) = each((0.7, 0.71), (0.33, 0.34), (1e-15, 1e-13))
  report = probe(0, break_on_first_sample(_, _, low, high), plan_up_to(none))
  expect report.verdict == :failed and report.not_finite_at is some(at) and low < at < high
}

fn break_after_input(edit last: F64, x: F64) -> F64 {
  if replace(edit last, x) != 0.0 and x == 0.0 { F64.nan() } else { x }
}

test "the amplitude is that of the quietest trial that shows it, even once its input has stopped" {
  plan = Plan { ..plan_up_to(none), amplitudes: [0.5, 1.0], max_samples: 4096 }
  expect probe(0.0, break_after_input, plan).not_finite_at is some(at) and 0.0 < at <= 0.5
  expect probe(1.0, break_after_input, plan).not_finite_at == 0.0
}

// A filter of any kind, which goes wrong if one sample of a trial is in a narrow range of sizes.
type Kind = double | single | rounded | limited

data Trap {
  kind: Kind,
  eighths: Int where -24 <= it <= 80,  // How many eighths of an octave the range is below 1.
  is_faint: Bool,                      // Then it's five times as many.
  sample: Int where 0 <= it <= 2,
  is_infinite: Bool,
}

data Trapped { trap: Trap, panics: Bool, biquad: Biquad, count: Int = 0 }

fn Trapped.step(edit self, x: F64) -> F64 {
  @count += 1
  if @count == @trap.sample + 1 and @trap.catches(x) {
    if @panics { panic("the trap was sprung") }
    return if @trap.is_infinite { -F64.infinity() } else { F64.nan() }
  }

  match @trap.kind {
    :double => @biquad.step(x)
    :single => @biquad.step_in_single(x)
    :rounded => (@biquad.step(x) * 256.0).round() / 256.0
    :limited => @biquad.step(x).tanh()
  }
}

fn Trap.catches(self, x: F64) -> Bool {
  lowest = (F64(-@eighths * if @is_faint { 5 } else { 1 }) / 8.0).exp2()
  lowest <= x.abs() < 1.1 * lowest
}

fn Trap.probed(self, panics: Bool) -> Report {
  bands = [Band { low_hz: 10.0, high_hz: 10.0 }]
  plan = Plan { ..plan_up_to(4.0), bands, amplitudes: [0.1, 1.0], max_samples: 4096 }
  biquad = Biquad.new(0.5, 100.0, 0.0, 0.0)
  probe(Trapped { trap: self, panics, biquad }, Trapped.step, plan)
}

test "a filter fails just when some trial makes it put out a sample that isn't finite" (
  trap: Trap,
) {
  set_time_limit(120s)

  // A step function has no other way to tell what it was given.
  sim.allow_panics(1)
  is_sprung = tasks.isolated(
    () => trap.probed(panics: true).curves.is_empty()
  ) catch tasks.StopReport(_) {
    true
  }

  report = trap.probed(panics: false)
  expect (report.verdict == :failed) == is_sprung
  expect (report.not_finite_at is not none) == is_sprung
  expect "{report}".contains("stopped being finite") == is_sprung
}

// Listening for an oscillation after the plan's own recordings.

import prober { Band, Plan, PlanError, Report, Signal, probe }
import ../src/specimens { Hissing, amplify, probe_hissing, rate }

fn plan_with(recordings: [List<F64>]) -> Plan {
  bands = [Band { low_hz: 10.0, high_hz: 200.0, max_gain_db: 0.0 }]
  Plan { sample_rate: rate, bands, recordings }
}

type Overflow = harmless | wraps | breaks

// No impulse, step or tone takes its output to 1, but the square does.
data Resonator { overflow: Overflow, last: (F64, F64) = (0.0, 0.0) }

fn Resonator.step(edit self, x: F64) -> F64 {
  var y = 0.1 * x + 1.5 * @last.0 - 0.8 * @last.1
  if @overflow == :wraps {
    if y >= 1.0 { y -= 2.0 } else if y < -1.0 { y += 2.0 }
  }

  @last = (y, @last.0)
  if @overflow == :breaks and y > 1.0 { F64.nan() } else { y }
}

fn probe_resonator(overflow: Overflow, plan: Plan) -> Report {
  probe(Resonator { overflow }, Resonator.step, plan)
}

fn square(size: F64 = 1.0, length: Size = 50) -> List<F64> {
  List.filled_by(length, n => if n % 10 < 5 { size } else { -size })
}

test "a resonator that only a recording leaves howling fails" {
  set_time_limit(120s)
  without = probe_resonator(:wraps, plan_with([]))
  report = probe_resonator(:wraps, plan_with([square()]))
  expect without.verdict == :passed
  expect report.verdict == :failed and report.violations.is_empty()
  expect report.curves == without.curves
  expect "{report}".lines().last()
    == "  amplitude 1: after recording 0 and silence, the output kept oscillating at 333.33 Hz, with amplitude 0.82902"
}

test "each recording has a silence, and only one that isn't at rest is printed" {
  set_time_limit(120s)
  harmless: List<List<F64>> = [square(length: 40), square(0.5)]
  report = probe_resonator(:wraps, plan_with(harmless + [square()]))
  expect report.verdict == :failed
  expect report.silences.map(found => found.amplitude) == [0.01, 0.1, 1.0, 1.0, 0.5, 1.0]
  expect report.silences[3..].map(found => found.after) == [0, 1, 2].map(Signal.recording)
  expect report.silences[..5].all(found => found.ending is :rests(_))
  expect report.silences[5].ending is :oscillates(_)
  expect "{report}".count("recording") == 1 and "{report}".contains("after recording 2 and silence")
  expect probe_resonator(:wraps, plan_with(harmless)).verdict == :passed
}

test "a NaN that only a recording brings out fails the filter" {
  set_time_limit(120s)
  expect probe_resonator(:breaks, plan_with([])).verdict == :passed

  report = probe_resonator(:breaks, plan_with([square()]))
  expect report.verdict == :failed and report.not_finite_at == 1.0
  expect "{report}".lines().last()
    == "  amplitude 1: after recording 0 and silence, the output stopped being finite"
}

fn probe_noisy_resonator(overflow: Overflow) -> Report {
  filter = Hissing.new(Resonator { overflow }, Resonator.step, 0.0001)
  probe_hissing(filter, Plan { ..plan_with([square()]), max_noise: 0.001 })
}

test "noise that's allowed is rest after a recording" {
  set_time_limit(120s)
  expect probe_noisy_resonator(:harmless).verdict == :passed
}

test "noise that's allowed doesn't hide what a recording starts" {
  set_time_limit(120s)
  report = probe_noisy_resonator(:wraps)
  expect report.verdict == :failed
  expect report.silences[3].ending is :oscillates(found) and found.hz.is_near(333.33, 0.01)
}

fn accumulate(edit level: F64, x: F64) -> F64 {
  level += 0.01 * x
  level
}

test "an integrator rests where a recording leaves it" {
  set_time_limit(120s)
  bands = [Band { low_hz: 1.0, high_hz: 100.0 }]
  report = probe(0.0, accumulate, Plan { ..plan_with([[0.25, -0.5, 0.125]]), bands })
  expect report.verdict == :passed and report.silences[3].amplitude == 0.5
  expect report.silences[3].ending is :rests(level) and level.is_near(-0.00125, 1e-15)
}

fn probe_gain(recordings: [List<F64>]) -> Report {
  probe(0.5, amplify, Plan { ..plan_with(recordings), max_samples: 4096 })
}

test "a recording that's too long, empty or all zeros is refused" {
  expect probe_gain([List.filled(1024, 0.5)]).verdict == :passed
  expect probe_gain([List.filled(1025, 0.5)]) fails PlanError {
    flaw: :long_recording,
    band: none,
    recording: 0,
  }

  expect probe_gain([[]]) fails PlanError { flaw: :empty_recording, band: none, recording: 0 }
  expect probe_gain([square(), [0.0, 0.0, 0.0]]) fails PlanError {
    flaw: :silent_recording,
    band: none,
    recording: 1,
  }
}

// Short trials, for the tests that probe many times.
fn short_plan_with(recordings: [List<F64>]) -> Plan {
  Plan { ..plan_with(recordings), points_per_octave: 1, max_samples: 4096 }
}

// A recording that begins as the square does, since random samples seldom overflow the resonator.
data Take {
  eighths: Int where 1 <= it <= 16,
  is_inverted: Bool,
  length: Int where 1 <= it <= 120,
  rest: List<i8>,
}

fn Take.samples(self) -> List<F64> {
  size = F64(if @is_inverted { -@eighths } else { @eighths }) / 8.0
  square(size, @length) + @rest.first_items(900).map(x => F64(x) / 128.0)
}

fn is_left_howling(recording: [F64]) -> Bool {
  var resonator = Resonator { overflow: :wraps }
  for x in recording { _ = resonator.step(x) }
  for _ in 0..4000 { _ = resonator.step(0.0) }
  resonator.last.0.abs() + resonator.last.1.abs() > 0.1
}

test "the resonator fails just when some recording leaves it howling, and nothing else changes" (
  takes: List<Take>,
) {
  set_time_limit(120s)
  recordings = takes.map(Take.samples)
  plan = Plan { ..short_plan_with([]), max_amplitude: 2.0 }
  without = probe_resonator(:wraps, plan)
  report = probe_resonator(:wraps, Plan { ..plan, recordings })
  expect report.verdict == if recordings.any(is_left_howling) { :failed } else { :passed }
  expect Report { ..report, verdict: :passed, silences: report.silences[..3] } == without
  expect report.silences.size == 3 + recordings.size
  for at, found in report.silences[3..] {
    expect found.after == :recording(at)
    expect (found.ending is :oscillates(_)) == is_left_howling(recordings[at])
  }
}

// Puts out a checksum of every sample that it has had, with its position, and of how many there
// were.
fn check_sum(edit state: (F64, F64), x: F64) -> F64 {
  count = state.0 + 1.0
  state = (count, state.1 + count * x)
  state.1 + count * 1e-10
}

test "each recording is played once, as it is, from the initial state, in a whole trial" (
  takes: List<Take>,
) {
  set_time_limit(120s)
  recordings = takes.map(Take.samples)
  report = probe((0.0, 7.0), check_sum, Plan {
    ..short_plan_with(recordings),
    amplitudes: [2.0],
    noise_floor_db: -100.0,
  })

  for at, recording in recordings {
    var state = (0.0, 7.0), last = 0.0
    for n in 0..4096 { last = check_sum(edit state, recording.get(n) else 0.0) }
    expect report.silences[1 + at].ending == :rests(last)
    expect report.silences[1 + at].amplitude == recording.map(x => x.abs()).max()
  }
}

fn hum(edit swing: F64, x: F64) -> F64 {
  swing = -swing
  0.5 * x + swing
}

test "the noise floor is relative to each recording's own amplitude" {
  plan = Plan { ..short_plan_with([[0.1, -0.505], [0.1, -0.495]]), amplitudes: [1.0] }
  report = probe(0.5e-6, hum, plan)
  expect report.silences.map(found => found.ending is :rests(_)) == [true, true, false]
  expect report.verdict == :failed
}

// Only two samples in a row of 0.3 and -0.7 set it off.
data Trigger { last: F64 = 0.0, level: F64 = 0.0, decay: F64 }

fn Trigger.step(edit self, x: F64) -> F64 {
  @level = if (replace(edit @last, x), x) == (0.3, -0.7) { 1.0 } else { @decay * @level }
  0.5 * x + @level
}

test "a ring that's still fading after a recording is inconclusive" {
  report = probe(Trigger { decay: -0.999 }, Trigger.step, short_plan_with([[0.3, -0.7]]))
  expect report.verdict == :inconclusive and report.gaps.is_empty()
  expect "{report}".lines().last()
    == "  amplitude 0.7: after recording 0 and silence, the output hadn't come to rest"
}

test "even the last sample of the longest recording can start an oscillation" {
  recording = List.filled(1022, 0.0) + [0.3, -0.7]
  plan = Plan { ..short_plan_with([recording]), max_noise: each(none, 1000.0) }
  expect probe(Trigger { decay: -1.0 }, Trigger.step, plan).verdict == :failed
}

test "a recording of any size gets a report" {
  size = each(5e-324, 1e-300, 1e300, F64.max_value())
  plan = Plan {
    ..short_plan_with([square(size)]),
    max_amplitude: max(size, 1.0),
    max_noise: each(none, 0.001),
  }

  report = probe_resonator(:harmless, plan)
  expect report.silences[3].amplitude == size and "{report}".starts_with(report.verdict.name)
}

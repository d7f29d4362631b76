// Measures the gain, delay and distortion of a sample-by-sample filter, and checks them against
// limits for each frequency band.

pub module

import ./src/bench { Bench }
import ./src/filter { Filter }
import ./src/measure
import ./src/plan as plans
import ./src/reading
import ./src/report as reports
import ./src/response
import ./src/survey as surveys
import ./src/sweep
import ./src/tone

pub type Limit = plans.Limit

// What to measure.
pub type Plan = plans.Plan
pub type Band = plans.Band
pub type PlanError = plans.PlanError
pub type Flaw = plans.Flaw

// What was found.
pub type Report = reports.Report
pub type Curve = sweep.Curve
pub type Point = measure.Point
pub type Tone = tone.Tone
pub type Response = response.Response
pub type Impulse = surveys.Impulse
pub type Reading<T> = reading.Reading<T>
pub type Doubt = reading.Doubt

// Measures a filter. `step` takes the state and one input sample, and returns one output sample.
// Every trial starts from its own copy of `initial`.
//
// `step` is a named function, such as `Biquad.step` or `smooth(_, _, 0.1)`. It can't be a closure,
// which could carry something over from one trial to the next.
pub fn probe<State: Owned + Copy>(
  take initial: State,
  take step: fn(edit State, F64) -> F64,
  plan: Plan,
) -> Report fails PlanError {
  bench = Bench.new(Filter.new(initial, step), plans.Settings.new(plan))
  surveyed = bench.settings.amplitudes.map(amplitude => surveys.survey(bench, amplitude))
  Report { curves: surveyed.map(survey => sweep.sweep(bench, survey)) }
}

// The only module that can reach a filter's state or call its step function. Everything else has to
// go through `Filter.start`, so no trial can carry on from another.

import ./alarm { Alarm }
import ./levels { are_finite }

pub type Filter<State: Owned + Copy> { initial: State, step: fn(edit State, F64) -> F64 }

// One run of a filter, which has its own copy of the state.
pub type Trial<State: Owned + Copy> {
  state: State,
  step: fn(edit State, F64) -> F64,
  largest_input: F64 = 0.0,
}

pub fn Filter.new(take initial: State, take step: fn(edit State, F64) -> F64) -> Filter<State> {
  claim identical(result.initial, old initial)

  Filter { initial, step }
}

pub fn Filter.start(self) -> Trial<State> {
  claim identical(result.state, @initial)

  Trial { state: @initial, step: @step }
}

// Returns the output of a new trial.
pub fn Filter.respond(self, input: [F64]) -> List<F64> {
  claim result.size == input.size
  claim Filter.start.calls.size == 1
  claim before Trial<State>.feed(fed, _, _) { Trial.feed called or @is_start_of(fed) }

  var trial = @start()
  trial.respond(input)
}

pub fn Trial.respond(edit self, input: [F64]) -> List<F64> {
  claim result.size == input.size

  var output = List.filled(input.size, 0.0)
  @feed(input, edit output)
  output
}

pub fn Trial.feed(edit self, input: [F64], edit output: [F64]) {
  require output.size == input.size

  // Every trial runs through here, so none can put out such a sample unnoticed.
  claim (Alarm.raise called) == any y in output { not y.is_finite() }

  var largest = @largest_input
  for n, x in input {
    output[n] = @step(edit @state, x)
    if x.abs() > largest { largest = x.abs() }
  }

  @largest_input = largest
  if not are_finite(output) { Alarm.raise(largest) }
}

pub spec fn Filter.is_start_of(self, trial: Trial<State>) -> Bool {
  identical(trial.state, @initial)
}

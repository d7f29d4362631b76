// The only module that can reach a filter's state or call its step function. Everything else has to
// go through `Filter.start`, so no trial can carry on from another.

pub type Filter<State: Owned + Copy> { initial: State, step: fn(edit State, F64) -> F64 }

// One run of a filter, which has its own copy of the state.
pub type Trial<State: Owned + Copy> { state: State, step: fn(edit State, F64) -> F64 }

pub fn Filter.new(take initial: State, take step: fn(edit State, F64) -> F64) -> Filter<State> {
  claim identical(result.initial, old initial)

  Filter { initial, step }
}

pub fn Filter.start(self) -> Trial<State> {
  claim identical(result.state, @initial)

  Trial { state: @initial, step: @step }
}

// Returns the output of a new trial.
pub fn Filter.respond(self, input: [F64]) -> List<F64> {
  claim result.size == input.size
  claim Filter.start.calls.size == 1
  claim before Trial<State>.feed(fed, _, _) { Trial.feed called or @is_start_of(fed) }

  var trial = @start()
  trial.respond(input)
}

pub fn Trial.respond(edit self, input: [F64]) -> List<F64> {
  claim result.size == input.size

  var output = List.filled(input.size, 0.0)
  @feed(input, edit output)
  output
}

pub fn Trial.feed(edit self, input: [F64], edit output: [F64]) {
  require output.size == input.size

  for n, x in input { output[n] = @step(edit @state, x) }
}

pub spec fn Filter.is_start_of(self, trial: Trial<State>) -> Bool {
  identical(trial.state, @initial)
}

import ./filter { Filter, Trial }
import ./levels { are_within }
import ./plan { Settings }
import ./signal { Signal, silence }

// A filter, and the settings that it's measured with.
pub type Bench<State: Owned + Copy> {
  pub readonly filter: Filter<State>,
  pub readonly settings: Settings,
  // What the filter puts out from its initial state with no input, in the longest trial.
  pub readonly idle: List<F64>,
} where idle.size == settings.plan.max_samples

pub fn Bench.new(take filter: Filter<State>, take settings: Settings) -> Bench<State> {
  idle = filter.respond(silence(settings.plan.max_samples))
  Bench { filter, settings, idle }
}

// Returns the difference that a signal makes to the output. That leaves out an offset, and whatever
// the initial state still held. The signal, and the result, begin after `delay` samples of silence.
pub fn Bench.effect_of(
  self,
  signal: Signal,
  amplitude: F64,
  length: Size,
  delay: Size = 0,
) -> List<F64> {
  require delay + length <= @idle.size
  claim before Trial.feed(_, input, _) { are_within(input, amplitude) }
  claim Filter.start.calls.size == 1
  claim before Trial<State>.feed(fed, _, _) { Trial.feed called or @filter.is_start_of(fed) }

  var trial = @filter.start()
  _ = trial.respond(silence(delay))
  var output = trial.respond(signal.samples(amplitude, length))
  for n in 0..length { output[n] -= @idle[delay + n] }
  output
}

// A linear filter's impulse response, with far less rounding than one impulse leaves in it.
//
// Poles near 0 Hz magnify a single's rounding thousands of times there, and an impulse is no
// stronger there than anywhere else. So this plays a pulse that dies away slowly, and many times.

import ./bench { Bench }
import ./filter { Trial }
import ./levels { are_within }

// Each sample of the pulse is this fraction of the one before it.
const decay = 0.9931

// Above this many radians a sample, the pulse's own rounding outweighs its strength.
pub const highest_angle = 0.14

type Fraction = F64 where 0.0 <= it <= 1.0

const batches = 8
const largest_batch = 64

// Returns the mean response of each batch of trials, or none if the response is too long for that.
// Together they take at most twice the longest trial.
pub fn batch_means<State: Owned + Copy>(
  bench: Bench<State>,
  amplitude: F64,
  length: Size,
) -> List<List<F64>>? {
  claim before Trial.feed(_, input, _) { are_within(input, amplitude) }

  if length == 0 { return none }
  count = min(2 * bench.settings.plan.max_samples / (batches * length), largest_batch)
  if count == 0 { return none }

  // The trials share out the octave below the amplitude, which has every way of being rounded. Each
  // batch keeps to its own part, so that an error that changes slowly with the size shows too.
  List.filled_by(batches, batch => {
    var mean = List.filled(length, 0.0)
    for trial in batch * count..(batch + 1) * count {
      response = impulse_from_pulse(bench, amplitude * fraction_for(trial, batches * count), length)
      for n, x in response { mean[n] += x / F64(count) }
    }

    mean
  })
}

// The fractions have even ratios, and none is a round number.
fn fraction_for(trial: Size, trials: Size) -> Fraction {
  (-(F64(trial) + 0.382) / F64(trials)).exp2()
}

// The pulse, less a smaller copy of it that's one sample late, is an impulse.
fn impulse_from_pulse<State: Owned + Copy>(
  bench: Bench<State>,
  amplitude: F64,
  length: Size,
) -> List<F64> {
  claim before Trial.feed(_, input, _) { are_within(input, amplitude) }

  var pulse = List<F64>(), level: Fraction = 1.0
  for _ in 0..length {
    invariant are_within(pulse, amplitude)

    pulse.push(amplitude * level)
    level *= decay
  }

  output = bench.filter.respond(pulse)
  effect = List.filled_by(length, n => (output[n] - bench.idle[n]) / amplitude)
  List.filled_by(length, n => if n == 0 { effect[0] } else { effect[n] - decay * effect[n - 1] })
}

import ./bench { Bench }
import ./filter { Filter, Trial }
import ./levels { are_finite, are_within, range }
import ./noise { Averaged }
import ./plan { Plan }
import ./reading { Reading }
import ./signal { Signal }
import ./tone { Tone }

// Plays a tone in a new trial until the output settles, and returns the last window of that output.
//
// It has settled once it has repeated itself through the whole second half of the trial so far, and
// the trial has outlasted `wait`. Comparing each window with just the one before it
// would miss a slow drift.
pub fn settled_window<State: Owned + Copy>(
  bench: Bench<State>,
  tone: Tone,
  amplitude: F64,
  wait: Size,
) -> Reading<List<F64>> {
  claim if result is :settled(output) { output.size == tone.window and are_finite(output) }
  claim before Trial.feed(_, samples, _) { are_within(samples, amplitude) }

  // The tone is played one whole window at a time.
  claim before Trial.feed(_, samples, _) {
    identical(samples, Signal.tone(tone).samples(amplitude, tone.window)[..])
  }

  claim Filter.start.calls.size == 1
  claim before Trial<State>.feed(fed, _, _) { Trial.feed called or bench.filter.is_start_of(fed) }

  most_windows = bench.settings.plan.max_samples / tone.window
  fewest_samples = max(wait, bench.settings.plan.shortest_trial())
  fewest_windows = min(fewest_samples.ceil_div(tone.window) + 1, most_windows)
  input = Signal.tone(tone).samples(amplitude, tone.window)

  var trial = bench.filter.start(), output = List.filled(tone.window, 0.0)
  var pattern = List.filled(tone.window, 0.0), pattern_at = 0, allowance = 0.0
  for count in 1..=most_windows {
    trial.feed(input, edit output)
    if not are_finite(output) { return :inconclusive(:not_finite) }

    if count == 1 or not matches(output, pattern, allowance) {
      pattern.copy_from(output)
      pattern_at = count
      allowance = bench.settings.allowance(range(output).swing(), amplitude)
    } else if count >= max(2 * pattern_at, fewest_windows) {
      return :settled(output)
    }
  }

  :inconclusive(:unsettled)
}

// Each trial that doesn't settle the matter is followed by one that's this many times as long.
pub const lengthening = 4

// Plays a tone in longer and longer trials, until what doesn't repeat through the second half of
// one is steady noise within `max_noise`. Returns the mean of that half's windows. Each trial is at
// least `length` samples long, if the plan allows.
pub fn averaged_window<State: Owned + Copy>(
  bench: Bench<State>,
  tone: Tone,
  amplitude: F64,
  length: Size,
  max_noise: F64,
) -> Reading<Averaged> {
  claim if result is :settled(averaged) { averaged.window.size == tone.window }
  claim before Trial.feed(_, samples, _) { are_within(samples, amplitude) }

  // What's averaged is this tone's own finite output.
  claim before Signal.samples(signal, _, _) { identical(signal, Signal.tone(tone)) }
  claim before Averaged.of(half, analyzed) {
    identical(analyzed, tone)
      and last Filter<State>.respond(_, _) returned output
      and are_finite(output)
      and half.size <= output.size
      and identical(half, output[output.size - half.size..])
  }

  settings = bench.settings
  most_windows = settings.plan.max_samples / tone.window
  var windows = min(max(length.ceil_div(tone.window), 8), most_windows)
  loop {
    output = bench.filter.respond(Signal.tone(tone).samples(amplitude, windows * tone.window))
    if not are_finite(output) { return :inconclusive(:not_finite) }

    half = output.last_items(windows / 2 * tone.window)
    var averaged = Averaged.of(half, tone)
    averaged.noise = averaged.noise.above(settings.least_noise(averaged.window, amplitude))
    noise = averaged.noise

    // If it repeats to within the tolerance, it has settled whatever the noise.
    allowance = settings.allowance(range(averaged.window).swing(), amplitude)
    is_settled = (noise.rms <= max_noise and noise.is_steady(allowance))
      or half.chunks(tone.window).all(window => matches(window, half[..tone.window], allowance))
    if is_settled and noise.is_even and noise.is_brief { return :settled(averaged) }
    if windows == most_windows {
      return if is_settled { :settled(averaged) } else { :inconclusive(:unsettled) }
    }

    windows = min(lengthening * windows, most_windows)
  }
}

// Returns the length of a trial whose second half begins after `wait`.
pub fn first_length(wait: Size, plan: Plan) -> Size {
  min(max(2 * wait, plan.shortest_trial()), plan.max_samples)
}

fn matches(output: [F64], pattern: [F64], allowance: F64) -> Bool {
  require output.size == pattern.size

  for n, x in output {
    if not x.is_near(pattern[n], allowance) { return false }
  }

  true
}

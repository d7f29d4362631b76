// What the output does once the input has stopped.

import ./bench { Bench }
import ./filter { Filter, Trial }
import ./hum { has_hum, has_pattern, pattern_length }
import ./levels {
  are_finite, are_within, fades_steadily, is_peak_of, last_quarter, mean, peak, range,
  second_quarter,
}
import ./noise { Noise }
import ./plan { Settings }
import ./signal { Signal, silence }
import ./spectrum { strongest_frequency }
import ./sweep { Curve }

pub type Ending =
  | rests(F64)  // Its mean level, which is about 0 unless the filter integrates or has an offset.
  | unsettled   // It's still dying away or drifting, which is inconclusive.
  | oscillates(Oscillation)
  | not_finite

pub data Oscillation { amplitude: F64, hz: F64 }

// The worst ending at one amplitude, or a recording's ending, and the signal that led to it.
pub data Silence { amplitude: F64, after: Signal, ending: Ending }

table severity(ending: Ending) -> Int {
  :rests(_)      => 0
  :unsettled     => 1
  :oscillates(_) => 2
  :not_finite    => 3
}

// Plays each of a few signals at the curve's amplitude, in a new trial, and then listens.
pub fn listen<State: Owned + Copy>(bench: Bench<State>, curve: Curve) -> Silence {
  claim identical(result.amplitude, curve.amplitude)
  claim result.after is not :recording(_)
  claim before Trial.feed(_, input, _) { are_within(input, curve.amplitude) }
  claim before ending_after(_, _, amplitude) { identical(amplitude, curve.amplitude) }

  // No signal's ending is passed over for a better one.
  claim every ending_after(_, _, _) returned ending {
    (ending is :rests(_) or result.ending is not :rests(_))
      and (ending is :rests(_) | :unsettled or result.ending is :oscillates(_) | :not_finite)
  }

  outcomes = provocations(curve).map(signal => {
    ending = ending_after(bench, signal, curve.amplitude)
    Silence { amplitude: curve.amplitude, after: signal, ending }
  })

  outcomes.max_by(outcome => severity(outcome.ending)) else panic("there's always an impulse")
}

// Plays one of the plan's recordings in a new trial, and then listens.
pub fn listen_after_recording<State: Owned + Copy>(bench: Bench<State>, at: Size) -> Silence {
  spec recorded = bench.settings.plan.recordings[at]

  require at < bench.settings.plan.recordings.size
  claim result.after == :recording(at)
  claim if are_finite(recorded) { is_peak_of(recorded, result.amplitude) }

  // It's played once, as it is, and judged against the noise floor of its own amplitude.
  claim ending_after_burst.calls.size == 1
  claim every ending_after_burst(_, burst, judged) returned ending {
    identical(burst, recorded[..])
      and identical(judged, result.amplitude)
      and identical(ending, result.ending)
  }

  recording = bench.settings.plan.recordings[at]
  amplitude = peak(recording)
  Silence {
    amplitude,
    after: :recording(at),
    ending: ending_after_burst(bench, recording, amplitude),
  }
}

pub fn ending_after<State: Owned + Copy>(
  bench: Bench<State>,
  signal: Signal,
  amplitude: F64,
) -> Ending {
  claim every ending_after_burst(_, _, _) returned ending { identical(ending, result) }
  claim ending_after_burst.calls.size == 1

  // It's judged against the noise floor of the amplitude that it was played at.
  claim before Signal.samples(_, played, _) { identical(played, amplitude) }
  claim before ending_of(_, judged, settings) {
    identical(judged, amplitude) and identical(settings, bench.settings)
  }

  burst = signal.samples(amplitude, bench.settings.plan.longest_burst())
  ending_after_burst(bench, burst, amplitude)
}

// Silence fills the rest of the longest trial.
pub fn ending_after_burst<State: Owned + Copy>(
  bench: Bench<State>,
  burst: [F64],
  amplitude: F64,
) -> Ending {
  require burst.size <= bench.settings.plan.longest_burst()
  claim every Trial.respond(_, _) returned output { are_finite(output) or result is :not_finite }
  claim result is :not_finite
    or any ending_of(_, _, _) returned ending { identical(ending, result) }

  claim before ending_of(_, judged, settings) {
    identical(judged, amplitude) and identical(settings, bench.settings)
  }

  claim Filter.start.calls.size == 1
  claim before Trial<State>.feed(fed, _, _) { Trial.feed called or bench.filter.is_start_of(fed) }

  // The filter is given the burst, and then only zeros, up to `max_samples`.
  claim Trial.feed.calls.size == 2
  claim before Trial.feed(_, input, _) {
    if Trial.feed called {
      burst.size + input.size == bench.settings.plan.max_samples and every x in input { x == 0.0 }
    } else {
      identical(input, burst)
    }
  }

  var trial = bench.filter.start()
  driven = trial.respond(burst)
  output = trial.respond(silence(bench.settings.plan.max_samples - burst.size))
  if are_finite(driven) { ending_of(output, amplitude, bench.settings) } else { :not_finite }
}

// An overflow is likeliest to start at the strongest tone, or at one that has already misbehaved.
fn provocations(curve: Curve) -> List<Signal> {
  var signals: List<Signal> = [:impulse, :step]
  if curve.strongest_tone() is some(tone) { signals.push(:tone(tone)) }

  restless = curve.points.first_where(
    point => not point.tone.is_constant() and point.response is :inconclusive(_)
  )
  if restless is some(point) { signals.push(:tone(point.tone)) }
  signals
}

fn ending_of(output: [F64], amplitude: F64, settings: Settings) -> Ending {
  claim (result is :not_finite) == any x in output { not x.is_finite() }

  // It's at rest just when its last quarter swings by no more than the noise floor, or is noise
  // that the plan allows.
  claim (result is :rests(_))
    == (are_finite(output)
      and (range(last_quarter(output)).swing() <= settings.noise_floor() * amplitude
        or (settings.plan.max_noise is some(most)
          and is_only_noise(output, most, settings.noise_floor() * amplitude))))

  if not are_finite(output) { return :not_finite }

  tail = last_quarter(output)
  swing = range(tail).swing()
  floor = settings.noise_floor() * amplitude
  if swing <= floor { return :rests(tail[tail.size - 1]) }
  if settings.plan.max_noise is some(most) and is_only_noise(output, most, floor) {
    return :rests(mean(tail))
  }

  wave = wave_in(tail)
  if is_dying_away(output, settings.plan.tolerance) or crossings(wave) < 4 { return :unsettled }

  :oscillates(Oscillation {
    amplitude: swing,
    hz: strongest_frequency(wave) * settings.plan.sample_rate,
  })
}

// Only the first test goes by `max_noise`, so raising that can't hide a drift or a limit cycle.
fn is_only_noise(output: [F64], max_noise: F64, floor: F64) -> Bool {
  spec end = last_quarter(output)

  claim if result { Noise.about_level(end).rms <= max_noise }
  claim if result {
    Noise.about_level(end).is_steady(floor) and not has_hum(wave_in(end))
  }

  tail = last_quarter(output)
  noise = Noise.about_level(tail)
  if not (noise.rms <= max_noise and noise.is_steady(floor)) or has_hum(wave_in(tail)) {
    return false
  }

  // The last quarter of a short trial has no room for a long pattern.
  longer = output.last_items(min(pattern_length, output.size - output.size / 8))
  longer.size <= tail.size or not has_pattern(wave_in(longer))
}

// Returns the samples about their mean, with a swing of 1.
fn wave_in(samples: [F64]) -> List<F64> {
  (level, swing) = (mean(samples), range(samples).swing())
  samples.map(x => x / swing - level / swing)
}

// A clear drop is enough. A slight one has to be steady, or it could be the ups and downs of noise.
fn is_dying_away(output: [F64], tolerance: F64) -> Bool {
  earlier = range(second_quarter(output)).swing()
  later = range(last_quarter(output)).swing()
  later < 0.8 * earlier or (later < (1.0 - tolerance) * earlier and fades_steadily(output))
}

fn crossings(wave: [F64]) -> Size {
  var count = 0
  for n in 1..wave.size {
    if (wave[n - 1] < 0.0) != (wave[n] < 0.0) { count += 1 }
  }

  count
}

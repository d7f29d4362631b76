// Checks, sample by sample, that scaling or delaying the input does the same to the output.

import ./bench { Bench }
import ./filter { Trial }
import ./levels { are_finite, are_within, peak, range, rms, second_half }
import ./plan { Settings }
import ./signal { Signal }
import ./tone { Tone }

// A check is inconclusive if some output wasn't finite before it found a mismatch.
pub type Check = holds | broken(Mismatch) | inconclusive

// Where an output first strayed from the scaled or delayed copy that it should have been.
pub data Mismatch {
  signal: Signal,
  amplitude: F64,
  delay: Size,   // How many samples late the signal began.
  sample: Size,  // This counts from when the signal began.
  expected: F64,
  actual: F64,
}

// Compares each signal at the largest amplitude with the same one at the others, and upside down.
pub fn check_scaling<State: Owned + Copy>(bench: Bench<State>, tones: [Tone], wait: Size) -> Check {
  claim before Trial.feed(_, input, _) { are_within(input, bench.settings.loudest()) }

  settings = bench.settings
  loudest = settings.loudest()
  var others = settings.amplitudes.filter(amplitude => amplitude < loudest).reversed()

  // What a limiter takes off the loudest signal may be lost in the noise of a far quieter one.
  if others.is_empty() or settings.plan.max_noise is not none { others.push_unique(loudest / 2.0) }
  others.push(-loudest)
  prove every amplitude in others { amplitude.abs() <= loudest }

  leeway = Leeway.new(bench)
  var check = Check.holds
  for signal in signals(tones) {
    length = length_for(signal, wait, settings)
    reference = bench.effect_of(signal, loudest, length)
    for amplitude in others {
      expected = reference.map(x => x * (amplitude / loudest))
      check.compare(bench, signal, amplitude, 0, expected, leeway.scaled_by(amplitude / loudest))
      if check is not :holds { return check }
    }
  }

  check
}

// Compares each signal, at each amplitude, with the same one played later.
pub fn check_delaying<State: Owned + Copy>(
  bench: Bench<State>,
  tones: [Tone],
  wait: Size,
) -> Check {
  // One sample catches whatever counts samples, and the longer delay whatever changes slowly.
  settings = bench.settings
  longest_delay = settings.plan.shortest_trial() - 1

  // Two trials are compared, and a different stretch of the idle output is taken from each.
  leeway = Leeway.new(bench).times(4.0)
  var check = Check.holds
  for amplitude in reverse settings.amplitudes {
    for signal in signals(tones) {
      length = min(length_for(signal, wait, settings), settings.plan.max_samples - longest_delay)
      expected = bench.effect_of(signal, amplitude, length)
      for delay in [1, longest_delay] {
        check.compare(bench, signal, amplitude, delay, expected, leeway)
        if check is not :holds { return check }
      }
    }
  }

  check
}

fn signals(tones: [Tone]) -> List<Signal> {
  var all: List<Signal> = [:impulse, :step]
  all.append(tones.filter(tone => not tone.is_constant()).map(Signal.tone))
  all
}

// Each signal is followed for about as long as it is when it's measured.
fn length_for(signal: Signal, wait: Size, settings: Settings) -> Size {
  plan = settings.plan
  :tone(tone) = signal else return plan.max_samples
  min(max(wait, plan.shortest_trial()) + tone.window, plan.max_samples)
}

// How much of a difference the allowed noise accounts for, overall and in any one sample.
data Leeway { rms: F64, peak: F64 }

// Returns it for a single trial. Gaussian noise stays within six times its RMS, but clicks don't.
fn Leeway.new<State: Owned + Copy>(bench: Bench<State>) -> Leeway {
  most = bench.settings.plan.max_noise else return Leeway { rms: 0.0, peak: 0.0 }
  Leeway { rms: most, peak: max(6.0 * most, 2.0 * range(second_half(bench.idle)).swing()) }
}

fn Leeway.times(self, trials: F64) -> Leeway { Leeway { rms: trials * @rms, peak: trials * @peak } }

// There's the noise of a trial, of the one that's scaled to match it, and of the idle output that's
// taken from both.
fn Leeway.scaled_by(self, ratio: F64) -> Leeway { @times(1.0 + ratio.abs() + (1.0 - ratio).abs()) }

// Runs one trial, and records how it compares with what's expected.
fn Check.compare<State: Owned + Copy>(
  edit self,
  bench: Bench<State>,
  signal: Signal,
  amplitude: F64,
  delay: Size,
  expected: [F64],
  leeway: Leeway,
) {
  actual = bench.effect_of(signal, amplitude, expected.size, delay)
  if not are_finite(expected) or not are_finite(actual) {
    self = :inconclusive
    return
  }

  // Each half is judged by its own size, so that a loud start can't excuse errors in a quiet end.
  middle = expected.size / 2
  for (start, end) in [(0, middle), (middle, expected.size)] {
    allowance = bench.settings.allowance(peak(expected[start..end]), amplitude)
    if first_stray(actual[start..end], expected[start..end], allowance, leeway) is some(at) {
      sample = start + at
      self = :broken(Mismatch {
        signal,
        amplitude,
        delay,
        sample,
        expected: expected[sample],
        actual: actual[sample],
      })

      return
    }
  }
}

// Returns the first sample that's too far off. If they're only too far off overall, it's the worst.
fn first_stray(actual: [F64], expected: [F64], allowance: F64, leeway: Leeway) -> Size? {
  require actual.size == expected.size

  furthest = allowance + leeway.peak
  for n, x in actual {
    if not x.is_near(expected[n], furthest) { return n }
  }

  if leeway.rms == 0.0 { return none }

  differences = List.filled_by(actual.size, n => (actual[n] - expected[n]).abs())
  if rms(differences) > allowance + leeway.rms { differences.find_max_by(x => x) } else { none }
}

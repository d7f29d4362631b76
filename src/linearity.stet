// Checks, sample by sample, that scaling or delaying the input does the same to the output.

import ./bench { Bench }
import ./filter { Trial }
import ./levels { are_finite, are_within, peak }
import ./plan { Settings }
import ./signal { Signal }
import ./tone { Tone }

// A check is inconclusive if some output wasn't finite before it found a mismatch.
pub type Check = holds | broken(Mismatch) | inconclusive

// Where an output first strayed from the scaled or delayed copy that it should have been.
pub data Mismatch {
  signal: Signal,
  amplitude: F64,
  delay: Size,   // How many samples late the signal began.
  sample: Size,  // This counts from when the signal began.
  expected: F64,
  actual: F64,
}

// Compares each signal at the largest amplitude with the same one at the others, and upside down.
pub fn check_scaling<State: Owned + Copy>(bench: Bench<State>, tones: [Tone], wait: Size) -> Check {
  claim before Trial.feed(_, input, _) { are_within(input, bench.settings.loudest()) }

  settings = bench.settings
  loudest = settings.loudest()
  var others = settings.amplitudes.filter(amplitude => amplitude < loudest).reversed()
  if others.is_empty() { others.push(loudest / 2.0) }
  others.push(-loudest)
  prove every amplitude in others { amplitude.abs() <= loudest }

  var check = Check.holds
  for signal in signals(tones) {
    length = length_for(signal, wait, settings)
    reference = bench.effect_of(signal, loudest, length)
    for amplitude in others {
      expected = reference.map(x => x * (amplitude / loudest))
      check.compare(bench, signal, amplitude, 0, expected)
      if check is not :holds { return check }
    }
  }

  check
}

// Compares each signal, at each amplitude, with the same one played later.
pub fn check_delaying<State: Owned + Copy>(
  bench: Bench<State>,
  tones: [Tone],
  wait: Size,
) -> Check {
  // One sample catches whatever counts samples, and the longer delay whatever changes slowly.
  settings = bench.settings
  longest_delay = settings.plan.shortest_trial() - 1

  var check = Check.holds
  for amplitude in reverse settings.amplitudes {
    for signal in signals(tones) {
      length = min(length_for(signal, wait, settings), settings.plan.max_samples - longest_delay)
      expected = bench.effect_of(signal, amplitude, length)
      for delay in [1, longest_delay] {
        check.compare(bench, signal, amplitude, delay, expected)
        if check is not :holds { return check }
      }
    }
  }

  check
}

fn signals(tones: [Tone]) -> List<Signal> {
  var all: List<Signal> = [:impulse, :step]
  all.append(tones.filter(tone => not tone.is_constant()).map(Signal.tone))
  all
}

// Each signal is followed for about as long as it is when it's measured.
fn length_for(signal: Signal, wait: Size, settings: Settings) -> Size {
  plan = settings.plan
  :tone(tone) = signal else return plan.max_samples
  min(max(wait, plan.shortest_trial()) + tone.window, plan.max_samples)
}

// Runs one trial, and records how it compares with what's expected.
fn Check.compare<State: Owned + Copy>(
  edit self,
  bench: Bench<State>,
  signal: Signal,
  amplitude: F64,
  delay: Size,
  expected: [F64],
) {
  actual = bench.effect_of(signal, amplitude, expected.size, delay)
  if not are_finite(expected) or not are_finite(actual) {
    self = :inconclusive
    return
  }

  // Each half is judged by its own size, so that a loud start can't excuse errors in a quiet end.
  middle = expected.size / 2
  for (start, end) in [(0, middle), (middle, expected.size)] {
    allowance = bench.settings.allowance(peak(expected[start..end]), amplitude)
    for n in start..end {
      if not actual[n].is_near(expected[n], allowance) {
        self = :broken(Mismatch {
          signal,
          amplitude,
          delay,
          sample: n,
          expected: expected[n],
          actual: actual[n],
        })

        return
      }
    }
  }
}

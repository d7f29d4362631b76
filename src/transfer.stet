// The response of a linear filter at any frequency, worked out from its impulse response.
//
// A notch can turn the phase by half a cycle between two tones, however close they are, so the
// slope between them needn't be the delay. The transform gives the slope at the frequency itself.

import math { pi }
import ./bench { Bench }
import ./levels { are_finite, changes, last_quarter, peak }
import ./plan { Settings }
import ./response { Response }
import ./spectrum { Continuum, gains_of, power_of_two_from }

// A delay has to be right to within this fraction of itself, or this many samples if that's more.
const relative_accuracy = 0.01
const absolute_accuracy = 0.02

// Two trials can agree by luck, so the error is taken to be this many times their difference.
const caution = 16.0

// For the same reason, that difference is the largest in a group of this many bins.
const group_size = 64

pub type Transfer {
  continuum: Continuum,
  // How many times the response was replaced by its changes, to make it come to an end. That's once
  // for each integrator.
  differences: Int,
  errors: List<F64>,  // How far off the continuum may be, in each group of bins.
  sample_rate: F64,
}

// The delay and its error are in samples.
pub data Prediction { gain: F64, phase: F64, delay: F64, gain_error: F64, delay_error: F64 }

// Returns none unless the impulse response scales exactly, apart from a double's rounding.
pub fn transfer_of<State: Owned + Copy>(
  bench: Bench<State>,
  amplitude: F64,
  impulse: [F64],
) -> Transfer? {
  // The smaller impulse isn't a round fraction of the first, so that it's rounded differently.
  nudge = 1e-11
  smaller = amplitude * (0.5).sqrt()
  first = impulse.map(x => x / amplitude)
  second = unit_response(bench, smaller)
  nudged = unit_response(bench, smaller * (1.0 - nudge))
  if not (are_finite(first) and are_finite(second) and are_finite(nudged)) { return none }

  // Changing an impulse's last few digits changes all of a double's rounding, but next to nothing
  // about a limiter or coarser arithmetic. So anything far beyond that effect isn't rounding.
  height = peak(first)
  idle_rounding = F64.epsilon() * peak(bench.idle) / amplitude
  rounding = max(distance(second, nudged), max(nudge * height, idle_rounding))
  if distance(first, second) > min(100.0 * rounding, bench.settings.allowance(height, 1.0)) {
    return none
  }

  Transfer.new(shortened(first, second) else faded(first, second), bench.settings)
}

fn unit_response<State: Owned + Copy>(bench: Bench<State>, amplitude: F64) -> List<F64> {
  bench.effect_of(:impulse, amplitude, bench.settings.plan.max_samples).map(x => x / amplitude)
}

fn distance(one: [F64], other: [F64]) -> F64 {
  require one.size == other.size

  var largest = 0.0
  for n, x in one { largest = max(largest, (x - other[n]).abs()) }
  largest
}

// Two trials' responses. The second is ended sooner, so that the two differ by what the ending
// loses as well as by their rounding.
data Responses { first: List<F64>, second: List<F64>, differences: Int }

// Cuts the responses off where only rounding is left, or returns none if they outlast the trial.
fn shortened(take first: List<F64>, take second: List<F64>) -> Responses? {
  var one = first, other = second
  for differences in 0..=2 {
    rounding = F64.epsilon() * peak(one)
    remains = peak(last_quarter(one))
    if remains <= 64.0 * rounding + 8.0 * distance(last_quarter(one), last_quarter(other)) {
      least = max(rounding, 2.0 * remains)
      return Responses {
        first: one[..length_above(one, least)],
        second: other[..length_above(one, 4.0 * least)],
        differences,
      }
    }

    (one, other) = (changes(one), changes(other))
  }

  none
}

fn length_above(samples: [F64], least: F64) -> Size {
  samples.find_last_where(x => x.abs() > least).map(last => last + 1) else 0
}

// A sudden end would spread over every frequency. After a smooth one, only the frequencies that are
// still ringing are in doubt.
fn faded(first: [F64], second: [F64]) -> Responses {
  fade = List.filled_by(first.size, n => (-36.0 * (F64(n) / F64(first.size)).powi(16)).exp())
  Responses {
    first: List.filled_by(first.size, n => first[n] * fade[n]),
    second: List.filled_by(first.size, n => second[n] * fade[n] * fade[n]),
    differences: 0,
  }
}

fn Transfer.new(responses: Responses, settings: Settings) -> Transfer {
  Responses { first, second, differences } = responses
  size = power_of_two_from(2 * first.size + 256)
  continuum = Continuum.new(first, size)

  var disagreement = copy first
  for n, x in second { disagreement[n] -= x }
  errors = gains_of(disagreement, size)
    .chunks(group_size)
    .map(group => { caution * peak(group) + continuum.rounding })

  Transfer { continuum, differences, errors, sample_rate: settings.plan.sample_rate }
}

pub fn Transfer.at(self, hz: F64) -> Prediction {
  frequency = hz / @sample_rate
  value = @continuum.at(frequency)
  error = @error_at(frequency)

  // The delay is a slope divided by the value, and either may be off. An error's own slope is at
  // most its size times the distance from the middle sample.
  longest_time = F64(@continuum.size) / 4.0

  // Each difference multiplied the gain by 2 sin(angle / 2), and added half a sample of delay.
  scale = (2.0 * (pi * frequency).sin()).powi(@differences)
  Prediction {
    gain: value.length / scale,
    phase: value.phase - F64(@differences) * pi * (0.5 - frequency),
    delay: value.delay - F64(@differences) / 2.0,
    gain_error: error / scale,
    delay_error: error / value.length * (longest_time + value.steepness / value.length),
  }
}

// Takes the groups on both sides, so that a frequency is never at the very edge of what's covered.
fn Transfer.error_at(self, frequency: F64) -> F64 {
  group = (frequency * F64(@continuum.size) / F64(group_size)).round().to_int(0, @errors.size - 1)
    else panic("a frequency is out of range")
  max(@errors[max(group - 1, 0)], @errors[group])
}

// Whether a tone came out as predicted. If it didn't, the filter isn't linear for that tone.
pub fn Prediction.explains(self, response: Response, settings: Settings) -> Bool {
  turn = (response.phase else @phase) - @phase
  miss = (response.gain * turn.cos() - @gain).hypot(response.gain * turn.sin())
  not (miss > 2.0 * settings.allowance(@gain, 1.0) + @gain_error)
}

// Whether the error is well inside the accuracy that's promised for a delay of this many samples.
pub fn Prediction.is_accurate_for(self, delay: F64) -> Bool {
  @delay_error <= 0.4 * max(relative_accuracy * delay.abs(), absolute_accuracy)
}

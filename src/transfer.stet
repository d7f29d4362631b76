// The response of a linear filter at any frequency, worked out from its impulse response.
//
// A notch can turn the phase by half a cycle between two tones, however close they are, so the
// slope between them needn't be the delay. The transform gives the slope at the frequency itself.

import math { pi, tau }
import ./bench { Bench }
import ./levels { are_finite, changes, last_quarter, peak }
import ./plan { Settings }
import ./response { Response }
import ./spectrum { Ceiling, Continuum, ceilings, power_of_two_from }

// A delay has to be right to within this fraction of itself, or this many samples if that's more.
const relative_accuracy = 0.01
const absolute_accuracy = 0.02

// Two trials can agree by luck, so the error is taken to be this many times their difference.
const caution = 16.0

// For the same reason, that difference is the largest in a group of this many bins.
const group_size = 64

// A change of this fraction reaches only the last few digits of a double.
const last_digits = 1e-11

pub type Transfer {
  continuum: Continuum,
  // How many times the response was replaced by its changes, to make it come to an end. That's once
  // for each integrator.
  differences: Int,
  disagreements: List<Ceiling>,  // Between two trials, in each group of bins.
  length: Size,
  sample_rate: F64,
  noise_floor: F64,
}

pub data Prediction {
  hz: F64,
  gain: F64,
  gain_error: F64,
  phase: F64,
  delay: F64,  // This and its error are in samples.
  delay_error: F64,
  // A step this long covers an eighth of the fastest ripple, and less than half the way to a notch.
  safe_step_hz: F64,
}

// Returns none unless the impulse response scales exactly, apart from a double's rounding.
pub fn transfer_of<State: Owned + Copy>(
  bench: Bench<State>,
  amplitude: F64,
  impulse: [F64],
) -> Transfer? {
  first = impulse.map(x => x / amplitude)
  height = peak(first)
  idle_height = peak(bench.idle) / amplitude

  // The transform's sums have to stay finite.
  if not (height * F64(first.size).powi(3)).is_finite() { return none }

  // The smaller impulse isn't a round fraction of the first, so that it's rounded differently. The
  // nudge to it has to show against an offset or a warm start.
  smaller = amplitude * (0.5).sqrt()
  nudge = (last_digits * (1.0 + idle_height / height)).min_ignoring_nan(1e-3)
  second = unit_response(bench, smaller)
  nudged = unit_response(bench, smaller * (1.0 - nudge))
  if not (are_finite(first) and are_finite(second) and are_finite(nudged)) { return none }

  // A nudge changes all of a double's rounding, but next to nothing about a limiter or coarser
  // arithmetic. So a difference that's far beyond its effect isn't rounding.
  rounding = max(distance(second, nudged), last_digits * height + F64.epsilon() * idle_height)
  if distance(first, second) > min(100.0 * rounding, bench.settings.allowance(height, 1.0)) {
    return none
  }

  Transfer.new(shortened(first, second) else faded(first, second), bench.settings)
}

fn unit_response<State: Owned + Copy>(bench: Bench<State>, amplitude: F64) -> List<F64> {
  bench.effect_of(:impulse, amplitude, bench.settings.plan.max_samples).map(x => x / amplitude)
}

fn distance(one: [F64], other: [F64]) -> F64 {
  require one.size == other.size

  var largest = 0.0
  for n, x in one { largest = max(largest, (x - other[n]).abs()) }
  largest
}

// Two trials' responses. The second is ended sooner, so that the two differ by what the ending
// loses as well as by their rounding.
data Responses { first: List<F64>, second: List<F64>, differences: Int }

// Cuts the responses off where only rounding is left, or returns none if they outlast the trial.
fn shortened(take first: List<F64>, take second: List<F64>) -> Responses? {
  // Changes are rounded like the level that they were taken from. Judging them by their own peak
  // would take any slow ring for an integrator.
  var one = first, other = second, level = peak(first)
  for differences in 0..=2 {
    remains = peak(last_quarter(one))
    noise = distance(last_quarter(one), last_quarter(other))
    if remains <= 64.0 * F64.epsilon() * level + 8.0 * noise {
      least = max(F64.epsilon() * peak(one), 2.0 * remains)
      return Responses {
        first: one[..length_above(one, least)],
        second: other[..length_above(one, 4.0 * least)],
        differences,
      }
    }

    (one, other, level) = (changes(one), changes(other), peak(last_quarter(first)))
  }

  none
}

fn length_above(samples: [F64], least: F64) -> Size {
  samples.find_last_where(x => x.abs() > least).map(last => last + 1) else 0
}

// A sudden end would spread over every frequency. After a smooth one, only the frequencies that are
// still ringing are in doubt.
fn faded(first: [F64], second: [F64]) -> Responses {
  fade = List.filled_by(first.size, n => (-36.0 * (F64(n) / F64(first.size)).powi(16)).exp())
  Responses {
    first: List.filled_by(first.size, n => first[n] * fade[n]),
    second: List.filled_by(first.size, n => second[n] * fade[n] * fade[n]),
    differences: 0,
  }
}

fn Transfer.new(responses: Responses, settings: Settings) -> Transfer {
  Responses { first, second, differences } = responses
  size = power_of_two_from(2 * first.size + 256)
  continuum = Continuum.new(first, size)

  var disagreement = copy first
  for n, x in second { disagreement[n] -= x }
  Transfer {
    continuum,
    differences,
    disagreements: ceilings(disagreement, size, group_size),
    length: first.size,
    sample_rate: settings.plan.sample_rate,
    noise_floor: settings.noise_floor(),
  }
}

pub fn Transfer.at(self, hz: F64) -> Prediction {
  frequency = hz / @sample_rate
  value = @continuum.at(frequency)
  error = @error_at(frequency)

  // Each difference multiplied the gain by 2 sin(angle / 2), and added half a sample of delay.
  scale = (2.0 * (pi * frequency).sin()).powi(@differences)

  // Below the noise floor, the steps stop shrinking, or they'd never get past a null.
  to_notch = max(value.length, max(error.length, @noise_floor * scale)) / value.steepness / tau
  Prediction {
    hz,
    safe_step_hz: @sample_rate * (1.0 / F64(8 * @length + 256)).min_ignoring_nan(0.4 * to_notch),
    gain: value.length / scale,
    phase: value.phase - F64(@differences) * pi * (0.5 - frequency),
    delay: value.delay - F64(@differences) / 2.0,
    gain_error: error.length / scale,
    // The delay is a slope divided by the value, and either of them may be off.
    delay_error: (error.steepness + error.length / value.length * value.steepness) / value.length,
  }
}

// Returns how far off the continuum may be. It takes the two nearest groups, so that a frequency is
// never at the very edge of what's covered.
fn Transfer.error_at(self, frequency: F64) -> Ceiling {
  count = @disagreements.size
  boundary = (2.0 * frequency * F64(count)).round().to_int(0, count)
    else panic("a frequency is out of range")
  (below, above) = (@disagreements[max(boundary - 1, 0)], @disagreements[min(boundary, count - 1)])
  Ceiling {
    length: caution * max(below.length, above.length) + @continuum.rounding,
    steepness: caution * max(below.steepness, above.steepness)
      + @continuum.rounding * F64(@continuum.size) / 4.0,
  }
}

// Whether a tone came out as predicted. If it didn't, the filter isn't linear for that tone.
pub fn Prediction.explains(self, response: Response, settings: Settings) -> Bool {
  turn = (response.phase else @phase) - @phase
  miss = (response.gain * turn.cos() - @gain).hypot(response.gain * turn.sin())
  not (miss > 2.0 * settings.allowance(@gain, 1.0) + @gain_error)
}

// Whether the error is well inside the accuracy that's promised for a delay of this many samples.
pub fn Prediction.is_accurate_for(self, delay: F64) -> Bool {
  @delay_error <= 0.4 * max(relative_accuracy * delay.abs(), absolute_accuracy)
}

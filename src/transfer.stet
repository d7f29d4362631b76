// The response of a linear filter at any frequency, worked out from its impulse response.
//
// A notch can turn the phase by half a cycle between two tones, however close they are, so the
// slope between them needn't be the delay. The transform gives the slope at the frequency itself.

import math { pi, tau }
import ./average { batch_means, highest_angle }
import ./bench { Bench }
import ./filter { Trial }
import ./golay { Decoded }
import ./levels { are_finite, are_within, changes, distance, last_quarter, peak }
import ./plan { Settings }
import ./response { Response }
import ./spectrum { Ceiling, Continuum, Value, ceilings, power_of_two_from }

// A delay has to be right to within this fraction of itself, or this many samples if that's more.
const relative_accuracy = 0.01
const absolute_accuracy = 0.02

// Two trials can agree by luck, so the error is taken to be this many times their difference.
const caution = 16.0

// Several batches of trials can't all agree by luck, so less will do for those.
const batch_caution = 4.0

// From rest, only a float is rounded in just the same way when it's smaller by a power of two.
pub const shrinkage = 1_048_576.0

// The arithmetic that a filter is computed in, or comes close to.
// - A change of the fraction `nudge` reaches only its last few digits.
// - `rounding` is a fraction that it's expected to be off by, even if a nudge shows less.
// - To allow for luck again, the difference between two trials is the largest in a group of bins.
//   A single's is too large to be spread over a wide group.
pub table Precision | epsilon: F64       | nudge: F64 | rounding: F64 | group_size: Size {
  double            | F64.epsilon()      | 1e-11      | 1e-11         | 64
  single            | F64(F32.epsilon()) | 1e-6       | 1e-7          | 16
}

pub type Transfer {
  precision: Precision,
  continuum: Continuum,
  // How many times the response was replaced by its changes, to make it come to an end. That's once
  // for each integrator.
  differences: Int,
  disagreements: List<Ceiling>,  // Between trials, in each group of bins.
  rounding: F64,                 // The least that a reading may be off by.
  length: Size,
  sample_rate: F64,
  noise_floor: F64,
  average: Average? = none,
}

// The mean of many trials, and how far a batch of them strays from it in each group of bins.
data Average { continuum: Continuum, disagreements: List<Ceiling> }

pub data Prediction {
  hz: F64,
  gain: F64,
  gain_error: F64,
  phase: F64,
  delay: F64,  // This and its error are in samples.
  delay_error: F64,
  may_be_null: Bool,
  precision: Precision,
  // A step this long covers an eighth of the fastest ripple, and less than half the way to a notch.
  safe_step_hz: F64,
}

// Returns none unless the impulse response scales exactly, apart from a float's rounding.
pub fn transfer_of<State: Owned + Copy>(
  bench: Bench<State>,
  amplitude: F64,
  impulse: [F64],
) -> Transfer? {
  claim before Trial.feed(_, input, _) { are_within(input, amplitude) }

  first = impulse.map(x => x / amplitude)
  height = peak(first)

  // The transform's sums have to stay finite.
  if not (height * F64(first.size).powi(3)).is_finite() { return none }

  second = unit_response(bench, smaller_than(amplitude), first.size)
  if not (are_finite(first) and are_finite(second)) { return none }

  precision = try precision_of(bench, amplitude, first, second)
  responses = shortened(first, second) else faded(first, second)
  var transfer = Transfer.new(responses, precision, bench.settings)

  // A few roundings can make up all of a single's error, so two trials too often agree by luck.
  if precision == :single {
    for fraction in [0.57, 0.63, 0.79, 0.86, 0.93] {
      other = unit_response(bench, amplitude * fraction, transfer.length)
      if not are_finite(other) { return none }
      transfer.allow_for(List.filled_by(other.size, n => first[n] - other[n]))
    }

    // An offset or a warm start is rounded alike in every trial, so no mean is free of that.
    is_at_rest = peak(bench.idle) <= 1e-4 * amplitude * height
    needs_delay = bench.settings.plan.bands.any(band => band.limits_delay())
    if is_at_rest
        and needs_delay
        and batch_means(bench, amplitude, transfer.length) is some(means) {
      transfer.average = transfer.average_of(means, responses.second.size)
    }
  }

  transfer
}

// Returns a noisy filter's transfer, from the first `length` samples of its response. The noise is
// treated as a single's rounding is. A filter that isn't linear gets one too, with large errors.
pub fn noisy_transfer(decoded: Decoded, length: Size, settings: Settings) -> Transfer? {
  Decoded { response, error, differences, .. } = decoded
  if not (peak(response) * F64(response.size).powi(3)).is_finite() { return none }

  // The last quarter stands for what the ending loses.
  share = batch_caution / caution
  first = response[..length]
  second =
    List.filled_by(length, n => first[n] * if 4 * n < 3 * length { 1.0 } else { 1.0 - share })
  var transfer = Transfer.new(Responses { first, second, differences }, :single, settings)

  // Each stretch of the error is a new sample of the noise, as a batch of trials is.
  for stretch in error.first_items(16 * length).chunks(length) {
    raise(edit transfer.disagreements, transfer.ceilings_of(stretch.map(x => x * share)))
  }

  transfer
}

// The second impulse isn't a round fraction of the first, so that it's rounded differently.
fn smaller_than(amplitude: F64) -> F64 { amplitude * (0.5).sqrt() }

// Returns the arithmetic whose rounding explains why two responses differ, if there is one.
fn precision_of<State: Owned + Copy>(
  bench: Bench<State>,
  amplitude: F64,
  first: [F64],
  second: [F64],
) -> Precision? {
  claim before Trial.feed(_, input, _) { are_within(input, amplitude) }

  height = peak(first)
  idle_height = peak(bench.idle) / amplitude

  // The trials below only have to get as far as the largest difference.
  differences = List.filled_by(first.size, n => (first[n] - second[n]).abs())
  worst_at = differences.find_max_by(x => x) else panic("a trial has samples")
  (difference, length) = (differences[worst_at], worst_at + 1)

  // Even a double's nudge can tip a single's rounding, so the size of the difference counts too.
  is_coarse = difference > Precision.single.epsilon * (height + idle_height)
  for precision in Precision.all {
    if precision == :double and is_coarse { continue }

    expected = 100.0 * (precision.rounding * height + precision.epsilon * idle_height)
    if difference <= expected { return precision }

    // A nudge changes all of the rounding, but next to nothing about a limiter or coarser
    // arithmetic. Even its faint tail has to show against an offset or a warm start. One nudge may
    // happen to round the same way, so several are tried.
    reach = (precision.nudge * (1.0 + 100.0 * (idle_height / height).abs())).min_ignoring_nan(1e-2)
    for eighths in reverse 1..=8 {
      nudge = reach * F64(eighths) / 8.0
      nudged = unit_response(bench, smaller_than(amplitude) * (1.0 - nudge), length)
      if not are_finite(nudged) { return none }
      if difference <= 10.0 * distance(second[..length], nudged) { return precision }
    }
  }

  tiny = unit_response(bench, amplitude / shrinkage, length)
  if 100.0 * distance(first[..length], tiny) <= difference { :single } else { none }
}

fn unit_response<State: Owned + Copy>(
  bench: Bench<State>,
  amplitude: F64,
  length: Size,
) -> List<F64> {
  bench.effect_of(:impulse, amplitude, length).map(x => x / amplitude)
}

// Two trials' responses. The second is ended sooner, so that the two differ by what the ending
// loses as well as by their rounding.
data Responses { first: List<F64>, second: List<F64>, differences: Int }

// Cuts the responses off where only rounding is left, or returns none if they outlast the trial.
fn shortened(take first: List<F64>, take second: List<F64>) -> Responses? {
  // Changes are rounded like the level that they were taken from. Judging them by their own peak
  // would take any slow ring for an integrator.
  var one = first, other = second, level = peak(first)
  for differences in 0..=2 {
    remains = peak(last_quarter(one))
    noise = distance(last_quarter(one), last_quarter(other))
    if remains <= 64.0 * F64.epsilon() * level + 8.0 * noise {
      least = max(F64.epsilon() * peak(one), 2.0 * remains)
      return Responses {
        first: one[..length_above(one, least)],
        second: other[..length_above(one, 4.0 * least)],
        differences,
      }
    }

    (one, other, level) = (changes(one), changes(other), peak(last_quarter(first)))
  }

  none
}

fn length_above(samples: [F64], least: F64) -> Size {
  samples.find_last_where(x => x.abs() > least).map(last => last + 1) else 0
}

// A sudden end would spread over every frequency. After a smooth one, only the frequencies that are
// still ringing are in doubt.
fn faded(first: [F64], second: [F64]) -> Responses {
  fade = List.filled_by(first.size, n => (-36.0 * (F64(n) / F64(first.size)).powi(16)).exp())
  Responses {
    first: List.filled_by(first.size, n => first[n] * fade[n]),
    second: List.filled_by(first.size, n => second[n] * fade[n] * fade[n]),
    differences: 0,
  }
}

fn Transfer.new(responses: Responses, precision: Precision, settings: Settings) -> Transfer {
  Responses { first, second, differences } = responses
  size = power_of_two_from(2 * first.size + 256)
  continuum = Continuum.new(first, size)

  rounding = precision.epsilon * math.sum_of(first, x => x.abs())

  var disagreement = copy first
  for n, x in second { disagreement[n] -= x }
  Transfer {
    precision,
    rounding: max(continuum.rounding, rounding),
    continuum,
    differences,
    disagreements: ceilings(disagreement, size, precision.group_size),
    length: first.size,
    sample_rate: settings.plan.sample_rate,
    noise_floor: settings.noise_floor(),
  }
}

// Raises the error to cover the difference from one more trial.
fn Transfer.allow_for(edit self, take difference: List<F64>) {
  raise(edit @disagreements, @ceilings_of(@differenced(difference)))
}

fn Transfer.differenced(self, take response: List<F64>) -> List<F64> {
  var samples = response
  for _ in 0..@differences { samples = changes(samples) }
  samples
}

fn Transfer.ceilings_of(self, samples: [F64]) -> List<Ceiling> {
  ceilings(samples, @continuum.size, @precision.group_size)
}

fn raise(edit worst: [Ceiling], others: [Ceiling]) {
  for at, other in others {
    worst[at].length = max(worst[at].length, other.length)
    worst[at].steepness = max(worst[at].steepness, other.steepness)
  }
}

// What comes after `sure_length` stands for what the ending loses, which no batch shows.
fn Transfer.average_of(self, batches: [List<F64>], sure_length: Size) -> Average {
  means = batches.map(batch => @differenced(batch))
  mean = List.filled_by(@length, n => means.sum(one => one[n]) / F64(means.size))
  ending = List.filled_by(@length, n => if n < sure_length { 0.0 } else { mean[n] })
  var disagreements = @ceilings_of(ending.map(x => x * (caution / batch_caution)))
  for one in means {
    raise(edit disagreements, @ceilings_of(List.filled_by(@length, n => one[n] - mean[n])))
  }

  Average { continuum: Continuum.new(mean, @continuum.size), disagreements }
}

pub fn Transfer.at(self, hz: F64) -> Prediction {
  frequency = hz / @sample_rate
  value = @continuum.at(frequency)
  error = @error_at(frequency, @disagreements, caution)
  best = @best_estimate(frequency, Estimate { value, error })

  // Each difference multiplied the gain by 2 sin(angle / 2), and added half a sample of delay.
  scale = (2.0 * (pi * frequency).sin()).powi(@differences)

  // Below the noise floor, the steps stop shrinking, or they'd never get past a null.
  least_length = max(best.error.length, @noise_floor * scale)
  to_notch = max(best.value.length, least_length) / best.value.steepness / tau
  Prediction {
    hz,
    precision: @precision,
    safe_step_hz: @sample_rate * (1.0 / F64(8 * @length + 256)).min_ignoring_nan(0.4 * to_notch),
    gain: value.length / scale,
    phase: value.phase - F64(@differences) * pi * (0.5 - frequency),
    delay: best.value.delay - F64(@differences) / 2.0,
    gain_error: error.length / scale,
    delay_error: best.delay_error(),
    may_be_null: best.may_be_null(),
  }
}

// A reading of a continuum, and how far off it may be. The delay may be off by `bias` as well.
data Estimate { value: Value, error: Ceiling, bias: F64 = 0.0 }

// The delay is a slope divided by the value, and either of them may be off.
fn Estimate.delay_error(self) -> F64 {
  (@error.steepness + @error.length / @value.length * @value.steepness) / @value.length + @bias
}

// If the gain may be 0 for all that's known, a notch could hide there with any delay at all.
fn Estimate.may_be_null(self) -> Bool { not (@error.length < @value.length) }

// A mean still has any error that all its trials share, as when a coefficient is so near 1 that it
// always rounds the same way. So it's only used where there's a bound on that.
fn Transfer.best_estimate(self, frequency: F64, one_trial: Estimate) -> Estimate {
  average = @average else return one_trial
  angle = tau * frequency
  if angle > highest_angle { return one_trial }

  value = average.continuum.at(frequency)
  spread = @error_at(frequency, average.disagreements, batch_caution)
  (epsilon, sharpness) = (@precision.epsilon, value.steepness / value.length)
  var best = one_trial

  // It's a small share of one trial's error, except in a notch that's only some last digits wide.
  if not one_trial.may_be_null() {
    share = 1.0 / 32.0 + 128.0 * epsilon * sharpness
    error = Ceiling {
      length: spread.length + share * one_trial.error.length,
      steepness: spread.steepness + share * one_trial.error.steepness,
    }

    best.improve(Estimate { value, error })
  }

  // Far down a high-pass's slope, that's too loose. There it's taken to move each zero by a last
  // digit toward the circle, and by more around it, if that's a small part of the way to the zero.
  moved = epsilon * max(sharpness, 1.0 / angle) / angle
  if moved < 0.25 {
    bias = 4.0 * epsilon * sharpness * sharpness + moved * value.delay.abs()
    best.improve(Estimate { value, error: spread, bias })
  }

  best
}

fn Estimate.improve(edit self, other: Estimate) {
  if other.delay_error() < @delay_error() { self = other }
}

// Returns how far off the continuum may be. It takes the two nearest groups, so that a frequency is
// never at the very edge of what's covered.
fn Transfer.error_at(self, frequency: F64, disagreements: [Ceiling], times: F64) -> Ceiling {
  count = disagreements.size
  boundary = (2.0 * frequency * F64(count)).round().to_int(0, count)
    else panic("a frequency is out of range")
  (below, above) = (disagreements[max(boundary - 1, 0)], disagreements[min(boundary, count - 1)])
  Ceiling {
    length: times * max(below.length, above.length) + @rounding,
    steepness: times * max(below.steepness, above.steepness)
      + @rounding * F64(@continuum.size) / 4.0,
  }
}

// Whether a tone came out as predicted. If it didn't, the filter isn't linear for that tone.
pub fn Prediction.explains(self, response: Response, settings: Settings, slack: F64 = 0.0) -> Bool {
  turn = (response.phase else @phase) - @phase
  miss = (response.gain * turn.cos() - @gain).hypot(response.gain * turn.sin())
  errors = @gain_error + response.gain_uncertainty + slack
  not (miss > 2.0 * settings.allowance(@gain, 1.0) + errors)
}

// Whether the error is well inside the accuracy that's promised for a delay of this many samples.
pub fn Prediction.is_accurate_for(self, delay: F64) -> Bool {
  @delay_error <= 0.4 * max(relative_accuracy * delay.abs(), absolute_accuracy)
}

// Whether the delay is good enough to compare with a limit of this many samples. A single's
// rounding often rules out the full accuracy, and then it's enough to know which side of the limit
// it's on.
pub fn Prediction.can_judge(self, limit: F64) -> Bool {
  @is_accurate_for(max(@delay.abs(), limit.abs()))
    or (@is_rough() and (@delay - limit).abs() > @delay_error)
}

// Whether a single's rounding leaves the delay less accurate than is promised for a double.
pub fn Prediction.is_blurred(self) -> Bool {
  @precision == :single and not @is_accurate_for(@delay)
}

// Whether the delay is blurred, but still worth having.
pub fn Prediction.is_rough(self) -> Bool { @is_blurred() and not @may_be_null }

pub fn Prediction.has_delay(self) -> Bool { @is_accurate_for(@delay) or @is_rough() }

// The error in the delay, with no allowance for luck.
pub fn Prediction.likely_delay_error(self) -> F64 { @delay_error / caution }

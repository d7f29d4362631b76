// A noisy filter's impulse response, with hundreds of times less noise than an impulse leaves in
// it.
//
// A Golay pair is two long runs of 1 and -1. If each is correlated with the output that it causes,
// the two results add up to exactly the impulse response, with the energy of the whole run.

import ./bench { Bench }
import ./filter { Trial }
import ./levels { are_finite, are_within, changes, last_quarter, mean, peak, rms }
import ./spectrum { ceilings, power_of_two_from }

// The mean of two measurements, and half of their difference. That has as much noise as the mean,
// and also shows how far the filter is from linear.
pub data Decoded {
  response: List<F64>,
  error: List<F64>,
  // If the output stops dead soon after a run, as it does with rounding alone, then whatever the
  // response has past this length is only that rounding.
  reach: Size,
  // How many times both were replaced by their changes, to make the response come to an end.
  differences: Int = 0,
}

// A stretch of the response stands clear of the noise if it's this many times the largest error.
const clearance = 2.5

const shortest_stretch = 4

// Returns the response through half of the longest trial, or none if the output wasn't finite.
// `is_bounded` says that a step settles, so that the filter doesn't integrate.
pub fn decode<State: Owned + Copy>(
  bench: Bench<State>,
  amplitude: F64,
  is_bounded: Bool,
) -> Decoded? {
  claim before Trial.feed(_, input, _) { are_within(input, amplitude) }

  // A run overshoots where no tone would, so a filter with little headroom needs a gentler one.
  full = try decode_at(bench, amplitude, is_bounded)
  gentle = try decode_at(bench, amplitude / 4.0, is_bounded)
  if rms(gentle.error) < rms(full.error) { gentle } else { full }
}

// The two measurements differ in their size and their runs, so that they share no distortion.
fn decode_at<State: Owned + Copy>(
  bench: Bench<State>,
  amplitude: F64,
  is_bounded: Bool,
) -> Decoded? {
  claim before Trial.feed(_, input, _) { are_within(input, amplitude) }

  var count = 1
  while 4 << count <= bench.settings.plan.max_samples { count += 1 }

  // Short and long lags take turns. In their plain order, a run is a few stretches over and over,
  // which would each be rounded in the same way.
  inward = List.filled_by(count, at => if at % 2 == 0 { at / 2 } else { count - 1 - at / 2 })
  upward = List.filled_by(count, at => if at % 2 == 0 { count / 2 + at / 2 } else { at / 2 })
  first = response_to_pair(bench, amplitude, inward.map(power => 1 << power), is_bounded)
  second = response_to_pair(bench, amplitude * 0.7, upward.map(power => 1 << power), is_bounded)
  (one, other) = (first.samples, second.samples)
  if not (are_finite(one) and are_finite(other)) { return none }

  Decoded {
    response: List.filled_by(one.size, n => one[n] / 2.0 + other[n] / 2.0),
    error: List.filled_by(one.size, n => one[n] / 2.0 - other[n] / 2.0),
    reach: max(first.reach, second.reach),
  }
}

data Response { samples: List<F64>, reach: Size }

// `lags` are the first few powers of two, and each order of them makes a different pair.
fn response_to_pair<State: Owned + Copy>(
  bench: Bench<State>,
  amplitude: F64,
  lags: [Size],
  is_bounded: Bool,
) -> Response {
  claim before Trial.feed(_, input, _) { are_within(input, amplitude) }

  (first_run, second_run) = pair_for(lags)
  length = bench.settings.plan.max_samples / 2
  var one = effect_of_run(bench, amplitude, first_run, length, is_bounded)
  var other = effect_of_run(bench, amplitude, second_run, length, is_bounded)

  reach = if is_bounded {
    2 * max(time_to_stop(one, length), time_to_stop(other, length))
  } else {
    length
  }

  // This undoes the steps that made the pair.
  for lag in reverse lags {
    for n in 0..one.size - lag {
      (one[n], other[n]) = ((one[n] + other[n]) / 2.0, (one[n + lag] - other[n + lag]) / 2.0)
    }
  }

  Response { samples: List.filled_by(length, n => (one[n] + other[n]) / 2.0), reach }
}

// Returns for how long the output goes on changing in its last `tail` samples.
fn time_to_stop(output: [F64], tail: Size) -> Size {
  (last, least) = (output[output.size - 1], 1e-11 * peak(output))
  output.last_items(tail).find_last_where(x => (x - last).abs() > least).map(at => at + 1) else 1
}

// Each step makes the sum and the difference of one run and a late copy of the other.
fn pair_for(lags: [Size]) -> (List<i8>, List<i8>) {
  var one = List.filled(1 << lags.size, i8(0))
  one[0] = 1
  var other = copy one
  for lag in lags {
    for n in reverse 0..one.size {
      late = if n < lag { 0 } else { other[n - lag] }
      (one[n], other[n]) = (one[n] + late, one[n] - late)
    }
  }

  (one, other)
}

// Returns the difference that a run makes to the output, until `tail` samples after it has ended.
// It's played both ways up, which cancels an offset, a warm start and the bias of truncation.
fn effect_of_run<State: Owned + Copy>(
  bench: Bench<State>,
  amplitude: F64,
  run: [i8],
  tail: Size,
  is_bounded: Bool,
) -> List<F64> {
  claim before Trial.feed(_, input, _) { are_within(input, amplitude) }

  upright = bench.filter.respond(samples_of(run, amplitude, tail))
  inverted = bench.filter.respond(samples_of(run, -amplitude, tail))
  var effect = List.filled_by(upright.size, n => (upright[n] / 2.0 - inverted[n] / 2.0) / amplitude)

  // Rounded feedback sticks a little way from rest, which would look like a very slow tail.
  stuck_at = mean(last_quarter(effect))
  if is_bounded and stuck_at.abs() > rms(last_quarter(effect)) / 2.0 {
    for n in run.size..effect.size { effect[n] -= stuck_at }
  }

  effect
}

fn samples_of(run: [i8], amplitude: F64, tail: Size) -> List<F64> {
  claim are_within(result, amplitude)

  List.filled_by(run.size + tail, n => {
    if n >= run.size { 0.0 } else if run[n] > 0 { amplitude } else { -amplitude }
  })
}

// Returns the response in a form that comes to an end, and a length after which it's lost in the
// noise. Each integrator takes one difference. If it never ends, the length is all of it.
pub fn Decoded.ended(self) -> (Decoded, Size) {
  var form = self
  while form.differences <= 2 {
    if form.length() is some(length) { return (form, length) }
    form = Decoded {
      ..form,
      response: changes(form.response),
      error: changes(form.error),
      differences: form.differences + 1,
    }
  }

  (self, @response.size)
}

// Works back from the end by halves, to the last stretch that has anything in it.
fn Decoded.length(self) -> Size? {
  var end = @response.size
  while end > shortest_stretch and not @stands_clear(end / 2, end) { end /= 2 }
  if end == @response.size { none } else { end + end / 2 }
}

// An echo shows best in the samples, and a faint ring in their transform.
fn Decoded.stands_clear(self, start: Size, end: Size) -> Bool {
  if start >= @reach { return false }

  (response, error) = (@response[start..end], @error[start..end])
  if peak(response) > clearance * peak(error) { return true }

  size = power_of_two_from(max(end - start, 256))
  (found, noise) = (ceilings(tapered(response), size, 64), ceilings(tapered(error), size, 64))
  for at, group in found {
    nearby = noise[max(at - 1, 0)..min(at + 2, noise.size)]
    if nearby.all(other => group.length > clearance * other.length) { return true }
  }

  false
}

// Slow noise with sudden ends would spread over every frequency, by as much as chance made those.
fn tapered(samples: [F64]) -> List<F64> {
  List.filled_by(samples.size, n => {
    ramp = min(8.0 * F64(min(n + 1, samples.size - n)) / F64(samples.size), 1.0)
    samples[n] * ramp * ramp * (3.0 - 2.0 * ramp)
  })
}

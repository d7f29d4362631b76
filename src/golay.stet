// A noisy filter's impulse response, with hundreds of times less noise than an impulse leaves in
// it.
//
// A Golay pair is two long runs of 1 and -1. If each is correlated with the output that it causes,
// the two results add up to exactly the impulse response, with the energy of the whole run.

import ./bench { Bench }
import ./filter { Trial }
import ./levels { are_finite, are_within, changes, peak, rms }
import ./spectrum { ceilings, power_of_two_from }

// The mean of two measurements, and half of their difference. That has as much noise as the mean,
// and also shows how far the filter is from linear.
pub data Decoded {
  response: List<F64>,
  error: List<F64>,
  // How many times both were replaced by their changes, to make the response come to an end.
  differences: Int = 0,
}

// A stretch of the response stands clear of the noise if it's this many times the largest error.
const clearance = 2.5

const shortest_stretch = 4

// Returns the response through half of the longest trial, or none if the output wasn't finite.
pub fn decode<State: Owned + Copy>(bench: Bench<State>, amplitude: F64) -> Decoded? {
  claim before Trial.feed(_, input, _) { are_within(input, amplitude) }

  // A run overshoots where no tone would, so a filter with little headroom needs a gentler one.
  full = try decode_at(bench, amplitude)
  gentle = try decode_at(bench, amplitude / 4.0)
  if rms(gentle.error) < rms(full.error) { gentle } else { full }
}

// The two measurements differ in their size, sign and runs, so that they share no distortion.
fn decode_at<State: Owned + Copy>(bench: Bench<State>, amplitude: F64) -> Decoded? {
  claim before Trial.feed(_, input, _) { are_within(input, amplitude) }

  var lags: List<Size> = [1]
  while 8 * lags[lags.size - 1] <= bench.settings.plan.max_samples {
    lags.push(2 * lags[lags.size - 1])
  }

  first = response_to_pair(bench, amplitude, lags)
  second = response_to_pair(bench, amplitude * -0.7, lags.sorted_by(lag => lag % 3))
  if not (are_finite(first) and are_finite(second)) { return none }

  Decoded {
    response: List.filled_by(first.size, n => first[n] / 2.0 + second[n] / 2.0),
    error: List.filled_by(first.size, n => first[n] / 2.0 - second[n] / 2.0),
  }
}

// `lags` are the first few powers of two, and each order of them makes a different pair.
fn response_to_pair<State: Owned + Copy>(
  bench: Bench<State>,
  amplitude: F64,
  lags: [Size],
) -> List<F64> {
  claim before Trial.feed(_, input, _) { are_within(input, amplitude) }

  (first_run, second_run) = pair_for(lags)
  length = bench.settings.plan.max_samples / 2
  var one = effect_of_run(bench, amplitude, first_run, length)
  var other = effect_of_run(bench, amplitude, second_run, length)

  // This undoes the steps that made the pair.
  for lag in reverse lags {
    for n in 0..one.size - lag {
      (one[n], other[n]) = ((one[n] + other[n]) / 2.0, (one[n + lag] - other[n + lag]) / 2.0)
    }
  }

  List.filled_by(length, n => (one[n] + other[n]) / 2.0)
}

// Each step makes the sum and the difference of one run and a late copy of the other.
fn pair_for(lags: [Size]) -> (List<i8>, List<i8>) {
  var one = List.filled(1 << lags.size, i8(0))
  one[0] = 1
  var other = copy one
  for lag in lags {
    for n in reverse 0..one.size {
      late = if n < lag { 0 } else { other[n - lag] }
      (one[n], other[n]) = (one[n] + late, one[n] - late)
    }
  }

  (one, other)
}

// Returns the difference that a run makes to the output, until `tail` samples after it has ended.
fn effect_of_run<State: Owned + Copy>(
  bench: Bench<State>,
  amplitude: F64,
  run: [i8],
  tail: Size,
) -> List<F64> {
  claim before Trial.feed(_, input, _) { are_within(input, amplitude) }

  input = List.filled_by(run.size + tail, n => {
    if n >= run.size { 0.0 } else if run[n] > 0 { amplitude } else { -amplitude }
  })

  output = bench.filter.respond(input)
  List.filled_by(output.size, n => (output[n] - bench.idle[n]) / amplitude)
}

// Returns the response in a form that comes to an end, and a length after which it's lost in the
// noise. Each integrator takes one difference. If it never ends, the length is all of it.
pub fn Decoded.ended(self) -> (Decoded, Size) {
  var form = self
  while form.differences <= 2 {
    if form.length() is some(length) { return (form, length) }
    form = Decoded {
      response: changes(form.response),
      error: changes(form.error),
      differences: form.differences + 1,
    }
  }

  (self, @response.size)
}

// Works back from the end by halves, to the last stretch that has anything in it.
fn Decoded.length(self) -> Size? {
  var end = @response.size
  while end > shortest_stretch and not @stands_clear(end / 2, end) { end /= 2 }
  if end == @response.size { none } else { end + end / 2 }
}

// An echo shows best in the samples, and a faint ring in their transform.
fn Decoded.stands_clear(self, start: Size, end: Size) -> Bool {
  (response, error) = (@response[start..end], @error[start..end])
  if peak(response) > clearance * peak(error) { return true }

  size = power_of_two_from(max(end - start, 256))
  (found, noise) = (ceilings(response, size, 64), ceilings(error, size, 64))
  for at, group in found {
    nearby = noise[max(at - 1, 0)..min(at + 2, noise.size)]
    if nearby.all(other => group.length > clearance * other.length) { return true }
  }

  false
}

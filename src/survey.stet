// The first look at a filter: an impulse and a step, each followed for the longest trial. They show
// how long a tone has to wait, which the tone can't tell by itself, since the output looks steady
// until a delayed copy of the input arrives.

import math
import ./bench { Bench }
import ./drift { drifting_tone }
import ./filter { Trial }
import ./golay { decode }
import ./levels {
  are_finite, are_within, changes, fades_steadily, last_quarter, mean, peak, range, second_half,
  second_quarter,
}
import ./noise { Noise }
import ./plan { Settings }
import ./reading { Reading }
import ./response { Response }
import ./settle { averaged_window, first_length }
import ./sweep { first_tones }
import ./tone { Tone }
import ./transfer { Transfer, noisy_transfer, transfer_of }

pub data Impulse {
  // The response to an impulse, divided by its amplitude. It stays at the last sample's level.
  // Any noise is left in, up to where the response sinks into it.
  samples: List<F64>,
  // The time from the impulse to the largest sample, in seconds.
  peak_delay: F64,
}

pub data Survey {
  amplitude: F64,
  // Whether the plan allows noise, and the filter has some.
  is_noisy: Bool,
  // The RMS of any noise that only comes with a signal, as rounding's does.
  rounding: F64,
  // For how many samples a change in the input goes on changing the output.
  memory: Size,
  // A tone that changes after it would have been measured, or stops being finite.
  drifting: Tone?,
  // How long a tone has to play. That's the memory, or the longest trial if one drifts.
  wait: Size,
  impulse: Reading<Impulse>,
  // The impulse response for as long as it changes at all, even if it hasn't settled, and divided
  // by the amplitude. It's empty if it isn't finite.
  ringing: List<F64>,
  // The response at 0 Hz, which is where the step ends up.
  constant: Reading<Response>,
  // It's none unless the filter is linear and computed in floating point, or is noisy.
  transfer: Transfer?,
  leftover: Leftover,
}

// What may still be ringing when a tone ends, in a filter that's too slow for the longest trial.
// Each part is a fraction of the amplitude.
pub data Leftover { of_impulse: F64, of_initial_state: F64 }

// Returns how much of a tone's window may be a ring. A tone rings a filter harder the nearer it is
// to the ring's frequency, but what's nearer than one cycle to a window is taken for the tone
// itself.
pub fn Leftover.in_window_of(self, tone: Tone) -> F64 {
  @of_impulse * F64(tone.window) + @of_initial_state
}

pub fn survey<State: Owned + Copy>(bench: Bench<State>, amplitude: F64) -> Survey {
  claim identical(result.amplitude, amplitude)
  claim before Trial.feed(_, input, _) { are_within(input, amplitude) }

  settings = bench.settings
  length = settings.plan.max_samples
  impulse = bench.effect_of(:impulse, amplitude, length)
  step = bench.effect_of(:step, amplitude, length)

  // The step matters for a filter that swallows an impulse, as a median or a debouncer does.
  noise = settings.noise_floor() * amplitude
  impulse_memory = memory_of(impulse, noise)
  step_memory = memory_of(changes(step), noise)
  plain_memory = max(impulse_memory, step_memory)
  (hiss, tone_noise) =
    (idle_noise(bench, amplitude), noise_of_tones(bench, amplitude, plain_memory))
  is_noisy = hiss > 0.0 or tone_noise > 0.0
  constant = read_step(bench, step, step_memory, amplitude, is_noisy)
  Model { memory, ringing, transfer } = if is_noisy {
    model_in_noise(bench, amplitude, plain_memory, constant is :settled(_))
  } else {
    Model {
      memory: plain_memory,
      ringing: ringing_of(impulse, noise).map(x => x / amplitude),
      transfer: transfer_of(bench, amplitude, impulse),
    }
  }

  drifting = drifting_tone(bench, amplitude, memory, ringing)
  start = min(max(memory, settings.plan.shortest_trial()), length / 2)
  leftover = Leftover {
    of_impulse: ring_from(start, impulse, noise, transfer is not none and not is_noisy) / amplitude,
    of_initial_state: ring_from(start, bench.idle, noise) / amplitude,
  }

  Survey {
    amplitude,
    is_noisy,
    rounding: if tone_noise > 2.0 * hiss { tone_noise } else { 0.0 },
    memory,
    drifting,
    wait: if drifting is none { memory } else { length },
    impulse: read_impulse(bench, impulse, impulse_memory, amplitude, is_noisy),
    ringing,
    constant,
    transfer,
    leftover,
  }
}

// What the impulse response shows. Each part is as in a Survey.
data Model { memory: Size, ringing: List<F64>, transfer: Transfer? }

// The ring of a narrow peak is faint, and would be lost in the noise after a plain impulse.
fn model_in_noise<State: Owned + Copy>(
  bench: Bench<State>,
  amplitude: F64,
  plain_memory: Size,
  is_bounded: Bool,
) -> Model {
  claim before Trial.feed(_, input, _) { are_within(input, amplitude) }

  decoded = decode(bench, amplitude, is_bounded)
    else return Model { memory: plain_memory, ringing: [], transfer: none }
  (ended, length) = decoded.ended()

  // Only an integrator stays at its last sample's level.
  var ringing = copy decoded.response[..length]
  if ended.differences == 0 { ringing.push(0.0) }
  transfer = noisy_transfer(ended, length, bench.settings)
  Model { memory: max(plain_memory, length), ringing, transfer }
}

// Returns the largest RMS of any of the first tones' noise. Rounding may repeat with all but a few.
fn noise_of_tones<State: Owned + Copy>(bench: Bench<State>, amplitude: F64, memory: Size) -> F64 {
  claim before Trial.feed(_, input, _) { are_within(input, amplitude) }

  most = bench.settings.plan.max_noise else return 0.0
  length = first_length(memory, bench.settings.plan)
  var largest = 0.0
  for tone in first_tones(bench.settings) {
    if tone.is_constant() { continue }
    :settled(averaged) = averaged_window(bench, tone, amplitude, length, most) else continue
    if averaged.noise.is_lasting() { largest = max(largest, averaged.noise.rms) }
  }

  largest
}

// Returns the RMS of the noise that there is with no input, if the plan allows any.
fn idle_noise<State: Owned + Copy>(bench: Bench<State>, amplitude: F64) -> F64 {
  if bench.settings.plan.max_noise is none or not are_finite(bench.idle) { return 0.0 }

  noise = noise_in(bench.idle, amplitude, bench.settings)
  if noise.is_lasting() { noise.rms } else { 0.0 }
}

// Returns the noise through the second half of a trial that should end at one level.
fn noise_in(output: [F64], amplitude: F64, settings: Settings) -> Noise {
  half = second_half(output)
  Noise.about_level(half).above(settings.least_noise(half, amplitude))
}

fn memory_of(response: [F64], noise: F64) -> Size {
  if not are_finite(response) { return response.size }

  // If the response grows toward the end, there's no telling when it's over.
  ripple = range(last_quarter(response)).swing()
  if ripple > 2.0 * range(second_quarter(response)).swing() + noise { return response.size }

  // A limit cycle never dies away, so it isn't waited for.
  time_to_rest(response, noise, ignoring: 3.0 * ripple)
}

fn ringing_of(response: [F64], noise: F64) -> [F64] {
  response.first_items(if are_finite(response) { time_to_rest(response, noise) + 1 } else { 0 })
}

// Returns the size of a ring from `start` on, or 0 if it comes to rest in time. What doesn't fade
// may be a limit cycle or noise, which do count as distortion, but a linear response has neither.
fn ring_from(start: Size, response: [F64], noise: F64, is_linear: Bool = false) -> F64 {
  is_ringing = are_finite(response)
    and time_to_rest(response, noise) > response.size / 2
    and (is_linear or fades_steadily(response))
  if is_ringing { range(response[start..]).swing() } else { 0.0 }
}

// Returns the length after which a response's distances from its last level add up to no more than
// `noise`. It's the sum that counts, because a faint ring that lasts long makes a tall peak.
fn time_to_rest(response: [F64], noise: F64, ignoring: F64 = 0.0) -> Size {
  rest = response[response.size - 1]
  var remaining = 0.0
  for n, x in reverse response {
    remaining += max(0.0, (x - rest).abs() - ignoring)
    if remaining > noise { return n + 1 }
  }

  0
}

fn read_impulse<State: Owned + Copy>(
  bench: Bench<State>,
  response: [F64],
  memory: Size,
  amplitude: F64,
  is_noisy: Bool,
) -> Reading<Impulse> {
  if not are_finite(response) { return :inconclusive(:not_finite) }
  noise = settled_noise(bench, response, amplitude, is_noisy) else return :inconclusive(:unsettled)

  var samples = response.first_items(memory + 1).map(x => x / amplitude)
  if noise.rms > 0.0 {
    level = mean(second_half(response))
    samples.push(if level.abs() > noise.uncertainty { level / amplitude } else { 0.0 })
  }

  height = peak(samples)
  peak_at = samples.find_where(x => x.abs() == height) else panic("a sample is the largest")
  :settled(Impulse { samples, peak_delay: F64(peak_at) / bench.settings.plan.sample_rate })
}

fn read_step<State: Owned + Copy>(
  bench: Bench<State>,
  response: [F64],
  memory: Size,
  amplitude: F64,
  is_noisy: Bool,
) -> Reading<Response> {
  if not are_finite(response) { return :inconclusive(:not_finite) }
  noise = settled_noise(bench, response, amplitude, is_noisy) else return :inconclusive(:unsettled)

  settings = bench.settings
  if noise.rms > 0.0 {
    level = mean(second_half(response))
    return :settled(Response.to_noisy_constant(level, amplitude, settings.noise_floor(), noise))
  }

  // The delay at 0 Hz is the area between the step response and its final level.
  level = mean(last_quarter(response))
  lag = math.sum_of(response.first_items(memory), x => 1.0 - x / level)
  constant = Response.to_constant(level / amplitude, settings.noise_floor())
  :settled(constant.with_delay(lag, settings.plan.sample_rate))
}

// Returns the noise about the level that a response has settled at, or none if it hasn't.
fn settled_noise<State: Owned + Copy>(
  bench: Bench<State>,
  response: [F64],
  amplitude: F64,
  is_noisy: Bool,
) -> Noise? {
  settings = bench.settings
  is_level = is_steady(response, amplitude, settings)
  if is_level and not is_noisy { return Noise {} }

  // Taking away the idle output added its noise, which counts against the level but isn't heard.
  most = try settings.plan.max_noise
  noise = noise_in(response, amplitude, settings)
  heard =
    noise_in(List.filled_by(response.size, n => response[n] + bench.idle[n]), amplitude, settings)
  allowance = settings.allowance(mean(second_half(response)).abs(), amplitude)
  if not (is_level or (heard.rms <= most and noise.is_steady(allowance))) { return none }

  Noise { ..noise, rms: if heard.is_even { heard.rms } else { noise.rms } }
}

// Whether the output holds one level through the second half of a trial.
fn is_steady(output: [F64], amplitude: F64, settings: Settings) -> Bool {
  half = second_half(output)
  2.0 * range(half).swing() <= settings.allowance(mean(half).abs(), amplitude)
}

// The gain, phase, delay and distortion at one frequency.

import math { pi }
import ./levels { mean, peak, to_decibels }
import ./noise { Noise }
import ./tone { Tone }

pub data Response {
  // The amplitude of the output at the tone's frequency, divided by that of the input.
  gain: F64,
  // The same in decibels. It's rounded to four places, so that a gain of 1 meets a limit of 0 dB.
  gain_db: F64,
  // In radians, from -pi to pi, and negative for a lag. It's none below the noise floor, or if the
  // gain is within its uncertainty of 0.
  phase: F64?,
  // The group delay in seconds, rounded to a thousandth of a sample. It's none below the noise
  // floor, or if it couldn't be measured well enough.
  delay: F64? = none,
  // The RMS of the rest of the output, apart from its offset, divided by the RMS of the tone in it.
  // It's 0 if that rest is below the noise floor, or may be a ring that hasn't died away.
  distortion: F64,
  // The same, counting those too. It's 0 only for a double's own rounding.
  raw_distortion: F64,
  // The RMS of what doesn't repeat, in the output's own units. It's 0 unless the plan has a
  // `max_noise`, and so are the uncertainties.
  noise: F64 = 0.0,
  // How far `gain` and `delay` may be from what an endless trial would average to, in their units.
  gain_uncertainty: F64 = 0.0,
  delay_uncertainty: F64 = 0.0,
}

// A fraction of a signal that's this small is in the last few digits of a double.
const last_digits = 1e-13

// Splits one window of settled output into an offset, the tone and the rest. The window holds whole
// cycles, so none of the three leaks into another. `leftover` is how much of it may be a ring, as a
// fraction of the amplitude. If the window is a mean, `noise` is what there was about it.
internal fn Response.to_tone(
  tone: Tone,
  amplitude: F64,
  output: [F64],
  noise_floor: F64,
  leftover: F64,
  noise: Noise,
) -> Response {
  proved require output.size == tone.window

  // The samples are scaled to about 1, so that their squares can't overflow or vanish.
  unit = max(peak(output), F64.smallest_normal())
  offset = mean(output) / unit
  wave = output.map(x => x / unit - offset)

  cosines = tone.cosines()
  sines = tone.sines()
  mean_square = if tone.is_nyquist() { 1.0 } else { 0.5 }
  energy = mean_square * F64(tone.window)
  in_phase = math.dot(wave, cosines) / energy
  leading = if tone.is_nyquist() { 0.0 } else { -math.dot(wave, sines) / energy }

  rest = List.filled_by(wave.size, n => wave[n] - in_phase * cosines[n] + leading * sines[n])

  // A listener hears the noise that averaging took out.
  rest_rms = (math.dot(rest, rest) / F64(rest.size) + (noise.removed / unit).powi(2)).sqrt()
  size = in_phase.hypot(leading)
  is_faint = rest_rms * unit <= (noise_floor + leftover) * amplitude
  is_rounding = is_faint and rest_rms * unit <= last_digits * max(amplitude, unit)
  raw_distortion = if is_rounding { 0.0 } else { rest_rms / (size * mean_square.sqrt()) }
  Response {
    ..Response.clean(size * unit / amplitude, leading.atan2(in_phase), noise_floor),
    distortion: if is_faint { 0.0 } else { raw_distortion },
    raw_distortion,
  }.with_noise(noise, amplitude)
}

fn Response.with_noise(self, noise: Noise, amplitude: F64) -> Response {
  gain_uncertainty = noise.uncertainty / amplitude
  phase = if @gain <= gain_uncertainty { none } else { @phase }
  Response { ..self, phase, noise: noise.rms, gain_uncertainty }
}

// `level` is how far a constant input of 1 moves the output.
internal fn Response.to_constant(level: F64, noise_floor: F64) -> Response {
  Response.clean(level.abs(), if level < 0.0 { pi } else { 0.0 }, noise_floor)
}

// `level` is how far a constant input of `amplitude` moves the output's mean.
internal fn Response.to_noisy_constant(
  level: F64,
  amplitude: F64,
  noise_floor: F64,
  noise: Noise,
) -> Response {
  raw_distortion = noise.rms / level.abs()
  Response {
    ..Response.to_constant(level / amplitude, noise_floor),
    distortion: if noise.rms <= noise_floor * amplitude { 0.0 } else { raw_distortion },
    raw_distortion,
  }.with_noise(noise, amplitude)
}

// Returns the RMS of the distortion that repeats, in the output's own units.
internal fn Response.repeating_rest(self, amplitude: F64) -> F64 {
  rest = @raw_distortion * @gain * amplitude / (2.0).sqrt()
  if rest > @noise { (rest - @noise).sqrt() * (rest + @noise).sqrt() } else { 0.0 }
}

internal fn Response.with_delay(self, samples: F64, sample_rate: F64) -> Response {
  if @phase is none or not samples.is_finite() { return self }

  Response { ..self, delay: rounded_seconds(samples, sample_rate) }
}

// Both are in samples. The uncertainty also covers the delay's own rounding.
internal fn Response.with_uncertain_delay(
  self,
  samples: F64,
  uncertainty: F64,
  sample_rate: F64,
) -> Response {
  Response {
    ..@with_delay(samples, sample_rate),
    delay_uncertainty: (uncertainty + 0.0005) / sample_rate,
  }
}

pub fn rounded_seconds(samples: F64, sample_rate: F64) -> F64 { rounded(samples, 3) / sample_rate }

fn Response.clean(gain: F64, phase: F64, noise_floor: F64) -> Response {
  Response {
    gain,
    gain_db: rounded(to_decibels(gain), 4),
    phase: if gain > noise_floor { phase } else { none },
    distortion: 0.0,
    raw_distortion: 0.0,
  }
}

// Adding 0 turns -0 into 0.
fn rounded(x: F64, places: u8) -> F64 { x.round_to(places) + 0.0 }

// Tones that fit a whole number of cycles into a window of samples, so that no part of a cycle
// leaks into a measurement.

import math { tau }

// A tone with a shorter period is repeated until it fills this many samples.
pub const shortest_window = 256

// A cosine that makes exactly `cycles` cycles in `window` samples. At 0 Hz it's a constant.
pub type Tone {
  pub readonly hz: F64,
  pub readonly cycles: Size,
  pub readonly window: Size,
  pitch: Pitch,
}
  claim @window > 0 and 2 * @cycles <= @window
  // The window holds whole cycles of the frequency that's reported.
  claim @pitch.period > 0 and @cycles * @pitch.period == @pitch.cycles * @window
  claim identical(@hz, @pitch.sample_rate * F64(@pitch.cycles) / F64(@pitch.period))

pub Tone is Equal

// A frequency, as a fraction of the sample rate.
data Pitch { sample_rate: F64, cycles: Size, period: Size }

fn Pitch.hz(self) -> F64 { @sample_rate * F64(@cycles) / F64(@period) }

// Returns the tone from `low_hz` to `high_hz` that has the shortest period, or none if no tone
// there repeats within `longest_period` samples.
internal fn Tone.between(
  low_hz: F64,
  high_hz: F64,
  sample_rate: F64,
  longest_period: Size,
) -> Tone? {
  claim if result is some(tone) { low_hz <= tone.hz <= high_hz }
  claim if result is some(tone) { identical(tone.pitch.sample_rate, sample_rate) }

  constant = Pitch { sample_rate, cycles: 0, period: 1 }
  nyquist = Pitch { sample_rate, cycles: 1, period: 2 }
  if low_hz <= constant.hz() <= high_hz { return repeated(constant) }
  if low_hz <= nyquist.hz() <= high_hz { return repeated(nyquist) }

  // This walks down the Stern-Brocot tree. The simplest fraction between two neighbors there is the
  // sum of their numerators over the sum of their denominators.
  var below_cycles = 0, below_period = 1, above_cycles = 1, above_period = 2
  while below_period + above_period <= longest_period {
    cycles = below_cycles + above_cycles
    period = below_period + above_period
    pitch = Pitch { sample_rate, cycles, period }
    if low_hz <= pitch.hz() <= high_hz { return repeated(pitch) }
    if pitch.hz() < low_hz {
      (below_cycles, below_period) = (cycles, period)
    } else {
      (above_cycles, above_period) = (cycles, period)
    }
  }

  none
}

fn repeated(pitch: Pitch) -> Tone {
  require pitch.period > 0, 2 * pitch.cycles <= pitch.period

  repeats = shortest_window.ceil_div(pitch.period)
  Tone { hz: pitch.hz(), cycles: pitch.cycles * repeats, window: pitch.period * repeats, pitch }
}

internal fn Tone.is_constant(self) -> Bool { @cycles == 0 }

// At half the sample rate, the samples only alternate in sign.
internal fn Tone.is_nyquist(self) -> Bool { 2 * @cycles == @window }

// Returns the phase at sample `n`, in radians. The whole cycles are dropped in integers, so the
// tone repeats exactly however long it plays.
internal fn Tone.phase_at(self, n: Size) -> F64 {
  tau * F64(i128(@cycles) * n % @window) / F64(@window)
}

// Returns one window of the tone, at an amplitude of 1.
internal fn Tone.cosines(self) -> List<F64> {
  claim result.size == @window
  claim every x in result { x.abs() <= 1.0 }

  List.filled_by(@window, n => {
    // The prover doesn't know the range of a cosine.
    x = @phase_at(n).cos()
    if x.abs() <= 1.0 { x } else { panic("a cosine is from -1 to 1") }
  })
}

// Returns the part of one window that's at the tone's frequency.
internal fn Tone.part_of(self, window: [F64]) -> List<F64> {
  (cosines, sines) = (@cosines(), @sines())
  share = (if @is_nyquist() { 1.0 } else { 2.0 }) / F64(@window)
  even = math.sum_of_pairs(window, cosines, (x, cosine) => share * x * cosine)
  odd = math.sum_of_pairs(window, sines, (x, sine) => share * x * sine)
  List.filled_by(@window, n => even * cosines[n] + odd * sines[n])
}

internal fn Tone.sines(self) -> List<F64> {
  claim result.size == @window

  List.filled_by(@window, n => @phase_at(n).sin())
}

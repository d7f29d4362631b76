// Probes three versions of one low-pass filter against the same limits.

import math { tau }
import prober { Band, Curve, Plan }

const sample_rate = 48_000.0

// A second-order low-pass at 1 kHz, with its last two inputs and outputs.
type LowPass {
  gain: F64,
  feedback: (F64, F64),
  inputs: (F64, F64) = (0.0, 0.0),
  outputs: (F64, F64) = (0.0, 0.0),
}

fn LowPass.new(resonance: F64) -> LowPass {
  angle = tau * 1000.0 / sample_rate
  damping = angle.sin() / (2.0 * resonance)
  scale = 1.0 + damping
  LowPass {
    gain: (1.0 - angle.cos()) / (2.0 * scale),
    feedback: (2.0 * angle.cos() / scale, (damping - 1.0) / scale),
  }
}

fn LowPass.step(edit self, x: F64) -> F64 {
  y = @gain * (x + 2.0 * @inputs.0 + @inputs.1)
    + @feedback.0 * @outputs.0
    + @feedback.1 * @outputs.1
  @inputs = (x, @inputs.0)
  @outputs = (y, @outputs.0)
  y
}

fn LowPass.step_and_limit(edit self, x: F64) -> F64 { @step(x).clamp(-1.0, 1.0) }

fn print_curve(curve: Curve) {
  Console.print("        Hz  gain in dB  delay in ms")
  for at, point in curve.points {
    if at % 5 != 0 { continue }
    :settled(response) = point.response else continue
    delay = response.delay.map(seconds => (1000.0 * seconds).to_fixed(3)) else "-"
    bar = "#".repeat(((response.gain_db + 60.0) / 2.0).round().to_int_clamped(0, 40))
    columns = point.tone.hz.to_fixed(0).pad_start(10)
      + (response.gain_db.round_to(2) + 0.0).to_fixed(2).pad_start(12)
    Console.print("{columns}{delay.pad_start(13)}  {bar}")
  }
}

fn main() {
  pass_band = Band {
    low_hz: 20.0,
    high_hz: 500.0,
    min_gain_db: -0.5,
    max_gain_db: 0.5,
    max_delay: 0.0003,
    max_distortion: 0.01,
  }

  stop_band = Band { low_hz: 8000.0, high_hz: 16_000.0, max_gain_db: -35.0 }
  plan = Plan { sample_rate, bands: [pass_band, stop_band] }

  flat = prober.probe(LowPass.new(0.707), LowPass.step, plan)
  Console.print("Flat: {flat}")
  print_curve(flat.curves[0])

  Console.print("\nResonant: {prober.probe(LowPass.new(8.0), LowPass.step, plan)}")

  limited = prober.probe(LowPass.new(0.707), LowPass.step_and_limit, Plan {
    ..plan,
    amplitudes: [0.5, 2.0],
  })

  Console.print("\nLimited: {limited}")
}

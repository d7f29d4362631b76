#!/bin/sh
# Uses the package from another project, which may do less with its types than its own tests may.
set -eu
package=$PWD
scratch=$(mktemp -d)
trap 'rm -rf "$scratch"' EXIT
cd "$scratch"
stet new user tool empty >/dev/null
cd user
stet add "$package" dsp/prober >/dev/null

cat >src/main.stet <<'END'
import dsp/prober { Band, Plan }
import random

fn smooth(edit level: F64, x: F64) -> F64 {
  level += 0.1 * (x - level)
  level
}

fn main() {
  bands = [Band { low_hz: 100.0, high_hz: 500.0, max_gain_db: -15.0 }]
  report = prober.probe(0.0, smooth, Plan { sample_rate: 1000.0, bands, max_samples: 40_000 })
  curve = report.curves[0]
  are_comparable = report.scaling == :holds and curve.nearest(100.0) == curve.points[0]
  Console.print("{report.verdict.name} {are_comparable}")

  // This one has the default length of trial.
  noisy = prober.probe((0.0, random.new(1)), hiss, Plan { sample_rate: 1000.0, bands, max_noise: 0.001 })
  noise = noisy.curves[0].largest_noise() else 0.0
  Console.print("{noisy.verdict.name} {noise.to_fixed(4)}")

  // These are the longest recordings that the default trial allows, and one ends with a howl.
  square = List.filled_by(50, n => if n % 10 < 5 { 1.0 } else { -1.0 })
  recordings = [List.filled(250_000, 0.5), List.filled(249_950, 0.0) + square]
  howling = prober.probe((0.0, 0.0), resonate, Plan {
    sample_rate: 1000.0,
    bands: [Band { low_hz: 10.0, high_hz: 200.0 }],
    recordings,
  })

  Console.print("{howling.verdict.name} {howling.silences[4].after == :recording(1)}")
  for line in "{howling}".lines() {
    if line.contains("recording") { Console.print(line.trim()) }
  }
}

fn resonate(edit last: (F64, F64), x: F64) -> F64 {
  y = (0.1 * x + 1.5 * last.0 - 0.8 * last.1 + 1.0).floor_mod(2.0) - 1.0
  last = (y, last.0)
  y
}

fn hiss(edit state: (F64, random.Rng), x: F64) -> F64 {
  smooth(edit state.0, x) + 0.001 * (state.1.float() - 0.5)
}
END

test "$(stet run src/main.stet)" = "passed true
passed 0.0003
failed true
amplitude 1: after recording 1 and silence, the output kept oscillating at 333.33 Hz, with amplitude 0.82902"

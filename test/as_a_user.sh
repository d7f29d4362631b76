#!/bin/sh
# Uses the package from another project, which may do less with its types than its own tests may.
set -eu
package=$PWD
scratch=$(mktemp -d)
trap 'rm -rf "$scratch"' EXIT
cd "$scratch"
stet new user tool empty >/dev/null
cd user
stet add "$package" dsp/prober >/dev/null

cat >src/main.stet <<'END'
import dsp/prober { Band, Plan }
import random

fn smooth(edit level: F64, x: F64) -> F64 {
  level += 0.1 * (x - level)
  level
}

fn main() {
  bands = [Band { low_hz: 100.0, high_hz: 500.0, max_gain_db: -15.0 }]
  report = prober.probe(0.0, smooth, Plan { sample_rate: 1000.0, bands, max_samples: 40_000 })
  curve = report.curves[0]
  are_comparable = report.scaling == :holds and curve.nearest(100.0) == curve.points[0]
  Console.print("{report.verdict.name} {are_comparable}")

  // This one has the default length of trial.
  noisy = prober.probe((0.0, random.new(1)), hiss, Plan { sample_rate: 1000.0, bands, max_noise: 0.001 })
  noise = noisy.curves[0].largest_noise() else 0.0
  Console.print("{noisy.verdict.name} {noise.to_fixed(4)}")
}

fn hiss(edit state: (F64, random.Rng), x: F64) -> F64 {
  smooth(edit state.0, x) + 0.001 * (state.1.float() - 0.5)
}
END

test "$(stet run src/main.stet)" = "passed true
passed 0.0003"

// The group delay at a noisy tone, from the tones beside it.
//
// Noise calls for neighbors that are far apart, and a curving response for ones that are close. So
// this fits a curve through two on each side, and closes in while the curving is the larger error.

import math { pi }

// A tone's gain and phase, and how far off the two together may be. `angle` is its distance from
// the center, in radians a sample.
pub data Sample { angle: F64, gain: F64, phase: F64, error: F64 }

// A delay in samples, and the two parts of its uncertainty.
pub data Slope { delay: F64, from_noise: F64, from_bend: F64 }

pub fn Slope.uncertainty(self) -> F64 { @from_noise + @from_bend }

// `inner` and `outer` each have a neighbor on one side or both.
pub fn Slope.new(center: Sample, inner: [Sample], outer: [Sample]) -> Slope {
  require not inner.is_empty()

  // The bulk of the delay is taken out first, which leaves less of a curve. Half cycles are dropped
  // as well as whole ones, since the sign flips at a null in the gain.
  (first, last) = (inner[0], if inner.size > 1 { inner[1] } else { center })
  turn = (last.phase - first.phase + pi / 2.0).floor_mod(pi) - pi / 2.0
  bulk = -turn / (last.angle - first.angle)

  rough = derivative(center, inner, bulk)
  fine = derivative(center, inner + outer, bulk)
  Slope {
    delay: bulk - fine.imaginary,
    from_noise: fine.error,
    from_bend: (fine.real - rough.real).hypot(fine.imaginary - rough.imaginary),
  }
}

// Whether closer neighbors would make the delay much surer, where it isn't within 0.2% already.
pub fn Slope.is_bent(self) -> Bool {
  @from_bend > max(2.0 * @from_noise, 0.002 * max(@delay.abs(), 1.0))
}

// Whether the response is too jagged for neighbors that are `reach` away to show its bend at all.
pub fn Slope.is_jagged(self, reach: F64) -> Bool {
  not ((@from_bend - @from_noise) * reach <= 0.05)
}

data Derivative { real: F64, imaginary: F64, error: F64 }

// Returns the slope of the polynomial through the response, as a fraction of that at the center.
// Unlike the phase alone, the whole response is smooth across a notch.
fn derivative(center: Sample, neighbors: [Sample], bulk: F64) -> Derivative {
  var real = 0.0, imaginary = 0.0, weights = 0.0, error = 0.0
  for at, sample in neighbors {
    var weight = 1.0 / sample.angle
    for other_at, other in neighbors {
      if other_at != at { weight *= other.angle / (other.angle - sample.angle) }
    }

    turn = sample.phase - center.phase + bulk * sample.angle
    real += weight * sample.gain / center.gain * turn.cos()
    imaginary += weight * sample.gain / center.gain * turn.sin()
    weights += weight
    error = error.hypot(weight * sample.error)
  }

  error = error.hypot(real.hypot(imaginary) * center.error) / (center.gain - center.error)
  Derivative { real: real - weights, imaginary, error }
}

// Gain limits on echoes, which have more peaks and dips than can each be given a tone.

import math { tau }
import prober { Band, Plan, Report, probe }
import ../src/specimens { Echo, rate, small_plan }

// The input and two echoes of it. Each has a delay in samples, and a weight.
data Comb { far: (Size, F64), near: (Size, F64) }

fn add_echoes(edit echoes: (Echo, Echo), x: F64) -> F64 { x + echoes.0.step(x) + echoes.1.step(x) }

fn Comb.probed(self, band: Band) -> Report {
  echoes = (Echo.new(@far.0, 0.0, @far.1), Echo.new(@near.0, 0.0, @near.1))
  probe(echoes, add_echoes, Plan { ..small_plan(), bands: [band], amplitudes: [1.0] })
}

test "the deepest of many dips fails a limit that only a few of them break" {
  comb = Comb { far: (814, -0.9384), near: (6, 0.0472) }
  report = comb.probed(Band { low_hz: 170.0, high_hz: 500.0, min_gain_db: -36.5 })
  expect report.violations is [violation] and violation.measured.is_near(-36.83, 0.02)
}

test "a peak that's slower than any tone leaves a gap" {
  // The gain is -6 dB at 0 Hz and at the slowest tone, and 3.5 dB halfway between them.
  comb = Comb { far: (5000, -0.5), near: (1, 0.0) }
  report = comb.probed(Band { low_hz: 0.0, high_hz: 0.2, max_gain_db: 0.0 })
  expect report.verdict == :inconclusive and report.gaps is [gap] and gap.doubt == :too_narrow
}

fn Comb.gain_at(self, hz: F64) -> F64 {
  (far, near) = (tau * hz / rate * F64(@far.0), tau * hz / rate * F64(@near.0))
  real = 1.0 + @far.1 * far.cos() + @near.1 * near.cos()
  real.hypot(@far.1 * far.sin() + @near.1 * near.sin())
}

// The textbook's highest gain in a band, or with a sign of -1 its lowest. It tries 16 frequencies
// to a ripple, and closes in on each that's as bad as its neighbors.
fn Comb.worst_db(self, band: Band, sign: F64) -> F64 {
  count = 16 * @far.0
  step = (band.high_hz - band.low_hz) / F64(count)
  strains = List.filled_by(count + 1, at => sign * @gain_at(band.low_hz + F64(at) * step))
  var worst = -F64.infinity()
  for at, strain in strains {
    (before, after) = (max(at - 1, 0), min(at + 1, count))
    if strain < max(strains[before], strains[after]) { continue }

    var low = band.low_hz + F64(before) * step, high = band.low_hz + F64(after) * step
    for _ in 0..30 {
      third = (high - low) / 3.0
      is_lower = sign * @gain_at(low + third) > sign * @gain_at(high - third)
      if is_lower { high -= third } else { low += third }
    }

    worst = max(worst, sign * @gain_at(low))
  }

  20.0 * worst.abs().log10()
}

// The two echoes add up to nearly as much as the input, so the dips are sharp and of many depths.
data Design {
  far: Int where 50 <= it <= 2000,
  near: Int where 2 <= it <= 8,
  far_percent: Int where 80 <= it <= 97,
  is_inverted: Bool,
  low_hz: Int where 5 <= it <= 499,  // Lower down, a narrow band may be refused for want of a tone.
  narrowing: Int where 0 <= it <= 8,  // Each step leaves a third of the band.
}

fn Design.comb(self) -> Comb {
  weight = F64(@far_percent) / 100.0
  Comb {
    far: (@far, if @is_inverted { -weight } else { weight }),
    near: (@near, 0.9 * (1.0 - weight)),
  }
}

// Returns a band whose limit is `slack_db` outside the true extreme, or inside it if that's
// negative.
fn Design.band(self, is_maximum: Bool, slack_db: F64) -> Band {
  low_hz = F64(@low_hz)
  band = Band { low_hz, high_hz: low_hz + (500.0 - low_hz) / (3.0).powi(@narrowing) }
  if is_maximum {
    Band { ..band, max_gain_db: @comb().worst_db(band, 1.0) + slack_db }
  } else {
    Band { ..band, min_gain_db: @comb().worst_db(band, -1.0) - slack_db }
  }
}

test "a comb never passes a gain limit that it breaks, and never fails one that it keeps" (
  design: Design,
) {
  set_time_limit(120s)
  for is_maximum in [false, true] {
    expect design.comb().probed(design.band(is_maximum, -0.05)).verdict != :passed
    expect design.comb().probed(design.band(is_maximum, 0.05)).verdict != :failed
  }
}

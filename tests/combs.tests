// Gain limits on echoes, which have more peaks and dips than can each be given a tone.

import prober { Band, Plan, Report, probe }
import ../src/specimens { Echo, small_plan }

// The input and two echoes of it. Each has a delay in samples, and a weight.
data Comb { far: (Size, F64), near: (Size, F64) }

fn add_echoes(edit echoes: (Echo, Echo), x: F64) -> F64 { x + echoes.0.step(x) + echoes.1.step(x) }

fn Comb.probed(self, band: Band) -> Report {
  echoes = (Echo.new(@far.0, 0.0, @far.1), Echo.new(@near.0, 0.0, @near.1))
  probe(echoes, add_echoes, Plan { ..small_plan(), bands: [band], amplitudes: [1.0] })
}

test "the deepest of many dips fails a limit that only a few of them break" {
  comb = Comb { far: (814, -0.9384), near: (6, 0.0472) }
  report = comb.probed(Band { low_hz: 170.0, high_hz: 500.0, min_gain_db: -36.5 })
  expect report.violations is [violation] and violation.measured.is_near(-36.83, 0.02)
}

test "a peak that's slower than any tone leaves a gap" {
  // The gain is -6 dB at 0 Hz and at the slowest tone, and 3.5 dB halfway between them.
  comb = Comb { far: (5000, -0.5), near: (1, 0.0) }
  report = comb.probed(Band { low_hz: 0.0, high_hz: 0.2, max_gain_db: 0.0 })
  expect report.verdict == :inconclusive and report.gaps is [gap] and gap.doubt == :too_narrow
}

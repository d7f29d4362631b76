import prober { Band, Plan, Report, probe }
import ../src/specimens { Biquad, Echo, integrate, rate, shape, small_plan, smooth }

fn plan_of(bands: [Band]) -> Plan { Plan { ..small_plan(), bands, amplitudes: [1.0] } }
fn smoother_in(band: Band) -> Report { probe(0.0, smooth(_, _, 0.1), plan_of([band])) }
fn slow_band() -> Band { Band { low_hz: 0.0, high_hz: 10.0 } }

test "a filter that's exactly on its limits passes" {
  band = Band {
    low_hz: 0.0,
    high_hz: 500.0,
    min_gain_db: 0.0,
    max_gain_db: 0.0,
    min_delay: 0.007,
    max_delay: 0.007,
    max_distortion: 0.0,
  }

  expect probe(Echo.new(7, 0.0, 1.0), Echo.step, plan_of([band])).verdict == :passed
}

test "each broken limit is reported once, at its worst point" {
  // From 0 to 10 Hz the gain falls from 0 to -1.3 dB, and the delay from 9 to 6.5 ms.
  report = smoother_in(Band {
    ..slow_band(),
    min_gain_db: -1.0,
    max_gain_db: -0.5,
    min_delay: 0.007,
    max_delay: 0.008,
  })

  expect report.verdict == :failed
  expect report.violations.map(found => (found.limit.name, found.hz, found.bound)) == [
    ("min_gain_db", 10.0, -1.0),
    ("max_gain_db", 0.0, -0.5),
    ("min_delay", 10.0, 0.007),
    ("max_delay", 0.0, 0.008),
  ]

  expect report.violations[0].measured.is_near(-1.32, 0.001)
}

test "a limit applies only inside its band" {
  bands = [
    Band { ..slow_band(), min_gain_db: -1.4 },
    Band { low_hz: 100.0, high_hz: 500.0, max_gain_db: -15.0 },
  ]
  expect probe(0.0, smooth(_, _, 0.1), plan_of(bands)).verdict == :passed
}

fn cubic(x: F64) -> F64 { x + 0.1 * x * x * x }

test "a violation names the amplitude that caused it" {
  bands = [Band { low_hz: 50.0, high_hz: 100.0, max_distortion: 0.01 }]
  report = probe<fn(F64) -> F64>(cubic, shape, Plan { ..small_plan(), bands })
  expect report.violations.map(found => (found.limit.name, found.amplitude))
    == [("max_distortion", 1.0)]
}

test "an unsettled point is neither a pass nor a violation" {
  report = probe(0.0, integrate, plan_of([Band { ..slow_band(), min_gain_db: 0.0 }]))
  expect report.verdict == :inconclusive and report.violations.is_empty()
  expect report.gaps is [gap] and gap.hz == 0.0 and gap.doubt == :unsettled

  expect probe(0.0, integrate, plan_of([Band { ..slow_band(), max_gain_db: 0.0 }])).verdict
    == :failed
}

test "a delay limit isn't met by a delay that couldn't be measured" {
  band = Band { low_hz: 100.0, high_hz: 100.0, max_delay: 1.0 }
  report = probe(Echo.new(5, 1.0, 1.0), Echo.step, plan_of([band]))
  expect report.verdict == :inconclusive and report.gaps is [gap] and gap.doubt == :no_delay
}

fn faint_cubic(x: F64, cube: F64, gain: F64) -> F64 { gain * (x + cube * x * x * x) }

fn faint_cubic_in(cube: F64, gain: F64, noise_floor_db: F64, max_distortion: F64) -> Report {
  plan = Plan { ..plan_of([Band { low_hz: 10.0, high_hz: 100.0, max_distortion }]), noise_floor_db }
  probe<fn(F64) -> F64>(faint_cubic(_, cube, gain), shape, plan)
}

test "distortion that's over its limit but under the noise floor leaves a gap" {
  // It's 0.49%. A weak tone hides that even when the limit itself is far above the floor.
  (gain, noise_floor_db) = each((1.0, -40.0), (1e-4, -120.0), (1e-7, -120.0))
  report = faint_cubic_in(0.02, gain, noise_floor_db, 0.001)
  expect report.verdict == :inconclusive and report.gaps is [gap] and gap.doubt == :too_faint
  expect faint_cubic_in(0.02, gain, noise_floor_db, 0.005).verdict == :passed
}

type Octaves = Int where 1 <= it <= 12
type Decibels = Int where 20 <= it <= 140

test "a distortion limit passes just when the formula keeps it, wherever the floor is" (
  weakness: Octaves,
  loss: Decibels,
  floor: Decibels,
) {
  (cube, gain) = ((0.5).powi(weakness), (10.0).pow(F64(40 - loss) / 20.0))
  truth = cube / (4.0 + 3.0 * cube)
  expect faint_cubic_in(cube, gain, -F64(floor), 0.99 * truth).verdict != :passed
  expect faint_cubic_in(cube, gain, -F64(floor), 1.01 * truth).verdict == :passed
}

// The gain is all but flat, so only the distortion shows where the resonance is.
fn add_cubed_resonance(edit biquad: Biquad, x: F64) -> F64 {
  x + 0.02 * (0.05 * biquad.step(x)).powi(3)
}

test "a peak in the distortion is refined even under the noise floor" {
  biquad = Biquad.new(0.95, 107.0, 0.0, 0.0)
  bands = [Band { low_hz: 10.0, high_hz: 200.0, max_distortion: 0.002 }]
  plan = Plan { ..plan_of(bands), noise_floor_db: each(-120.0, -30.0) }
  expect probe(biquad, add_cubed_resonance, plan).verdict != :passed
}

test "a linear filter keeps a distortion limit at a null" {
  band = Band { low_hz: 100.0, high_hz: 500.0, max_distortion: 1e-4 }
  expect probe(Biquad.new(0.9, 20.0, 1.0, 100.0), Biquad.step, plan_of([band])).verdict == :passed
}

test "a doubt in one band doesn't erase a violation in another" {
  notch = Biquad.new(0.0, 0.0, 1.0 - 1e-6, 250.001)
  spot = Band { low_hz: 250.0, high_hz: 250.0, min_delay: -1.0 }
  wide = Band { low_hz: 200.0, high_hz: 300.0, min_delay: -500.0 }
  report = probe(notch, Biquad.step, plan_of([wide, spot]))
  expect report.violations is [violation] and violation.band == spot
  expect report.gaps is [gap] and gap.band == wide
}

// A feature that's so close to a simple fraction of the sample rate that no tone fits its top.
data Crowded { period: Int where 3 <= it <= 8, offset: Int where 1 <= it <= 9, is_notch: Bool }

test "a band has the same violations, whatever doubts there are in another" (crowded: Crowded) {
  set_time_limit(120s)
  spot_hz = rate / F64(crowded.period)
  near = Band { low_hz: spot_hz - 20.0, high_hz: spot_hz + 20.0 }
  (biquad, wide) = if crowded.is_notch {
    hz = spot_hz + 0.0003 * F64(crowded.offset)
    (Biquad.new(0.0, 0.0, 1.0 - 1e-6, hz), Band { ..near, min_delay: -900.0 })
  } else {
    hz = spot_hz + 0.002 * F64(crowded.offset)
    peak = Biquad.new(0.999, hz, 0.995, hz)
    (peak, Band { ..near, max_gain_db: 20.0 * peak.exact(hz).gain.log10() - 0.001 })
  }

  // Any reading at all breaks these limits.
  spot = Band { low_hz: spot_hz, high_hz: spot_hz, min_gain_db: 99.0, min_delay: 99.0 }
  alone = probe(biquad, Biquad.step, plan_of([spot]))
  together = probe(biquad, Biquad.step, plan_of([wide, spot]))
  expect together.violations.filter(violation => violation.band == spot) == alone.violations
  expect together.verdict == :failed
}

test "a ring that hasn't died away isn't taken for distortion" {
  notch = Biquad.new(0.99997, 50.0, 1.0, 50.0)
  report = probe(notch, Biquad.step, plan_of([
    Band { low_hz: 70.0, high_hz: 200.0, max_distortion: 1e-4 },
  ]))
  expect report.verdict == :inconclusive and report.violations.is_empty()
}

// A notch that's anything from quick to far too slow to settle. It may be followed by a cubic,
// which distorts by less than a millionth.
data Ringing {
  hz: Int where 20 <= it <= 480,
  ring: Int where 6 <= it <= 22,
  is_warm: Bool,
  is_bent: Bool,
}

fn notch_and_bend(edit biquad: Biquad, x: F64, cube: F64) -> F64 {
  faint_cubic(biquad.step(x), cube, 1.0)
}

test "a filter that keeps a distortion limit never fails it, however long it rings" (
  ringing: Ringing,
) {
  set_time_limit(120s)
  hz = F64(ringing.hz)
  notch = Biquad.new(1.0 - (0.5).powi(ringing.ring), hz, 1.0, hz)
  initial = Biquad { ..notch, s1: if ringing.is_warm { 0.001 } else { 0.0 } }
  bands = [Band { low_hz: hz + 1.0, high_hz: 500.0, max_distortion: 1e-5 }]
  cube = if ringing.is_bent { 1e-6 } else { 0.0 }
  expect probe(initial, notch_and_bend(_, _, cube), plan_of(bands)).violations.is_empty()
}

test "a slow ring doesn't excuse distortion that's far larger" {
  notch = Biquad.new(0.99997, 50.0, 1.0, 50.0)
  bands = [Band { low_hz: 70.0, high_hz: 200.0, max_distortion: 0.01 }]
  expect probe(notch, notch_and_bend(_, _, 0.5), plan_of(bands)).violations is [_]
}

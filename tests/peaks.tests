import math { tau }
import prober { Band, Plan, Report, probe }
import ../src/specimens { Biquad, rate, small_plan, smooth }

fn biquad_in(biquad: Biquad, band: Band) -> Report {
  probe(biquad, Biquad.step, Plan { ..small_plan(), bands: [band], amplitudes: [1.0] })
}

fn wide_band() -> Band { Band { low_hz: 10.0, high_hz: 490.0 } }

// The textbook response at every hundredth of a hertz in a band.
fn exact_gains_db(biquad: Biquad, band: Band) -> List<F64> {
  count = ((band.high_hz - band.low_hz) * 100.0).to_int() else panic("too wide")
  List.filled_by(count + 1, at => 20.0 * biquad.exact(band.low_hz + F64(at) / 100.0).gain.log10())
}

fn highest_db(biquad: Biquad, band: Band) -> F64 {
  exact_gains_db(biquad, band).max() else panic("empty band")
}

test "the top of a resonance is found" {
  hz = each(23.4, 137.77, 250.3, 470.0)
  biquad = Biquad.new(0.99, hz, 0.0, 0.0)
  [peak] = biquad_in(biquad, wide_band()).curves[0].peaks else panic("not one peak")
  expect peak.tone.hz.is_near(hz, 0.2)
  expect peak.response is :settled(top)
    and top.gain_db.is_near(highest_db(biquad, wide_band()), 0.01)
}

test "a peak between an edge and the next point is found" {
  biquad = Biquad.new(0.99, 101.0, 0.0, 0.0)
  band = Band { low_hz: 100.0, high_hz: 400.0, max_gain_db: 0.0 }
  [violation] = biquad_in(biquad, band).violations else panic("not one violation")
  expect violation.measured.is_near(highest_db(biquad, band), 0.01)
}

test "the bottom of a dip is found where there's a minimum gain" {
  biquad = Biquad.new(0.0, 0.0, 0.99, 137.77)
  band = Band { ..wide_band(), min_gain_db: -30.0 }
  [violation] = biquad_in(biquad, band).violations else panic("not one violation")
  expect exact_gains_db(biquad, band).min() is some(lowest)
    and violation.measured.is_near(lowest, 0.01)
}

test "a gain that only falls has no peak" {
  expect probe(0.0, smooth(_, _, 0.1), small_plan()).curves.all(curve => curve.peaks.is_empty())
}

test "the points are still in order, each over whole cycles" {
  points = biquad_in(Biquad.new(0.99, 137.77, 0.0, 0.0), wide_band()).curves[0].points
  for at in 1..points.size { expect points[at - 1].tone.hz < points[at].tone.hz }
  for point in points {
    expect (point.tone.hz * F64(point.tone.window) / 1000.0).is_near(F64(point.tone.cycles), 1e-9)
  }
}

// A narrow feature, followed by a smoother whose slope hides it from the grid.
data Hidden { feature: Biquad, level: F64 = 0.0 }

fn Hidden.step(edit self, x: F64) -> F64 { smooth(edit @level, @feature.step(x), 0.5) }

fn hidden_in(feature: Biquad, band: Band) -> Report {
  plan = Plan { ..small_plan(), bands: [band], amplitudes: [1.0], max_samples: 100_000 }
  probe(Hidden { feature }, Hidden.step, plan)
}

type Centihertz = Int where 2000 <= it <= 48_000

fn narrow_peak(hz: F64) -> Biquad { Biquad.new(0.999, hz, 0.995, hz) }

fn narrow_peak_db(hz: F64) -> F64 {
  smoother = Biquad { b0: 0.5, b1: 0.0, b2: 0.0, a1: -0.5, a2: 0.0 }
  20.0 * (narrow_peak(hz).exact(hz).gain * smoother.exact(hz).gain).log10()
}

test "a peak that's a third of a hertz wide never passes a limit just under it" (at: Centihertz) {
  hz = F64(at) / 100.0
  band = Band { ..wide_band(), max_gain_db: narrow_peak_db(hz) - 0.01 }
  report = hidden_in(narrow_peak(hz), band)
  expect report.verdict != :passed
  expect report.gaps.all(gap => gap.doubt == :too_narrow and gap.hz.is_near(hz, 0.02))
  for violation in report.violations {
    expect violation.hz.is_near(hz, 0.02) and violation.measured.is_near(narrow_peak_db(hz), 0.01)
  }
}

test "beside a simple fraction of the sample rate, every tone that fits is tried" {
  hz = each(199.99, 399.99)
  report =
    hidden_in(narrow_peak(hz), Band { ..wide_band(), max_gain_db: narrow_peak_db(hz) - 0.01 })
  expect report.violations is [violation] and violation.measured.is_near(narrow_peak_db(hz), 0.01)
}

test "a peak whose top no tone fits is inconclusive only if it's near the limit" {
  hz = 1000.0 / 3.0 + 0.013
  close = hidden_in(narrow_peak(hz), Band { ..wide_band(), max_gain_db: narrow_peak_db(hz) - 0.01 })
  expect close.verdict == :inconclusive and close.gaps is [gap] and gap.doubt == :too_narrow

  clear = hidden_in(narrow_peak(hz), Band { ..wide_band(), max_gain_db: narrow_peak_db(hz) + 0.5 })
  expect clear.verdict == :passed
}

test "a narrow notch is found" {
  notch = Biquad.new(0.999, 137.77, 0.9999, 137.77)
  report = hidden_in(notch, Band { ..wide_band(), min_gain_db: -10.0 })
  expect report.violations is [violation] and violation.hz.is_near(137.77, 0.01)
}

test "a narrow peak in the delay is found, where the gain is flat" {
  allpass = Biquad.new(0.999, 137.77, 1.0 / 0.999, 137.77)
  [violation] = hidden_in(allpass, Band { ..wide_band(), max_delay: 0.01 }).violations
    else panic("not one violation")
  expect violation.hz.is_near(137.77, 0.01) and violation.measured.is_near(2.0, 0.01)
}

test "a faint resonance that's too slow to settle spoils a pass" {
  report = hidden_in(Biquad.new(0.999999, 137.77, 0.999997, 137.77), Band {
    ..wide_band(),
    max_gain_db: 1.0,
  })

  expect report.verdict == :inconclusive and report.gaps is [gap] and gap.doubt == :unsettled

  nearest = report.curves[0].nearest(137.77)
  expect nearest.tone.hz.is_near(137.77, 0.01) and nearest.response == :inconclusive(:unsettled)
}

test "the search for a dip stops at a null" {
  null = Biquad.new(0.0, 0.0, 1.0, 250.0)
  plain = biquad_in(null, wide_band())
  limited = biquad_in(null, Band { ..wide_band(), min_gain_db: -100.0 })
  expect limited.violations is [violation] and violation.hz == 250.0
  expect limited.curves[0].points.size == plain.curves[0].points.size + 1
}

// A resonance whose distance from the unit circle is halved `ring` times, so that it's anything
// from broad to far too slow to settle. It stands `height` times 6 dB above the slope that hides
// it.
data Resonance {
  at: Centihertz,
  ring: Int where 4 <= it <= 20,
  height: Int where 1 <= it <= 3,
  is_single: Bool,
}

fn Resonance.biquad(self) -> Biquad {
  hz = F64(@at) / 100.0
  biquad = Biquad.new(1.0 - (0.5).powi(@ring), hz, 1.0 - (0.5).powi(@ring - @height), hz)
  if @is_single { biquad.in_single() } else { biquad }
}

fn Hidden.step_in_single(edit self, x: F64) -> F64 {
  smooth(edit @level, @feature.step_in_single(x), 0.5)
}

fn Resonance.gain_at(self, hz: F64) -> F64 {
  @biquad().exact(hz).gain * Biquad { b0: 0.5, b1: 0.0, b2: 0.0, a1: -0.5, a2: 0.0 }.exact(hz).gain
}

test "a resonance of any width never passes a limit under it, nor gives a gain before it settles" (
  resonance: Resonance,
) {
  set_time_limit(120s)
  feature = resonance.biquad()
  center = (-feature.a1 / (2.0 * feature.a2.sqrt())).acos() * rate / tau
  band = Band { ..wide_band(), max_gain_db: 20.0 * resonance.gain_at(center).log10() - 0.05 }
  plan = Plan { ..small_plan(), bands: [band], amplitudes: [1.0] }
  report = if resonance.is_single {
    probe(Hidden { feature }, Hidden.step_in_single, plan)
  } else {
    probe(Hidden { feature }, Hidden.step, plan)
  }

  expect report.verdict != :passed
  for point in report.curves[0].points {
    gain = point.response.value()?.gain else continue
    expect gain.is_near(resonance.gain_at(point.tone.hz), 0.01 * gain)
  }
}

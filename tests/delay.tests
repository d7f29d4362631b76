// The group delay of linear filters, above all in and around their notches.

import math { tau }
import prober { Band, Plan, Report, probe }
import ../src/specimens { Biquad, rate, small_plan }

fn biquad_in(biquad: Biquad, bands: [Band]) -> Report {
  probe(biquad, Biquad.step, Plan { sample_rate: rate, bands })
}

fn hum_band() -> Band { Band { low_hz: 10.0, high_hz: 200.0 } }

fn hum_notch() -> Biquad {
  Biquad { b0: 1.0, b1: -1.900211, b2: 0.998001, a1: -1.807007, a2: 0.9025 }
}

fn fails_with(report: Report, delay: F64, within_hz: F64) -> Bool {
  report.verdict == :failed
    and report.violations is [violation]
    and violation.measured.is_near(delay, 0.01 * delay.abs())
    and violation.hz.is_near(50.0, within_hz)
}

test "a hum notch passes a maximum delay that it keeps" {
  report = biquad_in(hum_notch(), [
    Band { ..hum_band(), max_delay: 0.019 },
    Band { low_hz: 50.0, high_hz: 50.0, max_gain_db: -30.0 },
  ])

  expect report.verdict == :passed
  expect report.curves[0].nearest(50.0).response.value()?.delay is some(delay)
    and delay.is_near(-0.9799, 0.0098)
}

test "a hum notch fails a minimum delay that it breaks" {
  expect fails_with(biquad_in(hum_notch(), [Band { ..hum_band(), min_delay: -0.7 }]), -0.9799, 0.05)
}

test "a notch that delays its center fails a maximum" {
  notch = Biquad { ..hum_notch(), b0: 0.998001, b2: 1.0 }
  expect fails_with(biquad_in(notch, [Band { ..hum_band(), max_delay: 0.7 }]), 1.019, 0.05)
}

test "a milder notch fails a minimum that it only just breaks" {
  notch = Biquad { b0: 1.0, b1: -1.896407, b2: 0.994009, a1: -1.711902, a2: 0.81 }
  expect fails_with(biquad_in(notch, [Band { ..hum_band(), min_delay: -0.3 }]), -0.3231, 0.1)
}

test "a 74 dB notch fails a minimum of a tenth of its delay" {
  notch = Biquad { ..hum_notch(), b1: -1.902094, b2: 0.99998 }
  expect fails_with(biquad_in(notch, [Band { ..hum_band(), min_delay: -10.0 }]), -99.98, 0.05)
}

fn single_in(biquad: Biquad, band: Band, noise_floor_db: F64 = -120.0) -> Report {
  plan = Plan { sample_rate: rate, bands: [band], noise_floor_db }
  probe(biquad, Biquad.step_in_single, plan)
}

test "in single precision too, a notch fails a maximum that it breaks, and passes one that it keeps" {
  set_time_limit(120s)
  notch = Biquad { ..hum_notch(), b0: 0.998001, b2: 1.0 }
  expect fails_with(single_in(notch, Band { ..hum_band(), max_delay: 0.7 }), 1.019, 0.05)
  expect single_in(notch, Band { ..hum_band(), max_delay: 1.05 }).verdict == :passed
}

test "in single precision, a null leaves a gap until the noise floor is above the rounding" {
  set_time_limit(120s)
  null = Biquad.new(0.95, 50.37, 1.0, 50.37)
  band = Band { ..hum_band(), min_delay: 0.0, max_delay: 0.025 }
  report = single_in(null, band)
  expect report.verdict == :inconclusive
    and report.gaps.all(gap => gap.doubt == :no_delay and gap.hz.is_near(50.37, 1.0))
  expect single_in(null, band, -70.0).verdict == :passed
}

fn in_16_bits(x: F64) -> F64 { (x * 32_768.0).round() / 32_768.0 }

fn notch_in_16_bits(edit last: [F64; 4], input: F64) -> F64 {
  x = in_16_bits(input)
  y = in_16_bits(
    0.998001 * x - 1.900211 * last[0] + last[1] + 1.807007 * last[2] - 0.9025 * last[3]
  )
  last = [x, last[0], y, last[2]]
  y
}

test "in fixed point, the tones close in on a notch until they show its delay" {
  bands = [Band { ..hum_band(), max_delay: 0.7 }]
  plan = Plan { sample_rate: rate, bands, amplitudes: [1.0], noise_floor_db: -70.0 }
  report = probe([0.0; 4], notch_in_16_bits, plan)
  expect report.violations is [violation] and violation.measured.is_near(1.019, 0.03)
}

fn smooth_in_single_and_limit(edit biquad: Biquad, x: F64) -> F64 {
  biquad.step_in_single(x).clamp(-0.5, 0.5)
}

test "in single precision, a tone that's clipped still has a delay" {
  smoother = Biquad { b0: 0.1, b1: 0.0, b2: 0.0, a1: -0.9, a2: 0.0 }
  plan = Plan { ..small_plan(), bands: [Band { ..hum_band(), max_delay: 0.007 }] }
  report = probe(smoother, smooth_in_single_and_limit, plan)
  expect report.scaling is :broken(_) and report.verdict == :passed
}

fn mean_of_ten(edit last: [F64; 10], x: F64) -> F64 {
  for at in 1..10 { last[at - 1] = last[at] }
  last[9] = x
  last.sum() / 10.0
}

test "an exact null has no delay, and doesn't disturb the delay beside it" {
  bands = [
    Band { low_hz: 101.0, high_hz: 199.0, min_delay: 0.0045, max_delay: 0.0045 },
    Band { low_hz: 100.0, high_hz: 100.0, max_gain_db: -100.0 },
  ]

  report = probe([0.0; 10], mean_of_ten, Plan { sample_rate: rate, bands })
  expect report.verdict == :passed
  expect report.curves[0].nearest(100.0).response is :settled(null) and null.delay is none
}

test "a notch with an exact null passes the limits that it keeps beside it" {
  hz = each(50.0, 50.37)
  notch = Biquad.new(0.95, hz, 1.0, hz)
  band = Band { ..hum_band(), min_delay: 0.0, max_delay: 0.025 }
  expect biquad_in(notch, [band]).verdict == :passed
}

test "a dip in the delay that no tone fits leaves a gap, and the nearest tone keeps its gain" {
  notch = Biquad.new(0.0, 0.0, 1.0 - 1e-6, 250.001)
  report = biquad_in(notch, [Band { low_hz: 200.0, high_hz: 300.0, min_delay: -500.0 }])
  expect report.verdict == :inconclusive and report.gaps is [gap] and gap.doubt == :no_delay
  expect report.curves[0].nearest(250.001).response is :settled(found) and found.delay is none
}

test "a ring that's too faint and slow for a tone to show spoils only its own band" {
  allpass = Biquad.new(1.0 - 1e-10, 137.77, 1.0 + 1e-10, 137.77)
  bands = [
    Band { ..hum_band(), max_delay: 0.1 },
    Band { low_hz: 10.0, high_hz: 130.0, max_delay: 0.1 },
  ]

  report = probe(allpass, Biquad.step, Plan { sample_rate: rate, bands, amplitudes: [1.0] })
  expect report.verdict == :inconclusive and report.gaps is [gap] and gap.band == bands[0]
  expect report.gaps[0].hz.is_near(137.77, 0.1)
}

// Linear filters of every kind that has a sharp feature, against the textbook's delay.

type Millihertz = Int where 0 <= it <= 500_000

// A pair of poles and a pair of zeros. Each step of `ring` or `depth` halves their distance from
// the unit circle, so this is anything from a resonance to a notch that's below the noise floor.
data Section {
  at: Millihertz,
  is_beside_last: Bool,  // Then it's less than half a hertz above the section before it.
  ring: Int where 0 <= it <= 8,
  depth: Int where 1 <= it <= 30,
  is_outside: Bool,  // Zeros outside the circle delay their frequency, and those inside advance it.
}

data Design {
  first: Section,
  rest: List<Section> where it.size <= 2,
  gain_decades: Int where -3 <= it <= 3,
  is_warm: Bool,  // It has an offset, and doesn't start at rest.
}

data Cascade { stages: List<Biquad>, centers: List<F64>, gain: F64, offset: F64, is_single: Bool }

fn Cascade.new(design: Design, is_single: Bool = false) -> Cascade {
  offset = if design.is_warm { 0.3 } else { 0.0 }
  var stages = List<Biquad>(), centers = List<F64>()
  for section in [design.first].list() + design.rest {
    hz = if section.is_beside_last and centers.last() is some(last) {
      min(last + F64(section.at) / 1e6, 500.0)
    } else {
      F64(section.at) / 1000.0
    }

    distance = (0.5).powi(section.depth)
    zero_radius = if section.is_outside { 1.0 + distance } else { 1.0 - distance }
    stage = Biquad.new(1.0 - (0.5).powi(section.ring), hz, zero_radius, hz)
    rounded = if is_single { stage.in_single() } else { stage }
    stages.push(Biquad { ..rounded, s1: offset })
    centers.push(if is_single { zero_hz(rounded) } else { hz })
  }

  Cascade { stages, centers, gain: (10.0).powi(design.gain_decades), offset, is_single }
}

// Rounding the coefficients can move a narrow notch by more than its width.
fn zero_hz(stage: Biquad) -> F64 {
  (-stage.b1 / (2.0 * stage.b2.sqrt())).clamp(-1.0, 1.0).acos() * rate / tau
}

fn Cascade.step(edit self, x: F64) -> F64 {
  var y = x
  for edit stage in @stages {
    y = if @is_single { stage.step_in_single(y) } else { stage.step(y) }
  }

  @gain * y + @offset
}

fn Cascade.delay_at(self, hz: F64) -> F64 { @stages.sum(stage => stage.exact(hz).delay) }

fn Cascade.is_above_floor(self, hz: F64) -> Bool {
  20.0 * (@gain.log10() + @stages.sum(stage => stage.exact(hz).gain.log10())) > -120.0
}

// The true delay at every tenth of a hertz, and at ever smaller distances from each center. A notch
// whose bottom is below the noise floor may count as a null, so nothing near it is included.
fn Cascade.delays(self) -> List<F64> {
  var all = List.filled_by(5001, at => F64(at) / 10.0)
  for center in @centers {
    for step in 0..120 {
      all.extend([-1.0, 1.0].map(side => center + side * (0.8).powi(step)))
    }
  }

  nulls = @centers.filter(hz => not @is_above_floor(hz))
  all.retain(hz => 0.0 <= hz <= 500.0 and nulls.all(null => not hz.is_near(null, 20.0)))
  all.map(hz => @delay_at(hz))
}

fn Cascade.probed(self, min_delay: F64?, max_delay: F64?, amplitude: F64 = 1.0) -> Report {
  bands = [Band { low_hz: 0.0, high_hz: 500.0, min_delay, max_delay }]
  probe(self, Cascade.step, Plan { ..small_plan(), bands, amplitudes: [amplitude] })
}

fn margin(delay: F64) -> F64 { max(0.01 * delay.abs(), 0.02 / rate) }

test "every delay that's reported is the true one, and so is every violation" (design: Design) {
  set_time_limit(120s)
  cascade = Cascade.new(design)
  lowest = cascade.delays().min() else panic("no delays")
  highest = cascade.delays().max() else panic("no delays")
  report = cascade.probed(lowest, highest)
  for point in report.curves[0].points {
    delay = point.response.value()?.delay else continue
    truth = cascade.delay_at(point.tone.hz)
    expect delay.is_near(truth, margin(truth))
  }

  expect report.violations.all(violation => {
    truth = cascade.delay_at(violation.hz)
    if violation.limit == :min_delay { truth < lowest } else { truth > highest }
  })
}

test "a limit that the true delay clearly breaks never passes" (design: Design) {
  set_time_limit(120s)
  cascade = Cascade.new(design)
  lowest = cascade.delays().min() else panic("no delays")
  highest = cascade.delays().max() else panic("no delays")
  expect cascade.probed(lowest + 1.01 * margin(lowest), none).verdict != :passed
  expect cascade.probed(none, highest - 1.01 * margin(highest)).verdict != :passed
}

test "a notch whose bottom is right at the noise floor doesn't pass a limit that it breaks" {
  first = Section { at: 16_977, is_beside_last: false, ring: 5, depth: 15, is_outside: true }
  second = Section { at: 181_893, is_beside_last: true, ring: 1, depth: 11, is_outside: true }
  cascade = Cascade.new(Design { first, rest: [second], gain_decades: 0, is_warm: false })
  expect cascade.probed(none, 0.98 * cascade.delay_at(16.977)).verdict != :passed
}

// Without this, the two tests above would be met by never giving a delay.
type Depth = Int where 1 <= it <= 14

test "an everyday notch passes limits that it clearly keeps" (
  at: Millihertz,
  depth: Depth,
  is_outside: Bool,
) {
  set_time_limit(120s)
  first = Section { at: 20_000 + at * 9 / 10, is_beside_last: false, ring: 4, depth, is_outside }
  cascade = Cascade.new(Design { first, rest: [], gain_decades: 0, is_warm: false })
  lowest = cascade.delays().min() else panic("no delays")
  highest = cascade.delays().max() else panic("no delays")
  expect cascade.probed(lowest - margin(lowest), highest + margin(highest)).verdict == :passed
}

// In single precision a delay may be rough, and its rounding depends on the amplitude.

type Percent = Int where 1 <= it <= 100

// Sets one limit that's clearly broken and one that's clearly kept. The filter mustn't pass, and
// each violation has to be real.
fn is_judged_soundly_in_single(design: Design, amplitude: Percent, breaks_minimum: Bool) -> Bool {
  cascade = Cascade.new(design, is_single: true)
  lowest = cascade.delays().min() else panic("no delays")
  highest = cascade.delays().max() else panic("no delays")
  least = lowest + margin(lowest) * if breaks_minimum { 1.01 } else { -2.0 }
  most = highest + margin(highest) * if breaks_minimum { 2.0 } else { -1.01 }
  report = cascade.probed(least, most, F64(amplitude) / 100.0)
  report.verdict != :passed and report.violations.all(violation => {
    truth = cascade.delay_at(violation.hz)
    if violation.limit == :min_delay { truth < least } else { truth > most }
  })
}

test "in single precision, a limit that's clearly broken never passes, and a violation is real" (
  design: Design,
  amplitude: Percent,
  breaks_minimum: Bool,
) {
  set_time_limit(120s)
  expect is_judged_soundly_in_single(design, amplitude, breaks_minimum)
}

// Sections at 0 Hz, which is where rounding is worst. Each has a ring, a depth and a side.
fn at_zero_hz(shapes: [(Int, Int, Bool)], is_warm: Bool) -> Design {
  sections = shapes.map(((ring, depth, is_outside)) => {
    Section { at: 0, is_beside_last: false, ring, depth, is_outside }
  })

  Design { first: sections[0], rest: sections[1..], gain_decades: 0, is_warm }
}

test "rounding in single precision that's easy to misjudge" {
  (design, amplitude) = each(
    // A small nudge to the impulse leaves the rounding as it was.
    (at_zero_hz([(7, 7, false)], true), 1),
    (at_zero_hz([(5, 5, false)], true), 1),
    (at_zero_hz([(6, 18, false)], true), 19),
    (at_zero_hz([(8, 19, false)], false), 1),
    // Two trials agree by luck.
    (at_zero_hz([(0, 3, false), (6, 9, false)], false), 5),
    // Rounding spoils the step, though not the impulse.
    (at_zero_hz([(8, 1, false), (0, 11, true)], false), 9),
    (at_zero_hz([(8, 5, false), (5, 8, false)], false), 9),
    (at_zero_hz([(8, 8, false)], true), 7),
    (at_zero_hz([(8, 8, false)], true), 3),
    // Even the nudge that's meant for a double changes the rounding.
    (at_zero_hz([(0, 4, true), (8, 5, true)], true), 2),
  )
  expect is_judged_soundly_in_single(design, amplitude, each(false, true))
}

test "two noisy trials that agree by luck at one frequency don't cause a false violation" {
  first = Section { at: 176_867, is_beside_last: false, ring: 7, depth: 19, is_outside: true }
  rest: List<Section> = [
    Section { at: 0, is_beside_last: false, ring: 3, depth: 26, is_outside: false },
    Section { at: 346_038, is_beside_last: true, ring: 8, depth: 17, is_outside: true },
  ]

  design = Design { first, rest, gain_decades: 0, is_warm: true }
  expect is_judged_soundly_in_single(design, 5, false)
}

test "a null doesn't excuse a breach that's far from it, with only rough delays in between" {
  first = Section { at: 435_127, is_beside_last: false, ring: 1, depth: 10, is_outside: false }
  rest: List<Section> = [
    Section { at: 0, is_beside_last: true, ring: 0, depth: 3, is_outside: true },
    Section { at: 432_774, is_beside_last: false, ring: 0, depth: 3, is_outside: false },
  ]

  design = Design { first, rest, gain_decades: -2, is_warm: false }
  expect is_judged_soundly_in_single(design, 1, false)
}

type Shallow = Int where 1 <= it <= 10

test "in single precision, an everyday notch has its true delay, and passes limits that it keeps" (
  at: Millihertz,
  depth: Shallow,
  is_outside: Bool,
  amplitude: Percent,
) {
  set_time_limit(120s)
  first = Section { at: 20_000 + at * 9 / 10, is_beside_last: false, ring: 4, depth, is_outside }
  design = Design { first, rest: [], gain_decades: 0, is_warm: false }
  cascade = Cascade.new(design, is_single: true)
  lowest = cascade.delays().min() else panic("no delays")
  highest = cascade.delays().max() else panic("no delays")
  slack = 10.0 * max(margin(lowest), margin(highest))
  report = cascade.probed(lowest - slack, highest + slack, F64(amplitude) / 100.0)
  expect report.verdict == :passed
  for point in report.curves[0].points {
    truth = cascade.delay_at(point.tone.hz)
    expect point.response.value()?.delay is some(delay) and delay.is_near(truth, margin(truth))
  }
}

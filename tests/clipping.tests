import prober { Band, Clip, Headroom, Plan, Report, probe }
import ../src/specimens { Biquad, rate, shape, small_plan, smooth }

fn plan_up_to(max_amplitude: F64?) -> Plan {
  bands = [Band { low_hz: 7.0, high_hz: 9.0 }]
  Plan { ..small_plan(), bands, amplitudes: [0.01, 1.0], max_amplitude }
}

fn headroom_of(take curve: fn(F64) -> F64, max_amplitude: F64?) -> Headroom {
  probe<fn(F64) -> F64>(curve, shape, plan_up_to(max_amplitude)).clipping[0].headroom
}

fn clip_of(take curve: fn(F64) -> F64, max_amplitude: F64?) -> Clip {
  :clips(clip) = headroom_of(curve, max_amplitude) else panic("no clipping")
  clip
}

fn amplify(x: F64, low: F64, high: F64) -> F64 { (2.0 * x).clamp(low, high) }

test "a hard limit is found to about 1%, with its rails" {
  rail = each(0.003, 0.5, 0.995, 1.7, 7.0)
  clip = clip_of(amplify(_, -rail, rail), 8.0)
  expect 1.01 <= clip.input / (rail / 2.0) <= 1.012
  expect clip.lowest_output == -rail and clip.highest_output == rail
}

test "a limit on one side is found" {
  clip = clip_of(amplify(_, -100.0, 1.0), none)
  expect clip.input.is_near(0.51, 0.002) and clip.highest_output == 1.0
}

fn soften(x: F64) -> F64 { x.tanh() }
fn relay(x: F64) -> F64 { x.sign() }
fn dead_zone(x: F64) -> F64 { x - x.clamp(-0.1, 0.1) }
fn quantize(x: F64) -> F64 { (x * 128.0).round() / 128.0 }

test "a soft limit begins early, and a relay clips at every level" {
  expect clip_of(soften, 10.0).input.is_near(0.1743, 0.0005)
  expect clip_of(relay, none).input == 0.0
}

test "a limit out of reach, a dead zone and rounding aren't clipping" {
  expect headroom_of(amplify(_, -3.0, 3.0), none) == :clean_up_to(1.0)
  expect headroom_of(dead_zone, 4.0) == :clean_up_to(4.0)
  expect headroom_of(quantize, none) == :clean_up_to(1.0)
}

fn smooth_and_limit(edit level: F64, x: F64) -> F64 { smooth(edit level, x, 0.1).clamp(-0.5, 0.5) }

test "each band has its own level" {
  bands = [Band { low_hz: 0.0, high_hz: 2.0 }, Band { low_hz: 500.0, high_hz: 500.0 }]
  [slow, fast] = probe(0.0, smooth_and_limit, Plan { ..plan_up_to(20.0), bands }).clipping
    else panic("not two bands")
  expect slow.headroom is :clips(early) and early.input.is_near(0.505, 0.002)
  expect fast.hz == 500.0 and fast.headroom is :clips(late) and late.input.is_near(9.6, 0.02)
}

fn break_when_loud(x: F64) -> F64 {
  if x > 2.0 { F64.nan() } else { x }
}

test "output that doesn't settle gives no level" {
  expect headroom_of(break_when_loud, 4.0) == :inconclusive(:not_finite)
}

fn fragile(x: F64, most: F64) -> F64 {
  if not (x.abs() <= most) { panic("driven to {x}") }
  x.clamp(-0.7, 0.7)
}

test "the filter is never given a larger sample than the plan allows" {
  expect headroom_of(fragile(_, 1.0), none) is :clips(_)
  expect headroom_of(fragile(_, 1.3), 1.3) is :clips(_)
}

fn headroom_in_mid_band(
  take curve: fn(F64) -> F64,
  amplitudes: [F64] = [0.01, 0.1, 1.0],
  max_amplitude: F64? = none,
) -> Headroom {
  bands = [Band { low_hz: 10.0, high_hz: 100.0 }]
  plan = Plan { sample_rate: rate, bands, amplitudes, max_amplitude }
  probe<fn(F64) -> F64>(curve, shape, plan).clipping[0].headroom
}

fn clips_from(headroom: Headroom, level: F64) -> Bool {
  headroom is :clips(clip) and clip.input.is_near(level, 0.02 * level)
}

test "tanh clips from the same level, whatever the largest amplitude" {
  set_time_limit(120s)
  expect clips_from(headroom_in_mid_band(soften), 0.1743)
  expect clips_from(headroom_in_mid_band(soften, [0.01, 0.2]), 0.1743)
  expect clips_from(headroom_in_mid_band(soften, [0.01, 0.8]), 0.1743)
  expect clips_from(headroom_in_mid_band(soften, max_amplitude: 3.2), 0.1743)
  expect headroom_in_mid_band(soften, [0.01, 0.15]) == :clean_up_to(0.15)
}

fn limit(x: F64) -> F64 { x.clamp(-0.5, 0.5) }
fn narrow_dead_zone(x: F64) -> F64 { x - x.clamp(-0.05, 0.05) }

test "with the default amplitudes, a hard limit clips, and rounding and a dead zone don't" {
  set_time_limit(120s)
  expect clips_from(headroom_in_mid_band(limit), 0.505)
  expect headroom_in_mid_band(quantize) == :clean_up_to(1.0)
  expect headroom_in_mid_band(narrow_dead_zone) == :clean_up_to(1.0)
}

test "a hard limit that's driven very hard isn't taken for a relay" {
  expect clips_from(headroom_of(limit, 1e7), 0.505)
}

fn in_16_bits(x: F64) -> F64 { (x * 32_768.0).round() / 32_768.0 }
fn soften_in_16_bits(x: F64) -> F64 { in_16_bits(x.tanh()) }
fn soften_with_offset(x: F64) -> F64 { x.tanh() + 40.0 }

test "fine rounding or an offset doesn't hide a soft limit's small-signal gain" {
  top = each(1.0, 1.3, 50.0)
  expect clips_from(headroom_of(soften_in_16_bits, top), 0.1743)
  expect clips_from(headroom_of(soften_with_offset, top), 0.1743)
}

// A signal that's too small to move the state comes out at a fifth of its proper size.
fn smooth_in_16_bits_and_limit(edit state: F64, x: F64) -> F64 {
  y = 0.2 * x + state
  state = in_16_bits(0.8 * y)
  limit(y)
}

test "what gets past a filter's rounded state isn't taken for its small-signal gain" {
  plan = plan_up_to(each(1.0, 1.3, 50.0))
  expect clips_from(probe(0.0, smooth_in_16_bits_and_limit, plan).clipping[0].headroom, 0.515)
}

fn integrate_and_limit(edit total: F64, x: F64) -> F64 {
  total = limit(total + 0.1 * x)
  total
}

test "the offset that a tone leaves in an integrator isn't counted as swing" {
  plan = Plan { ..plan_up_to(50.0), bands: [Band { low_hz: 200.0, high_hz: 200.0 }] }
  expect clips_from(probe(0.0, integrate_and_limit, plan).clipping[0].headroom, 6.244)
}

// Limiters that have a gain of 1 for small signals.
type Knee = round | slow | cubic | leaky | bent | swelling | hard

fn Knee.bend(self, x: F64) -> F64 {
  held = x.clamp(-1.0, 1.0)
  match self {
    :round => x.tanh()
    :slow => x / (1.0 + x.abs())
    :cubic => held - held * held * held / 3.0
    :leaky => (x + x.tanh()) / 2.0
    :bent => 0.9 * x + 0.1 * held
    :swelling => (x + x * x * x).clamp(-3.0, 3.0)
    :hard => held
  }
}

// The first input whose gain is 1% short of the highest so far, to a thousandth, found from the
// formula with no tone.
fn Knee.level(self) -> F64 {
  var x = 0.001, highest = 1.0
  while @bend(x) >= 0.99 * highest * x {
    highest = max(highest, @bend(x) / x)
    x *= 1.001
  }

  x
}

fn scaled(x: F64, knee: Knee, size: F64, gain: F64, offset: F64) -> F64 {
  gain * size * (knee.bend(x / size) + offset)
}

type Decades = Int where -4 <= it <= 4
type Decibels = Int where -20 <= it <= 160
type Hz = Int where 1 <= it <= 500

test "a limiter's level is where it falls 1% short, however hard it's driven" (
  knee: Knee,
  size: Decades,
  gain: Decades,
  offset: i8,
  overdrive: Decibels,
  has_quiet_amplitude: Bool,
  hz: Hz,
) {
  set_time_limit(120s)
  level = knee.level() * (10.0).powi(size)
  top = level * (10.0).pow(F64(overdrive) / 20.0)
  plan = Plan {
    sample_rate: rate,
    bands: [Band { low_hz: F64(hz), high_hz: F64(hz) }],
    amplitudes: if has_quiet_amplitude { [min(0.01, top), top] } else { [top] },
    max_samples: 8192,
  }

  curve: fn(F64) -> F64 = scaled(_, knee, (10.0).powi(size), (10.0).powi(gain), F64(offset))
  headroom = probe<fn(F64) -> F64>(curve, shape, plan).clipping[0].headroom
  expect clips_from(headroom, level) or (headroom == :clean_up_to(top) and top < 1.02 * level)
}

// Limiters that have no small-signal gain.

fn limit_in_8_bits(x: F64) -> F64 { limit(quantize(x)) }
fn limit_past_dead_zone(x: F64) -> F64 { limit(dead_zone(x)) }

test "coarse rounding isn't clipping, however hard it's driven" {
  top = each(0.4, 0.55, 0.8, 1.6)
  expect headroom_of_one(quantize, top) == :clean_up_to(top)
}

test "a limit after coarse rounding or a dead zone has one level, however hard it's driven" {
  top = each(0.7, 0.8, 1.3, 1.6, 3.0)
  expect clips_from(headroom_of_one(limit_in_8_bits, top), 0.505)
  expect clips_from(headroom_of_one(limit_past_dead_zone, top), 0.606)
}

fn headroom_of_one(take curve: fn(F64) -> F64, amplitude: F64) -> Headroom {
  bands = [Band { low_hz: 10.0, high_hz: 10.0 }]
  plan = Plan { sample_rate: rate, bands, amplitudes: [amplitude], max_samples: 8192 }
  probe<fn(F64) -> F64>(curve, shape, plan).clipping[0].headroom
}

// What keeps a small signal from getting through in proportion.
type Coarseness = rounding | truncation | dead_zone

data Coarse { coarseness: Coarseness, bits: Int where 7 <= it <= 16, size: Decades }

fn Coarse.spoil(self, x: F64) -> F64 {
  step = (10.0).powi(@size) * (0.5).powi(@bits)
  match @coarseness {
    :rounding => (x / step).round() * step
    :truncation => (x / step).floor() * step
    :dead_zone => x - x.clamp(-16.0 * step, 16.0 * step)
  }
}

fn spoil(x: F64, coarse: Coarse) -> F64 { coarse.spoil(x) }

fn spoil_and_bend(x: F64, coarse: Coarse, knee: Knee) -> F64 {
  scaled(coarse.spoil(x), knee, (10.0).powi(coarse.size), 1.0, 0.0)
}

type Drive = Int where 0 <= it <= 600  // In tenths of a decibel.

fn Coarse.amplitude(self, least: F64, drive: Drive) -> F64 {
  least * (10.0).powi(@size) * (10.0).pow(F64(drive) / 200.0)
}

test "rounding or a dead zone alone never clips" (coarse: Coarse, drive: Drive) {
  set_time_limit(120s)
  top = coarse.amplitude(0.1, drive)
  expect headroom_of_one(spoil(_, coarse), top) == :clean_up_to(top)
}

test "a coarse limiter's level is the same, however hard it's driven" (
  coarse: Coarse,
  knee: Knee,
  drives: (Drive, Drive),
) {
  set_time_limit(120s)
  curve: fn(F64) -> F64 = spoil_and_bend(_, coarse, knee)
  one = headroom_of_one(curve, coarse.amplitude(8.0, drives.0))
  other = headroom_of_one(curve, coarse.amplitude(8.0, drives.1))

  // Past the widest dead zone, the gain is only 0.89 at the bend, and still rises toward 0.9.
  if coarse.coarseness == :dead_zone and coarse.bits == 7 and knee == :bent {
    expect one is :clean_up_to(_) and other is :clean_up_to(_)
    return
  }

  // This bend only ever costs 13 steps of rounding, which feedback could too. So it may be missed.
  if coarse.bits == 7 and knee == :bent {
    for found in [one, other] {
      expect found is :clean_up_to(_)
        or (found is :clips(clip) and clip.input < coarse.amplitude(1.25, 0))
    }

    return
  }

  expect one is :clips(clip) and clips_from(other, clip.input)
  if knee == :hard and coarse.coarseness != :dead_zone {
    expect clips_from(one, 1.01 * (10.0).powi(coarse.size))
  }
}

// A resonant low-pass in 16 bits, whose feedback biases a small signal by many steps.
data FixedPoint {
  ring: Int where 1 <= it <= 6,
  corner_hz: Int where 10 <= it <= 200,
  truncates: Bool,
}

fn in_fixed_point(edit last: (F64, F64), x: F64, design: FixedPoint) -> F64 {
  Biquad { a1, a2, .. } = Biquad.new(1.0 - (0.5).powi(design.ring), F64(design.corner_hz), 0.0, 0.0)
  steps = 32_768.0 * ((1.0 + a1 + a2) * in_16_bits(x) - a1 * last.0 - a2 * last.1)
  y = (if design.truncates { steps.floor() } else { steps.round() }) / 32_768.0
  last = (y, last.0)
  y
}

type Percent = Int where 0 <= it <= 100

fn seems_to_clip(design: FixedPoint, top: F64) -> Bool {
  bands = [Band { low_hz: 10.0, high_hz: 10.0 }]
  plan = Plan {
    sample_rate: rate,
    bands,
    amplitudes: [top],
    max_samples: 8192,
    noise_floor_db: -70.0,
  }

  report = probe((0.0, 0.0), in_fixed_point(_, _, design), plan)
  report.clipping.any(found => found.headroom is :clips(_))
}

test "what feedback makes of rounding isn't taken for clipping" (
  design: FixedPoint,
  drive: Percent,
) {
  set_time_limit(120s)
  expect not seems_to_clip(design, 0.2 + F64(drive) / 50.0)
}

test "a crest that feedback makes of rounding isn't taken for a gain that has grown" {
  (ring, corner_hz) = each((2, 21), (3, 49), (4, 10))
  expect not seems_to_clip(FixedPoint { ring, corner_hz, truncates: true }, 0.2)
}

// The input isn't rounded, so a signal that's too small to move the state gets through at `b0`.
fn with_rounded_state(edit biquad: Biquad, x: F64, rail: F64) -> F64 {
  y = biquad.step(x)
  (biquad.s1, biquad.s2) = (in_16_bits(biquad.s1), in_16_bits(biquad.s2))
  y.clamp(-rail, rail)
}

fn high_pass(pole_radius: F64, corner_hz: F64) -> Biquad {
  Biquad.new(pole_radius, corner_hz, 1.0, 0.0)
}

fn headroom_with_rounded_state(biquad: Biquad, hz: F64, rail: F64, top: F64) -> Headroom {
  bands = [Band { low_hz: hz, high_hz: hz }]
  plan = Plan { ..plan_up_to(top), bands, amplitudes: [0.1], noise_floor_db: -70.0 }
  probe(biquad, with_rounded_state(_, _, rail), plan).clipping[0].headroom
}

test "a high-pass doesn't clip where a signal starts to move its rounded state" {
  expect headroom_with_rounded_state(high_pass(0.5, 100.0), 50.0, 100.0, 1.0) == :clean_up_to(1.0)
}

test "a limit that's far above a crest of rounding doesn't make that crest count" {
  biquad = Biquad.new(0.5, 92.0, 0.8, 459.0)
  level = 1.01 / biquad.exact(81.0).gain
  expect clips_from(headroom_with_rounded_state(biquad, 81.0, 1.0, 1.1 * level), level)
}

data RoundedState {
  ring: Int where 1 <= it <= 3,
  corner_hz: Int where 40 <= it <= 200,
  zero_hz: Int where 0 <= it <= 500,
  hz: Int where 1 <= it <= 10,  // In steps of 20 Hz.
}

test "with a rounded state, any biquad clips just where its output reaches a limit" (
  design: RoundedState,
  drive: Percent,
) {
  set_time_limit(120s)
  biquad =
    Biquad.new(1.0 - (0.5).powi(design.ring), F64(design.corner_hz), 0.8, F64(design.zero_hz))
  hz = 20.0 * F64(design.hz) + 1.0
  level = 1.01 / biquad.exact(hz).gain
  top = max(level, 0.1) * (1.1 + F64(drive) / 10.0)
  unlimited = headroom_with_rounded_state(biquad, hz, F64.infinity(), top)

  // The slowest poles can keep up a limit cycle, and then the small tones never settle.
  if design.ring == 3 and unlimited == :inconclusive(:unsettled) { return }

  expect unlimited == :clean_up_to(top)
  expect clips_from(headroom_with_rounded_state(biquad, hz, 1.0, top), level)
}

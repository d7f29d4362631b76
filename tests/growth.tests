// Clipping behind a gain that grows with the amplitude, as in a gate or an expander.

import prober { Band, Headroom, Plan, Report, probe }
import ../src/specimens { rate, shape, smooth }

fn report_on(take curve: fn(F64) -> F64, max_amplitude: F64) -> Report {
  bands = [Band { low_hz: 10.0, high_hz: 100.0 }]
  amplitudes = [0.01, 0.1, min(1.0, max_amplitude)]
  probe<fn(F64) -> F64>(curve, shape, Plan { sample_rate: rate, bands, amplitudes, max_amplitude })
}

fn clips_from(headroom: Headroom, level: F64) -> Bool {
  headroom is :clips(clip) and clip.input.is_near(level, 0.02 * level)
}

fn gate_and_limit(x: F64) -> F64 { (x - 0.9 * x.clamp(-0.1, 0.1)).clamp(-0.5, 0.5) }
fn expand(x: F64) -> F64 { x + 10.0 * x * x * x }
fn expand_and_limit(x: F64) -> F64 { expand(x).clamp(-1.0, 1.0) }

test "a leaky gate clips from where it reaches its rails" {
  report = report_on(gate_and_limit, each(1.0, 5.0))
  headroom = report.clipping[0].headroom
  expect report.verdict == :passed and clips_from(headroom, 0.596)
  expect headroom is :clips(clip) and clip.lowest_output == -0.5 and clip.highest_output == 0.5
}

test "so does an expander" {
  expect clips_from(report_on(expand_and_limit, each(1.0, 5.0)).clipping[0].headroom, 0.397)
}

test "a gain that only grows doesn't clip" {
  expect report_on(expand, 5.0).clipping[0].headroom == :clean_up_to(5.0)
}

fn in_16_bits(x: F64) -> F64 { (x * 32_768.0).round() / 32_768.0 }
fn gate_in_16_bits(x: F64) -> F64 { in_16_bits(gate_and_limit(in_16_bits(x))) }
fn expand_in_16_bits(x: F64) -> F64 { in_16_bits(expand_and_limit(in_16_bits(x))) }

test "fine rounding doesn't hide the top of a gain that grows" {
  top = each(0.62, 5.0)
  expect clips_from(report_on(gate_in_16_bits, top).clipping[0].headroom, 0.596)
  expect clips_from(report_on(expand_in_16_bits, top).clipping[0].headroom, 0.397)
}

fn smooth_and_expand(edit level: F64, x: F64) -> F64 {
  expand_and_limit(smooth(edit level, x, 0.1))
}

test "a filter in front of an expander moves its level" {
  // The smoother's gain at 10 Hz is 0.859.
  bands = [Band { low_hz: 10.0, high_hz: 100.0 }]
  plan = Plan { sample_rate: rate, bands, amplitudes: [0.01], max_amplitude: each(0.48, 5.0) }
  expect clips_from(probe(0.0, smooth_and_expand, plan).clipping[0].headroom, 0.397 / 0.859)
}

fn gate_and_wrap(x: F64) -> F64 { (x - 0.9 * x.clamp(-0.1, 0.1) + 1.0).floor_mod(2.0) - 1.0 }

test "an overflow behind a gate has one level, though the gain is all over the place beyond it" {
  bands = [Band { low_hz: 100.0, high_hz: 100.0 }]
  plan = Plan { sample_rate: rate, bands, amplitudes: [0.01], max_amplitude: each(2.0, 100.0) }
  expect clips_from(probe<fn(F64) -> F64>(gate_and_wrap, shape, plan).clipping[0].headroom, 1.09)
}

// Every way for a gain to grow, before every kind of limit. Each one has begun by an input of 1.
type Growth =
  | leaky_gate
  | dead_zone
  | leaky_switch  // These two jump to their full gain.
  | switch
  | cubic
  | square  // These two have no small-signal gain.
  | fifth_power
  | terraces  // It stops growing for a while, twice.
  | bump      // These two come back to exactly the small-signal gain.
  | dip

fn Growth.apply(self, x: F64) -> F64 {
  match self {
    :leaky_gate => x - 0.9 * min(x, 1.0)
    :dead_zone => x - min(x, 1.0)
    :leaky_switch => if x < 1.0 { 0.1 * x } else { x }
    :switch => if x < 1.0 { 0.0 } else { x }
    :cubic => x + x * x * x
    :square => x * x
    :fifth_power => x.powi(5)
    :terraces => x + 3.0 * (x - 1.0).clamp(0.0, 1.0) + 6.0 * (x - 3.0).clamp(0.0, 1.0)
    :bump => x + 0.3 * max(0.0, 1.0 - (x - 1.5).abs())
    :dip => x - 0.3 * max(0.0, 1.0 - (x - 1.5).abs())
  }
}

type Limiter = hard | soft | leaky | folding | wrapping | absent

fn Limiter.apply(self, x: F64) -> F64 {
  match self {
    :hard => min(x, 1.0)
    :soft => x.tanh()
    :leaky => 0.3 * x + 0.7 * min(x, 1.0)
    :folding => x.sin()
    :wrapping => x - 2.0 * (x / 2.0).round()
    :absent => x
  }
}

type Arithmetic = double | single | in_20_bits

data Shaper {
  growth: Growth,
  limiter: Limiter,
  rail: Int where 15 <= it <= 300,  // In tenths.
  decades: Int where -3 <= it <= 3,
  arithmetic: Arithmetic,
}

fn Shaper.size(self) -> F64 { (10.0).powi(@decades) }

// The output for a positive input, with no rounding and at a size of 1.
fn Shaper.formula(self, x: F64) -> F64 {
  rail = F64(@rail) / 10.0
  rail * @limiter.apply(@growth.apply(x) / rail)
}

fn shaped(x: F64, shaper: Shaper) -> F64 {
  y = shaper.formula(x.abs() / shaper.size())
  rounded: F64 = match shaper.arithmetic {
    :double => y
    :single => F32(y)
    :in_20_bits => (y * 1_048_576.0).round() / 1_048_576.0
  }

  x.sign() * shaper.size() * rounded
}

// The lowest input whose gain is 1% short of the highest gain at any lower one, found from the
// formula with no tone. It has to stay short up to `lasts` times that input.
fn Shaper.level(self, lasts: F64 = 1.0) -> F64? {
  var x = 0.001, highest = 0.0, since: F64? = none
  while x < 1e5 {
    gain = @formula(x).abs() / x
    since = if gain < 0.99 * highest { since else x } else { none }
    if since is some(start) and x >= lasts * start { return start * @size() }
    highest = max(highest, gain)
    x *= 1.0001
  }

  none
}

fn agrees(headroom: Headroom, level: F64?, top: F64) -> Bool {
  x = level else return headroom == :clean_up_to(top)
  clips_from(headroom, x) or (headroom == :clean_up_to(top) and top < 1.02 * x)
}

type Overdrive = Int where -20 <= it <= 80

test "clipping begins 1% short of the highest gain so far, however hard the filter is driven" (
  shaper: Shaper,
  overdrive: Overdrive,
  is_fast: Bool,
) {
  set_time_limit(120s)

  // Just past these overflows, the output is too jagged for the search, as README.md says.
  if shaper.limiter == :wrapping and (is_fast or shaper.growth == :fifth_power) { return }

  // The drives crowd around the level, and go up to a thousand times it.
  level = shaper.level()
  top = (level else (3.0 * shaper.size())) * (F64(overdrive * overdrive.abs()) / 640.0).exp2()
  hz = if is_fast { 500.0 } else { 10.0 }
  bands = [Band { low_hz: hz, high_hz: hz }]
  plan = Plan { sample_rate: rate, bands, amplitudes: [top], max_samples: 8192 }
  headroom = probe<fn(F64) -> F64>(shaped(_, shaper), shape, plan).clipping[0].headroom

  // Even slight jags are allowed for as if they were rounding, so it takes a little more drive.
  if shaper.limiter == :wrapping and overdrive <= 6 and headroom == :clean_up_to(top) { return }

  // A dip that's over within a quarter of an octave can hide between the amplitudes that are tried.
  expect agrees(headroom, level, top) or agrees(headroom, shaper.level(lasts: 1.19), top)
}

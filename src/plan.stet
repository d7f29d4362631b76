// What the developer asks for, and the check that it can be measured.

import ./levels { are_finite, from_decibels, peak, range }
import ./tone { Tone }

// The limits from `low_hz` to `high_hz`, both included. A limit that's left out isn't checked.
pub data Band {
  low_hz: F64,
  high_hz: F64,
  min_gain_db: F64? = none,
  max_gain_db: F64? = none,
  min_delay: F64? = none,  // A group delay, in seconds.
  max_delay: F64? = none,
  max_distortion: F64? = none,  // A fraction, so 0.01 is 1%.
}

pub type Limit = min_gain_db | max_gain_db | min_delay | max_delay | max_distortion

// An edge that misses a tone by no more than this fraction is on it, since a sample rate that's
// worked out from a period is rounded.
const hair = 1e-12

// The range of tones that belong to the band.
internal fn Band.lowest_hz(self) -> F64 { @low_hz * (1.0 - hair) }
internal fn Band.highest_hz(self) -> F64 { @high_hz * (1.0 + hair) }

internal fn Band.covers(self, hz: F64) -> Bool { @lowest_hz() <= hz <= @highest_hz() }

internal fn Band.limits_delay(self) -> Bool { @min_delay is not none or @max_delay is not none }

internal fn Band.bound(self, limit: Limit) -> F64? {
  match limit {
    :min_gain_db => @min_gain_db
    :max_gain_db => @max_gain_db
    :min_delay => @min_delay
    :max_delay => @max_delay
    :max_distortion => @max_distortion
  }
}

pub data Plan {
  sample_rate: F64,
  bands: List<Band>,
  // The peak sizes of the test signals.
  amplitudes: List<F64> = [0.01, 0.1, 1.0],
  // How hard the search for clipping may drive the filter. The default is the largest amplitude.
  max_amplitude: F64? = none,
  points_per_octave: Int = 6,
  // The longest that any trial runs. A response has to settle in the first half of it.
  max_samples: Int = 1_000_000,
  // Two outputs count as the same if they differ by no more than this fraction of their size.
  tolerance: F64 = 1e-3,
  // Output that's this far below the test signal is put down to rounding.
  noise_floor_db: F64 = -120.0,
  // The RMS of the noise that's allowed, in the output's own units, at every amplitude.
  max_noise: F64? = none,
  // Inputs that may start an oscillation. Each is played once, as it is, and followed by silence.
  recordings: List<List<F64>> = [],
}

const fewest_samples = 4096

pub table Flaw      | message: Str {
  sample_rate       | "sample_rate has to be positive, and well within the range of a float"
  no_bands          | "there has to be at least one band"
  amplitudes        | "amplitudes has to have at least one number, and only positive ones"
  max_amplitude     | "max_amplitude has to be a number that's no less than any of the amplitudes"
  points_per_octave | "points_per_octave has to be at least 1"
  max_samples       | "max_samples has to be at least 4096"
  tolerance         | "tolerance has to be between 0 and 1"
  noise_floor       | "noise_floor_db has to be a negative number"
  edges             | "the edges have to be in order, from 0 Hz to half the sample rate"
  limits            | "each limit has to be a finite number, with no minimum above its maximum"
  below_noise_floor | "a gain limit can't be below noise_floor_db"
  edge_out_of_reach | "no tone fits its edge, so raise max_samples or widen the band"
  max_noise         | "max_noise has to be a positive, finite number"
  empty_recording   | "a recording has to have at least one sample"
  long_recording    | "a recording can't be longer than a quarter of max_samples"
  recorded_sample   | "each sample has to be a finite number"
  silent_recording  | "a recording can't be all zeros"
  loud_recording    | "no sample can be larger than max_amplitude, which by default is the largest amplitude"
}

// `band` or `recording` is a position in the plan's list of those, if the flaw is in one of them.
pub data PlanError { flaw: Flaw, band: Int? = none, recording: Int? = none }

PlanError is Shown {
  fn text(self) -> Text {
    if @recording is some(recording) { return "recordings[{recording}]: {@flaw.message}" }
    if @band is some(band) { "bands[{band}]: {@flaw.message}" } else { @flaw.message }
  }
}

// A plan that has passed its checks.
pub type Settings {
  pub readonly plan: Plan,
  pub readonly amplitudes: List<F64>,  // These rise, and have no repeats.
  pub readonly edges: List<Tone>,      // A tone just inside each edge of each band.
} where not amplitudes.is_empty() and plan.max_samples >= fewest_samples
  claim every amplitude in @amplitudes { is_positive(amplitude) }
  claim if @plan.max_amplitude is some(top) { is_positive(top) }

pub fn Settings.new(plan: Plan) -> Settings fails PlanError {
  claim if succeeds { identical(result.plan, plan) }
  claim if succeeds {
    every amplitude in plan.amplitudes { result.amplitudes.has(amplitude) }
  }

  claim if succeeds {
    every amplitude in result.amplitudes { plan.amplitudes.has(amplitude) }
  }

  claim if succeeds and plan.max_amplitude is some(top) {
    every amplitude in plan.amplitudes { amplitude <= top }
  }

  claim if succeeds and plan.max_noise is some(most) { most > 0.0 and most.is_finite() }

  claim if succeeds {
    every recording in plan.recordings { is_playable(recording, plan) }
  }

  // A recording is only refused for a reason, and the error names the one that has it.
  claim if fails PlanError { recording: some(at), .. } {
    0 <= at < plan.recordings.size and not is_playable(plan.recordings[at], plan)
  }

  if plan.flaw() is some(flaw) { fail PlanError { flaw } }

  var edges = List<Tone>()
  for at, band in plan.bands {
    if band.flaw(plan) is some(flaw) { fail PlanError { flaw, band: at } }
    for edge_hz in [band.low_hz, band.high_hz] {
      tone = plan.tone_at_edge(band, edge_hz)
        else fail PlanError { flaw: :edge_out_of_reach, band: at }
      edges.push(tone)
    }
  }

  for at, recording in plan.recordings {
    if plan.flaw_in(recording) is some(flaw) { fail PlanError { flaw, recording: at } }
  }

  var amplitudes = List<F64>()
  rising = plan.amplitudes.sorted()
  for at, amplitude in rising {
    invariant every done in rising[..at] { amplitudes.has(done) }

    amplitudes.push_unique(amplitude)
  }

  Settings { plan, amplitudes, edges }
}

pub fn Settings.loudest(self) -> F64 { @amplitudes[@amplitudes.size - 1] }

// The largest amplitude that the search for clipping may use.
pub fn Settings.hardest(self) -> F64 {
  claim result.is_finite() and result > 0.0

  @plan.max_amplitude else @loudest()
}

// The noise floor, as a fraction of a test signal's amplitude.
pub fn Settings.noise_floor(self) -> F64 { from_decibels(@plan.noise_floor_db) }

// Returns how far two outputs of this size may differ and still count as the same.
pub fn Settings.allowance(self, output_size: F64, amplitude: F64) -> F64 {
  @plan.tolerance * output_size + @noise_floor() * amplitude.abs()
}

// Returns the RMS up to which what doesn't repeat in an output is only a double's own rounding,
// even if feedback has magnified it.
pub fn Settings.least_noise(self, output: [F64], amplitude: F64) -> F64 {
  size = max(range(output).swing(), amplitude.abs())
  min(1e-10, 1e-4 * @noise_floor()) * size + 1e-14 * peak(output)
}

// Returns how far two delays of this many seconds may differ and still count as the same.
pub fn Settings.delay_allowance(self, delay: F64) -> F64 {
  @plan.tolerance * (delay.abs() + 1.0 / @plan.sample_rate)
}

// A trial has to have room for several periods, to see whether they repeat.
internal fn Plan.longest_period(self) -> Int { @max_samples / 8 }

internal fn Plan.slowest_hz(self) -> F64 { @sample_rate / F64(@longest_period()) }

// A tone plays for this long even in a filter with no memory, so that a slow drift has time to
// show.
internal fn Plan.shortest_trial(self) -> Int { @max_samples / 16 }

// The input that comes before a silence has to leave the output time to come to rest.
internal fn Plan.longest_burst(self) -> Int { @max_samples / 4 }

internal fn Plan.tone_between(self, low_hz: F64, high_hz: F64) -> Tone? {
  claim before Tone.between(_, _, rate, _) { identical(rate, @sample_rate) }

  Tone.between(low_hz, high_hz, @sample_rate, @longest_period())
}

// Returns a tone from `low_hz` to `high_hz` whose period is at least `period`, or half of the
// longest if that's less. If there's none, it's any tone there.
internal fn Plan.long_tone_between(self, low_hz: F64, high_hz: F64, period: Size) -> Tone? {
  simplest = try @tone_between(low_hz, high_hz)
  for samples in min(period, @longest_period() / 2)..=@longest_period() {
    cycles = (high_hz / @sample_rate * F64(samples)).floor().to_int_clamped(0, samples / 2)
    hz = @sample_rate * F64(cycles) / F64(samples)
    if low_hz <= hz <= high_hz and cycles.gcd(samples) == 1 { return @tone_between(hz, hz) }
  }

  simplest
}

// Tries the edge itself first, and then moves into the band by as little as it can.
fn Plan.tone_at_edge(self, band: Band, edge_hz: F64) -> Tone? {
  @nearest_tone(edge_hz, band.lowest_hz(), band.highest_hz(), [0.0, hair, 1e-6, 1e-5, 1e-4, 1e-3])
}

// Returns a tone from `low_hz` to `high_hz` that misses `hz` by no more than the first slack that
// allows one. Each slack is a fraction of `hz`.
internal fn Plan.nearest_tone(self, hz: F64, low_hz: F64, high_hz: F64, slacks: [F64]) -> Tone? {
  for slack in slacks {
    found = @tone_between(max(low_hz, hz * (1.0 - slack)), min(high_hz, hz * (1.0 + slack)))
    if found is not none { return found }
  }

  none
}

fn is_positive(x: F64) -> Bool { x.is_finite() and x > 0.0 }

fn Plan.flaw(self) -> Flaw? {
  if @bands.is_empty() { return :no_bands }
  if @amplitudes.is_empty() or not @amplitudes.all(is_positive) { return :amplitudes }
  if @max_amplitude is some(top) and not (top.is_finite() and @amplitudes.all(a => a <= top)) {
    return :max_amplitude
  }

  if @points_per_octave < 1 { return :points_per_octave }
  if @max_samples < fewest_samples { return :max_samples }

  // A tone's frequency is the rate times one count of samples and divided by another.
  count = F64(@max_samples)
  if not ((@sample_rate * count).is_finite() and @sample_rate / count >= F64.smallest_normal()) {
    return :sample_rate
  }

  if not (0.0 < @tolerance < 1.0) { return :tolerance }
  if not is_positive(-@noise_floor_db) { return :noise_floor }
  if @max_noise is some(most) and not is_positive(most) { return :max_noise }
  none
}

fn Band.flaw(self, plan: Plan) -> Flaw? {
  // Two edges that are on the same tone can't be out of order.
  are_in_order = @low_hz <= @high_hz or plan.tone_between(@lowest_hz(), @highest_hz()) is not none
  if not (0.0 <= @low_hz and are_in_order and @high_hz * (1.0 - hair) <= plan.sample_rate / 2.0) {
    return :edges
  }

  if Limit.all.any(limit => @bound(limit) is some(bound) and not bound.is_finite()) {
    return :limits
  }

  if are_crossed(@min_gain_db, @max_gain_db)
      or are_crossed(@min_delay, @max_delay)
      or are_crossed(0.0, @max_distortion) {
    return :limits
  }

  // Such a limit would be met or broken by what the other measurements ignore.
  if are_crossed(plan.noise_floor_db, @min_gain_db)
      or are_crossed(plan.noise_floor_db, @max_gain_db) {
    return :below_noise_floor
  }

  none
}

fn Plan.flaw_in(self, recording: [F64]) -> Flaw? {
  proved require @flaw() is none
  claim (result is none) == is_playable(recording, self)

  if recording.is_empty() { return :empty_recording }
  if recording.size > @longest_burst() { return :long_recording }
  if not are_finite(recording) { return :recorded_sample }

  amplitude = peak(recording)
  if amplitude == 0.0 { return :silent_recording }

  // It's never scaled, so playing a louder one would drive the filter harder than the plan allows.
  if amplitude > (@max_amplitude else peak(@amplitudes)) { return :loud_recording }
  none
}

fn are_crossed(lower: F64?, upper: F64?) -> Bool {
  lower is some(low) and upper is some(high) and low > high
}

// The sample is larger than `max_amplitude`, or if there's none, than all of the amplitudes.
pub spec fn is_too_large(x: F64, plan: Plan) -> Bool {
  if plan.max_amplitude is some(top) {
    x.abs() > top
  } else {
    every amplitude in plan.amplitudes { x.abs() > amplitude }
  }
}

pub spec fn is_playable(recording: [F64], plan: Plan) -> Bool {
  4 * recording.size <= plan.max_samples
    and (any x in recording { x != 0.0 })
    and every x in recording { x.is_finite() and not is_too_large(x, plan) }
}

// Measures the part of an output that doesn't repeat, and tells steady noise from a drift.
//
// Rounding in a feedback loop is far stronger at some frequencies than at others, so its RMS says
// little about how well it averages out. The output is cut into blocks instead, and their scatter
// shows that. In steady noise a block is no more like its neighbors than like any other.

import math
import ./levels { Range, mean, peak, range }
import ./tone { Tone }

pub data Noise {
  rms: F64 = 0.0,
  // The RMS of the part that isn't in the mean. A mean of few windows keeps much of their noise.
  removed: F64 = 0.0,
  // How far off the mean may be. That's the amplitude of a tone in it, or else its level.
  uncertainty: F64 = 0.0,
  // How far the level or the tone has clearly moved, or 0 if noise would explain that.
  drift: F64 = 0.0,
  // Whether it neither swells nor fades.
  is_even: Bool = true,
  // Whether no block is like its neighbors at all, so that a longer trial would show nothing new.
  is_brief: Bool = true,
}

// The mean of `count` whole windows of output, and the noise about it.
pub data Averaged { window: List<F64>, count: Size = 1, noise: Noise = Noise {} }

const block_count = 32

// An uncertainty is this many standard errors. With 32 blocks, that's exceeded once in a million.
const standard_errors = 6.0

// Up to this, a likeness is chance.
const chance_likeness = 2.0

// Returns the noise about the mean level of some finite samples.
pub fn Noise.about_level(samples: [F64]) -> Noise {
  Noise.about(mean_window(samples, 1), samples, [[1.0]])
}

// `samples` are two or more whole windows of a tone's output, and are finite.
pub fn Averaged.of(samples: [F64], tone: Tone) -> Averaged {
  proved require samples.size % tone.window == 0
  claim result.window.size == tone.window

  // A change in the gain is along the output's own tone, and one in the phase is across it.
  window = mean_window(samples, tone.window)
  phase = (-math.dot(window, tone.sines())).atan2(math.dot(window, tone.cosines()))
  noise = if tone.is_nyquist() {
    Noise.about(window, samples, [tone.cosines()])
  } else {
    along = List.filled_by(tone.window, n => (tone.phase_at(n) + phase).cos())
    across = List.filled_by(tone.window, n => (tone.phase_at(n) + phase).sin())
    Noise.about(window, samples, [along, across])
  }

  Averaged { window, count: samples.size / tone.window, noise }
}

// Returns the amplitude that noise could give another frequency, if it's white or like the tone's.
pub fn Averaged.least_harmonic(self) -> F64 {
  max(@noise.uncertainty, standard_errors * @noise.rms * (2.0 / F64(@count * @window.size)).sqrt())
}

// Only the differences from the first window are added up, so one that repeats comes out exactly.
fn mean_window(samples: [F64], size: Size) -> List<F64> {
  require 0 < size <= samples.size
  claim result.size == size

  share = F64(size) / F64(samples.size)
  var shifts = List.filled(size, 0.0)
  for window in samples.chunks(size) {
    for n, x in window { shifts[n] += share * x - share * samples[n] }
  }

  List.filled_by(size, n => samples[n] + shifts[n])
}

// `window` is the mean of the samples' windows. Each shape is a part of it that's to be read, and
// the uncertainty is the worst of theirs.
fn Noise.about(window: [F64], samples: [F64], shapes: [List<F64>]) -> Noise {
  // The rest is scaled to about 1, so that its squares can't overflow or vanish.
  unit = max(peak(samples), F64.smallest_normal())
  var rest = samples.map(x => x / unit)
  scaled = window.map(x => x / unit)
  for start in 0..rest.size / window.size {
    for n, x in scaled { rest[start * window.size + n] -= x }
  }

  power = power_of(rest)
  if power == 0.0 { return Noise {} }

  blocks = List.filled_by(block_count, at => (block_start(at, rest), block_start(at + 1, rest)))
  powers = blocks.map(((start, end)) => power_of(rest[start..end]))
  var watched = shapes.map(shape => Wander.of(rest, shape, blocks))
  variance = peak(watched.map(wander => wander.variance))

  // A tone's offset is no part of a reading, but mustn't drift either.
  if window.size > 1 { watched.push(Wander.of(rest, [1.0], blocks)) }

  // Each window is a part of the mean, which takes a share of its noise with it.
  windows = samples.size / window.size
  Noise {
    rms: unit * (power / share_left(windows)).sqrt(),
    removed: unit * power.sqrt(),
    uncertainty: unit * standard_errors * (variance / share_left(min(windows, block_count))).sqrt(),
    drift: unit * peak(watched.map(wander => wander.drift)),
    is_even: is_even(powers),
    is_brief: likeness(powers) <= chance_likeness
      and watched.all(wander => wander.likeness <= chance_likeness),
  }
}

// Noise that's no larger than `least` is taken for none at all.
pub fn Noise.above(self, least: F64) -> Noise {
  if @rms <= least { Noise {} } else { self }
}

// What fades, or only comes from a drift, isn't noise.
pub fn Noise.is_lasting(self) -> Bool { @rms > 0.0 and @is_even }

// A drift of up to `allowance` is one that an output with no noise could have as well.
pub fn Noise.is_steady(self, allowance: F64) -> Bool { @is_even and @drift <= allowance }

fn share_left(parts: Size) -> F64 { 1.0 - 1.0 / F64(parts) }

// The blocks are uneven, or rounding that repeats could beat against them and seem to drift.
fn block_start(at: Size, samples: [F64]) -> Size {
  if at == block_count { return samples.size }

  jitter = at * at * at * 37 % 101
  (200 * at + jitter) * samples.size / (200 * block_count)
}

fn power_of(samples: [F64]) -> F64 { math.dot(samples, samples) / F64(samples.size) }

// How much of one shape each block has.
data Wander { variance: F64, likeness: F64, drift: F64 }

fn Wander.of(rest: [F64], shape: [F64], blocks: [(Size, Size)]) -> Wander {
  var amounts = List<F64>(), scatter = 0.0, energy = 0.0
  for (start, end) in blocks {
    var overlap = 0.0, weight = 0.0, at = start % shape.size
    for x in rest[start..end] {
      overlap += x * shape[at]
      weight += shape[at] * shape[at]
      at = if at + 1 == shape.size { 0 } else { at + 1 }
    }

    amounts.push(overlap / weight)
    scatter += overlap * overlap
    energy += weight
  }

  // Noise that's mostly as slow as a block makes neighbors alike too, so a drift has to be plainer.
  found = likeness(amounts)
  is_slow = F64(blocks.size) * scatter / energy > 0.2 * math.dot(rest, rest)
  is_drifting = found > (if is_slow { 12.0 } else { 4.0 }) or ends_apart(amounts)
  Wander {
    // Blocks that are alike count as fewer.
    variance: scatter / (energy * energy) * max(1.0, 2.0 * found - 1.0),
    likeness: found,
    drift: if is_drifting { 2.0 * range(amounts).swing() } else { 0.0 },
  }
}

// Returns how much more the values differ overall than each does from the next. It's about 1 if
// they're random, and 32 of them exceed 4 by chance less than once in a million times.
fn likeness(values: [F64]) -> F64 {
  middle = mean(values)
  overall = math.sum_of(values, x => (x - middle).powi(2))
  stepwise = math.sum_of_pairs(values[1..], values[..values.size - 1], (a, b) => (a - b).powi(2))
  if stepwise > 0.0 { 2.0 * overall / stepwise } else { 0.0 }
}

// A jump near either end leaves too few blocks alike for that to show it.
fn ends_apart(values: [F64]) -> Bool {
  middle = values.size / 2
  is_far_from(values[0], range(values[middle..]))
    or is_far_from(values[values.size - 1], range(values[..middle]))
}

fn is_far_from(value: F64, others: Range) -> Bool {
  (value - (others.lowest + others.swing())).abs() > 6.0 * others.swing()
}

// A sudden change has to double or halve the RMS, and a gradual one to move it by a fifth.
fn is_even(powers: [F64]) -> Bool {
  (early, late) = (mean(powers[..powers.size / 2]), mean(powers[powers.size / 2..]))
  if max(early, late) > 4.0 * min(early, late) { return false }

  // A block may have no noise at all, as between clicks.
  levels = powers.map(power => (power + 1e-6 * early).sqrt().ln())
  likeness(levels) <= 8.0 or 2.0 * range(levels).swing() <= (1.2).ln()
}

// Measures the part of an output that doesn't repeat, and tells steady noise from a drift.
//
// Rounding in a feedback loop is far stronger at some frequencies than at others, so its RMS says
// little about how well it averages out. The output is cut into blocks instead, and their scatter
// shows that. In steady noise a block is no more like its neighbors than like any other.

import math
import ./levels { mean, peak, range }

pub data Noise {
  rms: F64 = 0.0,
  // How far off the mean may be. That's the amplitude of a tone in it, or else its level.
  uncertainty: F64 = 0.0,
  // How far the level or the tone has clearly moved, or 0 if noise would explain that.
  drift: F64 = 0.0,
  // Whether it neither swells nor fades.
  is_even: Bool = true,
  // Whether no block is like its neighbors at all, so that a longer trial would show nothing new.
  is_brief: Bool = true,
}

const block_count = 32

// An uncertainty is this many standard errors. With 32 blocks, that's exceeded once in a million.
const standard_errors = 6.0

// Up to this, a likeness is chance.
const chance_likeness = 2.0

// Returns the noise about the mean level of some finite samples.
pub fn Noise.about_level(samples: [F64]) -> Noise { Noise.about([mean(samples)], samples, [[1.0]]) }

// `samples` are whole windows, and `window` is their mean. Each shape is as long as that, and is
// something to be read from it, such as its level or a tone. The uncertainty is the worst of
// theirs.
fn Noise.about(window: [F64], samples: [F64], shapes: [List<F64>]) -> Noise {
  // The rest is scaled to about 1, so that its squares can't overflow or vanish.
  unit = max(peak(samples), F64.smallest_normal())
  rest = List.filled_by(samples.size, n => samples[n] / unit - window[n % window.size] / unit)
  blocks = List.filled_by(block_count, at => (block_start(at, rest), block_start(at + 1, rest)))
  powers = blocks.map(((start, end)) => power_of(rest[start..end]))
  power = power_of(rest)
  if power == 0.0 { return Noise {} }

  // Each window is a part of the mean, which takes a share of its noise with it.
  windows = samples.size / window.size
  var noise = Noise { rms: unit * (power / share_left(windows)).sqrt(), is_even: is_even(powers) }
  noise.is_brief = likeness(powers) <= chance_likeness
  for shape in shapes {
    wander = Wander.of(rest, shape, blocks)
    error = (wander.variance / share_left(min(windows, block_count))).sqrt()
    noise.uncertainty = max(noise.uncertainty, unit * standard_errors * error)
    noise.drift = max(noise.drift, unit * wander.drift)
    noise.is_brief = noise.is_brief and wander.likeness <= chance_likeness
  }

  noise
}

// A drift of up to `allowance` is one that an output with no noise could have as well.
pub fn Noise.is_steady(self, allowance: F64) -> Bool { @is_even and @drift <= allowance }

fn share_left(parts: Size) -> F64 { 1.0 - 1.0 / F64(parts) }

// The blocks are uneven, or rounding that repeats could beat against them and seem to drift.
fn block_start(at: Size, samples: [F64]) -> Size {
  if at == block_count { return samples.size }

  jitter = at * at * at * 37 % 101
  (200 * at + jitter) * samples.size / (200 * block_count)
}

fn power_of(samples: [F64]) -> F64 { math.dot(samples, samples) / F64(samples.size) }

// How much of one shape each block has.
data Wander { variance: F64, likeness: F64, drift: F64 }

fn Wander.of(rest: [F64], shape: [F64], blocks: [(Size, Size)]) -> Wander {
  var amounts = List<F64>(), scatter = 0.0, energy = 0.0
  for (start, end) in blocks {
    var overlap = 0.0, weight = 0.0, at = start % shape.size
    for x in rest[start..end] {
      overlap += x * shape[at]
      weight += shape[at] * shape[at]
      at = if at + 1 == shape.size { 0 } else { at + 1 }
    }

    amounts.push(overlap / weight)
    scatter += overlap * overlap
    energy += weight
  }

  // Noise that's mostly as slow as a block makes neighbors alike too, so a drift has to be plainer.
  found = likeness(amounts)
  is_slow = F64(blocks.size) * scatter / energy > 0.2 * math.dot(rest, rest)
  is_drifting = found > if is_slow { 12.0 } else { 4.0 }
  Wander {
    // Blocks that are alike count as fewer.
    variance: scatter / (energy * energy) * max(1.0, 2.0 * found - 1.0),
    likeness: found,
    drift: if is_drifting { 2.0 * range(amounts).swing() } else { 0.0 },
  }
}

// Returns how much more the values differ overall than each does from the next. It's about 1 if
// they're random, and 32 of them exceed 4 by chance less than once in a million times.
fn likeness(values: [F64]) -> F64 {
  middle = mean(values)
  overall = math.sum_of(values, x => (x - middle).powi(2))
  stepwise = math.sum_of_pairs(values[1..], values[..values.size - 1], (a, b) => (a - b).powi(2))
  if stepwise > 0.0 { 2.0 * overall / stepwise } else { 0.0 }
}

// A sudden change has to double or halve the RMS, and a gradual one to move it by a fifth.
fn is_even(powers: [F64]) -> Bool {
  (early, late) = (mean(powers[..powers.size / 2]), mean(powers[powers.size / 2..]))
  if max(early, late) > 4.0 * min(early, late) { return false }

  // A block may have no noise at all, as between clicks.
  levels = powers.map(power => (power + 1e-6 * early).sqrt().ln())
  likeness(levels) <= 8.0 or 2.0 * range(levels).swing() <= (1.2).ln()
}

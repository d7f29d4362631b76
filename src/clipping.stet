// The input level at which the output stops growing in proportion.

import ./bench { Bench }
import ./levels { Range, range }
import ./plan { Band, Settings }
import ./reading { Doubt }
import ./settle { settled_window }
import ./sweep { Curve }
import ./tone { Tone }

// The output has begun to clip when its swing is down to this fraction of what it should be.
const sag = 0.99

// Each halves the doubt about the level, which starts as a factor of two.
const bisections = 10

// One band's result, at the tone that it passes most strongly.
pub data Clipping { band: Band, hz: F64, headroom: Headroom }

pub type Headroom = clean_up_to(F64) | clips(Clip) | inconclusive(Doubt)

pub data Clip {
  // The amplitude at which clipping begins. It's 0 if every amplitude clips, as in a relay.
  input: F64,
  // How far the output got when it was driven hardest.
  lowest_output: F64,
  highest_output: F64,
}

// Returns none if the band has no settled tone above 0 Hz. `curve` should be the quietest, which
// clipping has flattened least.
pub fn find_clipping<State: Owned + Copy>(
  bench: Bench<State>,
  curve: Curve,
  band: Band,
  memory: Size,
) -> Clipping? {
  tone = try curve.strongest_tone(band.low_hz, band.high_hz)
  headroom = search(
    bench.settings,
    amplitude => output_range(bench, tone, amplitude, memory),
  ) catch doubt {
    Headroom.inconclusive(doubt)
  }

  Clipping { band, hz: tone.hz, headroom }
}

fn output_range<State: Owned + Copy>(
  bench: Bench<State>,
  tone: Tone,
  amplitude: F64,
  memory: Size,
) -> Range fails Doubt {
  match settled_window(bench, tone, amplitude, memory) {
    :settled(output) => range(output)
    :inconclusive(doubt) => fail doubt
  }
}

// Works down from the largest amplitude. Working up would take the uneven steps of a quantizer, or
// the end of a dead zone, for clipping.
fn search(settings: Settings, output_at: fn(F64) -> Range fails Doubt) -> Headroom fails Doubt {
  top = settings.plan.max_amplitude else settings.loudest()
  extremes = output_at(top)

  var clean = top
  var gain = extremes.swing() / top
  var gain_below = output_at(top / 2.0).swing() / (top / 2.0)
  if not has_sagged(gain, gain_below, settings) { return :clean_up_to(top) }

  while has_sagged(gain, gain_below, settings) {
    clean /= 2.0
    if clean <= top * settings.noise_floor() { return clips_from(0.0, extremes) }
    (gain, gain_below) = (gain_below, output_at(clean / 2.0).swing() / (clean / 2.0))
  }

  full_gain = max(gain, gain_below)
  var clipped = 2.0 * clean
  for _ in 0..bisections {
    middle = clean + (clipped - clean) / 2.0
    if has_sagged(output_at(middle).swing() / middle, full_gain, settings) {
      clipped = middle
    } else {
      clean = middle
    }
  }

  clips_from(clipped, extremes)
}

fn has_sagged(gain: F64, full_gain: F64, settings: Settings) -> Bool {
  gain < sag * full_gain - settings.noise_floor()
}

fn clips_from(input: F64, extremes: Range) -> Headroom {
  :clips(Clip { input, lowest_output: extremes.lowest, highest_output: extremes.highest })
}

// Looks for a change that only a lasting tone brings about, as when a filter cuts its gain once it
// has had too much power. An impulse and a step needn't show it, and most tones end too soon to.

import ./bench { Bench }
import ./filter { Trial }
import ./levels { are_finite, are_within, distance, mean, peak, range, rms }
import ./noise { Averaged }
import ./plan { Settings }
import ./spectrum { strongest_frequency }
import ./tone { Tone }

// Follows a few tones for the longest trial, and returns one that ends up differently from where it
// would have been measured. `ringing` is the impulse response.
pub fn drifting_tone<State: Owned + Copy>(
  bench: Bench<State>,
  amplitude: F64,
  memory: Size,
  ringing: [F64],
) -> Tone? {
  claim before Trial.feed(_, input, _) { are_within(input, amplitude) }

  for tone in bench.settings.edges {
    if changes_late(bench, tone, amplitude, memory) { return tone }
  }

  // What the strongest tone does at once, a weaker one may do late. Each of these takes nine times
  // as long as the last to deliver as much, so one of them does it in the part that's watched.
  strongest = try strongest_tone(ringing, bench.settings)
  drifts = changes_late(bench, strongest, amplitude, memory)
    or changes_late(bench, strongest, amplitude / 3.0, memory)
    or changes_late(bench, strongest, amplitude / 9.0, memory)
    or changes_late(bench, strongest, amplitude / 27.0, memory)
  if drifts { strongest } else { none }
}

// Returns a tone from the plan's range, as near as it can to where the impulse response is
// strongest.
fn strongest_tone(ringing: [F64], settings: Settings) -> Tone? {
  plan = settings.plan
  edges_hz = settings.edges.map(tone => tone.hz)
  span = range(edges_hz)
  hz = max(strongest_frequency(ringing) * plan.sample_rate, plan.slowest_hz())
  plan.nearest_tone(hz.clamp(span.lowest, span.highest), span.lowest, span.highest, [1e-3, 1e-1])
}

fn changes_late<State: Owned + Copy>(
  bench: Bench<State>,
  tone: Tone,
  amplitude: F64,
  memory: Size,
) -> Bool {
  claim before Trial.feed(_, input, _) { are_within(input, amplitude) }

  plan = bench.settings.plan
  start = max(memory, plan.shortest_trial())
  windows = (plan.max_samples - start) / tone.window
  if tone.is_constant() or windows < 2 { return false }

  output = bench.effect_of(:tone(tone), amplitude, start + windows * tone.window)
  if not are_finite(output) { return true }

  // Rounding can move an integrator's offset, which is no part of a reading. Two windows that each
  // count as settled may be an allowance to either side.
  early = without_offset(output[start..start + tone.window])
  late = without_offset(output.last_items(tone.window))
  allowance = 2.0 * bench.settings.allowance(range(late).swing(), amplitude)
  if not (distance(early, late) > allowance) { return false }
  if plan.max_noise is none { return true }

  // A noisy tone would have been measured from halfway through its trial.
  earlier = (start - max(memory, start / 2)) / tone.window * tone.window
  not is_only_noise(output[start - earlier..], tone, start / 2, allowance)
}

// Whether steady noise is all that sets the end of some whole windows apart from their start. A
// tone would have been measured over about `length` samples.
fn is_only_noise(output: [F64], tone: Tone, length: Size, allowance: F64) -> Bool {
  half = output.size / tone.window / 2
  if half < 2 { return false }

  early =
    Averaged.of(output.first_items(min(max(length / tone.window, 4), half) * tone.window), tone)
  late = Averaged.of(output.last_items(half * tone.window), tone)
  if [early.noise, late.noise].any(noise => noise.drift > allowance) { return false }
  if not early.noise.is_lasting() or late.noise.rms > 2.0 * early.noise.rms { return false }

  // Far less noise is left in the tone itself than in the rest of a window.
  change = without_offset(List.filled_by(tone.window, n => late.window[n] - early.window[n]))
  peak(tone.part_of(change)) <= allowance + early.noise.uncertainty + late.noise.uncertainty
    and rms(change) <= allowance + 2.0 * early.noise.rms
}

fn without_offset(samples: [F64]) -> List<F64> {
  offset = mean(samples)
  samples.map(x => x - offset)
}

# prober
A Stet package that drives a sample-by-sample filter or controller with impulses, steps and tones. It measures gain, delay and distortion, and checks them against the limits that you give for each frequency band.

Add it with `stet add PATH_TO_THIS_FOLDER dsp/prober`, and give it an initial state, a step function and a plan:

```stet
import dsp/prober { Band, Plan }

fn smooth(edit level: F64, x: F64) -> F64 {
  level += 0.1 * (x - level)
  level
}

fn main() {
  slow = Band { low_hz: 0.0, high_hz: 5.0, min_gain_db: -1.0, max_delay: 0.010 }
  fast = Band { low_hz: 100.0, high_hz: 500.0, max_gain_db: -20.0 }
  report = prober.probe(0.0, smooth, Plan { sample_rate: 1000.0, bands: [slow, fast] })
  Console.print("{report}")
}
```
```text
failed
  100 to 500 Hz: gain is -15.4872 dB, above -20 dB, at 100 Hz and amplitude 1
  scaling holds
  delaying holds
  0 to 5 Hz: at 0.0084741 Hz, no clipping up to amplitude 1
  100 to 500 Hz: at 100 Hz, no clipping up to amplitude 1
```
In a test, write `expect report.verdict == :passed`. The state can be any type that can be copied, and the step is a named function, such as `smooth`, `Biquad.step` or `scale(_, _, 0.5)`. demo/main.stet probes an audio filter and prints its curve, and `stet build demo/main.stet` builds it.

## The plan
A `Band` has its two edges, and any of `min_gain_db`, `max_gain_db`, `min_delay` and `max_delay` (group delay, in seconds) and `max_distortion` (harmonics and noise, where 0.01 is 1%). Bands may overlap, or be a single frequency. An edge that's within one part in a million million of a tone, or of half the sample rate, is on it, so a rate such as `1.0 / 0.00002` does no harm. A plan that can't be measured fails with a `PlanError`.

| `Plan` field | Default | What it's for |
|-|-|-|
| `amplitudes` | 0.01, 0.1 and 1 | The sizes of the test signals. |
| `max_amplitude` | The largest of those | How hard the search for clipping may drive the filter. No sample is ever larger, so a louder recording is refused. |
| `points_per_octave` | 6 | The grid of tones, before it's refined. |
| `max_samples` | 1,000,000 | The longest trial. A response has to settle in half of it, and a tone's period has to fit in an eighth. Raise it for a slow filter, or lower it to save time. |
| `tolerance` | 0.001 | The relative difference within which two outputs count as the same. |
| `noise_floor_db` | -120 | Output this far below the test signal is put down to rounding. Raise it for a coarse fixed-point filter. |
| `max_noise` | None | The RMS of the noise that you allow, in the output's own units, at every amplitude. Set it for dither or rounded feedback, as under "Noisy filters". |
| `recordings` | None | Inputs of your own that may start an oscillation, each a list of samples. See "Recordings". |

With the defaults, an audio biquad takes under a second, and a 255-tap FIR about eight. An echo of a second or two can take a minute if a wide band limits its gain.

## The report
| `Report` field | What it holds |
|-|-|
| `verdict` | `:failed` if a limit is broken, or the output keeps oscillating or stops being finite. Otherwise `:inconclusive` if a band has a gap, or the output hadn't come to rest. Otherwise `:passed`. |
| `violations` | The worst point for each broken limit of each band, on each curve. |
| `gaps` | Where a band couldn't be judged, and why. |
| `curves` | Each has an `amplitude`, `points`, `peaks`, the `impulse` response and `nearest(hz)`. A point's `response` is `:settled(…)`, with its gain, phase, delay and distortion (`raw_distortion` also counts what's under the noise floor, or may be a fading ring), or `:inconclusive(why)`. With a `max_noise` it also has its `noise`, `gain_uncertainty` and `delay_uncertainty`, and a curve has `largest_noise()`. There's normally one curve, and one for each amplitude if scaling doesn't hold. |
| `scaling`, `delaying` | Whether scaling or delaying the input did the same to the output, or the first sample where it didn't. |
| `clipping` | For each band, the lowest input level at which its strongest tone's gain is 1% short of its highest gain at any lower level, to within 2%, and how far the output gets. A gain that only grows doesn't clip. |
| `silences` | For each amplitude, whether the output came to rest after the input stopped, or the size and frequency of its oscillation. Then the same for each recording, in the plan's order, with an `after` of `:recording(n)`, counting from 0. |
| `not_finite_at` | The smallest amplitude at which the filter put out a sample that wasn't finite, in any trial at all. That includes the search for clipping, and the extra trials that are quieter than the plan's amplitudes. |
| `noise` | With a `max_noise`, the largest noise of any settled point, at any amplitude. |

## Recordings
An overflow oscillation often needs one particular input to start it. Once you've captured such an input, put it in the plan's `recordings`. This resonator passes without one:

```stet
import dsp/prober { Band, Plan }

// Its sum wraps around, as a fixed-point one does.
fn resonate(edit last: (F64, F64), x: F64) -> F64 {
  y = (0.1 * x + 1.5 * last.0 - 0.8 * last.1 + 1.0).floor_mod(2.0) - 1.0
  last = (y, last.0)
  y
}

fn main() {
  square = List.filled_by(50, n => if n % 10 < 5 { 1.0 } else { -1.0 })
  bands = [Band { low_hz: 10.0, high_hz: 200.0, max_gain_db: 0.0 }]
  plan = Plan { sample_rate: 1000.0, bands, recordings: [square] }
  Console.print("{prober.probe((0.0, 0.0), resonate, plan)}")
}
```
```text
failed
  scaling holds
  delaying holds
  amplitude 1: a peak of -0.7464 dB at 90.226 Hz
  10 to 200 Hz: at 90.226 Hz, no clipping up to amplitude 1
  amplitude 1: after recording 0 and silence, the output kept oscillating at 333.33 Hz, with amplitude 0.82902
```
- Each recording is played once, in a trial of its own, and isn't scaled. Silence fills the rest of `max_samples`.
- Its amplitude is its largest absolute sample. The silence is judged like any other, with the noise floor relative to that amplitude, and with `max_noise` if there is one.
- It plays no part in the curves, the clipping levels, or the scaling and delay checks.
- It's refused if it's empty, all zeros, longer than a quarter of `max_samples`, or has a sample that isn't finite. So is one that's louder than `max_amplitude`, which by default is the largest of `amplitudes`, so raise that for a loud one. The `PlanError` has its position in `recording`.
- Each takes one trial of `max_samples`, which for a biquad with the defaults is about 30 ms.

## Noisy filters
Dither and rounded feedback seldom repeat with a tone, so by default they're inconclusive, or fail as an oscillation. Give the plan a `max_noise`, and the noise is averaged out and measured:

```stet
import dsp/prober { Band, Plan }
import random

// A smoother whose output is dithered and rounded to 12 bits.
data Smoother { level: F64 = 0.0, rng: random.Rng = random.new(1) }

fn Smoother.step(edit self, x: F64) -> F64 {
  @level += 0.1 * (x - @level)
  (@level * 2048.0 + @rng.float() - @rng.float()).round() / 2048.0
}

fn main() {
  slow = Band { low_hz: 1.0, high_hz: 5.0, min_gain_db: -1.0, max_delay: 0.010 }
  fast = Band { low_hz: 100.0, high_hz: 500.0, max_gain_db: -15.0 }
  plan = Plan { sample_rate: 1000.0, bands: [slow, fast], max_noise: 0.0003 }
  Console.print("{prober.probe(Smoother {}, Smoother.step, plan)}")
}
```
```text
passed
  scaling holds
  delaying holds
  amplitude 1: noise is up to 0.00024698 RMS
  1 to 5 Hz: at 1.002 Hz, no clipping up to amplitude 1
  100 to 500 Hz: at 100 Hz, no clipping up to amplitude 1
```
To see what to allow, probe once with a generous `max_noise`, and then set it somewhat above the noise that's printed. A generous one widens no uncertainty, and hides no drift or limit cycle. It does blunt the scaling and delay checks, which let pass a difference of two to four times `max_noise`. Rounded feedback can stick 20 times its noise away from rest, and breaks scaling if that's more.

- A tone, step or impulse has settled if what doesn't repeat is steady noise within `max_noise`. More noise is inconclusive, and so is a gain or level that clearly drifts by more than the tolerance.
- A reading keeps or breaks a gain or delay limit only by more than its uncertainty. Until then its trials get longer, up to `max_samples`, and after that the band has a gap that's too close to call. So a noisy gain of exactly 1 doesn't meet a limit of 0 dB.
- Distortion counts the noise in full.
- After silence, steady noise within `max_noise` is rest, unless it drifts, repeats within 4096 samples, or has over half of its power at one frequency. So several steady hums are at rest if none has over half of the power and they don't repeat within 4096 samples.

**How sure the uncertainty is.** It's how far a reading may be from what an endless trial would average to. `gain_uncertainty` is in the units of `gain`, and `delay_uncertainty` in seconds.
- A gain's is six or more standard errors, taken from the noise that's measured near the tone. So noise that's stronger at some frequencies is allowed for, and chance should exceed it about once in a million readings. In white noise, the longest trial makes it about 1.5% of the noise's RMS divided by the amplitude. It takes four times `max_samples` to halve that.
- A delay's is as cautious, and also covers the curve of the response. It grows with how long the filter rings.
- Of 118,000 readings of 3,600 random biquads, with six kinds of noise, no gain with noise was outside its uncertainty. Four delays were, each at a faint resonance that was hidden by noise of over a tenth of the amplitude.
- Rounding that repeats exactly isn't noise, since no trial averages it out. It's part of the gain, which can then be further from the textbook's than its uncertainty. A curve with no noise at all is measured and judged as without `max_noise`.

**What noise can hide.**
- A narrow peak or dip that's faint enough, and the delay that comes with it. They're located by long runs of random-looking samples, which go far deeper than an impulse. At 48 kHz, a 6 dB bell that's 6 Hz wide is found under hiss of half the amplitude.
- A drift of under about a tenth of the noise's RMS, and a hum or a limit cycle with under half of the power. With a `max_samples` under 10,000, so can a limit cycle of over 1,500 samples.
- A tremolo, which counts as noise unless it takes about a quarter of the longest trial or more.
- The bottom of a notch, or the far end of a stop band. A delay limit has a gap there. With rounded feedback, that can reach well into a high-pass's slope at a quiet amplitude.
- The start of clipping. A hard limit's level is right to within 2% under hiss of a fifth of that level, and a tanh's under a twentieth.

Noise that takes more than about a 300th of `max_samples` to change may be taken for a drift or a hum, so raise `max_samples` for that.

**How long it takes.** With the defaults, a noisy audio biquad or a limiter takes 3 to 12 seconds. A limit that's too close to call at every tone can make it 20 or 30. The time goes up with `max_samples`.

## How accurate the delay is
This is for a curve with no noise. A noisy delay has its own uncertainty.

For a linear filter that's computed in double precision, with the default tolerance and noise floor:
- Each delay is within 1% of the true group delay, or 0.02 samples if that's more. It's worked out from the impulse response, and used if the tone's gain and phase agree with that.
- Where it can't be measured that well, the point has no delay, and a band that limits delay has a gap.
- A band that breaks its delay limit by more than that margin doesn't pass, however narrow the peak or dip. If no tone fits there, the band has a gap.
- A notch whose bottom is below the noise floor may count as an exact null. An exact null has no delay of its own and doesn't disturb the delay beside it, so a limit that only such a notch breaks may pass.

In single precision the delay is worked out the same way, but rounding can make it rougher than 1%, above all deep in a notch or a stop band.
- A delay is only compared with a limit that's outside its error. Otherwise the band has a gap. So a violation is real, and a band that clearly breaks its limit doesn't pass, with the same exception for a notch below the noise floor.
- Rounding is worst at low frequencies. If a band limits delay, those are measured again, as the mean of many slow pulses, so an everyday high-pass, shelf or bell passes a limit that it keeps by a third or so. That needs a filter that starts at rest, with no offset, and stops ringing within a quarter of `max_samples`. There can still be a gap more than about 70 dB down a high-pass's slope.
- A null can't be told from a very deep notch, so it leaves a gap in a band that limits delay. To pass there, raise `noise_floor_db` above the rounding, to about -70.

In a nonlinear or fixed-point filter, the delay is the slope of the phase between two neighboring tones, which close in on a notch for as long as tones fit. That can still be a few percent off, and far more in a notch that's narrower than their spacing. So what's promised above for a linear filter doesn't cover fixed point, unless its rounding is about as fine as single precision's. Then it's treated as that.

## What it can't see
It's a measurement, so it only knows about the signals that it played. Narrow peaks are located from the impulse response, so in a nonlinear or fixed-point filter one may still fall between two tones. Anything that takes longer than `max_samples` to happen is missed. Only an impulse, a step, the bands' edges and the strongest tone are followed for that long. If one of those tones changes late, then every tone is, which is several times slower. Otherwise a tone may stop after a sixteenth of `max_samples`, so a later change that only other tones cause is missed too. Rounding in a fixed-point filter blurs the delay of its slowest tones.

A ring that swells counts as an oscillation. Very slow rings that beat can fail a stable filter this way, if the trial ends as they add up. A longer trial tells them apart, so raise `max_samples`.

The clipping level doesn't depend on how hard the filter is driven, with these exceptions:
- If rounding is coarse enough to hide a limiter's small-signal gain, the level is rougher than 2%, and a sag of less than about 16 steps of rounding may be missed. That isn't only a matter of 8 bits. A tanh clips from 0.17. In 12 bits it's said to clip from 0.13 to 0.17, depending on where it's rounded, and only once it's driven to about 0.35. Before that it shows a higher level, or none. In 8 bits it's 0.21, once it's driven to about 0.7, and even 14 bits need about 0.25. Behind a gain that grows steeply, rounding of the input counts for more.
- A dip in the gain may be missed if it's over within a quarter of an octave of amplitude, or within an octave if the gain on both sides is exactly the small-signal gain.
- So may the first overflow behind a gain that grows, if the output is jagged just past it, as with a fifth power or a tone near half the sample rate. Milder jags can hide it until it's driven 5% past its level.
- A gate that opens straight onto its rails, and lets nothing through before that, looks like one step of rounding until it's driven about three times as hard.

Rounding can be taken for clipping where it's a large part of the output, because the filter is driven to only a few dozen steps or its feedback keeps up a limit cycle. So can truncation that's mixed with an unrounded signal, since it jumps at 0 as a relay does.

## What's proved
The proofs cover what your filter is given, and how the verdict follows from the readings. That the readings are true of your filter is only tested. The proofs are checked with the demo's state type, and hold for a step function that doesn't itself call the prober.

**What your filter is given**
- It only runs in trials, and each trial begins with an exact copy of the state that you supplied.
- Every sample is finite, and none is larger than `max_amplitude`, or without that, than the largest amplitude. The tones on a curve, and the signals before a silence, are no larger than their own amplitude.
- A recording is played as it is, and followed by zeros up to `max_samples`.
- A recording is accepted only if it's finite, not all zeros, and within the limits on its length and size. If an error names a recording, that one breaks these rules.
- Each tone is analyzed over a whole number of cycles of the frequency that it reports.

These stop at the one line that hands each sample to your step function. That a cosine is from -1 to 1 is checked on every call, and that a tone's samples are the right cosine is only tested.

**How the verdict follows from the readings**
- A filter fails just when a point in a band breaks a limit by more than its uncertainty, a silence oscillates, or some part of the report says that the output wasn't finite.
- Otherwise it passes just when every impulse response, every silence and every point in a band has settled, and each such point clearly keeps its limits. A point doesn't if it lacks a delay that the band limits, has a gain or delay limit within its uncertainty, or keeps a distortion limit only because of the noise floor.
- Every limit that a curve breaks has a violation. Each violation is that curve's worst point among those in the band that break the limit by more than their uncertainty.
- Unless scaling holds, every amplitude has a curve of its own. Merging the curves into one never changes the verdict. That it keeps each separate violation and gap is only tested.
- Leaving a gap for a narrow peak never erases a reading that breaks a limit.
- Every amplitude has a silence, which is at rest only if it was judged so after each signal that was tried. If any of them was judged to oscillate or not to be finite, the silence says one of those.
- Every recording has a silence too, at the end and in the plan's order, with its position and its largest absolute sample. A filter passes only if each recording was played, and that trial was judged to end at rest.
- Samples are judged at rest just when they're finite and their last quarter swings by no more than the noise floor, relative to the amplitude that was played. With `max_noise`, that quarter may instead be found to be steady noise within it.
- Output that isn't finite raises an alarm, in any trial, and an alarm is never taken back. That the alarm then reaches the report and fails the filter is only tested.

That each band has at least one point is checked on every call.

## What's only tested
The measurements themselves, and so whether a filter's real behavior gets into the readings:
- That the samples which are analyzed for a tone, or judged for a silence, are the ones that your filter put out. So it's only tested that a filter which is left oscillating, by a recording or any other signal, never passes.
- That a band's points cover it from edge to edge, and which signals are tried before a silence.
- The numbers, against textbook formulas for generated biquads, notches, cubics and other known filters.
- All that's said above about the delay's accuracy, on generated filters in double and in single precision, on generated audio equalizers in single precision, and on one notch in fixed point.
- The decision that a tone has settled, and finding peaks, on generated resonances of every width in both precisions. Finding the worst of many peaks or dips, on generated combs.
- Waiting for a late change, on generated filters that overheat behind a resonance.
- Working out a silence's last quarter and noise floor, and telling an oscillation, or distortion, from a ring that's still fading.
- Clipping levels, against the formulas of generated limiters, alone and behind gates and expanders. With rounding or a dead zone, that the level is the same at two amplitudes, and that neither clips by itself, even where only a biquad's state is rounded.
- That output that isn't finite fails a filter, on generated filters that only go wrong at one size of sample.
- All that's measured about noise: its size, the averages, the uncertainties, and telling it from a drift, a hum, a limit cycle, a peak or clipping. That's on generated biquads, limiters and patterns with hiss, and on a few filters with rounded feedback. So it's only tested that noise never decides a limit, and never hides a drift or a limit cycle. The figures under "Noisy filters" were measured by hand.
- That a limit is only too close to call after the longest trial.
- The scaling and delay checks, and which plans are refused for anything but a recording.
- That recordings change nothing in a report but its silences, `not_finite_at` and the verdict, on generated recordings.

# Reviews

## 2027-01-09, at 72ded0c
I called the package from another project. Plans have their defaults unless a case says otherwise, and every filter starts from rest.

**What I tried.** About 1,400 generated chains of biquads, FIRs, echoes, all-passes, delays and integrators, 570 of them with hiss, against their formulas and with a limit just kept or just broken. No gain above 0 Hz, no delay there and no pass was wrong. Then about 130 cases by hand: limiters in front of filters, fixed point, single precision, compressors, controllers, offsets, warm starts, unstable and very slow filters, extreme tolerances, 30 bands, repeated bands and amplitudes, and recordings. Nothing panicked.

Below, "the low-pass" is y = 0.003916 × (x + 2 × the last x + the x before that) + 1.815318 × the last y - 0.830982 × the y before that. At 48,000 samples a second, that's a Butterworth at 1 kHz.

### Bugs, worst first
**1. With `max_noise`, a 16-bit low-pass fails a delay limit that it keeps, on readings with no uncertainty.**
- Input: the low-pass, with y rounded to the nearest 1/32768 before it's put out and fed back. The rate is 48,000, `max_noise` is 0.002, and there's one band from 20 to 500 Hz with a `max_delay` of 0.0004.
- Right answer: a pass or a gap. Its delay there is at most 0.000265 s. NOTES.md says that "with rounded feedback, the delay is the one that the filter has for a broad signal", and that "on a curve that has noise, every delay has an uncertainty".
- What it did: `failed`, with "delay is 0.01344 s, above 0.0004 s, at 484.85 Hz and amplitude 0.01", and 0.0013108 s at 21.255 Hz and amplitude 0.1. It prints noise for both curves (0.00030156 and 0.000031621 RMS), yet 372 of the first one's 376 points have a delay with an uncertainty of 0, and so does that violation.
- It fails with a `noise_floor_db` of -60 too. So did all ten such cases that I tried at the default floor, with cutoffs from 500 to 4000 Hz, rounded or truncated, and a limit about 13% over the true delay. In some of those, the curve at fault had no noise.

**2. A limiter in front of a filter gets "no clipping", or a level that's far off.** README.md gives the level as where the tone's gain is 1% short of its highest, to within 2%.
- Input: c is x clamped to ±0.1, and y = c + 100 × (c - the last c), which is a PD controller behind a sensor that saturates. The rate is 1000, with one band from 1 to 10 Hz.
  - Right answer: it clips from about 0.1. The same report has the gain at 10 Hz as 16.113 dB at amplitude 0.1, and -1.8044 dB at amplitude 1.
  - What it did: "at 10 Hz, no clipping up to amplitude 1".
- Input: c is x clamped to ±0.5, and y = c - 0.97 × the last c. The rate is 16,000, with one band from 100 to 1000 Hz.
  - Right answer: it clips from about 0.5. The report's gain at 1000 Hz falls by 4.35 dB at amplitude 1.
  - What it did: "at 1000 Hz, no clipping up to amplitude 1".
- Input: tanh(x) goes into the low-pass, with no rounding. The rate is 48,000, with one band from 15,000 to 20,000 Hz.
  - Right answer: about 0.17 to 0.2, as for a band from 20 to 500 Hz. The report's gain at 15,000 Hz is only 0.25% down at amplitude 0.1.
  - What it did: "clips from amplitude 0.047629".

**3. Hiss that's allowed turns a steady drift into an oscillation, and so fails the filter.**
- Input: `level += 0.01 * x + 1e-7`, an integrator with a bias. It puts out `level + 0.0003 * (rng.float() - 0.5)`, from `random.new(1)`. The rate is 1000, `max_noise` is 0.001, and there's one band from 1 to 10 Hz with no limits.
- Right answer: `inconclusive`, and "hadn't come to rest", which is what it gets without the hiss. The output is a straight ramp, the hiss is under a tenth of what's allowed, and SPEC.md says that what hasn't settled is inconclusive.
- What it did: `failed`, and at each amplitude "the output kept oscillating at 0.0038147 Hz, with amplitude 0.0095161".

### For the owner to decide
These are named in README.md or NOTES.md, or look deliberate, but could hurt a user.
- **With `max_noise`, a slow train of clicks passes, even after a recording.** Take a gain of 0.5 that, once it has had 0.3 and then -0.7, adds a click of 0.05 every 4800 samples for good. That's ten a second at 48 kHz, with no noise at all. With that recording and a `max_noise` of 0.001, it passes. With a click every 4000 samples, it fails. A self-oscillating echo of 100 ms passes in the same way. Rule 13's exception is worded for "several steady hums", but it covers any limit cycle of over 4096 samples whose power is spread out. README.md still says that a generous `max_noise` "hides no drift or limit cycle", and rule 14 says "never passes".
- **Without noise, a fixed-point delay can be many times too long, and it fails the filter.** README.md says "a few percent off", and that rounding "blurs" the slowest tones. Take README.md's smoother, with its level rounded to 1/32768, and a band from 1 to 5 Hz with a `max_delay` of 0.012. It fails with 0.049179 s, where the true delay is 0.009 s. It passes with a `noise_floor_db` of -60. Bug 1's filter, without `max_noise`, reads 50 times its true delay near 485 Hz. Should such a reading be a gap?
- **Noise that goes through an integrator fails as an oscillation.** A PI controller (0.5 x, plus the sum of 0.01 x) with uniform hiss of ±0.00015 on its input "kept oscillating at 0.0038147 Hz", with a `max_noise` of 0.01. The report also says "noise is up to 0 RMS". README.md's advice for slow noise is to raise `max_samples`, but a random walk is slow at any length. Should it be inconclusive?
- **A band's clipping result is for one tone, which may be the last to clip.** A slew limit of 0.01 a sample, at a rate of 1000, has "no clipping up to amplitude 1" for 1 to 100 Hz, from its tone at 1 Hz. At 100 Hz it limits from about 0.017.
- **A band of one frequency can hide all distortion.** At 48 kHz, a clamp to ±0.5 passes a `max_distortion` of 0.001 at 12,000 Hz, since its harmonics land on the tone itself. At 11,999 Hz it fails with 23%.
- **A noisy reverb takes minutes.** Two feedback combs of about 1600 samples and an all-pass, with a gain limit from 20 to 20,000 Hz, took 185 s with hiss and 25 s without, on a busy machine.

## 2027-01-09, at 4f3307d
I called the package from another project, and looked where the review above didn't. Plans have their defaults and 1000 samples a second unless a case says otherwise, and every filter starts from rest.

**What I tried.** About 770 generated chains of biquads, plain or with an offset, hiss or dither, with a `max_samples` from 4096 to 200,000 and bands that reach 0 Hz or half the rate. None of those passed wrongly, and no gain was wrong. Five with dither, in trials of 8000 samples or fewer, had a delay outside its uncertainty, which led to bug 2. Then about 650 runs of slow, noisy low-passes, 30 direct forms of order 4 to 12, and about 100 cases by hand: filters that fade in or start from their first sample, a Kalman filter, guards against denormals, limiters behind filters, medians, backlash, rectifiers and wrapping resonators. Nothing panicked.

Below, "the smoother" is `level += 0.1 * (x - level)`, whose delay is 0.009 s at 0 Hz and less above that.

### Bugs, worst first
**1. A linear filter whose input fades in passes a gain limit that it breaks by over 11 dB.**
- Input: u is x × min(n / 10, 1), where n counts samples from 0. The output is the smoother of u, plus r = 0.0005 u + 1.6 × the last r - 0.9998 × the r before that. There's one band from 1 to 500 Hz with a `max_gain_db` of 1.
- Right answer: `failed`, with 12.7293 dB at 102.4 Hz, as it gets without the fade. From its tenth sample on it's the same filter. Rule 6 rules out a pass, and README.md only excepts nonlinear and fixed-point filters.
- What it did: `passed`, with no peak. It does print that delaying is broken. With a band of just 102.4 Hz, the same filter fails with 12.3608 dB.
- At 48,000 samples a second, so does an equalizer with a 10 ms fade: an 80 Hz high-pass (Q 0.7) and a 12 dB bell at 100 Hz (Q 100) pass a limit of 1 dB from 20 to 20,000 Hz, with a peak of 10.4 dB. Muting just the first sample is enough.

**2. With `max_noise`, a slow linear filter's delay reads as about 0, with a small uncertainty, and that decides limits both ways.** Rule 12 rules out both. I saw it where the time constant is from a 30th to a 16th of `max_samples`, mostly at 0 Hz.
- Input: README.md's dithered `Smoother`, with a weight of 0.002 in place of 0.1. `max_samples` is 10,000, `max_noise` is 0.0003, and there's one band from 0 to 1 Hz with a `min_delay` of 0.001.
  - Right answer: a pass or a gap. Its delay is 0.499 s at 0 Hz, and at least 0.04 s in the band.
  - What it did: `failed`, with "delay is -0.000526 s, below 0.001 s, at 0 Hz and amplitude 0.1", and an uncertainty of 0.00026 s.
  - It fails at the default `max_samples` too, with a weight of 0.00002 and a `min_delay` of 0.1 from 0 to 0.01 Hz. It reads -0.000573 s for 50 s.
- Input: two smoothers in series, each with a weight of 0.002, plus `0.001 * (rng.float() - 0.5)` from `random.new(1)`. `max_samples` is 10,000, `max_noise` is 0.001, and there's one band of just 0 Hz with a `max_delay` of 0.01.
  - Right answer: a violation or a gap. Its delay is 0.998 s.
  - What it did: `passed`, on a reading of -0.0086 s.

**3. At 0 Hz, a filter that starts from its first sample, fades in or clips gets a delay that isn't its group delay, and is judged on it.**
- Input: the smoother, with its level set to the first sample that it's given. There's one band from 0 to 5 Hz with a `min_delay` of 0.008.
  - Right answer: a pass or a gap. It's linear, so rule 8 applies, and its own curve has 0.008992 s at 0.47 Hz. From 0.01 Hz, the band passes.
  - What it did: `failed`, with "delay is 0 s, below 0.008 s, at 0 Hz". It also passes a `max_delay` of 0.001 in a band of just 0 Hz. A scalar Kalman filter with a large first variance reads 0.000004 s for 0.0095 s.
- Input: x × min(n / 100, 1) goes into the smoother, with README.md's band from 0 to 5 Hz and its `max_delay` of 0.010.
  - What it did: `failed`, with 0.0595 s at 0 Hz. From 0.01 Hz, the band passes.
- Input: the smoother's output is clamped to ±0.5, with the first band above.
  - Right answer: a pass or a gap. README.md says that a nonlinear filter's delay is the slope of the phase, which the clamp doesn't change there.
  - What it did: `failed`, with 0.002434 s at 0 Hz and amplitude 1. From 0.01 Hz, the band passes.

**4. A guard against denormals makes a linear filter "clip" from about 0, and hides a real limiter's level.** README.md says that output below the noise floor is put down to rounding, and this is 140 dB below the floor of the quietest tone.
- Input: the smoother, with 1e-15 added to its level at each sample, alternating in sign. There's one band from 1 to 100 Hz.
- Right answer: "no clipping up to amplitude 1".
- What it did: "clips from amplitude 5.1045e-15, with output from -0.99823 to 0.99823", though scaling holds. With that added to the output and then a clamp to ±0.5, it "clips from amplitude 0", where 0.505 is right. A hum of 1e-9 at 50 Hz gets such a level too.

**5. Behind a filter, a hard limit makes the delay read four times too long, and that fails the filter.** README.md allows "a few percent", except in a notch. The review above found the like in fixed point, but this has no rounding.
- Input: `level += 0.5 * (x - level)`, and the output is 10 × level clamped to ±1, as in a controller that saturates. There's one band from 1 to 500 Hz with a `min_delay` of -0.001 and a `max_delay` of 0.002.
- Right answer: a pass or a gap. Without the clamp, its delay is from -0.00034 to 0.001 s. With it, the report's own phases at 53 and 66.7 Hz give 0.00067 s.
- What it did: `failed`, with "delay is 0.002944 s, above 0.002 s, at 59.118 Hz and amplitude 1". The point at 59.102 Hz has 0.000658 s. With only the `max_delay`, the same filter passes.

**6. In a short trial, one ring that's fading fails as an oscillation.** NOTES.md says that one that's still fading is inconclusive, and README.md only excepts rings that beat.
- Input: y = 0.0001 x + 1.9996287 × the last y - 0.9998 × the y before that, which rings at 100 Hz at a rate of 48,000. `max_samples` is 4096, and there's one band from 1000 to 2000 Hz with no limits.
- Right answer: `inconclusive`. It's stable, and loses a tenth of its size every 1000 samples.
- What it did: `failed`, and "kept oscillating at 93.75 Hz". About a tenth of my generated chains, all stable, failed as oscillations. Over a third of those had just one slow ring, and none had a `max_samples` over 60,000.

### For the owner to decide
These are named in README.md or NOTES.md, or look deliberate, but could hurt a user.
- **An overflow that leaves the output stuck passes, and nothing is printed.** Take y = 0.15 x - 1.5 × the last y - 0.7 × the y before that, which wraps as in the ticket, with the ticket's band. After the recording 1, -1, 1, -1, 1, -1, 1, twice over, it puts out -0.625 for good. That counts as rest, as an integrator's level does, though every other silence rests at 0. Should it fail?
- **A gain that's exactly on a limit fails if the limit has more than four places.** A gain of 0.5 fails a `min_gain_db` of 20 × log10(0.5), with "gain is -6.0206 dB, below -6.020599913279624 dB". Only the reading is rounded. A delay in that position is reported as on its limit.
- **No silence is tried above the largest of `amplitudes`.** The ticket's wrapping resonator passes with a `max_amplitude` of 4, and only its clipping is inconclusive. With 4 among the amplitudes, it fails as an oscillation.

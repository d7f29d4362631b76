# Reviews

## 2027-01-09, at 72ded0c
I called the package from another project. Plans have their defaults unless a case says otherwise, and every filter starts from rest.

**What I tried.** About 1,400 generated chains of biquads, FIRs, echoes, all-passes, delays and integrators, 570 of them with hiss, against their formulas and with a limit just kept or just broken. No gain above 0 Hz, no delay there and no pass was wrong. Then about 130 cases by hand: limiters in front of filters, fixed point, single precision, compressors, controllers, offsets, warm starts, unstable and very slow filters, extreme tolerances, 30 bands, repeated bands and amplitudes, and recordings. Nothing panicked.

Below, "the low-pass" is y = 0.003916 × (x + 2 × the last x + the x before that) + 1.815318 × the last y - 0.830982 × the y before that. At 48,000 samples a second, that's a Butterworth at 1 kHz.

### Bugs, worst first
**1. With `max_noise`, a 16-bit low-pass fails a delay limit that it keeps, on readings with no uncertainty.**
- Input: the low-pass, with y rounded to the nearest 1/32768 before it's put out and fed back. The rate is 48,000, `max_noise` is 0.002, and there's one band from 20 to 500 Hz with a `max_delay` of 0.0004.
- Right answer: a pass or a gap. Its delay there is at most 0.000265 s. NOTES.md says that "with rounded feedback, the delay is the one that the filter has for a broad signal", and that "on a curve that has noise, every delay has an uncertainty".
- What it did: `failed`, with "delay is 0.01344 s, above 0.0004 s, at 484.85 Hz and amplitude 0.01", and 0.0013108 s at 21.255 Hz and amplitude 0.1. It prints noise for both curves (0.00030156 and 0.000031621 RMS), yet 372 of the first one's 376 points have a delay with an uncertainty of 0, and so does that violation.
- It fails with a `noise_floor_db` of -60 too. So did all ten such cases that I tried at the default floor, with cutoffs from 500 to 4000 Hz, rounded or truncated, and a limit about 13% over the true delay. In some of those, the curve at fault had no noise.

**2. A limiter in front of a filter gets "no clipping", or a level that's far off.** README.md gives the level as where the tone's gain is 1% short of its highest, to within 2%.
- Input: c is x clamped to ±0.1, and y = c + 100 × (c - the last c), which is a PD controller behind a sensor that saturates. The rate is 1000, with one band from 1 to 10 Hz.
  - Right answer: it clips from about 0.1. The same report has the gain at 10 Hz as 16.113 dB at amplitude 0.1, and -1.8044 dB at amplitude 1.
  - What it did: "at 10 Hz, no clipping up to amplitude 1".
- Input: c is x clamped to ±0.5, and y = c - 0.97 × the last c. The rate is 16,000, with one band from 100 to 1000 Hz.
  - Right answer: it clips from about 0.5. The report's gain at 1000 Hz falls by 4.35 dB at amplitude 1.
  - What it did: "at 1000 Hz, no clipping up to amplitude 1".
- Input: tanh(x) goes into the low-pass, with no rounding. The rate is 48,000, with one band from 15,000 to 20,000 Hz.
  - Right answer: about 0.17 to 0.2, as for a band from 20 to 500 Hz. The report's gain at 15,000 Hz is only 0.25% down at amplitude 0.1.
  - What it did: "clips from amplitude 0.047629".

**3. Hiss that's allowed turns a steady drift into an oscillation, and so fails the filter.**
- Input: `level += 0.01 * x + 1e-7`, an integrator with a bias. It puts out `level + 0.0003 * (rng.float() - 0.5)`, from `random.new(1)`. The rate is 1000, `max_noise` is 0.001, and there's one band from 1 to 10 Hz with no limits.
- Right answer: `inconclusive`, and "hadn't come to rest", which is what it gets without the hiss. The output is a straight ramp, the hiss is under a tenth of what's allowed, and SPEC.md says that what hasn't settled is inconclusive.
- What it did: `failed`, and at each amplitude "the output kept oscillating at 0.0038147 Hz, with amplitude 0.0095161".

### For the owner to decide
These are named in README.md or NOTES.md, or look deliberate, but could hurt a user.
- **With `max_noise`, a slow train of clicks passes, even after a recording.** Take a gain of 0.5 that, once it has had 0.3 and then -0.7, adds a click of 0.05 every 4800 samples for good. That's ten a second at 48 kHz, with no noise at all. With that recording and a `max_noise` of 0.001, it passes. With a click every 4000 samples, it fails. A self-oscillating echo of 100 ms passes in the same way. Rule 13's exception is worded for "several steady hums", but it covers any limit cycle of over 4096 samples whose power is spread out. README.md still says that a generous `max_noise` "hides no drift or limit cycle", and rule 14 says "never passes".
- **Without noise, a fixed-point delay can be many times too long, and it fails the filter.** README.md says "a few percent off", and that rounding "blurs" the slowest tones. Take README.md's smoother, with its level rounded to 1/32768, and a band from 1 to 5 Hz with a `max_delay` of 0.012. It fails with 0.049179 s, where the true delay is 0.009 s. It passes with a `noise_floor_db` of -60. Bug 1's filter, without `max_noise`, reads 50 times its true delay near 485 Hz. Should such a reading be a gap?
- **Noise that goes through an integrator fails as an oscillation.** A PI controller (0.5 x, plus the sum of 0.01 x) with uniform hiss of ±0.00015 on its input "kept oscillating at 0.0038147 Hz", with a `max_noise` of 0.01. The report also says "noise is up to 0 RMS". README.md's advice for slow noise is to raise `max_samples`, but a random walk is slow at any length. Should it be inconclusive?
- **A band's clipping result is for one tone, which may be the last to clip.** A slew limit of 0.01 a sample, at a rate of 1000, has "no clipping up to amplitude 1" for 1 to 100 Hz, from its tone at 1 Hz. At 100 Hz it limits from about 0.017.
- **A band of one frequency can hide all distortion.** At 48 kHz, a clamp to ±0.5 passes a `max_distortion` of 0.001 at 12,000 Hz, since its harmonics land on the tone itself. At 11,999 Hz it fails with 23%.
- **A noisy reverb takes minutes.** Two feedback combs of about 1600 samples and an all-pass, with a gain limit from 20 to 20,000 Hz, took 185 s with hiss and 25 s without, on a busy machine.

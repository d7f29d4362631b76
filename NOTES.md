# Notes

## Open questions about the spec
- **Should a recording be allowed to be louder than `max_amplitude`?** A recording isn't scaled, and
  rule 7 says that no sample is larger than `max_amplitude`, or without that, than the largest of
  `amplitudes`. So a louder one is refused. Raising `max_amplitude` lets it in, but also lets the
  search for clipping drive the filter that hard.

## Rules that must always hold
1. Every trial starts from the initial state that I supplied.
2. Each tone is measured over a whole number of cycles.
3. A response that hasn't settled is marked inconclusive, and never gives me a number or a pass.
4. When the scaling check fails, I get separate results for each amplitude.
5. A pass means that every band was measured and kept its limits, and a violation is a real reading.
6. A linear filter doesn't pass because a narrow peak or dip fell between the measured frequencies.
7. My filter is never given a larger sample than I allowed.
8. A delay violation is one that my linear filter really has.
9. My linear filter never passes a delay limit that it clearly breaks.
10. The clipping level is a property of my limiter, and not of how hard I let it be driven, also behind
    a gain that grows.
11. If my filter ever puts out a sample that isn't finite, it fails. It's never given such a sample.
12. Noise never decides a gain or delay limit. If my filter is linear but for its noise, a violation
    is one that it really has, and it doesn't pass a limit that it breaks by clearly more than the
    noise could hide.
13. Allowing noise, however much, never hides a drift or a limit cycle that stands clear of the noise
    that's really there. The exception is several steady hums, which are at rest if none has over half
    of the power and they don't repeat within 4096 samples.
14. A filter that any of my recordings leaves oscillating never passes.

For rule 14, a recording's silence is judged like any other, so rule 13's exception applies to it.

For rules 6, 8 and 9, fixed point isn't linear, unless its rounding is about as fine as single
precision's. Rule 10 has the exceptions under "What it can't see" in README.md. The main one is
coarse rounding, which for a soft limit can mean 12 bits or more. Another is a gate that opens
straight onto its rails, which counts as rounding until it's driven about three times as hard.

## Other rules that a user would notice
- A filter fails if it oscillates after silence. A clipping level and a broken scaling or delay check
  are only reported.
- Output that isn't finite counts in every trial, even one that's far quieter than any amplitude in
  the plan. Its amplitude is the largest sample that the trial had been given, or 0 for no input.
- An offset or a warm start doesn't break scaling. What the filter puts out from its initial state
  with no input is subtracted first.
- A tone has settled when its output has repeated, with the tone's own period, through the second
  half of its trial. So most tones are inconclusive in a sample-and-hold or a tremolo, unless
  `max_noise` allows for what doesn't repeat.
- An integrator is inconclusive at 0 Hz. Start its first band above that.
- Without noise, limits include their bounds, and are compared with the reported numbers. Those are
  rounded to 0.0001 dB and 0.001 samples, so a gain of exactly 1 meets a limit of 0 dB.
- If only rounding would take a linear filter's delay past a limit, it's reported as on that limit.
- If a filter has an offset or a warm start, and its step doesn't end where its impulse response
  predicts, there's no delay at 0 Hz.
- A gain limit below the noise floor is refused. Below the floor there's no phase or delay, so a
  delay limit is inconclusive if a point lands on a null. Nulls aren't sought out for that.
- A distortion limit below the noise floor isn't refused. It's measured, and may leave a gap.
- Distortion reads as 0, and can't fail a filter, if it's below the noise floor or may be a ring that
  outlasts half of the longest trial. If it's over the band's limit all the same, the band has a gap.
- A curve runs from the lowest edge to the highest. An unsettled point between bands isn't a gap.
- An edge is measured exactly if a tone fits it, or else at most 0.1% inside the band. If neither
  fits, the plan is refused.
- Edges that are both on one tone are in order, even if rounding puts the upper one a hair lower.
- Peaks in the gain are always refined. Dips, and peaks in delay or distortion, are refined only in a
  band that limits them. `peaks` may leave out lesser ones when there are more than 16.
- If no tone fits the very top of a peak and the limit is within reach, the nearest is inconclusive.
  For a linear filter's delay, the nearest point only loses its delay, in every band that it's in.
  A reading that breaks a limit is never given up like that, so the next nearest takes its place.
- Every amplitude is measured and judged even if scaling holds, and they're reported separately if
  their findings differ, which includes an impulse response that settles at only some of them.
- The scaling check also turns the input upside down. With only one amplitude, it tries half of it.
- The delay check begins its signal later in a trial, so a nonlinear filter that doesn't start at
  rest can break it.
- A band with no settled tone above 0 Hz has no clipping result. Any compression counts as clipping.
- Clipping is measured with the band's strongest tone on the quietest curve, so a plan needs one
  amplitude that doesn't clip.
- The search for the small-signal gain starts twice as many decibels below the smallest amplitude as
  the noise floor is. From where the gain leaves that, amplitudes are an eighth of an octave apart.
  The highest gain is the highest that's clear of the filter's rounding.
- A tone whose period is odd and under 32 samples is also played upside down in the search for
  clipping, unless the filter integrates. So a limit on either side shows at the same level.
- Lasting noise above the floor counts as oscillation unless `max_noise` allows it, and so does a ring
  that swells. One that's still fading is inconclusive.

With `recordings`:
- Each is played once, as it is, in a trial of its own, and silence fills the rest of `max_samples`.
  That silence is judged like any other, with the noise floor relative to the largest absolute sample.
- Each has an entry in `silences`, in the plan's order, after those for the amplitudes. It's named by
  its position, from 0, and its samples are never printed.
- One is refused if it's empty, all zeros, or longer than a quarter of `max_samples`. For rules 7 and
  11, so is one with a sample that's too large or isn't finite. The error names the first such one.
- They play no part in the curves, the clipping levels, or the scaling and delay checks.

With `max_noise`, which has to be positive and finite:
- Rounding that repeats only every few windows counts as noise, and a window is at least 256 samples.
- A drift within the tolerance still counts as settled, and so does noise within it, even if it's over
  `max_noise`. Such a reading has its uncertainty all the same.
- Noise that clearly swells or fades isn't steady, and after silence it's judged as without `max_noise`.
- A limit cycle under hiss "repeats" if the part that repeats has over half of the power.
- What doesn't repeat is no noise at all if it's 200 dB below the signal, and 80 dB below the floor.
- A noisy gain's limit is compared with the ends of its uncertainty, which aren't rounded.
- A tone whose gain is within its uncertainty of 0 has no phase or delay.
- On a curve that has noise, every delay has an uncertainty, even at a tone whose own output repeats.
- With rounded feedback, the delay is the one that the filter has for a broad signal, and not the
  slope between two tones, which rounding makes jagged.
- At 0 Hz, the distortion is the noise's RMS over the level. Noise below the floor still reads as 0.
- The scaling check always tries half of the largest amplitude too.
- A peak is only listed if it's clear of the uncertainties, and of any rounding that repeats.
- An impulse response is one trial's, with its noise, and ends where it sinks into that.
- Each curve's largest noise is printed, even if it's 0. If a curve that's left out has over a tenth
  more, that's printed too.

// Measures the gain, delay and distortion of a sample-by-sample filter, and checks them against
// limits for each frequency band.

pub module

import ./src/alarm { Alarm, Watch }
import ./src/bench { Bench }
import ./src/clipping as clips
import ./src/envelope
import ./src/filter { Filter }
import ./src/levels
import ./src/linearity
import ./src/measure
import ./src/plan as plans
import ./src/reading
import ./src/report as reports
import ./src/response
import ./src/settle
import ./src/signal
import ./src/silence
import ./src/survey as surveys
import ./src/sweep
import ./src/tone

// What to measure.
pub type Plan = plans.Plan
pub type Band = plans.Band
pub type Limit = plans.Limit
pub type PlanError = plans.PlanError
pub type Flaw = plans.Flaw

// What was found.
pub type Report = reports.Report
pub type Verdict = reports.Verdict
pub type Violation = envelope.Violation
pub type Gap = envelope.Gap
pub type Curve = sweep.Curve
pub type Point = measure.Point
pub type Tone = tone.Tone
pub type Response = response.Response
pub type Impulse = surveys.Impulse
pub type Check = linearity.Check
pub type Mismatch = linearity.Mismatch
pub type Signal = signal.Signal
pub type Clipping = clips.Clipping
pub type Headroom = clips.Headroom
pub type Clip = clips.Clip
pub type Silence = silence.Silence
pub type Ending = silence.Ending
pub type Oscillation = silence.Oscillation
pub type Reading<T> = reading.Reading<T>
pub type Doubt = reading.Doubt

// Measures a filter. `step` takes the state and one input sample, and returns one output sample.
// Every trial starts from its own copy of `initial`.
//
// `step` is a named function, such as `Biquad.step` or `smooth(_, _, 0.1)`. It can't be a closure,
// which could carry something over from one trial to the next.
pub fn probe<State: Owned + Copy>(
  take initial: State,
  take step: fn(edit State, F64) -> F64,
  plan: Plan,
) -> Report fails PlanError {
  // The filter only runs during these measurements, each of which claims that it runs one new
  // trial. Every trial starts from the state that was supplied.
  claim never uses filter.Trial.feed except [
    Filter.respond,
    Bench.effect_of,
    settle.settled_window,
    silence.ending_after_burst,
  ]
  claim before Filter<State>.new(state, _) { identical(state, old initial) }

  // Every tone is made to fit the plan's sample rate, and is analyzed only where `play` claims that
  // it's over one whole window.
  claim never uses tone.Tone.between except [plans.Plan.tone_between]
  claim never uses response.Response.to_tone except [measure.play]

  // The filter is never given a larger sample than the plan allows, or one that isn't finite.
  claim before filter.Trial.feed(_, input, _) {
    every x in input { x.is_finite() and not plans.is_too_large(x, plan) }
  }

  // A pass rests on settled readings in every band, and none of them breaks a limit.
  claim if succeeds and result.verdict == :passed {
    not result.curves.is_empty()
      and every curve in result.curves { envelope.is_clear(curve, plan.bands) }
  }

  claim if succeeds and result.verdict == :passed {
    result.curves.all(curve => curve.impulse is :settled(_))
      and result.silences.all(found => found.ending is :rests(_))
  }

  // A filter fails just when it has a fault, and passes just when it has no fault and no doubt.
  claim if succeeds {
    (result.verdict == :failed) == reports.has_fault(result, plan.bands)
  }

  claim if succeeds {
    (result.verdict == :passed)
      == not (reports.has_fault(result, plan.bands) or reports.has_doubt(result, plan.bands))
  }

  // Every amplitude is listened to afterward.
  claim if succeeds {
    every amplitude in plan.amplitudes {
      any found in result.silences {
        found.amplitude == amplitude and found.after is not :recording(_)
      }
    }
  }

  // Nothing that's heard is left out of the report.
  claim if succeeds {
    every silence.listen(_, _) returned heard {
      any found in result.silences { identical(found, heard) }
    }
  }

  claim if succeeds {
    every silence.listen_after_recording(_, _) returned heard {
      any found in result.silences { identical(found, heard) }
    }
  }

  // The last silences are the recordings', in the plan's order.
  claim if succeeds {
    result.silences.size >= plan.recordings.size and every at, recording in plan.recordings {
      found = result.silences[result.silences.size - plan.recordings.size + at]
      found.after == :recording(at) and levels.is_peak_of(recording, found.amplitude)
    }
  }

  // No filter passes unless each recording was played to it, and it then came to rest.
  claim if succeeds and result.verdict == :passed {
    every recording in plan.recordings {
      any silence.ending_after_burst(_, burst, _) returned ending {
        identical(burst, recording[..]) and ending is :rests(_)
      }
    }
  }

  // A reading outside a limit fails the filter, and each violation is such a reading.
  claim if succeeds {
    result.violations.is_empty() == every curve in result.curves {
      every band in plan.bands { envelope.is_never_broken(curve, band) }
    }
  }

  claim if succeeds and not result.violations.is_empty() { result.verdict == :failed }

  // Each violation is in one of the plan's bands, and is its curve's worst point for that limit.
  claim if succeeds {
    every violation in result.violations {
      envelope.is_among(violation.band, plan.bands)
        and any curve in result.curves { envelope.shows(curve, violation) }
    }
  }

  // Every limit that's broken has a violation, in each band and on each curve.
  claim if succeeds {
    every curve in result.curves {
      every band in plan.bands { envelope.is_reported(curve, band, result.violations) }
    }
  }

  // Unless scaling holds, every amplitude has a curve of its own.
  claim if succeeds and result.scaling is not :holds {
    every amplitude in plan.amplitudes {
      any curve in result.curves { curve.amplitude == amplitude }
    }
  }

  settings = plans.Settings.new(plan)
  var watch = Watch.new()
  (swept, scaling, delaying, clipping, silences) = with Alarm = edit watch {
    bench = Bench.new(Filter.new(initial, step), settings)
    surveyed = bench.settings.amplitudes.map(amplitude => surveys.survey(bench, amplitude))
    prove every at, survey in surveyed {
      identical(survey.amplitude, bench.settings.amplitudes[at])
    }

    swept = surveyed.map(survey => sweep.sweep(bench, survey))
    prove every at, curve in swept { identical(curve.amplitude, bench.settings.amplitudes[at]) }
    prove every curve in swept {
      curve.amplitude > 0.0 and not plans.is_too_large(curve.amplitude, plan)
    }

    // Scaling is checked at every tone, since a filter may clip only at its resonance.
    loudest = swept[swept.size - 1]
    wait = surveyed.map(survey => survey.wait).max() else panic("there's an amplitude")
    scaling = linearity.check_scaling(bench, loudest.points.map(point => point.tone), wait)
    delaying = linearity.check_delaying(bench, bench.settings.edges, wait)
    clipping = plan.bands.filter_map(band => clips.find_clipping(bench, swept[0], band, wait))
    silences = swept.map(curve => silence.listen(bench, curve))
    prove every at, found in silences { identical(found.amplitude, bench.settings.amplitudes[at]) }
    prove every amplitude in plan.amplitudes {
      any found in silences {
        found.amplitude == amplitude and found.after is not :recording(_)
      }
    }

    replayed = List.filled_by(plan.recordings.size, at => silence.listen_after_recording(bench, at))
    prove every at, found in replayed {
      found.after == :recording(at) and levels.is_peak_of(plan.recordings[at], found.amplitude)
    }

    prove every at, heard in replayed {
      any silence.ending_after_burst(_, burst, _) returned ending {
        identical(burst, plan.recordings[at][..]) and identical(ending, heard.ending)
      }
    }

    (swept, scaling, delaying, clipping, silences + replayed)
  }

  not_finite_at = watch.least_amplitude
  curves = reports.curves_to_report(swept, scaling, plan.bands)
  violations = envelope.find_violations(curves, plan.bands)
  gaps = envelope.find_gaps(curves, plan.bands)
  verdict = reports.verdict_on(violations, gaps, curves, silences, scaling, delaying, not_finite_at)
  noise = if plan.max_noise is none {
    none
  } else {
    swept.filter_map(curve => curve.largest_noise()).max()
  }

  Report {
    verdict,
    violations,
    gaps,
    curves,
    scaling,
    delaying,
    clipping,
    silences,
    not_finite_at,
    noise,
  }
}

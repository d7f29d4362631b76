import ./clipping { Clipping }
import ./envelope {
  Gap, Violation, find_gaps, find_violations, is_clear, is_fully_read, is_never_broken,
}
import ./linearity { Check }
import ./plan { Band, Limit }
import ./reading { Doubt }
import ./silence { Silence }
import ./summary { summarize }
import ./sweep { Curve }

pub type Verdict = passed | failed | inconclusive

pub data Report {
  verdict: Verdict,
  violations: List<Violation>,
  gaps: List<Gap>,
  // One for each amplitude, from the smallest up. If scaling holds and they all have the same
  // findings, there's only the one for the largest.
  curves: List<Curve>,
  scaling: Check,
  delaying: Check,
  clipping: List<Clipping>,  // One for each band that has a settled tone above 0 Hz.
  silences: List<Silence>,   // One for each amplitude, and then one for each recording.
  // The smallest amplitude of any trial in which the filter put out a sample that wasn't finite.
  // It's 0 if that took no input at all.
  not_finite_at: F64?,
  // The largest noise of any point, even on a curve that's left out. It's none unless the plan has
  // a `max_noise`, and some point settled.
  noise: F64? = none,
}

Report is Shown {
  fn text(self) -> Text { summarize(self) }
}

// Lets the loudest curve stand for the others, if that hides nothing. Scaling only holds to within
// the tolerance, which leaves room for a quiet curve to break a tight limit by itself.
pub fn curves_to_report(curves: [Curve], scaling: Check, bands: [Band]) -> List<Curve> {
  claim if scaling is not :holds { identical(result[..], curves) }
  claim result.is_empty() == curves.is_empty()

  // No amplitude's violation or gap can turn into a pass by being left out.
  claim if result.all(curve => is_clear(curve, bands)) {
    curves.all(curve => is_clear(curve, bands))
  }

  // Nor can anything else that decides the verdict.
  claim result.any(curve => is_faulty(curve, bands)) == curves.any(curve => is_faulty(curve, bands))
  claim result.any(curve => is_doubtful(curve, bands))
    == curves.any(curve => is_doubtful(curve, bands))

  loudest = curves.last() else return []
  can_merge = scaling is :holds and curves.all(curve => have_same_findings(curve, loudest, bands))
  if can_merge { [loudest] } else { curves }
}

fn have_same_findings(one: Curve, other: Curve, bands: [Band]) -> Bool {
  claim if result { is_clear(one, bands) == is_clear(other, bands) }
  claim if result { is_faulty(one, bands) == is_faulty(other, bands) }
  claim if result { is_doubtful(one, bands) == is_doubtful(other, bands) }

  broken_limits(one, bands) == broken_limits(other, bands)
    and doubts(one, bands) == doubts(other, bands)
    and has_lost_output(one) == has_lost_output(other)
    and (one.impulse is :settled(_)) == (other.impulse is :settled(_))
}

fn broken_limits(curve: Curve, bands: [Band]) -> List<(Band, Limit)> {
  find_violations([curve], bands).map(violation => (violation.band, violation.limit))
}

fn doubts(curve: Curve, bands: [Band]) -> List<(Band, Doubt)> {
  find_gaps([curve], bands).map(gap => (gap.band, gap.doubt))
}

pub fn has_lost_output(curve: Curve) -> Bool {
  curve.impulse is :inconclusive(:not_finite)
    or curve.points.any(point => point.response is :inconclusive(:not_finite))
}

// One sure fault fails a filter, however much else is in doubt.
pub fn verdict_on(
  violations: [Violation],
  gaps: [Gap],
  curves: [Curve],
  silences: [Silence],
  scaling: Check,
  delaying: Check,
  not_finite_at: F64?,
) -> Verdict {
  is_at_fault = not violations.is_empty()
    or not_finite_at is not none
    or silences.any(silence => silence.ending is :oscillates(_) | :not_finite)
    or curves.any(has_lost_output)
    or scaling is :inconclusive
    or delaying is :inconclusive
  is_in_doubt = not gaps.is_empty()
    or silences.any(silence => silence.ending is :unsettled)
    or curves.any(curve => curve.impulse is :inconclusive(_))
  if is_at_fault { :failed } else if is_in_doubt { :inconclusive } else { :passed }
}

// The claims' terms. They're written from the readings, and not from the violations and gaps.

spec fn is_faulty(curve: Curve, bands: [Band]) -> Bool {
  not (every band in bands { is_never_broken(curve, band) })
    or curve.impulse is :inconclusive(:not_finite)
    or any point in curve.points { point.response is :inconclusive(:not_finite) }
}

spec fn is_doubtful(curve: Curve, bands: [Band]) -> Bool {
  not (every band in bands { is_fully_read(curve, band) }) or curve.impulse is not :settled(_)
}

// A reading breaks a limit, the output oscillates after silence, or it stops being finite.
pub spec fn has_fault(report: Report, bands: [Band]) -> Bool {
  (any curve in report.curves { is_faulty(curve, bands) })
    or (any silence in report.silences { silence.ending is :oscillates(_) | :not_finite })
    or report.scaling is :inconclusive
    or report.delaying is :inconclusive
    or report.not_finite_at is not none
}

// A band lacks a reading, or an impulse response or a silence hasn't settled.
pub spec fn has_doubt(report: Report, bands: [Band]) -> Bool {
  (any curve in report.curves { is_doubtful(curve, bands) })
    or any silence in report.silences { silence.ending is :unsettled }
}

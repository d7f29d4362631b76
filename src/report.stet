import ./envelope { Gap, Violation }
import ./sweep { Curve }

pub type Verdict = passed | failed | inconclusive

pub data Report {
  verdict: Verdict,
  violations: List<Violation>,
  gaps: List<Gap>,
  // One for each amplitude, from the smallest up.
  curves: List<Curve>,
}

// One sure fault fails a filter, however much else is in doubt.
pub fn verdict_on(violations: [Violation], gaps: [Gap]) -> Verdict {
  if not violations.is_empty() {
    :failed
  } else if not gaps.is_empty() {
    :inconclusive
  } else {
    :passed
  }
}

// Adds points to a curve around its peaks, and wherever it comes closest to a limit.

import ./bench { Bench }
import ./levels { range }
import ./measure { Point, measure }
import ./plan { Limit, Settings }
import ./survey { Survey }
import ./tone { Tone }

// A search for the points from `low_hz` to `high_hz` that are worst for one kind of limit.
data Search { low_hz: F64, high_hz: F64, limit: Limit }

// A point's strain is higher the nearer it comes to breaking the search's kind of limit.
data Rated { hz: F64, strain: F64 }

// `points` rise in frequency, and still do afterward.
pub fn refine<State: Owned + Copy>(bench: Bench<State>, survey: Survey, edit points: List<Point>) {
  for search in searches(bench.settings) {
    for (end, next) in strained_ends(rate_all(points, search)) {
      _ = try_between(bench, survey, edit points, end.hz, next.hz, 1.0 / 32.0)
    }

    rated = rate_all(points, search)
    for at in 1..rated.size - 1 {
      if rated[at].strain >= max(rated[at - 1].strain, rated[at + 1].strain) {
        climb(bench, survey, edit points, search.limit, (rated[at - 1], rated[at], rated[at + 1]))
      }
    }
  }
}

// Peaks in the gain are always looked for, and anything else only where a band limits it.
fn searches(settings: Settings) -> List<Search> {
  edges_hz = settings.edges.map(tone => tone.hz)
  span = range(edges_hz)
  var all: List<Search> = [
    Search { low_hz: span.lowest, high_hz: span.highest, limit: :max_gain_db },
  ]
  for band in settings.plan.bands {
    for limit in Limit.all {
      if band.bound(limit) is not none {
        all.push(Search { low_hz: band.low_hz, high_hz: band.high_hz, limit })
      }
    }
  }

  all
}

fn rate(point: Point, limit: Limit) -> Rated? {
  response = try point.response.value()
  strain = match limit {
    :min_gain_db => -response.gain
    :max_gain_db => response.gain
    :min_delay => -(try response.delay)
    :max_delay => try response.delay
    :max_distortion => response.distortion
  }

  Rated { hz: point.tone.hz, strain }
}

fn rate_all(points: [Point], search: Search) -> List<Rated> {
  inside = points.filter(point => search.low_hz <= point.tone.hz <= search.high_hz)
  inside.filter_map(point => rate(point, search.limit))
}

// Returns how much two strains of this size may differ and still count as level.
fn margin(settings: Settings, limit: Limit, strain: F64) -> F64 {
  match limit {
    :min_gain_db | :max_gain_db | :max_distortion => settings.allowance(strain.abs(), 1.0)
    :min_delay | :max_delay =>
      settings.plan.tolerance * (strain.abs() + 1.0 / settings.plan.sample_rate)
  }
}

// Returns each end that's worse than the point next to it, with that point. A peak between the two
// only shows if the curve is tried just inside the end.
fn strained_ends(rated: [Rated]) -> List<(Rated, Rated)> {
  if rated.size < 2 { return [] }

  ends = [(rated[0], rated[1]), (rated[rated.size - 1], rated[rated.size - 2])]
  ends.filter(((end, next)) => end.strain >= next.strain)
}

// A golden-section search, from three points of which the middle one is worst. It stops when
// they're level, or no tone fits between them, or one gives no reading.
fn climb<State: Owned + Copy>(
  bench: Bench<State>,
  survey: Survey,
  edit points: List<Point>,
  limit: Limit,
  start: (Rated, Rated, Rated),
) {
  var left = start.0, top = start.1, right = start.2
  while top.strain - min(left.strain, right.strain) > margin(bench.settings, limit, top.strain) {
    goes_left = top.hz - left.hz > right.hz - top.hz
    far_hz = if goes_left { left.hz } else { right.hz }
    point = try_between(bench, survey, edit points, top.hz, far_hz, 0.382) else return
    tried = rate(point, limit) else return
    if tried.strain > top.strain {
      if goes_left { right = top } else { left = top }
      top = tried
    } else if goes_left {
      left = tried
    } else {
      right = tried
    }
  }
}

// Adds a point about `fraction` of the way from one frequency to another, if a tone fits there.
fn try_between<State: Owned + Copy>(
  bench: Bench<State>,
  survey: Survey,
  edit points: List<Point>,
  from_hz: F64,
  to_hz: F64,
  fraction: F64,
) -> Point? {
  step = fraction * (to_hz - from_hz)
  span = range([from_hz + 0.75 * step, from_hz + 1.25 * step])
  tone = try bench.settings.plan.tone_between(span.lowest, span.highest)
  add_point(bench, survey, edit points, tone)
}

// Returns the curve's point for a tone, measuring it if it isn't there yet.
fn add_point<State: Owned + Copy>(
  bench: Bench<State>,
  survey: Survey,
  edit points: List<Point>,
  tone: Tone,
) -> Point {
  at = points.partition_point(point => point.tone.hz < tone.hz)
  if points.get(at)?.tone.hz != tone.hz { points.insert(at, measure(bench, survey, tone)) }
  points[at]
}

// Adds points to a curve around its peaks, and wherever it comes closest to a limit.

import ./bench { Bench }
import ./doubt { cast_doubt }
import ./levels { changes, from_decibels, range }
import ./measure { Point, measure }
import ./peaks { Bracket, Rated, clear_peaks, prominent_peaks, summit }
import ./plan { Limit, Plan, Settings }
import ./reading { Doubt }
import ./response { Response }
import ./scan { Bound, Quantity, Scan, scan, tone_at_peak, tones_toward }
import ./spectrum { Spectrum, power_of_two_from }
import ./survey { Survey }
import ./tone { Tone }
import ./transfer { Transfer }

// A comb filter has thousands of peaks, so each search takes only the worst few from the spectrum.
const most_suggestions = 16

// A search for the points from `low_hz` to `high_hz` that are worst for one kind of limit.
data Search { low_hz: F64, high_hz: F64, limit: Limit, most_strain: F64? = none }

// `points` rise in frequency, and still do afterward.
pub fn refine<State: Owned + Copy>(bench: Bench<State>, survey: Survey, edit points: List<Point>) {
  // Eight bins to the narrowest feature are enough to rank the peaks.
  size = power_of_two_from(min(8 * survey.ringing.size + 256, bench.settings.plan.max_samples))
  spectrum = Spectrum.of_changes(changes(survey.ringing), size)

  for search in searches(bench.settings) {
    if survey.transfer is some(transfer) and search.bound_on(:delay) is some(limit) {
      follow_delay(bench, survey, edit points, transfer, limit)

      // In noise, the tones may show more than the transfer does.
      is_linear = points.all(point => is_linear_at(point, transfer, bench.settings))
      if is_linear and not survey.is_noisy { continue }
    }

    for tone in suggestions(spectrum, survey, search, bench.settings) {
      _ = add_point(bench, survey, edit points, tone)
    }

    for (end, next) in strained_ends(rate_all(points, search, survey.amplitude)) {
      tone = tone_toward(bench.settings.plan, end, next, 0.02, 0.04)
        else tone_toward(bench.settings.plan, end, next, 0.04, 0.5)
        else continue
      _ = add_point(bench, survey, edit points, tone)
    }

    rated = rate_all(points, search, survey.amplitude)
    for at in 1..rated.size - 1 {
      if rated[at].strain >= max(rated[at - 1].strain, rated[at + 1].strain) {
        bracket = Bracket { left: rated[at - 1], top: rated[at], right: rated[at + 1] }
        climb(bench, survey, edit points, search, bracket)
      }
    }

    if survey.transfer is some(transfer) and search.bound_on(:gain) is some(limit) {
      follow_gain(bench, survey, edit points, transfer, limit)
    }
  }
}

// Peaks in the gain are always looked for, and anything else only where a band limits it.
fn searches(settings: Settings) -> List<Search> {
  edges_hz = settings.edges.map(tone => tone.hz)
  span = range(edges_hz)
  var all: List<Search> = [
    Search { low_hz: span.lowest, high_hz: span.highest, limit: :max_gain_db },
  ]
  for band in settings.plan.bands {
    for limit in Limit.all {
      bound = band.bound(limit) else continue
      most_strain = match limit {
        :min_gain_db => -from_decibels(bound)
        :max_gain_db => from_decibels(bound)
        :min_delay => -bound
        :max_delay | :max_distortion => bound
      }

      all.push(Search { low_hz: band.lowest_hz(), high_hz: band.highest_hz(), limit, most_strain })
    }
  }

  all
}

fn Search.bound_on(self, quantity: Quantity) -> Bound? {
  sign = match (quantity, @limit) {
    (:gain, :min_gain_db) | (:delay, :min_delay) => -1.0
    (:gain, :max_gain_db) | (:delay, :max_delay) => 1.0
    else => return none
  }

  Bound { low_hz: @low_hz, high_hz: @high_hz, quantity, sign, most_strain: try @most_strain }
}

fn is_linear_at(point: Point, transfer: Transfer, settings: Settings) -> Bool {
  :settled(response) = point.response else return true
  transfer.at(point.tone.hz).explains(response, settings)
}

// Gives a linear filter's very worst gain a point, since the spectrum's few suggestions may miss
// it. If it breaks the limit where no tone can show that, the band is left with a gap.
fn follow_gain<State: Owned + Copy>(
  bench: Bench<State>,
  survey: Survey,
  edit points: List<Point>,
  transfer: Transfer,
  limit: Bound,
) {
  settings = bench.settings
  worst = scan(transfer, limit, settings).profile.max_by(rated => rated.strain) else return
  level = worst.strain - limit.margin(worst.strain, settings)
  if reaches(points, level, transfer, limit, settings) { return }

  if tone_at_peak(transfer, limit, settings, worst) is some(tone) {
    _ = add_point(bench, survey, edit points, tone)
  }

  if level <= limit.most_strain or reaches(points, level, transfer, limit, settings) { return }
  if points.any(point => shows_breach(point, limit)) { return }

  doubt_if_linear(edit points, worst.hz, transfer, limit, settings)
}

// The transfer is nothing to go by where the tones disagree with it.
fn doubt_if_linear(
  edit points: [Point],
  hz: F64,
  transfer: Transfer,
  limit: Bound,
  settings: Settings,
) {
  nearest = points.min_by(point => (not limit.covers(point.tone.hz), (point.tone.hz - hz).abs()))
    else panic("a curve has points")
  if is_linear_at(nearest, transfer, settings) {
    doubt: Doubt = if limit.quantity == :delay { :no_delay } else { :too_narrow }
    cast_doubt(edit points, doubt, hz, (limit.low_hz, limit.high_hz), settings.plan.bands)
  }
}

fn shows_breach(point: Point, limit: Bound) -> Bool {
  response = point.response.value() else return false
  reading = match limit.quantity {
    :gain => from_decibels(response.gain_db)
    :delay => response.delay else return false
  }

  limit.covers(point.tone.hz) and limit.sign * reading > limit.most_strain
}

// Whether some point is at a frequency where a linear filter has this much strain.
fn reaches(
  points: [Point],
  strain: F64,
  transfer: Transfer,
  limit: Bound,
  settings: Settings,
) -> Bool {
  points.any(point => {
    limit.covers(point.tone.hz)
      and limit.rate(transfer.at(point.tone.hz), settings) is some(rated)
      and rated.strain >= strain
  })
}

// Adds a point at each of the worst peaks in a linear filter's delay. If the limit may be broken
// where no tone can show it, the nearest point loses its delay, which leaves the band with a gap.
fn follow_delay<State: Owned + Copy>(
  bench: Bench<State>,
  survey: Survey,
  edit points: List<Point>,
  transfer: Transfer,
  limit: Bound,
) {
  settings = bench.settings
  Scan { profile, blind_hz, least_sure } = scan(transfer, limit, settings)
  strains = profile.map(rated => rated.strain)
  var peaks =
    prominent_peaks(strains, strain => settings.delay_allowance(strain)).map(at => profile[at])
  peaks.sort_by(peak => -peak.strain)
  peaks.truncate(most_suggestions)

  // The worst strain needn't be a prominent peak, and it matters only if it breaks the limit.
  breach = profile
    .filter(rated => rated.strain > limit.most_strain + settings.delay_allowance(rated.strain))
    .max_by(rated => rated.strain)
  if breach is some(worst) { peaks.push(worst) }
  for peak in peaks {
    tone = tone_at_peak(transfer, limit, settings, peak) else continue
    _ = add_point(bench, survey, edit points, tone)
  }

  if points.any(point => shows_breach(point, limit)) { return }

  doubted_hz = breach?.hz else (if survey.is_noisy { least_sure?.hz } else { blind_hz }) else return
  if tones_toward(doubted_hz, limit, settings.plan).last() is some(tone) {
    _ = add_point(bench, survey, edit points, tone)
  }

  // A noisy point leaves its own gap if it can't tell either. But a notch could hide beside it.
  if survey.is_noisy and breach is none and least_sure?.may_be_null != true { return }

  doubt_if_linear(edit points, doubted_hz, transfer, limit, settings)
}

fn rate(point: Point, limit: Limit, amplitude: F64) -> Rated? {
  response = try point.response.value()
  (strain, error) = match limit {
    :min_gain_db => (-response.gain, response.gain_uncertainty)
    :max_gain_db => (response.gain, response.gain_uncertainty)
    :min_delay => (-(try response.delay), response.delay_uncertainty)
    :max_delay => (try response.delay, response.delay_uncertainty)
    :max_distortion => (response.raw_distortion, distortion_error(response, amplitude))
  }

  Rated { hz: point.tone.hz, strain, error }
}

// The noise's RMS is taken to vary by a twentieth from one trial to the next.
fn distortion_error(response: Response, amplitude: F64) -> F64 {
  Response { gain, raw_distortion, noise, gain_uncertainty, .. } = response
  if noise == 0.0 or raw_distortion == 0.0 { return 0.0 }

  from_noise = (2.0).sqrt() * noise / (gain * amplitude)
  raw_distortion * gain_uncertainty / gain + 0.05 * from_noise * (from_noise / raw_distortion)
}

fn rate_all(points: [Point], search: Search, amplitude: F64) -> List<Rated> {
  inside = points.filter(point => search.low_hz <= point.tone.hz <= search.high_hz)
  inside.filter_map(point => rate(point, search.limit, amplitude))
}

// Returns how much two strains of this size may differ and still count as level.
fn margin(settings: Settings, search: Search, strain: F64) -> F64 {
  match search.limit {
    :min_gain_db | :max_gain_db => settings.allowance(strain.abs(), 1.0)
    :max_distortion => {
      // The limit may be below the noise floor.
      tolerance = settings.plan.tolerance
      tolerance * strain + min(settings.noise_floor(), tolerance * (search.most_strain else 1.0))
    }
    :min_delay | :max_delay => settings.delay_allowance(strain)
  }
}

// Returns tones at the worst peaks in the spectrum, which shows those that are too narrow for the
// grid to notice.
fn suggestions(
  spectrum: Spectrum,
  survey: Survey,
  search: Search,
  settings: Settings,
) -> List<Tone> {
  plan = settings.plan
  strains = match search.limit {
    :min_gain_db => spectrum.gains.map(gain => -gain)
    :max_gain_db => spectrum.gains
    :min_delay => spectrum.delays.map(samples => -samples / plan.sample_rate)
    :max_delay => spectrum.delays.map(samples => samples / plan.sample_rate)
    :max_distortion => return []
  }

  bin_hz = plan.sample_rate / F64(2 * (strains.size - 1))
  bins = clear_peaks(
    strains,
    bin => noise_in_spectrum(survey, search, F64(bin) * bin_hz, plan),
    strain => margin(settings, search, strain),
  )

  var peaks = bins.map(bin => Rated { hz: F64(bin) * bin_hz, strain: summit(strains, bin) })
  peaks.retain(peak => search.low_hz <= peak.hz <= search.high_hz)
  peaks.sort_by(peak => -peak.strain)
  peaks.first_items(most_suggestions).filter_map(peak => {
    slack = bin_hz / peak.hz
    plan.nearest_tone(peak.hz, search.low_hz, search.high_hz, [slack / 4.0, slack, 4.0 * slack])
  })
}

// Returns how far noise may have moved the spectrum's strain at a frequency.
fn noise_in_spectrum(survey: Survey, search: Search, hz: F64, plan: Plan) -> F64 {
  if not survey.is_noisy { return 0.0 }

  found = survey.transfer?.at(hz) else return 0.0
  if search.limit is :min_delay | :max_delay {
    found.delay_error / plan.sample_rate
  } else {
    found.gain_error
  }
}

// Returns each end that's worse than the point next to it, with that point. A peak between the two
// only shows if the curve is tried just inside the end.
fn strained_ends(rated: [Rated]) -> List<(Rated, Rated)> {
  if rated.size < 2 { return [] }

  ends = [(rated[0], rated[1]), (rated[rated.size - 1], rated[rated.size - 2])]
  ends.filter(((end, next)) => end.strain >= next.strain)
}

// Prefers the golden section of the wider side, but takes any tone inside when they grow scarce.
fn next_tone(bracket: Bracket, plan: Plan) -> Tone? {
  (wide, slim) = bracket.wider_side_first()
  tone_toward(plan, bracket.top, wide, 0.3, 0.46)
    else tone_toward(plan, bracket.top, wide, 0.05, 0.95)
    else tone_toward(plan, bracket.top, slim, 0.05, 0.95)
}

// Returns a tone that's between two fractions of the way from one point to another.
fn tone_toward(plan: Plan, from: Rated, to: Rated, least: F64, most: F64) -> Tone? {
  span = range([least, most].map(fraction => from.hz + fraction * (to.hz - from.hz)))
  tone = try plan.tone_between(span.lowest, span.highest)

  // Rounding could give back one of the two points, and then a search would never move on.
  if tone.hz == from.hz or tone.hz == to.hz { none } else { tone }
}

// Narrows a bracket until it has no headroom to speak of, or is level but for noise, or a tone in
// it gives no reading.
fn climb<State: Owned + Copy>(
  bench: Bench<State>,
  survey: Survey,
  edit points: List<Point>,
  search: Search,
  start: Bracket,
) {
  var bracket = start
  while bracket.headroom() > margin(bench.settings, search, bracket.top.strain) {
    if bracket.is_level() and not may_hide_breach(bracket, search) { return }

    // A null has no rounded bottom to find, and nothing is lower than the noise floor.
    if search.limit == :min_gain_db and -bracket.top.strain <= bench.settings.noise_floor() {
      return
    }

    tone = next_tone(bracket, bench.settings.plan) else {
      doubt_if_close(edit points, search, bracket, bench.settings.plan)
      return
    }

    point = add_point(bench, survey, edit points, tone)
    bracket.narrow(rate(point, search.limit, survey.amplitude) else return)
  }
}

// Whether the top clearly keeps a limit that's within the bracket's headroom of it.
fn may_hide_breach(bracket: Bracket, search: Search) -> Bool {
  top = bracket.top
  search.most_strain is some(most)
    and top.strain + top.error < most < top.strain + bracket.headroom()
}

// The tones have run out short of the very top. If the limit is within the bracket's headroom of
// the best of them, the real peak may break it.
fn doubt_if_close(edit points: List<Point>, search: Search, bracket: Bracket, plan: Plan) {
  top = bracket.top
  if search.most_strain is some(most) and top.strain <= most < top.strain + bracket.headroom() {
    cast_doubt(edit points, :too_narrow, top.hz, (search.low_hz, search.high_hz), plan.bands)
  }
}

// Returns the curve's point for a tone, measuring it if it isn't there yet.
fn add_point<State: Owned + Copy>(
  bench: Bench<State>,
  survey: Survey,
  edit points: List<Point>,
  tone: Tone,
) -> Point {
  at = points.partition_point(point => point.tone.hz < tone.hz)
  if points.get(at)?.tone.hz != tone.hz { points.insert(at, measure(bench, survey, tone)) }
  points[at]
}

// A report in words.

import ./clipping { Clipping }
import ./envelope { Gap, Violation }
import ./linearity { Check }
import ./plan { Band }
import ./report { Report, has_lost_output }
import ./signal { Signal }
import ./silence { Silence }
import ./sweep { Curve }

// Returns the verdict, and under it a line for each finding.
pub fn summarize(report: Report) -> Text {
  var lines = report.violations.map(describe_violation) + report.gaps.map(describe_gap)
  if describe_lost_output(report) is some(line) { lines.push(line) }
  lines.push("scaling {describe_check(report.scaling)}")
  lines.push("delaying {describe_check(report.delaying)}")
  for curve in report.curves { lines.append(describe_curve(curve)) }
  lines.append(describe_noise(report))
  lines.append(report.clipping.map(describe_clipping))
  lines.append(report.silences.filter_map(describe_silence))
  "{report.verdict.name}\n  {lines.join("\n  ")}"
}

// Five significant digits, with no zeros trailing after the point.
fn number(x: F64) -> Text {
  magnitude = x.abs().log10().floor().to_int() else return "{x}"
  places = (4 - magnitude).clamp(0, 100)
  "{x.to_fixed(places).to_float() else panic("a finite number reads back")}"
}

fn describe_band(band: Band) -> Text { "{number(band.low_hz)} to {number(band.high_hz)} Hz" }

fn describe_signal(signal: Signal) -> Text {
  match signal {
    :impulse => "an impulse"
    :step => "a step"
    :tone(tone) => "a tone of {number(tone.hz)} Hz"
    :recording(at) => "recording {at}"
  }
}

fn describe_violation(violation: Violation) -> Text {
  Violation { band, limit, bound, amplitude, hz, measured } = violation
  finding = match limit {
    :min_gain_db => "gain is {measured} dB, below {bound} dB"
    :max_gain_db => "gain is {measured} dB, above {bound} dB"
    :min_delay => "delay is {number(measured)} s, below {number(bound)} s"
    :max_delay => "delay is {number(measured)} s, above {number(bound)} s"
    :max_distortion => "distortion is {number(100.0 * measured)}%, above {number(100.0 * bound)}%"
  }

  "{describe_band(band)}: {finding}, at {number(hz)} Hz and amplitude {amplitude}"
}

fn describe_gap(gap: Gap) -> Text {
  "{describe_band(gap.band)}: {gap.doubt.message}, at {number(gap.hz)} Hz and amplitude {gap.amplitude}"
}

// Returns none if a curve's own lines will say so, which also name the signal.
fn describe_lost_output(report: Report) -> Text? {
  amplitude = try report.not_finite_at
  if report.curves.any(has_lost_output) { return none }

  "the output stopped being finite, at amplitude {number(amplitude)}"
}

fn describe_check(check: Check) -> Text {
  match check {
    :holds => "holds"
    :inconclusive => "is inconclusive, since the output stopped being finite"
    :broken(found) => {
      late = if found.delay == 0 {
        ""
      } else {
        ", delayed by {found.delay.with_noun("sample", "samples")},"
      }

      signal = "{describe_signal(found.signal)} at amplitude {found.amplitude}{late}"
      "is broken: {signal} gave {number(found.actual)} and not {number(found.expected)} at sample {found.sample}"
    }
  }
}

// A comb filter has too many peaks to list, so only the highest is named.
fn describe_curve(curve: Curve) -> List<Text> {
  var lines = List<Text>()
  gains = curve.peaks.filter_map(peak => (try peak.response.value()?.gain_db, peak.tone.hz))
  if gains.max_by(((gain_db, _)) => gain_db) is some((gain_db, hz)) {
    others = if gains.size == 1 { "" } else { ", the highest of {gains.size}" }
    lines.push("a peak of {gain_db} dB at {number(hz)} Hz{others}")
  }

  if curve.impulse is :inconclusive(doubt) { lines.push("after an impulse, {doubt.message}") }
  if curve.points.first_where(point => point.response is :inconclusive(:not_finite))
      is some(point) {
    lines.push("at {number(point.tone.hz)} Hz, the output stopped being finite")
  }

  lines.map(line => "amplitude {curve.amplitude}: {line}")
}

// A curve that stands for the others may have less noise than they do, which has to be allowed too.
fn describe_noise(report: Report) -> List<Text> {
  largest = report.noise else return []
  noises = report.curves.filter_map(curve => (curve.amplitude, try curve.largest_noise()))
  var lines =
    noises.map(((amplitude, rms)) => "amplitude {amplitude}: noise is up to {number(rms)} RMS")
  if noises.all(((_, rms)) => 1.1 * rms < largest) {
    lines.push("at a smaller amplitude, noise is up to {number(largest)} RMS")
  }

  lines
}

fn describe_clipping(clipping: Clipping) -> Text {
  finding = match clipping.headroom {
    :clean_up_to(amplitude) => "no clipping up to amplitude {amplitude}"
    :inconclusive(doubt) => "clipping is inconclusive, since {doubt.message}"
    :clips(clip) => {
      rails = "{number(clip.lowest_output)} to {number(clip.highest_output)}"
      "clips from amplitude {number(clip.input)}, with output from {rails}"
    }
  }

  "{describe_band(clipping.band)}: at {number(clipping.hz)} Hz, {finding}"
}

fn describe_silence(silence: Silence) -> Text? {
  finding: Text = match silence.ending {
    :rests(_) => return none
    :unsettled => "hadn't come to rest"
    :not_finite => "stopped being finite"
    :oscillates(found) =>
      "kept oscillating at {number(found.hz)} Hz, with amplitude {number(found.amplitude)}"
  }

  "amplitude {silence.amplitude}: after {describe_signal(silence.after)} and silence, the output {finding}"
}

// Clipping behind a gain that grows with the amplitude, as in a gate or an expander.

import prober { Band, Headroom, Plan, Report, probe }
import ../src/specimens { rate, shape }

fn report_on(take curve: fn(F64) -> F64, max_amplitude: F64) -> Report {
  bands = [Band { low_hz: 10.0, high_hz: 100.0 }]
  probe<fn(F64) -> F64>(curve, shape, Plan { sample_rate: rate, bands, max_amplitude })
}

fn clips_from(headroom: Headroom, level: F64) -> Bool {
  headroom is :clips(clip) and clip.input.is_near(level, 0.02 * level)
}

fn gate_and_limit(x: F64) -> F64 { (x - 0.9 * x.clamp(-0.1, 0.1)).clamp(-0.5, 0.5) }
fn expand(x: F64) -> F64 { x + 10.0 * x * x * x }
fn expand_and_limit(x: F64) -> F64 { expand(x).clamp(-1.0, 1.0) }

test "a leaky gate clips from where it reaches its rails" {
  report = report_on(gate_and_limit, each(1.0, 5.0))
  headroom = report.clipping[0].headroom
  expect report.verdict == :passed and clips_from(headroom, 0.596)
  expect headroom is :clips(clip) and clip.lowest_output == -0.5 and clip.highest_output == 0.5
}

test "so does an expander" {
  expect clips_from(report_on(expand_and_limit, each(1.0, 5.0)).clipping[0].headroom, 0.397)
}

test "a gain that only grows doesn't clip" {
  expect report_on(expand, 5.0).clipping[0].headroom == :clean_up_to(5.0)
}

import ./specimens { Biquad, Echo, Hissing, bench_of, integrate }

fn decoded<State: Owned + Copy>(take filter: Hissing<State>, is_bounded: Bool = true) -> Decoded {
  decode(bench_of(filter, Hissing<State>.step), 0.5, is_bounded) else panic("not finite")
}

test "with no noise, the runs give just what an impulse does" {
  biquad = Biquad.new(0.999, 123.0, 0.5, 300.0)
  impulse = bench_of(biquad, Biquad.step).effect_of(:impulse, 1.0, 20_000)
  found = decoded(Hissing.new(biquad, Biquad.step, 0.0), false)
  for n, x in found.response { expect x.is_near(impulse[n], 1e-12) }
}

test "an echo that's far under the hiss is found, and the error shows what's left of that" {
  found = decoded(Hissing.new(Echo.new(700, 1.0, 0.005), Echo.step, 0.01))
  expect found.response[700].is_near(0.005, 0.001)
  expect rms(found.error).is_near(rms(found.response[701..]), 1e-5) and rms(found.error) < 2.5e-4

  (ended, length) = found.ended()
  expect ended.differences == 0 and 700 < length <= 2100
}

test "an integrator's response ends once it's replaced by its changes" {
  (ended, length) = decoded(Hissing.new(0.0, integrate, 0.01), false).ended()
  expect ended.differences == 1 and length < 100 and ended.response[0].is_near(1.0, 0.001)
}

fn Echo.step_and_limit(edit self, x: F64) -> F64 { @step(x).clamp(-0.5, 0.5) }

test "runs that reach a limit give way to gentler ones" {
  found = decoded(Hissing.new(Echo.new(3, 1.0, 1.0), Echo.step_and_limit, 1e-4))
  expect found.response[0].is_near(1.0, 1e-4) and found.response[3].is_near(1.0, 1e-4)
}

fn smooth_in_steps(edit level: F64, x: F64, is_truncated: Bool) -> F64 {
  exact = (level + 0.02 * (x - level)) * 65_536.0
  level = (if is_truncated { exact.floor() } else { exact.round() }) / 65_536.0
  level
}

test "the level that rounded feedback sticks at isn't taken for a slow tail" {
  bench = bench_of(0.0, smooth_in_steps(_, _, each(false, true)))
  (ended, length) = decode(bench, F64(each(1..20)) / 20.0, true)?.ended() else panic("not finite")
  expect ended.differences == 0 and length < 2000
}

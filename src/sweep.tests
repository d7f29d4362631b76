import ./plan { Band }
import ./specimens { bench_of, integrate, shape, small_plan, smooth }
import ./survey { survey }

fn smoother_curve(bands: [Band], weight: F64) -> Curve {
  bench = bench_of(0.0, smooth(_, _, weight), Plan { ..small_plan(), bands })
  sweep(bench, survey(bench, 1.0))
}

test "a curve has every edge once, in order, and no wide holes" {
  bands = [
    Band { low_hz: 300.0, high_hz: 500.0 },
    Band { low_hz: 2.0, high_hz: 40.0 },
    Band { low_hz: 30.0, high_hz: 40.0 },
    Band { low_hz: 50.0, high_hz: 50.0 },
  ]

  hz = smoother_curve(bands, 0.5).points.map(point => point.tone.hz)
  expect [2.0, 30.0, 40.0, 50.0, 300.0, 500.0].all(edge => hz.has(edge))
  expect hz.first() == 2.0 and hz.last() == 500.0
  for at in 1..hz.size { expect 1.0 < hz[at] / hz[at - 1] < 1.42 }
}

test "a band that starts at 0 Hz is followed down to where the response is flat" {
  curve = smoother_curve([Band { low_hz: 0.0, high_hz: 500.0 }], 0.02)
  expect curve.points[0].response.value()?.gain_db == 0.0
  expect curve.points[1].response.value() is some(lowest) and lowest.gain_db > -0.1
  expect curve.nearest(499.0).tone.hz == 500.0
}

test "a controller's curve reaches the slowest tones, though it has no memory" {
  bench = bench_of(0.0, integrate)
  expect sweep(bench, survey(bench, 1.0)).points[1].tone.hz < 0.3
}

fn cubic(x: F64) -> F64 { x + 0.1 * x * x * x }

test "distortion shows in a band whose edges both hide it" {
  plan = Plan { ..small_plan(), bands: [Band { low_hz: 250.0, high_hz: 1000.0 / 3.0 }] }
  bench = bench_of<fn(F64) -> F64>(cubic, shape, plan)
  points = sweep(bench, survey(bench, 1.0)).points
  expect points.size > 2
  for at, point in points {
    is_edge = at == 0 or at == points.size - 1
    expect point.response is :settled(found) and (found.distortion == 0.0) == is_edge
  }
}

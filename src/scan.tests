import ./specimens { small_plan }

test "the tones toward a frequency come to an end, however near one of them is to it" {
  hz = each(100.0, (100.0).nextafter(0.0), (100.0).nextafter(200.0), 100.0001, 123.456)
  limit = Bound { low_hz: 10.0, high_hz: 200.0, quantity: :delay, sign: 1.0, most_strain: 0.0 }
  distances = tones_toward(hz, limit, small_plan()).map(tone => (tone.hz - hz).abs())
  expect distances.reversed().is_sorted() and distances.last() is some(least) and least < 0.001
}

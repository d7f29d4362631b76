test "each signal has the amplitude and the length that were asked for" {
  nyquist = Tone.between(50.0, 50.0, 100.0, 2) else panic("no tone")
  expect Signal.impulse.samples(2.0, 3) == [2.0, 0.0, 0.0]
  expect Signal.step.samples(-2.0, 3) == [-2.0, -2.0, -2.0]
  expect Signal.tone(nyquist).samples(2.0, 1001)[998..] == [2.0, -2.0, 2.0]
}

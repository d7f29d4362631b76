import math

fn between(low_hz: F64, high_hz: F64) -> (F64, Int, Int)? {
  tone = try Tone.between(low_hz, high_hz, 48_000.0, 100_000)
  (tone.hz, tone.cycles, tone.window)
}

test "a round frequency is hit exactly, and repeated to fill a window" {
  expect between(1000.0, 1000.0) == (1000.0, 6, 288)
  expect between(997.0, 997.0) == (997.0, 997, 48_000)
  expect between(0.0, 10.0) == (0.0, 0, 256)
  expect between(23_000.0, 24_000.0) == (24_000.0, 128, 256)
}

test "there's no tone where none repeats soon enough" {
  expect between(0.1, 0.2) is none
  expect between(997.3, 997.3) is none
  expect between(25_000.0, 26_000.0) is none
  expect between(2000.0, 1000.0) is none
}

type Hz = Int where 1 <= it <= 500

test "the tone has the shortest period that a plain search finds" (low: Hz, width: u8) {
  low_hz = F64(low)
  high_hz = low_hz + F64(width) / 16.0
  fits = List.filled_by(300, n => n + 1).first_where(period => {
    List
      .filled_by(period / 2 + 1, n => n)
      .any(cycles => { low_hz <= 1000.0 * F64(cycles) / F64(period) <= high_hz })
  })

  found = Tone.between(low_hz, high_hz, 1000.0, 300)
  expect found.map(tone => tone.window / tone.window.gcd(tone.cycles)) == fits
}

test "a window holds whole cycles of the frequency that the tone reports" (low: Hz) {
  tone = Tone.between(F64(low) - 0.3, F64(low), 1001.0, 10_000) else panic("no tone")
  expect (tone.hz * F64(tone.window) / 1001.0).is_near(F64(tone.cycles), 1e-9)
  expect math.sum(tone.cosines()).is_near(0.0, 1e-9)
  for n, x in tone.cosines() {
    expect x.is_near((tau * tone.hz * F64(n) / 1001.0).cos(), 1e-9)
  }
}

fn good_band() -> Band { Band { low_hz: 20.0, high_hz: 1000.0 } }
fn good_plan() -> Plan { Plan { sample_rate: 48_000.0, bands: [good_band()] } }

fn flaw_of(plan: Plan) -> Flaw? {
  _ = Settings.new(plan) catch e { return e.flaw }
  none
}

fn flaw_with(band: Band) -> Flaw? { flaw_of(Plan { ..good_plan(), bands: [good_band(), band] }) }

test "amplitudes are put in order, once each" {
  settings = Settings.new(Plan { ..good_plan(), amplitudes: [2.0, 0.5, 2.0, 1.0] })
  expect settings.amplitudes == [0.5, 1.0, 2.0] and settings.loudest() == 2.0
}

test "each edge gets a tone on it, or else just inside the band" {
  band = Band { low_hz: 997.31415, high_hz: 1234.56789 }
  edges = Settings.new(Plan { ..good_plan(), bands: [good_band(), band] }).edges
  expect edges[0].hz == 20.0 and edges[1].hz == 1000.0
  expect band.low_hz <= edges[2].hz <= band.low_hz + 0.001
  expect band.high_hz - 0.002 <= edges[3].hz <= band.high_hz
}

test "a setting that makes no sense is refused" {
  bad = each(0.0, -1.0, F64.nan(), F64.infinity())
  expect flaw_of(Plan { ..good_plan(), sample_rate: bad }) == :sample_rate
  expect flaw_of(Plan { ..good_plan(), amplitudes: [1.0, bad] }) == :amplitudes
  expect flaw_of(Plan { ..good_plan(), max_amplitude: bad }) == :max_amplitude
  expect flaw_of(Plan { ..good_plan(), tolerance: bad }) == :tolerance
  expect flaw_of(Plan { ..good_plan(), noise_floor_db: -bad }) == :noise_floor
  expect flaw_of(Plan { ..good_plan(), max_noise: bad }) == :max_noise
}

test "a sample rate whose tones would overflow or vanish is refused" {
  expect flaw_of(Plan { ..good_plan(), sample_rate: each(1e-320, 1e308) }) == :sample_rate
}

test "a plan that would measure nothing is refused" {
  expect flaw_of(Plan { ..good_plan(), bands: [] }) == :no_bands
  expect flaw_of(Plan { ..good_plan(), amplitudes: [] }) == :amplitudes
  expect flaw_of(Plan { ..good_plan(), points_per_octave: 0 }) == :points_per_octave
  expect flaw_of(Plan { ..good_plan(), max_samples: 4095 }) == :max_samples
}

test "a band that can't be measured or met is refused" {
  expect flaw_with(Band { low_hz: 0.0, high_hz: 24_000.0 }) is none
  expect flaw_with(Band { low_hz: 0.0, high_hz: 24_001.0 }) == :edges
  expect flaw_with(Band { low_hz: 2.0, high_hz: 1.0 }) == :edges
  expect flaw_with(Band { low_hz: F64.nan(), high_hz: 1.0 }) == :edges
  expect flaw_with(Band { low_hz: 0.01, high_hz: 1.0 }) == :edge_out_of_reach
  expect flaw_with(Band { ..good_band(), min_gain_db: 1.0, max_gain_db: 0.0 }) == :limits
  expect flaw_with(Band { ..good_band(), min_delay: 1.0, max_delay: 0.0 }) == :limits
  expect flaw_with(Band { ..good_band(), max_delay: F64.nan() }) == :limits
  expect flaw_with(Band { ..good_band(), max_distortion: -0.1 }) == :limits
  expect flaw_with(Band { ..good_band(), max_gain_db: -130.0 }) == :below_noise_floor
}

test "an error says which band is at fault" {
  plan = Plan { ..good_plan(), bands: [good_band(), Band { low_hz: 2.0, high_hz: 1.0 }] }
  expect Settings.new(plan) fails PlanError { flaw: :edges, band: 1, recording: none }
  expect "{PlanError { flaw: :edges, band: 1 }}".starts_with("bands[1]: the edges")
}

fn flaw_of_recording(recording: [F64], plan: Plan = good_plan()) -> Flaw? {
  flaw_of(Plan { ..plan, recordings: [[1e-3], recording] })
}

test "a recording with nothing to play is refused" {
  expect flaw_of_recording([]) == :empty_recording
  expect flaw_of_recording([0.0, -0.0, 0.0]) == :silent_recording
  expect flaw_of_recording([0.0, -5e-324, 0.0]) is none
}

test "a recording may take up to a quarter of a trial" {
  plan = Plan { ..good_plan(), sample_rate: 2000.0, max_samples: each(4096, 4099) }
  expect flaw_of_recording(List.filled(1024, 0.5), plan) is none
  expect flaw_of_recording(List.filled(1025, 0.5), plan) == :long_recording
}

test "a recording with a sample that isn't finite is refused" {
  var recording: List<F64> = [0.5, 0.5, 0.5]
  recording[each(0..3)] = each(F64.nan(), F64.infinity(), -F64.infinity())
  expect flaw_of_recording(recording) == :recorded_sample
}

test "a recording may be as loud as the plan allows, and no louder" {
  (plan, top) = each(
    (Plan { ..good_plan(), amplitudes: [0.5, 0.25] }, 0.5),
    (Plan { ..good_plan(), max_amplitude: 4.0 }, 4.0),
  )
  sign = each(1.0, -1.0)
  expect flaw_of_recording([0.1, sign * top], plan) is none
  expect flaw_of_recording([0.1, sign * top * (1.0 + F64.epsilon())], plan) == :loud_recording
}

test "an error says which recording is at fault" {
  plan = Plan { ..good_plan(), recordings: [[1.0], [0.0], []] }
  expect Settings.new(plan) fails PlanError { flaw: :silent_recording, band: none, recording: 1 }
  expect "{PlanError { flaw: :silent_recording, recording: 1 }}"
    == "recordings[1]: a recording can't be all zeros"
}

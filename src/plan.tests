fn good_band() -> Band { Band { low_hz: 20.0, high_hz: 1000.0 } }
fn good_plan() -> Plan { Plan { sample_rate: 48_000.0, bands: [good_band()] } }

fn flaw_of(plan: Plan) -> Flaw? {
  _ = Settings.new(plan) catch e { return e.flaw }
  none
}

fn flaw_with(band: Band) -> Flaw? { flaw_of(Plan { ..good_plan(), bands: [good_band(), band] }) }

test "amplitudes are put in order, once each" {
  settings = Settings.new(Plan { ..good_plan(), amplitudes: [2.0, 0.5, 2.0, 1.0] })
  expect settings.amplitudes == [0.5, 1.0, 2.0] and settings.loudest() == 2.0
}

test "each edge gets a tone on it, or else just inside the band" {
  band = Band { low_hz: 997.31415, high_hz: 1234.56789 }
  edges = Settings.new(Plan { ..good_plan(), bands: [good_band(), band] }).edges
  expect edges[0].hz == 20.0 and edges[1].hz == 1000.0
  expect band.low_hz <= edges[2].hz <= band.low_hz + 0.001
  expect band.high_hz - 0.002 <= edges[3].hz <= band.high_hz
}

test "a setting that makes no sense is refused" {
  bad = each(0.0, -1.0, F64.nan(), F64.infinity())
  expect flaw_of(Plan { ..good_plan(), sample_rate: bad }) == :sample_rate
  expect flaw_of(Plan { ..good_plan(), amplitudes: [1.0, bad] }) == :amplitudes
  expect flaw_of(Plan { ..good_plan(), max_amplitude: bad }) == :max_amplitude
  expect flaw_of(Plan { ..good_plan(), tolerance: bad }) == :tolerance
  expect flaw_of(Plan { ..good_plan(), noise_floor_db: -bad }) == :noise_floor
  expect flaw_of(Plan { ..good_plan(), max_noise: bad }) == :max_noise
}

test "a sample rate whose tones would overflow or vanish is refused" {
  expect flaw_of(Plan { ..good_plan(), sample_rate: each(1e-320, 1e308) }) == :sample_rate
}

test "a plan that would measure nothing is refused" {
  expect flaw_of(Plan { ..good_plan(), bands: [] }) == :no_bands
  expect flaw_of(Plan { ..good_plan(), amplitudes: [] }) == :amplitudes
  expect flaw_of(Plan { ..good_plan(), points_per_octave: 0 }) == :points_per_octave
  expect flaw_of(Plan { ..good_plan(), max_samples: 4095 }) == :max_samples
}

test "a band that can't be measured or met is refused" {
  expect flaw_with(Band { low_hz: 0.0, high_hz: 24_000.0 }) is none
  expect flaw_with(Band { low_hz: 0.0, high_hz: 24_001.0 }) == :edges
  expect flaw_with(Band { low_hz: 2.0, high_hz: 1.0 }) == :edges
  expect flaw_with(Band { low_hz: F64.nan(), high_hz: 1.0 }) == :edges
  expect flaw_with(Band { low_hz: 0.01, high_hz: 1.0 }) == :edge_out_of_reach
  expect flaw_with(Band { ..good_band(), min_gain_db: 1.0, max_gain_db: 0.0 }) == :limits
  expect flaw_with(Band { ..good_band(), min_delay: 1.0, max_delay: 0.0 }) == :limits
  expect flaw_with(Band { ..good_band(), max_delay: F64.nan() }) == :limits
  expect flaw_with(Band { ..good_band(), max_distortion: -0.1 }) == :limits
  expect flaw_with(Band { ..good_band(), max_gain_db: -130.0 }) == :below_noise_floor
}

test "an error says which band is at fault" {
  plan = Plan { ..good_plan(), bands: [good_band(), Band { low_hz: 2.0, high_hz: 1.0 }] }
  expect Settings.new(plan) fails PlanError { flaw: :edges, band: 1 }
  expect "{PlanError { flaw: :edges, band: 1 }}".starts_with("bands[1]: the edges")
}

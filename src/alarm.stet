// Carries the news that some output wasn't finite from the trial to the report, whatever the
// measurement in between makes of that output.

pub port Alarm {
  // `amplitude` is the size of the largest sample that the trial has been given.
  raise(amplitude: F64)
}

pub type Watch { pub readonly least_amplitude: F64? = none }

pub fn Watch.new() -> Watch { Watch {} }

pub Watch is Alarm {
  fn raise(edit self, amplitude: F64) {
    // Nothing else changes a watch, so an alarm is never taken back.
    claim @least_amplitude is not none

    @least_amplitude = min(@least_amplitude else amplitude, amplitude)
  }
}

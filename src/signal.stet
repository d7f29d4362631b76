import ./levels { are_within }
import ./tone { Tone }

// An input that a filter is tried with. A step jumps from 0 to its amplitude and stays there. A
// recording is named by its position in the plan, which has its samples.
pub type Signal = impulse | step | tone(Tone) | recording(Int)

internal fn Signal.samples(self, amplitude: F64, length: Size) -> List<F64> {
  claim result.size == length
  claim are_within(result, amplitude)

  match self {
    :impulse => List.filled_by(length, n => if n == 0 { amplitude } else { 0.0 })
    :step => List.filled(length, amplitude)
    :tone(tone) => {
      cosines = tone.cosines()
      List.filled_by(length, n => amplitude * cosines[n % cosines.size])
    }
    :recording(_) => panic("a recording is only ever played as it is")
  }
}

pub fn silence(length: Size) -> List<F64> { List.filled(length, 0.0) }

import ./bench { Bench }
import ./reading { Reading }
import ./response { Response }
import ./settle { settled_window }
import ./survey { Survey }
import ./tone { Tone }

pub data Point { tone: Tone, response: Reading<Response> }

// Measures one tone, at the survey's amplitude.
pub fn measure<State: Owned + Copy>(bench: Bench<State>, survey: Survey, tone: Tone) -> Point {
  claim identical(result.tone, tone)

  // A constant can't be told from an offset or a slow drift in a short trial, but the survey has
  // followed one for the longest.
  if tone.is_constant() { return Point { tone, response: survey.constant } }

  response: Reading<Response> = match settled_window(bench, tone, survey.amplitude, survey.memory) {
    :inconclusive(doubt) => :inconclusive(doubt)
    :settled(output) => {
      :settled(Response.to_tone(tone, survey.amplitude, output, bench.settings.noise_floor()))
    }
  }

  Point { tone, response }
}

// Why a measurement gave no result.
pub table Doubt | message: Str {
  unsettled     | "the output didn't settle"
  not_finite    | "the output stopped being finite"
  no_delay      | "the delay couldn't be measured"
  too_narrow    | "a peak near the limit is too narrow to find its top"
  too_faint     | "the distortion is over the limit, but may be only rounding or a fading ring"
  too_close     | "the noise leaves it too close to call"
}

// A measurement only has a value once the output has settled.
pub type Reading<T> = settled(T) | inconclusive(Doubt)

pub fn Reading.value<T: Copy>(self) -> T? {
  match self {
    :settled(value) => value
    :inconclusive(_) => none
  }
}

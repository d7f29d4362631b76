// Returns the position of each value that the ones around it fall away from, on both sides, by more
// than its margin. So a ripple on a slope or a plateau isn't a peak. A NaN is passed over.
pub fn prominent_peaks(values: [F64], margin: fn(F64) -> F64) -> List<Size> {
  clear_peaks(values, _ => 0.0, margin)
}

// The same for values that may each be off by an error, which is given for their position. A peak
// has to stand out even if it's that much lower, and the others that much higher.
pub fn clear_peaks(values: [F64], error_at: fn(Size) -> F64, margin: fn(F64) -> F64) -> List<Size> {
  var peaks = List<Size>(), valley = F64.infinity(), summit: Size? = none, height = 0.0
  for at, value in values {
    error = error_at(at)
    (least, most) = (value - error, value + error)
    if summit is some(top) {
      if least > height {
        (summit, height) = (at, least)
      } else if most < height - margin(height) {
        peaks.push(top)
        (valley, summit) = (most, none)
      }
    } else if most < valley {
      valley = most
    } else if least > valley + margin(least) {
      (summit, height) = (at, least)
    }
  }

  peaks
}

// Estimates the height of a peak whose top may lie between two values, by fitting a parabola.
pub fn summit(values: [F64], at: Size) -> F64 {
  require 0 < at < values.size - 1

  slope = values[at + 1] - values[at - 1]
  bend = 2.0 * values[at] - values[at - 1] - values[at + 1]
  if bend > 0.0 { values[at] + slope * slope / (8.0 * bend) } else { values[at] }
}

// A point's strain is higher the nearer it comes to breaking some kind of limit. Noise may have
// moved it by as much as `error`.
pub data Rated { hz: F64, strain: F64, error: F64 = 0.0 }

// Three points, of which the middle one is worst.
pub data Bracket { left: Rated, top: Rated, right: Rated }

// Returns how much higher than `top` a rounded peak could be. On each side it stays under the line
// that rises from the other side. Three level points aren't enough if one gap is far the wider.
pub fn Bracket.headroom(self) -> F64 {
  ratio = (@right.hz - @top.hz) / (@top.hz - @left.hz)
  max((@top.strain - @left.strain) * ratio, (@top.strain - @right.strain) / ratio)
}

// Whether noise may be all that puts the top above both ends.
pub fn Bracket.is_level(self) -> Bool {
  [@left, @right].all(end => @top.strain - end.strain < @top.error + end.error)
}

pub fn Bracket.narrow(edit self, inner: Rated) {
  is_left = inner.hz < @top.hz
  if inner.strain > @top.strain {
    if is_left { @right = @top } else { @left = @top }
    @top = inner
  } else if is_left {
    @left = inner
  } else {
    @right = inner
  }
}

pub fn Bracket.wider_side_first(self) -> (Rated, Rated) {
  if @top.hz - @left.hz > @right.hz - @top.hz { (@left, @right) } else { (@right, @left) }
}

fn peaks_of(values: [F64]) -> List<Size> { prominent_peaks(values, _ => 1.0) }

test peaks_of {
  []                                    => []
  [0.0, 5.0, 0.0, 3.0, 1.0]             => [1, 3]
  [9.0, 5.0, 0.0, 3.0, 9.0]             => []
  [5.0, 5.5, 5.0, 0.0]                  => []
  [0.0, 5.0, 4.5, 5.2, 5.2, 0.0]        => [3]
  [0.0, F64.nan(), 5.0, F64.nan(), 0.0] => [2]
}

test "a parabola's summit is found from three points on it" {
  expect summit([-1.0, 0.0, 1.0].map(x => 7.0 - (x - 0.25) * (x - 0.25)), 1) == 7.0
}

test "a peak has to stand clear of its own error and its neighbors'" {
  values = [0.0, 3.0, 0.0, 2.0, 0.0]
  expect clear_peaks(values, _ => 0.9, _ => 0.0) == [1, 3]
  expect clear_peaks(values, _ => 1.1, _ => 0.0) == [1]
  expect clear_peaks(values, at => if at == 0 { 3.0 } else { 0.1 }, _ => 0.0) == [3]
}

import ./sweep { Curve }

pub data Report {
  // One for each amplitude, from the smallest up.
  curves: List<Curve>,
}

fn remember(edit seen: List<F64>, x: F64) -> F64 {
  seen.push(x)
  seen.sum()
}

test "each trial starts from the initial state, even one that owns memory" {
  filter = Filter<List<F64>>.new([10.0], remember)
  expect filter.respond([1.0, 2.0]) == [11.0, 13.0]
  expect filter.respond([1.0, 2.0]) == [11.0, 13.0]
}

test "a trial keeps its state from one block to the next, and doesn't share it" {
  filter = Filter<List<F64>>.new([], remember)
  var first = filter.start(), second = filter.start(), output = [0.0]
  first.feed([1.0], edit output)
  second.feed([5.0], edit output)
  first.feed([2.0], edit output)
  expect output == [3.0]
}

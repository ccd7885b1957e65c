fn similarity(a: List<Text>, b: List<Text>) -> F64 { Labels.of(a).similarity(Labels.of(b)) }

expect similarity(["a", "b", "c"], ["d", "c", "b"]) == 0.5
expect similarity(["a"], []) == 0.0
expect similarity([], []) == 1.0

test "order, repeats and empty labels make no difference" {
  expect similarity(["b", "a", "b", ""], ["a", "b"]) == 1.0
  expect similarity(["a", ""], ["b", ""]) == 0.0
}

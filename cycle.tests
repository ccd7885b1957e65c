expect steps_between(12, 1, 12) == 1
expect steps_between(350, 10, 360) == 20
expect steps_between(-1, 23, 24) == 0
expect steps_between(Int.min_value(), Int.max_value(), Int.max_value()) == 1

test "similarity falls evenly, to 0 at half a turn" {
  expect [0, 1, 2, 3, 4, 5, 6, 7, 8].map(b => F64(similarity(0, b, 8)))
    == [1.0, 0.75, 0.5, 0.25, 0.0, 0.25, 0.5, 0.75, 1.0]
}

test "counting in finer steps doesn't change a similarity" (a: i16, b: i16) {
  expect similarity(a, b, 7) == similarity(Int(a) * 24, Int(b) * 24, 7 * 24)
}

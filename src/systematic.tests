test select {
  [2, 4, 6, 8], 10, 0 => [0, 2]
  [2, 4, 6, 8], 10, 1 => [0, 2]
  [2, 4, 6, 8], 10, 2 => [1, 3]
  [2, 4, 6, 8], 10, 6 => [2, 3]
  [1, 3, 2, 3], 3, 0  => [0, 1, 3]
  [1, 3, 2, 3], 3, 2  => [1, 2, 3]
}

test "the line may be longer than the largest Int" {
  step = Int.max_value()
  expect select([step - 1, step, step, 1], step, step - 2) == [0, 1, 2]
  expect select([step - 1, step, step, 1], step, step - 1) == [1, 2, 3]
}

type Length = Int where 1 <= it <= 12

test "each unit is picked from as many starts as its length" (drawn: List<Length>) {
  var lengths = List<Measure>()
  for length in drawn { lengths.push(length) }
  var times_picked = List.filled(lengths.size, 0)
  for start in 0..12 {
    for position in select(lengths, 12, start) { times_picked[position] += 1 }
  }

  expect times_picked == lengths.map(length => Int(length))
}

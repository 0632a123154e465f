import ./fraction { Fraction }

fn chances(sizes: [Measure], sample_size: Int) -> Text {
  scale = scale_for(sizes, sample_size)
  sizes.map(size => "{Fraction(scale.parts(size), scale.whole)}").join(" ")
}

test chances {
  [10, 20, 30, 40], 1      => "1/10 1/5 3/10 2/5"
  [10, 20, 30, 40], 2      => "1/5 2/5 3/5 4/5"
  [10, 20, 30, 40], 3      => "1/3 2/3 1 1"
  [10, 20, 30, 40], 4      => "1 1 1 1"
  [5, 5, 5], 2             => "2/3 2/3 2/3"
  [2, 1, 1], 2             => "1 1/2 1/2"
  [1, 1000, 2, 100, 10], 4 => "1/3 1 2/3 1 1"
}

test "sizes may add up to the largest Int" {
  third = Int.max_value() / 3
  expect chances([Int.max_value() - 3, 1, 2], 2) == "1 1/3 2/3"
  expect chances([third, third, third], 2) == "2/3 2/3 2/3"
}

// The textbook's way: while the largest unit is too large, take it, and start again without it.
fn textbook_chance(size: Int, sizes: [Measure], sample_size: Int) -> Fraction {
  var others = sizes.sorted(), wanted = sample_size
  loop {
    total = others.sum(other => Int(other))
    largest = others.pop() else panic("the unit is in the list")
    if largest * wanted < total { return Fraction(size * wanted, total) }
    if largest == size { return Fraction(1, 1) }
    wanted -= 1
  }
}

// The textbook's way is slow, so the lists are short.
type Roots = List<u8> where it.size <= 30

// The sizes are cubes, so that some are far larger than the rest.
test "chances match the textbook's" (roots: Roots) {
  var sizes = List<Measure>()
  for root in roots { sizes.push((Int(root) + 1).pow(3)) }
  for sample_size in 1..=sizes.size {
    expected = sizes.map(size => "{textbook_chance(size, sizes, sample_size)}").join(" ")
    expect chances(sizes, sample_size) == expected
  }
}

// Each stratum is given as its size and its number of units.
fn shares(strata: [(Int, Int)], sample_size: Size) -> List<Size> {
  allocate(strata.map(((size, most)) => Limits { size, least: 1, most }), sample_size)
}

test shares {
  [(500, 50), (300, 50), (200, 50)], 10 => [5, 3, 2]
  [(530, 50), (240, 50), (230, 50)], 7  => [3, 2, 2]
  [(998, 50), (1, 50), (1, 50)], 10     => [8, 1, 1]
  [(700, 2), (200, 50), (100, 50)], 11  => [2, 6, 3]
  [(10, 5), (10, 5), (10, 5)], 5        => [2, 2, 1]
  [(700, 2), (200, 3)], 5               => [2, 3]
}

expect shares([(Int.max_value() / 3 * 2, 900), (Int.max_value() / 3, 900)], 900) == [600, 300]

type Few = Int where 0 <= it <= 5
type Drawn = List<(u8, Few, Few)> where it.size <= 12

// Whether moving a unit between these strata would bring the shares closer to proportional, as
// measured by the sum of `share * share / size`.
fn move_helps(from: Limits, from_share: Int, to: Limits, to_share: Int) -> Bool {
  now = from_share.pow(2) * to.size + to_share.pow(2) * from.size
  moved = (from_share - 1).pow(2) * to.size + (to_share + 1).pow(2) * from.size
  from_share > from.least and to_share < to.most and moved < now
}

test "no other sharing within the limits is closer to proportional" (drawn: Drawn) {
  strata =
    drawn.map(((size, least, room)) => Limits { size: Int(size) + 1, least, most: least + room })
  for sample_size in strata.sum(stratum => Int(stratum.least))..=strata.sum(
    stratum => Int(stratum.most)
  ) {
    shares = allocate(strata, sample_size)
    expect shares.sum() == sample_size
    for i, from in strata {
      expect from.least <= shares[i] <= from.most
      for j, to in strata {
        expect i == j or not move_helps(from, shares[i], to, shares[j])
      }
    }
  }
}

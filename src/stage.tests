import random

// Each unit is given as its stratum and its size.
fn list_of(units: [(Str, Int)]) -> List<Unit> {
  List.filled_by(units.size, i => Unit { name: "{i}", stratum: units[i].0, size: units[i].1 })
}

fn shown(picks: [Pick]) -> Text { picks.map(pick => "{pick.position}:{pick.chance}").join(" ") }

test "strata that are mixed together are sampled apart, each from a start of its own" {
  units =
    list_of([("town", 10), ("farm", 5), ("town", 20), ("farm", 15), ("town", 30), ("town", 20)])
  var ranges = List<Int>()
  picks = pick_from_list(units, Stage(3), n => {
    ranges.push(n)
    n / 4
  })

  expect ranges == [80, 20]
  expect shown(picks) == "2:1/2 3:3/4 4:3/4"
}

test "a unit that's too large is picked from every start" {
  start = each(0..3)
  picks = pick_from_list(list_of([("", 1), ("", 90), ("", 2)]), Stage(2), _ => start)
  expect shown(picks) == if start == 0 { "0:1/3 1:1" } else { "1:1 2:2/3" }
}

test "a short list is taken whole" {
  units = list_of([("a", 1), ("b", 90), ("a", 2)])
  expect shown(pick_from_list(units, Stage(each(3, 4, Int.max_value())), _ => 0)) == "0:1 1:1 2:1"
}

test "a minimum lifts a small stratum's share" {
  units = list_of([("a", 100), ("a", 100), ("a", 100), ("b", 1), ("b", 1), ("b", 1)])
  expect shown(pick_from_list(units, Stage(4), _ => 0)) == "0:1 1:1 2:1 3:1/3"
  expect shown(pick_from_list(units, Stage(4, 2), _ => 0)) == "0:2/3 1:2/3 3:2/3 4:2/3"
}

type Region = north | south | west

test "the sample has its size, covers every stratum, and repeats no unit" (
  drawn: List<(Region, u32)>,
  extra: u8,
  seed: Int,
) {
  units = list_of(drawn.map(((region, size)) => (region.name, Int(size) + 1)))
  strata = Set.of(units.map(unit => unit.stratum))
  sample_size = strata.size + extra
  var rng = random.new(seed)
  picks = pick_from_list(units, Stage(sample_size), n => rng.below(n))
  expect picks.size == min(sample_size, units.size)
  expect Set.of(picks.map(pick => pick.position)).size == picks.size
  expect Set.of(picks.map(pick => units[pick.position].stratum)) == strata
}

// The chances have to be real even if another draw with the same seed chose the units.

import multistage { Sample, Stage, Unit, draw }
import ../helpers/samples { equal_units, lone_member }

fn pick_one(names: [Text], size: Int, seed: Int) -> Text {
  draw(names.map(name => Unit { name, size }), [Stage(1)], seed).records[0].name()
}

fn has_four_even_shares(times_picked: Map<Text, Int>) -> Bool {
  times_picked.size == 4 and times_picked.values().all(times => 2300 <= times <= 2700)
}

test "one seed can pick a school, and later one of its pupils" {
  var times_picked = Map<Text, Int>()
  for seed in 0..10_000 {
    school = pick_one(["A", "B"], 1, seed)
    times_picked.increment(pick_one(["{school}1", "{school}2"], 1, seed))
  }

  expect has_four_even_shares(times_picked)
}

test "it can even if the schools and the pupils differ only in size" {
  var times_picked = Map<Text, Int>()
  for seed in 0..10_000 {
    times_picked.increment("{pick_one(["1", "2"], 2, seed)} {pick_one(["1", "2"], 1, seed)}")
  }

  expect has_four_even_shares(times_picked)
}

test "one seed can pick ten units, and later one of those ten" {
  units = equal_units(100)
  var times_picked = Map<Text, Int>()
  for seed in 0..10_000 {
    ten = draw(units, [Stage(10)], seed).records.map(record => copy record.name())
    times_picked.increment(pick_one(ten, 1, seed))
  }

  expect times_picked.size == 100 and times_picked.values().all(times => 50 <= times <= 160)
}

data Design { units: List<Unit>, stages: List<Stage> }

// "main" is always picked, and the probes show the start that their stratum got. Just "main" and
// the last probe have another such list below them.
fn probed_list(levels: Int) -> List<Unit> {
  if levels == 0 { return [] }
  short = lone_member(levels - 1)
  long = probed_list(levels - 1)
  [
    Unit { name: "x", stratum: "other", size: 10, parts: short },
    Unit { name: "y", stratum: "other", size: 10, parts: short },
    Unit { name: "main", stratum: "main", parts: long },
    Unit { name: "first probe", stratum: "probes", parts: short },
    Unit { name: "second probe", stratum: "probes", parts: short },
    Unit { name: "third probe", stratum: "probes", parts: short },
    Unit { name: "last probe", stratum: "probes", parts: long },
  ]
}

fn probed_design() -> Design {
  Design { units: probed_list(3), stages: List.filled(3, Stage(5)) }
}

// The positions that lead to a list of each stage, which a draw always or only sometimes reaches.
const routes: List<List<Int>> = [[], [2], [6], [2, 2], [6, 6]]

fn change_list(edit units: List<Unit>, route: [Int], change: fn(edit List<Unit>)) {
  next = route.first() else return change(edit units)
  change_list(edit units[next].parts, route[1..], change)
}

type Difference =
  | name
  | stratum
  | size
  | order
  | fewer_units
  | name_into_stratum
  | stratum_into_size
  | sample_size
  | minimum
  | fewer_stages

// Makes two designs differ in just this way, in the list at the end of the route or in its stage.
fn designs_with(difference: Difference, route: [Int]) -> (Design, Design) {
  var one = probed_design(), other = probed_design()
  change_list(edit one.units, route, units => match difference {
    :name_into_stratum => units[0].name = "xo"
    :stratum_into_size => units[0].stratum = "other1"
    else => {}
  })

  change_list(edit other.units, route, units => match difference {
    :name => units[1].name = "z"
    :stratum => units[2].stratum = "chief"
    :size => units[1].size += 1 << 40
    :order => units.swap(0, 1)
    :fewer_units => units.remove_range(1, 2)
    :name_into_stratum => units[0].stratum = "oother"
    :stratum_into_size => units[0].size = 110
    :sample_size => other.stages[route.size].sample_size = 4
    :minimum => other.stages[route.size].minimum_per_stratum = 2
    :fewer_stages => other.stages.truncate(2)
  })

  (one, other)
}

fn has_record_below(sample: Sample, path: [Text]) -> Bool {
  sample.records.any(record => record.path()[..path.size] == path)
}

// Whether two things happened together about as often as luck would have it, which is to within
// five standard deviations.
fn are_independent(pairs: [(Bool, Bool)]) -> Bool {
  count = F64(pairs.size)
  p = F64(pairs.count(pair => pair.0)) / count
  q = F64(pairs.count(pair => pair.1)) / count
  both = F64(pairs.count(pair => pair.0 and pair.1)) / count
  (both - p * q).abs() < 5.0 * (p * (1.0 - p) * q * (1.0 - q) / count).sqrt()
}

test "draws with one seed are independent if they differ in any way, in any list or stage" {
  difference = each(Difference.all)
  route = each(routes)
  (one, other) = designs_with(difference, route)
  samples = List.filled_by(200, seed => {
    (draw(one.units, one.stages, seed), draw(other.units, other.stages, seed))
  })

  probes: List<List<Text>> = [["first probe"], ["main", "first probe"]]
  for path in probes {
    expect are_independent(
      samples.map(((a, b)) => (has_record_below(a, path), has_record_below(b, path)))
    )
  }
}

test "a mark or a list below the last stage is no difference, wherever it is" (seed: Int) {
  design = probed_design()
  var marked = probed_list(3)
  change_list(edit marked, each(routes), units => units[2].always_taken = true)
  for units in [marked, probed_list(4)] {
    expect draw(units, design.stages, seed) == draw(design.units, design.stages, seed)
  }
}

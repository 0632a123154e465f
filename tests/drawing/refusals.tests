// A design with a fault has to be refused, wherever the fault is.

import multistage { DesignError, Stage, Unit, draw, draw_with }
import ../helpers/samples { from_first_starts, group }

const stages: List<Stage> = [Stage(2), Stage(3), Stage(4, 2), Stage(2)]

// Every list has the units a, b and c, and b is by far the least likely.
fn hierarchy(levels: Int) -> List<Unit> {
  if levels == 0 { return [] }
  parts = hierarchy(levels - 1)
  [("a", 1000), ("b", 1), ("c", 1000)].map(((name, size)) => Unit { name, size, parts })
}

// Puts these units in place of the list that the path leads to.
fn with_list(units: [Unit], path: [Text], list: [Unit]) -> List<Unit> {
  name = path.first() else return list
  units.map(unit => if unit.name == name {
    Unit { ..unit, parts: with_list(unit.parts, path[1..], list) }
  } else {
    unit
  })
}

// Returns the paths of all the lists, down to this many levels.
fn list_paths(levels: Int) -> List<List<Text>> {
  if levels == 0 { return [] }
  below = list_paths(levels - 1)
  var paths: List<List<Text>> = [[]]
  for name in ["a", "b", "c"] { paths.append(below.map(path => ["{name}"] + path)) }
  paths
}

// Returns why a draw was refused. It has to refuse before it asks for any start.
fn refusal(units: [Unit]) -> DesignError? {
  var starts = 0
  _ = draw_with(units, stages, _ => {
    starts += 1
    0
  }) catch e {
    if starts > 0 { panic("a refusal came after a start") }
    return e
  }

  none
}

test "every kind of fault is refused in every list of four stages, and its place is named" {
  units = hierarchy(4)
  paths = list_paths(4)
  expect paths.size == 40 and refusal(units) is none
  for path in paths {
    parts = hierarchy(3 - path.size)
    x = Unit { name: "x", parts }
    y = Unit { name: "y", parts }
    expect refusal(with_list(units, path, [x, y])) is none
    expect refusal(with_list(units, path, [])) == DesignError.empty_list(path)
    expect refusal(with_list(units, path, [x, y, x])) == DesignError.repeated_name(path + ["x"])
    expect refusal(with_list(units, path, [x, Unit { ..y, size: 0 }]))
      == DesignError.size_below_one(path + ["y"])
    expect refusal(with_list(units, path, [x, Unit { ..y, size: Int.max_value() }]))
      == DesignError.sizes_too_large(path)

    // Five strata have two units each, so what they need shows whose minimum was applied.
    strata = List.filled_by(10, i => Unit { name: "{i}", stratum: "{i % 5}", parts })
    expect refusal(with_list(units, path, strata))
      == DesignError.sample_too_small(path, if path.size == 2 { 10 } else { 5 })
  }
}

test "a sample size or a minimum below 1 is refused at every stage" {
  at = each(0..4)
  var faulty = stages
  faulty[at] = each(Stage(0), Stage(-1), Stage(2, 0), Stage(2, Int.min_value()))
  expect draw(hierarchy(4), faulty, 0) fails :stage_below_one(number) and number == at + 1
}

test "a hierarchy that has fewer levels than there are stages is refused" {
  expect draw(hierarchy(3), stages, 0) fails :empty_list(["a", "a", "a"])
}

test "a fault is refused whatever the seed, even in a group that's unlikely to be picked" (
  seed: Int,
) {
  schools = [group("Ash", 1_000_000, 5), group("Elm", 1, 0)]
  expect draw(schools, [Stage(1), Stage(1)], seed) fails :empty_list(["Elm"])
}

test "of several faults, a stage's is named first, then a list's in order, then those below it" {
  var units: List<Unit> = [Unit { name: "A" }, Unit { name: "B", size: 0 }, Unit { name: "A" }]
  expect from_first_starts(units, [Stage(1), Stage(0)]) fails :stage_below_one(2)
  expect from_first_starts(units, [Stage(1), Stage(1)]) fails :size_below_one(["B"])
  units[1].size = 1
  expect from_first_starts(units, [Stage(1), Stage(1)]) fails :repeated_name(["A"])
  units[2].name = "C"
  expect from_first_starts(units, [Stage(1), Stage(1)]) fails :empty_list(["A"])
}

// Units that are marked as always taken. Every draw is from starts of 0, unless a test has a seed.

import json
import multistage { Sample, Stage, Unit, draw }
import ../helpers/estimates { estimate_of, has_variance, is_close }
import ../helpers/responses { adjusted, estimated }
import ../helpers/samples { from_first_starts, lettered, numbered, picks }

const firm_sizes = [10, 20, 5, 30, 40]

fn marked_firms() -> Sample { from_first_starts(lettered(firm_sizes, "C"), [Stage(3)]) }

test "a marked unit is certain however small it is, and its step has its real size" {
  expect picks(lettered(firm_sizes, "C"), [Stage(3)]) == "A 1/5, C 1, D 3/5"
  expect marked_firms().records[1].steps[0].size == 5
  expect picks(lettered(firm_sizes), [Stage(3)]) == "A 4/13, C 2/13, E 1"
}

test "a mark can be read from JSON" {
  text = `[{"name":"A","size":10},{"name":"B","size":20,"always_taken":false},`
    + `{"name":"C","size":5,"always_taken":true},{"name":"D","size":30},{"name":"E","size":40}]`
  units = each(json.decode<List<Unit>>(text), json.decode_strict<List<Unit>>(text))
  expect from_first_starts(units, [Stage(3)]) == marked_firms()
  expect json.decode_strict<List<Unit>>(json.encode_deep(units)) == lettered(firm_sizes, "C")
}

test "saving, estimating and adjusting treat a marked unit like any other certain one" {
  saved = json.encode(marked_firms())
  expect saved.contains(`{"steps":[{"name":"C","stratum":"","size":5,"chance":"1"}]}`)
  sample = json.decode<Sample>(saved)
  expect sample == marked_firms()

  estimate = estimate_of(sample, [4.0, 500.0, 18.0])
  expect is_close(estimate.total, 550.0) and estimate.borrowed.is_empty()
  expect has_variance(estimate, 60.0)

  expect "{adjusted(sample, "4 missing 18", basis: :by_size).classes[0].factor}" == "21/20"
  expect is_close(estimated(sample, "4 missing 18", basis: :by_size).total, 52.5)
}

test "marking a unit that's too large anyway changes nothing" (seed: Int) {
  sizes = [45, 10, 15, 20, 10]
  expect picks(lettered(sizes, each("", "A")), [Stage(3)]) == "A 1, B 4/11, D 8/11"
  expect draw(lettered(sizes, "A"), [Stage(3)], seed) == draw(lettered(sizes), [Stage(3)], seed)
}

test "the places that are left may make another unit certain" {
  expect picks(lettered([1, 60, 10, 10, 20], "A"), [Stage(3)]) == "A 1, B 1, C 1/4"
}

test "a marked unit takes one of its stratum's places" {
  north = numbered("N", 1, 1, always_taken: true) + numbered("N", 5, 25)[1..]
  expect picks(north + numbered("S", 4, 25), [Stage(6)])
    == "N1 1, N2 1/2, N4 1/2, S1 3/4, S2 3/4, S3 3/4"
}

test "a marked unit's size counts toward its stratum's share" {
  north = numbered("N", 1, 100, always_taken: true) + numbered("N", 5, 25)[1..]
  expect picks(north + numbered("S", 4, 25), [Stage(6)])
    == "N1 1, N2 3/4, N3 3/4, N4 3/4, S1 1/2, S3 1/2"
}

test "a marked unit counts toward the minimum" {
  islands = numbered("I", 1, 1, always_taken: true) + numbered("I", 5, 1)[1..]
  expect picks(numbered("T", 6, 100) + islands, [Stage(6, 3)])
    == "T1 1/2, T3 1/2, T5 1/2, I1 1, I2 1/2, I4 1/2"
}

test "the places that marked units need come from the other strata, if there are enough" {
  town = numbered("T", 6, 100)
  islands = numbered("I", 2, 5, always_taken: true)
  expect picks(town + islands, [Stage(5)]) == "T1 1/2, T3 1/2, T5 1/2, I1 1, I2 1"
  expect picks(town + numbered("I", 2, 5), [Stage(5)]) == "T1 2/3, T2 2/3, T4 2/3, T5 2/3, I1 1/2"
  expect picks(town + islands, [Stage(3)]) == "T1 1/6, I1 1, I2 1"
  expect picks(town + islands, [Stage(2)]) fails :sample_too_small([], 3)
}

test "a stratum keeps a place for its unmarked units, so that each has a chance" {
  units = numbered("T", 6, 100) + numbered("I", 2, 5, always_taken: true) + numbered("I", 4, 5)[2..]
  expect picks(units, [Stage(5)]) == "T1 1/3, T4 1/3, I1 1, I2 1, I3 1/2"
  expect picks(units, [Stage(3)]) fails :sample_too_small([], 4)
  expect picks(lettered([1, 1], "A"), [Stage(1)]) fails :sample_too_small([], 2)
}

test "a list that's all marked is taken whole" {
  expect picks(lettered([1, 9, 2], "ABC"), [Stage(each(3, 4))]) == "A 1, B 1, C 1"
}

test "a marked unit's size is checked like any other" {
  expect picks(lettered([0, 1], "A"), [Stage(2)]) fails :size_below_one(["A"])
  expect picks(lettered([Int.max_value(), 1], "A"), [Stage(2)]) fails :sizes_too_large([])
}

// School E is marked, and so is pupil p5 in A and in B.
fn schools() -> List<Unit> {
  var units = lettered([10, 10, 10, 10, 2], "E")
  for edit school in units { school.parts = numbered("p", 5, 1) }
  for i in 0..2 { units[i].parts[4].always_taken = true }
  units
}

test "a mark makes neither a unit's group nor its parts certain" {
  expect picks(schools(), [Stage(3), Stage(2)])
    == "A p1 1/8, A p5 1/2, C p1 1/5, C p3 1/5, E p1 2/5, E p3 2/5"
}

test "a list with too many marks is refused whatever the starts, if a stage picks from it" (
  seed: Int,
) {
  var units = schools()
  units[1].parts = numbered("p", 3, 1, always_taken: true)
  expect picks(units, [Stage(3), Stage(2)]) fails :sample_too_small(["B"], 3)
  expect draw(units, [Stage(3), Stage(2)], seed) fails :sample_too_small(["B"], 3)
  expect picks(units, [Stage(3)]) == "A 1/2, C 1/2, E 1"
}

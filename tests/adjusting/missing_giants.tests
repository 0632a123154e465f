// By size, a missing record is listed as borrowed unless two who answered are comparable with it.

import multistage { Sample, Stage, Unit }
import ../helpers/estimates { summary }
import ../helpers/responses { adjusted, estimated, factors }
import ../helpers/samples { from_first_starts, lettered, picks }

test "a missing giant with only one like it is listed by size, and not by count" {
  small = List.filled_by(60, i => Unit { name: "{i}", size: 10 })
  giants = ["G1", "G2"].map(name => Unit { name, size: 5000 })
  sample = from_first_starts(small + giants, [Stage(22)])
  results = "{"20 ".repeat(20)} 10000 missing"
  expect summary(estimated(sample, results, basis: :by_size)) == "21200.00 ± 0.00 [G2]"
  expect summary(estimated(sample, results)) == "11383.61 ± 1309.19 []"
}

// Takes all of A, B, C and so on.
fn census(sizes: [Int]) -> Sample { from_first_starts(lettered(sizes), [Stage(sizes.size)]) }

test "it takes two answers, and exactly half is enough" {
  (sizes, expected) = each(
    ([20, 10, 10, 9], "101.38 ± 16.80 []"),
    ([21, 10, 10, 9], "103.45 ± 17.39 [A]"),
    ([20, 10, 9, 9], "102.86 ± 19.31 [A]"),
  )

  expect summary(estimated(census(sizes), "missing 20 30 10", basis: :by_size)) == expected
}

type Half = Int where 1 << 55 <= it <= 1 << 60
type Gap = Int where -1 <= it <= 1

// Each weight is 5/3, and a float can't tell the answers' sizes from half of the giant's.
test "weight times size is compared exactly, with the weights that were drawn" (
  half: Half,
  first: Gap,
  second: Gap,
) {
  sizes = [2 * half, half + first, half + second]
  members = List.filled_by(3, i => Unit { name: "{i}", size: sizes[i] })
  groups = List.filled_by(3, i => Unit { name: "{i}", size: 3, parts: members })
  sample =
    from_first_starts(groups + [Unit { name: "other", parts: members }], [Stage(2), Stage(3)])
  borrowed = estimated(sample, "missing 1 2 out out out", basis: :by_size).borrowed
  expect borrowed.has(["0", "0"]) == (first < 0 or second < 0) and borrowed.size <= 1
}

fn region(name: Str, sizes: [Int]) -> Unit {
  Unit { name, parts: List.filled_by(sizes.size, i => Unit { name: "{i + 1}", size: sizes[i] }) }
}

test "a missing giant is listed in its place among the other borrowers" {
  regions = [region("North", [10, 10, 10]), region("South", [1, 1, 1]), region("West", [1, 1, 1])]
  sample = from_first_starts(regions, [Stage(3), Stage(1)])
  expect summary(estimated(sample, "missing 10 20", basis: :by_size))
    == "540.00 ± 444.21 [North, North/1, South, West]"
}

test "a missing giant isn't listed if there's no error" {
  regions = ["North", "South"].map(name => region(name, [10, 1, 1]))
  sample = from_first_starts(regions, [Stage(1), Stage(3)])
  expect summary(estimated(sample, "missing 10 20", basis: :by_size)) == "360.00 ± none []"
}

test "a missing giant that's also a lone pick is listed once" {
  units = lettered([50, 50, 40, 40, 40, 40], "AB")
  expect picks(units, [Stage(3)]) == "A 1, B 1, C 1/4"
  sample = from_first_starts(units, [Stage(3)])
  expect factors(adjusted(sample, "90 110 missing", basis: :by_size)) == ["all 13/5"]
  expect summary(estimated(sample, "90 110 missing", basis: :by_size)) == "520.00 ± 82.80 [C]"
}

test "only the answers in its own class count" {
  (classes, expected_factors, expected) = each(
    ("x x x x y y y", "x 3, y 3/2", "330.00 ± 30.00 [A]"),
    ("all", "all 15/8", "318.75 ± 25.88 []"),
  )

  sample = census([40, 10, 10, 30, 30, 30, 30])
  results = "missing 20 30 out missing 50 70"
  expect factors(adjusted(sample, results, classes, :by_size)).join(", ") == expected_factors
  expect summary(estimated(sample, results, classes, :by_size)) == expected
}

test "the size that counts is the one at the last stage, and not that of any parts below it" {
  pupils = [Unit { name: "1", size: 7 }, Unit { name: "2", size: 1 }]
  schools = lettered([30, 20, 10, 40]).map(school => Unit { ..school, parts: pupils })
  expect picks(schools, [Stage(3)]) == "A 1, B 2/3, D 1"
  sample = from_first_starts(schools, [Stage(3)])
  expect factors(adjusted(sample, "missing 30 100", basis: :by_size)) == ["all 10/7"]
  expect summary(estimated(sample, "missing 30 100", basis: :by_size)) == "207.14 ± 27.46 [B]"
}

// A seed has to keep giving its sample, and an earlier version's draw has to be repeatable.

import json
import multistage { DesignError, Sample, Stage, Unit, draw, draw_with }
import random
import xxh
import ../helpers/samples { group, lone_member, six_schools }

test "a seed repeats its sample, and other seeds give others" {
  schools = [group("Ash", 1, 100), group("Elm", 1, 100)]
  stages = [Stage(1), Stage(1)]
  expect draw(schools, stages, 7) == draw(schools, stages, 7)
  expect Set.of(List.filled_by(4000, seed => draw(schools, stages, seed).records[0].path())).size
    == 200
}

test "README.md's draw repeats, even if a certain school is marked or a pupil is given parts" {
  stages = [Stage(4), Stage(2)]
  sample = draw(six_schools(), stages, 42)
  expect sample.records.map(record => record.path().join(" ")) == [
    "Ash pupil 260", "Ash pupil 560", "Elm pupil 45", "Elm pupil 95",
    "Fir pupil 11", "Fir pupil 86", "Bay pupil 14", "Bay pupil 104",
  ]

  var schools = six_schools()
  expect draw(schools, stages, 42) == sample
  schools[0].always_taken = true
  expect draw(schools, stages, 42) == sample
  schools[0].parts[0].parts = lone_member(2)
  expect draw(schools, stages, 42) == sample
}

test "a negative seed keeps its sample of accented names" {
  units = List.filled_by(100, i => Unit { name: "Zoë {i + 1}", size: i + 1, stratum: "Île" })
  expect draw(units, [Stage(3)], -7).records.map(record => "{record.name()} {record.chance}")
    == ["Zoë 44 66/2525", "Zoë 73 219/5050", "Zoë 93 279/5050"]
}

// README.md's way to repeat a draw from a version whose starts came from the seed alone.
fn draw_as_before(units: [Unit], stages: [Stage], seed: Int) -> Sample {
  var rng = random.new(xxh.xxh64("multistage draw {seed}"))
  draw_with(units, stages, n => rng.below(n))
}

test "an earlier draw of the six schools can be repeated from its seed" {
  records = draw_as_before(six_schools(), [Stage(4), Stage(2)], 42).records
  expect records.map(record => record.path().join(" ")) == [
    "Ash pupil 57", "Ash pupil 357", "Elm pupil 20", "Elm pupil 70",
    "Fir pupil 51", "Fir pupil 126", "Bay pupil 36", "Bay pupil 126",
  ]
}

// Uneven sizes and mixed strata make some units certain, some strata full and some designs fail.
// The hashes below depend on these very lists, so this must keep giving them. That's why it doesn't
// use the helpers' `random_units`, which is free to change.
fn pinned_units(levels: Int, edit rng: random.Rng) -> List<Unit> {
  if levels == 0 { return [] }
  strata = rng.between(1, 3)
  List.filled_by(rng.between(1, 10), i => Unit {
    name: "{i}",
    size: rng.between(1, 5).pow(3),
    stratum: "{rng.below(strata)}",
    parts: pinned_units(levels - 1, edit rng),
  })
}

// Returns how many of 500 random designs were refused, and a hash of all the samples and refusals.
fn results_of(draw_one: fn([Unit], [Stage], Int) -> Sample fails DesignError) -> (Int, Text) {
  var hash = xxh.Xxh64.new(), refused = 0
  for seed in 0..500 {
    var rng = random.new(seed)
    stages = List.filled_by(rng.between(1, 3), _ => Stage(rng.between(3, 7), rng.between(1, 2)))
    hash.add(json.encode(draw_one(pinned_units(stages.size, edit rng), stages, seed)) catch e {
      refused += 1
      "{e}"
    })
  }

  (refused, hash.digest().hex(16))
}

test "the earlier samples and refusals of 500 seeds can be repeated" {
  expect results_of(draw_as_before) == (128, "ceee6664cfdace3a")
}

test "500 seeds keep their samples and refusals from one version to the next" {
  expect results_of(draw) == (128, "75f099b683f76985")
}

// What earlier versions of the package drew and saved.

import bytes { Bytes }
import codec
import json
import multistage { DesignError, Sample, Stage, Unit, draw, draw_with }
import random
import xxh
import ../helpers/samples { group, six_schools }

// README.md's way to repeat a draw from a version whose starts came from the seed alone.
fn draw_as_before(units: [Unit], stages: [Stage], seed: Int) -> Sample {
  var rng = random.new(xxh.xxh64("multistage draw {seed}"))
  draw_with(units, stages, n => rng.below(n))
}

test "an earlier draw of the six schools can be repeated from its seed" {
  records = draw_as_before(six_schools(), [Stage(4), Stage(2)], 42).records
  expect records.map(record => record.path().join(" ")) == [
    "Ash pupil 57", "Ash pupil 357", "Elm pupil 20", "Elm pupil 70",
    "Fir pupil 51", "Fir pupil 126", "Bay pupil 36", "Bay pupil 126",
  ]
}

// Uneven sizes and mixed strata make some units certain, some strata full and some designs fail.
// The hashes below depend on these very lists, so this must keep giving them. That's why it doesn't
// use the helpers' `random_units`, which is free to change.
fn pinned_units(levels: Int, edit rng: random.Rng) -> List<Unit> {
  if levels == 0 { return [] }
  strata = rng.between(1, 3)
  List.filled_by(rng.between(1, 10), i => Unit {
    name: "{i}",
    size: rng.between(1, 5).pow(3),
    stratum: "{rng.below(strata)}",
    parts: pinned_units(levels - 1, edit rng),
  })
}

// Returns how many of 500 random designs were refused, and a hash of all the samples and refusals.
fn results_of(draw_one: fn([Unit], [Stage], Int) -> Sample fails DesignError) -> (Int, Text) {
  var hash = xxh.Xxh64.new(), refused = 0
  for seed in 0..500 {
    var rng = random.new(seed)
    stages = List.filled_by(rng.between(1, 3), _ => Stage(rng.between(3, 7), rng.between(1, 2)))
    hash.add(json.encode(draw_one(pinned_units(stages.size, edit rng), stages, seed)) catch e {
      refused += 1
      "{e}"
    })
  }

  (refused, hash.digest().hex(16))
}

test "the earlier samples and refusals of 500 seeds can be repeated" {
  expect results_of(draw_as_before) == (128, "ceee6664cfdace3a")
}

test "500 seeds keep their samples and refusals from one version to the next" {
  expect results_of(draw) == (128, "75f099b683f76985")
}

data Frame is Bytes { units: List<Unit> }

test "a hierarchy that was saved as JSON or inside a caller's bytes still opens" {
  units = [group("Ash", 9, 1, "town")]
  text = `[{"name":"Ash","size":9,"stratum":"town","parts":[`
    + `{"name":"0","size":1,"stratum":"","parts":[]}]}]`
  expect json.decode_strict<List<Unit>>(text) == units

  hex = "81846da104df30fcfa18fceafd4341736809a104df30fcfa18fceafd413001604044746f776e"
  saved = codec.from_hex(hex) else panic("that's hex")
  expect bytes.try_decode<Frame>(saved) == Frame { units }
}

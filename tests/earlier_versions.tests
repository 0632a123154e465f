// What the package gave before a unit could be marked as always taken.

import bytes { Bytes }
import codec
import json
import multistage { Stage, Unit, draw }
import random
import xxh
import ./helpers { group }

// Uneven sizes and mixed strata make some units certain, some strata full and some designs fail.
fn random_units(levels: Int, edit rng: random.Rng) -> List<Unit> {
  if levels == 0 { return [] }
  strata = rng.between(1, 3)
  List.filled_by(rng.between(1, 10), i => Unit {
    name: "{i}",
    size: rng.between(1, 5).pow(3),
    stratum: "{rng.below(strata)}",
    parts: random_units(levels - 1, edit rng),
  })
}

test "without marks, 500 seeds give the samples and refusals that they always have" {
  var hash = xxh.Xxh64.new(), refused = 0
  for seed in 0..500 {
    var rng = random.new(seed)
    stages = List.filled_by(rng.between(1, 3), _ => Stage(rng.between(3, 7), rng.between(1, 2)))
    hash.add(json.encode(draw(random_units(stages.size, edit rng), stages, seed)) catch e {
      refused += 1
      "{e}"
    })
  }

  expect refused == 128 and hash.digest().hex(16) == "ceee6664cfdace3a"
}

data Frame is Bytes { units: List<Unit> }

test "a hierarchy that was saved as JSON or inside a caller's bytes still opens" {
  units = [group("Ash", 9, 1, "town")]
  text = `[{"name":"Ash","size":9,"stratum":"town","parts":[`
    + `{"name":"0","size":1,"stratum":"","parts":[]}]}]`
  expect json.decode_strict<List<Unit>>(text) == units

  hex = "81846da104df30fcfa18fceafd4341736809a104df30fcfa18fceafd413001604044746f776e"
  saved = codec.from_hex(hex) else panic("that's hex")
  expect bytes.try_decode<Frame>(saved) == Frame { units }
}

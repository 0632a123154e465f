// Reading a hierarchy from JSON.

import json
import multistage { Unit }
import ../helpers/samples { group }

test "a hierarchy can be read from JSON" {
  units =
    json.decode<List<Unit>>(`[{"name":"Ash","size":9,"stratum":"town","parts":[{"name":"0"}]}]`)
  expect units == [group("Ash", 9, 1, "town")]
}

test "only a strict read of a hierarchy notices a misspelled field" {
  expect json.decode_strict<List<Unit>>(`[{"name":"Ash","size":9}]`) == [group("Ash", 9, 0)]

  misspelled = each(`[{"name":"Ash","Size":9}]`, `[{"name":"Ash","strata":"town"}]`)
  expect json.decode<List<Unit>>(misspelled) == [Unit { name: "Ash" }]
  expect json.decode_strict<List<Unit>>(misspelled) fails json.Error { .. }
}

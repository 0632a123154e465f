import bytes { Bytes }
import codec
import json { Json }
import multistage { Sample, Stage, Unit, draw }
import ../helpers/generated { TinySurvey }
import ../helpers/samples { equal_sample, from_first_starts, group }

test "a sample is saved as each record's steps, with a checksum" {
  sample = from_first_starts(
    [group("Ash", 1, 3, "town"), group("Elm", 3, 1, "town")],
    [Stage(1), Stage(1)],
  )
  ash = `{"name":"Ash","stratum":"town","size":1,"chance":"1/4"}`
  pupil = `{"name":"0","stratum":"","size":1,"chance":"1/3"}`
  saved = `{"records":[{"steps":[` + "{ash},{pupil}" + `]}],"checksum":"54b14557fababef4"}`
  expect json.encode(sample) == saved and json.decode<Sample>(saved) == sample
}

test "a sample that an earlier version saved still opens" {
  saved = `[[{"name":"0","stratum":"","size":1,"chance":"1/2"}],`
    + `[{"name":"2","stratum":"","size":1,"chance":"1/2"}]]`
  expect json.decode<Sample>(saved) == equal_sample(2, 4)
}

test "any sample opens from the earlier form" (survey: TinySurvey, seed: Int) {
  sample = draw(survey.units(), survey.stages(), seed)
  trails = sample.records.map(record => {
    "[{record.steps.map(own => step(own.name, own.size, "{own.chance}", own.stratum)).join(",")}]"
  })

  expect json.decode<Sample>("[{trails.join(",")}]") == sample
}

data Study is Json, Bytes { sample: Sample }

fn refusal_of(study: Str) -> Text? {
  _ = json.decode<Study>(study) catch e { return "{e}" }
  none
}

test "a sample inside a caller's own JSON is checked too, and the refusal says why" {
  study = Study { sample: equal_sample(2, 4) }
  expect json.decode<Study>(json.encode(study)) == study
  edited = json.encode(study).replace("1/2", "1/20")
  expect refusal_of(edited) == `"sample": was changed after it was saved`
}

test "a sample that an earlier version saved inside a caller's bytes still opens" {
  hex = "81441462a104df305334fcfaeafd413043312f320140a104df305334fcfaeafd413243312f320140"
  saved = codec.from_hex(hex) else panic("that's hex")
  expect bytes.try_decode<Study>(saved) == Study { sample: equal_sample(2, 4) }
}

test "a sample reads back as it was" (survey: TinySurvey, seed: Int) {
  sample = draw(survey.units(), survey.stages(), seed)
  expect json.decode<Sample>(json.encode(sample)) == sample
}

// Reads records that are written as in "a1 a2 b1", where each letter or digit names a unit.
fn is_readable(records: Str) -> Bool {
  trails = records.words().map(word => word.char_list().map(name => step("{name}")).join(","))
  json.try_decode<Sample>("[{trails.map(steps => "[{steps}]").join(",")}]") is not none
}

fn step(name: Str, size: Int = 1, chance: Str = "1/2", stratum: Str = "") -> Text {
  "\{\"name\":\"{name}\",\"stratum\":\"{stratum}\",\"size\":{size},\"chance\":\"{chance}\"}"
}

test is_readable {
  "a1 a2 b1 b2" => true
  "ax1 ay1 bx1" => true
  ""            => false
  "a1 a1"       => false
  "a1 a2 a1"    => false
  "a1 b1 a2"    => false
  "ax1 ay1 ax2" => false
  "a1 b"        => false
  "a b1"        => false
  "ax1 bx2 bx1" => true
}

// Whether no record comes twice, and the records that share any start of a path are together.
fn is_in_groups(records: [Str]) -> Bool {
  Set.of(records).size == records.size and [1, 2].all(depth => {
    runs = records.chunks_by(record => record[..depth])
    Set.of(runs.map(run => run[0][..depth])).size == runs.size
  })
}

test "four records of three stages are read just when none repeats and no group is split" {
  paths = ["ax1", "ax2", "ay1", "ay2", "bx1", "bx2", "by1", "by2"]
  for number in 0..512 {
    records = ["ax1", paths[number % 8], paths[number / 8 % 8], paths[number / 64]]
    expect is_readable(records.join(" ")) == is_in_groups(records)
  }
}

test "a step that no draw could make is refused" {
  expect json.try_decode<Sample>("[[{step("a", 1, "1")}]]") is not none
  bad = each("", step("a", 0), step("a", 1, "0"), step("a", 1, "3/2"))
  expect json.try_decode<Sample>("[[{bad}]]") is none
}

test "records that disagree about their group are refused" {
  other = each(step("a", 2), step("a", 1, "1/3"), step("a", stratum: "town"))
  expect json.try_decode<Sample>("[[{step("a")},{step("1")}],[{other},{step("2")}]]") is none
}

test "a hierarchy can be read from JSON" {
  units =
    json.decode<List<Unit>>(`[{"name":"Ash","size":9,"stratum":"town","parts":[{"name":"0"}]}]`)
  expect units == [group("Ash", 9, 1, "town")]
}

test "only a strict read of a hierarchy notices a misspelled field" {
  expect json.decode_strict<List<Unit>>(`[{"name":"Ash","size":9}]`) == [group("Ash", 9, 0)]

  misspelled = each(`[{"name":"Ash","Size":9}]`, `[{"name":"Ash","strata":"town"}]`)
  expect json.decode<List<Unit>>(misspelled) == [Unit { name: "Ash" }]
  expect json.decode_strict<List<Unit>>(misspelled) fails json.Error { .. }
}

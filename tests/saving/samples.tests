// How a sample is saved, and which records can be read as one.

import json { Json }
import multistage { Sample, Stage, draw }
import ../helpers/generated { TinySurvey }
import ../helpers/samples { equal_sample, from_first_starts, group }
import ../helpers/saved_text { saved_step }

test "a sample is saved as each record's steps, with a checksum" {
  sample = from_first_starts(
    [group("Ash", 1, 3, "town"), group("Elm", 3, 1, "town")],
    [Stage(1), Stage(1)],
  )
  ash = `{"name":"Ash","stratum":"town","size":1,"chance":"1/4"}`
  pupil = `{"name":"0","stratum":"","size":1,"chance":"1/3"}`
  saved = `{"records":[{"steps":[` + "{ash},{pupil}" + `]}],"checksum":"54b14557fababef4"}`
  expect json.encode(sample) == saved and json.decode<Sample>(saved) == sample
}

data Study is Json { sample: Sample }

fn refusal_of(study: Str) -> Text? {
  _ = json.decode<Study>(study) catch e { return "{e}" }
  none
}

test "a sample inside a caller's own JSON is checked too, and the refusal says why" {
  study = Study { sample: equal_sample(2, 4) }
  expect json.decode<Study>(json.encode(study)) == study
  edited = json.encode(study).replace("1/2", "1/20")
  expect refusal_of(edited) == `"sample": was changed after it was saved`
}

test "a sample reads back as it was" (survey: TinySurvey, seed: Int) {
  sample = draw(survey.units(), survey.stages(), seed)
  expect json.decode<Sample>(json.encode(sample)) == sample
}

// Reads records that are written as in "a1 a2 b1", where each letter or digit names a unit.
fn is_readable(records: Str) -> Bool {
  lists = records.words().map(word => word.char_list().map(name => saved_step("{name}")).join(","))
  json.try_decode<Sample>("[{lists.map(steps => "[{steps}]").join(",")}]") is not none
}

test is_readable {
  "a1 a2 b1 b2" => true
  "ax1 ay1 bx1" => true
  ""            => false
  "a1 a1"       => false
  "a1 a2 a1"    => false
  "a1 b1 a2"    => false
  "ax1 ay1 ax2" => false
  "a1 b"        => false
  "a b1"        => false
  "ax1 bx2 bx1" => true
}

// Whether no record comes twice, and the records that share any start of a path are together.
fn is_in_groups(records: [Str]) -> Bool {
  Set.of(records).size == records.size and [1, 2].all(depth => {
    runs = records.chunks_by(record => record[..depth])
    Set.of(runs.map(run => run[0][..depth])).size == runs.size
  })
}

test "four records of three stages are read just when none repeats and no group is split" {
  paths = ["ax1", "ax2", "ay1", "ay2", "bx1", "bx2", "by1", "by2"]
  for number in 0..512 {
    records = ["ax1", paths[number % 8], paths[number / 8 % 8], paths[number / 64]]
    expect is_readable(records.join(" ")) == is_in_groups(records)
  }
}

test "a step that no draw could make is refused" {
  expect json.try_decode<Sample>("[[{saved_step("a", 1, "1")}]]") is not none
  bad = each("", saved_step("a", 0), saved_step("a", 1, "0"), saved_step("a", 1, "3/2"))
  expect json.try_decode<Sample>("[[{bad}]]") is none
}

test "records that disagree about their group are refused" {
  other = each(saved_step("a", 2), saved_step("a", 1, "1/3"), saved_step("a", stratum: "town"))
  expect json.try_decode<Sample>(
    "[[{saved_step("a")},{saved_step("1")}],[{other},{saved_step("2")}]]"
  ) is none
}

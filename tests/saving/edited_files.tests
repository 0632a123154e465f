// A saved sample has to read back exactly as it was drawn, or be refused.

import json
import multistage { Sample, Stage, Unit, draw }
import ../helpers/generated { TinySurvey }
import ../helpers/samples { equal_sample, from_first_starts, group }

test "a sample reads back as it is, or indented afresh" {
  saved = json.encode(equal_sample(2, 4))
  sample = json.decode<Sample>(each(saved, json.pretty(saved)))
  expect sample == equal_sample(2, 4) and sample.estimate_total(_ => 10.0).total == 40.0
}

// The records are the outermost list, whatever else is saved around them.
fn list_in(saved: Str) -> Str {
  first = saved.find('[') else panic("there's a list")
  last = saved.find_last(']') else panic("there's a list")
  saved[first..=last]
}

fn records_in(saved: Str) -> List<Text> {
  json.decode<List<json.RawJson>>(list_in(saved)).map(record => record.json())
}

// Saves a sample, changes the list of its records' JSON, and reads it back.
fn read_after(sample: Sample, change: fn(edit List<Text>)) -> Sample? {
  saved = json.encode(sample)
  var records = records_in(saved)
  change(edit records)
  json.try_decode<Sample>(saved.replace(list_in(saved), "[{records.join(",")}]"))
}

test "a sample is refused if a record was deleted or moved, or a chance or a name was changed" {
  sample = equal_sample(2, 4)
  expect read_after(sample, _ => {}) == sample
  expect read_after(sample, records => records.truncate(1)) is none
  expect read_after(sample, records => records.swap(0, 1)) is none
  expect read_after(sample, records => records[0] = records[0].replace("1/2", "1/20")) is none
  expect read_after(sample, records => records[1] = records[1].replace(`"2"`, `"3"`)) is none
}

test "any record that's deleted, added or moved is noticed" (survey: TinySurvey, seed: Int) {
  sample = draw(survey.units(), survey.stages(), seed)
  other = draw([group("other", 1, 2)], survey.stages(), seed)
  stranger = records_in(json.encode(other))[0]
  expect read_after(sample, records => records.push(stranger)) is none
  for i in 0..sample.records.size {
    expect read_after(sample, records => records.remove_range(i, i + 1)) is none
    expect read_after(sample, records => records.insert(i, stranger)) is none
    for earlier in 0..i {
      expect read_after(sample, records => records.swap(earlier, i)) is none
    }
  }
}

// Changing a whole run of values can leave a group's records agreeing with each other.
test "any name, stratum, size or chance that's changed is noticed" (survey: TinySurvey, seed: Int) {
  saved = json.encode(draw(survey.units(), survey.stages(), seed))
  changes = [
    (`"name":"`, `"name":"x`),
    ("urban", "rural"),
    ("rural", "urban"),
    (`"size":`, `"size":1`),
    ("/", "/1"),
    (`"chance":"1"`, `"chance":"1/2"`),
  ]

  for (from, to) in changes {
    parts = saved.split_text(from).list()
    for i in 1..parts.size {
      for rest in [from, to] {
        expect json.try_decode<Sample>(parts[..i].join(from) + to + parts[i..].join(rest)) is none
      }
    }
  }
}

test "a sample with any one byte lost or changed reads back as it was drawn, or is refused" {
  schools = [group("Ash", 12, 3, "town"), group("Elm", 30, 1, "town"), group("Oak", 5, 1, "town")]
  sample = from_first_starts(schools, [Stage(2), Stage(2)])
  saved = json.encode(sample)
  for i in 0..saved.size {
    for typo in ["", " ", "1", "7", "x"] {
      reopened = json.try_decode<Sample>(saved[..i] + typo + saved[i + 1..])
      expect reopened is none or reopened == sample
    }
  }
}

test "text that's moved from one field to the next is noticed" {
  gap = each("", " ", ",", ":")
  saved = json.encode(draw([Unit { name: "a{gap}b", stratum: "c{gap}1", size: 2 }], [Stage(1)], 0))
  expect json.try_decode<Sample>(
    saved.replace("a{gap}b\",\"stratum\":\"", "a\",\"stratum\":\"b{gap}")
  ) is none
  expect json.try_decode<Sample>(saved.replace(`1","size":2`, `","size":12`)) is none
}

// A tool that filters the records is likely to write out just their list.
test "a shortened list of records doesn't open by itself" {
  records = records_in(json.encode(equal_sample(2, 4)))
  expect json.try_decode<Sample>("[{records[0]}]") is none
}

test "spacing, escapes and the order of keys are no edit" (name: Text, stratum: Text) {
  units = [Unit { name: "Zoë {name}", stratum }, Unit { name: "other", stratum }]
  sample = from_first_starts(units, [Stage(1)])
  sorted = json.sort_keys(json.encode(sample)) else panic("a saved sample is JSON")
  respelled = json.pretty(sorted).replace("Zoë", `\u005Ao\u00eb`).replace(`"1/2"`, `"1\/2"`)
  expect json.decode_strict<Sample>(respelled) == sample
}

test "accented text keeps its checksum, which a respelled chance meets and no other does" {
  units = ["Zoë", "Åsa", "Léa", "Noé"].map(name => Unit { name, stratum: "Île" })
  sample = from_first_starts(units, [Stage(2)])
  expect sample.records.map(record => record.name()) == ["Zoë", "Léa"]

  saved = json.encode(sample)
  checksum = `,"checksum":"72a608954bd49fc8"`
  expect saved.contains(checksum)
  expect json.try_decode<Sample>(saved.replace("1/2", "2/4")) == sample
  expect json.try_decode<Sample>(saved.replace("1/2", "2/5")) is none
  expect json.try_decode<Sample>(saved.replace(checksum, each(`,"checksum":""`, ""))) is none
}

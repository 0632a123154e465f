// A saved sample has to read back exactly as it was drawn, or be refused.

import json
import multistage { Sample, Stage, draw_with }
import ./helpers { group }

fn two_of_four() -> Sample { draw_with(group("", 1, 4).parts, [Stage(2)], _ => 0) }

test "a sample reads back as it is, or indented afresh" {
  saved = json.encode(two_of_four())
  sample = json.decode<Sample>(each(saved, json.pretty(saved)))
  expect sample == two_of_four() and sample.estimate_total(_ => 10.0).total == 40.0
}

// The records are the outermost list, whatever else is saved around them.
fn list_in(saved: Str) -> Str {
  first = saved.find('[') else panic("there's a list")
  last = saved.find_last(']') else panic("there's a list")
  saved[first..=last]
}

fn records_in(saved: Str) -> List<Text> {
  json.decode<List<json.RawJson>>(list_in(saved)).map(record => record.json())
}

// Saves a sample, changes the list of its records' JSON, and reads it back.
fn read_after(sample: Sample, change: fn(edit List<Text>)) -> Sample? {
  saved = json.encode(sample)
  var records = records_in(saved)
  change(edit records)
  json.try_decode<Sample>(saved.replace(list_in(saved), "[{records.join(",")}]"))
}

test "a sample is refused if a record was deleted or moved, or a chance or a name was changed" {
  sample = two_of_four()
  expect read_after(sample, _ => {}) == sample
  expect read_after(sample, records => records.truncate(1)) is none
  expect read_after(sample, records => records.swap(0, 1)) is none
  expect read_after(sample, records => records[0] = records[0].replace("1/2", "1/20")) is none
  expect read_after(sample, records => records[1] = records[1].replace(`"2"`, `"3"`)) is none
}

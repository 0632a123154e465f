// A small saved sample has to be quick to read, however long its records' chances come to.
import json
import multistage { Sample }
import random

fn number(digits: Size, edit rng: random.Rng) -> Text {
  List.filled_by(digits, _ => "{rng.between(1, 9)}").join("")
}

fn saved_record(name: Int, stages: Size, digits: Size, edit rng: random.Rng) -> Text {
  steps = List.filled_by(stages, _ => {
    chance = "{number(digits - 1, edit rng)}/{number(digits, edit rng)}"
    "\{\"name\":\"{name}\",\"stratum\":\"\",\"size\":1,\"chance\":\"{chance}\"}"
  })

  "[{steps.join(",")}]"
}

// Each file has about 250 KB, which is spent on records, stages and digits in different ways. None
// takes as much as a second, and the limit leaves room for a slow machine.
fn main() {
  var rng = random.new(1)
  for records in [10, 3, 1] {
    for digits in [124_000 / records, 5000, 300, 18, 2] {
      stages = 250_000 / records / (2 * digits + 47)
      saved = List.filled_by(records, name => saved_record(name, stages, digits, edit rng))
      started = Clock.monotonic()
      sample = json.decode<Sample>("[{saved.join(",")}]")
      if json.decode<Sample>(json.encode(sample)) != sample { panic("the sample didn't read back") }
      taken = Clock.monotonic() - started
      Console.print("{records} records of {stages} stages, with {digits} digits: read in {taken}")
      if sample.records.size != records { panic("the sample has the wrong size") }
      if taken > 5s { panic("reading was too slow") }
    }
  }
}

// A small saved sample has to be quick to read, however long its records' chances come to.
import json
import multistage { Sample }
import random

fn number(digits: Size, edit rng: random.Rng) -> Text {
  List.filled_by(digits, _ => "{rng.between(1, 9)}").join("")
}

fn saved_record(name: Int, stages: Size, digits: Size, edit rng: random.Rng) -> Text {
  steps = List.filled_by(stages, _ => {
    chance = "{number(digits - 1, edit rng)}/{number(digits, edit rng)}"
    "\{\"name\":\"{name}\",\"stratum\":\"\",\"size\":1,\"chance\":\"{chance}\"}"
  })

  "[{steps.join(",")}]"
}

fn main() {
  var rng = random.new(1)
  saved = "[{saved_record(0, 3000, 18, edit rng)}]"
  started = Clock.monotonic()
  _ = json.decode<Sample>(saved)
  taken = Clock.monotonic() - started
  Console.print("{saved.size} bytes read in {taken}")
  if taken > 5s { panic("reading was too slow") }
}

// The factor of 200,000 records has to be quick to save and to read back.
import bytes { Bytes }
import json { Json }
import multistage { Fraction }
import ./helpers/surveys { million_firm_adjustment }

data Kept is Json, Bytes { factor: Fraction }

fn time_reading_back(form: Str, kept: Kept, save_and_read: fn(Kept) -> Kept?) {
  started = Clock.monotonic()
  if save_and_read(kept) != kept { panic("the factor didn't read back") }
  taken = Clock.monotonic() - started
  Console.print("a million firms: factor saved and read as {form} in {taken}")
  if taken > 10s { panic("saving and reading were too slow") }
}

fn main() {
  kept = Kept { factor: million_firm_adjustment().classes[0].factor }
  time_reading_back("JSON", kept, value => json.try_decode<Kept>(json.encode(value)))
  time_reading_back("bytes", kept, value => bytes.try_decode<Kept>(bytes.encode(value)))
}

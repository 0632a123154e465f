// A sample's JSON, with the checksum that shows whether it was edited.

import json { Json }
import xxh
import ./record { Record, Step }

// The unchecked form is only read, from the files of earlier versions.
pub type Saved = checked(Checked) | unchecked(List<List<Step>>)

pub Saved is Json { tag = :untagged }

pub data Checked { records: List<SavedRecord>, checksum: Text }

// This is an object so that the list of records, cut out of its file, can't pass as unchecked.
pub data SavedRecord { steps: List<Step> }

pub fn Saved.new(records: [Record]) -> Saved {
  saved = records.map(record => SavedRecord { steps: record.steps })
  checksum = checksum_of(saved)
  :checked(Checked { records: saved, checksum })
}

// Returns each record's steps, or none if they aren't those that were saved.
pub fn Saved.into_trails(take self) -> List<List<Step>>? {
  match take self {
    :unchecked(trails) => trails
    :checked(file) => {
      if checksum_of(file.records) != file.checksum { return none }
      file.records.map(record => record.steps)
    }
  }
}

// This covers the values, and not how JSON spells them. Each list and text follows its length, so
// that different records never give the same text. Changing it would refuse every saved file.
fn checksum_of(records: [SavedRecord]) -> Text {
  var hash = xxh.Xxh64.new()
  for record in records {
    hash.add("{record.steps.size}:")
    for step in record.steps {
      hash.add(
        "{step.name.size}:{step.name}{step.stratum.size}:{step.stratum}{step.size},{step.chance};"
      )
    }
  }

  hash.digest().hex(16)
}

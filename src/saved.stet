// Saves a sample, and reads it back. A file that has the right shape, and only valid steps, is
// refused if its checksum is wrong, or if its records aren't a hierarchy.

part of sample

const not_a_hierarchy =
  "must list a sample's records once each, in their order, with a step for each stage"

// A sample is saved as the steps of each record, and the chances are multiplied again when it's
// read.
pub Sample is StandIn {
  rejection = not_a_hierarchy

  fn stand_in(self) -> List<List<Step>> { @records.map(record => record.steps) }

  fn from_stand_in(take steps_by_record: List<List<Step>>) -> Sample? {
    if not is_hierarchy(steps_by_record) { return none }
    Sample { records: steps_by_record.map(steps => record.from_steps(steps)) }
  }
}

// JSON adds a checksum. That isn't in the stand-in, since what callers have saved through it in a
// binary format would then no longer open.
pub Sample is Json {
  fn put_to(self, edit out: json.Out, depth: format.Levels) {
    Saved(@records).put_to(edit out, depth)
  }

  fn get_from<I: format.Reader of json.In>(edit input: I, depth: format.Levels) -> Sample? {
    file = try Saved.get_from(edit input, depth)
    steps_by_record = try input.read_or_unfit(file.into_steps(), "was changed after it was saved")
    input.read_or_unfit(Sample.from_stand_in(steps_by_record), not_a_hierarchy)
  }
}

// The unchecked form is only read, from the files of earlier versions.
type Saved = checked(Checked) | unchecked(List<List<Step>>)

Saved is Json { tag = :untagged }

data Checked { records: List<SavedRecord>, checksum: Text }

// This is an object so that the list of records, cut out of its file, can't pass as unchecked.
data SavedRecord { steps: List<Step> }

fn Saved.new(records: [Record]) -> Saved {
  saved = records.map(record => SavedRecord { steps: record.steps })
  checksum = checksum_of(saved)
  :checked(Checked { records: saved, checksum })
}

// Returns each record's steps, or none if they aren't those that were saved.
fn Saved.into_steps(take self) -> List<List<Step>>? {
  match take self {
    :unchecked(steps_by_record) => steps_by_record
    :checked(file) => {
      if checksum_of(file.records) != file.checksum { return none }
      file.records.map(record => record.steps)
    }
  }
}

// This covers the values, and not how JSON spells them. Each list and text follows its length, so
// that different records never give the same text. Changing it would refuse every saved file.
fn checksum_of(records: [SavedRecord]) -> Text {
  var hash = xxh.Xxh64.new()
  for record in records {
    hash.add("{record.steps.size}:")
    for step in record.steps {
      hash.add(
        "{step.name.size}:{step.name}{step.stratum.size}:{step.stratum}{step.size},{step.chance};"
      )
    }
  }

  hash.digest().hex(16)
}

// Whether a draw could have given these records, each of which is just its steps. A standard error
// relies on each unit's records being together, and on their agreeing about that unit.
fn is_hierarchy(records: [List<Step>]) -> Bool {
  claim if result { records.all_distinct(steps => names(steps)) }

  stages = records.first()?.size else return false
  if stages == 0 or records.any(steps => steps.size != stages) { return false }

  // These are the names that have been seen in each of the lists that lead to the current record.
  var seen = records[0].map(step => Set.of([step.name]))
  for i in 1..records.size {
    invariant seen.size == stages and records[..i].all_distinct(steps => names(steps))
    invariant every earlier in 0..i {
      every stage in 0..stages {
        if agree_before(records[earlier], records[i - 1], stage) {
          seen[stage].has(records[earlier][stage].name)
        }
      }
    }

    steps = records[i]
    fork = first_difference(records[i - 1], steps) else return false
    if seen[fork].has(steps[fork].name) { return false }
    for stage in fork..stages {
      invariant seen.size == stages
      invariant every done in 0..stage { seen[done].has(steps[done].name) }
      invariant every earlier in 0..i {
        every kept in 0..=fork {
          if agree_before(records[earlier], steps, kept) {
            seen[kept].has(records[earlier][kept].name)
          }
        }
      }

      if stage > fork { seen[stage].clear() }
      seen[stage].add(steps[stage].name)
    }
  }

  true
}

spec fn agree_before(a: [Step], b: [Step], stage: Int) -> Bool {
  stage <= a.size and stage <= b.size and every i in 0..stage { a[i].name == b[i].name }
}

fn first_difference(a: [Step], b: [Step]) -> Int? {
  claim if result is some(fork) { 0 <= fork < a.size and agree_before(a, b, fork) }

  for i, step in a {
    if step != b[i] { return i }
  }

  none
}

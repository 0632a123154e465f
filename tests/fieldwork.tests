// Small samples, drawn from starts of 0, and a short way to say what became of their records.

import multistage { Adjustment, Basis, Estimate, Outcome, Response, Sample, Stage, Unit }
import ./helpers { five_groups, from_first_starts }

// Two pupils from each of schools A, B and D.
pub fn three_schools() -> Sample { from_first_starts(five_groups(4), [Stage(3), Stage(2)]) }

// G, A and C, with weights of 1, 3 and 3/2.
pub fn three_firms() -> Sample {
  sizes = [("G", 100), ("A", 10), ("B", 20), ("C", 20), ("D", 10)]
  from_first_starts(sizes.map(((name, size)) => Unit { name, size }), [Stage(3)])
}

table outcome_of(word: Str) -> Outcome {
  "missing" => :missing
  "out"     => :out_of_scope
  else      => :answered
}

// `results` has a word for each record: "missing", "out" or a measurement. The records take the
// classes in turn, starting again if those run out.
pub fn adjusted(
  sample: Sample,
  results: Str,
  classes: Str = "all",
  basis: Basis = :by_count,
) -> Adjustment {
  words = results.words().list()
  names = classes.words().list()
  var at = -1
  sample.adjust(_ => {
    at += 1
    Response { outcome: outcome_of(words[at]), class: names[at % names.size] }
  }, basis)
}

pub fn estimated(
  sample: Sample,
  results: Str,
  classes: Str = "all",
  basis: Basis = :by_count,
) -> Estimate {
  var left = results.words().filter_map(word => word.to_float()).reversed()
  adjusted(sample, results, classes, basis).estimate_total(_ => left.pop())
}

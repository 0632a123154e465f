// A short way to say what became of a sample's records.

import multistage { Adjustment, Basis, Estimate, Outcome, Response, Sample }

table outcome_of(word: Str) -> Outcome {
  "missing" => :missing
  "out"     => :out_of_scope
  else      => :answered
}

// `results` has a word for each record: "missing", "out" or a measurement. The records take the
// classes in turn, starting again if those run out.
pub fn adjusted(
  sample: Sample,
  results: Str,
  classes: Str = "all",
  basis: Basis = :by_count,
) -> Adjustment {
  words = results.words().list()
  names = classes.words().list()
  var at = -1
  sample.adjust(_ => {
    at += 1
    Response { outcome: outcome_of(words[at]), class: names[at % names.size] }
  }, basis)
}

pub fn estimated(
  sample: Sample,
  results: Str,
  classes: Str = "all",
  basis: Basis = :by_count,
) -> Estimate {
  var left = results.words().filter_map(word => word.to_float()).reversed()
  adjusted(sample, results, classes, basis).estimate_total(_ => left.pop())
}

pub fn factors(adjustment: Adjustment) -> List<Text> {
  adjustment.classes.map(class => "{class.name} {class.factor}")
}

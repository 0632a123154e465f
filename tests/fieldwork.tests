// Small samples, drawn from starts of 0, and a short way to say what became of their records.

import multistage { Adjustment, Basis, Estimate, Outcome, Response, Sample, Stage, Unit, draw_with }
import ./helpers { group }

pub fn equal_units(picks: Int, units: Size) -> Sample {
  draw_with(group("", 1, units).parts, [Stage(picks)], _ => 0)
}

// Two pupils from each of schools A, B and D.
pub fn three_schools() -> Sample {
  sizes = [("A", 9), ("B", 5), ("C", 4), ("D", 6), ("E", 6)]
  draw_with(sizes.map(((name, size)) => group(name, size, 4)), [Stage(3), Stage(2)], _ => 0)
}

// G, A and C, with weights of 1, 3 and 3/2.
pub fn three_firms() -> Sample {
  sizes = [("G", 100), ("A", 10), ("B", 20), ("C", 20), ("D", 10)]
  draw_with(sizes.map(((name, size)) => Unit { name, size }), [Stage(3)], _ => 0)
}

table outcome_of(word: Str) -> Outcome {
  "missing" => :missing
  "out"     => :out_of_scope
  else      => :answered
}

// `results` has a word for each record: "missing", "out" or a measurement. The records take the
// classes in turn, starting again if those run out.
pub fn adjusted(
  sample: Sample,
  results: Str,
  classes: Str = "all",
  basis: Basis = :by_count,
) -> Adjustment {
  words = results.words().list()
  names = classes.words().list()
  var at = -1
  sample.adjust(_ => {
    at += 1
    Response { outcome: outcome_of(words[at]), class: names[at % names.size] }
  }, basis)
}

pub fn estimated(
  sample: Sample,
  results: Str,
  classes: Str = "all",
  basis: Basis = :by_count,
) -> Estimate {
  var left = results.words().filter_map(word => word.to_float()).reversed()
  adjusted(sample, results, classes, basis).estimate_total(_ => left.pop())
}

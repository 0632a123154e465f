// Adjusts samples whose weights all differ, so that their exact factor is very long.
import bytes { Bytes }
import json { Json }
import math
import multistage { Adjustment, Basis, Fraction, Response, Sample, Stage, Unit }
import random

data Result { factor: Fraction, total: F64 }

fn with_every_fourth_missing(sample: Sample, basis: Basis) -> Adjustment {
  var asked = 0
  sample.adjust(_ => {
    asked += 1
    Response { outcome: if asked % 4 == 0 { :missing } else { :answered } }
  }, basis)
}

// Those who answered measure their own size. The limits on the time leave room for a slow machine.
fn survey(title: Str, sample: Sample, basis: Basis) -> Result {
  if Set.of(sample.records.map(record => "{record.chance}")).size != 10_000 {
    panic("the sample should have 10,000 different weights")
  }

  started = Clock.monotonic()
  adjustment = with_every_fourth_missing(sample, basis)
  estimate = adjustment.estimate_total(record => F64((try record.steps.last()).size))
  estimated = Clock.monotonic()
  if estimated - started > 10s { panic("adjusting and estimating were too slow") }

  var total = 0.0
  for respondent in adjustment.respondents {
    steps = respondent.record.steps
    total += respondent.adjusted_weight().to_float() * F64(steps[steps.size - 1].size)
  }

  listing = Clock.monotonic() - estimated
  Console.print("{title}, {basis}: estimated in {estimated - started}, weights listed in {listing}")
  if listing > 20s { panic("listing the adjusted weights was too slow") }
  if (estimate.total - total).abs() > total * 1e-9 { panic("the weights give another total") }
  Result { factor: adjustment.classes[0].factor, total: estimate.total }
}

fn check(found: Str, expected: Str) {
  if found != expected { panic("found {found}, and not {expected}") }
}

// Lists the adjusted weights as README.md says to.
fn float_weights(title: Str, adjustment: Adjustment) -> List<F64> {
  started = Clock.monotonic()
  weights = adjustment.respondents.map(respondent => respondent.adjusted_weight_float())
  taken = Clock.monotonic() - started
  Console.print("{title}: {weights.size} floats listed in {taken}")
  if taken > 3s { panic("listing the weights as floats was too slow") }
  weights
}

data Kept is Json, Bytes { factor: Fraction }

fn read_back(form: Str, kept: Kept, save_and_read: fn(Kept) -> Kept?) {
  started = Clock.monotonic()
  if save_and_read(kept) != kept { panic("the factor didn't read back") }
  taken = Clock.monotonic() - started
  Console.print("a million firms: factor saved and read as {form} in {taken}")
  if taken > 10s { panic("saving and reading were too slow") }
}

fn survey_a_million() {
  firms = List.filled_by(1_000_000, i => Unit { name: "{i}", size: i + 1 })
  sample = multistage.draw_with(firms, [Stage(200_000)], _ => 0)
  adjustment = with_every_fourth_missing(sample, :by_count)

  weights = float_weights("a million firms", adjustment)
  check("{weights.size}", "150000")
  check(weights[0].to_fixed(2), "2691900.09")
  check(weights[weights.size - 1].to_fixed(6), "2.691914")
  check(math.exact_sum(weights).to_fixed(2), "3498369.16")

  kept = Kept { factor: adjustment.classes[0].factor }
  read_back("JSON", kept, value => json.try_decode<Kept>(json.encode(value)))
  read_back("bytes", kept, value => bytes.try_decode<Kept>(bytes.encode(value)))
}

// Listing has to be quick whatever made the factor long, and each float has to be near its exact
// weight. Those are slow to work out, so only some are compared.
fn list_two_stages(basis: Basis) {
  var rng = random.new(1)
  groups = List.filled_by(60_000, i => Unit {
    name: "{i}",
    size: rng.between(1, 1_000_000_000),
    parts: List.filled_by(5, j => Unit { name: "{j}", size: rng.between(1, 1000) }),
  })

  sample = multistage.draw(groups, [Stage(25_000), Stage(4)], 1)
  adjustment = with_every_fourth_missing(sample, basis)
  weights = float_weights("two stages, {basis}", adjustment)
  for i in 0..weights.size by 500 {
    exact = adjustment.respondents[i].adjusted_weight().to_float()
    if (weights[i] - exact).abs() > exact * 1e-12 { panic("a float is far from its weight") }
  }
}

fn main() {
  firms = List.filled_by(50_000, i => Unit { name: "{i}", size: i + 1 })
  sample = multistage.draw_with(firms, [Stage(10_000)], _ => 0)
  by_count = survey("sizes to 50,000", sample, :by_count)
  check(by_count.factor.to_float().to_fixed(6), "1.076192")
  check(by_count.total.to_fixed(1), "1008949741.5")
  if "{by_count.factor.numerator}".size <= 10_000 { panic("the factor isn't exact") }

  by_size = survey("sizes to 50,000", sample, :by_size)
  check("{by_size.factor}", "4/3")
  check(by_size.total.to_fixed(1), "1250025000.0")

  // These sizes add up to over half of the largest Int, and have few divisors in common.
  var rng = random.new(1)
  giants = firms.map(firm => Unit { ..firm, size: rng.between(1, 200_000_000_000_000) })
  _ = survey("sizes of 15 digits", multistage.draw(giants, [Stage(10_000)], 1), :by_count)

  for basis in Basis.all { list_two_stages(basis) }
  survey_a_million()
}

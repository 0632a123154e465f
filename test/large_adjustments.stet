// Adjusts samples whose weights all differ, so that their exact factor is very long.
import multistage { Basis, Fraction, Sample, Stage, Unit }
import random
import ./helpers/surveys { growing_firms, panic_unless_equal, with_every_fourth_missing }

data FactorAndTotal { factor: Fraction, total: F64 }

// Those who answered measure their own size. The limits on the time leave room for a slow machine.
fn time_adjusting(title: Str, sample: Sample, basis: Basis) -> FactorAndTotal {
  if Set.of(sample.records.map(record => "{record.chance}")).size != 10_000 {
    panic("the sample should have 10,000 different weights")
  }

  started = Clock.monotonic()
  adjustment = with_every_fourth_missing(sample, basis)
  estimate = adjustment.estimate_total(record => F64((try record.steps.last()).size))
  estimated = Clock.monotonic()
  if estimated - started > 10s { panic("adjusting and estimating were too slow") }

  var total = 0.0
  for respondent in adjustment.respondents {
    steps = respondent.record.steps
    total += respondent.adjusted_weight().to_float() * F64(steps[steps.size - 1].size)
  }

  listing = Clock.monotonic() - estimated
  Console.print("{title}, {basis}: estimated in {estimated - started}, weights listed in {listing}")
  if listing > 20s { panic("listing the adjusted weights was too slow") }
  if (estimate.total - total).abs() > total * 1e-9 { panic("the weights give another total") }
  FactorAndTotal { factor: adjustment.classes[0].factor, total: estimate.total }
}

fn main() {
  firms = growing_firms(50_000)
  sample = multistage.draw_with(firms, [Stage(10_000)], _ => 0)
  by_count = time_adjusting("sizes to 50,000", sample, :by_count)
  panic_unless_equal(by_count.factor.to_float().to_fixed(6), "1.076192")
  panic_unless_equal(by_count.total.to_fixed(1), "1008949741.5")
  if "{by_count.factor.numerator}".size <= 10_000 { panic("the factor isn't exact") }

  by_size = time_adjusting("sizes to 50,000", sample, :by_size)
  panic_unless_equal("{by_size.factor}", "4/3")
  panic_unless_equal(by_size.total.to_fixed(1), "1250025000.0")

  // These sizes add up to over half of the largest Int, and have few divisors in common.
  var rng = random.new(1)
  giants = firms.map(firm => Unit { ..firm, size: rng.between(1, 200_000_000_000_000) })
  _ = time_adjusting("sizes of 15 digits", multistage.draw(giants, [Stage(10_000)], 1), :by_count)
}

// Listing adjusted weights as floats has to be quick, however long their factor is.
import math
import multistage { Adjustment, Basis, Stage, Unit }
import random
import ./helpers/surveys { million_firm_adjustment, panic_unless_equal, with_every_fourth_missing }

// Lists the adjusted weights as README.md says to.
fn time_listing(title: Str, adjustment: Adjustment) -> List<F64> {
  started = Clock.monotonic()
  weights = adjustment.respondents.map(respondent => respondent.adjusted_weight_float())
  taken = Clock.monotonic() - started
  Console.print("{title}: {weights.size} floats listed in {taken}")
  if taken > 3s { panic("listing the weights as floats was too slow") }
  weights
}

fn list_a_million_firms() {
  weights = time_listing("a million firms", million_firm_adjustment())
  panic_unless_equal("{weights.size}", "150000")
  panic_unless_equal(weights[0].to_fixed(2), "2691900.09")
  panic_unless_equal(weights[weights.size - 1].to_fixed(6), "2.691914")
  panic_unless_equal(math.exact_sum(weights).to_fixed(2), "3498369.16")
}

// Listing has to be quick whatever made the factor long, and each float has to be near its exact
// weight. Those are slow to work out, so only some are compared.
fn list_two_stages(basis: Basis) {
  var rng = random.new(1)
  groups = List.filled_by(60_000, i => Unit {
    name: "{i}",
    size: rng.between(1, 1_000_000_000),
    parts: List.filled_by(5, j => Unit { name: "{j}", size: rng.between(1, 1000) }),
  })

  sample = multistage.draw(groups, [Stage(25_000), Stage(4)], 1)
  adjustment = with_every_fourth_missing(sample, basis)
  weights = time_listing("two stages, {basis}", adjustment)
  for i in 0..weights.size by 500 {
    exact = adjustment.respondents[i].adjusted_weight().to_float()
    if (weights[i] - exact).abs() > exact * 1e-12 { panic("a float is far from its weight") }
  }
}

fn main() {
  for basis in Basis.all { list_two_stages(basis) }
  list_a_million_firms()
}

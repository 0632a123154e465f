// What the scripts on adjusting share.

import multistage { Adjustment, Basis, Response, Sample, Stage, Unit }

// The sizes go from 1 up to the count, so the picks' weights all differ.
pub fn growing_firms(count: Size) -> List<Unit> {
  List.filled_by(count, i => Unit { name: "{i}", size: i + 1 })
}

pub fn with_every_fourth_missing(sample: Sample, basis: Basis) -> Adjustment {
  var asked = 0
  sample.adjust(_ => {
    asked += 1
    Response { outcome: if asked % 4 == 0 { :missing } else { :answered } }
  }, basis)
}

// Adjusts 200,000 records from a million firms, which gives a very long factor.
pub fn million_firm_adjustment() -> Adjustment {
  sample = multistage.draw_with(growing_firms(1_000_000), [Stage(200_000)], _ => 0)
  with_every_fourth_missing(sample, :by_count)
}

pub fn panic_unless_equal(found: Str, expected: Str) {
  if found != expected { panic("found {found}, and not {expected}") }
}

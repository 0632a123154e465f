// A weight or a factor has to read back exactly, however long it is.

import bytes { Bytes }
import json { Json }
import multistage { Fraction, Response, Stage, Unit }
import ../helpers/samples { from_first_starts }

data Kept is Json, Bytes { fraction: Fraction }

fn reads_back(fraction: Fraction) -> Bool {
  kept = Kept { fraction }
  json.try_decode<Kept>(json.encode(kept)) == kept
    and bytes.try_decode<Kept>(bytes.encode(kept)) == kept
}

test "the factor and an adjusted weight of 10,000 records read back" {
  firms = List.filled_by(50_000, i => Unit { name: "{i}", size: i + 1 })
  var asked = 0
  adjustment = from_first_starts(firms, [Stage(10_000)]).adjust(_ => {
    asked += 1
    Response { outcome: if asked % 4 == 0 { :missing } else { :answered } }
  })

  for fraction in [adjustment.classes[0].factor, adjustment.respondents[0].adjusted_weight()] {
    expect "{fraction.numerator}".size > 10_000
    expect reads_back(fraction)
  }
}

// Each squaring doubles the digits, to over 100,000.
test "a fraction reads back at any length, whichever of its parts is long" {
  var fraction = each(Fraction(11, 1), Fraction(1, 11), Fraction(11, 13))
  for _ in 0..17 {
    fraction = fraction.times(fraction)
    expect reads_back(fraction)
  }
}

import ./fraction { Fraction }
import ./record { Step }

test "with no other error, the drawing's error keeps every digit at every scale" {
  steps = ["a", "b"].map(name => Step { name, stratum: "", size: 1, chance: Fraction(1, 3) })
  for power in -1074..=510 {
    weighted = [
      Weighted { steps: steps[..1], value: 0.0 },
      Weighted { steps: steps[1..], value: F64(power).sin().ldexp(power) },
    ]

    drawing = variance.standard_error(weighted) else panic("there are two picks")
    both = drawing.plus(StandardError { value: 0.0, borrowed: [] })
    expect with_error(0.0, both, weighted).standard_error == drawing.value
  }
}

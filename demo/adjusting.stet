// Estimates total sales, though some of the firms that were picked didn't answer.
import multistage { Outcome, Response, Stage, Unit }

fn main() {
  staff = [400, 30, 80, 20, 60, 50, 10, 40, 70, 40]
  firms = List.filled_by(staff.size, i => Unit { name: "firm {i + 1}", size: staff[i] })
  sample = multistage.draw(firms, [Stage(6)], 43)

  // Firm 3 never answered, and firm 8 has closed.
  sales = Map<Text, F64>.of_pairs([
    ("firm 1", 900.0),
    ("firm 2", 45.0),
    ("firm 5", 150.0),
    ("firm 9", 140.0),
  ])
  adjustment = sample.adjust(record => {
    outcome: Outcome = if sales.has(record.name()) {
      :answered
    } else if record.name() == "firm 8" {
      :out_of_scope
    } else {
      :missing
    }

    Response { outcome, class: "shops" }
  }, :by_size)

  for class in adjustment.classes {
    Console.print("{class.name}: {class.missing} missing, factor {class.factor}")
  }

  for respondent in adjustment.respondents {
    record = respondent.record
    Console.print("{record.name()}: weight {record.weight()}, now {respondent.adjusted_weight()}")
  }

  // One adjustment serves for any number of totals.
  estimate = adjustment.estimate_total(record => sales.get(record.name()))
  Console.print("sales of {estimate.total.round()}")
  if estimate.standard_error is some(error) { Console.print("standard error {error.round()}") }
  for path in estimate.borrowed {
    Console.print("The error may be far off, since {path.join(", ")} borrowed its variance.")
  }
}

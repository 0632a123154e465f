// Passes the weight of those who didn't answer on to those in their class who did.

import ./adjusted_estimate
import ./estimate { Estimate, EstimateError }
import ./factor { Basis, Case, Outcome }
import ./fraction { Fraction }
import ./record { Record }

// What became of a record. Records whose classes have the same text stand in for each other,
// whatever their strata and groups.
pub data Response { outcome: Outcome, class: Text = "" }

// A class's factor, and how many of its records had each outcome.
pub data Class { name: Text, factor: Fraction, answered: Int, missing: Int, out_of_scope: Int }

// A record that answered, with the chance, weight and steps that it was drawn with. A factor can
// have many thousands of digits, so a class's respondents share one copy.
pub type Respondent {
  pub readonly record: Record,
  pub readonly class: Text,
  factor: Frozen<Fraction>,
}

pub Respondent is Equal

// Returns the record's weight times its class's factor, which is worked out on each call.
pub fn Respondent.adjusted_weight(self) -> Fraction { @record.weight().times(@factor.value) }

// The respondents are in the sample's order, and the classes in the order of their first records.
pub type Adjustment {
  pub readonly respondents: List<Respondent>,
  pub readonly classes: List<Class>,

  // A standard error needs the whole sample, and not only those who answered.
  cases: List<Case>,
  basis: Basis,
}

pub Adjustment is Equal

// Estimates what the measurements of all the members in scope would add up to. `measure` is called
// once for each record that answered, in order, and returns none if it has no measurement.
pub fn Adjustment.estimate_total(self, measure: fn(Record) -> F64?) -> Estimate
    fails EstimateError {
  with_gaps = @classes.filter(class => class.missing > 0)
  factors = Map.of(with_gaps, class => (class.name, class.factor))
  adjusted_estimate.total(@cases, factors, @basis, measure)
}

// This names each class that has someone missing and fewer than two who answered, in the order of
// their first records.
pub type AdjustmentError = too_few_answers(classes: List<Text>)

pub AdjustmentError is Shown {
  fn text(self) -> Text {
    match self {
      :too_few_answers(classes) => {
        names = classes.map(name => "\"{name}\"").join(", ")
        "a class with anyone missing needs two who answered, and there are fewer in {names}"
      }
    }
  }
}

pub fn adjust(records: [Record], response_of: fn(Record) -> Response, basis: Basis) -> Adjustment
    fails AdjustmentError {
  var cases = List<Case>()
  for record in records {
    response = response_of(record)
    cases.push(Case { record, outcome: response.outcome, class: response.class })
  }

  classes = classes_of(cases, basis)
  Adjustment { respondents: respondents_of(cases, classes), classes, cases, basis }
}

fn classes_of(cases: [Case], basis: Basis) -> List<Class> fails AdjustmentError {
  var classes = List<Class>(), refused = List<Text>()
  for name, members in cases.group_by(case => case.class) {
    answered = members.count(case => case.outcome == :answered)
    missing = members.count(case => case.outcome == :missing)
    out_of_scope = members.count(case => case.outcome == :out_of_scope)

    // One answer can't show how far the missing might differ from it.
    if missing > 0 and answered < 2 {
      refused.push(name)
    } else {
      classes.push(Class {
        name,
        factor: factor.of_class(members, basis),
        answered,
        missing,
        out_of_scope,
      })
    }
  }

  if not refused.is_empty() { fail :too_few_answers(refused) }
  classes
}

fn respondents_of(cases: [Case], classes: [Class]) -> List<Respondent> {
  factors = Map.of(classes, class => (class.name, Frozen.of(class.factor)))
  cases.filter(case => case.outcome == :answered).map(case => Respondent {
    record: case.record,
    class: case.class,
    factor: factors.get(case.class) else panic("every class is listed"),
  })
}

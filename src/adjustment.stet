// Passes the weight of those who didn't answer on to those in their class who did.

import ./adjusted_estimate
import ./case { Basis, Case, Outcome }
import ./estimate { Estimate, EstimateError }
import ./factor { keeps_weight }
import ./fraction { Fraction }
import ./record { Record }

// What became of a record. Records whose classes have the same text stand in for each other,
// whatever their strata and groups.
pub data Response { outcome: Outcome, class: Text = "" }

// A class's factor, and how many of its records had each outcome.
pub data Class { name: Text, factor: Fraction, answered: Int, missing: Int, out_of_scope: Int }

// A factor can have many thousands of digits, so a class's respondents share one copy, and it's
// only turned into a float once.
data SharedFactor { exact: Frozen<Fraction>, float: F64 }

// A record that answered, with the chance, weight and steps that it was drawn with.
pub type Respondent { pub readonly record: Record, pub readonly class: Text, factor: SharedFactor }
  claim @factor.exact.numerator.value() >= @factor.exact.denominator.value()

pub Respondent is Equal

// Returns the record's weight times its class's factor, which is worked out on each call, in a time
// that grows with the factor's length.
pub fn Respondent.adjusted_weight(self) -> Fraction {
  spec numerator = @record.chance.denominator.value()
  spec denominator = @record.chance.numerator.value()
  claim result.has_value(
    numerator * @factor.exact.numerator.value(),
    denominator * @factor.exact.denominator.value(),
  )

  // Adjusting never lowers a weight. This follows from the claim above only while no factor is
  // below 1, so it's stated by itself.
  claim result.numerator.value() * denominator >= numerator * result.denominator.value()

  @record.weight().times(@factor.exact.value)
}

// Returns the adjusted weight to within one part in 10^12, or infinity if it's too large for a
// float. This is quick however long the factor is.
pub fn Respondent.adjusted_weight_float(self) -> F64 { @record.weight().to_float() * @factor.float }

// The respondents are in the sample's order, and the classes in the order of their first records.
pub type Adjustment {
  pub readonly respondents: List<Respondent>,
  pub readonly classes: List<Class>,

  // A standard error needs the whole sample, and not only those who answered.
  cases: List<Case>,
  basis: Basis,
}
  // No weight is lost or invented.
  claim are_classes_of(@classes, @cases, @basis)
  // Everyone who answered is there, with the record that was drawn and their own class's factor.
  claim are_respondents_of(@respondents, @cases, @classes)

pub Adjustment is Equal

spec fn members_of(name: Str, cases: [Case]) -> [Case] { cases.filter(case => case.class == name) }

spec fn has_too_few_answers(members: [Case]) -> Bool {
  members.any(case => case.outcome == :missing)
    and members.count(case => case.outcome == :answered) <= 1
}

spec fn Class.describes(self, members: [Case], basis: Basis) -> Bool {
  keeps_weight(@factor, members, basis)
    and @answered == members.count(case => case.outcome == :answered)
    and @missing == members.count(case => case.outcome == :missing)
    and @out_of_scope == members.count(case => case.outcome == :out_of_scope)
}

spec fn are_classes_of(classes: [Class], cases: [Case], basis: Basis) -> Bool {
  every case in cases {
    any class in classes { class.name == case.class }
  } and every class in classes { class.describes(members_of(class.name, cases), basis) }
}

spec fn are_respondents_of(respondents: [Respondent], cases: [Case], classes: [Class]) -> Bool {
  answered = cases.filter(case => case.outcome == :answered)
  respondents.size == answered.size and every i, respondent in respondents {
    respondent.record == answered[i].record
      and respondent.class == answered[i].class
      and any class in classes {
        class.name == respondent.class and class.factor == respondent.factor.exact.value
      }
  }
}

// Whether it was made on this basis from just these records, each with its chance and steps
// unchanged.
pub spec fn Adjustment.is_of(self, records: [Record], basis: Basis) -> Bool {
  @cases.map(case => case.record) == records and @basis == basis
}

// Estimates what the measurements of all the members in scope would add up to. `measure` is called
// once for each record that answered, in order, and returns none if it has no measurement.
pub fn Adjustment.estimate_total(self, measure: fn(Record) -> F64?) -> Estimate
    fails EstimateError {
  with_gaps = @classes.filter(class => class.missing > 0)
  factors = Map.of(with_gaps, class => (class.name, class.factor))
  adjusted_estimate.total(@cases, factors, @basis, measure)
}

// This names each class that has someone missing and fewer than two who answered, in the order of
// their first records.
pub type AdjustmentError = too_few_answers(classes: List<Text>)

pub AdjustmentError is Shown {
  fn text(self) -> Text {
    match self {
      :too_few_answers(classes) => {
        names = classes.map(name => "\"{name}\"").join(", ")
        "a class with anyone missing needs two who answered, and there are fewer in {names}"
      }
    }
  }
}

pub fn adjust(records: [Record], response_of: fn(Record) -> Response, basis: Basis) -> Adjustment
    fails AdjustmentError {
  claim if succeeds { result.is_of(records, basis) }

  var cases = List<Case>()
  for record in records {
    response = response_of(record)
    cases.push(Case { record, outcome: response.outcome, class: response.class })
  }

  classes = classes_of(cases, basis)
  Adjustment { respondents: respondents_of(cases, classes), classes, cases, basis }
}

fn classes_of(cases: [Case], basis: Basis) -> List<Class> fails AdjustmentError {
  claim fails == any case in cases { has_too_few_answers(members_of(case.class, cases)) }
  claim if succeeds { are_classes_of(result, cases, basis) }

  var classes = List<Class>(), refused = List<Text>()
  groups = cases.group_by(case => case.class)
  prove every name, members in groups { members == members_of(name, cases) }
  for name, members in groups {
    invariant every class in classes { class.describes(members_of(class.name, cases), basis) }
    invariant refused.is_empty()
      or any case in cases { has_too_few_answers(members_of(case.class, cases)) }

    // Until a class is refused, each one that's been visited has enough answers and is listed.
    invariant every case in cases {
      if refused.is_empty() and not _rest.has(case.class) {
        not has_too_few_answers(members_of(case.class, cases))
          and any class in classes { class.name == case.class }
      }
    }

    if class_of(name, members, basis) is some(class) {
      classes.push(class)
    } else {
      refused.push(name)
    }
  }

  if not refused.is_empty() { fail :too_few_answers(refused) }
  classes
}

fn class_of(name: Str, members: [Case], basis: Basis) -> Class? {
  claim (result is none) == has_too_few_answers(members)
  claim if result is some(class) { class.name == name and class.describes(members, basis) }

  answered = members.count(case => case.outcome == :answered)
  missing = members.count(case => case.outcome == :missing)
  out_of_scope = members.count(case => case.outcome == :out_of_scope)

  // One answer can't show how far the missing might differ from it.
  if missing > 0 and answered < 2 { return none }
  Class { name, factor: factor.of_class(members, basis), answered, missing, out_of_scope }
}

fn respondents_of(cases: [Case], classes: [Class]) -> List<Respondent> {
  proved require every class in classes {
    class.factor.numerator.value() >= class.factor.denominator.value()
  }

  claim are_respondents_of(result, cases, classes)

  factors = Map.of(classes, class => {
    (class.name, SharedFactor { exact: Frozen.of(class.factor), float: class.factor.to_float() })
  })

  cases.filter(case => case.outcome == :answered).map(case => Respondent {
    record: case.record,
    class: case.class,
    factor: factors.get(case.class) else panic("every class is listed"),
  })
}

// Compares adjustments of up to four stages with a slow model that's written from the formulas.

import big { Nat }
import math
import multistage {
  Adjustment, Basis, Class, Estimate, Fraction, Outcome, Record, Response, Sample,
}
import random
import ../helpers/estimates { is_close }
import ../helpers/generated { random_sample }

data Person { record: Record, outcome: Outcome, class: Text, x: Int, y: F64 }

fn Person.w(self) -> F64 { @record.weight().to_float() }

fn random_people(sample: Sample, outcomes: [Outcome], basis: Basis, seed: Int) -> List<Person> {
  var rng = random.new(~seed)
  classes = rng.between(1, 3)
  sample.records.map(record => Person {
    record,
    outcome: outcomes[rng.below(outcomes.size)],
    class: "{rng.below(classes)}",
    x: if basis == :by_size { record.steps.reversed()[0].size } else { 1 },
    y: 4.0 * rng.float() - 1.0,
  })
}

fn person_of(record: Record, people: [Person]) -> read Person {
  people.first_where(person => person.record == record) else panic("it's in the sample")
}

fn adjust(sample: Sample, people: [Person], basis: Basis) -> Adjustment {
  sample.adjust(record => response_of(person_of(record, people)), basis)
}

fn response_of(person: Person) -> Response {
  Response { outcome: person.outcome, class: person.class }
}

// This is none for an empty sum, since a Fraction is above 0.
fn exact_sum(terms: [Fraction]) -> Fraction? {
  var top = Nat.zero(), bottom = Nat.from_u64(1)
  for term in terms {
    top = top.mul(term.denominator).add(term.numerator.mul(bottom))
    bottom = bottom.mul(term.denominator)
  }

  Fraction.read("{top}/{bottom}")
}

fn those(people: [Person], class: Str, outcomes: [Outcome]) -> List<Person> {
  people.filter(person => person.class == class and outcomes.has(person.outcome))
}

fn weighted_size(people: [Person]) -> Fraction? {
  exact_sum(people.map(person => person.record.weight().times(Fraction(person.x, 1))))
}

fn class_names(people: [Person]) -> List<Text> { Set.of(people.map(person => person.class)).keys() }

// This is none if the class is refused.
fn model_class(people: [Person], name: Str) -> Class? {
  class = Class {
    name,
    factor: Fraction(1, 1),
    answered: those(people, name, [:answered]).size,
    missing: those(people, name, [:missing]).size,
    out_of_scope: those(people, name, [:out_of_scope]).size,
  }

  if class.missing == 0 { return class }
  if class.answered <= 1 { return none }
  in_scope = try weighted_size(those(people, name, [:answered, :missing]))
  answered = try weighted_size(those(people, name, [:answered]))
  Class { ..class, factor: in_scope.times(answered.reciprocal()) }
}

fn is_missing_giant(person: Person, people: [Person]) -> Bool {
  half = person.record.weight().times(Fraction(person.x, 2))
  comparable = those(people, person.class, [:answered]).count(other => {
    ratio = other.record.weight().times(Fraction(other.x, 1)).times(half.reciprocal())
    ratio.numerator.compare(ratio.denominator) >= 0
  })

  person.outcome == :missing and comparable < 2
}

// Every unit in the sample once, in the hierarchy's order, with a group before its parts.
fn unit_paths(sample: Sample) -> List<List<Text>> {
  Set.of(sample.records.flat_map(record => {
    List.filled_by(record.steps.size, depth => copy record.path()[..=depth])
  })).keys()
}

fn model_estimate(sample: Sample, people: [Person], classes: [Class], basis: Basis) -> Estimate {
  var total = 0.0, second_part = 0.0, as_if = Map<List<Text>, F64>()
  for class in classes {
    answered = those(people, class.name, [:answered])
    f = class.factor.to_float()
    r = F64(answered.size)
    m = math.sum_of(answered, person => person.w() * person.y)
      / math.sum_of(answered, person => person.w() * F64(person.x))
    for person in those(people, class.name, Outcome.all) {
      e = person.y - m * F64(person.x)
      as_if[person.record.path()] = match person.outcome {
        :answered => m * F64(person.x) + f * e
        :missing => m * F64(person.x)
        :out_of_scope => 0.0
      }

      if person.outcome != :answered { continue }
      total += person.w() * f * person.y
      if class.missing > 0 {
        second_part += f * (f - 1.0) * r / (r - 1.0) * person.w() * e * e
      }
    }
  }

  first = sample.estimate_total(record => as_if.get(record.path()))
  error = first.standard_error else return Estimate { total, standard_error: none }
  giants = people.filter(person => basis == :by_size and is_missing_giant(person, people))
  borrowed = unit_paths(sample).filter(path => {
    first.borrowed.has(path) or giants.any(giant => giant.record.path() == path)
  })

  Estimate { total, standard_error: (error * error + second_part).sqrt(), borrowed }
}

const mixed: List<Outcome> = [:answered, :answered, :answered, :missing, :out_of_scope]

test "an adjustment and its estimate are the model's, and so is a refusal" {
  basis = each(Basis.all)
  for seed in 0..400 {
    sample = random_sample(seed)
    people = random_people(sample, mixed, basis, seed)
    refused = class_names(people).filter(name => model_class(people, name) is none)
    adjustment = adjust(sample, people, basis) catch error {
      expect error == :too_few_answers(refused) and not refused.is_empty()
      continue
    }

    classes = class_names(people).filter_map(name => model_class(people, name))
    expect refused.is_empty() and adjustment.classes == classes

    estimate = adjustment.estimate_total(record => person_of(record, people).y)
    model = model_estimate(sample, people, classes, basis)
    expect is_close(estimate.total, model.total) and estimate.borrowed == model.borrowed
    expect is_close(estimate.standard_error else -1.0, model.standard_error else -1.0)
  }
}

test "no weight is lost, invented or lowered, and no chance is changed" {
  basis = each(Basis.all)
  for seed in 0..400 {
    sample = random_sample(seed)
    people = random_people(sample, mixed, basis, seed)
    respondents = (adjust(sample, people, basis) catch _ { continue }).respondents
    answered = people.filter(person => person.outcome == :answered)
    expect respondents.map(one => (one.record, one.class))
      == answered.map(one => (one.record, one.class))

    for one in respondents {
      growth = one.adjusted_weight().times(one.record.chance)
      expect growth.numerator.compare(growth.denominator) >= 0
      expect Fraction.read("{one.adjusted_weight()}") == one.adjusted_weight()
    }

    for name in class_names(people) {
      carried = respondents.filter(one => one.class == name).map(one => {
        one.adjusted_weight().times(Fraction(person_of(one.record, people).x, 1))
      })

      expect exact_sum(carried) == weighted_size(those(people, name, [:answered, :missing]))
    }
  }
}

test "each weight's float is within one part in 10^12 of it, whatever its class" {
  basis = each(Basis.all)
  for seed in 0..400 {
    sample = random_sample(seed)
    people = random_people(sample, mixed, basis, seed)
    for one in (adjust(sample, people, basis) catch _ { continue }).respondents {
      expect (one.adjusted_weight_float() / one.adjusted_weight().to_float() - 1.0).abs() <= 1e-12
    }
  }
}

test "if everyone answered, the weights and the estimate are exactly the unadjusted ones" (
  seed: Int,
  basis: Basis,
) {
  sample = random_sample(seed)
  people = random_people(sample, [:answered], basis, seed)
  adjustment = adjust(sample, people, basis)
  expect adjustment.respondents.map(respondent => respondent.adjusted_weight())
    == sample.records.map(record => record.weight())
  for scale in [1.0, 1e-310, 1e140] {
    expect adjustment.estimate_total(record => scale * person_of(record, people).y)
      == sample.estimate_total(record => scale * person_of(record, people).y)
  }
}

// An adjustment's classes, factors and weights, and the classes that are refused.

import json
import multistage { Adjustment, AdjustmentError, Basis, Class, Fraction, Response, Sample }
import ../helpers/responses { adjusted, factors }
import ../helpers/samples { equal_sample, three_firms, three_schools }

fn weights(adjustment: Adjustment) -> List<Text> {
  adjustment.respondents.map(respondent => "{respondent.adjusted_weight()}")
}

test "the missing pass on their weight, and those out of scope don't" {
  drawn = equal_sample(5, 20)
  sample = each(drawn, json.decode<Sample>(json.encode(drawn)))
  adjustment = adjusted(sample, "10 missing 20 out missing")
  expect adjustment.classes
    == [Class { name: "all", factor: Fraction(2, 1), answered: 2, missing: 2, out_of_scope: 1 }]
  expect weights(adjustment) == ["8", "8"]

  records = adjustment.respondents.map(respondent => respondent.record)
  expect records == [drawn.records[0], drawn.records[2]]
  expect records.all(record => record.chance == Fraction(1, 4))
}

test "a sample that's all out of scope has no respondents, and a factor of 1" {
  adjustment = adjusted(equal_sample(5, 20), "out out out out out")
  expect adjustment.respondents.is_empty()
  expect adjustment.classes
    == [Class { name: "all", factor: Fraction(1, 1), answered: 0, missing: 0, out_of_scope: 5 }]
}

test "a class reaches across groups, and classes are in the order of their first records" {
  adjustment = adjusted(three_schools(), "20 25 missing missing 5 7", "girls boys")
  expect factors(adjustment) == ["girls 43/25", "boys 43/25"]
  expect weights(adjustment) == ["172/45", "172/45", "86/15", "86/15"]
  expect adjustment.respondents.map(respondent => respondent.class)
    == ["girls", "boys", "girls", "boys"]
}

test "a class with nobody missing has a factor of 1, however few answered" {
  expect factors(adjusted(three_schools(), "20 25 2 3 5 7", "girls boys")) == ["girls 1", "boys 1"]
  expect factors(adjusted(three_schools(), "20 25 out out 5 out", "A A B B D D"))
    == ["A 1", "B 1", "D 1"]
}

test "every class with someone missing and fewer than two answers is refused, in order" {
  basis = each(Basis.all)
  results = "20 25 missing missing 5 missing"
  expect adjusted(three_schools(), results, "A A B B D D", basis) fails :too_few_answers(["B", "D"])
  expect adjusted(
    three_schools(),
    "out missing 5 missing 1 2",
    "z a z z b b",
    basis,
  ) fails :too_few_answers(["z", "a"])
}

test "a refusal names its classes, even one whose text is empty" {
  expect "{AdjustmentError.too_few_answers(["B", ""])}"
    == `a class with anyone missing needs two who answered, and there are fewer in "B", ""`
}

test "a missing giant counts for more by size than by count, which is the default" {
  by_count = three_firms()
    .adjust(record => Response { outcome: if record.name() == "G" { :missing } else { :answered } })

  expect by_count.classes.map(class => class.factor) == [Fraction(11, 9)]
  by_size = adjusted(three_firms(), "missing 30 40", basis: :by_size)
  expect factors(by_size) == ["all 8/3"] and weights(by_size) == ["8", "4"]
}

test "classes are the same only if their texts are" {
  names = ["a", "A", "a ", "", "a"]
  adjustment = equal_sample(5, 5).adjust(record => Response {
    outcome: :answered,
    class: names[record.name().to_int() else panic("the names are digits")],
  })

  expect adjustment.classes.map(class => class.name) == ["a", "A", "a ", ""]
}

test "each record is asked about once, in order" {
  sample = three_schools()
  var asked = List<List<Text>>()
  _ = sample.adjust(record => {
    asked.push(record.path())
    Response { outcome: if asked.size == 3 { :missing } else { :answered }, class: record.name() }
  })

  expect asked == sample.records.map(record => record.path())
}

// A record's reported chance has to be exact, and its real one.

import multistage { Fraction, Sample, Stage, Unit, draw, draw_with }
import sim
import tasks
import ../helpers/generated {
  DeepList, MarkedSurvey, TinySurvey, deep_stages, deep_units, every_draw, member_paths,
}
import ../helpers/samples { equal_units, from_first_starts, group }

fn districts() -> List<Unit> {
  [
    Unit { name: "City", size: 90, parts: [group("Ash", 2, 2), group("Elm", 1, 3)] },
    Unit { name: "Hill", size: 1, parts: [group("Oak", 5, 4)] },
    Unit { name: "Vale", size: 2, parts: [group("Fir", 1, 1), group("Yew", 1, 3)] },
  ]
}

fn lines(sample: Sample) -> List<Text> {
  sample.records.map(record => {
    factors = record.steps.map(step => "{step.chance}").join(" * ")
    "{record.path().join(" ")}: {factors} = {record.chance}, weight {record.weight()}"
  })
}

test "three stages, worked by hand" {
  sample = draw_with(districts(), [Stage(2), Stage(1), Stage(2)], n => n - 1)
  expect lines(sample) == [
    "City Elm 1: 1 * 1/3 * 2/3 = 2/9, weight 9/2",
    "City Elm 2: 1 * 1/3 * 2/3 = 2/9, weight 9/2",
    "Vale Yew 1: 2/3 * 1/2 * 2/3 = 2/9, weight 9/2",
    "Vale Yew 2: 2/3 * 1/2 * 2/3 = 2/9, weight 9/2",
  ]
}

test "with fewer stages than levels, the records are groups" {
  sample = from_first_starts(districts(), [Stage(2), Stage(1)])
  expect sample.records.map(record => "{record.name()} {record.chance}") == ["Ash 2/3", "Oak 1/3"]
}

test "sizes that count the members give everybody the same weight" (seed: Int) {
  schools = [group("Ash", 10, 10), group("Elm", 25, 25), group("Oak", 30, 30), group("Yew", 35, 35)]
  sample = draw(schools, [Stage(2), Stage(4)], seed)
  expect sample.records.map(record => "{record.weight()}") == List.filled(8, "25/2")
}

// Wrapping it around would hide a source that favors some starts, such as one from 0 to n.
test "a start outside its range is a panic" {
  sim.allow_panics(1)
  start = each(-1, 3)
  expect tasks.isolated(
    () => draw_with(equal_units(3), [Stage(1)], _ => start)
  ) fails tasks.StopReport { .. }
}

test "a chance stays exact when it outgrows an Int" {
  most = Int.max_value()
  pupils = [Unit { name: "Ann" }, Unit { name: "Bo", size: most - 1 }]
  schools = [Unit { name: "Ash", parts: pupils }, group("Elm", most - 1, 1)]
  record = from_first_starts(schools, [Stage(1), Stage(1)]).records[0]
  expect "{record.weight()}" == "85070591730234615847396907784232501249"
}

// An exact total of probabilities, which keeps its own arithmetic apart from the package's.
data Tally { numerator: Int = 0, denominator: Int = 1 }

fn Tally.add(edit self, fraction: Fraction) {
  numerator = Int(fraction.numerator.to_u64() else panic("these fractions are short"))
  denominator = Int(fraction.denominator.to_u64() else panic("these fractions are short"))
  top = @numerator * denominator + numerator * @denominator
  bottom = @denominator * denominator
  @numerator = top / top.gcd(bottom)
  @denominator = bottom / top.gcd(bottom)
}

// Whether every member turns up, never twice in a sample, and exactly as often as its record says.
fn chances_are_real(units: [Unit], stages: [Stage]) -> Bool {
  draws = every_draw(units, stages)
  var real = Map<List<Text>, Tally>()
  for possible in draws {
    paths = possible.sample.records.map(record => record.path())
    if Set.of(paths).size < paths.size { return false }
    for path in paths { real.get_or_insert(path, Tally {}).add(possible.probability) }
  }

  Set.of(real.keys()) == Set.of(member_paths(units, stages.size))
    and draws.all(possible => possible.sample.records.all(record => {
      tally = real.get(record.path()) else return false
      record.chance == Fraction(tally.numerator, tally.denominator)
    }))
}

expect chances_are_real(districts(), [Stage(2), Stage(1), Stage(2)])

test "over every possible draw, each member's reported chance is its real one" (
  survey: TinySurvey,
) {
  expect chances_are_real(survey.units(), survey.stages())
}

test "whatever is marked, every member of an accepted design has the chance that's reported" (
  survey: MarkedSurvey,
) {
  expect chances_are_real(survey.units(), survey.stages())
}

test "over every possible draw of four stages with minimums, the chances are real" (
  lists: [DeepList; 4],
) {
  expect chances_are_real(deep_units(lists), deep_stages(lists))
}

test "in every possible draw, a stage's minimum applies to its own lists and to no others" {
  lists = List.filled_by(3, _ => DeepList { leading: 4, minimum: each(1, 2) })
  for possible in every_draw(deep_units(lists), deep_stages(lists)) {
    for depth, list in lists {
      small = possible.sample.records.filter(record => record.steps[depth].stratum == "small")
      expect small.size == list.minimum
    }
  }
}

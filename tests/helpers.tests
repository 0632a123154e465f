import multistage { Estimate, Fraction, Sample, Stage, Unit }
import random

pub fn is_close(a: F64, b: F64) -> Bool { (a - b).abs() <= 1e-9 * max(1.0, b.abs()) }

// A group of members of size 1, who are named 0, 1 and so on.
pub fn group(name: Str, size: Int, members: Size, stratum: Str = "") -> Unit {
  Unit { name, size, stratum, parts: List.filled_by(members, i => Unit { name: "{i}" }) }
}

// The schools in README.md's first example.
pub fn six_schools() -> List<Unit> {
  [
    school("Ash", "town", 600),
    school("Elm", "town", 100),
    school("Fir", "town", 150),
    school("Oak", "town", 50),
    school("Yew", "country", 120),
    school("Bay", "country", 180),
  ]
}

fn school(name: Str, stratum: Str, pupils: Size) -> Unit {
  parts = List.filled_by(pupils, i => Unit { name: "pupil {i + 1}" })
  Unit { name, stratum, size: pupils, parts }
}

// Members 0 and 2, each with a chance of 1/2.
pub fn two_of_four() -> Sample {
  multistage.draw_with(group("", 1, 4).parts, [Stage(2)], _ => 0)
}

// Draws from starts of 0. The measurements are in the order of the records.
pub fn estimate_from(units: [Unit], stages: [Stage], measurements: [F64]) -> Estimate {
  var left = measurements.reversed()
  multistage.draw_with(units, stages, _ => 0).estimate_total(_ => left.pop())
}

// One way in which a draw can go, and how likely that is.
pub data Outcome { sample: Sample, probability: Fraction }

// Draws from every possible series of random starts, turning them over as an odometer does.
pub fn every_outcome(units: [Unit], stages: [Stage]) -> List<Outcome> {
  var outcomes = List<Outcome>(), starts = List<Int>()
  loop {
    var ranges = List<Int>(), probability = Fraction(1, 1)
    sample = multistage.draw_with(units, stages, n => {
      if starts.size == ranges.size { starts.push(0) }
      ranges.push(n)
      probability = probability.times(Fraction(1, n))
      starts[ranges.size - 1]
    })

    outcomes.push(Outcome { sample, probability })
    while starts.last() is some(start) and start + 1 == ranges[starts.size - 1] { _ = starts.pop() }
    if starts.is_empty() { return outcomes }
    starts[starts.size - 1] += 1
  }
}

pub fn member_paths(units: [Unit], stages: Int) -> List<List<Text>> {
  if stages == 0 { return [[]] }
  units.flat_map(unit => member_paths(unit.parts, stages - 1).map(path => [unit.name] + path))
}

// A two-stage survey that's small enough to draw in every possible way.
pub type TinySize = Int where 1 <= it <= 4
pub type TinyCount = Int where 1 <= it <= 3
pub data TinyUnit { size: TinySize, is_rural: Bool }
pub data TinyGroup { unit: TinyUnit, members: List<TinyUnit> } where 1 <= members.size <= 3

pub data TinySurvey { groups: List<TinyGroup>, first: TinyCount, second: TinyCount }
  where 1 <= groups.size <= 4

fn TinyUnit.named(self, number: Int, take parts: List<Unit>) -> Unit {
  Unit { name: "{number}", size: @size, stratum: if @is_rural { "rural" } else { "urban" }, parts }
}

pub fn TinySurvey.units(self) -> List<Unit> {
  List.filled_by(@groups.size, i => {
    members = @groups[i].members
    @groups[i].unit.named(i, List.filled_by(members.size, j => members[j].named(j, [])))
  })
}

// A stage picks at least two if it has a list with both strata.
pub fn TinySurvey.stages(self) -> List<Stage> {
  first = strata_in(@groups.map(group => group.unit))
  second = @groups.map(group => strata_in(group.members)).max() else panic("there's a group")
  [Stage(max(@first, first)), Stage(max(@second, second))]
}

fn strata_in(units: [TinyUnit]) -> Int { Set.of(units.map(unit => unit.is_rural)).size }

// A tiny survey with a mark, or none, for each group and each of its members.
pub data MarkedSurvey { survey: TinySurvey, marks: [[Bool; 4]; 4] }

pub fn MarkedSurvey.units(self) -> List<Unit> {
  var groups = @survey.units()
  for i, edit unit in groups {
    unit.always_taken = @marks[i][0]
    for j, edit member in unit.parts { member.always_taken = @marks[i][j + 1] }
  }

  groups
}

// A sample size is raised only as far as a refusal asks, so the tightest designs are tried too.
pub fn MarkedSurvey.stages(self) -> List<Stage> {
  var stages = @survey.stages()
  loop {
    _ = multistage.draw(@units(), stages, 0) catch e {
      :sample_too_small(path, needed) = e else panic("a tiny survey has no other fault")
      stages[path.size].sample_size = needed
      continue
    }

    return stages
  }
}

// One stage of a deep survey that's small enough to draw in every possible way. It takes four of
// five units. Only the leading one has another such list below it, and the rest have one member.
pub data DeepList { leading: Position, minimum: Minimum }
pub type Position = Int where 0 <= it <= 4
pub type Minimum = Int where 1 <= it <= 2

pub fn deep_units(lists: [DeepList]) -> List<Unit> {
  list = lists.first() else return []

  // The small stratum gets one unit, or both if the minimum is 2.
  units = [("large", 2), ("small", 1), ("large", 1), ("small", 1), ("large", 3)]
  List.filled_by(units.size, i => Unit {
    name: "{i}",
    stratum: units[i].0,
    size: units[i].1,
    parts: if i == list.leading { deep_units(lists[1..]) } else { lone_member(lists.size - 1) },
  })
}

pub fn deep_stages(lists: [DeepList]) -> List<Stage> { lists.map(list => Stage(4, list.minimum)) }

pub fn lone_member(levels: Int) -> List<Unit> {
  if levels == 0 { [] } else { [Unit { name: "only", parts: lone_member(levels - 1) }] }
}

// Short lists with mixed strata and uneven sizes give every mix of certain, lone and other picks.
fn random_units(stages: [Stage], edit rng: random.Rng) -> List<Unit> {
  stage = stages.first() else return []
  strata = rng.between(1, stage.sample_size)
  List.filled_by(rng.between(1, 8), i => Unit {
    name: "{i}",
    size: rng.between(1, 3).pow(2),
    stratum: "{rng.below(strata)}",
    parts: random_units(stages[1..], edit rng),
  })
}

pub fn random_sample(seed: Int) -> Sample {
  var rng = random.new(seed)
  stages = List.filled_by(rng.between(1, 4), _ => Stage(rng.between(1, 4)))
  multistage.draw(random_units(stages, edit rng), stages, seed)
}

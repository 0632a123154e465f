// Generated surveys, and every way in which a draw can go.

import multistage { Fraction, Sample, Stage, Unit }
import random
import ./samples { lone_member }

// One way in which a draw can go, and how likely that is.
pub data PossibleDraw { sample: Sample, probability: Fraction }

// Draws from every possible series of random starts, turning them over as an odometer does.
pub fn every_draw(units: [Unit], stages: [Stage]) -> List<PossibleDraw> {
  var draws = List<PossibleDraw>(), starts = List<Int>()
  loop {
    var ranges = List<Int>(), probability = Fraction(1, 1)
    sample = multistage.draw_with(units, stages, n => {
      if starts.size == ranges.size { starts.push(0) }
      ranges.push(n)
      probability = probability.times(Fraction(1, n))
      starts[ranges.size - 1]
    })

    draws.push(PossibleDraw { sample, probability })
    while starts.last() is some(start) and start + 1 == ranges[starts.size - 1] { _ = starts.pop() }
    if starts.is_empty() { return draws }
    starts[starts.size - 1] += 1
  }
}

pub fn member_paths(units: [Unit], stages: Int) -> List<List<Text>> {
  if stages == 0 { return [[]] }
  units.flat_map(unit => member_paths(unit.parts, stages - 1).map(path => [unit.name] + path))
}

// A two-stage survey that's small enough to draw in every possible way.
pub type TinySize = Int where 1 <= it <= 4
pub type TinyCount = Int where 1 <= it <= 3
pub data TinyUnit { size: TinySize, is_rural: Bool }
pub data TinyGroup { unit: TinyUnit, members: List<TinyUnit> } where 1 <= members.size <= 3

pub data TinySurvey { groups: List<TinyGroup>, first: TinyCount, second: TinyCount }
  where 1 <= groups.size <= 4

fn TinyUnit.named(self, number: Int, take parts: List<Unit>) -> Unit {
  Unit { name: "{number}", size: @size, stratum: if @is_rural { "rural" } else { "urban" }, parts }
}

pub fn TinySurvey.units(self) -> List<Unit> {
  List.filled_by(@groups.size, i => {
    members = @groups[i].members
    @groups[i].unit.named(i, List.filled_by(members.size, j => members[j].named(j, [])))
  })
}

// A stage picks at least two if it has a list with both strata.
pub fn TinySurvey.stages(self) -> List<Stage> {
  first = strata_in(@groups.map(group => group.unit))
  second = @groups.map(group => strata_in(group.members)).max() else panic("there's a group")
  [Stage(max(@first, first)), Stage(max(@second, second))]
}

fn strata_in(units: [TinyUnit]) -> Int { Set.of(units.map(unit => unit.is_rural)).size }

// A tiny survey with a mark, or none, for each group and each of its members.
pub data MarkedSurvey { survey: TinySurvey, marks: [[Bool; 4]; 4] }

pub fn MarkedSurvey.units(self) -> List<Unit> {
  var groups = @survey.units()
  for i, edit unit in groups {
    unit.always_taken = @marks[i][0]
    for j, edit member in unit.parts { member.always_taken = @marks[i][j + 1] }
  }

  groups
}

// A sample size is raised only as far as a refusal asks, so the tightest designs are tried too.
pub fn MarkedSurvey.stages(self) -> List<Stage> {
  var stages = @survey.stages()
  loop {
    _ = multistage.draw(@units(), stages, 0) catch e {
      :sample_too_small(path, needed) = e else panic("a tiny survey has no other fault")
      stages[path.size].sample_size = needed
      continue
    }

    return stages
  }
}

// One stage of a deep survey that's small enough to draw in every possible way. It takes four of
// five units. Only the leading one has another such list below it, and the rest have one member.
pub data DeepList { leading: Position, minimum: Minimum }
pub type Position = Int where 0 <= it <= 4
pub type Minimum = Int where 1 <= it <= 2

pub fn deep_units(lists: [DeepList]) -> List<Unit> {
  list = lists.first() else return []

  // The small stratum gets one unit, or both if the minimum is 2.
  units = [("large", 2), ("small", 1), ("large", 1), ("small", 1), ("large", 3)]
  List.filled_by(units.size, i => Unit {
    name: "{i}",
    stratum: units[i].0,
    size: units[i].1,
    parts: if i == list.leading { deep_units(lists[1..]) } else { lone_member(lists.size - 1) },
  })
}

pub fn deep_stages(lists: [DeepList]) -> List<Stage> { lists.map(list => Stage(4, list.minimum)) }

// What random lists are made of. A unit has one of the sizes, times the scale of its stratum.
pub data Mix { most_units: Int, sizes: List<Int>, scales: List<Int> }

// There's a level for each item of `most_strata`. A list's strata are mixed together.
pub fn random_units(mix: Mix, most_strata: [Int], edit rng: random.Rng) -> List<Unit> {
  most = most_strata.first() else return []
  strata = rng.between(1, most)
  List.filled_by(rng.between(1, mix.most_units), i => {
    size = mix.sizes[rng.below(mix.sizes.size)]
    stratum = rng.below(strata)
    parts = random_units(mix, most_strata[1..], edit rng)
    Unit { name: "{i}", size: size * mix.scales[stratum], stratum: "{stratum}", parts }
  })
}

// Short lists with uneven sizes give every mix of certain, lone and other picks.
pub fn random_sample(seed: Int) -> Sample {
  var rng = random.new(seed)
  stages = List.filled_by(rng.between(1, 4), _ => Stage(rng.between(1, 4)))
  mix = Mix { most_units: 8, sizes: [1, 4, 9], scales: [1, 1, 1, 1] }
  multistage.draw(random_units(mix, stages.map(stage => stage.sample_size), edit rng), stages, seed)
}

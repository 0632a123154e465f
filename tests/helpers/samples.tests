// Small hierarchies and samples that several files use.

import multistage { Sample, Stage, Unit }

// Units of size 1, which are named 0, 1 and so on.
pub fn equal_units(count: Size) -> List<Unit> { List.filled_by(count, i => Unit { name: "{i}" }) }

// Units that are named A, B, C and so on. `marked` has the letters of those that are always taken.
pub fn lettered(sizes: [Int], marked: Str = "") -> List<Unit> {
  List.filled_by(sizes.size, i => {
    name = "ABCDEFG"[i..=i]
    Unit { name, size: sizes[i], always_taken: marked.contains(name) }
  })
}

// Units of one size that are named N1, N2 and so on, in a stratum that's named N.
pub fn numbered(stratum: Str, count: Size, size: Int, always_taken: Bool = false) -> List<Unit> {
  List.filled_by(count, i => Unit { name: "{stratum}{i + 1}", size, stratum, always_taken })
}

pub fn group(name: Str, size: Int, members: Size, stratum: Str = "") -> Unit {
  Unit { name, size, stratum, parts: equal_units(members) }
}

pub fn lone_member(levels: Int) -> List<Unit> {
  if levels == 0 { [] } else { [Unit { name: "only", parts: lone_member(levels - 1) }] }
}

// From starts of 0, three picks are A, B and D, with chances of 9/10, 1/2 and 3/5.
pub fn five_groups(members: Size) -> List<Unit> {
  sizes = [("A", 9), ("B", 5), ("C", 4), ("D", 6), ("E", 6)]
  sizes.map(((name, size)) => group(name, size, members))
}

// The schools in README.md's first example.
pub fn six_schools() -> List<Unit> {
  [
    school("Ash", "town", 600),
    school("Elm", "town", 100),
    school("Fir", "town", 150),
    school("Oak", "town", 50),
    school("Yew", "country", 120),
    school("Bay", "country", 180),
  ]
}

fn school(name: Str, stratum: Str, pupils: Size) -> Unit {
  parts = List.filled_by(pupils, i => Unit { name: "pupil {i + 1}" })
  Unit { name, stratum, size: pupils, parts }
}

// Draws from starts of 0, so that the picks can be worked out by hand.
pub fn from_first_starts(units: [Unit], stages: [Stage]) -> Sample {
  multistage.draw_with(units, stages, _ => 0)
}

// Shows each record's path and chance, from starts of 0.
pub fn picks(units: [Unit], stages: [Stage]) -> Text {
  records = from_first_starts(units, stages).records
  records.map(record => "{record.path().join(" ")} {record.chance}").join(", ")
}

// Two of four are members 0 and 2, each with a chance of 1/2.
pub fn equal_sample(sample_size: Int, units: Size) -> Sample {
  from_first_starts(equal_units(units), [Stage(sample_size)])
}

// Two pupils from each of schools A, B and D.
pub fn three_schools() -> Sample { from_first_starts(five_groups(4), [Stage(3), Stage(2)]) }

// G, A and C, with weights of 1, 3 and 3/2.
pub fn three_firms() -> Sample {
  sizes = [("G", 100), ("A", 10), ("B", 20), ("C", 20), ("D", 10)]
  from_first_starts(sizes.map(((name, size)) => Unit { name, size }), [Stage(3)])
}

// Four units with 1, 2, 3 and 4 times this size, each of which has the same parts.
pub fn one_to_four(size: Int, parts: [Unit] = []) -> List<Unit> {
  List.filled_by(4, i => Unit { name: "{i + 1}", size: (i + 1) * size, parts })
}

// Sizes for `one_to_four`. The last makes the total 3/4 of the largest Int, where a start that's
// taken as the remainder of a random word is far from even.
pub const magnitudes = [1, 1_000_003, 1_000_000_000_039, Int.max_value() / 40 * 3]

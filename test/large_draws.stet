// Samples a million members in the shapes that strain each part of the package.
import json
import multistage { Sample, Stage, Unit }

fn members(count: Size) -> List<Unit> { List.filled_by(count, i => Unit { name: "{i}" }) }

fn groups(count: Size, parts: [Unit]) -> List<Unit> {
  List.filled_by(count, i => Unit { name: "{i}", size: 1 + i % 17, parts })
}

// Measuring each first-stage unit by its size has to give the total size, whatever was picked.
fn time_drawing(title: Str, units: [Unit], stages: [Stage], records: Int, members_in_each: Int) {
  started = Clock.monotonic()
  sample = multistage.draw(units, stages, 1)
  drawn = Clock.monotonic()
  estimate = sample.estimate_total(record => F64(record.steps[0].size) / F64(members_in_each))
  estimated = Clock.monotonic()
  Console.print("{title}: drawn in {drawn - started}, estimated in {estimated - drawn}")

  total = F64(units.sum(unit => unit.size))
  if sample.records.size != records { panic("the sample has the wrong size") }
  if (estimate.total - total).abs() > total * 1e-9 { panic("the estimate is wrong") }
  if json.decode<Sample>(json.encode(sample)) != sample { panic("the sample didn't read back") }
}

fn main() {
  three_stages = groups(1000, groups(20, members(50)).map(school => Unit { ..school, size: 1 }))
  time_drawing("three stages", three_stages, [Stage(500), Stage(10), Stage(20)], 100_000, 1000)

  var many_strata =
    List.filled_by(1_000_000, i => Unit { name: "{i}", size: 1 + i % 17, stratum: "{i % 50_000}" })
  time_drawing("many strata", many_strata, [Stage(200_000)], 200_000, 1)

  // Each pass makes more of these certain.
  skewed = List.filled_by(1_000_000, i => Unit { name: "{i}", size: 1 << (i % 44) })
  time_drawing("skewed sizes", skewed, [Stage(900_000)], 900_000, 1)

  // Each stratum has at most seven marks, and needs one more place than that.
  for i, edit unit in many_strata { unit.always_taken = i % 3 == 0 }
  time_drawing("many marks", many_strata, [Stage(400_000)], 400_000, 1)
}

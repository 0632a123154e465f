// Gives each draw random numbers of its own, so that one seed can serve a whole study.

import random
import xxh
import ./design { Stage, Unit }

// The generator comes from a hash of the seed, the stages and every unit that they could pick, so
// its numbers repeat neither a different draw's nor those that the caller got from the seed. Each
// list and text follows its length, so that different draws never hash the same text. Any change to
// that text changes every seed's sample.
pub fn generator(units: [Unit], stages: [Stage], seed: Int) -> random.Rng {
  var hash = xxh.Xxh64.new()
  hash.add("multistage draw {seed},{stages.size}:")
  for stage in stages { hash.add("{stage.sample_size},{stage.minimum_per_stratum};") }
  add_lists(edit hash, units, stages)
  random.new(hash.digest())
}

// Marks are left out, so that marking a unit that's certain anyway changes nothing.
fn add_lists(edit hash: xxh.Xxh64, units: [Unit], stages: [Stage]) {
  if stages.is_empty() { return }
  hash.add("{units.size}:")
  for unit in units {
    hash.add("{unit.name.size}:{unit.name}{unit.stratum.size}:{unit.stratum}{unit.size};")
    add_lists(edit hash, unit.parts, stages[1..])
  }
}

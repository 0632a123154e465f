// A chosen member, with the steps that led to it.

import big { Nat }
import ./fraction { Fraction }

// The unit that one stage picked, and the chance that it had once its group had been picked.
pub data Step { name: Text, stratum: Text, size: Int, chance: Fraction }
  where size >= 1 and chance.numerator.compare(chance.denominator) <= 0

// There's a step for each stage, and `chance` is the chance of being in the sample.
pub type Record { pub readonly steps: List<Step>, pub readonly chance: Fraction }
  where steps.size >= 1
  // The inclusion chance is exactly the product of the stage chances.
  claim @chance.has_value(numerators(@steps), denominators(@steps))

pub Record is Equal

pub spec fn numerators(steps: [Step]) -> Int {
  last = steps.last() else return 1
  numerators(steps[..steps.size - 1]) * last.chance.numerator.value()
}

pub spec fn denominators(steps: [Step]) -> Int {
  last = steps.last() else return 1
  denominators(steps[..steps.size - 1]) * last.chance.denominator.value()
}

pub fn from_steps(take steps: List<Step>) -> Record {
  require steps.size >= 1
  claim result.steps == old steps

  // Reducing is far slower than multiplying, so it's only done once.
  var numerator = Nat.from_u64(1), denominator = Nat.from_u64(1)
  for i, step in steps {
    invariant numerator.value() == numerators(steps[..i])
    invariant denominator.value() == denominators(steps[..i])

    numerator = numerator.mul(step.chance.numerator)
    denominator = denominator.mul(step.chance.denominator)
  }

  Record { steps, chance: fraction.reduced(numerator, denominator) }
}

// Returns how many members this record stands for, which is 1 over its chance.
pub fn Record.weight(self) -> Fraction {
  claim result.has_value(denominators(@steps), numerators(@steps))

  @chance.reciprocal()
}

// Returns the member's own name, which another group may use too.
pub fn Record.name(self) -> Str { @steps[@steps.size - 1].name }

// Returns the names from the top list down to the member, which no other record has.
pub fn Record.path(self) -> List<Text> {
  claim result == names(@steps)

  @steps.map(step => step.name)
}

pub spec fn names(steps: [Step]) -> [Text] { steps.map(step => step.name) }

// A group or a member in a list of records, known by the position of its first record and of its
// step in that record. Places sort into the hierarchy's order, with a group before its parts.
pub data Place { record: Int, depth: Int }

pub Place is Ordered

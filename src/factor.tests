import ./record { Step }

type Small = Int where 1 <= it <= 6

// Its weight is (extra + parts - 1) / parts, which is a whole number of sixtieths.
data Member { parts: Small, extra: Small, size: Small, outcome: Outcome }

fn Member.sixtieths(self) -> Int { (@extra + @parts - 1) * 60 / @parts }

fn Member.case(self) -> Case {
  group = Step { name: "group", stratum: "", size: 7 * @extra, chance: Fraction(1, 1) }
  own = Step { ..group, size: @size, chance: Fraction(60, @sixtieths()) }
  Case { record: record.from_steps([group, own]), outcome: @outcome, class: "" }
}

test "a factor is the ratio of the two sums, in lowest terms" (
  first: Member,
  others: List<Member>,
  basis: Basis,
) {
  members = [Member { ..first, outcome: :answered }] + others
  var answered = 0, in_scope = 0
  for member in members {
    amount = member.sixtieths() * if basis == :by_size { member.size } else { 1 }
    if member.outcome == :answered { answered += amount }
    if member.outcome != :out_of_scope { in_scope += amount }
  }

  expect of_class(members.map(member => member.case()), basis) == Fraction(in_scope, answered)
}

test "the factor is 1 if nobody is missing, even if nobody answered" {
  closed = Member { parts: 2, extra: 4, size: 3, outcome: :out_of_scope }
  expect of_class([closed.case()], each(Basis.all)) == Fraction(1, 1)
}

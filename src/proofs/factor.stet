// Shows that adding fractions by halves gives the same sums as adding them one at a time.

part of factor

spec fn is_sum(top: Nat, bottom: Nat, cases: [Case], outcome: Outcome, basis: Basis) -> Bool {
  top.value() * sum_denominator(cases) == sum_numerator(cases, outcome, basis) * bottom.value()
}

spec fn Sums.are_of(self, cases: [Case], basis: Basis) -> Bool {
  @denominator.value() > 0
    and is_sum(@answered, @denominator, cases, :answered, basis)
    and is_sum(@missing, @denominator, cases, :missing, basis)
}

// Whether n/d is a/b + c/e.
spec fn adds(n: Nat, d: Nat, a: Nat, b: Nat, c: Nat, e: Nat) -> Bool {
  n.value() * b.value() * e.value() == (a.value() * e.value() + c.value() * b.value()) * d.value()
}

spec fn Sums.is_total_of(self, a: Sums, b: Sums) -> Bool {
  @denominator.value() > 0
    and adds(@answered, @denominator, a.answered, a.denominator, b.answered, b.denominator)
    and adds(@missing, @denominator, a.missing, a.denominator, b.missing, b.denominator)
}

proof fn sum_of_none(cases: [Case], outcome: Outcome, basis: Basis) {
  require not cases.any(case => case.outcome == outcome)
  claim sum_numerator(cases, outcome, basis) == 0

  if cases.size > 0 { sum_of_none(cases[..cases.size - 1], outcome, basis) }
}

proof fn sum_splits(a: [Case], b: [Case], outcome: Outcome, basis: Basis) {
  claim sum_denominator(a + b) == sum_denominator(a) * sum_denominator(b)
  claim sum_numerator(a + b, outcome, basis)
    == sum_numerator(a, outcome, basis) * sum_denominator(b)
      + sum_numerator(b, outcome, basis) * sum_denominator(a)

  if b.size > 0 { sum_splits(a, b[..b.size - 1], outcome, basis) }
}

// If n/d is a/b + c/e, and a/b is p/q, then n/d is p/q + c/e.
proof fn replace_term(n: Int, d: Int, a: Int, b: Int, c: Int, e: Int, p: Int, q: Int) {
  require b > 0, n * b * e == (a * e + c * b) * d, a * q == p * b
  claim n * q * e == (p * e + c * q) * d
}

proof fn parts_add_up(
  n: Nat,
  d: Nat,
  a: Nat,
  b: Nat,
  c: Nat,
  e: Nat,
  left: [Case],
  right: [Case],
  outcome: Outcome,
  basis: Basis,
) {
  require b.value() > 0, e.value() > 0, adds(n, d, a, b, c, e)
  require is_sum(a, b, left, outcome, basis), is_sum(c, e, right, outcome, basis)
  claim is_sum(n, d, left + right, outcome, basis)

  spec p = sum_numerator(left, outcome, basis)
  spec q = sum_denominator(left)
  spec r = sum_numerator(right, outcome, basis)
  spec s = sum_denominator(right)

  // The left half's a/b is p/q, so n/d is p/q + c/e.
  replace_term(n.value(), d.value(), a.value(), b.value(), c.value(), e.value(), p, q)

  // Doing the same for the right half gives p/q + r/s, which is the sum of the whole list.
  replace_term(n.value(), d.value(), c.value(), e.value(), p, q, r, s)
  sum_splits(left, right, outcome, basis)
}

proof fn halves_add_up(
  both: Sums,
  a: Sums,
  b: Sums,
  cases: [Case],
  left: [Case],
  right: [Case],
  basis: Basis,
) {
  require cases == left + right,
    both.is_total_of(a, b),
    a.are_of(left, basis),
    b.are_of(right, basis)
  claim both.are_of(cases, basis)

  parts_add_up(
    both.answered, both.denominator, a.answered, a.denominator, b.answered, b.denominator, left,
    right, :answered, basis,
  )
  parts_add_up(
    both.missing, both.denominator, a.missing, a.denominator, b.missing, b.denominator, left, right,
    :missing, basis,
  )
}

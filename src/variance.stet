// Approximates the variance of an estimated total, from the last stage up.
//
// One systematic sample can't give an unbiased estimate of its own variance, so this treats each
// list as if it were in random order, and uses Deville's approximation or Brewer's.

import math
import ./record { Place, Step }

// A record's steps, and its measurement times its weight.
pub data Weighted { steps: [Step], value: F64 }

// The standard error of a total, and each unit whose borrowed variance counts in it.
pub data StandardError { value: F64, borrowed: List<Place> }

// Adds the variances of two errors.
pub fn StandardError.plus(self, other: StandardError) -> StandardError {
  StandardError { value: @value.hypot(other.value), borrowed: @borrowed + other.borrowed }
}

// A record's position in the sample, its steps, and its weighted measurement once that's scaled up.
type Scaled { position: Int, steps: [Step], value: F64 }

// The variance of the total from one list, and each unit in or below that list whose borrowed
// variance counts in it.
type Variance { value: F64 = 0.0, borrowed: List<Place> = [] }

// A chosen unit, with the total of its records' values, and the variance that the later stages add
// to that total, if they can tell.
type Subtotal { place: Place, step: read Step, total: F64, within: Variance? }

// Returns the standard error of the records' total, or none if it can't be told.
pub fn standard_error(records: [Weighted]) -> StandardError? {
  // The squares of tiny values would be 0, so they're scaled up by a power of 2, which is exact.
  largest = records.max_by(record => record.value.abs()) else panic("a sample has a record")
  power = max(0, -largest.value.frexp().1)
  scaled = List.filled_by(records.size, i => {
    Scaled { position: i, steps: records[i].steps, value: records[i].value.ldexp(power) }
  })

  variance = try of_list(scaled, 0)
  StandardError { value: variance.value.sqrt().ldexp(-power), borrowed: variance.borrowed }
}

// Returns the variance of the total of the records from a list that's `depth` stages down, or none
// if it can't be told.
fn of_list(records: [Scaled], depth: Int) -> Variance? {
  if depth == records[0].steps.size { return Variance {} }
  units = records.chunks_by(record => record.steps[depth].name[..]).map(run => Subtotal {
    place: Place { record: run[0].position, depth },
    step: run[0].steps[depth],
    total: math.sum_of(run, record => record.value),
    // allow(may-not-terminate): each call goes a step further down every record.
    within: of_list(run, depth + 1),
  })

  of_units(units)
}

// A list's only pick has nothing to be compared with, and nothing to borrow from. So unless it was
// certain, the list gives no error.
fn of_units(take units: List<Subtotal>) -> Variance? {
  if units.size >= 2 { return of_several(units) }
  if units[0].is_certain() { units[0].within } else { none }
}

// The order of these additions decides an error's last digits.
fn of_several(units: [Subtotal]) -> Variance {
  var variance = Variance {}, lone_strata = Set<Str>()
  for stratum, peers in uncertain_by_stratum(units) {
    if peers.size == 1 { lone_strata.add(stratum) } else { variance.value += of_stratum(peers) }
  }

  pooled = variance_per_size(units)
  for unit in units {
    match unit.source(lone_strata) {
      :peers => {}
      :own_sample(value) => variance.value += value
      :borrowed => {
        variance.value += contribution(unit, pooled * unit.size_represented().powi(2))
        variance.borrowed.push(unit.place)
      }
    }

    if unit.within is some(within) { variance.borrowed.extend(within.borrowed) }
  }

  variance
}

// Returns each stratum's uncertain picks, which are each other's peers.
fn uncertain_by_stratum(units: [Subtotal]) -> Map<Str, List<Subtotal>> {
  var strata = Map<Str, List<Subtotal>>()
  for unit in units {
    if not unit.is_certain() { strata.get_or_insert(unit.step.stratum, []).push(unit) }
  }

  strata
}

// Where a pick's part of the variance comes from. With peers, it's counted in its stratum's.
type Source = peers | own_sample(F64) | borrowed

// A lone pick has to borrow, and so does a certain group whose own sample gives no error.
fn Subtotal.source(self, lone_strata: Set<Str>) -> Source {
  if @is_certain() {
    if @within is some(within) { :own_sample(within.value) } else { :borrowed }
  } else {
    if lone_strata.has(@step.stratum) { :borrowed } else { :peers }
  }
}

// Returns the variance that a stratum's uncertain picks add, if there are two or more.
fn of_stratum(peers: [Subtotal]) -> F64 {
  var later_stages = 0.0
  for unit in peers {
    within = unit.within else return brewer(peers)
    later_stages += unit.step.chance.to_float() * within.value
  }

  deville(peers) + later_stages
}

// This is Σ c (t - m)² / (1 - Σ a²), where t is a unit's total, c is its chance of being left out,
// a is c / Σ c, and m is Σ a t. One a can be so near 1 that subtracting it would lose every digit,
// so the divisor is added up as 2 a a' for each pair, and totals are measured from that unit's.
fn deville(peers: [Subtotal]) -> F64 {
  cs = peers.map(unit => unit.chance_left_out())
  sum = math.sum(cs)
  origin = peers[cs.find_max_by(c => c) else panic("there are peers")].total
  var mean = 0.0, divisor = 0.0, earlier_shares = 0.0
  for i, unit in peers {
    share = cs[i] / sum
    mean += share * (unit.total - origin)
    divisor += 2.0 * share * earlier_shares
    earlier_shares += share
  }

  math.sum_of_pairs(cs, peers, (c, unit) => {
    deviation = unit.total - origin - mean
    c / divisor * deviation * deviation
  })
}

// This subtracts before it rounds, since a chance near 1 rounds to 1. A result that's too small for
// a float, which only a hand-written file can give, is rounded up so that it can be divided by.
fn Subtotal.chance_left_out(self) -> F64 {
  chance = @step.chance
  whole = chance.denominator.to_integer()
  rest = whole.sub(chance.numerator.to_integer()).divide_to_float(whole)
    else panic("a chance is at most 1")
  max(rest, F64.smallest_normal())
}

// This covers the later stages too.
fn brewer(peers: [Subtotal]) -> F64 {
  count = F64(peers.size)
  mean = math.sum_of(peers, unit => unit.total) / count
  math.sum_of(
    peers,
    unit => contribution(unit, (unit.total - mean).powi(2) * count / (count - 1.0)),
  )
}

// A unit that has no peers in its stratum is taken to vary as much, for its size, as all the chosen
// units in its list do. For equal strata with one unit each, that's the collapsed strata estimate.
fn variance_per_size(units: [Subtotal]) -> F64 {
  require units.size >= 2

  ratios = units.map(unit => unit.total / unit.size_represented())
  mean = math.sum(ratios) / F64(ratios.size)
  math.sum_of(ratios, ratio => (ratio - mean).powi(2)) / F64(ratios.size - 1)
}

fn Subtotal.size_represented(self) -> F64 { F64(@step.size) / @step.chance.to_float() }

fn Subtotal.is_certain(self) -> Bool { @step.chance.is_one() }

// `spread` is what the unit would add to the variance if units were drawn with replacement. It
// already covers the later stages, so it stands alone where they can't tell. Otherwise it counts
// for less the likelier the unit was.
//
// Unlike `chance_left_out`, this rounds the chance before it subtracts. That would ruin `deville`,
// which divides by such differences, but here it only loses about 10^-16 of the spread. Subtracting
// first would change the digits of errors that users already have.
fn contribution(unit: Subtotal, spread: F64) -> F64 {
  within = unit.within else return spread
  chance = unit.step.chance.to_float()
  (1.0 - chance) * spread + chance * within.value
}

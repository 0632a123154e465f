// Shares a sample among strata.

import ./proportional { Measure }

// A stratum's total size, and the fewest and the most units that may be picked from it.
pub data Limits { size: Measure, least: Size, most: Size } where least <= most

// A stratum's bid for one more unit, when it has `share` so far.
type Bid { stratum: Size, size: Measure, share: Size }

// Returns how many units to pick from each stratum. Each starts with its least, and the rest are
// handed out one at a time by Webster's method, which rounds proportional shares to the nearest
// whole numbers that still add up.
pub fn allocate(strata: [Limits], sample_size: Size) -> List<Size> {
  require strata.sum(stratum => stratum.least) <= sample_size <= strata.sum(stratum => stratum.most)
  claim result.size == strata.size and result.sum() == sample_size
  claim every i, stratum in strata { stratum.least <= result[i] <= stratum.most }

  var shares = strata.map(stratum => stratum.least), bids = Heap<Bid>()
  for i, stratum in strata {
    bids.push(Bid { stratum: i, size: stratum.size, share: stratum.least }, outbids)
  }

  var left = sample_size - shares.sum()
  while left > 0 {
    invariant shares.size == strata.size and shares.sum() + left == sample_size

    bid = bids.pop(outbids) else panic("the strata have room for the whole sample")
    if shares[bid.stratum] == strata[bid.stratum].most { continue }
    shares[bid.stratum] += 1
    left -= 1
    bids.push(Bid { ..bid, share: shares[bid.stratum] }, outbids)
  }

  shares
}

// The higher `size / (share + 1/2)` wins, and a tie goes to the stratum that's listed first.
fn outbids(bid: Bid, other: Bid) -> Bool {
  lead = i128(bid.size) * (2 * other.share + 1) - i128(other.size) * (2 * bid.share + 1)
  lead > 0 or (lead == 0 and bid.stratum < other.stratum)
}

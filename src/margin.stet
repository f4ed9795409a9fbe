// How far a crop's true shares may be from its sample's. The low and high shares are the ends of a
// Wilson score interval, rounded outward to 0.1%.

pub type Margin = Decimal(2) where 0 < it <= 5  // in standard errors
pub type Thousandths = Int where 0 <= it <= 1000

// A group has `count` of every `total` fruit.
pub data Share { count: Size, total: Size } where count <= total, total > 0

pub fn Share.fraction(self) -> F64 { F64(@count) / F64(@total) }

// Whether n × (p − s)² ≥ Z² × p × (1 − p), where s is `count` of n, with the fractions multiplied
// out. p is in thousandths, and Z in hundredths.
spec fn is_far_enough(p: Int, z: Int, count: Int, n: Int) -> Bool {
  100 * 100 * (p * n - 1000 * count) * (p * n - 1000 * count) >= z * z * p * (1000 - p) * n
}

spec fn is_far_above(p: Int, margin: Margin, count: Int, total: Int) -> Bool {
  p * total > 1000 * count and is_far_enough(p, margin.units, count, total)
}

spec fn is_far_below(p: Int, margin: Margin, count: Int, total: Int) -> Bool {
  p * total < 1000 * count and is_far_enough(p, margin.units, count, total)
}

// The claims go by these two, and the planner by `high_share` and `low_share`.
pub spec fn first_far_above(margin: Margin, count: Int, total: Int) -> Int {
  claim if count <= total { result * total >= 1000 * count }

  range_list(0, 1001).find_where(p => is_far_above(p, margin, count, total)) else 1000
}

pub spec fn last_far_below(margin: Margin, count: Int, total: Int) -> Int {
  claim if count == 0 and total > 0 { result == 0 }

  range_list(0, 1001).find_last_where(p => is_far_below(p, margin, count, total)) else 0
}

// The share of the belt that a group's outlets have to be able to take.
pub fn peak_share(margin: Margin?, count: Size, total: Size) -> Share {
  given = margin else return Share { count, total }
  Share { count: high_share(given, count, total), total: 1000 }
}

// The most of a crop that's allowed for, if `count` of its `total` sampled fruit are in a group.
pub fn high_share(margin: Margin, count: Size, total: Size) -> Thousandths {
  require count <= total, total > 0
  claim result == first_far_above(margin, count, total) by {
    prove range_list(0, 1001)[result] == result
  }

  claim result * total >= 1000 * count

  for share in 1000 * count / total + 1..1000 {
    invariant every p in 0..share { not is_far_above(p, margin, count, total) }

    if is_ruled_out(share, margin, count, total) { return share }
  }

  1000
}

// The least of it that's counted on.
pub fn low_share(margin: Margin, count: Size, total: Size) -> Thousandths {
  require count <= total, total > 0
  claim result == last_far_below(margin, count, total) by {
    prove range_list(0, 1001)[result] == result
  }

  claim result * total <= 1000 * count

  for share in reverse 1..(1000 * count).ceil_div(total) {
    invariant every p in share..1001 { not is_far_below(p, margin, count, total) }

    if is_ruled_out(share, margin, count, total) { return share }
  }

  0
}

// Whether the sample would be off by the margin or more, if this were the true share.
fn is_ruled_out(share: Thousandths, margin: Margin, count: Size, total: Size) -> Bool {
  claim result == is_far_enough(share, margin.units, count, total)

  gap = 100 * (i128(share) * total - i128(count) * 1000)
  variance = i128(share) * (1000 - share) * total
  gap * gap >= variance * margin.units * margin.units
}

// How fast the belt can run for a crop on a set of lanes, and what each outlet then gets.
import ./crop { Kind, Mix }
import ./layout { Destination, Lane, capacity, destination, total_rate }
import ./line { Line, Rate }
import ./margin { Margin, first_far_above, peak_share }

pub type Bottleneck = belt | outlets(Destination)

pub data Pace { belt_rate: Rate, bottleneck: Bottleneck }

// How many of the sampled fruit would be dropped at a destination. The bins get whatever the tables
// don't, so none is left out. The claims go by this, and the planner by `sampled`.
pub spec fn share(mix: Mix, lanes: [Lane], to: Destination) -> Int {
  match to {
    :tables(kind) => mix.count(kind)
    :bins => mix.total - at_tables(mix, lanes)
  }
}

// The sampled fruit of the kinds that have a lane. A kind that has several is counted once.
pub spec fn at_tables(mix: Mix, lanes: [Lane]) -> Int {
  claim result >= 0

  last = lanes.last() else return 0
  others = lanes[..lanes.size - 1]
  is_counted = any lane in others { lane.kind == last.kind }
  at_tables(mix, others) + if is_counted { 0 } else { mix.count(last.kind) }
}

pub fn sampled(mix: Mix, lanes: [Lane], to: Destination) -> Int {
  claim result == share(mix, lanes, to)

  proof at_tables_by_kind(mix, mix.kinds(), lanes)
  match to {
    :tables(kind) => mix.count(kind)
    :bins => mix.total
      - mix.kinds().filter(kind => destination(lanes, kind) != :bins).sum(kind => mix.count(kind))
  }
}

// A destination is allowed this many of every `out_of` fruit. That's its high share if there's a
// margin, and otherwise its sampled share.
spec fn allowed(mix: Mix, lanes: [Lane], to: Destination, margin: Margin?) -> Int {
  claim result * mix.total >= share(mix, lanes, to) * out_of(mix, margin)

  count = share(mix, lanes, to)
  if margin is some(given) { first_far_above(given, count, mix.total) } else { count }
}

spec fn out_of(mix: Mix, margin: Margin?) -> Int {
  if margin is none { mix.total } else { 1000 }
}

// Whether a destination's share of the belt is more than its outlets can take.
pub spec fn floods(
  line: Line,
  mix: Mix,
  lanes: [Lane],
  to: Destination,
  belt_rate: Int,
  margin: Margin?,
) -> Bool {
  belt_rate * allowed(mix, lanes, to, margin) > total_rate(line, lanes, to) * out_of(mix, margin)
}

// Whether the belt can run at this rate, and floods neither the bins nor a table that's in use.
pub spec fn is_safe(line: Line, mix: Mix, lanes: [Lane], belt_rate: Int, margin: Margin?) -> Bool {
  belt_rate <= line.belt_rate
    and not floods(line, mix, lanes, :bins, belt_rate, margin)
    and every lane in lanes {
      not floods(line, mix, lanes, :tables(lane.kind), belt_rate, margin)
    }
}

// Whether one more fruit a minute would be too much for the bottleneck. The belt wins a tie. A kind
// with no table can't be the bottleneck, though it would flood at any rate.
pub spec fn Pace.is_at_its_limit(
  self,
  line: Line,
  mix: Mix,
  lanes: [Lane],
  margin: Margin?,
) -> Bool {
  match @bottleneck {
    :belt => @belt_rate == line.belt_rate
    :outlets(to) => @belt_rate < line.belt_rate
      and total_rate(line, lanes, to) > 0
      and floods(line, mix, lanes, to, @belt_rate + 1, margin)
  }
}

// Returns the fastest belt rate that floods nothing, and what stops it from being faster.
pub fn pace(line: Line, mix: Mix, lanes: [Lane], margin: Margin? = none) -> Pace {
  claim is_safe(line, mix, lanes, result.belt_rate, margin)
  claim result.is_at_its_limit(line, mix, lanes, margin)

  var pace = Pace { belt_rate: line.belt_rate, bottleneck: :belt }
  pace = pace.slowed_for(line, mix, lanes, :bins, margin)
  for lane in lanes {
    pace = pace.slowed_for(line, mix, lanes, :tables(lane.kind), margin)
  }

  pace
}

fn Pace.slowed_for(
  self,
  line: Line,
  mix: Mix,
  lanes: [Lane],
  to: Destination,
  margin: Margin?,
) -> Pace {
  proved require total_rate(line, lanes, to) > 0
  claim not floods(line, mix, lanes, to, result.belt_rate, margin)
  claim result == self
    or result.belt_rate < @belt_rate
      and result.bottleneck == :outlets(to)
      and floods(line, mix, lanes, to, result.belt_rate + 1, margin)

  peak = peak_share(margin, sampled(mix, lanes, to), mix.total)
  limit = rate_limit(@belt_rate, capacity(line, lanes, to), peak.count, peak.total)
  if limit < @belt_rate { Pace { belt_rate: limit, bottleneck: :outlets(to) } } else { self }
}

// The fastest belt rate, up to `top_rate`, at which `count` of every `total` fruit fit in
// `capacity`.
pub fn rate_limit(top_rate: Int, capacity: Int, count: Int, total: Int) -> Int {
  require top_rate >= 0, capacity >= 0, count >= 0, total > 0
  claim 0 <= result <= top_rate and result * count <= capacity * total
  claim result == top_rate or (result + 1) * count > capacity * total

  if i128(top_rate) * count <= i128(capacity) * total { return top_rate }
  capacity.mul_div(total, count, :floor) else panic("it's less than the top rate")
}

// Whether `shown` is the smallest whole number that isn't below the exact flow of an outlet with
// this `rate`. A destination's outlets share its fruit in proportion to their rates.
pub spec fn is_flow_rounded_up(
  shown: Int,
  line: Line,
  mix: Mix,
  lanes: [Lane],
  to: Destination,
  belt_rate: Int,
  rate: Int,
  margin: Margin?,
) -> Bool {
  numerator = belt_rate * allowed(mix, lanes, to, margin) * rate
  denominator = out_of(mix, margin) * total_rate(line, lanes, to)
  (shown - 1) * denominator < numerator <= shown * denominator
}

// The fruit a minute, rounded up, for one of a destination's outlets. With a margin, it's the peak.
pub fn flow(
  line: Line,
  mix: Mix,
  lanes: [Lane],
  to: Destination,
  belt_rate: Rate,
  rate: Rate,
  margin: Margin? = none,
) -> Int {
  require capacity(line, lanes, to) > 0
  claim if not floods(line, mix, lanes, to, belt_rate, margin) { result <= rate }
  claim is_flow_rounded_up(result, line, mix, lanes, to, belt_rate, rate, margin)

  group = peak_share(margin, sampled(mix, lanes, to), mix.total)
  numerator = i128(belt_rate) * group.count * rate
  denominator = i128(group.total) * capacity(line, lanes, to)
  Int(numerator.div_round(denominator, :ceiling) else panic("the denominator is positive"))
}

// Say that `count` of every `total` fruit really go to the bins, or to tables that are in use. If
// that's no more than the high share, an outlet there with this `rate` gets no more than its rate.
pub proof fn no_outlet_floods_within_the_margin(
  line: Line,
  mix: Mix,
  lanes: [Lane],
  belt_rate: Rate,
  margin: Margin,
  to: Destination,
  rate: Rate,
  count: Size,
  total: Size,
) {
  require is_safe(line, mix, lanes, belt_rate, margin)
  require to == :bins or any lane in lanes { to == :tables(lane.kind) }
  require count * 1000 <= first_far_above(margin, share(mix, lanes, to), mix.total) * total
  claim belt_rate * count * rate <= rate * total * total_rate(line, lanes, to)

  high = first_far_above(margin, share(mix, lanes, to), mix.total)
  prove belt_rate * high <= total_rate(line, lanes, to) * 1000
  prove belt_rate * count * 1000 <= belt_rate * high * total
}

pub proof fn flow_is_within_peak(
  flow: Int,
  peak: Int,
  line: Line,
  mix: Mix,
  lanes: [Lane],
  to: Destination,
  belt_rate: Rate,
  rate: Rate,
  margin: Margin?,
) {
  require is_flow_rounded_up(flow, line, mix, lanes, to, belt_rate, rate, none)
  require is_flow_rounded_up(peak, line, mix, lanes, to, belt_rate, rate, margin)
  claim flow <= peak
}

// Adding up by lanes, as the claims do, agrees with adding up by kinds, as the planner does.
proof fn at_tables_by_kind(mix: Mix, kinds: [Kind], lanes: [Lane]) {
  require every kind: Kind {
    if mix.count(kind) > 0 { kinds.has(kind) }
  }

  require every j in 0..kinds.size {
    every i in 0..j { kinds[i] != kinds[j] }
  }

  claim at_tables(mix, lanes) == kinds.sum(kind => count_if_packed(mix, lanes, kind))

  if lanes.last() is some(last) {
    others = lanes[..lanes.size - 1]
    at_tables_by_kind(mix, kinds, others)
  }
}

spec fn count_if_packed(mix: Mix, lanes: [Lane], kind: Kind) -> Int {
  if any lane in lanes { lane.kind == kind } { mix.count(kind) } else { 0 }
}

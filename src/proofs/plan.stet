// Why a sound stage's outlets carry the whole belt, why none has a flow above its peak, why a
// margin changes no trays, and why each grower's own fruit fills their trays.
part of plan

spec fn Stage.has_right_flows(self, line: Line, mix: Mix) -> Bool {
  @are_right_flows(@lane_flows, @bin_flows, line, mix, none)
}

// Each group of outlets carries its share, and the shares add up to the sample.
proof fn carries_the_belt(stage: Stage, line: Line, mix: Mix) {
  require stage.has_right_flows(line, mix)
  claim stage.carries_the_belt()

  tables_carry_their_share(stage, line, mix, stage.lanes.size)
  bins_carry_their_share(stage, line, mix, line.bins.size)
  prove stage.bin_flows.sum() * mix.total
    >= stage.pace.belt_rate * belt.share(mix, stage.lanes, :bins)
  prove flow_of_kinds(stage, stage.lanes, stage.lanes.size) == stage.lane_flows.sum()
}

// The flow at those of the first `count` lanes that pack this kind.
spec fn flow_of_kind(stage: Stage, kind: Kind, count: Int) -> Int {
  if not 0 < count <= min(stage.lanes.size, stage.lane_flows.size) { return 0 }
  flow_of_kind(stage, kind, count - 1)
    + if stage.lanes[count - 1].kind == kind { stage.lane_flows[count - 1] } else { 0 }
}

// The same, for all of the kinds that `packing` has.
spec fn flow_of_kinds(stage: Stage, packing: [Lane], count: Int) -> Int {
  if not 0 < count <= min(stage.lanes.size, stage.lane_flows.size) { return 0 }
  is_packed = any lane in packing { lane.kind == stage.lanes[count - 1].kind }
  flow_of_kinds(stage, packing, count - 1) + if is_packed { stage.lane_flows[count - 1] } else { 0 }
}

proof fn one_more_kind(stage: Stage, at: Int, count: Int) {
  require 0 <= at < stage.lanes.size
  claim flow_of_kinds(stage, stage.lanes[..at + 1], count)
    == flow_of_kinds(stage, stage.lanes[..at], count)
      + if any lane in stage.lanes[..at] { lane.kind == stage.lanes[at].kind } {
        0
      } else {
        flow_of_kind(stage, stage.lanes[at].kind, count)
      }

  if count > 0 { one_more_kind(stage, at, count - 1) }
}

proof fn tables_carry_their_share(stage: Stage, line: Line, mix: Mix, count: Int) {
  require stage.has_right_flows(line, mix), 0 <= count <= stage.lanes.size
  claim flow_of_kinds(stage, stage.lanes[..count], stage.lanes.size) * mix.total
    >= stage.pace.belt_rate * belt.at_tables(mix, stage.lanes[..count])

  if count > 0 {
    kind = stage.lanes[count - 1].kind
    tables_carry_their_share(stage, line, mix, count - 1)
    one_more_kind(stage, count - 1, stage.lanes.size)
    kind_carries_its_share(stage, line, mix, kind, stage.lanes.size)
    prove layout.total_rate(line, stage.lanes, :tables(kind)) > 0
  }
}

proof fn kind_carries_its_share(stage: Stage, line: Line, mix: Mix, kind: Kind, count: Int) {
  require stage.has_right_flows(line, mix), 0 <= count <= stage.lanes.size
  claim flow_of_kind(stage, kind, count) * mix.total
      * layout.total_rate(line, stage.lanes, :tables(kind))
    >= stage.pace.belt_rate * mix.count(kind)
      * layout.total_rate(line, stage.lanes[..count], :tables(kind))

  if count > 0 {
    kind_carries_its_share(stage, line, mix, kind, count - 1)
    lane = stage.lanes[count - 1]
    prove stage.is_right_flow(
      stage.lane_flows[count - 1],
      line,
      mix,
      :tables(lane.kind),
      lane.rate,
      none,
    )
    prove layout.total_rate(line, stage.lanes[..count], :tables(kind))
      == layout.total_rate(line, stage.lanes[..count - 1], :tables(kind))
        + if lane.kind == kind { lane.rate } else { 0 }
  }
}

proof fn bins_carry_their_share(stage: Stage, line: Line, mix: Mix, count: Int) {
  require stage.has_right_flows(line, mix), 0 <= count <= line.bins.size
  claim stage.bin_flows[..count].sum() * mix.total * layout.total_rate(line, stage.lanes, :bins)
    >= stage.pace.belt_rate * belt.share(mix, stage.lanes, :bins)
      * line.bins[..count].sum(bin => bin.rate)

  if count > 0 {
    bins_carry_their_share(stage, line, mix, count - 1)
    prove stage.is_right_flow(
      stage.bin_flows[count - 1],
      line,
      mix,
      :bins,
      line.bins[count - 1].rate,
      none,
    )
  }
}

proof fn flows_are_within_peaks(stage: Stage, line: Line, mix: Mix, margin: Margin?) {
  require stage.is_sound(line, mix, margin)
  claim stage.has_no_flow_above_its_peak()

  (lanes, belt_rate) = (stage.lanes, stage.pace.belt_rate)
  prove every at in 0..lanes.size { stage.lane_flows[at] <= stage.lane_peaks[at] } by {
    belt.flow_is_within_peak(
      stage.lane_flows[at],
      stage.lane_peaks[at],
      line,
      mix,
      lanes,
      :tables(lanes[at].kind),
      belt_rate,
      lanes[at].rate,
      margin,
    )
  }

  prove every at in 0..line.bins.size { stage.bin_flows[at] <= stage.bin_peaks[at] } by {
    belt.flow_is_within_peak(
      stage.bin_flows[at],
      stage.bin_peaks[at],
      line,
      mix,
      lanes,
      :bins,
      belt_rate,
      line.bins[at].rate,
      margin,
    )
  }
}

// If two days pack alike from each crop that they start alike, they pack alike throughout.
proof fn pack_alike(a: [CropPlan], b: [CropPlan], orders: [Order], count: Int) {
  require a.size == b.size, 0 <= count <= a.size
  require every i in 0..a.size {
    a[i].follows(a[..i], orders) and b[i].follows(b[..i], orders)
  }

  require every i in 0..a.size {
    a[i].tops_up(a[..i]) and b[i].tops_up(b[..i]) and a[i].crop.grower == b[i].crop.grower
  }

  require every i in 0..a.size {
    if a[i].fillings.map(filling => filling.order) == b[i].fillings.map(filling => filling.order) {
      a[i].fillings == b[i].fillings
    }
  }

  claim every i in 0..count { a[i].fillings == b[i].fillings }
  claim every at in 0..orders.size { trays_for(a[..count], at) == trays_for(b[..count], at) }

  if count > 0 { pack_alike(a, b, orders, count - 1) }
}

spec fn account_for_their_fruit(plans: [CropPlan], orders: [Order]) -> Bool {
  every i in 0..plans.size {
    plans[i].follows(plans[..i], orders)
      and plans[i].tops_up(plans[..i])
      and schedule.fit_in(plans[i].fillings, plans[i].crop)
  }
}

proof fn growers_fill_their_own_trays(plans: [CropPlan], orders: [Order]) {
  require account_for_their_fruit(plans, orders)
  claim every done in 0..=plans.size {
    every grower: Text {
      every kind: Kind {
        fruit_packed(plans[..done], grower, kind) <= fruit_supplied(plans[..done], grower, kind)
      }
    }
  } by {
    grower_has_enough(plans, orders, grower, kind, done)
  }
}

// A grower's fruit also covers the part trays that their latest crop left.
proof fn grower_has_enough(
  plans: [CropPlan],
  orders: [Order],
  grower: Text,
  kind: Kind,
  count: Int,
) {
  require account_for_their_fruit(plans, orders), 0 <= count <= plans.size
  claim fruit_packed(plans[..count], grower, kind) + fruit_waiting(plans[..count], grower, kind)
    <= fruit_supplied(plans[..count], grower, kind)

  if count > 0 {
    last = plans[count - 1]
    grower_has_enough(plans, orders, grower, kind, count - 1)
    prove schedule.fit_for(last.fillings, last.crop, kind)
    prove schedule.carried_fruit(last.fillings, kind)
      <= fruit_waiting(plans[..count - 1], last.crop.grower, kind)
  }
}

spec fn fruit_waiting(plans: [CropPlan], grower: Text, kind: Kind) -> Int {
  claim result >= 0

  last = plans.last() else return 0
  if last.crop.grower == grower { schedule.loose_fruit(last.fillings, kind) } else { 0 }
}

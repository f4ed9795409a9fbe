// The day's plan: each crop in turn, with lanes and a belt rate for each of its stages.
part proofs/plan

import ./belt { Pace }
import ./crop { Crop, Kind, Mix }
import ./layout { Destination, Lane }
import ./line { Line, Rate }
import ./margin { Margin }
import ./orders { Filling, Order, Trays }
import ./schedule { Span }
import ./search

// Flows are in fruit a minute. A peak is the flow at a high share, or with no margin, the flow.
pub data Stage {
  span: Span,
  lanes: List<Lane>,
  pace: Pace,
  lane_flows: List<Int>,
  bin_flows: List<Int>,
  lane_peaks: List<Int>,
  bin_peaks: List<Int>,
}

pub data CropPlan { crop: Crop, stages: List<Stage>, fillings: List<Filling> }

pub data Plan {
  margin: Margin?,
  crops: List<CropPlan>,
  still_open: List<Order>,  // each order, with the trays that it lacks at the end of the day
  at_risk: List<Trays>,  // for each order, the packed trays that it wouldn't get at the low shares
}

// Whether the stage can be staffed and floods nothing, its belt is as fast as that allows, and its
// flows and peaks are right.
pub spec fn Stage.is_sound(self, line: Line, mix: Mix, margin: Margin?) -> Bool {
  layout.is_workable(line, @lanes)
    and belt.is_safe(line, mix, @lanes, @pace.belt_rate, none)
    and belt.is_safe(line, mix, @lanes, @pace.belt_rate, margin)
    and not belt.is_safe(line, mix, @lanes, @pace.belt_rate + 1, margin)
    and @pace.is_at_its_limit(line, mix, @lanes, margin)
    and @are_right_flows(@lane_flows, @bin_flows, line, mix, none)
    and @are_right_flows(@lane_peaks, @bin_peaks, line, mix, margin)
}

pub spec fn Stage.has_no_flow_above_its_peak(self) -> Bool {
  @lane_flows.size == @lane_peaks.size
    and (every at, flow in @lane_flows { flow <= @lane_peaks[at] })
    and @bin_flows.size == @bin_peaks.size
    and (every at, flow in @bin_flows { flow <= @bin_peaks[at] })
}

spec fn Stage.are_right_flows(
  self,
  at_lanes: [Int],
  at_bins: [Int],
  line: Line,
  mix: Mix,
  margin: Margin?,
) -> Bool {
  at_lanes.size == @lanes.size
    and (every at in 0..@lanes.size {
      @is_right_flow(at_lanes[at], line, mix, :tables(@lanes[at].kind), @lanes[at].rate, margin)
    })
    and at_bins.size == line.bins.size
    and (every at in 0..line.bins.size {
      @is_right_flow(at_bins[at], line, mix, :bins, line.bins[at].rate, margin)
    })
}

// Whether `flow` is the exact flow of an outlet with this `rate`, rounded up, and within that rate.
spec fn Stage.is_right_flow(
  self,
  flow: Int,
  line: Line,
  mix: Mix,
  to: Destination,
  rate: Int,
  margin: Margin?,
) -> Bool {
  flow <= rate
    and belt.is_flow_rounded_up(flow, line, mix, @lanes, to, @pace.belt_rate, rate, margin)
}

// Whether every fruit on the belt is taken off at some outlet, however the outlets share it.
pub spec fn Stage.carries_the_belt(self) -> Bool {
  @lane_flows.sum() + @bin_flows.sum() >= @pace.belt_rate
}

// Whether each order that's being served has a table packing its kind, and every table that's in
// use packs for exactly one of them.
pub spec fn Stage.packs_for(self, orders: [Order]) -> Bool {
  @span.has_one_order_per_kind(orders)
    and (every at in @span.serving {
      any lane in @lanes { lane.kind == orders[at].kind }
    })
    and (every lane in @lanes {
      any at in @span.serving { lane.kind == orders[at].kind }
    })
}

// Whether the stages run all of the crop's fruit, and no more.
pub spec fn CropPlan.runs_the_crop(self) -> Bool {
  @stages.sum(stage => stage.span.fruit) == @crop.fruit
    and every stage in @stages { stage.span.fruit > 0 }
}

// Whether each order gets just the whole trays that are made by its part tray and its kind's fruit
// in the stages that serve it, and the rest of that fruit is loose.
pub spec fn CropPlan.earns_its_trays(self, orders: [Order]) -> Bool {
  @fillings.size == orders.size and every at in 0..orders.size {
    passed = @stages.sum(stage => stage.span.fruit_for(at))
    fruit =
      @fillings[at].order.carried + passed * @crop.mix.count(orders[at].kind) / @crop.mix.total
    @fillings[at].trays() == fruit / orders[at].per_tray
      and @fillings[at].loose_fruit() == fruit % orders[at].per_tray
  }
}

// Whether the crop takes up each of the `given` orders where the `earlier` crops left it.
pub spec fn CropPlan.follows(self, earlier: [CropPlan], given: [Order]) -> Bool {
  @fillings.size == given.size and every at in 0..given.size {
    @fillings[at].order.is_rest_of(given[at], trays_for(earlier, at))
  }
}

// Whether each order starts with its own loose fruit from the last of the `earlier` crops, if that
// was this grower's and finished a tray for it, and otherwise with none.
pub spec fn CropPlan.tops_up(self, earlier: [CropPlan]) -> Bool {
  every at in 0..@fillings.size {
    @fillings[at].order.carried == part_tray_for(earlier, at, @crop.grower)
  }
}

spec fn part_tray_for(earlier: [CropPlan], order: Int, grower: Text) -> Int {
  last = earlier.last() else return 0
  filling = last.fillings.get(order) else return 0
  if last.crop.grower == grower and filling.trays() > 0 { filling.loose_fruit() } else { 0 }
}

// The fruit of one kind that's in the trays from this grower's crops.
pub spec fn fruit_packed(plans: [CropPlan], grower: Text, kind: Kind) -> Int {
  plans.sum(planned => if planned.crop.grower == grower {
    schedule.fruit_in_trays(planned.fillings, kind)
  } else {
    0
  })
}

// The whole fruit of that kind that those crops had.
pub spec fn fruit_supplied(plans: [CropPlan], grower: Text, kind: Kind) -> Int {
  plans.sum(planned => if planned.crop.grower == grower {
    planned.crop.fruit * planned.crop.mix.count(kind) / planned.crop.mix.total
  } else {
    0
  })
}

// Whether an order that could get a tray from the rest of the crop only waits for those above it.
pub spec fn CropPlan.passes_over_no_order(self, line: Line) -> Bool {
  spans = @stages.map(stage => stage.span)
  schedule.pass_over_no_order(spans, line, @crop, @fillings.map(filling => filling.order))
}

// The crops are run in the order given, and the orders that are listed first are served first.
pub fn plan_day(line: Line, crops: [Crop], orders: [Order], margin: Margin? = none) -> Plan {
  require every order in orders { order.carried == 0 }
  claim result.crops.map(planned => planned.crop) == crops
  claim every planned in result.crops {
    every stage in planned.stages { stage.is_sound(line, planned.crop.mix, margin) }
  }

  claim every planned in result.crops {
    every stage in planned.stages {
      stage.carries_the_belt() and stage.has_no_flow_above_its_peak()
    }
  }

  claim every planned in result.crops {
    every stage in planned.stages { stage.packs_for(orders) }
  }

  claim every planned in result.crops {
    planned.runs_the_crop() and planned.earns_its_trays(orders)
  }

  claim every planned in result.crops { schedule.fit_in(planned.fillings, planned.crop) }
  claim every planned in result.crops { planned.passes_over_no_order(line) }

  // No order gets more trays than it asked for, and what it's said to lack is the rest.
  claim result.still_open.size == orders.size
  claim every at in 0..orders.size {
    result.still_open[at].is_rest_of(orders[at], trays_for(result.crops, at))
  }

  // Each crop is packed for the orders that were given, less the trays from the crops before it.
  claim every done in 0..result.crops.size {
    result.crops[done].follows(result.crops[..done], orders)
  }

  // A part tray only goes on to the same grower's next load, so none outlasts the day.
  claim every done in 0..result.crops.size { result.crops[done].tops_up(result.crops[..done]) }
  claim every order in result.still_open { order.carried == 0 }

  // At no point do a grower's trays need another's fruit, or need a fruit to be counted twice.
  claim every done in 0..=result.crops.size {
    every grower: Text {
      every kind: Kind {
        fruit_packed(result.crops[..done], grower, kind)
          <= fruit_supplied(result.crops[..done], grower, kind)
      }
    }
  } by {
    growers_fill_their_own_trays(result.crops, orders)
  }

  claim result.margin == margin and result.at_risk.size == orders.size
  claim every at in 0..orders.size { 0 <= result.at_risk[at] <= trays_for(result.crops, at) }
  claim if margin is some(given) {
    lean = open_at_low_shares(line, crops, orders, given)
    every at in 0..orders.size {
      result.at_risk[at]
        == max(trays_for(result.crops, at) - (orders[at].trays - lean[at].trays), 0)
    }
  }

  // A crop's trays are those of its schedule, which knows nothing of the margin.
  claim every done, planned in result.crops {
    planned.fillings
      == schedule.schedule(
        line,
        crops[done],
        planned.fillings.map(filling => filling.order),
      ).fillings
  }

  var plans = List<CropPlan>(), still_open = copy orders, previous = List<Lane>()
  for done, crop in crops {
    invariant plans.map(planned => planned.crop) == crops[..done]

    invariant every planned in plans {
      every stage in planned.stages { stage.packs_for(orders) }
    }

    invariant every planned in plans { planned.runs_the_crop() and planned.earns_its_trays(orders) }
    invariant every planned in plans { planned.passes_over_no_order(line) }
    invariant still_open.size == orders.size
    invariant every at in 0..orders.size {
      still_open[at].is_rest_of(orders[at], trays_for(plans, at))
    }

    invariant if done < crops.size {
      every at in 0..orders.size {
        still_open[at].carried == part_tray_for(plans, at, crops[done].grower)
      }
    } else {
      every order in still_open { order.carried == 0 }
    }

    planned = plan_crop(line, crop, still_open, margin, edit previous)
    still_open = open_after(crops, done, planned.fillings)
    plans.push(planned)
  }

  lean = if margin is some(given) {
    open_at_low_shares(line, crops, orders, given)
  } else {
    still_open
  }

  at_risk = List.filled_by(orders.size, at => Trays(max(lean[at].trays - still_open[at].trays, 0)))
  Plan { margin, crops: plans, still_open, at_risk }
}

// This is never run. Its claim compares a day's plan with a margin to the one without.
pub fn a_margin_changes_no_trays(
  line: Line,
  crops: [Crop],
  orders: [Order],
  margin: Margin,
) -> Bool {
  claim result

  roomy = plan_day(line, crops, orders, margin)
  plain = plan_day(line, crops, orders)
  proof pack_alike(roomy.crops, plain.crops, orders, crops.size)
  roomy.crops.map(planned => planned.fillings) == plain.crops.map(planned => planned.fillings)
    and roomy.still_open == plain.still_open
}

// What's left of each order after a day on which every kind is at its low share.
fn open_at_low_shares(line: Line, crops: [Crop], orders: [Order], margin: Margin) -> List<Order> {
  claim result.size == orders.size
  claim every at in 0..orders.size { result[at].trays <= orders[at].trays }

  var still_open = copy orders
  for done, crop in crops {
    lean = Crop { ..crop, mix: crop.mix.at_low_shares(margin) }
    still_open = open_after(crops, done, schedule.schedule(line, lean, still_open).fillings)
  }

  still_open
}

// The orders as the crop at `done` leaves them. Two growers' fruit never shares a tray, so they
// keep their part trays only if the next crop is the same grower's.
fn open_after(crops: [Crop], done: Size, fillings: [Filling]) -> List<Order> {
  is_same_grower = crops.get(done + 1) is some(next) and next.grower == crops[done].grower
  fillings.map(filling => filling.remainder(can_be_topped_up: is_same_grower))
}

pub spec fn trays_for(plans: [CropPlan], order: Int) -> Int {
  plans.sum(planned => if planned.fillings.get(order) is some(filling) {
    filling.trays()
  } else {
    0
  })
}

// `lanes` is how the line was left, and the crop's stages change it as little as they can.
fn plan_crop(
  line: Line,
  crop: Crop,
  orders: [Order],
  margin: Margin?,
  edit lanes: List<Lane>,
) -> CropPlan {
  claim result.crop == crop and schedule.are_for(result.fillings, orders, crop)
  claim schedule.fit_in(result.fillings, result.crop)
  claim every stage in result.stages { stage.is_sound(line, result.crop.mix, margin) }
  claim every stage in result.stages { stage.carries_the_belt() and stage.packs_for(orders) }
  claim every stage in result.stages { stage.has_no_flow_above_its_peak() }
  claim result.runs_the_crop() and result.earns_its_trays(orders)
  claim result.passes_over_no_order(line)
  claim result.fillings
    == schedule.schedule(line, crop, result.fillings.map(filling => filling.order)).fillings

  scheduled = schedule.schedule(line, crop, orders)
  var stages = List<Stage>()
  for span in scheduled.spans {
    // If an order gives way to another of its kind, there's nothing to switch.
    kinds = span.serving.map(at => orders[at].kind)
    if stages.is_empty() or not layout.packs_exactly(lanes, kinds) {
      lanes = search.best_lanes(line, crop.mix, kinds, lanes, margin)
    }

    prove every lane in lanes {
      any at in span.serving { lane.kind == orders[at].kind }
    }

    stages.push(Stage(line, crop.mix, span, lanes, margin))
  }

  prove stages.map(stage => stage.span) == scheduled.spans
  CropPlan { crop, stages, fillings: scheduled.fillings }
}

fn Stage.new(line: Line, mix: Mix, span: Span, lanes: [Lane], margin: Margin?) -> Stage {
  proved require layout.is_workable(line, lanes)
  claim result.span == span and result.lanes == lanes
  claim result.is_sound(line, mix, margin)
  claim result.carries_the_belt() by { carries_the_belt(result, line, mix) }
  claim result.has_no_flow_above_its_peak() by { flows_are_within_peaks(result, line, mix, margin) }

  pace = belt.pace(line, mix, lanes, margin)
  (lane_flows, bin_flows) = flows(line, mix, lanes, pace.belt_rate, none)
  (lane_peaks, bin_peaks) = flows(line, mix, lanes, pace.belt_rate, margin)
  Stage { span, lanes, pace, lane_flows, bin_flows, lane_peaks, bin_peaks }
}

// Returns the flows at the lanes, and those at the bins.
fn flows(
  line: Line,
  mix: Mix,
  lanes: [Lane],
  belt_rate: Rate,
  margin: Margin?,
) -> (List<Int>, List<Int>) {
  at_lanes = lanes.map(lane => {
    belt.flow(line, mix, lanes, :tables(lane.kind), belt_rate, lane.rate, margin)
  })

  at_bins = line.bins.map(bin => belt.flow(line, mix, lanes, :bins, belt_rate, bin.rate, margin))
  (at_lanes, at_bins)
}

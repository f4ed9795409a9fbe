// Writes a plan out for the packhouse manager.
import big { Integer }
import printf
import ./crop { Crop, Kind }
import ./grid { Grid }
import ./layout { Lane }
import ./line { Line, Table }
import ./margin { Margin, Thousandths, high_share, low_share }
import ./orders { Filling, Order }
import ./plan { CropPlan, Plan, Stage }
import ./seating

pub fn report(line: Line, orders: [Order], plan: Plan) -> Text {
  var sections: List<Text> = [plan_heading(plan.margin)]
  var previous: List<Lane>? = none
  for at, planned in plan.crops {
    sections.push(crop_heading(at + 1, planned))
    sections.push(mix_table(line, planned.crop, plan.margin))
    for number, stage in planned.stages {
      before = previous else stage.lanes  // In the day's first stage, nothing is a change.
      lanes = lane_table(line, orders, stage, before, plan.margin)
      sections.push(stage_heading(planned, number) + lanes + spare_packers(line, stage.lanes))
      previous = stage.lanes
    }

    sections.push(tray_table(planned.fillings))
  }

  sections.push("== Orders at the end of the day ==\n" + order_table(line, orders, plan))
  sections.join("\n")
}

fn plan_heading(margin: Margin?) -> Text {
  legend = "Rates and flows are in fruit a minute. A * marks a packer who has to move.\n"
  if margin is some(given) { "{legend}Margin: {given} standard errors\n" } else { legend }
}

fn crop_heading(number: Int, planned: CropPlan) -> Text {
  crop = planned.crop
  slowest = planned.stages.min_by(stage => stage.pace.belt_rate) else panic("a crop has a stage")
  fastest = planned.stages.max_by(stage => stage.pace.belt_rate) else panic("a crop has a stage")
  (low, high) = (slowest.pace.belt_rate, fastest.pace.belt_rate)
  rates = if low == high { "{low}" } else { "{low} to {high}" }
  held = bottleneck_stage(planned.stages)
  kilograms = crop.kilograms.text().without_trailing_zeros().with_commas()

  sentence("== Crop {number}: {crop.grower} ==")
    + sentence("{kilograms} kg, about {crop.fruit.with_commas()} fruit, in {time(planned.stages)}")
    + sentence("Belt rate: {rates}")
    + sentence("Bottleneck at {held.pace.belt_rate}: {bottleneck(held)}")
}

// The slowest stage that isn't brief, and the earliest in a tie.
fn bottleneck_stage(stages: [Stage]) -> Stage {
  lasting = stages.filter(stage => not stages.any(other => lasts_under_a_tenth_of(stage, other)))
  lasting.min_by(stage => stage.pace.belt_rate) else panic("the longest stage isn't brief")
}

// A stage lasts its fruit over its belt rate. Here the fractions are multiplied out.
fn lasts_under_a_tenth_of(stage: Stage, other: Stage) -> Bool {
  10 * i128(stage.span.fruit) * other.pace.belt_rate < i128(other.span.fruit) * stage.pace.belt_rate
}

fn mix_table(line: Line, crop: Crop, margin: Margin?) -> Text {
  mix = crop.mix
  kinds = line.bands.list
    .flat_map(band => line.grades.map(grade => Kind { size: band.name, grade }))
    .filter(kind => mix.count(kind) > 0)
  counts = kinds.map(kind => mix.count(kind))

  var grid = Grid(kinds.size)
  add_kinds(edit grid, kinds)
  grid.add_counts("Sampled", counts)
  grid.add("Share", :right, counts.map(count => sampled_percentage(count, mix.total)))
  if margin is some(given) {
    grid.add("Low", :right, counts.map(count => percentage(low_share(given, count, mix.total))))
    grid.add("High", :right, counts.map(count => percentage(high_share(given, count, mix.total))))
  }

  grid.add_counts("Fruit", kinds.map(kind => mix.expected(kind, crop.fruit)))
  grid.text()
}

fn sampled_percentage(count: Size, total: Size) -> Text {
  "{(100.0 * F64(count) / F64(total)).to_fixed(1)}%"
}

fn percentage(share: Thousandths) -> Text { "{share / 10}.{share % 10}%" }

fn stage_heading(planned: CropPlan, at: Size) -> Text {
  stage = planned.stages[at]
  until = if planned.stages.get(at + 1) is some(next) {
    filled = stage.span.serving.filter(order => {
      planned.fillings[order].is_full() and not next.span.serving.has(order)
    })

    names = filled.map(order => order_name(planned.fillings[order].order))
    "{names.join(" and ")} {if names.size == 1 { "is" } else { "are" }} full"
  } else {
    "the crop ends"
  }

  sentence("Stage {at + 1}: {time(planned.stages[at..at + 1])}, until {until}")
    + sentence("Belt rate {stage.pace.belt_rate}, held by {bottleneck(stage)}")
}

fn bottleneck(stage: Stage) -> Text {
  match stage.pace.bottleneck {
    :belt => "the belt's top rate"
    :outlets(:bins) => "the bins"
    :outlets(:tables(kind)) => {
      lanes = stage.lanes.filter(lane => lane.kind == kind)
      limit = if lanes.any(lane => lane.rate < lane.table.rate) { "packers" } else { "table rate" }
      "the {limit} for {kind_name(kind)} at {lanes.map(lane => lane.table.name).join(", ")}"
    }
  }
}

// A row of the lane table. A cell that doesn't apply to the outlet is empty.
data OutletRow {
  name: Text,
  size: Text,
  grade: Text = "",
  order: Text = "",
  flow: Text = "",
  peak: Text = "",
  rate: Text = "",
  packers: Text = "",
  switch: Text = "",
}

fn lane_table(line: Line, orders: [Order], stage: Stage, before: [Lane], margin: Margin?) -> Text {
  rows = line.tables.map(table => table_row(table, orders, stage, before))
    + List.filled_by(line.bins.size, at => bin_row(line, stage, at))

  var grid = Grid(rows.size)
  grid.add("Outlet", :left, rows.map(row => row.name))
  grid.add("Size", :left, rows.map(row => row.size))
  grid.add("Grade", :left, rows.map(row => row.grade))
  grid.add("Order", :left, rows.map(row => row.order))
  grid.add("Flow", :right, rows.map(row => row.flow))
  if margin is not none { grid.add("Peak", :right, rows.map(row => row.peak)) }
  grid.add("Rate", :right, rows.map(row => row.rate))
  grid.add("Packers", :left, rows.map(row => row.packers))
  grid.add("Switch", :left, rows.map(row => row.switch))
  grid.text()
}

fn table_row(table: Table, orders: [Order], stage: Stage, before: [Lane]) -> OutletRow {
  was = seating.kind_at(table, before)
  at = stage.lanes.find_where(lane => lane.table == table) else return OutletRow {
    name: table.name,
    size: "idle",
    switch: if was is none { "" } else { "closes" },
  }

  lane = stage.lanes[at]
  order = stage.span.serving.first_where(served => orders[served].kind == lane.kind)
    else panic("a lane packs for an order")
  OutletRow {
    name: table.name,
    size: lane.kind.size,
    grade: lane.kind.grade,
    order: orders[order].name,
    flow: "{stage.lane_flows[at]}",
    peak: "{stage.lane_peaks[at]}",
    rate: "{lane.rate}",
    packers: crew_names(lane, before),
    switch: switch(was, lane.kind),
  }
}

fn bin_row(line: Line, stage: Stage, at: Size) -> OutletRow {
  OutletRow {
    name: line.bins[at].name,
    size: "other",
    grade: "other",
    flow: "{stage.bin_flows[at]}",
    peak: "{stage.bin_peaks[at]}",
    rate: "{line.bins[at].rate}",
  }
}

fn spare_packers(line: Line, lanes: [Lane]) -> Text {
  spare = line.packers.filter(packer => not lanes.any(lane => lane.crew.has(packer)))
  if spare.is_empty() { return "" }

  sentence("Spare packers: {spare.map(packer => packer.name).join(", ")}")
}

fn crew_names(lane: Lane, before: [Lane]) -> Text {
  lane.crew
    .map(packer => {
      stays = before.any(earlier => earlier.table == lane.table and earlier.crew.has(packer))
      if stays { packer.name } else { "{packer.name}*" }
    })
    .join(", ")
}

fn switch(was: Kind?, now: Kind) -> Text {
  kind = was else return "opens"
  if kind == now { "" } else { "from {kind_name(kind)}" }
}

fn tray_table(fillings: [Filling]) -> Text {
  packed = fillings.filter(filling => filling.trays() > 0)
  if packed.is_empty() { return "No trays are packed from this crop.\n" }

  var grid = order_grid(packed.map(filling => filling.order))
  grid.add_counts("Trays", packed.map(filling => filling.trays()))
  grid.add_counts("Loose fruit", packed.map(filling => filling.loose_fruit()))
  grid.add_counts("Trays to go", packed.map(filling => filling.remainder().trays))
  "Packed from this crop:\n" + grid.text()
}

fn order_table(line: Line, orders: [Order], plan: Plan) -> Text {
  short = plan.still_open.map(order => order.trays)
  var grid = order_grid(orders)
  grid.add_counts("Ordered", orders.map(order => order.trays))
  grid.add_counts("Packed", List.filled_by(orders.size, at => orders[at].trays - short[at]))
  grid.add_counts("Short", short)
  if plan.margin is not none { grid.add_counts("At risk", plan.at_risk) }
  grid.add("", :left, orders.map(order => order_note(line, order)))
  grid.text()
}

fn order_note(line: Line, order: Order) -> Text {
  if line.tables.any(table => table.can_pack(order.kind)) { "" } else { "no table can pack it" }
}

// Starts a grid with a row for each order, and the columns that say which it is.
fn order_grid(orders: [Order]) -> Grid {
  var grid = Grid(orders.size)
  grid.add("Order", :left, orders.map(order => order.name))
  add_kinds(edit grid, orders.map(order => order.kind))
  grid
}

fn add_kinds(edit grid: Grid, kinds: [Kind]) {
  grid.add("Size", :left, kinds.map(kind => kind.size))
  grid.add("Grade", :left, kinds.map(kind => kind.grade))
}

fn order_name(order: Order) -> Text { "{order.name} ({kind_name(order.kind)})" }

fn kind_name(kind: Kind) -> Text { "size {kind.size} grade {kind.grade}" }

// How long the belt runs for, to the nearest minute, or if it's less, in seconds rounded up.
fn time(stages: [Stage]) -> Text {
  seconds = running_time(stages, units_per_minute: 60, rounding: :ceiling)
  if seconds < 60 { return "{seconds} s" }

  minutes = running_time(stages, units_per_minute: 1, rounding: :half_up)
  if minutes < 60 { "{minutes} min" } else { "{minutes / 60} h {minutes % 60} min" }
}

// Adds up the stages' times as exact fractions, and rounds only their sum.
fn running_time(stages: [Stage], units_per_minute: Int, rounding: Round) -> Int {
  var numerator = Integer.from_int(0), denominator = Integer.from_int(1)
  for stage in stages {
    numerator = numerator.mul_int(stage.pace.belt_rate).add(denominator.mul_int(stage.span.fruit))
    denominator = denominator.mul_int(stage.pace.belt_rate)
  }

  numerator.mul_int(units_per_minute).div_rounded(denominator, rounding)?.to_int()
    else panic("a belt carries at least one fruit a minute")
}

// A line of text. Names come from files, so they may hold characters that a terminal would act on.
fn sentence(text: Str) -> Text { "{printf.replace_control_chars(text)}\n" }

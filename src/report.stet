// Writes a plan out for the packhouse manager.
import big { Integer }
import printf
import unicode { Align }
import ./crop { Crop, Kind }
import ./layout { Lane }
import ./line { Line }
import ./margin { Margin, Thousandths, high_share, low_share }
import ./orders { Filling, Order }
import ./plan { CropPlan, Plan, Stage }
import ./seating

pub fn report(line: Line, orders: [Order], plan: Plan) -> Text {
  var sections: List<Text> = [plan_heading(plan.margin)]
  var previous: List<Lane>? = none
  for at, planned in plan.crops {
    sections.push(crop_heading(at + 1, planned))
    sections.push(mix_table(line, planned.crop, plan.margin))
    for number, stage in planned.stages {
      lanes = lane_table(line, orders, stage, previous, shows_peaks: plan.margin is not none)
      sections.push(stage_heading(planned, number) + lanes)
      previous = stage.lanes
    }

    sections.push(tray_table(planned.fillings))
  }

  sections.push("== Orders at the end of the day ==\n" + order_table(line, orders, plan))
  sections.join("\n")
}

fn plan_heading(margin: Margin?) -> Text {
  legend = "Rates and flows are in fruit a minute. A * marks a packer who has to move.\n"
  if margin is some(given) { "{legend}Margin: {given} standard errors\n" } else { legend }
}

fn crop_heading(number: Int, planned: CropPlan) -> Text {
  crop = planned.crop
  slowest = planned.stages.min_by(stage => stage.pace.belt_rate) else panic("a crop has a stage")
  fastest = planned.stages.max_by(stage => stage.pace.belt_rate) else panic("a crop has a stage")
  (low, high) = (slowest.pace.belt_rate, fastest.pace.belt_rate)
  rates = if low == high { "{low}" } else { "{low} to {high}" }
  held = bottleneck_stage(planned.stages)
  kilograms = crop.kilograms.text().without_trailing_zeros().with_commas()

  sentence("== Crop {number}: {crop.grower} ==")
    + sentence("{kilograms} kg, about {crop.fruit.with_commas()} fruit, in {time(planned.stages)}")
    + sentence("Belt rate: {rates}")
    + sentence("Bottleneck at {held.pace.belt_rate}: {bottleneck(held)}")
}

// The slowest stage that isn't brief, and the earliest in a tie.
fn bottleneck_stage(stages: [Stage]) -> Stage {
  lasting = stages.filter(stage => not stages.any(other => lasts_under_a_tenth_of(stage, other)))
  lasting.min_by(stage => stage.pace.belt_rate) else panic("the longest stage isn't brief")
}

// A stage lasts its fruit over its belt rate. Here the fractions are multiplied out.
fn lasts_under_a_tenth_of(stage: Stage, other: Stage) -> Bool {
  10 * i128(stage.span.fruit) * other.pace.belt_rate < i128(other.span.fruit) * stage.pace.belt_rate
}

fn mix_table(line: Line, crop: Crop, margin: Margin?) -> Text {
  var headings: List<Text> = ["Size", "Grade", "Sampled", "Share"]
  if margin is not none { headings += ["Low", "High"] }
  var rows: List<List<Text>> = [headings + ["Fruit"]]
  for band in line.bands.list {
    for grade in line.grades {
      kind = Kind { size: band.name, grade }
      count = crop.mix.count(kind)
      if count == 0 { continue }

      percent = (100.0 * F64(count) / F64(crop.mix.total)).to_fixed(1)
      var row: List<Text> = [kind.size, kind.grade, count.with_commas(), "{percent}%"]
      if margin is some(given) {
        row.push(percentage(low_share(given, count, crop.mix.total)))
        row.push(percentage(high_share(given, count, crop.mix.total)))
      }

      rows.push(row + [crop.mix.expected(kind, crop.fruit).with_commas()])
    }
  }

  unicode.format_table(rows, [:left, :left, :right, :right, :right, :right, :right])
}

fn percentage(share: Thousandths) -> Text { "{share / 10}.{share % 10}%" }

fn stage_heading(planned: CropPlan, at: Size) -> Text {
  stage = planned.stages[at]
  until = if planned.stages.get(at + 1) is some(next) {
    filled = stage.span.serving.filter(order => {
      planned.fillings[order].is_full() and not next.span.serving.has(order)
    })

    names = filled.map(order => order_name(planned.fillings[order].order))
    "{names.join(" and ")} {if names.size == 1 { "is" } else { "are" }} full"
  } else {
    "the crop ends"
  }

  sentence("Stage {at + 1}: {time(planned.stages[at..at + 1])}, until {until}")
    + sentence("Belt rate {stage.pace.belt_rate}, held by {bottleneck(stage)}")
}

fn bottleneck(stage: Stage) -> Text {
  match stage.pace.bottleneck {
    :belt => "the belt's top rate"
    :outlets(:bins) => "the bins"
    :outlets(:tables(kind)) => {
      lanes = stage.lanes.filter(lane => lane.kind == kind)
      limit = if lanes.any(lane => lane.rate < lane.table.rate) { "packers" } else { "table rate" }
      "the {limit} for {kind_name(kind)} at {lanes.map(lane => lane.table.name).join(", ")}"
    }
  }
}

const peak_column = 5

// `previous` is none for the day's first stage, when nothing is a switch.
fn lane_table(
  line: Line,
  orders: [Order],
  stage: Stage,
  previous: List<Lane>?,
  shows_peaks: Bool,
) -> Text {
  before = previous else stage.lanes
  var rows: List<List<Text>> = [
    ["Outlet", "Size", "Grade", "Order", "Flow", "Peak", "Rate", "Packers", "Switch"],
  ]
  for table in line.tables {
    was = seating.kind_at(table, before)
    at = stage.lanes.find_where(lane => lane.table == table) else {
      rows.push([
        table.name,
        "idle",
        "",
        "",
        "",
        "",
        "",
        "",
        if was is none { "" } else { "closes" },
      ])
      continue
    }

    lane = stage.lanes[at]
    order = stage.span.serving.first_where(served => orders[served].kind == lane.kind)
      else panic("a lane packs for an order")
    rows.push([
      table.name,
      lane.kind.size,
      lane.kind.grade,
      orders[order].name,
      "{stage.lane_flows[at]}",
      "{stage.lane_peaks[at]}",
      "{lane.rate}",
      crew_names(lane, before),
      switch(was, lane.kind),
    ])
  }

  for at, bin in line.bins {
    (flow, peak) = (stage.bin_flows[at], stage.bin_peaks[at])
    rows.push([bin.name, "other", "other", "", "{flow}", "{peak}", "{bin.rate}"])
  }

  var columns: List<Align> = [:left, :left, :left, :left, :right, :right, :right]
  if not shows_peaks {
    _ = columns.remove(peak_column)
    for edit row in rows { _ = row.remove(peak_column) }
  }

  table_text = unicode.format_table(rows, columns)
  spare = line.packers.filter(packer => not stage.lanes.any(lane => lane.crew.has(packer)))
  if spare.is_empty() { return table_text }

  table_text + sentence("Spare packers: {spare.map(packer => packer.name).join(", ")}")
}

fn crew_names(lane: Lane, before: [Lane]) -> Text {
  lane.crew
    .map(packer => {
      stays = before.any(earlier => earlier.table == lane.table and earlier.crew.has(packer))
      if stays { packer.name } else { "{packer.name}*" }
    })
    .join(", ")
}

fn switch(was: Kind?, now: Kind) -> Text {
  kind = was else return "opens"
  if kind == now { "" } else { "from {kind_name(kind)}" }
}

fn tray_table(fillings: [Filling]) -> Text {
  packed = fillings.filter(filling => filling.trays() > 0)
  if packed.is_empty() { return "No trays are packed from this crop.\n" }

  var rows: List<List<Text>> = [["Order", "Size", "Grade", "Trays", "Loose fruit", "Trays to go"]]
  for filling in packed {
    rows.push(order_row(filling.order, [
      filling.trays(),
      filling.loose_fruit(),
      filling.remainder().trays,
    ]))
  }

  "Packed from this crop:\n" + unicode.format_table(rows, order_columns)
}

fn order_table(line: Line, orders: [Order], plan: Plan) -> Text {
  var rows: List<List<Text>> = [["Order", "Size", "Grade", "Ordered", "Packed", "Short"]]
  var columns = copy order_columns
  if plan.margin is not none {
    rows[0].push("At risk")
    columns.push(:right)
  }

  for at, order in orders {
    short = plan.still_open[at].trays
    var row = order_row(order, [order.trays, order.trays - short, short])
    if plan.margin is not none { row.push(plan.at_risk[at].with_commas()) }
    if not line.tables.any(table => table.can_pack(order.kind)) { row.push("no table can pack it") }
    rows.push(row)
  }

  unicode.format_table(rows, columns)
}

const order_columns: List<Align> = [:left, :left, :left, :right, :right, :right]

fn order_row(order: Order, counts: [Int]) -> List<Text> {
  names: List<Text> = [order.name, order.kind.size, order.kind.grade]
  names + counts.map(count => count.with_commas())
}

fn order_name(order: Order) -> Text { "{order.name} ({kind_name(order.kind)})" }

fn kind_name(kind: Kind) -> Text { "size {kind.size} grade {kind.grade}" }

// How long the belt runs for, to the nearest minute, or if it's less, in seconds rounded up.
fn time(stages: [Stage]) -> Text {
  seconds = running_time(stages, units_per_minute: 60, rounding: :ceiling)
  if seconds < 60 { return "{seconds} s" }

  minutes = running_time(stages, units_per_minute: 1, rounding: :half_up)
  if minutes < 60 { "{minutes} min" } else { "{minutes / 60} h {minutes % 60} min" }
}

// Adds up the stages' times as exact fractions, and rounds only their sum.
fn running_time(stages: [Stage], units_per_minute: Int, rounding: Round) -> Int {
  var numerator = Integer.from_int(0), denominator = Integer.from_int(1)
  for stage in stages {
    numerator = numerator.mul_int(stage.pace.belt_rate).add(denominator.mul_int(stage.span.fruit))
    denominator = denominator.mul_int(stage.pace.belt_rate)
  }

  numerator.mul_int(units_per_minute).div_rounded(denominator, rounding)?.to_int()
    else panic("a belt carries at least one fruit a minute")
}

// A line of text. Names come from files, so they may hold characters that a terminal would act on.
fn sentence(text: Str) -> Text { "{printf.replace_control_chars(text)}\n" }

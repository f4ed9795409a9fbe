import ./fixtures { crop, kind, order }
import ./line { Table }

const four_tables: Line = fixtures.line(fixtures.tables(4), [50; 4])

test "when an order is full, its tables switch and the belt speeds up" {
  plan = plan_day(four_tables, [crop(1000, [1, 1])], [order("A", 10), order("B", 99)])
  stages = plan.crops[0].stages
  expect stages.map(stage => Int(stage.pace.belt_rate)) == [200, 400]
  expect stages[1].lanes.all(lane => lane.kind == kind("B"))
  expect stages[1].lane_flows == [50, 50, 50, 50] and stages[1].bin_flows == [200]
}

test "with a margin, the belt slows, and each flow keeps its sampled share" {
  plan = plan_day(four_tables, [crop(1000, [40, 60])], [order("A", 99)], margin: 2)
  stage = plan.crops[0].stages[0]
  expect stage.pace.belt_rate == 400
  expect stage.lane_flows == [40, 40, 40, 40] and stage.bin_flows == [240]
  expect stage.lane_peaks == [50, 50, 50, 50] and stage.bin_peaks == [278]
}

test "two growers' part trays don't add up to a whole one" {
  plan = plan_day(four_tables, [crop(19, [1]), crop(19, [1], "H")], [order("A", 3)])
  expect plan.crops.all(planned => planned.fillings[0].trays() == 1)
  expect plan.still_open == [order("A", 1)]
}

// The order's trays and loose fruit from each crop.
fn Plan.packed_for(self, order: Size) -> List<(Int, Int)> {
  fillings = @crops.map(planned => planned.fillings[order])
  fillings.map(filling => (Int(filling.trays()), Int(filling.loose_fruit())))
}

test "a grower's next load tops up a part tray, and leaves one in its turn" {
  plan = plan_day(four_tables, [crop(19, [1]), crop(19, [1]), crop(2, [1])], [order("A", 9)])
  expect plan.packed_for(0) == [(1, 9), (2, 8), (1, 0)]
}

test "a part tray that the next load doesn't finish is written off" {
  plan = plan_day(four_tables, [crop(15, [1]), crop(4, [1]), crop(15, [1])], [order("A", 9)])
  expect plan.packed_for(0)[2] == (1, 5) and plan.still_open == [order("A", 7)]
}

test "a part tray isn't kept through another grower's crop, even one with none of its kind" {
  crops = [crop(19, [1]), crop(50, [0, 1], "H"), crop(19, [1])]
  expect plan_day(four_tables, crops, [order("A", 9)]).packed_for(0) == [(1, 9), (0, 0), (1, 9)]
}

// The first load has no size A. In the second, that order has the only table for 40 fruit.
test "an order with a part tray still waits for those above it" {
  line = fixtures.line(fixtures.tables(1), [50])
  (fruit, trays) = each((41, 0), (42, 1))
  plan = plan_day(line, [crop(19, [0, 1]), crop(fruit, [1, 1])], [order("A", 2), order("B", 9)])
  expect plan.crops[1].stages[0].span == Span { fruit: 40, serving: [0] }
  expect plan.crops[1].fillings[1].trays() == trays
}

test "an order that's carried through three crops keeps its kind and its size of tray" {
  crops = [crop(50, [1, 1]), crop(100, [1, 3], "H"), crop(1000, [1, 1], "I")]
  plan = plan_day(four_tables, crops, [order("B", 20), order("A", 99)])
  expect plan.crops.map(planned => Int(planned.fillings[0].trays())) == [2, 7, 11]
  expect plan.still_open == [order("B", 0), order("A", 45)]
}

test "an order that one crop filled takes nothing from the next" {
  plan = plan_day(four_tables, [crop(30, [1]), crop(30, [1])], [order("A", 3)])
  expect plan.crops[1].stages.size == 1 and plan.crops[1].stages[0].lanes.is_empty()
}

test "the lanes stay as they are for the next order of a kind, and for a crop like the last" {
  orders = [order("A", 5), order("A", 999), order("B", 999)]
  plan = plan_day(four_tables, [crop(1000, [3, 1]), crop(1000, [3, 1])], orders)
  stages = plan.crops.flat_map(planned => planned.stages)
  expect stages.size == 3 and stages.all(stage => stage.lanes == stages[0].lanes)
}

// With a margin of 2, the low share for 20 of 100 fruit is 13.2%, and for 80 it's 70.9%.
test "an order's trays are at risk if it wouldn't get them at the low shares" {
  crops = [crop(1000, [20, 80])]
  plan = plan_day(four_tables, crops, [order("A", 15), order("B", 70), order("A", 9)], margin: 2)
  expect plan.still_open == [order("A", 0), order("B", 0), order("A", 4)]
  expect plan.at_risk == [2, 0, 5]
}

test "an order that a later crop would make up is safe, and the one below it bears the risk" {
  crops = [crop(1000, [20, 80]), crop(1000, [20, 80])]
  expect plan_day(four_tables, crops, [order("A", 15), order("A", 99)], margin: 2).at_risk
    == [0, 14]
}

// Each crop has 24 fruit of size A, or 15 at the low share.
test "the day of low shares has its own part trays, and keeps growers apart too" {
  (grower, at_risk) = each(("G", 1), ("H", 2))
  crops = [crop(120, [20, 80]), crop(120, [20, 80], grower)]
  plan = plan_day(four_tables, crops, [order("A", 9)], margin: 2)
  expect plan.still_open == [order("A", 5)] and plan.at_risk[0] == at_risk
}

test "an order that would get more at the low shares has none at risk" {
  line = fixtures.line(fixtures.tables(1), [50])
  plan = plan_day(line, [crop(60, [20, 80])], [order("A", 2), order("B", 9)], margin: 2)
  expect plan.still_open == [order("A", 1), order("B", 9)] and plan.at_risk == [1, 0]
}

type Small = Int where 0 <= it <= 3
type Speed = Int where 1 <= it <= 300
data AnyTable { rate: Speed, extra_places: Small, cannot_pack: Small? }
data AnyCrop { fruit: u8, counts: [Small; 4], is_from_hill: Bool }

fn any_line(tables: [AnyTable], packers: [Speed], belt_rate: Speed, bin_rate: Speed) -> Line {
  named = List.filled_by(tables.size, at => Table {
    name: "T{at}",
    rate: tables[at].rate,
    places: 1 + tables[at].extra_places,
    sizes: fixtures.sizes.filter(size => fixtures.sizes.find(size) != tables[at].cannot_pack),
  })

  fixtures.line(named, packers.map(rate => Int(rate)), belt_rate, bin_rate)
}

// This works from the line and the sample, and calls nothing that the plan was made with.
test "on any line, the outlets carry the whole belt, and the trays come from fruit that they got" (
  tables: [AnyTable?; 4],
  packers: [Speed?; 5],
  rates: (Speed, Speed),
  crops: [AnyCrop; 2],
  wanted: [(Small, Small); 4],
  margin: Margin,
) {
  set_time_limit(120s)
  line = any_line(tables.filter_map(x => x), packers.filter_map(x => x), rates.0, rates.1)
  counts = crops.map(given => [given.counts[0] + 1] + given.counts[1..].map(count => Int(count)))
  runs = List.filled_by(2, at => {
    crop(Int(crops[at].fruit) + 1, counts[at], if crops[at].is_from_hill { "Hill" } else { "Vale" })
  })

  orders = wanted.map(((size, trays)) => order(fixtures.sizes[size], trays))
  plan = plan_day(line, runs, orders, each(none, some(margin)))

  var unpacked = [0; 4]  // the whole fruit of each size that this grower has left on the tables
  for at, planned in plan.crops {
    if at > 0 and runs[at].grower != runs[at - 1].grower { unpacked = [0; 4] }

    total = counts[at].sum()
    for stage in planned.stages {
      var binned = 0
      for size, count in counts[at] {
        var flow = 0
        for position, lane in stage.lanes {
          if lane.kind != kind(fixtures.sizes[size]) { continue }
          lane_flow = stage.lane_flows[position]
          expect lane_flow <= min(lane.table.rate, lane.crew.sum(packer => packer.rate))
          flow += lane_flow
        }

        if flow == 0 {
          binned += count
        } else {
          expect flow * total >= stage.pace.belt_rate * count
        }
      }

      expect stage.pace.belt_rate * binned <= stage.bin_flows[0] * total <= rates.1 * total
    }

    for size, count in counts[at] {
      packed = kind(fixtures.sizes[size])
      passed = planned.stages
        .filter(stage => stage.lanes.any(lane => lane.kind == packed))
        .sum(stage => stage.span.fruit)
      trays = planned.fillings
        .filter(filling => filling.order.kind == packed)
        .sum(filling => filling.trays())
      unpacked[size] += passed * count / total - trays * 10
      expect unpacked[size] >= 0
    }
  }
}

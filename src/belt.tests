import ./fixtures { kind }
import ./line { Table }

// Three tables, whose packers can do 120, 60 and 50 fruit a minute.
fn three_tables(belt_rate: Rate = 1000, bin_rate: Rate = 1000) -> Line {
  tables = List.filled_by(3, at => Table { name: "T{at}", rate: 200, places: 1 })
  fixtures.line(tables, [120, 60, 50], belt_rate, bin_rate)
}

fn lanes_for(line: Line, sizes: [Str]) -> List<Lane> {
  List.filled_by(sizes.size, at => Lane(line.tables[at], kind(sizes[at]), [line.packers[at]]))
}

fn pace_for(line: Line, counts: [Int], sizes: [Str]) -> Pace {
  pace(line, fixtures.mix(counts), lanes_for(line, sizes))
}

test "the busiest kind sets the belt rate, rounded down" {
  line = three_tables()
  expect pace_for(line, [7, 1, 2], ["A", "A", "B"])
    == Pace { belt_rate: 257, bottleneck: :outlets(:tables(kind("A"))) }
  expect pace_for(line, [5, 3, 2], ["A", "A", "B"])
    == Pace { belt_rate: 166, bottleneck: :outlets(:tables(kind("B"))) }
}

test "the bins take every kind that has no table, and can be the bottleneck" {
  expect pace_for(three_tables(bin_rate: 90), [1, 4, 5], ["A"])
    == Pace { belt_rate: 100, bottleneck: :outlets(:bins) }
}

test "the belt is the bottleneck if the outlets can keep up" {
  expect pace_for(three_tables(belt_rate: 240), [1, 1], ["A"])
    == Pace { belt_rate: 240, bottleneck: :belt }
  expect pace_for(three_tables(), [1], ["B"]) == Pace { belt_rate: 1000, bottleneck: :belt }
}

test "a kind's tables share its fruit in proportion to their rates" {
  line = three_tables()
  lanes = lanes_for(line, ["A", "A", "B"])
  mix = fixtures.mix([6, 1, 3])
  expect lanes.map(lane => flow(line, mix, lanes, :tables(lane.kind), 150, lane.rate))
    == [60, 30, 15]
  expect flow(line, mix, lanes, :bins, 155, 1000) == 47
}

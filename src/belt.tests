import ./fixtures { kind, lanes_for }

fn three_tables(belt_rate: Rate = 1000, bin_rate: Rate = 1000) -> Line {
  fixtures.line(fixtures.tables(3), packers: [120, 60, 50], belt_rate, bin_rate)
}

fn pace_for(line: Line, counts: [Int], sizes: [Str]) -> Pace {
  pace(line, fixtures.mix(counts), lanes_for(line, sizes))
}

test "the busiest kind sets the belt rate, rounded down" {
  line = three_tables()
  expect pace_for(line, [7, 1, 2], ["A", "A", "B"])
    == Pace { belt_rate: 257, bottleneck: :outlets(:tables(kind("A"))) }
  expect pace_for(line, [5, 3, 2], ["A", "A", "B"])
    == Pace { belt_rate: 166, bottleneck: :outlets(:tables(kind("B"))) }
}

test "the bins take every kind that has no table, and can be the bottleneck" {
  expect pace_for(three_tables(bin_rate: 90), [1, 4, 5], ["A"])
    == Pace { belt_rate: 100, bottleneck: :outlets(:bins) }
}

test "the belt is the bottleneck if the outlets can keep up" {
  expect pace_for(three_tables(belt_rate: 240), [1, 1], ["A"])
    == Pace { belt_rate: 240, bottleneck: :belt }
  expect pace_for(three_tables(), [1], ["B"]) == Pace { belt_rate: 1000, bottleneck: :belt }
}

test "a kind's tables share its fruit in proportion to their rates" {
  line = three_tables()
  lanes = lanes_for(line, ["A", "A", "B"])
  mix = fixtures.mix([6, 1, 3])
  expect lanes.map(lane => flow(line, mix, lanes, :tables(lane.kind), 150, lane.rate))
    == [60, 30, 15]
  expect flow(line, mix, lanes, :bins, 155, 1000) == 47
}

// With a margin of 2, the high share for 20 of 100 fruit is 29.1%, and for 80 it's 86.8%.
test "with a margin, a kind's tables can take its high share" {
  line = three_tables()
  lanes = lanes_for(line, ["A", "A"])
  mix = fixtures.mix([20, 80])
  expect pace(line, mix, lanes, margin: 2)
    == Pace { belt_rate: 618, bottleneck: :outlets(:tables(kind("A"))) }
  expect lanes.map(lane => flow(line, mix, lanes, :tables(lane.kind), 500, lane.rate, margin: 2))
    == [97, 49]
}

test "the bins have one high share for all of their kinds, even if none was sampled" {
  line = three_tables(bin_rate: 100)
  expect pace(line, fixtures.mix([20, 40, 30, 10]), lanes_for(line, ["A"]), margin: 2)
    == Pace { belt_rate: 115, bottleneck: :outlets(:bins) }
  expect pace(three_tables(bin_rate: 9), fixtures.mix([20]), lanes_for(line, ["A"]), margin: 1.96)
    == Pace { belt_rate: 55, bottleneck: :outlets(:bins) }
}

test "at the high shares, a tie goes to the belt, and then to the bins" {
  lanes = lanes_for(three_tables(), ["A"])
  mix = fixtures.mix([50, 50])
  expect pace(three_tables(belt_rate: 200, bin_rate: 120), mix, lanes, margin: 2)
    == Pace { belt_rate: 200, bottleneck: :belt }
  expect pace(three_tables(belt_rate: 201, bin_rate: 120), mix, lanes, margin: 2)
    == Pace { belt_rate: 200, bottleneck: :outlets(:bins) }
}

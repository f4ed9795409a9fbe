// Each printed flow or time is the exact one, rounded once.
import random
import ../day { Day, bins, crops, orders, packers, samples, sizes, tables }
import ../line { Rate }
import ../main { plan_for }

// One crop for one order, which wants half of its fruit. Each table has a packer of its own rate.
fn one_order(belt_rate: Rate, table_rates: [Rate], bin_rates: [Rate]) -> Day {
  Day {
    belt_rate,
    sizes: sizes([(33, 100)]),
    tables: tables(table_rates),
    bins: bins(bin_rates),
    packers: packers(table_rates),
    orders: orders(["Japan-1,33,1,500"]),
    crops: crops(["Block A,100"]),
    samples: samples([(1, "Block A,110,1"), (1, "Block A,90,1")]),
  }
}

fn number_at(row: Str, word: Size) -> Int {
  row.words().get(word)?.to_int() else panic("the row has a number there")
}

// Checks the printed rows of a group of outlets that gets `count` of every `total` fruit. Flow and
// Rate are a row's fifth and sixth words.
fn expect_exact_flows(rows: [Str], belt_rate: Int, count: Int, total: Int) {
  expect count == 0 or not rows.is_empty()
  group_rate = rows.sum(row => number_at(row, 5))
  for row in rows {
    expect number_at(row, 4) == (belt_rate * count * number_at(row, 5)).ceil_div(total * group_rate)
  }
}

// Of the sample, `packed` fruit are of the order's size, and `binned` aren't.
fn expect_exact_plan(take day: Day, packed: Size, binned: Size) {
  day.samples = samples([(packed, "Block A,110,1"), (binned, "Block A,90,1")])

  // The order gets a tray but never fills, so there's one stage.
  day.orders = orders(["Japan-1,33,1,1000000"])
  day.crops = crops(["Block A,10000"])

  rows = plan_for(day).lines()
  heading = rows.first_where(row => row.starts_with("Belt rate: ")) else panic("it has a belt rate")
  (belt_rate, total) = (number_at(heading, 2), packed + binned)
  table_rows = rows.filter(row => row.starts_with("T") and row.contains("Japan-1"))
  expect_exact_flows(table_rows, belt_rate, packed, total)
  expect_exact_flows(rows.filter(row => row.starts_with("Bin ")), belt_rate, binned, total)
}

test "a table's share of 50.5 fruit a minute is rounded up once" {
  plan = plan_for(one_order(belt_rate: 101, table_rates: [45, 20], bin_rates: [100]))
  expect plan == """
    Rates and flows are in fruit a minute. A * marks a packer who has to move.

    == Crop 1: Block A ==
    100 kg, about 1,000 fruit, in 10 min
    Belt rate: 101
    Bottleneck at 101: the belt's top rate

    Size       Grade  Sampled  Share  Fruit
    undersize  1            1  50.0%    500
    33         1            1  50.0%    500

    Stage 1: 10 min, until the crop ends
    Belt rate 101, held by the belt's top rate
    Outlet  Size   Grade  Order    Flow  Rate  Packers  Switch
    T1      33     1      Japan-1    35    45  P1
    T2      33     1      Japan-1    16    20  P2
    Bin 1   other  other             51   100

    Packed from this crop:
    Order    Size  Grade  Trays  Loose fruit  Trays to go
    Japan-1  33    1         15            5          485

    == Orders at the end of the day ==
    Order    Size  Grade  Ordered  Packed  Short
    Japan-1  33    1          500      15    485

    """
}

test "a bin's share of 50.5 fruit a minute is rounded up once" {
  plan = plan_for(one_order(belt_rate: 101, table_rates: [100], bin_rates: [45, 20]))
  expect plan.contains("""
    Stage 1: 10 min, until the crop ends
    Belt rate 101, held by the belt's top rate
    Outlet  Size   Grade  Order    Flow  Rate  Packers  Switch
    T1      33     1      Japan-1    51   100  P1
    Bin 1   other  other             35    45
    Bin 2   other  other             16    20

    """)
}

test "a share that's whole is printed as it is" {
  plan = plan_for(one_order(belt_rate: 105, table_rates: [40, 20], bin_rates: [100]))
  expect plan.contains("""
    Stage 1: 10 min, until the crop ends
    Belt rate 105, held by the belt's top rate
    Outlet  Size   Grade  Order    Flow  Rate  Packers  Switch
    T1      33     1      Japan-1    35    40  P1
    T2      33     1      Japan-1    18    20  P2
    Bin 1   other  other             53   100

    """)
}

test "outlets that are the bottleneck aren't shown above their rates" {
  plan = plan_for(Day {
    ..one_order(belt_rate: 900, table_rates: [45, 20], bin_rates: [80, 20]),
    orders: orders(["Japan-1,33,1,10"]),
    samples: samples([(2, "Block A,110,1"), (1, "Block A,90,1")]),
  })

  expect plan.contains("""
    Stage 1: 5 min, until Japan-1 (size 33 grade 1) is full
    Belt rate 97, held by the table rate for size 33 grade 1 at T1, T2
    Outlet  Size   Grade  Order    Flow  Rate  Packers  Switch
    T1      33     1      Japan-1    45    45  P1
    T2      33     1      Japan-1    20    20  P2
    Bin 1   other  other             26    80
    Bin 2   other  other              7    20

    Stage 2: 5 min, until the crop ends
    Belt rate 100, held by the bins
    Outlet  Size   Grade  Order  Flow  Rate  Packers  Switch
    T1      idle                                      closes
    T2      idle                                      closes
    Bin 1   other  other           80    80
    Bin 2   other  other           20    20
    Spare packers: P1, P2

    """)
}

test "an outlet that gets any fruit shows at least 1" {
  plan = plan_for(one_order(belt_rate: 101, table_rates: [100], bin_rates: [500, 5, 1]))
  expect plan.contains("""
    Stage 1: 10 min, until the crop ends
    Belt rate 101, held by the belt's top rate
    Outlet  Size   Grade  Order    Flow  Rate  Packers  Switch
    T1      33     1      Japan-1    51   100  P1
    Bin 1   other  other             50   500
    Bin 2   other  other              1     5
    Bin 3   other  other              1     1

    """)
}

test "flows are exact at the highest belt rate" {
  plan = plan_for(Day {
    ..one_order(1_000_000, table_rates: [300_000, 100_000], bin_rates: [900_000, 100_000]),
    orders: orders(["Japan-1,33,1,1000000"]),
    crops: crops(["Block A,1000000"]),
    samples: samples([(1, "Block A,110,1"), (2, "Block A,90,1")]),
  })

  expect plan.contains("""
    Stage 1: 10 min, until the crop ends
    Belt rate 1000000, held by the belt's top rate
    Outlet  Size   Grade  Order      Flow    Rate  Packers  Switch
    T1      33     1      Japan-1  250000  300000  P1
    T2      33     1      Japan-1   83334  100000  P2
    Bin 1   other  other           600000  900000
    Bin 2   other  other            66667  100000

    """)
}

test "an outlet that gets no fruit shows 0" {
  plan = plan_for(Day {
    ..one_order(belt_rate: 101, table_rates: [200], bin_rates: [45, 20]),
    samples: samples([(1, "Block A,110,1")]),
  })

  expect plan.contains("""
    T1      33     1      Japan-1   101   200  P1
    Bin 1   other  other              0    45
    Bin 2   other  other              0    20

    """)
}

test "a stage of 89.5 s is printed as 1 min" {
  plan = plan_for(Day {
    ..one_order(belt_rate: 1200, table_rates: [600], bin_rates: [600]),
    crops: crops(["Block A,179"]),
  })

  expect plan.contains("about 1,790 fruit, in 1 min\nBelt rate: 1200\n")
  expect plan.contains("Stage 1: 1 min, until the crop ends\n")
}

test "at any rates, each printed flow is the exact one rounded up" (
  top_rate: Rate,
  table_rates: [Rate; 3],
  bin_rates: [Rate; 3],
  counts: (u8, u8),
) {
  set_time_limit(120s)
  expect_exact_plan(one_order(top_rate, table_rates, bin_rates), Int(counts.0) + 1, counts.1)
}

// Generated rates lean toward 1 and a million, where one outlet takes all of its group's fruit or
// next to none, and a slip in rounding seldom shows. At these rates it shows in most plans, so the
// four inputs of a quick run are enough.
test "where outlets of like rates share the fruit, each printed flow is exact" (seed: u64) {
  set_time_limit(120s)
  var rng = random.new(seed)
  for _ in 0..4 {
    table_rates = List.filled_by(3, _ => Rate(rng.between(40, 120)))
    bin_rates = List.filled_by(3, _ => Rate(rng.between(100, 300)))
    day = one_order(rng.between(200, 400), table_rates, bin_rates)
    expect_exact_plan(day, rng.between(1, 50), rng.between(1, 50))
  }
}

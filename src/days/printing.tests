// What a printed plan says.
import server/scenarios { CommandResult }
import ../bands { Band }
import ../day { Day, crops, orders, packers, samples, sizes, tables, worked_day, worked_plan }
import ../line { Bin, Table }
import ../main { run }

// Each test gives its own orders. Two thirds of the fruit is of size 33.
const two_sizes = Day {
  tables: [
    Table { name: "T1", rate: 200, places: 2, sizes: ["33"] },
    Table { name: "T2", rate: 40, places: 1, sizes: ["36"] },
  ],
  packers: packers([80, 40]),
  crops: crops(["G,300"]),
  samples: samples([(2, "G,105,1"), (1, "G,90,1")]),
}

test "a day's plan is printed" with scenarios {
  expect run(worked_day) == CommandResult { stdout: worked_plan }
}

test "orders that fill together end one stage" with scenarios {
  day = Day { ..two_sizes, orders: orders(["A,33,1,24", "B,36,1,11"]) }
  stdout = """
    Rates and flows are in fruit a minute. A * marks a packer who has to move.

    == Crop 1: G ==
    300 kg, about 3,000 fruit, in 16 min
    Belt rate: 120 to 300
    Bottleneck at 120: the packers for size 33 grade 1 at T1

    Size  Grade  Sampled  Share  Fruit
    36    1            1  33.3%  1,000
    33    1            2  66.7%  2,000

    Stage 1: 10 min, until A (size 33 grade 1) and B (size 36 grade 1) are full
    Belt rate 120, held by the packers for size 33 grade 1 at T1
    Outlet  Size   Grade  Order  Flow  Rate  Packers  Switch
    T1      33     1      A        80    80  P1
    T2      36     1      B        40    40  P2
    Bin     other  other            0   300

    Stage 2: 6 min, until the crop ends
    Belt rate 300, held by the bins
    Outlet  Size   Grade  Order  Flow  Rate  Packers  Switch
    T1      idle                                      closes
    T2      idle                                      closes
    Bin     other  other          300   300
    Spare packers: P1, P2

    Packed from this crop:
    Order  Size  Grade  Trays  Loose fruit  Trays to go
    A      33    1         24            0            0
    B      36    1         11            0            0

    == Orders at the end of the day ==
    Order  Size  Grade  Ordered  Packed  Short
    A      33    1           24      24      0
    B      36    1           11      11      0

    """
  expect run(day) == CommandResult { stdout }
}

test "a packer who changes tables has a *" with scenarios {
  day = Day { ..two_sizes, orders: orders(["A,33,1,500", "B,36,1,10"]) }
  stdout = """
    Rates and flows are in fruit a minute. A * marks a packer who has to move.

    == Crop 1: G ==
    300 kg, about 3,000 fruit, in 20 min
    Belt rate: 120 to 180
    Bottleneck at 120: the packers for size 33 grade 1 at T1

    Size  Grade  Sampled  Share  Fruit
    36    1            1  33.3%  1,000
    33    1            2  66.7%  2,000

    Stage 1: 9 min, until B (size 36 grade 1) is full
    Belt rate 120, held by the packers for size 33 grade 1 at T1
    Outlet  Size   Grade  Order  Flow  Rate  Packers  Switch
    T1      33     1      A        80    80  P1
    T2      36     1      B        40    40  P2
    Bin     other  other            0   300

    Stage 2: 11 min, until the crop ends
    Belt rate 180, held by the packers for size 33 grade 1 at T1
    Outlet  Size   Grade  Order  Flow  Rate  Packers  Switch
    T1      33     1      A       120   120  P1, P2*
    T2      idle                                      closes
    Bin     other  other           60   300

    Packed from this crop:
    Order  Size  Grade  Trays  Loose fruit  Trays to go
    A      33    1         60           20          440
    B      36    1         10            0            0

    == Orders at the end of the day ==
    Order  Size  Grade  Ordered  Packed  Short
    A      33    1          500      60    440
    B      36    1           10      10      0

    """
  expect run(day) == CommandResult { stdout }
}

test "a weight on a band's edge is of the heavier size, however they're listed" with scenarios {
  day = Day {
    sizes: [
      Band { name: "33", from_grams: 102, per_tray: 33 },
      Band { name: "oversize", from_grams: 113 },
      Band { name: "undersize", from_grams: 0 },
      Band { name: "36", from_grams: 88, per_tray: 36 },
    ],
    tables: tables([120]),
    bins: [Bin { name: "Bin", rate: 120 }],
    crops: crops(["G,606"]),
    samples: samples(
      ["87.999", "88", "101.999", "102", "112.999", "113"].map(grams => (1, "G,{grams},1"))
    ),
  }

  stdout = """
    Rates and flows are in fruit a minute. A * marks a packer who has to move.

    == Crop 1: G ==
    606 kg, about 6,000 fruit, in 33 min
    Belt rate: 180
    Bottleneck at 180: the bins

    Size       Grade  Sampled  Share  Fruit
    undersize  1            1  16.7%  1,000
    36         1            2  33.3%  2,000
    33         1            2  33.3%  2,000
    oversize   1            1  16.7%  1,000

    Stage 1: 33 min, until the crop ends
    Belt rate 180, held by the bins
    Outlet  Size   Grade  Order  Flow  Rate  Packers  Switch
    T1      33     1      A        60    60  P1
    Bin     other  other          120   120

    Packed from this crop:
    Order  Size  Grade  Trays  Loose fruit  Trays to go
    A      33    1         60           20          440

    == Orders at the end of the day ==
    Order  Size  Grade  Ordered  Packed  Short
    A      33    1          500      60    440

    """
  expect run(day) == CommandResult { stdout }
}

test "a day with no packers lists none as spare, and leaves its orders short" with scenarios {
  day = Day {
    tables: tables([120]),
    packers: packers([]),
    orders: orders(["A,33,1,500", "B,36,1,0"]),
  }

  stdout = """
    Rates and flows are in fruit a minute. A * marks a packer who has to move.

    == Crop 1: G ==
    1,000 kg, about 10,000 fruit, in 33 min
    Belt rate: 300
    Bottleneck at 300: the bins

    Size  Grade  Sampled  Share  Fruit
    36    1            1  50.0%  5,000
    33    1            1  50.0%  5,000

    Stage 1: 33 min, until the crop ends
    Belt rate 300, held by the bins
    Outlet  Size   Grade  Order  Flow  Rate  Packers  Switch
    T1      idle
    Bin     other  other          300   300

    No trays are packed from this crop.

    == Orders at the end of the day ==
    Order  Size  Grade  Ordered  Packed  Short
    A      33    1          500       0    500
    B      36    1            0       0      0

    """
  expect run(day) == CommandResult { stdout }
}

test "with no packers, everything goes to the bins" with scenarios {
  plan = run(Day { ..worked_day, packers: "packer,rate\n" }).stdout
  expect plan.contains("Belt rate: 400\nBottleneck at 400: the bins\n")
  expect plan.contains("T1      idle\n") and plan.contains("No trays are packed from this crop.")
}

test "a spare packer is named, and a table can be the bottleneck" with scenarios {
  plan = run(Day { ..worked_day, packers: "packer,rate\nAna,200\nBo,10\nCy,200\n" }).stdout
  expect plan.contains("Spare packers: Bo\n")
  expect plan.contains("Belt rate 300, held by the table rate for size 36 grade 1 at T1, T2\n")
}

test "a name can't send codes to the terminal" with scenarios {
  plan = run(Day { ..worked_day, orders: worked_day.orders.replace("ES", "\u{1b}[2J") }).stdout
  expect plan.contains("[2J") and not plan.contains("\u{1b}")
}

// The bins get 164 or 165 fruit, and a tenth of the first stage's time would be 165.
test "a stage names the bottleneck only if it lasts a tenth as long as the longest" with scenarios {
  (kilograms, fruit, bottleneck) = each(
    ("346.4", "3,464", "100: the packers for size 33 grade 1 at T1"),
    ("346.5", "3,465", "50: the bins"),
  )
  day = Day {
    sizes: sizes([(33, 100)]),
    tables: tables([120]),
    bins: [Bin { name: "Bin", rate: 50 }],
    packers: packers([100]),
    orders: orders(["A,33,1,100"]),
    crops: crops(["G,{kilograms}"]),
    samples: samples([(1, "G,100,1")]),
  }

  expect run(day).stdout == """
    Rates and flows are in fruit a minute. A * marks a packer who has to move.

    == Crop 1: G ==
    {kilograms} kg, about {fruit} fruit, in 36 min
    Belt rate: 50 to 100
    Bottleneck at {bottleneck}

    Size  Grade  Sampled   Share  Fruit
    33    1            1  100.0%  {fruit}

    Stage 1: 33 min, until A (size 33 grade 1) is full
    Belt rate 100, held by the packers for size 33 grade 1 at T1
    Outlet  Size   Grade  Order  Flow  Rate  Packers  Switch
    T1      33     1      A       100   100  P1
    Bin     other  other            0    50

    Stage 2: 3 min, until the crop ends
    Belt rate 50, held by the bins
    Outlet  Size   Grade  Order  Flow  Rate  Packers  Switch
    T1      idle                                      closes
    Bin     other  other           50    50
    Spare packers: P1

    Packed from this crop:
    Order  Size  Grade  Trays  Loose fruit  Trays to go
    A      33    1        100            0            0

    == Orders at the end of the day ==
    Order  Size  Grade  Ordered  Packed  Short
    A      33    1          100     100      0

    """
}

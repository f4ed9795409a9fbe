// Days that are planned with a margin for a sample that's off.
import server/scenarios { CommandResult }
import ../day { Day, bins, crops, orders, packers, samples, tables, worked_day }
import ../line { Table }
import ../main { run }

test "a margin slows the belt, and adds Low, High, Peak and At risk" with scenarios {
  day = Day {
    tables: tables([100]),
    bins: bins([600]),
    packers: packers([60]),
    orders: orders(["Japan-1,33,1,500"]),
    crops: crops(["Block A,850"]),
    samples: samples([(20, "Block A,105,1"), (80, "Block A,80,1")]),
  }

  stdout = """
    Rates and flows are in fruit a minute. A * marks a packer who has to move.
    Margin: 2.00 standard errors

    == Crop 1: Block A ==
    850 kg, about 10,000 fruit, in 49 min
    Belt rate: 206
    Bottleneck at 206: the packers for size 33 grade 1 at T1

    Size       Grade  Sampled  Share    Low   High  Fruit
    undersize  1           80  80.0%  70.9%  86.8%  8,000
    33         1           20  20.0%  13.2%  29.1%  2,000

    Stage 1: 49 min, until the crop ends
    Belt rate 206, held by the packers for size 33 grade 1 at T1
    Outlet  Size   Grade  Order    Flow  Peak  Rate  Packers  Switch
    T1      33     1      Japan-1    42    60    60  P1
    Bin 1   other  other            165   179   600

    Packed from this crop:
    Order    Size  Grade  Trays  Loose fruit  Trays to go
    Japan-1  33    1         60           20          440

    == Orders at the end of the day ==
    Order    Size  Grade  Ordered  Packed  Short  At risk
    Japan-1  33    1          500      60    440       20

    """
  expect run(day, "day --margin 2") == CommandResult { stdout }
}

test "the lanes are chosen for the high shares" with scenarios {
  day = Day {
    tables: [
      Table { name: "T1", rate: 200, places: 2, sizes: ["33"] },
      Table { name: "T2", rate: 30, places: 1 },
      Table { name: "T3", rate: 16, places: 1, sizes: ["30"] },
    ],
    bins: bins([600]),
    packers: packers([100, 100, 30, 16]),
    orders: orders(["Japan-1,33,1,5000", "Korea-2,30,1,500"]),
    crops: crops(["Block A,19820"]),
    samples: samples([(35, "Block A,105,1"), (2, "Block A,120,1"), (13, "Block A,80,1")]),
  }

  stdout = """
    Rates and flows are in fruit a minute. A * marks a packer who has to move.
    Margin: 2.50 standard errors

    == Crop 1: Block A ==
    19,820 kg, about 200,000 fruit, in 13 h 53 min
    Belt rate: 240
    Bottleneck at 240: the table rate for size 33 grade 1 at T1

    Size       Grade  Sampled  Share    Low   High    Fruit
    undersize  1           13  26.0%  13.8%  43.6%   52,000
    33         1           35  70.0%  52.3%  83.3%  140,000
    30         1            2   4.0%   0.8%  17.5%    8,000

    Stage 1: 13 h 53 min, until the crop ends
    Belt rate 240, held by the table rate for size 33 grade 1 at T1
    Outlet  Size   Grade  Order    Flow  Peak  Rate  Packers  Switch
    T1      33     1      Japan-1   168   200   200  P1, P2
    T2      30     1      Korea-2     7    28    30  P3
    T3      30     1      Korea-2     4    15    16  P4
    Bin 1   other  other             63   105   600

    Packed from this crop:
    Order    Size  Grade  Trays  Loose fruit  Trays to go
    Japan-1  33    1      4,242           14          758
    Korea-2  30    1        266           20          234

    == Orders at the end of the day ==
    Order    Size  Grade  Ordered  Packed  Short  At risk
    Japan-1  33    1        5,000   4,242    758    1,073
    Korea-2  30    1          500     266    234      213

    """
  expect run(day, "day --margin 2.5") == CommandResult { stdout }
}

test "bins that no sampled fruit goes to can be the bottleneck" with scenarios {
  day = Day {
    tables: tables([300]),
    bins: bins([20, 9]),
    packers: packers([300]),
    orders: orders(["Japan-1,33,1,500"]),
    crops: crops(["Block A,525"]),
    samples: samples([(20, "Block A,105,1")]),
  }

  stdout = """
    Rates and flows are in fruit a minute. A * marks a packer who has to move.
    Margin: 1.96 standard errors

    == Crop 1: Block A ==
    525 kg, about 5,000 fruit, in 28 min
    Belt rate: 179
    Bottleneck at 179: the bins

    Size  Grade  Sampled   Share    Low    High  Fruit
    33    1           20  100.0%  83.8%  100.0%  5,000

    Stage 1: 28 min, until the crop ends
    Belt rate 179, held by the bins
    Outlet  Size   Grade  Order    Flow  Peak  Rate  Packers  Switch
    T1      33     1      Japan-1   179   179   300  P1
    Bin 1   other  other              0    20    20
    Bin 2   other  other              0     9     9

    Packed from this crop:
    Order    Size  Grade  Trays  Loose fruit  Trays to go
    Japan-1  33    1        151           17          349

    == Orders at the end of the day ==
    Order    Size  Grade  Ordered  Packed  Short  At risk
    Japan-1  33    1          500     151    349       25

    """
  expect run(day, "day --margin 1.96") == CommandResult { stdout }
}

test "a table may be at exactly its rate at a high share, and the belt wins the tie"
    with scenarios {
  day = Day {
    belt_rate: 200,
    tables: tables([100]),
    bins: bins([600]),
    packers: packers([100]),
    orders: orders(["Japan-1,33,1,500"]),
    crops: crops(["Block A,900"]),
    samples: samples([(40, "Block A,105,1"), (60, "Block A,80,1")]),
  }

  stdout = """
    Rates and flows are in fruit a minute. A * marks a packer who has to move.
    Margin: 2.00 standard errors

    == Crop 1: Block A ==
    900 kg, about 10,000 fruit, in 50 min
    Belt rate: 200
    Bottleneck at 200: the belt's top rate

    Size       Grade  Sampled  Share    Low   High  Fruit
    undersize  1           60  60.0%  50.0%  69.3%  6,000
    33         1           40  40.0%  30.7%  50.0%  4,000

    Stage 1: 50 min, until the crop ends
    Belt rate 200, held by the belt's top rate
    Outlet  Size   Grade  Order    Flow  Peak  Rate  Packers  Switch
    T1      33     1      Japan-1    80   100   100  P1
    Bin 1   other  other            120   139   600

    Packed from this crop:
    Order    Size  Grade  Trays  Loose fruit  Trays to go
    Japan-1  33    1        121            7          379

    == Orders at the end of the day ==
    Order    Size  Grade  Ordered  Packed  Short  At risk
    Japan-1  33    1          500     121    379       28

    """
  expect run(day, "day --margin 2") == CommandResult { stdout }
}

test "trays are at risk over the whole day, and not crop by crop" with scenarios {
  day = Day {
    tables: [Table { name: "T1", rate: 100, places: 1, sizes: ["33", "30"] }],
    bins: bins([600]),
    packers: packers([60]),
    orders: orders(["Japan-1,33,1,40", "Korea-2,30,1,90", "Spain-3,33,1,400", "China-4,36,1,10"]),
    crops: crops(["Block A,1000", "Block B,1500"]),
    samples: samples([
      (10, "Block A,105,1"),
      (6, "Block A,120,1"),
      (5, "Block A,95,1"),
      (4, "Block A,80,1"),
      (16, "Block B,105,1"),
      (16, "Block B,120,1"),
      (8, "Block B,80,1"),
    ]),
  }

  stdout = """
    Rates and flows are in fruit a minute. A * marks a packer who has to move.
    Margin: 1.00 standard errors

    == Crop 1: Block A ==
    1,000 kg, about 9,746 fruit, in 1 h 4 min
    Belt rate: 120 to 179
    Bottleneck at 120: the packers for size 33 grade 1 at T1

    Size       Grade  Sampled  Share    Low   High  Fruit
    undersize  1            4  16.0%  10.0%  24.7%  1,559
    36         1            5  20.0%  13.2%  29.1%  1,949
    33         1           10  40.0%  30.7%  50.0%  3,898
    30         1            6  24.0%  16.5%  33.5%  2,339

    Stage 1: 28 min, until Japan-1 (size 33 grade 1) is full
    Belt rate 120, held by the packers for size 33 grade 1 at T1
    Outlet  Size   Grade  Order    Flow  Peak  Rate  Packers  Switch
    T1      33     1      Japan-1    48    60    60  P1
    Bin 1   other  other             72    84   600

    Stage 2: 36 min, until the crop ends
    Belt rate 179, held by the packers for size 30 grade 1 at T1
    Outlet  Size   Grade  Order    Flow  Peak  Rate  Packers  Switch
    T1      30     1      Korea-2    43    60    60  P1       from size 33 grade 1
    Bin 1   other  other            137   150   600

    Packed from this crop:
    Order    Size  Grade  Trays  Loose fruit  Trays to go
    Japan-1  33    1         40            0            0
    Korea-2  30    1         51           17           39

    == Crop 2: Block B ==
    1,500 kg, about 14,150 fruit, in 1 h 53 min
    Belt rate: 125
    Bottleneck at 125: the packers for size 30 grade 1 at T1

    Size       Grade  Sampled  Share    Low   High  Fruit
    undersize  1            8  20.0%  14.4%  27.1%  2,830
    33         1           16  40.0%  32.5%  47.9%  5,660
    30         1           16  40.0%  32.5%  47.9%  5,660

    Stage 1: 23 min, until Korea-2 (size 30 grade 1) is full
    Belt rate 125, held by the packers for size 30 grade 1 at T1
    Outlet  Size   Grade  Order    Flow  Peak  Rate  Packers  Switch
    T1      30     1      Korea-2    50    60    60  P1
    Bin 1   other  other             75    85   600

    Stage 2: 1 h 30 min, until the crop ends
    Belt rate 125, held by the packers for size 33 grade 1 at T1
    Outlet  Size   Grade  Order    Flow  Peak  Rate  Packers  Switch
    T1      33     1      Spain-3    50    60    60  P1       from size 30 grade 1
    Bin 1   other  other             75    85   600

    Packed from this crop:
    Order    Size  Grade  Trays  Loose fruit  Trays to go
    Korea-2  30    1         39            0            0
    Spain-3  33    1        136            2          264

    == Orders at the end of the day ==
    Order    Size  Grade  Ordered  Packed  Short  At risk
    Japan-1  33    1           40      40      0        0
    Korea-2  30    1           90      90      0        0
    Spain-3  33    1          400     136    264       53
    China-4  36    1           10       0     10        0  no table can pack it

    """
  expect run(day, "day --margin 1") == CommandResult { stdout }
}

test "an order that can't get a tray at its low share has them all at risk" with scenarios {
  day = Day {
    tables: tables([100]),
    bins: bins([600]),
    packers: packers([60]),
    orders: orders(["Spain-3,36,1,5", "Korea-2,30,1,300"]),
    crops: crops(["Block A,478"]),
    samples: samples([(1, "Block A,95,1"), (49, "Block A,120,1")]),
  }

  stdout = """
    Rates and flows are in fruit a minute. A * marks a packer who has to move.
    Margin: 2.00 standard errors

    == Crop 1: Block A ==
    478 kg, about 4,000 fruit, in 7 min
    Belt rate: 555
    Bottleneck at 555: the packers for size 36 grade 1 at T1

    Size  Grade  Sampled  Share    Low   High  Fruit
    36    1            1   2.0%   0.3%  10.8%     80
    30    1           49  98.0%  89.2%  99.7%  3,920

    Stage 1: 7 min, until the crop ends
    Belt rate 555, held by the packers for size 36 grade 1 at T1
    Outlet  Size   Grade  Order    Flow  Peak  Rate  Packers  Switch
    T1      36     1      Spain-3    12    60    60  P1
    Bin 1   other  other            544   554   600

    Packed from this crop:
    Order    Size  Grade  Trays  Loose fruit  Trays to go
    Spain-3  36    1          2            8            3

    == Orders at the end of the day ==
    Order    Size  Grade  Ordered  Packed  Short  At risk
    Spain-3  36    1            5       2      3        2
    Korea-2  30    1          300       0    300        0

    """
  expect run(day, "day --margin 2") == CommandResult { stdout }
}

test "an idle table has no peak" with scenarios {
  day = Day { ..worked_day, orders: orders(["ES,30,1,10"]) }
  expect run(day, "day --margin 1").stdout.contains("""
    Outlet  Size   Grade  Order  Flow  Peak  Rate  Packers  Switch
    T1      idle                                            closes
    T2      idle
    Bin     other  other          400   400   400

    """)
}

test "if a margin is given twice the last counts, and its places go by its value" with scenarios {
  day = Day {
    tables: tables([120, 20]).map(table => Table { ..table, sizes: ["33"] }),
    orders: orders(["A,33,1,500", "B,36,1,10"]),
    samples: samples([(10, "G,110,1"), (10, "G,90,1")]),
  }

  stdout = """
    Rates and flows are in fruit a minute. A * marks a packer who has to move.
    Margin: 1.50 standard errors

    == Crop 1: G ==
    1,000 kg, about 10,000 fruit, in 1 h 50 min
    Belt rate: 91
    Bottleneck at 91: the packers for size 33 grade 1 at T1

    Size  Grade  Sampled  Share    Low   High  Fruit
    36    1           10  50.0%  34.1%  65.9%  5,000
    33    1           10  50.0%  34.1%  65.9%  5,000

    Stage 1: 1 h 50 min, until the crop ends
    Belt rate 91, held by the packers for size 33 grade 1 at T1
    Outlet  Size   Grade  Order  Flow  Peak  Rate  Packers  Switch
    T1      33     1      A        46    60    60  P1
    T2      idle
    Bin     other  other           46    60   300

    Packed from this crop:
    Order  Size  Grade  Trays  Loose fruit  Trays to go
    A      33    1        151           17          349

    == Orders at the end of the day ==
    Order  Size  Grade  Ordered  Packed  Short  At risk
    A      33    1          500     151    349       48
    B      36    1           10       0     10        0  no table can pack it

    """
  expect run(day, "--margin 3 --margin 1.500 day") == CommandResult { stdout }
}

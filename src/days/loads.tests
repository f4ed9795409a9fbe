// Several loads from one grower, and the part trays that pass between them.
import server/scenarios { CommandResult }
import ../day { Day, crops, orders, samples, sizes }
import ../line { Table }
import ../main { run }

// Each test gives its own loads. A kilogram is ten fruit.
const ridge_day = Day {
  belt_rate: 200,
  grades: ["1", "2"],
  sizes: sizes([(33, 90)]),
  packers: "packer,rate\nAna,60\n",
  orders: orders(["Japan,33,1,100"]),
  samples: samples([(1, "Ridge,100,1")]),
}

test "two loads of 50 give 1 tray with 17 loose, and then 2 with 1 loose" with scenarios {
  day = Day { ..ridge_day, crops: crops(["Ridge,5", "Ridge,5"]) }
  stdout = """
    Rates and flows are in fruit a minute. A * marks a packer who has to move.

    == Crop 1: Ridge ==
    5 kg, about 50 fruit, in 50 s
    Belt rate: 60
    Bottleneck at 60: the packers for size 33 grade 1 at T1

    Size  Grade  Sampled   Share  Fruit
    33    1            1  100.0%     50

    Stage 1: 50 s, until the crop ends
    Belt rate 60, held by the packers for size 33 grade 1 at T1
    Outlet  Size   Grade  Order  Flow  Rate  Packers  Switch
    T1      33     1      Japan    60    60  Ana
    Bin     other  other            0   300

    Packed from this crop:
    Order  Size  Grade  Trays  Loose fruit  Trays to go
    Japan  33    1          1           17           99

    == Crop 2: Ridge ==
    5 kg, about 50 fruit, in 50 s
    Belt rate: 60
    Bottleneck at 60: the packers for size 33 grade 1 at T1

    Size  Grade  Sampled   Share  Fruit
    33    1            1  100.0%     50

    Stage 1: 50 s, until the crop ends
    Belt rate 60, held by the packers for size 33 grade 1 at T1
    Outlet  Size   Grade  Order  Flow  Rate  Packers  Switch
    T1      33     1      Japan    60    60  Ana
    Bin     other  other            0   300

    Packed from this crop:
    Order  Size  Grade  Trays  Loose fruit  Trays to go
    Japan  33    1          2            1           97

    == Orders at the end of the day ==
    Order  Size  Grade  Ordered  Packed  Short
    Japan  33    1          100       3     97

    """
  expect run(day) == CommandResult { stdout }
}

test "a load that only just finishes a part tray gets a table" with scenarios {
  day = Day { ..ridge_day, crops: crops(["Ridge,5", "Ridge,1.6"]) }
  stdout = """
    Rates and flows are in fruit a minute. A * marks a packer who has to move.

    == Crop 1: Ridge ==
    5 kg, about 50 fruit, in 50 s
    Belt rate: 60
    Bottleneck at 60: the packers for size 33 grade 1 at T1

    Size  Grade  Sampled   Share  Fruit
    33    1            1  100.0%     50

    Stage 1: 50 s, until the crop ends
    Belt rate 60, held by the packers for size 33 grade 1 at T1
    Outlet  Size   Grade  Order  Flow  Rate  Packers  Switch
    T1      33     1      Japan    60    60  Ana
    Bin     other  other            0   300

    Packed from this crop:
    Order  Size  Grade  Trays  Loose fruit  Trays to go
    Japan  33    1          1           17           99

    == Crop 2: Ridge ==
    1.6 kg, about 16 fruit, in 16 s
    Belt rate: 60
    Bottleneck at 60: the packers for size 33 grade 1 at T1

    Size  Grade  Sampled   Share  Fruit
    33    1            1  100.0%     16

    Stage 1: 16 s, until the crop ends
    Belt rate 60, held by the packers for size 33 grade 1 at T1
    Outlet  Size   Grade  Order  Flow  Rate  Packers  Switch
    T1      33     1      Japan    60    60  Ana
    Bin     other  other            0   300

    Packed from this crop:
    Order  Size  Grade  Trays  Loose fruit  Trays to go
    Japan  33    1          1            0           98

    == Orders at the end of the day ==
    Order  Size  Grade  Ordered  Packed  Short
    Japan  33    1          100       2     98

    """
  expect run(day) == CommandResult { stdout }
}

test "a part tray waits for one crop only" with scenarios {
  day = Day { ..ridge_day, crops: crops(["Ridge,5", "Ridge,1.5", "Ridge,5"]) }
  stdout = """
    Rates and flows are in fruit a minute. A * marks a packer who has to move.

    == Crop 1: Ridge ==
    5 kg, about 50 fruit, in 50 s
    Belt rate: 60
    Bottleneck at 60: the packers for size 33 grade 1 at T1

    Size  Grade  Sampled   Share  Fruit
    33    1            1  100.0%     50

    Stage 1: 50 s, until the crop ends
    Belt rate 60, held by the packers for size 33 grade 1 at T1
    Outlet  Size   Grade  Order  Flow  Rate  Packers  Switch
    T1      33     1      Japan    60    60  Ana
    Bin     other  other            0   300

    Packed from this crop:
    Order  Size  Grade  Trays  Loose fruit  Trays to go
    Japan  33    1          1           17           99

    == Crop 2: Ridge ==
    1.5 kg, about 15 fruit, in 5 s
    Belt rate: 200
    Bottleneck at 200: the belt's top rate

    Size  Grade  Sampled   Share  Fruit
    33    1            1  100.0%     15

    Stage 1: 5 s, until the crop ends
    Belt rate 200, held by the belt's top rate
    Outlet  Size   Grade  Order  Flow  Rate  Packers  Switch
    T1      idle                                      closes
    Bin     other  other          200   300
    Spare packers: Ana

    No trays are packed from this crop.

    == Crop 3: Ridge ==
    5 kg, about 50 fruit, in 50 s
    Belt rate: 60
    Bottleneck at 60: the packers for size 33 grade 1 at T1

    Size  Grade  Sampled   Share  Fruit
    33    1            1  100.0%     50

    Stage 1: 50 s, until the crop ends
    Belt rate 60, held by the packers for size 33 grade 1 at T1
    Outlet  Size   Grade  Order  Flow  Rate  Packers  Switch
    T1      33     1      Japan    60    60  Ana*     opens
    Bin     other  other            0   300

    Packed from this crop:
    Order  Size  Grade  Trays  Loose fruit  Trays to go
    Japan  33    1          1           17           98

    == Orders at the end of the day ==
    Order  Size  Grade  Ordered  Packed  Short
    Japan  33    1          100       2     98

    """
  expect run(day) == CommandResult { stdout }
}

test "a part tray fills its order sooner, and nothing passes to the next order" with scenarios {
  day = Day {
    ..ridge_day,
    crops: crops(["Ridge,5", "Ridge,6"]),
    orders: orders(["Japan,33,1,2", "Spain,33,1,5"]),
  }

  stdout = """
    Rates and flows are in fruit a minute. A * marks a packer who has to move.

    == Crop 1: Ridge ==
    5 kg, about 50 fruit, in 50 s
    Belt rate: 60
    Bottleneck at 60: the packers for size 33 grade 1 at T1

    Size  Grade  Sampled   Share  Fruit
    33    1            1  100.0%     50

    Stage 1: 50 s, until the crop ends
    Belt rate 60, held by the packers for size 33 grade 1 at T1
    Outlet  Size   Grade  Order  Flow  Rate  Packers  Switch
    T1      33     1      Japan    60    60  Ana
    Bin     other  other            0   300

    Packed from this crop:
    Order  Size  Grade  Trays  Loose fruit  Trays to go
    Japan  33    1          1           17            1

    == Crop 2: Ridge ==
    6 kg, about 60 fruit, in 1 min
    Belt rate: 60
    Bottleneck at 60: the packers for size 33 grade 1 at T1

    Size  Grade  Sampled   Share  Fruit
    33    1            1  100.0%     60

    Stage 1: 16 s, until Japan (size 33 grade 1) is full
    Belt rate 60, held by the packers for size 33 grade 1 at T1
    Outlet  Size   Grade  Order  Flow  Rate  Packers  Switch
    T1      33     1      Japan    60    60  Ana
    Bin     other  other            0   300

    Stage 2: 44 s, until the crop ends
    Belt rate 60, held by the packers for size 33 grade 1 at T1
    Outlet  Size   Grade  Order  Flow  Rate  Packers  Switch
    T1      33     1      Spain    60    60  Ana
    Bin     other  other            0   300

    Packed from this crop:
    Order  Size  Grade  Trays  Loose fruit  Trays to go
    Japan  33    1          1            0            0
    Spain  33    1          1           11            4

    == Orders at the end of the day ==
    Order  Size  Grade  Ordered  Packed  Short
    Japan  33    1            2       2      0
    Spain  33    1            5       1      4

    """
  expect run(day) == CommandResult { stdout }
}

test "part of a fruit isn't carried" with scenarios {
  day = Day {
    ..ridge_day,
    crops: crops(["Ridge,9.9", "Ridge,9.9"]),
    samples: samples([(1, "Ridge,100,1"), (1, "Ridge,100,2")]),
  }

  stdout = """
    Rates and flows are in fruit a minute. A * marks a packer who has to move.

    == Crop 1: Ridge ==
    9.9 kg, about 99 fruit, in 50 s
    Belt rate: 120
    Bottleneck at 120: the packers for size 33 grade 1 at T1

    Size  Grade  Sampled  Share  Fruit
    33    1            1  50.0%     49
    33    2            1  50.0%     49

    Stage 1: 50 s, until the crop ends
    Belt rate 120, held by the packers for size 33 grade 1 at T1
    Outlet  Size   Grade  Order  Flow  Rate  Packers  Switch
    T1      33     1      Japan    60    60  Ana
    Bin     other  other           60   300

    Packed from this crop:
    Order  Size  Grade  Trays  Loose fruit  Trays to go
    Japan  33    1          1           16           99

    == Crop 2: Ridge ==
    9.9 kg, about 99 fruit, in 50 s
    Belt rate: 120
    Bottleneck at 120: the packers for size 33 grade 1 at T1

    Size  Grade  Sampled  Share  Fruit
    33    1            1  50.0%     49
    33    2            1  50.0%     49

    Stage 1: 50 s, until the crop ends
    Belt rate 120, held by the packers for size 33 grade 1 at T1
    Outlet  Size   Grade  Order  Flow  Rate  Packers  Switch
    T1      33     1      Japan    60    60  Ana
    Bin     other  other           60   300

    Packed from this crop:
    Order  Size  Grade  Trays  Loose fruit  Trays to go
    Japan  33    1          1           32           98

    == Orders at the end of the day ==
    Order  Size  Grade  Ordered  Packed  Short
    Japan  33    1          100       2     98

    """
  expect run(day) == CommandResult { stdout }
}

test "each row of an order has its own part tray" with scenarios {
  day = Day {
    ..ridge_day,
    crops: crops(["Ridge,100", "Ridge,60", "Ridge,50"]),
    samples: samples([(3, "Ridge,100,1"), (1, "Ridge,100,2")]),
    orders: orders(["Japan,33,1,100", "Japan,33,2,100"]),
    tables: [
      Table { name: "T1", rate: 100, places: 1, grades: ["1"] },
      Table { name: "T2", rate: 100, places: 1, grades: ["2"] },
    ],
    packers: "packer,rate\nAna,60\nBen,30\n",
  }

  stdout = """
    Rates and flows are in fruit a minute. A * marks a packer who has to move.

    == Crop 1: Ridge ==
    100 kg, about 1,000 fruit, in 13 min
    Belt rate: 80
    Bottleneck at 80: the packers for size 33 grade 1 at T1

    Size  Grade  Sampled  Share  Fruit
    33    1            3  75.0%    750
    33    2            1  25.0%    250

    Stage 1: 13 min, until the crop ends
    Belt rate 80, held by the packers for size 33 grade 1 at T1
    Outlet  Size   Grade  Order  Flow  Rate  Packers  Switch
    T1      33     1      Japan    60    60  Ana
    T2      33     2      Japan    20    30  Ben
    Bin     other  other            0   300

    Packed from this crop:
    Order  Size  Grade  Trays  Loose fruit  Trays to go
    Japan  33    1         22           24           78
    Japan  33    2          7           19           93

    == Crop 2: Ridge ==
    60 kg, about 600 fruit, in 8 min
    Belt rate: 80
    Bottleneck at 80: the packers for size 33 grade 1 at T1

    Size  Grade  Sampled  Share  Fruit
    33    1            3  75.0%    450
    33    2            1  25.0%    150

    Stage 1: 8 min, until the crop ends
    Belt rate 80, held by the packers for size 33 grade 1 at T1
    Outlet  Size   Grade  Order  Flow  Rate  Packers  Switch
    T1      33     1      Japan    60    60  Ana
    T2      33     2      Japan    20    30  Ben
    Bin     other  other            0   300

    Packed from this crop:
    Order  Size  Grade  Trays  Loose fruit  Trays to go
    Japan  33    1         14           12           64
    Japan  33    2          5            4           88

    == Crop 3: Ridge ==
    50 kg, about 500 fruit, in 6 min
    Belt rate: 80
    Bottleneck at 80: the packers for size 33 grade 1 at T1

    Size  Grade  Sampled  Share  Fruit
    33    1            3  75.0%    375
    33    2            1  25.0%    125

    Stage 1: 6 min, until the crop ends
    Belt rate 80, held by the packers for size 33 grade 1 at T1
    Outlet  Size   Grade  Order  Flow  Rate  Packers  Switch
    T1      33     1      Japan    60    60  Ana
    T2      33     2      Japan    20    30  Ben
    Bin     other  other            0   300

    Packed from this crop:
    Order  Size  Grade  Trays  Loose fruit  Trays to go
    Japan  33    1         11           24           53
    Japan  33    2          3           30           85

    == Orders at the end of the day ==
    Order  Size  Grade  Ordered  Packed  Short
    Japan  33    1          100      47     53
    Japan  33    2          100      15     85

    """
  expect run(day) == CommandResult { stdout }
}

test "with a margin, part trays are topped up at the low shares too" with scenarios {
  day = Day {
    ..ridge_day,
    crops: crops(["Ridge,95", "Ridge,95"]),
    samples: samples([(20, "Ridge,100,1"), (80, "Ridge,100,2")]),
  }

  stdout = """
    Rates and flows are in fruit a minute. A * marks a packer who has to move.
    Margin: 2.00 standard errors

    == Crop 1: Ridge ==
    95 kg, about 950 fruit, in 5 min
    Belt rate: 200
    Bottleneck at 200: the belt's top rate

    Size  Grade  Sampled  Share    Low   High  Fruit
    33    1           20  20.0%  13.2%  29.1%    190
    33    2           80  80.0%  70.9%  86.8%    760

    Stage 1: 5 min, until the crop ends
    Belt rate 200, held by the belt's top rate
    Outlet  Size   Grade  Order  Flow  Peak  Rate  Packers  Switch
    T1      33     1      Japan    40    59    60  Ana
    Bin     other  other          160   174   300

    Packed from this crop:
    Order  Size  Grade  Trays  Loose fruit  Trays to go
    Japan  33    1          5           25           95

    == Crop 2: Ridge ==
    95 kg, about 950 fruit, in 5 min
    Belt rate: 200
    Bottleneck at 200: the belt's top rate

    Size  Grade  Sampled  Share    Low   High  Fruit
    33    1           20  20.0%  13.2%  29.1%    190
    33    2           80  80.0%  70.9%  86.8%    760

    Stage 1: 5 min, until the crop ends
    Belt rate 200, held by the belt's top rate
    Outlet  Size   Grade  Order  Flow  Peak  Rate  Packers  Switch
    T1      33     1      Japan    40    59    60  Ana
    Bin     other  other          160   174   300

    Packed from this crop:
    Order  Size  Grade  Trays  Loose fruit  Trays to go
    Japan  33    1          6           17           89

    == Orders at the end of the day ==
    Order  Size  Grade  Ordered  Packed  Short  At risk
    Japan  33    1          100      11     89        4

    """
  expect run(day, "day --margin 2") == CommandResult { stdout }
}

test "a grower's loads may be together or apart" with scenarios {
  day = Day {
    ..ridge_day,
    crops: crops(["Ridge,6.6", "Valley,6.6", "Ridge,5", "Ridge,2"]),
    samples: samples([(1, "Ridge,100,1"), (1, "Valley,100,1"), (1, "Valley,100,2")]),
  }

  stdout = """
    Rates and flows are in fruit a minute. A * marks a packer who has to move.

    == Crop 1: Ridge ==
    6.6 kg, about 66 fruit, in 1 min
    Belt rate: 60
    Bottleneck at 60: the packers for size 33 grade 1 at T1

    Size  Grade  Sampled   Share  Fruit
    33    1            1  100.0%     66

    Stage 1: 1 min, until the crop ends
    Belt rate 60, held by the packers for size 33 grade 1 at T1
    Outlet  Size   Grade  Order  Flow  Rate  Packers  Switch
    T1      33     1      Japan    60    60  Ana
    Bin     other  other            0   300

    Packed from this crop:
    Order  Size  Grade  Trays  Loose fruit  Trays to go
    Japan  33    1          2            0           98

    == Crop 2: Valley ==
    6.6 kg, about 66 fruit, in 33 s
    Belt rate: 120
    Bottleneck at 120: the packers for size 33 grade 1 at T1

    Size  Grade  Sampled  Share  Fruit
    33    1            1  50.0%     33
    33    2            1  50.0%     33

    Stage 1: 33 s, until the crop ends
    Belt rate 120, held by the packers for size 33 grade 1 at T1
    Outlet  Size   Grade  Order  Flow  Rate  Packers  Switch
    T1      33     1      Japan    60    60  Ana
    Bin     other  other           60   300

    Packed from this crop:
    Order  Size  Grade  Trays  Loose fruit  Trays to go
    Japan  33    1          1            0           97

    == Crop 3: Ridge ==
    5 kg, about 50 fruit, in 50 s
    Belt rate: 60
    Bottleneck at 60: the packers for size 33 grade 1 at T1

    Size  Grade  Sampled   Share  Fruit
    33    1            1  100.0%     50

    Stage 1: 50 s, until the crop ends
    Belt rate 60, held by the packers for size 33 grade 1 at T1
    Outlet  Size   Grade  Order  Flow  Rate  Packers  Switch
    T1      33     1      Japan    60    60  Ana
    Bin     other  other            0   300

    Packed from this crop:
    Order  Size  Grade  Trays  Loose fruit  Trays to go
    Japan  33    1          1           17           96

    == Crop 4: Ridge ==
    2 kg, about 20 fruit, in 20 s
    Belt rate: 60
    Bottleneck at 60: the packers for size 33 grade 1 at T1

    Size  Grade  Sampled   Share  Fruit
    33    1            1  100.0%     20

    Stage 1: 20 s, until the crop ends
    Belt rate 60, held by the packers for size 33 grade 1 at T1
    Outlet  Size   Grade  Order  Flow  Rate  Packers  Switch
    T1      33     1      Japan    60    60  Ana
    Bin     other  other            0   300

    Packed from this crop:
    Order  Size  Grade  Trays  Loose fruit  Trays to go
    Japan  33    1          1            4           95

    == Orders at the end of the day ==
    Order  Size  Grade  Ordered  Packed  Short
    Japan  33    1          100       5     95

    """
  expect run(day) == CommandResult { stdout }
}

test "another grower's crop neither tops up a part tray nor passes it on" with scenarios {
  day = Day {
    ..ridge_day,
    crops: crops(["Ridge,5", "Valley,5", "Ridge,5"]),
    samples: samples([(1, "Ridge,100,1"), (1, "Valley,100,1")]),
  }

  plan = run(day).stdout
  expect plan.lines().filter(row => row.starts_with("Japan")) == [
    "Japan  33    1          1           17           99",
    "Japan  33    1          1           17           98",
    "Japan  33    1          1           17           97",
    "Japan  33    1          100       3     97",
  ]
}

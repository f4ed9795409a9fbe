// What a printed plan says.
import server/scenarios { CommandResult }
import ../day { Day, crops, orders, packers, samples, sizes, tables, worked_day, worked_plan }
import ../line { Bin }
import ../main { run }

test "a day's plan is printed" with scenarios {
  expect run(worked_day) == CommandResult { stdout: worked_plan }
}

test "with no packers, everything goes to the bins" with scenarios {
  plan = run(Day { ..worked_day, packers: "packer,rate\n" }).stdout
  expect plan.contains("Belt rate: 400\nBottleneck at 400: the bins\n")
  expect plan.contains("T1      idle\n") and plan.contains("No trays are packed from this crop.")
}

test "a spare packer is named, and a table can be the bottleneck" with scenarios {
  plan = run(Day { ..worked_day, packers: "packer,rate\nAna,200\nBo,10\nCy,200\n" }).stdout
  expect plan.contains("Spare packers: Bo\n")
  expect plan.contains("Belt rate 300, held by the table rate for size 36 grade 1 at T1, T2\n")
}

test "a name can't send codes to the terminal" with scenarios {
  plan = run(Day { ..worked_day, orders: worked_day.orders.replace("ES", "\u{1b}[2J") }).stdout
  expect plan.contains("[2J") and not plan.contains("\u{1b}")
}

// The bins get 164 or 165 fruit, and a tenth of the first stage's time would be 165.
test "a stage names the bottleneck only if it lasts a tenth as long as the longest" with scenarios {
  (kilograms, fruit, bottleneck) = each(
    ("346.4", "3,464", "100: the packers for size 33 grade 1 at T1"),
    ("346.5", "3,465", "50: the bins"),
  )
  day = Day {
    sizes: sizes([(33, 100)]),
    tables: tables([120]),
    bins: [Bin { name: "Bin", rate: 50 }],
    packers: packers([100]),
    orders: orders(["A,33,1,100"]),
    crops: crops(["G,{kilograms}"]),
    samples: samples([(1, "G,100,1")]),
  }

  expect run(day).stdout == """
    Rates and flows are in fruit a minute. A * marks a packer who has to move.

    == Crop 1: G ==
    {kilograms} kg, about {fruit} fruit, in 36 min
    Belt rate: 50 to 100
    Bottleneck at {bottleneck}

    Size  Grade  Sampled   Share  Fruit
    33    1            1  100.0%  {fruit}

    Stage 1: 33 min, until A (size 33 grade 1) is full
    Belt rate 100, held by the packers for size 33 grade 1 at T1
    Outlet  Size   Grade  Order  Flow  Rate  Packers  Switch
    T1      33     1      A       100   100  P1
    Bin     other  other            0    50

    Stage 2: 3 min, until the crop ends
    Belt rate 50, held by the bins
    Outlet  Size   Grade  Order  Flow  Rate  Packers  Switch
    T1      idle                                      closes
    Bin     other  other           50    50
    Spare packers: P1

    Packed from this crop:
    Order  Size  Grade  Trays  Loose fruit  Trays to go
    A      33    1        100            0            0

    == Orders at the end of the day ==
    Order  Size  Grade  Ordered  Packed  Short
    A      33    1          100     100      0

    """
}

// How fast a day's layouts are, and how little they change from one stage to the next.
import server/scenarios
import ../day { Day, crops, orders, packers, samples, sizes, tables }
import ../line { Rate, Table }
import ../main { run }

// Each test gives its own tables, packers and samples. None of the orders fills.
const five_sizes = Day {
  sizes: sizes([(42, 72), (36, 88), (33, 102), (30, 113), (25, 128)]),
  orders: orders(["A,42,1,9000", "A,36,1,9000", "A,33,1,9000", "A,30,1,9000", "A,25,1,9000"]),
  crops: crops(["G,10000"]),
}

const two_crops = Day { ..five_sizes, crops: crops(["G,10000", "H,10000"]) }

// Takes a grower's numbers of sampled fruit of size 42, 36, 33, 30 and 25, and then any undersize.
fn mix(grower: Str, counts: [Size]) -> List<(Size, Text)> {
  grams = [80, 95, 105, 120, 140, 60]
  List.filled_by(counts.size, size => (counts[size], "{grower},{grams[size]},1"))
}

fn second_crop(day: Day) -> Text {
  plan = run(day).stdout
  plan.cut_text("== Crop 2").1 else panic("the day has two crops")
}

test "five tables that each pack two or three sizes run at their best rate" with scenarios {
  day = Day {
    ..five_sizes,
    tables: [
      Table { name: "T1", rate: 70, places: 1, sizes: ["36", "25"] },
      Table { name: "T2", rate: 10, places: 1, sizes: ["42", "25"] },
      Table { name: "T3", rate: 20, places: 1, sizes: ["42", "33"] },
      Table { name: "T4", rate: 40, places: 1, sizes: ["33", "30", "25"] },
      Table { name: "T5", rate: 60, places: 1, sizes: ["42", "36", "33"] },
    ],
    packers: packers([10, 20, 40, 60, 70]),
    samples: samples(mix("G", [1, 6, 2, 4, 7])),
  }

  expect run(day).stdout == """
    Rates and flows are in fruit a minute. A * marks a packer who has to move.

    == Crop 1: G ==
    10,000 kg, about 86,206 fruit, in 7 h 11 min
    Belt rate: 200
    Bottleneck at 200: the table rate for size 25 grade 1 at T1

    Size  Grade  Sampled  Share   Fruit
    42    1            1   5.0%   4,310
    36    1            6  30.0%  25,861
    33    1            2  10.0%   8,620
    30    1            4  20.0%  17,241
    25    1            7  35.0%  30,172

    Stage 1: 7 h 11 min, until the crop ends
    Belt rate 200, held by the table rate for size 25 grade 1 at T1
    Outlet  Size   Grade  Order  Flow  Rate  Packers  Switch
    T1      25     1      A        70    70  P5
    T2      42     1      A        10    10  P1
    T3      33     1      A        20    20  P2
    T4      30     1      A        40    40  P3
    T5      36     1      A        60    60  P4
    Bin     other  other            0   300

    Packed from this crop:
    Order  Size  Grade  Trays  Loose fruit  Trays to go
    A      42    1        102           26        8,898
    A      36    1        718           13        8,282
    A      33    1        261            7        8,739
    A      30    1        574           21        8,426
    A      25    1      1,206           22        7,794

    == Orders at the end of the day ==
    Order  Size  Grade  Ordered  Packed  Short
    A      42    1        9,000     102  8,898
    A      36    1        9,000     718  8,282
    A      33    1        9,000     261  8,739
    A      30    1        9,000     574  8,426
    A      25    1        9,000   1,206  7,794

    """
}

test "the two common sizes get the two large tables, though few tables can trade" with scenarios {
  day = Day {
    ..five_sizes,
    tables: [
      Table { name: "T1", rate: 180, places: 3, sizes: ["36", "33", "30"] },
      Table { name: "T2", rate: 60, places: 1, sizes: ["42", "33", "30"] },
      Table { name: "T3", rate: 180, places: 3, sizes: ["36", "30", "25"] },
      Table { name: "T4", rate: 60, places: 1, sizes: ["42", "36"] },
      Table { name: "T5", rate: 60, places: 1, sizes: ["33", "25"] },
    ],
    packers: packers([60; 9]),
    samples: samples(mix("G", [1, 1, 1, 3, 3])),
  }

  expect run(day).stdout.contains("in 2 h 37 min\nBelt rate: 540\n")
}

test "one table switches, where switching three would be no faster" with scenarios {
  rates: List<Rate> = [110, 40, 50, 30, 100]
  day = Day {
    ..two_crops,
    belt_rate: 330,
    tables: tables(rates).map(table => Table { ..table, sizes: ["42", "36", "33", "30"] }),
    packers: packers(rates),
    orders: orders(["A,42,1,9000", "A,36,1,9000", "A,33,1,9000", "A,30,1,9000"]),
    samples: samples(mix("G", [14, 5, 11, 3, 0]) + mix("H", [9, 5, 6, 6, 0, 5])),
  }

  expect run(day).stdout == """
    Rates and flows are in fruit a minute. A * marks a packer who has to move.

    == Crop 1: G ==
    10,000 kg, about 106,109 fruit, in 5 h 22 min
    Belt rate: 330
    Bottleneck at 330: the belt's top rate

    Size  Grade  Sampled  Share   Fruit
    42    1           14  42.4%  45,015
    36    1            5  15.2%  16,077
    33    1           11  33.3%  35,369
    30    1            3   9.1%   9,646

    Stage 1: 5 h 22 min, until the crop ends
    Belt rate 330, held by the belt's top rate
    Outlet  Size   Grade  Order  Flow  Rate  Packers  Switch
    T1      33     1      A       110   110  P1
    T2      42     1      A        40    40  P2
    T3      36     1      A        50    50  P3
    T4      30     1      A        30    30  P4
    T5      42     1      A       100   100  P5
    Bin     other  other            0   300

    Packed from this crop:
    Order  Size  Grade  Trays  Loose fruit  Trays to go
    A      42    1      1,071           33        7,929
    A      36    1        446           21        8,554
    A      33    1      1,071           26        7,929
    A      30    1        321           16        8,679

    == Crop 2: H ==
    10,000 kg, about 108,963 fruit, in 5 h 51 min
    Belt rate: 310
    Bottleneck at 310: the table rate for size 36 grade 1 at T3

    Size       Grade  Sampled  Share   Fruit
    undersize  1            5  16.1%  17,574
    42         1            9  29.0%  31,634
    36         1            5  16.1%  17,574
    33         1            6  19.4%  21,089
    30         1            6  19.4%  21,089

    Stage 1: 5 h 51 min, until the crop ends
    Belt rate 310, held by the table rate for size 36 grade 1 at T3
    Outlet  Size   Grade  Order  Flow  Rate  Packers  Switch
    T1      33     1      A        60   110  P1
    T2      30     1      A        35    40  P2       from size 42 grade 1
    T3      36     1      A        50    50  P3
    T4      30     1      A        26    30  P4
    T5      42     1      A        90   100  P5
    Bin     other  other           50   300

    Packed from this crop:
    Order  Size  Grade  Trays  Loose fruit  Trays to go
    A      42    1        753            8        7,176
    A      36    1        488            6        8,066
    A      33    1        639            2        7,290
    A      30    1        702           29        7,977

    == Orders at the end of the day ==
    Order  Size  Grade  Ordered  Packed  Short
    A      42    1        9,000   1,824  7,176
    A      36    1        9,000     934  8,066
    A      33    1        9,000   1,710  7,290
    A      30    1        9,000   1,023  7,977

    """
}

test "tables don't trade sizes when one more packer keeps the belt at its top rate" with scenarios {
  day = Day {
    ..two_crops,
    belt_rate: 440,
    tables: tables([60, 120, 60, 180, 120, 120], places: [1, 2, 2, 3, 1, 2]),
    packers: packers([80, 70, 60, 80, 80, 40, 70, 70, 50]),
    samples: samples(mix("G", [3, 3, 5, 4, 5]) + mix("H", [4, 3, 3, 5, 5])),
  }

  plan = second_crop(day)
  expect plan.contains("Belt rate: 440\n")
  expect (plan.count("*"), plan.count("from size"), plan.count("opens")) == (1, 0, 0)
}

test "a packer isn't moved to an identical table to go on with the same size" with scenarios {
  day = Day {
    ..two_crops,
    belt_rate: 850,
    tables: tables([120, 60, 120, 60, 120, 180, 120, 180, 120, 60, 120, 60], places: [
      2, 1, 2, 1, 1, 2, 2, 2, 1, 1, 2, 3,
    ]),
    packers: packers([50, 60, 50, 40, 30, 30, 30, 40, 70, 40, 50, 80, 70, 80, 60, 60, 70, 70]),
    samples: samples(mix("G", [6, 4, 3, 2, 5]) + mix("H", [5, 4, 3, 3, 5])),
  }

  plan = second_crop(day)
  expect not (plan.contains("opens") and plan.contains("closes"))
}

// Describes a day's five files, for the tests of the whole command in main.tests and days/.
import json
import ./bands { Band, Grams }
import ./line { Bin, Rate, Table }
import ./mistake { File }

// A test gives just the fields that differ from these. The last four are each a whole CSV file.
pub data Day {
  belt_rate: Rate = 900,
  grades: List<Text> = ["1"],
  sizes: List<Band> = sizes([(36, 88), (33, 102), (30, 113)]),
  tables: List<Table> = tables([100]),
  bins: List<Bin> = [Bin { name: "Bin", rate: 300 }],
  packers: Text = packers([60]),
  orders: Text = orders(["A,33,1,500"]),
  crops: Text = crops(["G,1000"]),
  samples: Text = samples([(1, "G,110,1"), (1, "G,90,1")]),
}

pub fn Day.text_of(self, file: File) -> Text {
  match file {
    :line => """
      \{
        "belt_rate": {@belt_rate},
        "grades": {json.encode(@grades)},
        "sizes": {json.encode(@sizes)},
        "tables": {json.encode(@tables)},
        "bins": {json.encode(@bins)}
      }
      """
    :packers => @packers
    :orders => @orders
    :crops => @crops
    :samples => @samples
  }
}

// Each pair is a size's fruit to a tray, which is also its name, and the grams that it starts from.
// Lighter fruit is undersize.
pub fn sizes(packed: [(Int, Int)]) -> List<Band> {
  bands = packed.map(((per_tray, grams)) => {
    Band { name: "{per_tray}", from_grams: Grams.units(grams * 1000), per_tray }
  })

  [Band { name: "undersize", from_grams: 0 }] + bands
}

// They're named T1, T2 and so on, and can pack anything. Without `places`, each has one.
pub fn tables(rates: [Rate], places: List<Int>? = none) -> List<Table> {
  room = places else rates.map(_ => 1)
  List.filled_by(rates.size, at => Table { name: "T{at + 1}", rate: rates[at], places: room[at] })
}

// They're named Bin 1, Bin 2 and so on.
pub fn bins(rates: [Rate]) -> List<Bin> {
  List.filled_by(rates.size, at => Bin { name: "Bin {at + 1}", rate: rates[at] })
}

// They're named P1, P2 and so on.
pub fn packers(rates: [Rate]) -> Text {
  "packer,rate\n" + List.filled_by(rates.size, at => "P{at + 1},{rates[at]}\n").join("")
}

pub fn orders(rows: [Text]) -> Text { "order,size,grade,trays\n{rows.join("\n")}\n" }

pub fn crops(rows: [Text]) -> Text { "grower,kilograms\n{rows.join("\n")}\n" }

// Each pair is a number of fruit, and the row that each of them has.
pub fn samples(fruit: [(Size, Text)]) -> Text {
  "grower,grams,grade\n" + fruit.map(((count, row)) => "{row}\n".repeat(count)).join("")
}

pub const worked_day = Day {
  belt_rate: 500,
  sizes: [
    Band { name: "small", from_grams: 0 },
    Band { name: "36", from_grams: 90, per_tray: 36 },
    Band { name: "30", from_grams: 110, per_tray: 30 },
    Band { name: "25", from_grams: 130, per_tray: 25 },
  ],
  tables: [
    Table { name: "T1", rate: 50, places: 1, sizes: ["36", "30"] },
    Table { name: "T2", rate: 100, places: 1, sizes: ["36"] },
  ],
  bins: [Bin { name: "Bin", rate: 400 }],
  packers: "packer,rate\nAna,60\nBo,80\n",
  orders: orders(["JP,36,1,100", "ES,30,1,10", "KR,25,1,5"]),
  crops: crops(["Hill,400"]),
  samples: samples([(1, "Hill,80,1"), (2, "Hill,100,1"), (1, "Hill,120,1")]),
}

// Worked by hand. Half of the 4,000 fruit are size 36, so Bo's 80 a minute allow a belt rate
// of 160. ES needs 300 fruit, which takes 1,200 of the crop. Then both tables pack size 36, 130 a
// minute.
pub const worked_plan = """
  Rates and flows are in fruit a minute. A * marks a packer who has to move.

  == Crop 1: Hill ==
  400 kg, about 4,000 fruit, in 18 min
  Belt rate: 160 to 260
  Bottleneck at 160: the packers for size 36 grade 1 at T2

  Size   Grade  Sampled  Share  Fruit
  small  1            1  25.0%  1,000
  36     1            2  50.0%  2,000
  30     1            1  25.0%  1,000

  Stage 1: 8 min, until ES (size 30 grade 1) is full
  Belt rate 160, held by the packers for size 36 grade 1 at T2
  Outlet  Size   Grade  Order  Flow  Rate  Packers  Switch
  T1      30     1      ES       40    50  Ana
  T2      36     1      JP       80    80  Bo
  Bin     other  other           40   400

  Stage 2: 11 min, until the crop ends
  Belt rate 260, held by the packers for size 36 grade 1 at T1, T2
  Outlet  Size   Grade  Order  Flow  Rate  Packers  Switch
  T1      36     1      JP       50    50  Ana      from size 30 grade 1
  T2      36     1      JP       80    80  Bo
  Bin     other  other          130   400

  Packed from this crop:
  Order  Size  Grade  Trays  Loose fruit  Trays to go
  JP     36    1         55           20           45
  ES     30    1         10            0            0

  == Orders at the end of the day ==
  Order  Size  Grade  Ordered  Packed  Short
  JP     36    1          100      55     45
  ES     30    1           10      10      0
  KR     25    1            5       0      5  no table can pack it

  """

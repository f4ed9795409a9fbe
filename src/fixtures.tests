// Small lines, crops and orders for the tests. All of their fruit is of grade 1.
import ./bands { Band, Bands, Grams }
import ./crop { Crop, Kind, Mix, SampledFruit }
import ./layout { Lane }
import ./line { Bin, Line, Packer, Rate, Table }
import ./orders { Order, Trays }

// A fruit of size "A" weighs 100 g, one of size "B" 101 g, and so on. A tray holds ten.
pub const sizes: List<Text> = ["A", "B", "C", "D"]

pub fn bands() -> Bands {
  var list: List<Band> = [Band { name: "small", from_grams: 0 }]
  for at, name in sizes {
    list.push(Band { name, from_grams: weight(at), per_tray: 10 })
  }

  Bands(list)
}

fn weight(size: Int) -> Grams { Grams.units((100 + size) * 1000) }

pub fn kind(size: Str) -> Kind { Kind { size, grade: "1" } }

// Takes the number of sampled fruit of each size, from "A" on.
pub fn mix(counts: [Int]) -> Mix {
  var sample = List<SampledFruit>()
  for size, count in counts {
    sample.grow_by(count, SampledFruit { grams: weight(size), grade: "1" })
  }

  Mix(bands(), sample)
}

pub fn crop(fruit: Size, counts: [Int], grower: Str = "G") -> Crop {
  Crop { grower, kilograms: 1, fruit, mix: mix(counts) }
}

// The order is named for its size.
pub fn order(size: Str, trays: Trays) -> Order {
  Order { name: size, kind: kind(size), per_tray: 10, trays }
}

// Tables that can pack anything, named T0, T1 and so on.
pub fn tables(count: Size, places: Int = 1) -> List<Table> {
  List.filled_by(count, at => Table { name: "T{at}", rate: 200, places })
}

// The packers are named P0, P1 and so on.
pub fn line(
  tables: [Table],
  packers: [Int],
  belt_rate: Rate = 1000,
  bin_rate: Rate = 1000,
) -> Line {
  Line {
    belt_rate,
    bands: bands(),
    grades: ["1"],
    tables,
    bins: [Bin { name: "bin", rate: bin_rate }],
    packers: List.filled_by(packers.size, at => Packer { name: "P{at}", rate: packers[at] }),
  }
}

// Gives the first size to the first table and the first packer, and so on.
pub fn lanes_for(line: Line, packed: [Str]) -> List<Lane> {
  List.filled_by(packed.size, at => Lane(line.tables[at], kind(packed[at]), [line.packers[at]]))
}

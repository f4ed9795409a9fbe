// Small lines and crops for the tests. All of their fruit is of grade 1.
import ./bands { Band, Bands, Grams }
import ./crop { Kind, Mix, SampledFruit }
import ./line { Bin, Line, Packer, Rate, Table }

// A fruit of size "A" weighs 100 g, one of size "B" 101 g, and so on. A tray holds ten.
pub const sizes: List<Text> = ["A", "B", "C", "D"]

pub fn bands() -> Bands {
  var list: List<Band> = [Band { name: "small", from_grams: 0 }]
  for at, name in sizes {
    list.push(Band { name, from_grams: weight(at), per_tray: 10 })
  }

  Bands(list)
}

fn weight(size: Int) -> Grams { Grams.units((100 + size) * 1000) }

pub fn kind(size: Str) -> Kind { Kind { size, grade: "1" } }

// Takes the number of sampled fruit of each size, from "A" on.
pub fn mix(counts: [Int]) -> Mix {
  var sample = List<SampledFruit>()
  for size, count in counts {
    sample.grow_by(count, SampledFruit { grams: weight(size), grade: "1" })
  }

  Mix(bands(), sample)
}

// The packers are named P0, P1 and so on.
pub fn line(
  tables: [Table],
  packers: [Int],
  belt_rate: Rate = 1000,
  bin_rate: Rate = 1000,
) -> Line {
  Line {
    belt_rate,
    bands: bands(),
    grades: ["1"],
    tables,
    bins: [Bin { name: "bin", rate: bin_rate }],
    packers: List.filled_by(packers.size, at => Packer { name: "P{at}", rate: packers[at] }),
  }
}

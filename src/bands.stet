// The size bands that the grader sorts fruit into by weight.
import json { Json }

// The upper limits in this program are far beyond any packhouse. They keep its arithmetic exact.
pub type Grams = Decimal(3) where 0 <= it <= 1_000_000
pub type PerTray = Int where 1 <= it <= 1_000_000

// A band runs from its own weight up to the next band's, so bands can't overlap or leave a gap.
// One with no tray count, such as undersize, is never packed.
pub data Band { name: Text, from_grams: Grams, per_tray: PerTray? = none }

Band is Json

// The bands, lightest first.
pub type Bands { pub readonly list: List<Band> }
  claim @list.size > 0 and @list[0].from_grams == 0
  claim every i in 0..@list.size {
    every j in i + 1..@list.size { @list[i].from_grams < @list[j].from_grams }
  }

pub type BandError = none_from_zero | same_start(Text, Text)

// Takes the bands in any order.
pub fn Bands.new(bands: [Band]) -> Bands {
  claim if succeeds { is_permutation(result.list, bands) }

  list = bands.sorted_by(band => band.from_grams)
  if list.is_empty() or list[0].from_grams != 0 { fail BandError.none_from_zero }

  for i, band in list {
    for heavier in list[i + 1..] {
      if heavier.from_grams <= band.from_grams {
        fail BandError.same_start(band.name, heavier.name)
      }
    }
  }

  Bands { list }
}

pub spec fn Bands.holds(self, band: Int, weight: Grams) -> Bool {
  0 <= band < @list.size
    and @list[band].from_grams <= weight
    and (band == @list.size - 1 or weight < @list[band + 1].from_grams)
}

// Returns the position of the band that a fruit of this weight falls in.
pub fn Bands.band_of(self, weight: Grams) -> Size {
  // Every weight falls in this band, and in no other.
  claim never panics
  claim @holds(result, weight)
  claim every other in 0..@list.size {
    if @holds(other, weight) { other == result }
  }

  @list.find_last_where(band => band.from_grams <= weight) else panic("a band starts at 0 g")
}

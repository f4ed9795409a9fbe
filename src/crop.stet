// A crop is one load from one grower. The grower's sample says what fruit is in it.
import ./bands { Bands, Grams }
import ./margin { Margin, last_far_below, low_share }

pub type Kilograms = Decimal(3) where 0 < it <= 1_000_000_000

// What a table packs at one time.
pub data Kind { size: Text, grade: Text }

pub data SampledFruit { grams: Grams, grade: Text } where grams > 0

// How many of a sample's fruit are of each kind. That share of the belt's flow is taken to be of
// that kind, all through the crop. A mix of low shares leaves some fruit of no known kind.
pub type Mix { pub readonly total: Size, counts: Map<Kind, Size> }
  claim @total > 0
  claim @counts.values().sum() <= @total  // No fruit is counted twice.

fn SampledFruit.kind(self, bands: Bands) -> Kind {
  claim result.grade == @grade
  claim any at, band in bands.list { bands.holds(at, @grams) and result.size == band.name }

  Kind { size: bands.list[bands.band_of(@grams)].name, grade: @grade }
}

// Whether each of the sample's fruit is counted once, under its own size and grade.
pub spec fn Mix.is_of(self, bands: Bands, sample: [SampledFruit]) -> Bool {
  @total == sample.size and @counts.values().sum() == @total and every kind: Kind {
    @count(kind) == sample.count(fruit => fruit.kind(bands) == kind)
  }
}

pub fn Mix.new(bands: Bands, sample: [SampledFruit]) -> Mix {
  require not sample.is_empty()
  claim result.is_of(bands, sample)

  var counts = Map<Kind, Size>()
  for at, fruit in sample {
    invariant counts.values().sum() == at
    invariant every kind: Kind {
      (counts.get(kind) else 0) == sample[..at].count(done => done.kind(bands) == kind)
    }

    counts.get_or_insert(fruit.kind(bands), 0) += 1
  }

  Mix { total: sample.size, counts }
}

pub fn Mix.count(self, kind: Kind) -> Size {
  claim result <= @total

  @counts.get(kind) else 0
}

// The kinds that the sample has any of.
pub fn Mix.kinds(self) -> List<Kind> {
  claim every kind: Kind {
    if @count(kind) > 0 { result.has(kind) }
  }

  claim every j in 0..result.size {
    every i in 0..j { result[i] != result[j] }
  }

  claim result.sum(kind => @count(kind)) == @counts.values().sum()

  @counts.keys()
}

// How many fruit of this kind are expected among so many of the crop's, rounded down.
pub fn Mix.expected(self, kind: Kind, among: Size) -> Size {
  claim result * @total <= among * @count(kind) < (result + 1) * @total

  among.mul_div(@count(kind), @total, :floor) else panic("a share is no more than the whole")
}

// The mix of 1,000 fruit in which every kind is at its low share.
pub fn Mix.at_low_shares(self, margin: Margin) -> Mix {
  claim result.total == 1000
  claim every kind: Kind {
    result.count(kind) == last_far_below(margin, @count(kind), @total)
  }

  var counts = Map<Kind, Size>()
  kinds = @kinds()
  for done, kind in kinds {
    invariant counts.values().sum() * @total <= 1000 * kinds[..done].sum(other => @count(other))
    invariant every other: Kind {
      (counts.get(other) else 0)
        == if kinds[..done].has(other) { last_far_below(margin, @count(other), @total) } else { 0 }
    }

    counts[kind] = low_share(margin, @count(kind), @total)
  }

  Mix { total: 1000, counts }
}

pub data Crop { grower: Text, kilograms: Kilograms, fruit: Size, mix: Mix } where fruit > 0

pub type CropError = no_sample | lighter_than_one_fruit

// Estimates the number of fruit from the sample's mean weight, rounded down.
pub fn Crop.estimate(
  grower: Str,
  kilograms: Kilograms,
  bands: Bands,
  sample: [SampledFruit],
) -> Crop {
  spec sample_weight = sample.sum(fruit => fruit.grams.units)
  spec crop_weight = kilograms.units * 1000
  claim fails == (sample.is_empty() or crop_weight * sample.size < sample_weight)
  claim if succeeds {
    result.fruit * sample_weight <= crop_weight * sample.size < (result.fruit + 1) * sample_weight
  }

  claim if succeeds { result.grower == grower and result.mix.is_of(bands, sample) }

  if sample.is_empty() { fail CropError.no_sample }

  crop_milligrams = kilograms.units * 1000
  sample_milligrams = sample.sum(fruit => fruit.grams.units)
  fruit = crop_milligrams.mul_div(sample.size, sample_milligrams, :floor)
    else panic("each fruit weighs at least a milligram")
  if fruit == 0 { fail CropError.lighter_than_one_fruit }

  Crop { grower, kilograms, fruit, mix: Mix(bands, sample) }
}

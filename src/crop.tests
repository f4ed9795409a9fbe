import ./bands { Band }

fn two_bands() -> Bands {
  Bands([Band { name: "small", from_grams: 0 }, Band { name: "36", from_grams: 95 }])
}

fn fruit(grams: Grams, grade: Str) -> SampledFruit { SampledFruit { grams, grade } }

test "a crop's fruit and kinds are estimated from its sample" {
  sample = [fruit(90, "1"), fruit(95, "1"), fruit(105, "1"), fruit(110, "2")]
  crop = Crop.estimate("Hill", 1000.099, two_bands(), sample)
  expect crop.fruit == 10_000
  expect crop.mix.kinds().size == 3
  expect crop.mix.expected(Kind { size: "36", grade: "1" }, crop.fruit) == 5000
  expect crop.mix.expected(Kind { size: "36", grade: "2" }, 7) == 1
  expect crop.mix.expected(Kind { size: "small", grade: "2" }, crop.fruit) == 0
}

test "a crop needs a sample, and at least one fruit" {
  expect Crop.estimate("Hill", 1000, two_bands(), []) fails :no_sample
  expect Crop.estimate("Hill", 0.099, two_bands(), [fruit(100, "1")]) fails :lighter_than_one_fruit
  expect Crop.estimate("Hill", 0.1, two_bands(), [fruit(100, "1")]).fruit == 1
}

test "the heaviest crop of the lightest fruit can be counted" {
  sample = List.filled(100_000, fruit(0.001, "1"))
  expect Crop.estimate("Hill", 1_000_000_000, two_bands(), sample).fruit == 1_000_000_000_000_000
}

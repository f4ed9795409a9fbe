fn band(name: Str, from_grams: Grams) -> Band { Band { name, from_grams } }

test "a fruit on a boundary goes in the heavier band" {
  bands = Bands([band("33", 108), band("small", 0), band("36", 95)])
  expect bands.list.map(each_band => each_band.name) == ["small", "36", "33"]
  expect bands.band_of(0.001) == 0 and bands.band_of(94.999) == 0
  expect bands.band_of(95) == 1 and bands.band_of(107.999) == 1
  expect bands.band_of(108) == 2 and bands.band_of(1_000_000) == 2
}

test "bands that would leave a fruit with no size, or with two, are refused" {
  expect Bands([]) fails :none_from_zero
  expect Bands([band("36", 95)]) fails :none_from_zero
  expect Bands([band("small", 0), band("36", 95), band("33", 95)]) fails :same_start("36", "33")
}

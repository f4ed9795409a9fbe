import random
import ./belt { Pace }
import ./fixtures
import ./line { Rate }
import ./schedule { Span }

fn stage(fruit: Size, belt_rate: Rate) -> Stage {
  Stage {
    span: Span { fruit, serving: [] },
    lanes: [],
    pace: Pace { belt_rate, bottleneck: :belt },
    lane_flows: [],
    bin_flows: [],
    lane_peaks: [],
    bin_peaks: [],
  }
}

test "seconds are rounded up, and so is half a minute" {
  expect time([stage(1, 1_000_000)]) == "1 s"
  expect time([stage(1, 180), stage(2, 180)]) == "1 s"
  expect time([stage(118, 120)]) == "59 s"
  expect time([stage(119, 120)]) == "1 min"
  expect time([stage(4, 3), stage(1, 6)]) == "2 min"
  expect time([stage(119, 2)]) == "1 h 0 min"
}

test "however a crop is cut into stages, its time is the nearest minute" (seed: u64) {
  var rng = random.new(seed)
  stages = List.filled_by(rng.between(1, 40), _ => {
    stage(rng.between(1000, 9000), rng.between(100, 1000))
  })

  exact = stages.sum(part => F64(part.span.fruit) / F64(part.pace.belt_rate))
  printed = match time(stages).words().filter_map(word => word.to_int()) {
    [hours, minutes] => 60 * hours + minutes
    [minutes] => minutes
    else => panic("a time has one number or two")
  }

  expect (F64(printed) - exact).abs() <= 0.5 + 1e-9  // The sum of floats may be off by that much.
}

// Each stage lasts whole seconds, and is held by a size that's named for its position.
test "a crop's bottleneck is the first at the lowest rate of those that last" (seed: u64) {
  var rng = random.new(seed)
  lengths = [1, 9, 10, 11, 99, 100, 101, 1000]
  seconds = List.filled_by(rng.between(1, 6), _ => lengths[rng.below(lengths.size)])
  rates = seconds.map(_ => 60 * rng.between(1, 4))
  var stages = List.filled_by(rates.size, at => stage(seconds[at] * rates[at] / 60, rates[at]))
  for at in 0..stages.size {
    stages[at].pace.bottleneck = :outlets(:tables(fixtures.kind("{at}")))
  }

  crop = Crop { grower: "G", kilograms: 1, fruit: 1, mix: fixtures.mix([1]) }
  heading = crop_heading(1, CropPlan { crop, stages, fillings: [] }).lines()
  [rate, named, _] = numbers_in(heading[3]) else panic("it has a rate, a size and a grade")
  longest = seconds.max() else panic("there's a stage")
  expect rate == rates[named] and seconds[named] * 10 >= longest
  for at in 0..stages.size {
    if seconds[at] * 10 >= longest { expect (rate, named) <= (rates[at], at) }
  }

  range = numbers_in(heading[2])
  expect range.first() == rates.min() and range.last() == rates.max()
}

fn numbers_in(row: Str) -> List<Int> {
  row.words().filter_map(word => word.trim_suffix(":").to_int())
}

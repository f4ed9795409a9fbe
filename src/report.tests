import random
import ./belt { Pace }
import ./line { Rate }
import ./schedule { Span }

fn stage(fruit: Size, belt_rate: Rate) -> Stage {
  Stage {
    span: Span { fruit, serving: [] },
    lanes: [],
    pace: Pace { belt_rate, bottleneck: :belt },
    lane_flows: [],
    bin_flows: [],
    lane_peaks: [],
    bin_peaks: [],
  }
}

test "seconds are rounded up, and so is half a minute" {
  expect time([stage(1, 1_000_000)]) == "1 s"
  expect time([stage(1, 180), stage(2, 180)]) == "1 s"
  expect time([stage(118, 120)]) == "59 s"
  expect time([stage(119, 120)]) == "1 min"
  expect time([stage(4, 3), stage(1, 6)]) == "2 min"
  expect time([stage(119, 2)]) == "1 h 0 min"
}

test "however a crop is cut into stages, its time is the nearest minute" (seed: u64) {
  var rng = random.new(seed)
  stages = List.filled_by(rng.between(1, 40), _ => {
    stage(rng.between(1000, 9000), rng.between(100, 1000))
  })

  exact = stages.sum(part => F64(part.span.fruit) / F64(part.pace.belt_rate))
  printed = match time(stages).words().filter_map(word => word.to_int()) {
    [hours, minutes] => 60 * hours + minutes
    [minutes] => minutes
    else => panic("a time has one number or two")
  }

  expect (F64(printed) - exact).abs() <= 0.5 + 1e-9  // The sum of floats may be off by that much.
}

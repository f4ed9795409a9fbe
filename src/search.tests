import ./belt
import ./fixtures { kind, lanes_for }
import ./floor { Floor, needed_share }
import ./line { Table }
import ./margin { high_share }

fn first_kinds(count: Size) -> List<Kind> { fixtures.sizes[..count].map(size => kind(size)) }

fn tables_for(lanes: [Lane], size: Str) -> Int { lanes.count(lane => lane.kind == kind(size)) }

const margins: List<Margin?> = [none, 2.5]

fn random_line(edit rng: random.Rng, tables: Size, packers: Size) -> Line {
  fixtures.line(
    List.filled_by(tables, at => Table {
      name: "T{at}",
      rate: rng.between(60, 200),
      places: 1 + rng.below(3),
      sizes: fixtures.sizes.filter(_ => rng.chance(0.7)),
    }),
    List.filled_by(packers, _ => rng.between(30, 90)),
  )
}

fn found_rate(line: Line, counts: [Int], margin: Margin? = none) -> Int {
  mix = fixtures.mix(counts)
  lanes = best_lanes(line, mix, first_kinds(counts.size), [], margin)
  belt.pace(line, mix, lanes, margin).belt_rate
}

// The best belt rate, by trying each kind at each table with each packer at each table. It's 0 if
// the kinds can't all be packed.
fn exhaustive_rate(line: Line, counts: [Int], margin: Margin?) -> Int {
  tables = line.tables.size
  shares = counts.map(count => needed_share(count, counts.sum(), margin))
  var best = 0
  for posts in 0..(tables + 1).pow(line.packers.size) {
    var crews = List.filled(tables + 1, 0), rates = List.filled(tables + 1, 0)
    for at, packer in line.packers {
      post = digit(posts, at, tables + 1)
      crews[post] += 1
      rates[post] += packer.rate
    }

    if any at in 0..tables { crews[at] > line.tables[at].places } { continue }

    for jobs in 0..counts.size.pow(tables) {
      var capacities = List.filled(counts.size, 0)
      for at, table in line.tables {
        job = digit(jobs, at, counts.size)
        if table.can_pack(kind(fixtures.sizes[job])) {
          capacities[job] += min(table.rate, rates[at])
        }
      }

      var rate: Int = line.belt_rate
      for job, (count, total) in shares { rate = min(rate, capacities[job] * total / count) }

      best = max(best, rate)
    }
  }

  best
}

fn digit(number: Int, place: Int, base: Int) -> Int { number / base.pow(place) % base }

// Plans a stage for each number of kinds, each with a new mix whose counts are up to
// `most_sampled`.
fn expect_no_needless_changes(
  line: Line,
  margin: Margin?,
  kind_counts: [Size],
  most_sampled: Int,
  edit rng: random.Rng,
) {
  var previous = List<Lane>()
  for count in kind_counts {
    kinds = first_kinds(count)
    mix = fixtures.mix(List.filled_by(4, _ => rng.between(10, most_sampled)))
    lanes = best_lanes(line, mix, kinds, previous, margin)
    after = Floor(line, lanes)
    rate = after.belt_rate(line, mix, kinds, margin)
    for simpler in simpler_floors(line, kinds, Floor(line, previous), after) {
      expect simpler.belt_rate(line, mix, kinds, margin) < rate
    }

    previous = lanes
  }
}

// These leave out up to three changes, or all of them, or make just one in place of several, or
// make a packer spare who would have moved.
fn simpler_floors(line: Line, kinds: [Kind], before: Floor, after: Floor) -> List<Floor> {
  made = after.changes_since(before)
  var floors = after.leaving_out(made, before, most: 3)
  if made.size > 0 { floors.push(before) }
  if made.size > 1 { floors += before.with_one_change(line, kinds) }

  with_one_spare = made.filter_map(change => {
    if change is :moved(packer) { some(after.with_post(packer, none)) } else { none }
  })

  floors.map(simpler => simpler.at_its_best(line, before)) + with_one_spare
}

test "a common size gets more tables" {
  line = fixtures.line(fixtures.tables(6), List.filled(6, 50))
  mix = fixtures.mix([3, 2, 1])
  lanes = best_lanes(line, mix, first_kinds(3), [])
  expect [tables_for(lanes, "A"), tables_for(lanes, "B"), tables_for(lanes, "C")] == [3, 2, 1]
  expect belt.pace(line, mix, lanes).belt_rate == 300
}

test "with a margin, a rare kind gets a table that it wouldn't need without one" {
  tables = [
    Table { name: "T0", rate: 200, places: 2, sizes: ["A"] },
    Table { name: "T1", rate: 30, places: 1 },
    Table { name: "T2", rate: 16, places: 1, sizes: ["B"] },
  ]
  line = fixtures.line(tables, [100, 100, 30, 16])
  mix = fixtures.mix([35, 2, 13])
  plain = best_lanes(line, mix, first_kinds(2), [])
  roomy = best_lanes(line, mix, first_kinds(2), [], margin: 2.5)
  expect belt.pace(line, mix, plain, margin: 2.5).belt_rate == 91
  expect belt.pace(line, mix, roomy, margin: 2.5).belt_rate == 240
}

test "packers who wouldn't speed up the belt are left spare" {
  line = fixtures.line(fixtures.tables(6), List.filled(6, 50), belt_rate: 200)
  expect best_lanes(line, fixtures.mix([1, 1]), first_kinds(2), []).size == 4
}

test "when a kind is finished its table switches, and nobody else is moved" {
  line = fixtures.line(fixtures.tables(5), List.filled(5, 50))
  mix = fixtures.mix([2, 3, 1])
  previous = lanes_for(line, ["B", "C", "A", "B", "A"])
  var expected = copy previous
  expected[1] = Lane(line.tables[1], kind("B"), [line.packers[1]])
  expect best_lanes(line, mix, first_kinds(2), previous) == expected
}

test "on small lines, the belt rate is within 1% of the best there is" {
  set_time_limit(120s)
  var rng = random.new(each(0..60))
  line = random_line(edit rng, 4, 5)
  counts = List.filled_by(2 + rng.below(3), _ => rng.between(1, 50))
  margin = each(margins)
  best = exhaustive_rate(line, counts, margin)
  if best == 0 {
    expect seating.home_tables(line, first_kinds(counts.size), []) is none
  } else {
    expect best * 99 <= found_rate(line, counts, margin) * 100 <= best * 100
  }
}

test "a layout is found that needs three tables to trade kinds at once" {
  abilities: List<List<Text>> = [["A", "B"], ["B", "C"], ["C", "A"]]
  tables = List.filled_by(3, at => {
    Table { name: "T{at}", rate: 50 * (at + 1), places: 1, sizes: abilities[at] }
  })

  line = fixtures.line(tables, [200, 200, 200])
  expect found_rate(line, [1, 2, 3]) == 300 and found_rate(line, [3, 1, 2]) == 300
}

test "on large lines that are short of packers, 97% of their speed is used" {
  set_time_limit(120s)
  var rng = random.new(each(0..4))
  line = Line { ..random_line(edit rng, 30, 45), belt_rate: 10_000 }
  counts = List.filled_by(4, _ => rng.between(1, 50))
  expect found_rate(line, counts) * 100 >= line.packers.sum(packer => packer.rate) * 97
}

test "with a margin, 97% of the packers' speed goes to the high shares" {
  set_time_limit(120s)
  var rng = random.new(each(0..4))
  line = Line { ..random_line(edit rng, 30, 45), belt_rate: 10_000 }
  counts = List.filled_by(4, _ => rng.between(1, 50))
  high_shares = counts.sum(count => high_share(2, count, counts.sum()))
  expect found_rate(line, counts, margin: 2) * high_shares
    >= line.packers.sum(packer => packer.rate) * 970
}

test "when a kind is finished and the belt can't go faster, its packers are let go" {
  line = fixtures.line(fixtures.tables(3), List.filled(3, 50), belt_rate: 100)
  previous = lanes_for(line, ["A", "B", "B"])
  expect best_lanes(line, fixtures.mix([1, 2]), first_kinds(1), previous) == previous[..1]
}

test "on a large line, finishing a small kind leaves most packers where they are" {
  set_time_limit(120s)
  var rng = random.new(each(0..3))
  line = Line { ..random_line(edit rng, 30, 45), belt_rate: 10_000 }
  mix = fixtures.mix([40, 30, 20, 10])
  before = best_lanes(line, mix, first_kinds(4), [])
  after = best_lanes(line, mix, first_kinds(3), before)
  staying = after.sum(lane => lane.crew.count(packer => {
    before.any(earlier => earlier.table == lane.table and earlier.crew.has(packer))
  }))

  expect staying >= 30

  // A tenth of the fruit no longer needs packing, so the belt can go up to 11% faster.
  expect belt.pace(line, mix, after).belt_rate * 100 >= belt.pace(line, mix, before).belt_rate * 110
}

test "a finished kind's table closes, and doesn't switch to help one that's keeping up" {
  line = fixtures.line(fixtures.tables(10, places: 3), List.filled(20, 50), belt_rate: 200)
  previous = [
    Lane(line.tables[0], kind("A"), line.packers[..2]),
    Lane(line.tables[1], kind("B"), line.packers[2..5]),
  ]
  expect best_lanes(line, fixtures.mix([1, 1]), first_kinds(1), previous) == previous[..1]
}

// On a slow line, a change can gain a few percent and still not a whole fruit a minute.
test "through a day's stages, leaving out any switch or move would slow the belt" {
  set_time_limit(120s)
  var rng = random.new(each(0..30))
  var line = Line { ..random_line(edit rng, 8, 14), belt_rate: rng.between(400, 1000) }
  if each(false, true) {
    for edit packer in line.packers { packer.rate = rng.between(1, 5) }
  }

  expect_no_needless_changes(line, each(margins), [4, 3, 3, 2, 4], most_sampled: 50, edit rng)
}

// With a top rate a little under the packers' total, many layouts are equally fast.
test "a stage is slower without any three of its changes, or with one in place of them all" {
  set_time_limit(120s)
  var rng = random.new(each(0..80))
  tables = rng.between(5, 12)
  var line = random_line(edit rng, tables, rng.between(tables, 2 * tables))
  line.belt_rate = line.packers.sum(packer => packer.rate) * rng.between(60, 95) / 100
  margin = margins[rng.below(margins.size)]
  expect_no_needless_changes(line, margin, [4, 4, 3, 4], most_sampled: 30, edit rng)
}

test "on a large line, no packer or table makes way for one that could have gone instead" {
  set_time_limit(120s)
  var rng = random.new(each(0..6))
  line = Line { ..random_line(edit rng, 40, 60), belt_rate: 10_000 }
  (kinds, mix) = (first_kinds(4), fixtures.mix([10, 20, 30, 40]))
  previous = best_lanes(line, fixtures.mix([40, 30, 20, 10]), kinds, [])
  after = Floor(line, best_lanes(line, mix, kinds, previous))
  for simpler in after.with_a_shortcut(line, Floor(line, previous)) {
    expect simpler.belt_rate(line, mix, kinds, none) < after.belt_rate(line, mix, kinds, none)
  }
}

import ./belt
import ./fixtures { kind, lanes_for }
import ./line { Table }
import ./margin { high_share }

fn first_kinds(count: Size) -> List<Kind> { fixtures.sizes[..count].map(size => kind(size)) }

fn tables_for(lanes: [Lane], size: Str) -> Int { lanes.count(lane => lane.kind == kind(size)) }

test "a common size gets more tables" {
  line = fixtures.line(fixtures.tables(6), List.filled(6, 50))
  mix = fixtures.mix([3, 2, 1])
  lanes = best_lanes(line, mix, first_kinds(3), [])
  expect [tables_for(lanes, "A"), tables_for(lanes, "B"), tables_for(lanes, "C")] == [3, 2, 1]
  expect belt.pace(line, mix, lanes).belt_rate == 300
}

test "with a margin, a rare kind gets a table that it wouldn't need without one" {
  tables = [
    Table { name: "T0", rate: 200, places: 2, sizes: ["A"] },
    Table { name: "T1", rate: 30, places: 1 },
    Table { name: "T2", rate: 16, places: 1, sizes: ["B"] },
  ]
  line = fixtures.line(tables, [100, 100, 30, 16])
  mix = fixtures.mix([35, 2, 13])
  plain = best_lanes(line, mix, first_kinds(2), [])
  roomy = best_lanes(line, mix, first_kinds(2), [], margin: 2.5)
  expect belt.pace(line, mix, plain, margin: 2.5).belt_rate == 91
  expect belt.pace(line, mix, roomy, margin: 2.5).belt_rate == 240
}

test "packers who wouldn't speed up the belt are left spare" {
  line = fixtures.line(fixtures.tables(6), List.filled(6, 50), belt_rate: 200)
  expect best_lanes(line, fixtures.mix([1, 1]), first_kinds(2), []).size == 4
}

test "when a kind is finished its table switches, and nobody else is moved" {
  line = fixtures.line(fixtures.tables(5), List.filled(5, 50))
  mix = fixtures.mix([2, 3, 1])
  previous = lanes_for(line, ["B", "C", "A", "B", "A"])
  var expected = copy previous
  expected[1] = Lane(line.tables[1], kind("B"), [line.packers[1]])
  expect best_lanes(line, mix, first_kinds(2), previous) == expected
}

// The numerator and denominator of the share that a kind's tables have to keep up with.
fn needed_share(count: Size, total: Size, margin: Margin?) -> (Int, Int) {
  if margin is some(given) { (high_share(given, count, total), 1000) } else { (count, total) }
}

const margins: List<Margin?> = [none, 2.5]

// The best belt rate, by trying each kind at each table with each packer at each table. It's 0 if
// the kinds can't all be packed.
fn exhaustive_rate(line: Line, counts: [Int], margin: Margin?) -> Int {
  tables = line.tables.size
  shares = counts.map(count => needed_share(count, counts.sum(), margin))
  var best = 0
  for posts in 0..(tables + 1).pow(line.packers.size) {
    var crews = List.filled(tables + 1, 0), rates = List.filled(tables + 1, 0)
    for at, packer in line.packers {
      post = digit(posts, at, tables + 1)
      crews[post] += 1
      rates[post] += packer.rate
    }

    if any at in 0..tables { crews[at] > line.tables[at].places } { continue }

    for jobs in 0..counts.size.pow(tables) {
      var capacities = List.filled(counts.size, 0)
      for at, table in line.tables {
        job = digit(jobs, at, counts.size)
        if table.can_pack(kind(fixtures.sizes[job])) {
          capacities[job] += min(table.rate, rates[at])
        }
      }

      var rate: Int = line.belt_rate
      for job, (count, total) in shares { rate = min(rate, capacities[job] * total / count) }

      best = max(best, rate)
    }
  }

  best
}

fn digit(number: Int, place: Int, base: Int) -> Int { number / base.pow(place) % base }

fn random_line(edit rng: random.Rng, tables: Size, packers: Size) -> Line {
  fixtures.line(
    List.filled_by(tables, at => Table {
      name: "T{at}",
      rate: rng.between(60, 200),
      places: 1 + rng.below(3),
      sizes: fixtures.sizes.filter(_ => rng.chance(0.7)),
    }),
    List.filled_by(packers, _ => rng.between(30, 90)),
  )
}

fn found_rate(line: Line, counts: [Int], margin: Margin? = none) -> Int {
  mix = fixtures.mix(counts)
  lanes = best_lanes(line, mix, first_kinds(counts.size), [], margin)
  belt.pace(line, mix, lanes, margin).belt_rate
}

test "on small lines, the belt rate is within 1% of the best there is" {
  set_time_limit(120s)
  var rng = random.new(each(0..60))
  line = random_line(edit rng, 4, 5)
  counts = List.filled_by(2 + rng.below(3), _ => rng.between(1, 50))
  margin = each(margins)
  best = exhaustive_rate(line, counts, margin)
  if best == 0 {
    expect seating.home_tables(line, first_kinds(counts.size), []) is none
  } else {
    expect best * 99 <= found_rate(line, counts, margin) * 100 <= best * 100
  }
}

test "a layout is found that needs three tables to trade kinds at once" {
  abilities: List<List<Text>> = [["A", "B"], ["B", "C"], ["C", "A"]]
  tables = List.filled_by(3, at => {
    Table { name: "T{at}", rate: 50 * (at + 1), places: 1, sizes: abilities[at] }
  })

  line = fixtures.line(tables, [200, 200, 200])
  expect found_rate(line, [1, 2, 3]) == 300 and found_rate(line, [3, 1, 2]) == 300
}

test "on large lines that are short of packers, 97% of their speed is used" {
  set_time_limit(120s)
  var rng = random.new(each(0..4))
  line = Line { ..random_line(edit rng, 30, 45), belt_rate: 10_000 }
  counts = List.filled_by(4, _ => rng.between(1, 50))
  expect found_rate(line, counts) * 100 >= line.packers.sum(packer => packer.rate) * 97
}

test "with a margin, 97% of the packers' speed goes to the high shares" {
  set_time_limit(120s)
  var rng = random.new(each(0..4))
  line = Line { ..random_line(edit rng, 30, 45), belt_rate: 10_000 }
  counts = List.filled_by(4, _ => rng.between(1, 50))
  high_shares = counts.sum(count => high_share(2, count, counts.sum()))
  expect found_rate(line, counts, margin: 2) * high_shares
    >= line.packers.sum(packer => packer.rate) * 970
}

test "when a kind is finished and the belt can't go faster, its packers are let go" {
  line = fixtures.line(fixtures.tables(3), List.filled(3, 50), belt_rate: 100)
  previous = lanes_for(line, ["A", "B", "B"])
  expect best_lanes(line, fixtures.mix([1, 2]), first_kinds(1), previous) == previous[..1]
}

test "on a large line, finishing a small kind leaves most packers where they are" {
  set_time_limit(120s)
  var rng = random.new(each(0..3))
  line = Line { ..random_line(edit rng, 30, 45), belt_rate: 10_000 }
  mix = fixtures.mix([40, 30, 20, 10])
  before = best_lanes(line, mix, first_kinds(4), [])
  after = best_lanes(line, mix, first_kinds(3), before)
  staying = after.sum(lane => lane.crew.count(packer => {
    before.any(earlier => earlier.table == lane.table and earlier.crew.has(packer))
  }))

  expect staying >= 30

  // A tenth of the fruit no longer needs packing, so the belt can go up to 11% faster.
  expect belt.pace(line, mix, after).belt_rate * 100 >= belt.pace(line, mix, before).belt_rate * 110
}

test "a finished kind's table closes, and doesn't switch to help one that's keeping up" {
  line = fixtures.line(fixtures.tables(10, places: 3), List.filled(20, 50), belt_rate: 200)
  previous = [
    Lane(line.tables[0], kind("A"), line.packers[..2]),
    Lane(line.tables[1], kind("B"), line.packers[2..5]),
  ]
  expect best_lanes(line, fixtures.mix([1, 1]), first_kinds(1), previous) == previous[..1]
}

// A layout as the manager sees it: each table's kind, and each packer's table.
data Floor { jobs: List<Kind?>, posts: List<Size?> }

fn Floor.new(line: Line, lanes: [Lane]) -> Floor {
  Floor {
    jobs: line.tables.map(table => lanes.first_where(lane => lane.table == table)?.kind),
    posts: line.packers.map(packer => {
      own = try lanes.first_where(lane => lane.crew.has(packer))
      line.tables.find(own.table)
    }),
  }
}

// It's 0 if a table is overfull, or a kind has nobody. The bins are taken to keep up.
fn Floor.belt_rate(self, line: Line, mix: Mix, kinds: [Kind], margin: Margin?) -> Int {
  var crews = line.tables.map(_ => List<Int>())
  for packer, post in @posts {
    if post is some(table) { crews[table].push(line.packers[packer].rate) }
  }

  var rate: Int = line.belt_rate
  for packed in kinds {
    var capacity = 0
    for at, table in line.tables {
      if crews[at].size > table.places { return 0 }
      if @jobs[at] == packed { capacity += min(table.rate, crews[at].sum()) }
    }

    (count, total) = needed_share(mix.count(packed), mix.total, margin)
    rate = min(rate, capacity * total / count)
  }

  rate
}

// The floors with one of its moves or switches left out, with two that trade places left out, or
// with no change at all.
fn Floor.with_fewer_changes(self, before: Floor) -> List<Floor> {
  var floors = List<Floor>()
  for packer, post in @posts {
    was = before.posts[packer]
    if post is none or post == was { continue }

    floors.push(@with_post(packer, none))
    floors.push(@with_post(packer, was))
    for other, theirs in @posts {
      if theirs == was and before.posts[other] == post {
        floors.push(@with_post(packer, was).with_post(other, post))
      }
    }
  }

  for table, job in @jobs {
    was = before.jobs[table]
    if job is none or job == was { continue }

    floors.push(@with_job(table, was))
    for other, theirs in @jobs {
      if was is not none and theirs == was and before.jobs[other] == job {
        floors.push(@with_job(table, was).with_job(other, job))
      }
    }
  }

  if not floors.is_empty() { floors.push(before) }
  floors
}

fn Floor.with_post(take self, packer: Size, post: Size?) -> Floor {
  @posts[packer] = post
  self
}

fn Floor.with_job(take self, table: Size, job: Kind?) -> Floor {
  @jobs[table] = job
  self
}

// On a slow line, a change can gain a few percent and still not a whole fruit a minute.
test "through a day's stages, leaving out any switch or move would slow the belt" {
  set_time_limit(120s)
  var rng = random.new(each(0..30))
  var line = Line { ..random_line(edit rng, 8, 14), belt_rate: rng.between(400, 1000) }
  if each(false, true) {
    for edit packer in line.packers { packer.rate = rng.between(1, 5) }
  }

  margin = each(margins)
  var previous = List<Lane>()
  for count in [4, 3, 3, 2, 4] {
    kinds = first_kinds(count)
    mix = fixtures.mix(List.filled_by(4, _ => rng.between(10, 50)))
    lanes = best_lanes(line, mix, kinds, previous, margin)
    after = Floor(line, lanes)
    for floor in after.with_fewer_changes(Floor(line, previous)) {
      expect floor.belt_rate(line, mix, kinds, margin) < after.belt_rate(line, mix, kinds, margin)
    }

    previous = lanes
  }
}

// The floors that leave out from one to `most` of its changes. Tables are numbered first and then
// packers, and those before `first` are left alone.
fn Floor.leaving_out(self, before: Floor, most: Int, first: Size = 0) -> List<Floor> {
  var floors = List<Floor>()
  if most == 0 { return floors }

  for at in first..@jobs.size + @posts.size {
    packer = at - @jobs.size
    floor = if packer < 0 {
      if @jobs[at] is none or @jobs[at] == before.jobs[at] { continue }
      @with_job(at, before.jobs[at])
    } else {
      if @posts[packer] is none or @posts[packer] == before.posts[packer] { continue }
      @with_post(packer, before.posts[packer])
    }

    floors += floor.leaving_out(before, most - 1, at + 1) + [floor]
  }

  floors
}

// A table can't open without a packer moving to it, so that's never a single change.
fn Floor.with_one_change(self, line: Line, kinds: [Kind]) -> List<Floor> {
  var floors = List<Floor>()
  for at, table in line.tables {
    for packed in kinds {
      if table.can_pack(packed) { floors.push(@with_job(at, packed)) }
    }

    for packer in 0..@posts.size { floors.push(@with_post(packer, at)) }
  }

  floors
}

// Closing a table or making a packer spare isn't a change, and nor is not doing so. So this keeps
// on all that it can of the floor `before`, and at an overfull table the slowest who stayed go.
fn Floor.at_its_best(take self, line: Line, before: Floor) -> Floor {
  for table, job in before.jobs { @jobs[table] = @jobs[table] else job }
  for packer, post in before.posts { @posts[packer] = @posts[packer] else post }

  packers = List.filled_by(@posts.size, packer => packer)
  for packer in packers.sorted_by(at => line.packers[at].rate) {
    table = @posts[packer] else continue
    is_overfull = @posts.count(post => post == table) > line.tables[table].places
    if is_overfull and before.posts[packer] == table { @posts[packer] = none }
  }

  self
}

// With a top rate a little under the packers' total, many layouts are equally fast.
test "a stage is slower without any three of its changes, or with one in place of them all" {
  set_time_limit(120s)
  var rng = random.new(each(0..80))
  tables = rng.between(5, 12)
  var line = random_line(edit rng, tables, rng.between(tables, 2 * tables))
  line.belt_rate = line.packers.sum(packer => packer.rate) * rng.between(60, 95) / 100
  margin = margins[rng.below(margins.size)]
  var previous = List<Lane>()
  for count in [4, 4, 3, 4] {
    kinds = first_kinds(count)
    mix = fixtures.mix(List.filled_by(4, _ => rng.between(10, 30)))
    lanes = best_lanes(line, mix, kinds, previous, margin)
    (before, after) = (Floor(line, previous), Floor(line, lanes))
    var simpler = after.leaving_out(before, most: 3)
    has_several_changes = after.leaving_out(before, most: 1).size > 1
    if has_several_changes { simpler += before.with_one_change(line, kinds) }

    rate = after.belt_rate(line, mix, kinds, margin)
    for floor in simpler {
      expect floor.at_its_best(line, before).belt_rate(line, mix, kinds, margin) < rate
    }

    previous = lanes
  }
}

// The floors where a packer or a table stays as it was, and the one that took over goes instead.
fn Floor.with_a_shortcut(self, line: Line, before: Floor) -> List<Floor> {
  var floors = List<Floor>()
  for packer, post in @posts {
    was = before.posts[packer]
    if post is none or was is none or post == was { continue }

    for other, theirs in @posts {
      if theirs == was and before.posts[other] != was {
        floors.push(@with_post(packer, was).with_post(other, post))
      }
    }
  }

  for table, was in before.jobs {
    job = @jobs[table] else continue
    if was is none or was == job { continue }

    for other, theirs in @jobs {
      if theirs == was and before.jobs[other] != was and line.tables[other].can_pack(job) {
        floors.push(@with_job(table, was).with_job(other, job))
      }
    }
  }

  floors
}

test "on a large line, no packer or table makes way for one that could have gone instead" {
  set_time_limit(120s)
  var rng = random.new(each(0..6))
  line = Line { ..random_line(edit rng, 40, 60), belt_rate: 10_000 }
  (kinds, mix) = (first_kinds(4), fixtures.mix([10, 20, 30, 40]))
  previous = best_lanes(line, fixtures.mix([40, 30, 20, 10]), kinds, [])
  after = Floor(line, best_lanes(line, mix, kinds, previous))
  for floor in after.with_a_shortcut(line, Floor(line, previous)) {
    expect floor.belt_rate(line, mix, kinds, none) < after.belt_rate(line, mix, kinds, none)
  }
}

// A slow, plain model of a layout, for search.tests. It shares no code with the search.
import ./crop { Kind, Mix }
import ./layout { Lane }
import ./line { Line }
import ./margin { Margin, high_share }

// The numerator and denominator of the share that a kind's tables have to keep up with.
pub fn needed_share(count: Size, total: Size, margin: Margin?) -> (Int, Int) {
  if margin is some(given) { (high_share(given, count, total), 1000) } else { (count, total) }
}

// A layout as the manager sees it: each table's kind, and each packer's table.
pub data Floor { jobs: List<Kind?>, posts: List<Size?> }

pub fn Floor.new(line: Line, lanes: [Lane]) -> Floor {
  Floor {
    jobs: line.tables.map(table => lanes.first_where(lane => lane.table == table)?.kind),
    posts: line.packers.map(packer => {
      own = try lanes.first_where(lane => lane.crew.has(packer))
      line.tables.find(own.table)
    }),
  }
}

// It's 0 if a table is overfull, or a kind has nobody. The bins are taken to keep up.
pub fn Floor.belt_rate(self, line: Line, mix: Mix, kinds: [Kind], margin: Margin?) -> Int {
  var crews = line.tables.map(_ => List<Int>())
  for packer, post in @posts {
    if post is some(table) { crews[table].push(line.packers[packer].rate) }
  }

  var rate: Int = line.belt_rate
  for packed in kinds {
    var capacity = 0
    for at, table in line.tables {
      if crews[at].size > table.places { return 0 }
      if @jobs[at] == packed { capacity += min(table.rate, crews[at].sum()) }
    }

    (count, total) = needed_share(mix.count(packed), mix.total, margin)
    rate = min(rate, capacity * total / count)
  }

  rate
}

pub fn Floor.with_post(take self, packer: Size, post: Size?) -> Floor {
  @posts[packer] = post
  self
}

pub fn Floor.with_job(take self, table: Size, job: Kind?) -> Floor {
  @jobs[table] = job
  self
}

pub type Change = switched(table: Size) | moved(packer: Size)

pub fn Floor.changes_since(self, before: Floor) -> List<Change> {
  var changes = List<Change>()
  for table, job in @jobs {
    if job is not none and job != before.jobs[table] { changes.push(:switched(table)) }
  }

  for packer, post in @posts {
    if post is not none and post != before.posts[packer] { changes.push(:moved(packer)) }
  }

  changes
}

// The floors that leave out from one to `most` of the changes.
pub fn Floor.leaving_out(self, changes: [Change], before: Floor, most: Int) -> List<Floor> {
  var floors = List<Floor>()
  if most == 0 { return floors }

  for at, change in changes {
    floor = match change {
      :switched(table) => @with_job(table, before.jobs[table])
      :moved(packer) => @with_post(packer, before.posts[packer])
    }

    floors += floor.leaving_out(changes[at + 1..], before, most - 1) + [floor]
  }

  floors
}

// A table can't open without a packer moving to it, so that's never a single change.
pub fn Floor.with_one_change(self, line: Line, kinds: [Kind]) -> List<Floor> {
  var floors = List<Floor>()
  for at, table in line.tables {
    for packed in kinds {
      if table.can_pack(packed) { floors.push(@with_job(at, packed)) }
    }

    for packer in 0..@posts.size { floors.push(@with_post(packer, at)) }
  }

  floors
}

// The floors where a packer or a table stays as it was, and the one that took over goes instead.
pub fn Floor.with_a_shortcut(self, line: Line, before: Floor) -> List<Floor> {
  var floors = List<Floor>()
  for packer, post in @posts {
    was = before.posts[packer]
    if post is none or was is none or post == was { continue }

    for other, theirs in @posts {
      if theirs == was and before.posts[other] != was {
        floors.push(@with_post(packer, was).with_post(other, post))
      }
    }
  }

  for table, was in before.jobs {
    job = @jobs[table] else continue
    if was is none or was == job { continue }

    for other, theirs in @jobs {
      if theirs == was and before.jobs[other] != was and line.tables[other].can_pack(job) {
        floors.push(@with_job(table, was).with_job(other, job))
      }
    }
  }

  floors
}

// Closing a table or making a packer spare isn't a change, and nor is not doing so. So this keeps
// on all that it can of the floor `before`, and at an overfull table the slowest who stayed go.
pub fn Floor.at_its_best(take self, line: Line, before: Floor) -> Floor {
  for table, job in before.jobs { @jobs[table] = @jobs[table] else job }
  for packer, post in before.posts { @posts[packer] = @posts[packer] else post }

  packers = List.filled_by(@posts.size, packer => packer)
  for packer in packers.sorted_by(at => line.packers[at].rate) {
    table = @posts[packer] else continue
    is_overfull = @posts.count(post => post == table) > line.tables[table].places
    if is_overfull and before.posts[packer] == table { @posts[packer] = none }
  }

  self
}

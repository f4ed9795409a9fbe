// What a draft's bookkeeping has to say, and why its lanes are workable.
part of draft

// Whether each job is one that its table can do, and the totals agree with the packers' posts.
// This also holds partway through a swap, when a table may be overfull.
spec fn Draft.is_tallied(self) -> Bool {
  @stations.size == @line.tables.size
    and @posts.size == @line.packers.size
    and @previous_posts.size == @line.packers.size
    and (every post in @posts { @can_post_to(post) })
    and (every table, station in @stations { station.suits(@line.tables[table], @kinds) })
    and (every table, station in @stations { station.crew_size == crew_size(@posts, table) })
    and (every table, station in @stations {
      station.crew_rate == crew_rate(@posts, @line.packers, table)
    })
    and @capacities.size == @kinds.size
    and (every job, capacity in @capacities {
      capacity == @stations.sum(station => station.rate_for(job))
    })
}

spec fn Draft.can_post_to(self, post: Size?) -> Bool {
  if post is some(table) {
    table < @stations.size and @stations[table].job is not none
  } else {
    true
  }
}

// Whether its first `count` tables have any job that the roster gives them.
spec fn Draft.has_jobs(self, roster: Roster, count: Int) -> Bool {
  every table in 0..min(count, min(@stations.size, roster.jobs.size)) {
    roster.jobs[table] is none or @stations[table].job == roster.jobs[table]
  }
}

spec fn Station.suits(self, table: Table, kinds: [Kind]) -> Bool {
  @top_rate == table.rate
    and @can_do.size == kinds.size
    and (every job in 0..kinds.size { @can_do[job] == table.can_pack(kinds[job]) })
    and (if @previous_job is some(job) { job < kinds.size and @can_do[job] } else { true })
    and if @job is some(job) { job < kinds.size and @can_do[job] } else { true }
}

spec fn crew_size(posts: [Size?], table: Int) -> Int { posts.count(post => is_at(post, table)) }

spec fn crew_rate(posts: [Size?], packers: [Packer], table: Int) -> Int {
  range_list(0, packers.size).sum(packer => rate_at(posts, packers, packer, table))
}

spec fn rate_at(posts: [Size?], packers: [Packer], packer: Int, table: Int) -> Int {
  if 0 <= packer < min(posts.size, packers.size) and is_at(posts[packer], table) {
    packers[packer].rate
  } else {
    0
  }
}

spec fn Station.rate_for(self, job: Int) -> Int {
  if @works_on(job) { min(@top_rate, @crew_rate) } else { 0 }
}

spec fn Station.works_on(self, job: Int) -> Bool {
  @crew_size != 0 and @job is some(own) and own == job
}

spec fn is_at(post: Size?, table: Int) -> Bool { post is some(at) and at == table }

// Whether this is one of the line's first `count` packers, and is posted to the table.
spec fn Draft.works_at(self, member: Packer, table: Int, count: Int) -> Bool {
  any packer in 0..min(count, min(@posts.size, @line.packers.size)) {
    @line.packers[packer] == member and is_at(@posts[packer], table)
  }
}

spec fn Draft.is_lane_at(self, lane: Lane, table: Int) -> Bool {
  @line.tables.get(table) == lane.table
    and every member in lane.crew { @works_at(member, table, @posts.size) }
}

proof fn crew_rate_after_move(
  posts: [Size?],
  packers: [Packer],
  moved: Int,
  post: Size?,
  table: Int,
) {
  require posts.size == packers.size, 0 <= moved < posts.size
  claim crew_rate(posts.with_item_at(moved, post), packers, table)
    == crew_rate(posts, packers, table)
      - rate_at(posts, packers, moved, table)
      + if is_at(post, table) { packers[moved].rate } else { 0 }

  after = posts.with_item_at(moved, post)
  sum_differs_at(
    range_list(0, packers.size),
    moved,
    packer => rate_at(after, packers, packer, table),
    packer => rate_at(posts, packers, packer, table),
  )
}

proof fn a_crew_has_a_rate(posts: [Size?], packers: [Packer], table: Int) {
  require posts.size == packers.size
  claim crew_rate(posts, packers, table) >= 0
  claim (crew_rate(posts, packers, table) > 0) == (crew_size(posts, table) > 0)
}

// So the search can tell from the totals alone whether a move has left a job with nobody.
pub proof fn capacities_show_staffing(draft: Draft) {
  require draft.is_sound()
  claim draft.staffs_every_job() == every capacity in draft.capacities { capacity != 0 }

  prove every table, station in draft.stations {
    station.crew_size == 0 or station.crew_rate > 0
  } by {
    a_crew_has_a_rate(draft.posts, draft.line.packers, table)
  }
}

// There are more packers than staffed home tables, so they can't each be alone at one.
proof fn someone_can_leave(draft: Draft, homes: [Size]) {
  require draft.is_sound(), homes.size <= draft.posts.size
  require any home in homes {
    home < draft.stations.size and draft.stations[home].crew_size == 0
  }

  claim not every post in draft.posts { is_alone_at_home(draft, homes, post) }

  if every post in draft.posts { is_alone_at_home(draft, homes, post) } {
    pigeonhole(draft.posts, post => post else 0, homes)
  }
}

spec fn is_alone_at_home(draft: Draft, homes: [Size], post: Size?) -> Bool {
  post is some(table) and homes.has(table) and crew_size(draft.posts, table) <= 1
}

// What a draft's bookkeeping has to say, and why its lanes are workable.
part of draft

// Whether each job is one that its table can do, and the totals agree with the packers' posts.
// This also holds partway through a swap, when a table may be overfull.
spec fn Draft.is_tallied(self) -> Bool {
  @stations.size == @line.tables.size
    and @posts.size == @line.packers.size
    and (every post in @posts { @can_post_to(post) })
    and (every table, station in @stations { station.suits(@line.tables[table], @kinds) })
    and (every table, station in @stations { station.crew_size == crew_size(@posts, table) })
}

spec fn Draft.can_post_to(self, post: Size?) -> Bool {
  if post is some(table) {
    table < @stations.size and @stations[table].job is not none
  } else {
    true
  }
}

spec fn Station.suits(self, table: Table, kinds: [Kind]) -> Bool {
  @can_do.size == kinds.size
    and (every job in 0..kinds.size { @can_do[job] == table.can_pack(kinds[job]) })
    and if @job is some(job) { job < kinds.size and @can_do[job] } else { true }
}

spec fn crew_size(posts: [Size?], table: Int) -> Int { posts.count(post => is_at(post, table)) }

spec fn is_at(post: Size?, table: Int) -> Bool { post is some(at) and at == table }

// Whether this is one of the line's first `count` packers, and is posted to the table.
spec fn Draft.works_at(self, member: Packer, table: Int, count: Int) -> Bool {
  any packer in 0..min(count, min(@posts.size, @line.packers.size)) {
    @line.packers[packer] == member and is_at(@posts[packer], table)
  }
}

spec fn Draft.is_lane_at(self, lane: Lane, table: Int) -> Bool {
  @line.tables.get(table) == lane.table
    and every member in lane.crew { @works_at(member, table, @posts.size) }
}

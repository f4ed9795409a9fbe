// A layout that's quick to alter and to put back, for the search. Its tables and packers are
// positions in the line's lists, and a job is a position in the list of kinds to pack.
part proofs/draft

import random
import ./crop { Kind }
import ./layout { Lane }
import ./line { Line, Packer, Rate, Table }
import ./roster { Roster, has_packer, may_have }
import ./seating

pub type Move =
  | send(packer: Size, table: Size?)  // with none, the packer is spare
  | swap_packers(Size, Size)
  | switch_table(table: Size, job: Size)
  | swap_jobs(Size, Size)   // two tables trade kinds
  | swap_lanes(Size, Size)  // two tables trade kinds and crews

// A table with no crew is idle, and its job is the one that it would take up if it got a packer.
type Station {
  top_rate: Rate,
  can_do: List<Bool>,
  job: Size?,
  previous_job: Size?,
  crew_size: Int = 0,
  crew_rate: Int = 0,
}

pub type Draft {
  pub readonly line: read Line,
  pub readonly kinds: [Kind],
  stations: List<Station>,
  pub readonly posts: List<Size?>,  // each packer's table
  pub readonly previous_posts: List<Size?>,
  pub readonly capacities: List<Int>,  // for each job

  // The tables switched or opened since the previous layout, and the packers moved or made spare.
  // Annealing charges for each. Making a packer spare is the only one that isn't also a Change.
  pub readonly disruptions: Int,
}

// Whether its totals are right, each table can pack its job, and none has more packers than places.
// Every move keeps this true. A packer has just one post, so can't be at two tables.
pub spec fn Draft.is_sound(self) -> Bool {
  @is_tallied()
    and every table, station in @stations { station.crew_size <= @line.tables[table].places }
}

pub spec fn Draft.staffs_every_job(self) -> Bool {
  every job in 0..@kinds.size {
    any station in @stations { station.works_on(job) }
  }
}

// A search may wander through drafts that leave a job with nobody, but never keeps one.
pub spec fn Draft.is_usable(self) -> Bool { @is_sound() and @staffs_every_job() }

pub spec fn Draft.is_for(self, line: Line, kinds: [Kind]) -> Bool {
  identical(@line, line) and identical(@kinds, kinds)
}

// Whether the move keeps to the tables' abilities and places.
pub spec fn Draft.allows(self, move: Move) -> Bool {
  match move {
    :send(_, to) => if to is some(table) {
      @can_post_to(to) and @fits(@stations[table].crew_size + 1, table)
    } else {
      true
    }
    :swap_packers(_, _) => true
    :switch_table(table, job) => @can_post_to(table) and @can_pack(table, job)
    :swap_jobs(a, b) => @can_swap_jobs(a, b)
    :swap_lanes(a, b) =>
      @can_swap_jobs(a, b) and @fits(@stations[a].crew_size, b) and @fits(@stations[b].crew_size, a)
  }
}

spec fn Draft.can_swap_jobs(self, a: Size, b: Size) -> Bool {
  @stations.get(a)?.job is some(job_a)
    and @stations.get(b)?.job is some(job_b)
    and @can_pack(a, job_b)
    and @can_pack(b, job_a)
}

spec fn Draft.can_pack(self, table: Size, job: Size) -> Bool {
  table < @line.tables.size and job < @kinds.size and @line.tables[table].can_pack(@kinds[job])
}

spec fn Draft.fits(self, crew_size: Int, table: Size) -> Bool {
  table < @line.tables.size and crew_size <= @line.tables[table].places
}

// Starts from the previous lanes, and gives each kind its home table and a packer.
pub fn Draft.new(line: Line, kinds: [Kind], homes: [Size], previous: [Lane]) -> Draft {
  proved require seating.are_homes(homes, line, kinds)
  claim result.is_sound() and result.is_for(line, kinds) and result.staffs_every_job()

  stations = line.tables.map(table => {
    can_do = kinds.map(kind => table.can_pack(kind))
    was = seating.kind_at(table, previous)
    previous_job = kinds.find_where(kind => was == kind and table.can_pack(kind))
    Station { top_rate: table.rate, can_do, job: previous_job else can_do.find(true), previous_job }
  })

  previous_posts: List<Size?> = line.packers.map(packer => {
    lane = try previous.first_where(each_lane => each_lane.crew.has(packer))
    line.tables.find(lane.table)
  })

  var draft = Draft {
    line,
    kinds,
    stations,
    posts: line.packers.map(_ => none),
    previous_posts,
    capacities: List.filled(kinds.size, 0),
    disruptions: 0,
  }

  for packer in 0..line.packers.size {
    invariant draft.is_sound() and draft.is_for(line, kinds)
    invariant every post in draft.posts { post is none }

    draft.tally_packer(packer, 1)
  }

  for job, home in homes {
    invariant draft.is_sound() and draft.is_for(line, kinds)
    invariant every i in 0..job { draft.stations[homes[i]].job == i }

    draft.set_job(home, job)
  }

  for packer, post in previous_posts {
    invariant draft.is_sound() and draft.is_for(line, kinds)
    invariant every i in 0..homes.size { draft.stations[homes[i]].job == i }

    if post is some(table) and draft.has_room(table) { draft.set_post(packer, table) }
  }

  for done, home in homes {
    invariant every i in 0..done { draft.stations[homes[i]].crew_size > 0 }
    invariant draft.is_sound() and draft.is_for(line, kinds)
    invariant every i in 0..homes.size { draft.stations[homes[i]].job == i }

    if draft.stations[home].crew_size == 0 { draft.set_post(draft.free_packer(homes), home) }
  }

  draft
}

// Does the same with home tables that are picked at random. The kinds have to fit on the line.
pub fn Draft.at_random(line: Line, kinds: [Kind], previous: [Lane], edit rng: random.Rng) -> Draft {
  claim result.is_usable() and result.is_for(line, kinds)

  homes = seating.random_home_tables(line, kinds, edit rng) else panic("the kinds fit on the line")
  Draft(line, kinds, homes, previous)
}

// A packer who can leave without emptying a home table, and if possible one who is spare.
fn Draft.free_packer(self, homes: [Size]) -> Size {
  proved require @is_sound() and homes.size <= @posts.size
  proved require any home in homes { home < @stations.size and @stations[home].crew_size == 0 }
  claim never panics

  if @posts.find(none) is some(spare) { return spare }

  proof someone_can_leave(self, homes)
  @posts.find_where(post => {
    post is some(table) and (not homes.has(table) or @stations[table].crew_size > 1)
  }) else panic("there's a packer for each home table")
}

// Makes the move and returns the one that undoes it. Returns none, and does nothing, if the move
// would overfill a table or give it a kind that it can't pack.
pub fn Draft.apply(edit self, move: Move) -> Move? {
  proved require @is_sound()
  claim @is_sound() and @is_for(old @line, old @kinds)
  claim if (old self).allows(move) { result is not none }
  claim if result is some(undo) { @allows(undo) }

  match move {
    :send(packer, to) => {
      if to is some(table) and not @has_room(table) { return none }
      from = @posts[packer]
      @set_post(packer, to)
      return :send(packer, from)
    }
    :swap_packers(a, b) => {
      (post_a, post_b) = (@posts[a], @posts[b])
      @set_post(a, post_b)
      @set_post(b, post_a)
    }
    :switch_table(table, job) => {
      if not @stations[table].can_do[job] { return none }
      old_job = try @stations[table].job
      @set_job(table, job)
      return :switch_table(table, old_job)
    }
    :swap_jobs(a, b) => if not @swap_jobs(a, b) { return none }
    :swap_lanes(a, b) => {
      crews_fit = @stations[a].crew_size <= @line.tables[b].places
        and @stations[b].crew_size <= @line.tables[a].places
      if not crews_fit or not @swap_jobs(a, b) { return none }
      spec start = self
      for packer in 0..@posts.size {
        invariant @is_tallied() and @is_for(start.line, start.kinds)
        invariant @stations[a].job == start.stations[a].job
          and @stations[b].job == start.stations[b].job
        invariant every i in packer..@posts.size { @posts[i] == start.posts[i] }
        invariant every table in 0..@stations.size {
          other = if table == a { b } else if table == b { a } else { table }
          @stations[table].crew_size
            == start.stations[table].crew_size
              - crew_size(start.posts[..packer], table)
              + crew_size(start.posts[..packer], other)
        }

        if @posts[packer] == a {
          @set_post(packer, b)
        } else if @posts[packer] == b {
          @set_post(packer, a)
        }
      }
    }
  }

  move  // A swap undoes itself.
}

// The move may not be allowed.
pub fn Draft.random_move(self, edit rng: random.Rng) -> Move {
  packer = rng.below(@posts.size)
  table = rng.below(@stations.size)
  match rng.below(12) {
    0 => :send(packer, none)
    1..=4 => :send(packer, table)
    5..=7 => :swap_packers(packer, rng.below(@posts.size))
    8..=9 => :switch_table(table, rng.below(@kinds.size))
    10 => :swap_jobs(table, rng.below(@stations.size))
    else => :swap_lanes(table, rng.below(@stations.size))
  }
}

fn Draft.has_room(self, table: Size) -> Bool {
  @stations[table].job is not none and @stations[table].crew_size < @line.tables[table].places
}

fn Draft.swap_jobs(edit self, a: Size, b: Size) -> Bool {
  proved require @is_sound()
  claim @is_sound() and @is_for(old @line, old @kinds)
  claim every table in 0..@stations.size {
    @stations[table].crew_size == (old @stations)[table].crew_size
  }

  claim result == (old self).can_swap_jobs(a, b)
  claim if result { @can_swap_jobs(a, b) }

  job_a = @stations[a].job else return false
  job_b = @stations[b].job else return false
  if not @stations[a].can_do[job_b] or not @stations[b].can_do[job_a] { return false }

  @set_job(a, job_b)
  @set_job(b, job_a)
  true
}

fn Draft.set_job(edit self, table: Size, job: Size) {
  proved require @is_tallied() and table < @stations.size
  proved require job < @kinds.size and @stations[table].can_do[job]
  claim @is_tallied() and @is_for(old @line, old @kinds) and @posts == old @posts
  claim every at, station in @stations {
    station.job == if at == table { some(job) } else { (old @stations)[at].job }
  }

  @tally(table, -1)
  @stations[table].job = job
  @tally(table, 1)
}

fn Draft.set_post(edit self, packer: Size, post: Size?) {
  proved require @is_tallied() and packer < @posts.size and @can_post_to(post)
  claim @is_tallied() and @is_for(old @line, old @kinds)
  claim @posts == (old @posts).with_item_at(packer, post)
  claim every table, station in @stations {
    was = (old @stations)[table]
    station.job == was.job
      and station.crew_size
        == was.crew_size - Int(is_at((old @posts)[packer], table)) + Int(is_at(post, table))
  }

  prove every table in 0..@stations.size {
    crew_rate(@posts.with_item_at(packer, post), @line.packers, table)
      == crew_rate(@posts, @line.packers, table)
        - rate_at(@posts, @line.packers, packer, table)
        + if is_at(post, table) { @line.packers[packer].rate } else { 0 }
  } by {
    crew_rate_after_move(@posts, @line.packers, packer, post, table)
  }

  @tally_packer(packer, -1)
  @posts[packer] = post
  @tally_packer(packer, 1)
}

// A packer whose table has finished its kind can become spare at no cost.
fn Draft.is_disrupted(self, packer: Size) -> Bool {
  if @posts[packer] is some(table) { return @previous_posts[packer] != table }
  @previous_posts[packer] is some(table) and @stations[table].previous_job is not none
}

// Adds a packer to the totals, or with a `sign` of -1, takes them out.
fn Draft.tally_packer(edit self, packer: Size, sign: Int) {
  if @is_disrupted(packer) { @disruptions += sign }
  table = @posts[packer] else return

  @tally(table, -1)
  @stations[table].crew_size += sign
  @stations[table].crew_rate += sign * @line.packers[packer].rate
  @tally(table, 1)
}

// Does the same for a table.
fn Draft.tally(edit self, table: Size, sign: Int) {
  if @stations[table].crew_size == 0 { return }

  job = @stations[table].job else panic("a table with a crew has a job")
  @capacities[job] += sign * min(@stations[table].top_rate, @stations[table].crew_rate)
  if @stations[table].previous_job != job { @disruptions += sign }
}

// It's none if the table was idle, or its kind is finished.
pub fn Draft.previous_job(self, table: Size) -> Size? {
  claim if @is_sound() { may_have(@line, @kinds, table, result) }

  @stations[table].previous_job
}

pub fn Draft.can_do(self, table: Size, job: Size) -> Bool {
  claim if @is_sound() and result { may_have(@line, @kinds, table, job) }

  @stations[table].can_do[job]
}

pub fn Draft.previous_roster(self) -> Roster {
  proved require @is_sound()
  claim result.suits(@line, @kinds)

  Roster { jobs: @stations.map(station => station.previous_job), posts: @previous_posts }
}

// The previous roster, with the draft's switches and moves. It closes no table, and spares nobody.
pub fn Draft.roster(self) -> Roster {
  proved require @is_usable()
  claim result.is_usable(@line, @kinds)

  Roster {
    jobs: @stations.map(station => if station.crew_size > 0 {
      station.job
    } else {
      station.previous_job
    }),
    posts: List.filled_by(@posts.size, packer => @posts[packer] else @previous_posts[packer]),
  }
}

// Lays the draft out as the roster says. Packers whose table has no job are spare, and if a table
// is overfull, so are the slowest of those who were there before.
pub fn Draft.follow(edit self, roster: Roster) {
  proved require @is_sound() and roster.is_usable(@line, @kinds)
  claim @is_usable() and @is_for(old @line, old @kinds)

  for packer in 0..@posts.size {
    invariant @is_sound() and @is_for(old @line, old @kinds)

    @set_post(packer, none)
  }

  for table, given in roster.jobs {
    invariant @is_sound() and @is_for(old @line, old @kinds) and @has_jobs(roster, table)

    if given is some(job) { @set_job(table, job) }
  }

  queue = @packers_by_speed().sorted_by(packer => roster.posts[packer] == @previous_posts[packer])
  for done, packer in queue {
    invariant @is_sound() and @is_for(old @line, old @kinds) and @has_jobs(roster, roster.jobs.size)
    invariant every at, post in @posts { post is none or post == roster.posts[at] }

    // A packer is only turned away from a table that has somebody.
    invariant every at in 0..done {
      if roster.posts[queue[at]] is some(table)
          and table < roster.jobs.size
          and roster.jobs[table] is not none {
        @stations[table].crew_size > 0
      }
    }

    table = roster.posts[packer] else continue
    if roster.jobs[table] is not none and @has_room(table) { @set_post(packer, table) }
  }
}

// The fastest comes first.
pub fn Draft.packers_by_speed(self) -> List<Size> {
  claim every packer in result { packer < @line.packers.size }
  claim every packer in 0..@line.packers.size { result.has(packer) }

  packers = List.filled_by(@line.packers.size, packer => Size(packer))
  packers.sorted_by(packer => -@line.packers[packer].rate)
}

pub fn Draft.lanes(self) -> List<Lane> {
  proved require @is_sound()
  claim layout.is_workable(@line, result)
  claim if @staffs_every_job() { layout.packs_exactly(result, @kinds) }

  var lanes = List<Lane>()
  for table, station in @stations {
    invariant layout.is_workable(@line, lanes)
    invariant every lane in lanes { @kinds.has(lane.kind) }
    invariant every t in 0..table {
      every job in 0..@kinds.size {
        if @stations[t].works_on(job) {
          any lane in lanes { lane.kind == @kinds[job] }
        }
      }
    }

    invariant every lane in lanes {
      any t in 0..table { @is_lane_at(lane, t) }
    }

    if station.crew_size == 0 { continue }

    job = station.job else panic("a table with a crew has a job")
    lanes.push(Lane(@line.tables[table], @kinds[job], @crew(table)))
  }

  lanes
}

fn Draft.crew(self, table: Size) -> List<Packer> {
  proved require @posts.size == @line.packers.size
  claim result.size == crew_size(@posts, table) and result.all_distinct(packer => packer.name)
  claim every member in result { @works_at(member, table, @posts.size) }

  var crew = List<Packer>()
  for packer, post in @posts {
    invariant every member in crew { @works_at(member, table, packer) }

    if post == table { crew.push(@line.packers[packer]) }
  }

  crew
}

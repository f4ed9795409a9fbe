// A layout that's quick to change and to change back, for the search. Its tables and packers are
// positions in the line's lists, and a job is a position in the list of kinds to pack.
import ./crop { Kind }
import ./layout { Lane }
import ./line { Line, Packer }
import ./seating

pub type Move =
  | send(packer: Size, table: Size?)  // with none, the packer is spare
  | swap_packers(Size, Size)
  | switch_table(table: Size, job: Size)
  | swap_jobs(Size, Size)   // two tables trade kinds
  | swap_lanes(Size, Size)  // two tables trade kinds and crews

// A table with no crew is idle, and its job is the one that it would take up if it got a packer.
type Station {
  can_do: List<Bool>,
  job: Size?,
  previous_job: Size?,
  crew_size: Int = 0,
  crew_rate: Int = 0,
}

pub type Draft {
  line: read Line,
  kinds: [Kind],
  stations: List<Station>,
  posts: List<Size?>,  // each packer's table
  previous_posts: List<Size?>,
  pub readonly capacities: List<Int>,  // for each job
  pub readonly changes: Int,  // the tables switched and packers moved since the previous layout
}

// Starts from the previous lanes, and gives each kind its home table and a packer.
pub fn Draft.new(line: Line, kinds: [Kind], homes: [Size], previous: [Lane]) -> Draft {
  stations = line.tables.map(table => {
    can_do = kinds.map(kind => table.can_pack(kind))
    previous_job = kinds.find_where(kind => seating.kind_at(table, previous) == kind)
    Station { can_do, job: previous_job else can_do.find(true), previous_job }
  })

  previous_posts: List<Size?> = line.packers.map(packer => {
    lane = try previous.first_where(each_lane => each_lane.crew.has(packer))
    line.tables.find(lane.table)
  })

  var draft = Draft {
    line,
    kinds,
    stations,
    posts: line.packers.map(_ => none),
    previous_posts,
    capacities: List.filled(kinds.size, 0),
    changes: 0,
  }

  for packer in 0..line.packers.size { draft.tally_packer(packer, 1) }

  for job, home in homes { draft.set_job(home, job) }
  for packer, post in previous_posts {
    if post is some(table) and draft.stations[table].job is not none {
      draft.set_post(packer, table)
    }
  }

  for home in homes {
    if draft.stations[home].crew_size == 0 { draft.set_post(draft.free_packer(homes), home) }
  }

  draft
}

// A packer who can leave without emptying a home table, and if possible one who is spare.
fn Draft.free_packer(self, homes: [Size]) -> Size {
  if @posts.find(none) is some(spare) { return spare }

  @posts.find_where(post => {
    post is some(table) and (not homes.has(table) or @stations[table].crew_size > 1)
  }) else panic("there's a packer for each home table")
}

// Makes the move and returns the one that undoes it. Returns none, and changes nothing, if the move
// would overfill a table or give it a kind that it can't pack.
pub fn Draft.apply(edit self, move: Move) -> Move? {
  match move {
    :send(packer, to) => {
      if to is some(table) and not @has_room(table) { return none }
      from = @posts[packer]
      @set_post(packer, to)
      return :send(packer, from)
    }
    :swap_packers(a, b) => {
      (post_a, post_b) = (@posts[a], @posts[b])
      @set_post(a, post_b)
      @set_post(b, post_a)
    }
    :switch_table(table, job) => {
      if not @stations[table].can_do[job] { return none }
      old_job = try @stations[table].job
      @set_job(table, job)
      return :switch_table(table, old_job)
    }
    :swap_jobs(a, b) => if not @swap_jobs(a, b) { return none }
    :swap_lanes(a, b) => {
      crews_fit = @stations[a].crew_size <= @line.tables[b].places
        and @stations[b].crew_size <= @line.tables[a].places
      if not crews_fit or not @swap_jobs(a, b) { return none }
      for packer in 0..@posts.size {
        if @posts[packer] == a {
          @set_post(packer, b)
        } else if @posts[packer] == b {
          @set_post(packer, a)
        }
      }
    }
  }

  move  // A swap undoes itself.
}

fn Draft.has_room(self, table: Size) -> Bool {
  @stations[table].job is not none and @stations[table].crew_size < @line.tables[table].places
}

fn Draft.swap_jobs(edit self, a: Size, b: Size) -> Bool {
  job_a = @stations[a].job else return false
  job_b = @stations[b].job else return false
  if not @stations[a].can_do[job_b] or not @stations[b].can_do[job_a] { return false }

  @set_job(a, job_b)
  @set_job(b, job_a)
  true
}

fn Draft.set_job(edit self, table: Size, job: Size) {
  @tally(table, -1)
  @stations[table].job = job
  @tally(table, 1)
}

fn Draft.set_post(edit self, packer: Size, post: Size?) {
  @tally_packer(packer, -1)
  @posts[packer] = post
  @tally_packer(packer, 1)
}

// A packer whose table has finished its kind can become spare without that counting as a move.
fn Draft.has_moved(self, packer: Size) -> Bool {
  if @posts[packer] is some(table) { return @previous_posts[packer] != table }
  @previous_posts[packer] is some(table) and @stations[table].previous_job is not none
}

// Adds a packer to the totals, or with a `sign` of -1, takes them out.
fn Draft.tally_packer(edit self, packer: Size, sign: Int) {
  if @has_moved(packer) { @changes += sign }
  table = @posts[packer] else return

  @tally(table, -1)
  @stations[table].crew_size += sign
  @stations[table].crew_rate += sign * @line.packers[packer].rate
  @tally(table, 1)
}

// Does the same for a table.
fn Draft.tally(edit self, table: Size, sign: Int) {
  if @stations[table].crew_size == 0 { return }

  job = @stations[table].job else panic("a table with a crew has a job")
  @capacities[job] += sign * min(@line.tables[table].rate, @stations[table].crew_rate)
  if @stations[table].previous_job != job { @changes += sign }
}

pub fn Draft.lanes(self) -> List<Lane> {
  var lanes = List<Lane>()
  for table, station in @stations {
    if station.crew_size == 0 { continue }

    job = station.job else panic("a table with a crew has a job")
    var crew = List<Packer>()
    for packer, post in @posts {
      if post == table { crew.push(@line.packers[packer]) }
    }

    lanes.push(Lane(@line.tables[table], @kinds[job], crew))
  }

  lanes
}

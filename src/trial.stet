// Tries a draft with some of its changes left out, or with others in their place.
//
// A trial keeps totals of its own, and doesn't use the draft's moves. Those can't take back just
// one change, which may overfill a table or leave a crew with no job, so whole crews would have to
// be reseated. A stage can have over a hundred changes, and every three of them are tried, so a
// trial only recounts the one or two tables that a change touches.
import ./demand { Need, short_job }
import ./draft { Draft, Move }
import ./line { Line }

// What the plan tells people to do. It isn't a change to close a table, or to make a packer spare.
pub type Change =
  | switch(table: Size, job: Size)  // or open it, if it was idle
  | move(packer: Size, table: Size)

// The fastest layout that has just some changes. Those who don't move stay where they were, but the
// slowest are spare if their table is overfull, and so is the crew of a table that has no job.
pub type Trial {
  line: read Line,
  tables: List<TrialTable>,
  previous_posts: [Size?],
  is_moving: List<Bool>,               // for each packer
  pub readonly capacities: List<Int>,  // for each job
}

type TrialTable {
  previous_job: Size?,
  previous_crew: List<Size>,  // fastest first
  job: Size?,
  newcomers: List<Size> = [],
  rate: Int = 0,
}

pub fn Trial.new(draft: Draft, changes: [Change]) -> Trial {
  line = draft.line
  fastest_first = List
    .filled_by(line.packers.size, packer => Size(packer))
    .sorted_by(packer => -line.packers[packer].rate)
  var trial = Trial {
    line,
    tables: List.filled_by(line.tables.size, table => TrialTable {
      previous_job: draft.previous_job(table),
      previous_crew: fastest_first.filter(packer => draft.previous_posts[packer] == table),
      job: draft.previous_job(table),
    }),
    previous_posts: draft.previous_posts,
    is_moving: line.packers.map(_ => false),
    capacities: draft.kinds.map(_ => 0),
  }

  for table in 0..line.tables.size { trial.recount(table) }
  for change in changes { trial.make(change) }
  trial
}

fn Trial.meets(self, needs: [Need]) -> Bool { short_job(@capacities, needs) is none }

// Whether it would meet the needs with `instead` in place of some changes. It's left as it was.
pub fn Trial.can_replace(edit self, changes: [Change], instead: Change, needs: [Need]) -> Bool {
  for change in changes { @take_back(change) }
  @make(instead)
  is_enough = @meets(needs)
  @take_back(instead)
  for change in changes { @make(change) }
  is_enough
}

// Finds `count` of the candidates that the trial can do without, and leaves it as it was.
pub fn Trial.needless_among(
  edit self,
  candidates: [Change],
  count: Size,
  needs: [Need],
) -> List<Change>? {
  if count == 0 {
    return if @meets(needs) { [] } else { none }
  }

  for at, change in candidates {
    @take_back(change)
    found = @needless_among(candidates[at + 1..], count - 1, needs)
    @make(change)
    if found is some(others) { return others + [change] }
  }

  none
}

// Whether the change uses only what was going unused, so that no job could gain by leaving it out.
pub fn Trial.only_adds(self, change: Change) -> Bool {
  match change {
    :switch(table, _) => @tables[table].previous_job is none
    :move(packer, table) => {
      was_spare = @previous_posts[packer] is none
      displaces_nobody = @tables[table].previous_crew.is_empty()
      was_spare and displaces_nobody
    }
  }
}

fn Trial.make(edit self, change: Change) {
  match change {
    :switch(table, job) => @set_job(table, job)
    :move(packer, table) => @set_moving(packer, table, true)
  }
}

fn Trial.take_back(edit self, change: Change) {
  match change {
    :switch(table, _) => @set_job(table, @tables[table].previous_job)
    :move(packer, table) => @set_moving(packer, table, false)
  }
}

fn Trial.set_job(edit self, at: Size, job: Size?) {
  edit table = @tables[at]
  if table.job is some(left) { @capacities[left] -= table.rate }
  if job is some(joined) { @capacities[joined] += table.rate }
  table.job = job
}

fn Trial.set_moving(edit self, packer: Size, to: Size, is_moving: Bool) {
  edit newcomers = @tables[to].newcomers
  if is_moving { newcomers.push(packer) } else { newcomers.retain(other => other != packer) }
  @is_moving[packer] = is_moving

  @recount(to)
  if @previous_posts[packer] is some(from) { @recount(from) }
}

fn Trial.recount(edit self, table: Size) {
  var crew_rate = 0
  @each_in_crew(table, packer => { crew_rate += @line.packers[packer].rate })

  rate = min(crew_rate, @line.tables[table].rate)
  if @tables[table].job is some(job) { @capacities[job] += rate - @tables[table].rate }
  @tables[table].rate = rate
}

fn Trial.each_in_crew(self, table: Size, visit: fn(Size)) {
  for packer in @tables[table].newcomers { visit(packer) }

  var room = @line.tables[table].places - @tables[table].newcomers.size
  for packer in @tables[table].previous_crew {
    if room > 0 and not @is_moving[packer] {
      visit(packer)
      room -= 1
    }
  }
}

// The moves that turn any draft into this layout.
pub fn Trial.moves(self) -> List<Move> {
  var moves = List.filled_by(@line.packers.size, packer => Move.send(packer, none))
  for at, table in @tables {
    job = table.job else continue
    moves.push(:switch_table(at, job))
    @each_in_crew(at, packer => moves.push(:send(packer, at)))
  }

  moves
}

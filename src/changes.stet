// Takes back changes that gain nothing. Annealing can leave those, since its smooth score favors
// room to spare, it doesn't round the belt rate, and some changes can only be taken back together.
import ./demand { Demand, Need, short_job }
import ./draft { Draft, Move, capacities_show_staffing }
import ./line { Line }

// What the plan tells people to do. It isn't a change to close a table, or to make a packer spare.
type Change =
  | switch(table: Size, job: Size)  // or open it, if it was idle
  | move(packer: Size, table: Size)

const most_left_out = 3

// Afterwards the belt is no slower, and would be slower without any three or fewer of the draft's
// changes, or without them all. If it has several, no single change would be as fast.
pub fn take_back_needless(demand: Demand, edit draft: Draft) {
  proved require draft.is_sound()
  claim draft.is_usable() and draft.is_for(old draft.line, old draft.kinds)

  needs = demand.needs(demand.belt_rate(draft))
  for move in Trial(draft, needed_changes(draft, needs)).moves() {
    _ = draft.apply(move) else panic("a trial keeps to the tables' abilities and places")
  }

  if short_job(draft.capacities, needs) is not none { panic("the changes that are left keep up") }
  proof capacities_show_staffing(draft)
}

fn needed_changes(draft: Draft, needs: [Need]) -> List<Change> {
  var unchanged = Trial(draft, [])
  short = short_job(unchanged.capacities, needs) else return []

  var changes = changes_in(draft)
  while fewer_changes(draft, changes, needs) is some(fewer) { changes = fewer }
  if changes.size == 1 { return changes }

  for change in single_changes_for(short, draft) {
    if unchanged.can_replace([], change, needs) { return [change] }
  }

  changes
}

fn fewer_changes(draft: Draft, changes: [Change], needs: [Need]) -> List<Change>? {
  var trial = Trial(draft, changes)
  for first in changes {
    for second in changes {
      direct = shortcut(first, second, draft) else continue
      if trial.can_replace([first, second], direct, needs) {
        return without(changes, [first, second]) + [direct]
      }
    }
  }

  for count in 1..=most_left_out {
    // Leaving out a change that takes nothing from any job can't make up for leaving out another.
    candidates = changes.filter(change => count == 1 or trial.may_take_from_a_job(change))
    needless = trial.needless_among(candidates, count, needs) else continue
    return without(changes, needless)
  }

  none
}

fn without(changes: [Change], left_out: [Change]) -> List<Change> {
  changes.filter(change => not left_out.has(change))
}

// If the second change only fills the gap that the first leaves, its table or packer could take on
// the first one's new work instead.
fn shortcut(first: Change, second: Change, draft: Draft) -> Change? {
  match (first, second) {
    (:switch(table, job), :switch(other, gap)) if draft.previous_job(table) == gap => {
      is_able = draft.line.tables[other].can_pack(draft.kinds[job])
      if is_able and draft.previous_job(other) != job { :switch(other, job) } else { none }
    }
    (:move(packer, table), :move(other, gap))
      if draft.previous_posts[packer] == gap => if draft.previous_posts[other] != table {
        :move(other, table)
      } else {
        none
      }
    else => none
  }
}

fn changes_in(draft: Draft) -> List<Change> {
  var changes = List<Change>()
  for table in 0..draft.line.tables.size {
    if draft.job(table) is some(job) and draft.previous_job(table) != job {
      changes.push(:switch(table, job))
    }
  }

  for packer, post in draft.posts {
    if post is some(table) and draft.previous_posts[packer] != table {
      changes.push(:move(packer, table))
    }
  }

  changes
}

// The changes that could each help a job alone. Opening a table takes a move as well.
fn single_changes_for(job: Size, draft: Draft) -> List<Change> {
  var changes = List<Change>()
  for at, table in draft.line.tables {
    if draft.previous_job(at) == job {
      for packer, post in draft.previous_posts {
        if post != at { changes.push(:move(packer, at)) }
      }
    } else if table.can_pack(draft.kinds[job]) {
      changes.push(:switch(at, job))
    }
  }

  changes
}

// The fastest layout that has just some changes. Those who don't move stay where they were, but the
// slowest are spare if their table is overfull, and so is the crew of a table that has no job.
type Trial {
  line: read Line,
  tables: List<TrialTable>,
  previous_posts: [Size?],
  is_moving: List<Bool>,  // for each packer
  capacities: List<Int>,  // for each job
}

type TrialTable {
  previous_job: Size?,
  previous_crew: List<Size>,  // fastest first
  job: Size?,
  newcomers: List<Size> = [],
  rate: Int = 0,
}

fn Trial.new(draft: Draft, changes: [Change]) -> Trial {
  line = draft.line
  fastest_first = List
    .filled_by(line.packers.size, packer => Size(packer))
    .sorted_by(packer => -line.packers[packer].rate)
  var trial = Trial {
    line,
    tables: List.filled_by(line.tables.size, table => TrialTable {
      previous_job: draft.previous_job(table),
      previous_crew: fastest_first.filter(packer => draft.previous_posts[packer] == table),
      job: draft.previous_job(table),
    }),
    previous_posts: draft.previous_posts,
    is_moving: line.packers.map(_ => false),
    capacities: draft.kinds.map(_ => 0),
  }

  for table in 0..line.tables.size { trial.recount(table) }
  for change in changes { trial.make(change) }
  trial
}

fn Trial.meets(self, needs: [Need]) -> Bool { short_job(@capacities, needs) is none }

// Whether it would meet the needs with `instead` in place of some changes. It's left as it was.
fn Trial.can_replace(edit self, changes: [Change], instead: Change, needs: [Need]) -> Bool {
  for change in changes { @take_back(change) }
  @make(instead)
  is_enough = @meets(needs)
  @take_back(instead)
  for change in changes { @make(change) }
  is_enough
}

// Finds `count` of the candidates that the trial can do without, and leaves it as it was.
fn Trial.needless_among(
  edit self,
  candidates: [Change],
  count: Size,
  needs: [Need],
) -> List<Change>? {
  if count == 0 {
    return if @meets(needs) { [] } else { none }
  }

  for at, change in candidates {
    @take_back(change)
    found = @needless_among(candidates[at + 1..], count - 1, needs)
    @make(change)
    if found is some(others) { return others + [change] }
  }

  none
}

fn Trial.may_take_from_a_job(self, change: Change) -> Bool {
  match change {
    :switch(table, _) => @tables[table].previous_job is not none
    :move(packer, table) =>
      @previous_posts[packer] is not none or not @tables[table].previous_crew.is_empty()
  }
}

fn Trial.make(edit self, change: Change) {
  match change {
    :switch(table, job) => @set_job(table, job)
    :move(packer, table) => @set_moving(packer, table, true)
  }
}

fn Trial.take_back(edit self, change: Change) {
  match change {
    :switch(table, _) => @set_job(table, @tables[table].previous_job)
    :move(packer, table) => @set_moving(packer, table, false)
  }
}

fn Trial.set_job(edit self, at: Size, job: Size?) {
  edit table = @tables[at]
  if table.job is some(left) { @capacities[left] -= table.rate }
  if job is some(joined) { @capacities[joined] += table.rate }
  table.job = job
}

fn Trial.set_moving(edit self, packer: Size, to: Size, is_moving: Bool) {
  edit newcomers = @tables[to].newcomers
  if is_moving { newcomers.push(packer) } else { newcomers.retain(other => other != packer) }
  @is_moving[packer] = is_moving

  @recount(to)
  if @previous_posts[packer] is some(from) { @recount(from) }
}

fn Trial.recount(edit self, table: Size) {
  var crew_rate = 0
  @each_in_crew(table, packer => { crew_rate += @line.packers[packer].rate })

  rate = min(crew_rate, @line.tables[table].rate)
  if @tables[table].job is some(job) { @capacities[job] += rate - @tables[table].rate }
  @tables[table].rate = rate
}

fn Trial.each_in_crew(self, table: Size, visit: fn(Size)) {
  for packer in @tables[table].newcomers { visit(packer) }

  var room = @line.tables[table].places - @tables[table].newcomers.size
  for packer in @tables[table].previous_crew {
    if room > 0 and not @is_moving[packer] {
      visit(packer)
      room -= 1
    }
  }
}

// The moves that turn any draft into this layout.
fn Trial.moves(self) -> List<Move> {
  var moves = List.filled_by(@line.packers.size, packer => Move.send(packer, none))
  for at, table in @tables {
    job = table.job else continue
    moves.push(:switch_table(at, job))
    @each_in_crew(at, packer => moves.push(:send(packer, at)))
  }

  moves
}

// Takes back changes that gain nothing. Annealing can leave those, since its smooth score favors
// room to spare, it doesn't round the belt rate, and some changes can only be taken back together.
import ./demand { Demand, Need, short_job }
import ./draft { Draft, capacities_show_staffing }
import ./trial { Change, Trial }

const most_left_out = 3

// Afterwards the belt is no slower, and would be slower without any three or fewer of the draft's
// changes, or without them all. If it has several, no single change would be as fast.
pub fn take_back_needless(demand: Demand, edit draft: Draft) {
  proved require draft.is_sound()
  claim draft.is_usable() and draft.is_for(old draft.line, old draft.kinds)

  needs = demand.needs(demand.belt_rate(draft))
  for move in Trial(draft, needed_changes(draft, needs)).moves() {
    _ = draft.apply(move) else panic("a trial keeps to the tables' abilities and places")
  }

  if short_job(draft.capacities, needs) is not none { panic("the changes that are left keep up") }
  proof capacities_show_staffing(draft)
}

fn needed_changes(draft: Draft, needs: [Need]) -> List<Change> {
  var unchanged = Trial(draft, [])
  short = short_job(unchanged.capacities, needs) else return []

  var changes = changes_in(draft)
  while fewer_changes(draft, changes, needs) is some(fewer) { changes = fewer }
  if changes.size == 1 { return changes }

  for change in single_changes_for(short, draft) {
    if unchanged.can_replace([], change, needs) { return [change] }
  }

  changes
}

fn fewer_changes(draft: Draft, changes: [Change], needs: [Need]) -> List<Change>? {
  var trial = Trial(draft, changes)
  for first in changes {
    for second in changes {
      direct = shortcut(first, second, draft) else continue
      if trial.can_replace([first, second], direct, needs) {
        return without(changes, [first, second]) + [direct]
      }
    }
  }

  for count in 1..=most_left_out {
    // If several can go and one of them only adds, the rest could go without it, and were tried.
    candidates = changes.filter(change => count == 1 or not trial.only_adds(change))
    needless = trial.needless_among(candidates, count, needs) else continue
    return without(changes, needless)
  }

  none
}

fn without(changes: [Change], left_out: [Change]) -> List<Change> {
  changes.filter(change => not left_out.has(change))
}

// Returns one change that might do for both, if the second only fills the gap that the first
// leaves. If Ana moves from T1 to T2, and Bo moves to T1, then Ana could stay and Bo go straight to
// T2. The same goes for a table that takes over the job that another has left.
fn shortcut(first: Change, second: Change, draft: Draft) -> Change? {
  match (first, second) {
    (:move(leaver, table), :move(filler, gap)) => {
      fills_the_gap = draft.previous_posts[leaver] == gap
      is_a_change = draft.previous_posts[filler] != table
      if fills_the_gap and is_a_change { :move(filler, table) } else { none }
    }
    (:switch(leaver, job), :switch(filler, gap)) => {
      fills_the_gap = draft.previous_job(leaver) == gap
      is_a_change = draft.previous_job(filler) != job
      if fills_the_gap and is_a_change and draft.can_do(filler, job) {
        :switch(filler, job)
      } else {
        none
      }
    }
    else => none
  }
}

fn changes_in(draft: Draft) -> List<Change> {
  var changes = List<Change>()
  for table in 0..draft.line.tables.size {
    if draft.job(table) is some(job) and draft.previous_job(table) != job {
      changes.push(:switch(table, job))
    }
  }

  for packer, post in draft.posts {
    if post is some(table) and draft.previous_posts[packer] != table {
      changes.push(:move(packer, table))
    }
  }

  changes
}

// The changes that could each help a job alone. Opening a table takes a move as well.
fn single_changes_for(job: Size, draft: Draft) -> List<Change> {
  var changes = List<Change>()
  for table in 0..draft.line.tables.size {
    if draft.previous_job(table) == job {
      for packer, post in draft.previous_posts {
        if post != table { changes.push(:move(packer, table)) }
      }
    } else if draft.can_do(table, job) {
      changes.push(:switch(table, job))
    }
  }

  changes
}

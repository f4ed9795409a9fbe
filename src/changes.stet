// Takes back changes that gain nothing. Annealing can leave those, since its smooth score favors
// room to spare, it doesn't round the belt rate, and some changes can only be taken back together.
import ./demand { Demand, Need }
import ./draft { Draft }
import ./roster { Roster }
import ./trial { Change, Trial, all_suit }

const most_left_out = 3

// Afterwards the belt is no slower, and would be slower without any three or fewer of the draft's
// changes, or without them all. If it has several, no single change would be as fast.
pub fn take_back_needless(demand: Demand, edit draft: Draft) {
  proved require draft.is_usable()
  claim draft.is_usable() and draft.is_for(old draft.line, old draft.kinds)

  needs = demand.needs(demand.belt_rate(draft))
  draft.follow(simplest_roster(draft, needs))
}

fn simplest_roster(draft: Draft, needs: [Need]) -> Roster {
  proved require draft.is_usable()
  claim result.is_usable(draft.line, draft.kinds)

  var unchanged = Trial(draft, draft.previous_roster())
  short = unchanged.short_job(needs) else return unchanged.roster()

  simplest = with_changes_cut(draft, needs)
  if changes_in(simplest, draft).size == 1 { return simplest }

  for change in single_changes_for(short, draft) {
    if unchanged.try_replacing([], change, needs) { return unchanged.roster() }
  }

  simplest
}

// Starts from the draft's own changes, and cuts a few at a time until no more can go.
fn with_changes_cut(draft: Draft, needs: [Need]) -> Roster {
  proved require draft.is_usable()
  claim result.is_usable(draft.line, draft.kinds)

  var roster = draft.roster()
  var trial = Trial(draft, roster), changes = changes_in(roster, draft)
  while cut_a_few(edit trial, changes, needs) is some(fewer) {
    // The first roster staffs every job as the draft does, and each later one has met the needs.
    invariant roster.is_usable(draft.line, draft.kinds)

    (roster, changes) = (trial.roster(), fewer)
  }

  roster
}

// Returns the changes that the trial is left with, or none if it needs them all.
fn cut_a_few(edit trial: Trial, changes: [Change], needs: [Need]) -> List<Change>? {
  proved require trial.is_sound() and all_suit(changes, trial.draft)
  claim trial.is_sound() and identical(trial.draft, old trial.draft)
  claim if result is some(fewer) { trial.is_usable() and all_suit(fewer, trial.draft) }

  for first in changes {
    for second in changes {
      direct = shortcut(first, second, trial.draft) else continue
      if trial.try_replacing([first, second], direct, needs) {
        return without(changes, [first, second]) + [direct]
      }
    }
  }

  for count in 1..=most_left_out {
    // If several can go and one of them only adds, the rest could go without it, and were tried.
    candidates = changes.filter(change => count == 1 or not only_adds(change, trial.draft))
    needless = trial.try_leaving_out(candidates, count, needs) else continue
    return without(changes, needless)
  }

  none
}

fn without(changes: [Change], left_out: [Change]) -> List<Change> {
  changes.filter(change => not left_out.has(change))
}

// Whether the change uses only what was going unused, so that no job could gain by leaving it out.
fn only_adds(change: Change, draft: Draft) -> Bool {
  match change {
    :switch(table, _) => draft.previous_job(table) is none
    :move(packer, table) => {
      was_spare = draft.previous_posts[packer] is none
      was_spare and not draft.previous_posts.has(table)  // So nobody loses their place to them.
    }
  }
}

// Returns one change that might do for both, if the second only fills the gap that the first
// leaves. If Ana moves from T1 to T2, and Bo moves to T1, then Ana could stay and Bo go straight to
// T2. The same goes for a table that takes over the job that another has left.
fn shortcut(first: Change, second: Change, draft: Draft) -> Change? {
  claim if draft.is_sound() and result is some(direct) { direct.suits(draft) }

  match (first, second) {
    (:move(leaver, table), :move(filler, gap)) => {
      fills_the_gap = draft.previous_posts[leaver] == gap
      is_a_change = draft.previous_posts[filler] != table
      if fills_the_gap and is_a_change { :move(filler, table) } else { none }
    }
    (:switch(leaver, job), :switch(filler, gap)) => {
      fills_the_gap = draft.previous_job(leaver) == gap
      is_a_change = draft.previous_job(filler) != job
      if fills_the_gap and is_a_change and draft.can_do(filler, job) {
        :switch(filler, job)
      } else {
        none
      }
    }
    else => none
  }
}

fn changes_in(roster: Roster, draft: Draft) -> List<Change> {
  proved require roster.suits(draft.line, draft.kinds)
  claim all_suit(result, draft)

  var changes = List<Change>()
  for table, given in roster.jobs {
    if given is some(job) and draft.previous_job(table) != job { changes.push(:switch(table, job)) }
  }

  for packer, post in roster.posts {
    if post is some(table) and draft.previous_posts[packer] != table {
      changes.push(:move(packer, table))
    }
  }

  changes
}

// The changes that could each help a job alone. Opening a table takes a move as well.
fn single_changes_for(job: Size, draft: Draft) -> List<Change> {
  proved require draft.is_sound()
  claim all_suit(result, draft)

  var changes = List<Change>()
  for table in 0..draft.line.tables.size {
    if draft.previous_job(table) == job {
      for packer, post in draft.previous_posts {
        if post != table { changes.push(:move(packer, table)) }
      }
    } else if draft.can_do(table, job) {
      changes.push(:switch(table, job))
    }
  }

  changes
}

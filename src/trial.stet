// Tries a draft with some of its changes left out, or with others in their place.
//
// A trial keeps totals of its own, and doesn't use the draft's moves. Those can't take back just
// one change, which may overfill a table or leave a crew with no job, so whole crews would have to
// be reseated. A stage can have over a hundred changes, and every three of them are tried, so a
// trial only recounts the one or two tables that a change touches.
import ./demand { Need, short_job }
import ./draft { Draft }
import ./roster { Roster, has_packer, may_have }

// What the plan tells people to do. It isn't a change to close a table, or to make a packer spare.
pub type Change =
  | switch(table: Size, job: Size)  // or open it, if it was idle
  | move(packer: Size, table: Size)

pub spec fn Change.suits(self, draft: Draft) -> Bool {
  if self is :switch(table, job) { may_have(draft.line, draft.kinds, table, job) } else { true }
}

pub spec fn all_suit(changes: [Change], draft: Draft) -> Bool {
  every change in changes { change.suits(draft) }
}

// A roster, with the capacities that the draft would have if it followed that.
pub type Trial {
  pub readonly draft: read Draft,
  tables: List<TrialTable>,
  posts: List<Size?>,     // each packer's table
  capacities: List<Int>,  // for each job
}

type TrialTable {
  job: Size?,
  queue: List<Size> = [],  // those who move to it, and then its previous crew, fastest first
  rate: Int = 0,
}

// Whether each table can do its job, and any capacity comes from a table that has a packer.
pub spec fn Trial.is_sound(self) -> Bool {
  @draft.is_sound()
    and @tables.size == @draft.line.tables.size
    and @posts.size == @draft.line.packers.size
    and @capacities.size == @draft.kinds.size
    and (every at, table in @tables { may_have(@draft.line, @draft.kinds, at, table.job) })
    and @is_tallied()
    and every at, table in @tables { table.rate == 0 or has_packer(@posts, at) }
}

spec fn Trial.is_tallied(self) -> Bool {
  every job, capacity in @capacities { capacity == @tables.sum(table => table.rate_for(job)) }
}

spec fn TrialTable.rate_for(self, job: Int) -> Int {
  if @job is some(own) and own == job { @rate } else { 0 }
}

pub fn Trial.new(draft: Draft, roster: Roster) -> Trial {
  from draft
  proved require draft.is_sound() and roster.suits(draft.line, draft.kinds)
  claim result.is_sound() and identical(result.draft, draft)

  var queues = roster.jobs.map(_ => List<Size>())
  for packer in draft.packers_by_speed() {
    was = draft.previous_posts[packer]
    if was is some(table) { queues[table].push(packer) }
    if roster.posts[packer] is some(table) and was != table { queues[table].insert(0, packer) }
  }

  var trial = Trial {
    draft,
    tables: List.filled_by(roster.jobs.size, at => TrialTable {
      job: roster.jobs[at],
      queue: queues[at],
    }),
    posts: roster.posts,
    capacities: draft.kinds.map(_ => 0),
  }

  for table in 0..roster.jobs.size { trial.recount(table) }

  trial
}

pub fn Trial.roster(self) -> Roster {
  proved require @is_usable()
  claim result.is_usable(@draft.line, @draft.kinds)

  Roster { jobs: @tables.map(table => table.job), posts: @posts }
}

// The first job whose tables can't take what they have to, if there is one.
pub fn Trial.short_job(self, needs: [Need]) -> Size? {
  proved require @is_sound()
  claim if result is none { @is_usable() }

  short_job(@capacities, needs)
}

pub spec fn Trial.is_usable(self) -> Bool {
  @is_sound() and every capacity in @capacities { capacity > 0 }
}

// Makes `instead` in place of some changes if that meets the needs, and otherwise does nothing.
pub fn Trial.try_replacing(edit self, changes: [Change], instead: Change, needs: [Need]) -> Bool {
  proved require @is_sound() and all_suit(changes, @draft) and instead.suits(@draft)
  claim @is_sound() and if result { @is_usable() }

  for change in changes { @take_back(change) }
  @make(instead)
  if @short_job(needs) is none { return true }

  @take_back(instead)
  for change in changes { @make(change) }
  false
}

// Leaves out `count` of the candidates that it can meet the needs without, and returns them. If
// there aren't that many, it does nothing.
pub fn Trial.try_leaving_out(
  edit self,
  candidates: [Change],
  count: Size,
  needs: [Need],
) -> List<Change>? {
  proved require @is_sound() and all_suit(candidates, @draft)
  claim @is_sound() and identical(@draft, old @draft)
  claim if result is not none { @is_usable() }

  if count == 0 {
    return if @short_job(needs) is none { [] } else { none }
  }

  for at, change in candidates {
    @take_back(change)
    found = @try_leaving_out(candidates[at + 1..], count - 1, needs)
    if found is some(others) { return others + [change] }
    @make(change)
  }

  none
}

fn Trial.make(edit self, change: Change) {
  proved require @is_sound() and change.suits(@draft)
  claim @is_sound()

  match change {
    :switch(table, job) => @set_job(table, job)
    :move(packer, table) => {
      @tables[table].queue.insert(0, packer)
      @set_post(packer, table)
    }
  }
}

fn Trial.take_back(edit self, change: Change) {
  proved require @is_sound()
  claim @is_sound()

  match change {
    :switch(table, _) => @set_job(table, @draft.previous_job(table))
    :move(packer, table) => {
      @tables[table].queue.retain(other => other != packer)
      @set_post(packer, @draft.previous_posts[packer])
    }
  }
}

fn Trial.set_job(edit self, at: Size, job: Size?) {
  proved require @is_sound() and may_have(@draft.line, @draft.kinds, at, job)
  claim @is_sound()

  edit table = @tables[at]
  if table.job is some(left) { @capacities[left] -= table.rate }
  if job is some(joined) { @capacities[joined] += table.rate }
  table.job = job
}

fn Trial.set_post(edit self, packer: Size, post: Size?) {
  proved require @is_sound()
  claim @is_sound()

  was = replace(edit @posts[packer], post)
  if was is some(left) { @recount(left) }
  if post is some(joined) { @recount(joined) }
}

fn Trial.recount(edit self, at: Size) {
  rate = @rate_of(at)
  edit table = @tables[at]
  if table.job is some(job) { @capacities[job] += rate - table.rate }
  table.rate = rate
}

// Its crew is the first in its queue who are posted to it, as in Draft.follow.
fn Trial.rate_of(self, at: Size) -> Int {
  claim result == 0 or has_packer(@posts, at)

  line = @draft.line
  var crew_rate = 0, room: Int = line.tables[at].places
  for packer in @tables[at].queue {
    if room > 0 and @posts[packer] == at {
      crew_rate += line.packers[packer].rate
      room -= 1
    }
  }

  min(crew_rate, line.tables[at].rate)
}

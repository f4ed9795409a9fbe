// Looks for a better draft by simulated annealing: it tries small moves at random, and keeps those
// that help, and early on some that don't. A common kind loads its tables the most, so that's where
// tables and packers end up.
import random
import ./demand { Demand }
import ./draft { Draft, capacities_show_staffing }
import ./layout { Lane }
import ./line { Line }

// Switching every table and moving every packer is only worth it for this share of the belt rate.
// Each disruption has to earn its part of that, so that people aren't moved for next to nothing.
pub const cost_of_disrupting_everything = 0.05

// The tests compare what these settings find with an exhaustive search.
const moves_per_run = 1000  // for each table and each packer
const restarts = 4
const restart_temperature = 0.1

// These are in units of the cost of one disruption. A cool run leaves most people where they are.
const refining_temperatures = [2.0, 2.0, 1.0, 1.0]
const last_temperature = 0.1

const sharpness = 32  // The higher it is, the closer a smooth score is to the exact one.

// What a draft is judged by. It has a Demand's figures as floats, since a score needs logarithms,
// and has to show a gain that's too small to raise the whole belt rate. They're converted once, as
// every move is scored. A float only steers the search, and never sets a plan's belt rate.
//
// A load is the minutes that each fruit on the belt costs, so the largest load sets the belt rate.
pub type Goal {
  shares: List<F64>,  // each job's share of the fruit, with any margin
  least_load: F64,    // that of the belt or the bins, which no layout can improve on
  disruption_cost: F64,
}

pub fn Goal.new(line: Line, demand: Demand) -> Goal {
  Goal {
    shares: demand.shares.map(share => share.fraction()),
    least_load: 1.0 / F64(demand.top_rate),
    disruption_cost: cost_of_disrupting_everything / F64(line.tables.size + line.packers.size),
  }
}

// Lower is better. A difference of 0.01 is about 1% of the belt rate.
data Score {
  exact: F64,

  // This also counts the jobs that are nearly the busiest, so that the search has a slope to follow
  // when several of them have to be helped before the belt can go faster.
  smooth: F64,
}

// Returns none if a job has no packer.
fn Goal.score(self, draft: Draft) -> Score? {
  proved require draft.is_sound()
  claim (result is not none) == draft.staffs_every_job() by { capacities_show_staffing(draft) }

  var largest = @least_load
  for job, capacity in draft.capacities {
    if capacity == 0 { return none }
    largest = max(largest, @shares[job] / F64(capacity))
  }

  var crowding = (@least_load / largest).powi(sharpness)
  for job, capacity in draft.capacities {
    crowding += (@shares[job] / (F64(capacity) * largest)).powi(sharpness)
  }

  exact = largest.ln() + @disruption_cost * F64(draft.disruptions)
  Score { exact, smooth: exact + crowding.ln() / F64(sharpness) }
}

// Replaces `best` with any better draft that it finds, near to it or far away.
pub fn improve(goal: Goal, previous: [Lane], edit best: Draft, edit rng: random.Rng) {
  from previous
  proved require best.is_usable()
  claim best.is_usable() and best.is_for(old best.line, old best.kinds)

  refine(goal, edit best, edit rng)

  // A cool run stays near the previous layout, so these start afresh.
  for _ in 0..restarts {
    fresh = Draft.at_random(best.line, best.kinds, previous, edit rng)
    anneal(goal, fresh, restart_temperature, edit best, edit rng)
  }

  refine(goal, edit best, edit rng)
}

// Does the same, but looks near a draft that was found some other way.
pub fn improve_from(take start: Draft, goal: Goal, edit best: Draft, edit rng: random.Rng) {
  from start

  proved require start.is_usable() and best.is_usable() and start.is_for(best.line, best.kinds)
  claim best.is_usable() and best.is_for(old best.line, old best.kinds)

  anneal(goal, start, goal.disruption_cost, edit best, edit rng)
  refine(goal, edit best, edit rng)
}

fn refine(goal: Goal, edit best: Draft, edit rng: random.Rng) {
  proved require best.is_usable()
  claim best.is_usable() and best.is_for(old best.line, old best.kinds)

  for temperature in refining_temperatures {
    anneal(goal, copy best, temperature * goal.disruption_cost, edit best, edit rng)
  }
}

// Wanders from `draft`, and replaces `best` whenever it meets a better draft.
fn anneal(
  goal: Goal,
  take draft: Draft,
  first_temperature: F64,
  edit best: Draft,
  edit rng: random.Rng,
) {
  proved require draft.is_usable() and best.is_usable() and draft.is_for(best.line, best.kinds)
  claim best.is_usable() and best.is_for(old best.line, old best.kinds)

  var score = goal.score(draft) else panic("each job starts with a packer")
  var best_score = goal.score(best)?.exact else panic("each job starts with a packer")
  var temperature = first_temperature
  moves = moves_per_run * (draft.line.tables.size + draft.line.packers.size)
  cooling = (last_temperature * goal.disruption_cost / first_temperature).pow(1.0 / F64(moves))

  for _ in 0..moves {
    // The wandering draft always keeps to the line's rules.
    invariant draft.is_sound() and draft.is_for(old best.line, old best.kinds)

    // The best one also staffs every job.
    invariant best.is_usable() and best.is_for(old best.line, old best.kinds)

    temperature *= cooling
    undo = draft.apply(draft.random_move(edit rng)) else continue
    allowance = -temperature * (1.0 - rng.float()).ln()
    if goal.score(draft) is some(next) and next.smooth <= score.smooth + allowance {
      score = next
      if score.exact < best_score { (best, best_score) = (copy draft, score.exact) }
    } else {
      prove draft.allows(undo)  // So this never panics.
      _ = draft.apply(undo) else panic("a move can be undone")
    }
  }
}

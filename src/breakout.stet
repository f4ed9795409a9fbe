// Looks for a faster layout where annealing can't. If each table can pack only a few kinds, a
// better layout may need a long chain of tables to trade kinds, and a kind has none on the way.
//
// This is the breakout method. It sets a belt rate to reach, and makes any move that doesn't add to
// the jobs' shortfall from that, even one that leaves a job with nobody. The longer a job stays
// short the more it counts, until it takes another's table or packer, and that one has to look.
import random
import ./demand { Demand, Need, short_job }
import ./draft { Draft, capacities_show_staffing }
import ./layout { Lane }

// test/narrow.py measures what these settings find.
const attempts = 16
const rounds_per_attempt = 125
const moves_per_round = 10  // for each table and each packer
const weight_growth = 1.5
const step_percent = 2

// A line with more tables gets fewer moves for each, so that a large day is still quick to plan.
const most_tables_searched_in_full = 12

// Returns the fastest draft that it finds, however much it disrupts, or else `fastest` as it is.
pub fn fastest_draft(
  demand: Demand,
  previous: [Lane],
  take fastest: Draft,
  edit rng: random.Rng,
) -> Draft {
  proved require fastest.is_usable()
  claim result.is_usable() and result.is_for(old fastest.line, old fastest.kinds)

  for _ in 0..attempts {
    fresh = Draft.at_random(fastest.line, fastest.kinds, previous, edit rng)
    outrun(demand, fresh, edit fastest, edit rng)
  }

  fastest
}

// Wanders from `draft`, and replaces `fastest` whenever it meets a draft that's a step faster.
fn outrun(demand: Demand, take draft: Draft, edit fastest: Draft, edit rng: random.Rng) {
  proved require draft.is_sound() and draft.is_for(fastest.line, fastest.kinds)
  proved require fastest.is_usable()
  claim fastest.is_usable() and fastest.is_for(old fastest.line, old fastest.kinds)

  var weights = demand.shares.map(_ => 1.0)
  for _ in 0..rounds_per_attempt {
    needs = needs_to_outrun(demand, fastest) else return
    lessen_shortfall(needs, weights, edit draft, edit rng)
    proof capacities_show_staffing(draft)
    if short_job(draft.capacities, needs) is none { fastest = copy draft }

    for job, capacity in draft.capacities {
      if capacity < needs[job] { weights[job] *= weight_growth }
    }
  }
}

// Returns none if the belt, the bins or the packers' total speed rule out a step up.
fn needs_to_outrun(demand: Demand, fastest: Draft) -> List<Need>? {
  belt_rate = demand.belt_rate(fastest)
  if belt_rate == demand.top_rate { return none }

  needs = demand.needs(min((belt_rate * (100 + step_percent)).ceil_div(100), demand.top_rate))
  if needs.sum() > fastest.line.packers.sum(packer => packer.rate) { none } else { needs }
}

fn lessen_shortfall(needs: [Need], weights: [F64], edit draft: Draft, edit rng: random.Rng) {
  proved require draft.is_sound()
  claim draft.is_sound() and draft.is_for(old draft.line, old draft.kinds)

  tables = draft.line.tables.size
  in_full = moves_per_round * (tables + draft.line.packers.size)
  var least = shortfall(draft, needs, weights)
  for _ in 0..in_full * min(tables, most_tables_searched_in_full) / tables {
    undo = draft.apply(draft.random_move(edit rng)) else continue
    next = shortfall(draft, needs, weights)
    if next <= least {
      least = next
    } else {
      _ = draft.apply(undo) else panic("a move can be undone")
    }
  }
}

// Each job counts for the share of its need that it lacks, times its weight.
fn shortfall(draft: Draft, needs: [Need], weights: [F64]) -> F64 {
  var total = 0.0
  for job, capacity in draft.capacities {
    total += weights[job] * F64(max(needs[job] - capacity, 0)) / F64(needs[job])
  }

  total
}

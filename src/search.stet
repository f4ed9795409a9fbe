// Looks for the layout that lets the belt run fastest, and that disrupts the previous one little.
// Annealing does most of that, a breakout search finds faster layouts that annealing can't reach,
// and last, the changes that gain nothing are taken back. It may miss the very best layout.
import random
import ./annealing { Goal }
import ./breakout
import ./changes
import ./crop { Kind, Mix }
import ./demand { Demand }
import ./draft { Draft }
import ./layout { Lane }
import ./line { Line }
import ./margin { Margin }
import ./seating

// Returns lanes that pack each of the kinds, which have to fit on the line together. The same
// input always gives the same lanes.
pub fn best_lanes(
  line: Line,
  mix: Mix,
  kinds: [Kind],
  previous: [Lane],
  margin: Margin? = none,
) -> List<Lane> {
  claim layout.is_workable(line, result) and layout.packs_exactly(result, kinds)

  if kinds.is_empty() { return [] }

  homes = seating.home_tables(line, kinds, previous) else panic("the kinds fit on the line")
  var best = Draft(line, kinds, homes, previous), rng = random.new(0)
  demand = Demand(best, mix, margin)
  goal = Goal(line, demand)

  annealing.improve(goal, previous, edit best, edit rng)
  fastest = breakout.fastest_draft(demand, previous, best, edit rng)
  catch_up_with(fastest, demand, goal, edit best, edit rng)
  changes.take_back_needless(demand, edit best)
  best.lanes()
}

// The breakout search pays no heed to disruptions, so this looks near its draft for one with fewer.
fn catch_up_with(
  take fastest: Draft,
  demand: Demand,
  goal: Goal,
  edit best: Draft,
  edit rng: random.Rng,
) {
  from fastest

  proved require fastest.is_usable() and best.is_usable() and fastest.is_for(best.line, best.kinds)
  claim best.is_usable() and best.is_for(old best.line, old best.kinds)

  fastest_rate = demand.belt_rate(fastest)
  if fastest_rate <= demand.belt_rate(best) { return }

  annealing.improve_from(copy fastest, goal, edit best, edit rng)
  if gives_up_too_much(demand.belt_rate(best), fastest_rate) { best = fastest }
}

// Annealing doesn't round the belt rate down, so on a slow line it can give up more of the rate
// than any saving in disruptions is worth.
fn gives_up_too_much(belt_rate: Int, fastest_rate: Int) -> Bool {
  F64(belt_rate) < (1.0 - annealing.cost_of_disrupting_everything) * F64(fastest_rate)
}

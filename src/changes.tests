import random
import ./crop { Kind }
import ./fixtures { kind }
import ./layout { Lane }
import ./line { Line }

// Unlike the search's drafts, these have many needless changes, and spare packers who had a table.
fn wandering_draft(line: Line, kinds: [Kind], previous: [Lane], edit rng: random.Rng) -> Draft {
  var draft = Draft.at_random(line, kinds, previous, edit rng)
  for _ in 0..rng.below(60) {
    undo = draft.apply(draft.random_move(edit rng)) else continue
    if draft.capacities.has(0) { _ = draft.apply(undo) }
  }

  draft
}

test "taking changes back from any draft never slows the belt" (seed: u64) {
  var rng = random.new(seed), tables = fixtures.tables(6)
  for edit table in tables {
    (table.rate, table.places) = (rng.between(40, 200), rng.between(1, 3))
  }

  line = fixtures.line(tables, List.filled_by(10, _ => rng.between(1, 90)))
  kinds = fixtures.sizes.map(size => kind(size))
  previous = wandering_draft(line, kinds[..3], [], edit rng).lanes()

  var draft = wandering_draft(line, kinds[rng.below(2)..rng.between(3, 4)], previous, edit rng)
  demand = Demand(draft, fixtures.mix(List.filled_by(4, _ => rng.between(1, 9))), none)
  belt_rate = demand.belt_rate(draft)
  take_back_needless(demand, edit draft)
  expect demand.belt_rate(draft) >= belt_rate
}

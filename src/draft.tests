import sim
import ./fixtures { kind }
import ./layout
import ./line { Table }

const kinds: List<Kind> = [kind("A"), kind("B")]

// T3 can pack neither of the kinds.
fn mixed_line() -> Line {
  tables = [
    Table { name: "T0", rate: 100, places: 2 },
    Table { name: "T1", rate: 60, places: 3 },
    Table { name: "T2", rate: 90, places: 1, sizes: ["A"] },
    Table { name: "T3", rate: 90, places: 1, sizes: ["C"] },
  ]
  fixtures.line(tables, [30, 40, 50, 70])
}

test "a new kind takes a packer who is free, and the others stay" {
  line = mixed_line()
  staying = Lane(line.tables[0], kind("A"), line.packers[..2])
  previous = [staying, Lane(line.tables[3], kind("C"), [line.packers[2]])]
  draft = Draft(line, kinds, [0, 1], previous)
  expect draft.lanes() == [staying, Lane(line.tables[1], kind("B"), [line.packers[2]])]
  expect draft.disruptions == 2
}

test "if nobody is free, a new kind takes a packer from a table that has two" {
  line = Line { ..mixed_line(), packers: mixed_line().packers[..2] }
  draft = Draft(line, kinds, [0, 1], [Lane(line.tables[0], kind("A"), line.packers)])
  expect draft.capacities == [40, 30]
}

test "a table doesn't keep a kind that it can no longer pack" {
  line = mixed_line()
  previous = [Lane(Table { ..line.tables[3], sizes: none }, kind("A"), [line.packers[0]])]
  expect Draft(line, kinds, [0, 1], previous).lanes().map(lane => lane.table) == line.tables[..2]
}

type Pick = Int where 0 <= it < 4

test "any moves keep the layout workable and its totals right, and can be undone" (
  picks: List<(Pick, Pick)>,
) {
  line = mixed_line()
  var draft = Draft(line, kinds, [0, 1], [])
  for (a, b) in picks {
    moves: List<Move> = [
      :send(a, b),
      :send(a, none),
      :swap_packers(a, b),
      :switch_table(a, b % 2),
      :swap_jobs(a, b),
      :swap_lanes(a, b),
    ]
    move = moves[Sim.below(moves.size)]
    before = draft.lanes()
    if draft.apply(move) is some(undo) { expect draft.apply(undo) is not none }
    expect draft.lanes() == before

    _ = draft.apply(move)
    lanes = draft.lanes()
    expect layout.is_workable(line, lanes)
    expect draft.capacities == kinds.map(packed => layout.capacity(line, lanes, :tables(packed)))
    expect draft.disruptions == lanes.size + lanes.sum(lane => lane.crew.size)
  }
}

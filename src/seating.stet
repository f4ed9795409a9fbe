// Finds a table of its own for each of several kinds, which shows that they can be packed at once.
import graph
import random
import ./crop { Kind }
import ./layout { Lane }
import ./line { Line, Table }

// Whether each kind has a different table that can pack it, and there's a packer for each.
pub spec fn are_homes(homes: [Size], line: Line, kinds: [Kind]) -> Bool {
  homes.size == kinds.size
    and homes.size <= line.packers.size
    and homes.all_distinct(home => home)
    and every at, home in homes {
      home < line.tables.size and line.tables[home].can_pack(kinds[at])
    }
}

// Returns the position of a different table for each kind, or none if the line hasn't the tables or
// the packers for that. It disturbs the `previous` lanes as little as it can.
pub fn home_tables(line: Line, kinds: [Kind], previous: [Lane]) -> List<Size>? {
  claim if result is some(homes) { are_homes(homes, line, kinds) }

  packing = line.tables.map(table => kind_at(table, previous))
  cheapest_tables(line, kinds, (kind, table) => disturbance(packing[table], kind, kinds))
}

// Does the same, but picks among the tables at random.
pub fn random_home_tables(line: Line, kinds: [Kind], edit rng: random.Rng) -> List<Size>? {
  claim if result is some(homes) { are_homes(homes, line, kinds) }

  cheapest_tables(line, kinds, (_, _) => rng.below(max_cost + 1))
}

const max_cost = 2

type Cost = Int where 0 <= it <= max_cost

fn cheapest_tables(line: Line, kinds: [Kind], cost: fn(Kind, Size) -> Cost) -> List<Size>? {
  claim if result is some(homes) { are_homes(homes, line, kinds) }

  if kinds.size > min(line.tables.size, line.packers.size) { return none }

  // One table that can't do its job costs more than any seating in which they all can.
  unable = max_cost * kinds.size + 1
  var costs = List<u32>()
  for kind in kinds {
    for at, table in line.tables {
      costs.push(u32(if table.can_pack(kind) { cost(kind, at) } else { unable }))
    }
  }

  var homes = List<Size>()
  for at, column in graph.min_cost_assignment(kinds.size, line.tables.size, costs) {
    home = column else panic("there are at least as many tables as kinds")

    // The library's own claims don't cover this.
    if homes.has(home) { panic("each kind is assigned a different table") }
    if not line.tables[home].can_pack(kinds[at]) { return none }
    homes.push(home)
  }

  homes
}

pub fn kind_at(table: Table, lanes: [Lane]) -> Kind? {
  lanes.first_where(lane => lane.table.name == table.name)?.kind
}

// What it costs to give a table the `next` kind. It's best if it has that kind already, and worst
// if it has to give up another that's still wanted.
fn disturbance(current: Kind?, next: Kind, wanted: [Kind]) -> Cost {
  kind = current else return 1
  if kind == next { 0 } else if wanted.has(kind) { 2 } else { 1 }
}

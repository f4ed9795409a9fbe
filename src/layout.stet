// Which kind each table packs, and who works at it.
import ./crop { Kind }
import ./line { Line, Packer, Rate, Table }

// A table that's in use. Its rate is the fruit a minute that it can pack with this crew.
pub type Lane {
  pub readonly table: Table,
  pub readonly kind: Kind,
  pub readonly crew: List<Packer>,
  pub readonly rate: Rate,
} where table.can_pack(kind), 1 <= crew.size <= table.places
  claim @rate <= @table.rate and @rate <= @crew.sum(packer => packer.rate)

  // Nothing else holds it back, so the belt isn't slowed for a limit that isn't real.
  claim @rate == @table.rate or @rate == @crew.sum(packer => packer.rate)

pub fn Lane.new(table: Table, kind: Kind, crew: [Packer]) -> Lane {
  proved require table.can_pack(kind) and 1 <= crew.size <= table.places
  claim result.table == table and result.kind == kind and result.crew == crew

  Lane { table, kind, crew, rate: min(table.rate, crew.sum(packer => packer.rate)) }
}

// Whether the lanes use only the line's tables and packers, and none of them twice.
pub fn is_workable(line: Line, lanes: [Lane]) -> Bool {
  every at, lane in lanes {
    line.tables.has(lane.table)
      and (lane.crew.all(packer => line.packers.has(packer)))
      and (every j in 0..lane.crew.size {
        every i in 0..j { lane.crew[i].name != lane.crew[j].name }
      })
      and every earlier in 0..at { are_apart(lanes[earlier], lane) }
  }
}

fn are_apart(a: Lane, b: Lane) -> Bool {
  a.table.name != b.table.name and a.crew.all(one => b.crew.all(other => one.name != other.name))
}

// Whether each of the kinds has a lane, and no other kind does.
pub fn packs_exactly(lanes: [Lane], kinds: [Kind]) -> Bool {
  kinds.all(kind => lanes.any(lane => lane.kind == kind))
    and lanes.all(lane => kinds.has(lane.kind))
}

// Where a kind of fruit is dropped.
pub type Destination = tables(Kind) | bins

pub fn destination(lanes: [Lane], kind: Kind) -> Destination {
  if lanes.any(lane => lane.kind == kind) { :tables(kind) } else { :bins }
}

// The fruit a minute that a destination's outlets can take between them. The claims go by this, and
// the planner by `capacity`, so that one slip can't change both.
pub spec fn total_rate(line: Line, lanes: [Lane], to: Destination) -> Int {
  match to {
    :tables(kind) => lanes.sum(lane => if lane.kind == kind { lane.rate } else { 0 })
    :bins => line.bins.sum(bin => bin.rate)
  }
}

pub fn capacity(line: Line, lanes: [Lane], to: Destination) -> Int {
  claim result == total_rate(line, lanes, to)

  match to {
    :tables(kind) => lanes.filter(lane => lane.kind == kind).sum(lane => lane.rate)
    :bins => line.bins.sum(bin => bin.rate)
  }
}

pub proof fn every_kind_has_somewhere_to_go(line: Line, lanes: [Lane], kind: Kind) {
  claim total_rate(line, lanes, destination(lanes, kind)) > 0
  claim destination(lanes, kind) == :tables(kind) or every lane in lanes { lane.kind != kind }
}

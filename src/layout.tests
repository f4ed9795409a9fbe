import ./fixtures { kind }

fn two_tables() -> Line {
  tables = [Table { name: "T0", rate: 100, places: 2 }, Table { name: "T1", rate: 100, places: 2 }]
  fixtures.line(tables, [40, 50, 70])
}

fn lane(line: Line, table: Size, size: Str, crew: [Size]) -> Lane {
  Lane(line.tables[table], kind(size), crew.map(at => line.packers[at]))
}

test "a table packs only the sizes and grades that it lists" {
  table = Table { name: "T", rate: 100, places: 1, sizes: ["A"], grades: ["1"] }
  expect table.can_pack(kind("A")) and not table.can_pack(kind("B"))
  expect not table.can_pack(Kind { size: "A", grade: "2" })
  expect Table { ..table, sizes: none }.can_pack(kind("B"))
  expect not Table { ..table, sizes: [] }.can_pack(kind("A"))
}

test "a lane is as fast as its crew, up to its table's rate" {
  line = two_tables()
  expect lane(line, 0, "A", [0, 1]).rate == 90
  expect lane(line, 0, "A", [1, 2]).rate == 100

  fastest = Table { name: "T", rate: 1_000_000, places: 2 }
  crew = [Packer { name: "Ana", rate: 600_000 }, Packer { name: "Bo", rate: 500_000 }]
  expect Lane(fastest, kind("A"), crew[..1]).rate == 600_000
  expect Lane(fastest, kind("A"), crew).rate == 1_000_000
}

test "a kind goes to its tables, or else to the bins" {
  line = two_tables()
  lanes = [lane(line, 0, "A", [0, 1]), lane(line, 1, "A", [2])]
  expect capacity(line, lanes, destination(lanes, kind("A"))) == 160
  expect destination(lanes, kind("B")) == :bins
}

test "a table or a packer can't be used twice, or come from another line" {
  line = two_tables()
  first = lane(line, 0, "A", [0])
  expect is_workable(line, []) and is_workable(line, [first, lane(line, 1, "B", [1, 2])])
  expect not is_workable(line, [first, lane(line, 0, "B", [1])])
  expect not is_workable(line, [first, lane(line, 1, "B", [1, 0])])
  expect not is_workable(line, [lane(line, 0, "A", [0, 0])])
  expect not is_workable(Line { ..line, tables: [] }, [first])
  expect not is_workable(Line { ..line, packers: [] }, [first])
}

test "lanes pack exactly the kinds that they have" {
  lanes = [lane(two_tables(), 0, "A", [0]), lane(two_tables(), 1, "B", [1])]
  expect packs_exactly(lanes, [kind("B"), kind("A")])
  expect not packs_exactly(lanes, [kind("A")])
  expect not packs_exactly(lanes[..1], [kind("A"), kind("B")])
}

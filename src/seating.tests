import ./fixtures { kind }

// It has a table for each list of sizes.
fn line_that_packs(abilities: [List<Text>], packers: Size) -> Line {
  var tables = fixtures.tables(abilities.size)
  for at, sizes in abilities { tables[at].sizes = sizes }
  fixtures.line(tables, List.filled(packers, 50))
}

test "a kind leaves a table to the one that has no other" {
  line = line_that_packs([["A", "B"], ["A"]], 2)
  previous = [Lane(line.tables[0], kind("A"), [line.packers[0]])]
  expect home_tables(line, [kind("A")], previous) == [0]
  expect home_tables(line, [kind("A"), kind("B")], previous) == [1, 0]
}

test "a kind stays at its table if it can" {
  line = line_that_packs([["A", "B"], ["A", "B"]], 2)
  previous = [Lane(line.tables[1], kind("A"), [line.packers[0]])]
  expect home_tables(line, [kind("A"), kind("B")], previous) == [1, 0]
}

test "each kind needs a packer" {
  expect home_tables(line_that_packs([["A"], ["B"]], 1), [kind("A"), kind("B")], []) is none
  expect home_tables(line_that_packs([], 0), [], []) == []
}

test "three kinds are seated exactly when it can be done, whatever three tables can pack" {
  sizes: List<Text> = ["A", "B", "C"]
  for bits in 0..512 {
    abilities = List.filled_by(3, table => {
      sizes.filter(size => ((bits >> (3 * table + size[0] - 'A')) & 1) == 1)
    })

    can_be_done = ["ABC", "ACB", "BAC", "BCA", "CAB", "CBA"].any(order => {
      [0, 1, 2].all(table => abilities[table].has(order[table..table + 1]))
    })

    line = line_that_packs(abilities, 3)
    kinds = sizes.map(size => kind(size))
    expect (home_tables(line, kinds, []) is not none) == can_be_done

    // The schedule relies on that answer, so the search has to get the same one at other costs.
    var rng = random.new(u64(bits)), previous = List<Lane>()
    for at, table in line.tables {
      if rng.choice(abilities[at]) is some(size) {
        previous.push(Lane(table, kind(size), [line.packers[at]]))
      }
    }

    expect (home_tables(line, kinds, previous) is not none) == can_be_done
    expect (random_home_tables(line, kinds, edit rng) is not none) == can_be_done
  }
}

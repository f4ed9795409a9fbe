import ./fixtures { order }
import ./line { Table }

const roomy_line: Line = fixtures.line(fixtures.tables(3), [50; 3])

// Half of the fruit is of size A, and a quarter each of B and C.
fn run(line: Line, fruit: Size, orders: [Order]) -> Schedule {
  schedule(line, fixtures.crop(fruit, [2, 1, 1]), orders)
}

fn span(fruit: Size, serving: [Size]) -> Span { Span { fruit, serving } }

fn Schedule.trays(self) -> List<Int> { @fillings.map(filling => Int(filling.trays())) }

test "a span ends each time an order is full" {
  planned = run(roomy_line, 1000, [order("A", 10), order("B", 10), order("C", 99)])
  expect planned.spans == [span(200, [0, 1, 2]), span(200, [1, 2]), span(600, [2])]
  expect planned.trays() == [10, 10, 25]
}

test "orders that fill together end one span, and the rest of the crop serves none" {
  planned = run(roomy_line, 1000, [order("A", 10), order("B", 5)])
  expect planned.spans == [span(200, [0, 1]), span(800, [])]
}

test "with one table, or one packer, orders are served as they're listed" {
  (tables, packers) = each((1, 3), (3, 1))
  line = fixtures.line(fixtures.tables(tables), List.filled(packers, 50))
  planned = run(line, 1000, [order("A", 10), order("B", 10), order("A", 99)])
  expect planned.spans == [span(200, [0]), span(400, [1]), span(400, [2])]
  expect planned.trays() == [10, 10, 20]
}

test "two orders of one kind take turns, even if there are tables to spare" {
  expect run(roomy_line, 1000, [order("A", 30), order("A", 30)]).trays() == [30, 20]
}

test "no table is kept for an order that's full, or that can't get a whole tray" {
  orders = [order("A", 0), order("D", 5), order("B", 5), order("A", 5)]
  line = fixtures.line(fixtures.tables(1), [50])
  expect run(line, 39, orders).spans == [span(39, [3])]
}

test "an order that no table can pack doesn't hold up the others" {
  line = fixtures.line([Table { name: "T", rate: 100, places: 1, sizes: ["B"] }], [50])
  expect run(line, 1000, [order("A", 5), order("B", 99)]).trays() == [0, 25]
}

type Few = Int where 0 <= it <= 3
type PartTray = Int where 0 <= it < 10

// The model runs the crop a fruit at a time, and counts each order's fruit in quarters.
test "the trays match a model that runs each fruit" (
  wanted: List<(Few, Few, PartTray)>,
  tables: Few,
  fruit: u8,
) {
  orders = wanted.map(((size, trays, carried)) => {
    Order { ..order(fixtures.sizes[size], trays), carried: if trays > 0 { carried } else { 0 } }
  })

  var quarters = orders.map(given => 4 * Int(given.carried))
  var serving = List<Int>(), needs_choice = true
  for left in reverse 1..=Int(fruit) + 1 {
    if needs_choice {
      serving.clear()
      for at, (size, trays, _) in wanted {
        has_hope = (quarters[at] + left * quarters_of(size)) / 40 > quarters[at] / 40
        is_free = serving.size < tables and serving.all(other => wanted[other].0 != size)
        if quarters[at] / 40 < trays and has_hope and is_free { serving.push(at) }
      }
    }

    for at in serving { quarters[at] += quarters_of(wanted[at].0) }
    needs_choice = serving.any(at => quarters[at] / 40 == wanted[at].1)
  }

  line = fixtures.line(fixtures.tables(tables), [50; 3])
  expect run(line, Int(fruit) + 1, orders).trays() == quarters.map(count => count / 40)
}

fn quarters_of(size: Few) -> Int { [2, 1, 1, 0][size] }

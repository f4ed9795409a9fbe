const line_json = """
  \{
    "belt_rate": 600,
    "grades": ["1", "2"],
    "sizes": [\{"name": "36", "from_grams": 95.5, "per_tray": 36}, \{"name": "small", "from_grams": 0}],
    "tables": [\{"name": "T1", "rate": 150, "places": 2, "sizes": ["36"], "grades": ["2"]}],
    "bins": [\{"name": "B1", "rate": 400}]
  }
  """

const packers_csv = "packer,rate\nAna,60\n"

fn problem_with(reading: fn() fails Mistake) -> Text {
  reading() catch mistake { return mistake.message() }
  "none"
}

fn line_problem(from: Str, to: Str) -> Text {
  problem_with(() => { _ = read_line(line_json.replace(from, to), packers_csv) })
}

fn packers_problem(text: Str) -> Text {
  problem_with(() => { _ = read_line(line_json, text) })
}

test "a line is read with its packers" {
  line = read_line(line_json, packers_csv)
  expect line.belt_rate == 600 and line.bins == [Bin { name: "B1", rate: 400 }]
  expect line.bands.list[1] == Band { name: "36", from_grams: 95.5, per_tray: 36 }
  expect line.tables == [Table { name: "T1", rate: 150, places: 2, sizes: ["36"], grades: ["2"] }]
  expect line.packers == [Packer { name: "Ana", rate: 60 }]
}

test "a table is read as a spreadsheet saves it" {
  text = "\u{feff}Phone, Rate ,Packer\r\n021, 60 ,\"Lee, Ana\"\r\n,,\r\n"
  expect read_line(line_json, text).packers == [Packer { name: "Lee, Ana", rate: 60 }]
}

test "a line that makes no sense is refused" {
  expect line_problem(`"B1"`, `"T1"`) == `line.json: outlet "T1" is listed twice`
  expect line_problem(`"tables": [`, `"tables": [{"name": "T1", "rate": 9, "places": 1}, `)
    == `line.json: outlet "T1" is listed twice`
  expect line_problem(`"small"`, `"36"`) == `line.json: size "36" is listed twice`
  expect line_problem(`"1"`, `" "`) == "line.json: every grade needs a name"
  expect line_problem(`["36"]`, `["63"]`) == `line.json: the line has no size called "63"`
  expect line_problem(`["2"]`, `["3"]`) == `line.json: the line has no grade called "3"`
  expect line_problem("95.5", "0") == `line.json: sizes "36" and "small" start from the same weight`
  expect line_problem(": 0}", ": 60}")
    == "line.json: one size has to start from 0 grams, so that every fruit has a size"
  expect line_problem(`{"name": "B1", "rate": 400}`, "")
    == "line.json: there's no bin for the fruit that isn't packed"
}

test "a number that's out of range, a misspelled field and bad JSON are refused" {
  expect line_problem("150", "0") == `line.json: "tables[0].rate": must be 1 to 1000000`
  expect line_problem(`"places": 2`, `"places": 0`)
    == `line.json: "tables[0].places": must be at least 1`
  expect line_problem(`"sizes": ["36"]`, `"size": ["36"]`).contains("size isn't allowed here")
  expect line_problem("600,", "600").contains("syntax error at line 3")
}

test "a bad row is refused, with its line" {
  expect packers_problem("") == `packers.csv: there's no "packer" column`
  expect packers_problem("packer,rate\nAna,0\n") == "packers.csv, line 2: rate must be 1 to 1000000"
  expect packers_problem("packer,rate\nAna\n")
    == "packers.csv, line 2: a row has a different number of cells than the header"
  expect packers_problem("packer,rate\nAna,1\nAna,2")
    == `packers.csv, line 3: packer "Ana" is listed twice`
}

test "a heading can't be repeated, unless it's empty" {
  expect packers_problem("\npacker,rate,Note,note \n")
    == "packers.csv, line 2: two columns have the same name"
  expect packers_problem("packer,,rate,\nAna,,60,\n") == "none"
}

test "a file's quotes are checked first, then its numbers, and then its names" {
  expect packers_problem("packer,rate\n,1\nBo,0\nC\"y,1")
    == "packers.csv, line 4: an unquoted cell contains a quote"
  expect packers_problem("packer,rate\n,1\nBo,0")
    == "packers.csv, line 3: rate must be 1 to 1000000"
  expect packers_problem("packer,rate\n,1") == "packers.csv, line 2: every packer needs a name"
}

test "a whole number may end in .0, but not look as if its thousands were marked" {
  expect packers_problem("packer,rate\nAna,60.0") == "none"
  expect packers_problem("packer,rate\nAna,")
    == "packers.csv, line 2: rate is empty, but must be a whole number"
  for rate in ["1.000", `"1,000"`, `"60,"`, `"""60"""`] {
    expect packers_problem("packer,rate\nAna,{rate}")
      == "packers.csv, line 2: rate must be a whole number"
  }
}

fn orders_from(rows: Str) -> List<Order> {
  read_orders(read_line(line_json, packers_csv), "order,size,grade,trays\n{rows}")
}

fn orders_problem(rows: Str) -> Text {
  problem_with(() => { _ = orders_from(rows) })
}

test "an order may have a row for each of several kinds" {
  first = Order { name: "JP", kind: Kind { size: "36", grade: "1" }, per_tray: 36, trays: 200 }
  second = Order { ..first, kind: Kind { size: "36", grade: "2" }, trays: 0 }
  expect orders_from("JP,36,1,200\nJP,36,2,0\n") == [first, second]
}

test "an order has to be for whole trays of a kind that's packed" {
  expect orders_problem("JP,36,1,2.5") == "orders.csv, line 2: trays must be a whole number"
  expect orders_problem("JP,36,1,-1") == "orders.csv, line 2: trays must be 0 to 1000000000"
  expect orders_problem(" ,36,1,2") == "orders.csv, line 2: every order needs a name"
  expect orders_problem("JP,33,1,2") == `orders.csv, line 2: the line has no size called "33"`
  expect orders_problem("JP,36,3,2") == `orders.csv, line 2: the line has no grade called "3"`
  expect orders_problem("JP,small,1,2")
    == `orders.csv, line 2: size "small" isn't packed, since it has no per_tray`
  expect orders_problem("JP,36,1,2\nJP,36,1,2")
    == `orders.csv, line 3: order "JP" already has a row for this size and grade`
}

fn crops_from(crops: Str, samples: Str) -> List<Crop> {
  line = read_line(line_json, packers_csv)
  read_crops(line, "grower,kilograms\n{crops}", "grower,grams,grade\n{samples}")
}

fn crops_problem(crops: Str, samples: Str) -> Text {
  problem_with(() => { _ = crops_from(crops, samples) })
}

test "each crop gets its own grower's fruit, wherever it's listed" {
  crops = crops_from("Hill,10\nVale,10\n", "Vale,50,2\nHill,100,1\nVale,50,1\n")
  expect crops.map(crop => "{crop.grower} {crop.fruit} {crop.mix.total}")
    == ["Hill 100 1", "Vale 200 2"]
}

test "a grower's loads, together or apart, are crops that each use the whole sample" {
  crops = crops_from("Vale,10\nVale,5\nHill,10\nVale,1\n", "Vale,40,2\nHill,100,1\nVale,60,1\n")
  expect crops.map(crop => "{crop.grower} {crop.fruit} {crop.mix.total}")
    == ["Vale 200 2", "Vale 100 2", "Hill 100 1", "Vale 20 2"]
}

test "crops and samples have to match, and to weigh something" {
  expect crops_problem("Hill,10", "") == `crops.csv, line 2: samples.csv has no fruit from "Hill"`
  expect crops_problem("Hill,10", "Hil,100,1")
    == `samples.csv, line 2: crops.csv has no grower called "Hil"`
  expect crops_problem("Hill,10\n ,20", "") == "crops.csv, line 3: every grower needs a name"
  expect crops_problem("Hill,10", "Hill,100,3")
    == `samples.csv, line 2: the line has no grade called "3"`
  expect crops_problem("Hill,10", "Hill,0,1") == "samples.csv, line 2: grams must be more than 0"
  expect crops_problem("Hill,10", "Hill,-5,1").starts_with("samples.csv, line 2: grams must")
  expect crops_problem("Hill,0", "Hill,100,1").starts_with("crops.csv, line 2: kilograms must")
  expect crops_problem("Hill,0.05", "Hill,100,1")
    == "crops.csv, line 2: the crop weighs less than one of its fruit"
  expect crops_problem("Hill,10\nHill,0.05", "Hill,100,1")
    == "crops.csv, line 3: the crop weighs less than one of its fruit"
}

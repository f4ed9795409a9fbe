// What a day's files may hold, and the messages for what they may not.
import random
import tasks
import server/scenarios { CommandResult }
import ../day { Day, orders, samples, sizes, tables, worked_day, worked_plan }
import ../line { Bin }
import ../main { plan_or_message, run }
import ../mistake { File }

const spans_lines = `a cell can't span lines, so a " has to be closed on the same line`

const csv_files: List<File> = [:packers, :orders, :crops, :samples]
const closed_notes: List<Text> = ["", `""`, "rush", `""""`, `"wet, 4"" labels"`]

// These end a line inside quotes, which a later note may or may not close.
const open_notes: List<Text> = [`"`, `"as above`, `"4""`, "\"a\nb\"", "\"\r\n\"", "\"a\rb\""]

fn padding(edit rng: random.Rng) -> Text {
  List.filled_by(rng.below(4), _ => ["\u{a0}", " ", "\t"][rng.below(3)]).join("")
}

test "a spreadsheet's columns may be in any order or case, and its empty rows are skipped"
    with scenarios {
  day = Day {
    tables: tables([120]),
    orders: "\u{feff}Trays,Note,GRADE,Size,Order\r\n\r\n,,,,\r\n"
      + "500,rush,1,\t33 ,\"Japan, \"\"gold\"\"\"",
  }

  stdout = """
    Rates and flows are in fruit a minute. A * marks a packer who has to move.

    == Crop 1: G ==
    1,000 kg, about 10,000 fruit, in 1 h 23 min
    Belt rate: 120
    Bottleneck at 120: the packers for size 33 grade 1 at T1

    Size  Grade  Sampled  Share  Fruit
    36    1            1  50.0%  5,000
    33    1            1  50.0%  5,000

    Stage 1: 1 h 23 min, until the crop ends
    Belt rate 120, held by the packers for size 33 grade 1 at T1
    Outlet  Size   Grade  Order          Flow  Rate  Packers  Switch
    T1      33     1      Japan, "gold"    60    60  P1
    Bin     other  other                   60   300

    Packed from this crop:
    Order          Size  Grade  Trays  Loose fruit  Trays to go
    Japan, "gold"  33    1        151           17          349

    == Orders at the end of the day ==
    Order          Size  Grade  Ordered  Packed  Short
    Japan, "gold"  33    1          500     151    349

    """
  expect run(day) == CommandResult { stdout }
}

test "the line that a message names counts blank lines and empty rows" with scenarios {
  expect run(Day { orders: orders(["A,33,1,500", "", ",,,", "B,36,1,2.5"]) }) == CommandResult {
    exit_code: 1,
    stderr: "laneplan: orders.csv, line 5: trays must be a whole number\n",
  }
}

test "ditto marks in neighbouring rows are refused, and don't lose the second" with scenarios {
  orders_csv = "order,size,grade,trays,note\nA,33,1,10,rush\nB,33,1,20,\"\nC,33,1,30,\"\n"
  crops_csv = "grower,kilograms,note\r\nG,4000,cool store\r\nG,4000,\"\r\nG,4000,\"\r\n"
  (name, day) =
    each(("orders.csv", Day { orders: orders_csv }), ("crops.csv", Day { crops: crops_csv }))
  expect run(day)
    == CommandResult { exit_code: 1, stderr: "laneplan: {name}, line 3: {spans_lines}\n" }
}

test "notes in any file change nothing, or else the first that spans lines is named" (seed: u64) {
  set_time_limit(120s)
  file = each(csv_files)
  var rng = random.new(seed)
  (ending, is_first_column) = (["\n", "\r\n"][rng.below(2)], rng.chance(0.5))
  var rows = worked_day.text_of(file).lines().map(row => "{row}")
  empty_row = ",".repeat(rows[0].count(","))  // It's only skipped if its note is blank too.
  rows.push(empty_row)

  var text = "\u{feff}".repeat(rng.below(2)), first_open: Int? = none
  for row in rows {
    text.add(ending.repeat(rng.below(2)))
    is_open = rng.chance(0.25)
    if is_open and first_open is none { first_open = text.count("\n") + 1 }
    harmless = if row == empty_row { closed_notes[..2] } else { closed_notes[..] }
    note = rng.choice(if is_open { open_notes[..] } else { harmless }) else panic("there are some")
    text.add(if is_first_column { "{note},{row}{ending}" } else { "{row},{note}{ending}" })
  }

  expect plan_or_message(file, text)
    == if first_open is some(number) {
      "{file.file_name}, line {number}: {spans_lines}"
    } else {
      worked_plan
    }
}

test "a packer who is listed again with a non-breaking space is refused" with scenarios {
  day = Day { packers: "packer,rate\nP1,100\nP1\u{a0},100\n" }
  expect run(day) == CommandResult {
    exit_code: 1,
    stderr: "laneplan: packers.csv, line 3: packer \"P1\" is listed twice\n",
  }
}

test "non-breaking spaces may be around a heading, a name or a number" with scenarios {
  day = Day {
    sizes: sizes([(33, 100)]),
    tables: tables([120]),
    bins: [Bin { name: "Bin", rate: 50 }],
    packers: "packer,rate\u{a0}\n\u{a0} P1,100\u{a0}\n\u{a0},\n",
    orders: orders(["A,33,1,100"]),
    crops: "grower,kilograms,note\nG\u{a0},100,\"wet, 4\"\" labels\"\n",
    samples: samples([(1, "G,100,1")]),
  }

  expect run(day).stdout == """
    Rates and flows are in fruit a minute. A * marks a packer who has to move.

    == Crop 1: G ==
    100 kg, about 1,000 fruit, in 10 min
    Belt rate: 100
    Bottleneck at 100: the packers for size 33 grade 1 at T1

    Size  Grade  Sampled   Share  Fruit
    33    1            1  100.0%  1,000

    Stage 1: 10 min, until the crop ends
    Belt rate 100, held by the packers for size 33 grade 1 at T1
    Outlet  Size   Grade  Order  Flow  Rate  Packers  Switch
    T1      33     1      A       100   100  P1
    Bin     other  other            0    50

    Packed from this crop:
    Order  Size  Grade  Trays  Loose fruit  Trays to go
    A      33    1         30           10           70

    == Orders at the end of the day ==
    Order  Size  Grade  Ordered  Packed  Short
    A      33    1          100      30     70

    """
}

test "spaces of either sort around any cell or heading change nothing" (seed: u64) {
  set_time_limit(120s)
  file = each(csv_files)
  var rng = random.new(seed), text = ""
  for row in worked_day.text_of(file).lines() {
    cells = row.split(',').map(cell => {
      padded = "{padding(edit rng)}{cell}{padding(edit rng)}"
      if rng.chance(0.3) { "\"{padded}\"" } else { padded }
    })

    text.add("{cells.join(",")}\n")
  }

  expect plan_or_message(file, text) == worked_plan
}

test "a non-breaking space inside a name is kept" {
  expect plan_or_message(:packers, worked_day.packers.replace("Bo", "Bo\u{a0}Li"))
    .contains("Bo\u{a0}Li\n")
}

// Changes one byte of one file, or cuts the file off there.
test "a damaged file gives a plan or a message" (file: File, position: u16, new_byte: u8?) {
  set_time_limit(120s)
  var damaged = copy worked_day.text_of(file).bytes
  at = Int(position) % damaged.size
  if new_byte is some(byte) { damaged[at] = byte } else { damaged.truncate(at) }

  _ = tasks.isolated(limits: tasks.Limits { cpu: :total(10s), memory: 1 << 28 }, () => {
    plan_or_message(file, damaged.utf8_lossy())
  })
}

// These tests run the real main on a simulated machine.
import random
import tasks
import server/scenarios { CommandResult, run_command, start_command, write_file }
import ./day { Day, worked_day, worked_plan }
import ./line { Bin, Rate, Table }

// Plays the scene on a simulated machine, which has the day's files in day/.
fn with_day(day: Day, scene: fn()) {
  scenarios.run(main, autostart: false, () => {
    for file in File.all { write_file("day/{file.file_name}", day.text_of(file)) }
    scene()
  })
}

// Runs the real main. The test has to be `with scenarios`.
pub fn run(day: Day, arguments: Str = "day") -> CommandResult {
  var outcome: CommandResult? = none
  with_day(day, () => { outcome = run_command(arguments) })
  outcome else panic("the scene was played")
}

// This needs no machine, so it's quick enough for tests that draw many days.
pub fn plan_for(day: Day) -> Text { plan_text(file => day.text_of(file)) }

// Plans the worked day, with this text in place of one of its files.
pub fn plan_or_message(file: File, text: Str) -> Text {
  plan_text(name => if name == file { text } else { worked_day.text_of(name) }) catch e {
    e.message()
  }
}

test "a mistake exits with 1, a missing file with 2, and neither prints a plan" with scenarios {
  with_day(worked_day, () => {
    write_file("day/crops.csv", "grower,kilograms\nHill,400\nVale,300\n")
    expect run_command("day") == CommandResult {
      exit_code: 1,
      stderr: "laneplan: crops.csv, line 3: samples.csv has no fruit from \"Vale\"\n",
    }

    expect run_command("night") == CommandResult {
      exit_code: 2,
      stderr: "laneplan: \"night/line.json\": no such file or folder\n",
    }

    expect run_command("").exit_code == 2
  })
}

test "a reader that goes away ends the tool with 141" with scenarios {
  with_day(worked_day, () => {
    process = start_command("day")
    process.close_output()
    expect process.wait_for_exit(1m) == 141
  })
}

fn write_packers(packers: [Rate]) {
  rows = List.filled_by(packers.size, at => "P{at + 1},{packers[at]}\n")
  write_file("day/packers.csv", "packer,rate\n{rows.join("")}")
}

fn write_orders(rows: [Str]) {
  write_file("day/orders.csv", "order,size,grade,trays\n{rows.join("\n")}\n")
}

test "a margin can come before or after the folder, and is printed with two places" with scenarios {
  with_day(worked_day, () => {
    (given, printed) = each(("0.01", "0.01"), ("1.5", "1.50"), ("5", "5.00"))
    after = run_command("day --margin {given}")
    expect after.stdout.lines()[1] == "Margin: {printed} standard errors"
    expect run_command("--margin {given} day") == after
  })
}

test "a wrong margin exits with 2, and prints no plan" with scenarios {
  with_day(worked_day, () => {
    for given in ["0", "0.00", "-1", "5.01", "1.645", "0.001", "two", "nan", "2%", "1,5", ""] {
      refusal = run_command("day --margin {given}")
      expect refusal.exit_code == 2 and refusal.stdout == "" and refusal.stderr.contains("margin")
    }
  })
}

// Writes out a day on one table. The order takes 33 min, and any more fruit goes to a slow bin.
fn write_slow_bin_day(kilograms: Str = "346.4") {
  write_file(
    "day/line.json",
    """
      \{
        "belt_rate": 900,
        "grades": ["1"],
        "sizes": [
          \{"name": "undersize", "from_grams": 0},
          \{"name": "33", "from_grams": 100, "per_tray": 33}
        ],
        "tables": [\{"name": "T1", "rate": 120, "places": 1}],
        "bins": [\{"name": "Bin", "rate": 50}]
      }
      """,
  )
  write_packers([100])
  write_orders(["A,33,1,100"])
  write_file("day/crops.csv", "grower,kilograms\nG,{kilograms}\n")
  write_file("day/samples.csv", "grower,grams,grade\nG,100,1\n")
}

const spans_lines = `a cell can't span lines, so a " has to be closed on the same line`

test "ditto marks in neighbouring rows are refused, and don't lose the second" with scenarios {
  (name, text) = each(
    ("orders.csv", "order,size,grade,trays,note\nA,33,1,10,rush\nB,33,1,20,\"\nC,33,1,30,\"\n"),
    ("crops.csv", "grower,kilograms,note\r\nG,4000,cool store\r\nG,4000,\"\r\nG,4000,\"\r\n"),
  )
  with_day(worked_day, () => {
    write_slow_bin_day()
    write_file("day/{name}", text)
    expect run_command("day")
      == CommandResult { exit_code: 1, stderr: "laneplan: {name}, line 3: {spans_lines}\n" }
  })
}

const csv_files: List<File> = [:packers, :orders, :crops, :samples]
const closed_notes: List<Text> = ["", `""`, "rush", `""""`, `"wet, 4"" labels"`]

// These end a line inside quotes, which a later note may or may not close.
const open_notes: List<Text> = [`"`, `"as above`, `"4""`, "\"a\nb\"", "\"\r\n\"", "\"a\rb\""]

test "notes in any file change nothing, or else the first that spans lines is named" (seed: u64) {
  set_time_limit(120s)
  file = each(csv_files)
  var rng = random.new(seed)
  (ending, is_first_column) = (["\n", "\r\n"][rng.below(2)], rng.chance(0.5))
  var rows = worked_day.text_of(file).lines().map(row => "{row}")
  empty_row = ",".repeat(rows[0].count(","))  // It's only skipped if its note is blank too.
  rows.push(empty_row)

  var text = "\u{feff}".repeat(rng.below(2)), first_open: Int? = none
  for row in rows {
    text.add(ending.repeat(rng.below(2)))
    is_open = rng.chance(0.25)
    if is_open and first_open is none { first_open = text.count("\n") + 1 }
    harmless = if row == empty_row { closed_notes[..2] } else { closed_notes[..] }
    note = rng.choice(if is_open { open_notes[..] } else { harmless }) else panic("there are some")
    text.add(if is_first_column { "{note},{row}{ending}" } else { "{row},{note}{ending}" })
  }

  expect plan_or_message(file, text)
    == if first_open is some(number) {
      "{file.file_name}, line {number}: {spans_lines}"
    } else {
      worked_plan
    }
}

// The bins get 164 or 165 fruit, and a tenth of the first stage's time would be 165.
test "a stage names the bottleneck only if it lasts a tenth as long as the longest" with scenarios {
  (kilograms, fruit, bottleneck) = each(
    ("346.4", "3,464", "100: the packers for size 33 grade 1 at T1"),
    ("346.5", "3,465", "50: the bins"),
  )
  with_day(worked_day, () => {
    write_slow_bin_day(kilograms)
    expect run_command("day").stdout == """
      Rates and flows are in fruit a minute. A * marks a packer who has to move.

      == Crop 1: G ==
      {kilograms} kg, about {fruit} fruit, in 36 min
      Belt rate: 50 to 100
      Bottleneck at {bottleneck}

      Size  Grade  Sampled   Share  Fruit
      33    1            1  100.0%  {fruit}

      Stage 1: 33 min, until A (size 33 grade 1) is full
      Belt rate 100, held by the packers for size 33 grade 1 at T1
      Outlet  Size   Grade  Order  Flow  Rate  Packers  Switch
      T1      33     1      A       100   100  P1
      Bin     other  other            0    50

      Stage 2: 3 min, until the crop ends
      Belt rate 50, held by the bins
      Outlet  Size   Grade  Order  Flow  Rate  Packers  Switch
      T1      idle                                      closes
      Bin     other  other           50    50
      Spare packers: P1

      Packed from this crop:
      Order  Size  Grade  Trays  Loose fruit  Trays to go
      A      33    1        100            0            0

      == Orders at the end of the day ==
      Order  Size  Grade  Ordered  Packed  Short
      A      33    1          100     100      0

      """
  })
}

test "a packer who is listed again with a non-breaking space is refused" with scenarios {
  with_day(worked_day, () => {
    write_slow_bin_day()
    write_file("day/packers.csv", "packer,rate\nP1,100\nP1\u{a0},100\n")
    expect run_command("day") == CommandResult {
      exit_code: 1,
      stderr: "laneplan: packers.csv, line 3: packer \"P1\" is listed twice\n",
    }
  })
}

test "non-breaking spaces may be around a heading, a name or a number" with scenarios {
  with_day(worked_day, () => {
    write_slow_bin_day()
    write_file("day/packers.csv", "packer,rate\u{a0}\n\u{a0} P1,100\u{a0}\n\u{a0},\n")
    write_file("day/crops.csv", "grower,kilograms,note\nG\u{a0},100,\"wet, 4\"\" labels\"\n")
    expect run_command("day").stdout == """
      Rates and flows are in fruit a minute. A * marks a packer who has to move.

      == Crop 1: G ==
      100 kg, about 1,000 fruit, in 10 min
      Belt rate: 100
      Bottleneck at 100: the packers for size 33 grade 1 at T1

      Size  Grade  Sampled   Share  Fruit
      33    1            1  100.0%  1,000

      Stage 1: 10 min, until the crop ends
      Belt rate 100, held by the packers for size 33 grade 1 at T1
      Outlet  Size   Grade  Order  Flow  Rate  Packers  Switch
      T1      33     1      A       100   100  P1
      Bin     other  other            0    50

      Packed from this crop:
      Order  Size  Grade  Trays  Loose fruit  Trays to go
      A      33    1         30           10           70

      == Orders at the end of the day ==
      Order  Size  Grade  Ordered  Packed  Short
      A      33    1          100      30     70

      """
  })
}

fn padding(edit rng: random.Rng) -> Text {
  List.filled_by(rng.below(4), _ => ["\u{a0}", " ", "\t"][rng.below(3)]).join("")
}

test "spaces of either sort around any cell or heading change nothing" (seed: u64) {
  set_time_limit(120s)
  file = each(csv_files)
  var rng = random.new(seed), text = ""
  for row in worked_day.text_of(file).lines() {
    cells = row.split(',').map(cell => {
      padded = "{padding(edit rng)}{cell}{padding(edit rng)}"
      if rng.chance(0.3) { "\"{padded}\"" } else { padded }
    })

    text.add("{cells.join(",")}\n")
  }

  expect plan_or_message(file, text) == worked_plan
}

test "a non-breaking space inside a name is kept" {
  expect plan_or_message(:packers, worked_day.packers.replace("Bo", "Bo\u{a0}Li"))
    .contains("Bo\u{a0}Li\n")
}

// Changes one byte of one file, or cuts the file off there.
test "a damaged file gives a plan or a message" (file: File, position: u16, new_byte: u8?) {
  set_time_limit(120s)
  var damaged = copy worked_day.text_of(file).bytes
  at = Int(position) % damaged.size
  if new_byte is some(byte) { damaged[at] = byte } else { damaged.truncate(at) }

  _ = tasks.isolated(limits: tasks.Limits { cpu: :total(10s), memory: 1 << 28 }, () => {
    plan_or_message(file, damaged.utf8_lossy())
  })
}

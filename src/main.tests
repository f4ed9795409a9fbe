// These tests run the real main on a simulated machine.
import tasks
import server/scenarios { CommandResult, run_command, start_command, write_file }

const line_json = """
  \{
    "belt_rate": 500,
    "grades": ["1"],
    "sizes": [
      \{"name": "small", "from_grams": 0},
      \{"name": "36", "from_grams": 90, "per_tray": 36},
      \{"name": "30", "from_grams": 110, "per_tray": 30},
      \{"name": "25", "from_grams": 130, "per_tray": 25}
    ],
    "tables": [
      \{"name": "T1", "rate": 50, "places": 1, "sizes": ["36", "30"]},
      \{"name": "T2", "rate": 100, "places": 1, "sizes": ["36"]}
    ],
    "bins": [\{"name": "Bin", "rate": 400}]
  }
  """

const day: List<Text> = [
  line_json,
  "packer,rate\nAna,60\nBo,80\n",
  "order,size,grade,trays\nJP,36,1,100\nES,30,1,10\nKR,25,1,5\n",
  "grower,kilograms\nHill,400\n",
  "grower,grams,grade\nHill,80,1\nHill,100,1\nHill,100,1\nHill,120,1\n",
]

fn with_day(scene: fn()) {
  scenarios.run(
    main,
    autostart: false,
    files: [
      ("day/line.json", day[0]),
      ("day/packers.csv", day[1]),
      ("day/orders.csv", day[2]),
      ("day/crops.csv", day[3]),
      ("day/samples.csv", day[4]),
    ],
    scene,
  )
}

// Worked by hand. Half of the 4,000 fruit are size 36, so Bo's 80 a minute allow a belt rate
// of 160. ES needs 300 fruit, which takes 1,200 of the crop. Then both tables pack size 36, 130 a
// minute.
const expected = """
  Rates and flows are in fruit a minute. A * marks a packer who has to move.

  == Crop 1: Hill ==
  400 kg, about 4,000 fruit, in 18 min
  Belt rate: 160 to 260
  Bottleneck at 160: the packers for size 36 grade 1 at T2

  Size   Grade  Sampled  Share  Fruit
  small  1            1  25.0%  1,000
  36     1            2  50.0%  2,000
  30     1            1  25.0%  1,000

  Stage 1: 8 min, until ES (size 30 grade 1) is full
  Belt rate 160, held by the packers for size 36 grade 1 at T2
  Outlet  Size   Grade  Order  Flow  Rate  Packers  Switch
  T1      30     1      ES       40    50  Ana
  T2      36     1      JP       80    80  Bo
  Bin     other  other           40   400

  Stage 2: 11 min, until the crop ends
  Belt rate 260, held by the packers for size 36 grade 1 at T1, T2
  Outlet  Size   Grade  Order  Flow  Rate  Packers  Switch
  T1      36     1      JP       50    50  Ana      from size 30 grade 1
  T2      36     1      JP       80    80  Bo
  Bin     other  other          130   400

  Packed from this crop:
  Order  Size  Grade  Trays  Loose fruit  Trays to go
  JP     36    1         55           20           45
  ES     30    1         10            0            0

  == Orders at the end of the day ==
  Order  Size  Grade  Ordered  Packed  Short
  JP     36    1          100      55     45
  ES     30    1           10      10      0
  KR     25    1            5       0      5  no table can pack it

  """

test "a day's plan is printed" with scenarios {
  with_day(() => {
    expect run_command("day") == CommandResult { stdout: expected }
  })
}

test "with no packers, everything goes to the bins" with scenarios {
  with_day(() => {
    write_file("day/packers.csv", "packer,rate\n")
    plan = run_command("day").stdout
    expect plan.contains("Belt rate: 400\nBottleneck at 400: the bins\n")
    expect plan.contains("T1      idle\n") and plan.contains("No trays are packed from this crop.")
  })
}

test "a spare packer is named, and a table can be the bottleneck" with scenarios {
  with_day(() => {
    write_file("day/packers.csv", "packer,rate\nAna,200\nBo,10\nCy,200\n")
    plan = run_command("day").stdout
    expect plan.contains("Spare packers: Bo\n")
    expect plan.contains("Belt rate 300, held by the table rate for size 36 grade 1 at T1, T2\n")
  })
}

test "a name can't send codes to the terminal" with scenarios {
  with_day(() => {
    write_file("day/orders.csv", day[2].replace("ES", "\u{1b}[2J"))
    plan = run_command("day").stdout
    expect plan.contains("[2J") and not plan.contains("\u{1b}")
  })
}

test "a mistake exits with 1, a missing file with 2, and neither prints a plan" with scenarios {
  with_day(() => {
    write_file("day/crops.csv", "grower,kilograms\nHill,400\nVale,300\n")
    expect run_command("day") == CommandResult {
      exit_code: 1,
      stderr: "laneplan: crops.csv, line 3: samples.csv has no fruit from \"Vale\"\n",
    }

    expect run_command("night") == CommandResult {
      exit_code: 2,
      stderr: "laneplan: \"night/line.json\": no such file or folder\n",
    }

    expect run_command("").exit_code == 2
  })
}

test "a reader that goes away ends the tool with 141" with scenarios {
  with_day(() => {
    process = start_command("day")
    process.close_output()
    expect process.wait_for_exit(1m) == 141
  })
}

// Changes one byte of one file, or cuts the file off there.
test "a damaged file gives a plan or a message" (file: File, position: u16, new_byte: u8?) {
  set_time_limit(120s)
  var damaged = copy day[Int(file)].bytes
  at = Int(position) % damaged.size
  if new_byte is some(byte) { damaged[at] = byte } else { damaged.truncate(at) }

  _ = tasks.isolated(limits: tasks.Limits { cpu: :total(10s), memory: 1 << 28 }, () => {
    plan_text(name => if name == file {
      damaged.utf8_lossy()
    } else {
      day[Int(name)]
    }) catch mistake {
      mistake.message()
    }
  })
}

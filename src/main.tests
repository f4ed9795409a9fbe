// The ways to run a day, and the tests of arguments and exit codes. Those of what's planned and
// printed are in days/, with a file for each subject.
import server/scenarios { CommandResult, remove_file, run_command, start_command, write_file }
import ./day { Day, crops, worked_day }

// Plays the scene on a simulated machine, which has the day's files in day/.
fn with_day(day: Day, scene: fn()) {
  scenarios.run(main, autostart: false, () => {
    for file in File.all { write_file("day/{file.file_name}", day.text_of(file)) }
    scene()
  })
}

// Runs the real main. The test has to be `with scenarios`.
pub fn run(day: Day, arguments: Str = "day") -> CommandResult {
  var outcome: CommandResult? = none
  with_day(day, () => { outcome = run_command(arguments) })
  outcome else panic("the scene was played")
}

// This needs no machine, so it's quick enough for tests that draw many days.
pub fn plan_for(day: Day) -> Text { plan_text(file => day.text_of(file)) }

// Plans the worked day, with this text in place of one of its files.
pub fn plan_or_message(file: File, text: Str) -> Text {
  plan_text(name => if name == file { text } else { worked_day.text_of(name) }) catch e {
    e.message()
  }
}

test "a mistake exits with 1, a missing file with 2, and neither prints a plan" with scenarios {
  expect run(Day { ..worked_day, crops: crops(["Hill,400", "Vale,300"]) }) == CommandResult {
    exit_code: 1,
    stderr: "laneplan: crops.csv, line 3: samples.csv has no fruit from \"Vale\"\n",
  }

  expect run(worked_day, "night") == CommandResult {
    exit_code: 2,
    stderr: "laneplan: \"night/line.json\": no such file or folder\n",
  }

  expect run(worked_day, "").exit_code == 2
}

test "a folder that lacks one of its files exits with 2, and names it" with scenarios {
  with_day(Day {}, () => {
    remove_file("day/samples.csv")
    expect run_command("day") == CommandResult {
      exit_code: 2,
      stderr: "laneplan: \"day/samples.csv\": no such file or folder\n",
    }
  })
}

test "a reader that goes away ends the tool with 141" with scenarios {
  with_day(worked_day, () => {
    process = start_command("day")
    process.close_output()
    expect process.wait_for_exit(1m) == 141
  })
}

test "a margin can come before or after the folder, and is printed with two places" with scenarios {
  with_day(worked_day, () => {
    (given, printed) = each(("0.01", "0.01"), ("1.5", "1.50"), ("5", "5.00"))
    after = run_command("day --margin {given}")
    expect after.stdout.lines()[1] == "Margin: {printed} standard errors"
    expect run_command("--margin {given} day") == after
  })
}

test "a wrong margin exits with 2, and prints no plan" with scenarios {
  with_day(worked_day, () => {
    for given in ["0", "0.00", "-1", "5.01", "1.645", "0.001", "two", "nan", "2%", "1,5", ""] {
      refusal = run_command("day --margin {given}")
      expect refusal.exit_code == 2 and refusal.stdout == "" and refusal.stderr.contains("margin")
    }
  })
}

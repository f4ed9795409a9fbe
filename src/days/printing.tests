// What a printed plan says.
import server/scenarios { CommandResult }
import ../day { Day, worked_day, worked_plan }
import ../main { run }

test "a day's plan is printed" with scenarios {
  expect run(worked_day) == CommandResult { stdout: worked_plan }
}

test "with no packers, everything goes to the bins" with scenarios {
  plan = run(Day { ..worked_day, packers: "packer,rate\n" }).stdout
  expect plan.contains("Belt rate: 400\nBottleneck at 400: the bins\n")
  expect plan.contains("T1      idle\n") and plan.contains("No trays are packed from this crop.")
}

test "a spare packer is named, and a table can be the bottleneck" with scenarios {
  plan = run(Day { ..worked_day, packers: "packer,rate\nAna,200\nBo,10\nCy,200\n" }).stdout
  expect plan.contains("Spare packers: Bo\n")
  expect plan.contains("Belt rate 300, held by the table rate for size 36 grade 1 at T1, T2\n")
}

test "a name can't send codes to the terminal" with scenarios {
  plan = run(Day { ..worked_day, orders: worked_day.orders.replace("ES", "\u{1b}[2J") }).stdout
  expect plan.contains("[2J") and not plan.contains("\u{1b}")
}

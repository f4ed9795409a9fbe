// laneplan FOLDER [--margin Z]
//
// Reads a day's files from the folder, and prints its lane plan.
import cli
import io
import system
import ./input
import ./margin { Margin }
import ./mistake { File, Mistake }
import ./plan
import ./report

// Plans a kiwifruit grading line's outlets, packers and belt rate for each grower's crop.
data Options {
  folder: cli.File,  // holds line.json, packers.csv, orders.csv, crops.csv and samples.csv
  margin: Margin?,   // allow for samples that are off by Z standard errors
}

Options is cli.Cli { folder as "FOLDER", margin as "--margin Z" }

fn plan_text<E>(read: fn(File) -> Text fails E, margin: Margin? = none) -> Text {
  line = input.read_line(read(:line), read(:packers))
  orders = input.read_orders(line, read(:orders))
  crops = input.read_crops(line, read(:crops), read(:samples))
  report.report(line, orders, plan.plan_day(line, crops, orders, margin))
}

fn report_error(exit_code: u8, message: Str) -> u8 {
  io.report(exit_code, "laneplan: {system.unquoted_line(message)}")
}

fn main() -> u8 {
  options = cli.read<Options>("laneplan") catch e { return cli.report(e) }
  folder = options.folder.path()
  text = plan_text(file => io.read_text("{folder}/{file.file_name}"), options.margin) catch e {
    return match e {
      Mistake(mistake) => report_error(1, mistake.message())
      io.Error(reason) => report_error(2, "{reason}")
    }
  }

  io.with_stdout(add => add(text)) catch e {
    return report_error(3, "the plan is incomplete: {e.text()}")
  }

  0
}

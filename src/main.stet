// The command line, and the only module that reads files or prints.
import cli
import io
import system
import ./input { Sheet, Sheets }
import ./plan { Plan }
import ./report
import ./summary
import ./units { Warning }

// Ages wood chip piles layer by layer, and plans how to dig them out.
// YARD is a folder with piles.csv, decay.csv, weather.csv, demand.csv and deliveries.csv.
data Options {
  warning: Warning = 55,  // dig a pile first when it's over this many °C
  command: Command,
}

type Command =
  | compare(yard: cli.File)  // compare the reclaim policies by fiber lost and heat risk

Options is cli.Cli { warning as "--warning DEGREES", command as "COMMAND" }

fn read_plan(folder: Path) -> Plan {
  input.parse(Sheets {
    piles: read_sheet(folder, :piles),
    decay: read_sheet(folder, :decay),
    weather: read_sheet(folder, :weather),
    demand: read_sheet(folder, :demand),
    deliveries: read_sheet(folder, :deliveries),
  })
}

fn read_sheet(folder: Path, sheet: Sheet) -> Text { io.read_text("{folder}/{sheet.file_name()}") }

fn run(options: Options) -> Text {
  warning = units.in_full(options.warning)
  match options.command {
    :compare(folder) => {
      plan = read_plan(folder.path())
      report.comparison(plan, warning, summary.compare(plan, warning))
    }
  }
}

fn main() -> u8 {
  options = cli.read<Options>("chippile") catch e { return cli.report(e) }
  output = run(options) catch e {
    return match e {
      input.Invalid(invalid) => io.report(1, "chippile: {system.unquoted_line(invalid.message)}")
      io.Error(error) => io.report(2, "chippile: {error}")
    }
  }

  io.with_stdout(add => add(output)) catch e {
    return io.report(3, "chippile: output was lost: {e}")
  }

  0
}

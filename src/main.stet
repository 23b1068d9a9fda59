// The command line, and the only module that reads files or prints.
import cli
import io
import system
import time { Date }
import ./input { Sheets }
import ./notes
import ./plan { Plan }
import ./policy { Policy }
import ./report
import ./rules
import ./settings { Settings }
import ./sheet { Invalid, Sheet }
import ./simulation { Run }
import ./summary
import ./units { Celsius, Load, Warning }

// Ages wood chip piles layer by layer, and plans how to dig them out.
// YARD is a folder with piles.csv, decay.csv, weather.csv, demand.csv and deliveries.csv.
// It may have a recipe.csv too.
data Options {
  warning: Warning = 55,  // dig a pile first when it's over this many °C
  stay: Load = 0,         // dig at least this much at one end before a policy moves the crew
  command: Command,
}

type Command =
  | compare(yard: cli.File)       // compare the reclaim policies by fiber lost and heat risk
  | orders(yard: cli.File, View)  // print each day's digging orders
  | piles(yard: cli.File, View)   // show each pile's layers after the last day, or after --date

data View {
  policy: Policy?,  // follow this policy, and not the recommended one
  date: Date?,      // show only this day
}

Options is cli.Cli {
  warning as "--warning DEGREES", stay as "--stay TONNES", command as "COMMAND"
}

View is cli.Cli { policy as "--policy", date as "--date DATE" }

fn Command.folder(self) -> Path {
  match self {
    :compare(yard) | :orders(yard, _) | :piles(yard, _) => yard.path()
  }
}

fn read_plan_and_print_notes(folder: Path, warning: Celsius) -> Plan {
  // Whatever is noted, sheets that are accepted give just their plan, and no note is in a report.
  claim every input.parse returned checked { succeeds and identical(result, checked.plan) }
  claim if succeeds { input.parse returned _ }
  claim never uses Stdout
  claim never uses Console

  accepted = input.parse(read_sheets(folder))

  // The names are only wanted for a note, so a folder that can't be listed mustn't stop the run.
  found = notes.find(accepted, warning, () => io.list_names(folder) catch _ { [] })
  for note in found { io.print_error("chippile: {system.unquoted_line(note)}") }
  accepted.plan
}

fn read_sheets(folder: Path) -> Sheets {
  Sheets {
    piles: read_sheet(folder, :piles),
    decay: read_sheet(folder, :decay),
    weather: read_sheet(folder, :weather),
    demand: read_sheet(folder, :demand),
    deliveries: read_sheet(folder, :deliveries),
    recipe: read_optional_sheet(folder, :recipe),
  }
}

fn read_sheet(folder: Path, sheet: Sheet) -> Text { io.read_text("{folder}/{sheet.file_name()}") }

// A link to nothing exists, and can't be read. So a file that was moved isn't quietly left out.
fn read_optional_sheet(folder: Path, sheet: Sheet) -> Text? {
  if io.exists("{folder}/{sheet.file_name()}") { read_sheet(folder, sheet) } else { none }
}

// The run has the warning, the stay, the policy and the last day that the command line gave or
// implied.
spec fn is_asked_for(run: Run, plan: Plan, warning: Celsius, stay: Load, view: View) -> Bool {
  run.settings.warning == warning
    and run.settings.stay == stay
    and run.settings.policy
      == (view.policy else summary.recommended(summary.compare(plan, warning, stay)).policy)
    and every at, day in plan.days {
      (at < run.logs.size) == (day.date <= (view.date else day.date))
    }
}

// The recommendation is for the whole plan, so that a day's orders are the same with or
// without --date.
fn simulate_view(plan: Plan, warning: Celsius, stay: Load, view: View) -> Run {
  claim if succeeds {
    rules.follows_plan(result, plan) and is_asked_for(result, plan, warning, stay, view)
  }

  // Only a date outside the plan is refused.
  claim fails
    == (view.date is some(date)
      and not plan.days[0].date <= date <= plan.days[plan.days.size - 1].date)

  last = view.date else plan.last_date()
  if not plan.first_date() <= last <= plan.last_date() {
    fail cli.invalid("chippile", "--date must be from {plan.first_date()} to {plan.last_date()}")
  }

  chosen = view.policy else summary.recommended(summary.compare(plan, warning, stay)).policy
  simulation.simulate(plan, Settings { policy: chosen, warning, stay }, last)
}

fn run(options: Options) -> Text {
  // Each report is of the plan that was read, and of what the command line asked for.
  claim before report.comparison(shown, limit, stay, summaries) {
    last read_plan_and_print_notes returned read
      and identical(read, shown)
      and limit == units.in_full(options.warning)
      and stay == options.stay
      and summaries == summary.compare(shown, limit, stay)
  }

  claim before report.orders(shown, simulated, first) {
    last read_plan_and_print_notes returned read
      and identical(read, shown)
      and options.command is :orders(_, view)
      and is_asked_for(simulated, shown, units.in_full(options.warning), options.stay, view)
      and first == (view.date else shown.days[0].date)
  }

  claim before report.piles(shown, simulated) {
    last read_plan_and_print_notes returned read
      and identical(read, shown)
      and options.command is :piles(_, view)
      and is_asked_for(simulated, shown, units.in_full(options.warning), options.stay, view)
  }

  warning = units.in_full(options.warning)
  plan = read_plan_and_print_notes(options.command.folder(), warning)
  match options.command {
    :compare(_) =>
      report.comparison(plan, warning, options.stay, summary.compare(plan, warning, options.stay))
    :orders(_, view) => {
      simulated = simulate_view(plan, warning, options.stay, view)
      report.orders(plan, simulated, view.date else plan.first_date())
    }
    :piles(_, view) => report.piles(plan, simulate_view(plan, warning, options.stay, view))
  }
}

fn main() -> u8 {
  options = cli.read<Options>("chippile") catch e { return cli.report(e) }
  output = run(options) catch e {
    return match e {
      Invalid(invalid) => io.report(1, "chippile: {system.unquoted_line(invalid.message)}")
      cli.Error(error) => cli.report(error)
      io.Error(error) => io.report(2, "chippile: {error}")
    }
  }

  io.with_stdout(add => add(output)) catch e {
    return io.report(3, "chippile: output was lost: {e}")
  }

  0
}

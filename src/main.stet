// The command, which reads a plan, simulates its shift and prints the report.
import cli
import io
import system
import ./plan
import ./plan_file
import ./report
import ./shift

// Simulates grocery pickers working as a bucket brigade.
data Options {
  plan: cli.FileOrDash,  // the shelves, pickers and orders, as JSON
  seed: Int = 1,         // chooses which messages are lost, repeated or delayed
}

Options is cli.Cli { plan as "PLAN", seed as "--seed N" }

fn refuse(message: Str) -> u8 { io.report(2, "brigade: {system.unquoted_line(message)}") }

fn simulate_and_report(shift_plan: plan.Plan, seed: Int) -> Text {
  proved require shift_plan.is_valid()

  finished = shift.run(shift_plan, seed)
  proposal = finished.proposal()
  proposed = shift_plan.with_lineup(proposal.lineup)
  is_unchanged = proposal.lineup.is_sorted()
  rerun = if is_unchanged { none } else { shift.run(proposed, seed) }
  urgent_rerun = if shift_plan.start_orders is :as_listed and not shift_plan.vans.is_empty() {
    shift.run(plan.Plan { ..proposed, start_orders: :by_urgency }, seed)
  } else {
    none
  }

  report.describe(finished, proposal, rerun, urgent_rerun)
}

fn main() -> u8 {
  options = cli.read<Options>("brigade") catch e { return cli.report(e) }
  source = io.reader_or_stdin(options.plan.path()).read_all() catch e { return refuse("{e}") }
  shift_plan = plan_file.read(source) catch e { return refuse(e.reason) }

  text = simulate_and_report(shift_plan, options.seed)
  io.with_stdout(print => print(text)) catch e {
    return io.report(3, "brigade: the report is incomplete: {e}")
  }

  0
}

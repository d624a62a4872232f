// airbalance PLAN
import cli
import io
import system
import ./house { House }

// Balances a house's ventilation, on simulated valves.
data Options {
  plan: cli.FileOrDash,  // the target flows and duct trees, in JSON
}

Options is cli.Cli { plan as "PLAN" }

fn report_error(exit_code: u8, message: Str) -> u8 {
  io.report(exit_code, "airbalance: {system.unquoted_line(message)}")
}

fn main() -> u8 {
  options = cli.read<Options>("airbalance") catch e { return cli.report(e) }
  home = House.parse(io.reader_or_stdin(options.plan.path()).read_all()) catch e {
    return report_error(2, "{e}")
  }

  Console.print("{home.name}: {home.systems.sum(each => each.rooms.size)} rooms")
  0
}

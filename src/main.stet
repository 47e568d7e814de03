// copies SCENARIO [--seed N] [--events]
import cli
import io
import system
import ./report
import ./scenario
import ./simulation { Simulation }

// Simulates image servers that copy comic episodes ahead of their release.
data Options {
  file: cli.File,  // a JSON file of servers, episodes and network faults
  seed: Int = 1,   // chooses the faults and the readers' arrivals
  events: Bool,    // list the controller's decisions before the report
}

Options is cli.Cli { file as "SCENARIO" }

fn complain(exit_code: u8, message: Str) -> u8 {
  io.report(exit_code, "copies: {system.unquoted_line(message)}")
}

fn main() -> u8 {
  options = cli.read<Options>("copies") catch e { return cli.report(e) }
  source = io.read(options.file.path()) catch e { return complain(2, "{e}") }
  given = scenario.parse(source) catch e { return complain(2, e.reason) }

  var run = Simulation(given, options.seed)
  run.run_until(given.end)

  var output = if options.events { report.events(run) + "\n" } else { "" }
  output += report.summary(run)
  io.write_stdout(output) catch e { return complain(3, "the report is incomplete: {e}") }

  0
}

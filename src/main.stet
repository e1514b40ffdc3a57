// The command: it reads a scenario, simulates it and reports on each order.
import cli
import io
import system
import ./report { report }
import ./scenario { Scenario }
import ./simulation { Limit, Simulation, default_limit }
import ./timeline

// Simulates the services in a scenario, and reports each order as complete or with the exact
// fraction of its credit that's still outstanding.
data Options {
  scenario: cli.File?,           // a JSON file, or standard input if there's none
  seed: Int = 1,                 // the same seed repeats the same run
  until: Size?,                  // stop at the end of this tick
  limit: Limit = default_limit,  // stop before unfinished jobs and messages outnumber this
  trace: Bool,                   // print each event before the report
}

Options is cli.Cli {
  scenario as "SCENARIO", seed as "--seed N", until as "--until TICK", limit as "--limit N"
}

const bad_input: u8 = 2
const lost_output: u8 = 3
const over_limit: u8 = 4

fn read_scenario(file: cli.File?) -> Scenario {
  Scenario.read(io.reader_or_stdin(file?.path()).read_all())
}

fn complain(exit_code: u8, message: Str) -> u8 {
  io.report(exit_code, "accounted: {system.unquoted_line(message)}")
}

fn main() -> u8 {
  options = cli.read<Options>("accounted") catch e { return cli.report(e) }
  scenario = read_scenario(options.scenario) catch e { return complain(bad_input, "{e}") }

  var simulation = Simulation(scenario, options.seed, options.limit)
  io.with_stdout(print => {
    while simulation.step(options.until) is some(events) {
      if options.trace {
        for event in events { print(timeline.line(simulation, event)) }
      }
    }

    print(report(simulation))
  }) catch e {
    return complain(lost_output, "the output is incomplete: {e}")
  }

  node = simulation.stopped_by else return 0
  reason = "{simulation.scenario.name_of(node)} would pass --limit {options.limit}"
  complain(over_limit, "stopped at tick {simulation.now()}: {reason}")
}

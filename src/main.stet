// districts [FILE] [--seed N] [--until TIME] [--trace]
//
// Plays the scenario in FILE, or on standard input, and reports on each district.
import cli
import io
import system
import ./parser
import ./report
import ./scenario { Span }
import ./simulation { Simulation }
import ./timeline

// Simulates ambulance districts that agree on one order for their messages.
data Options {
  file: cli.File?,  // the scenario, which is otherwise read from standard input
  seed: Int = 1,    // picks the random delays, losses and duplicates
  until: Span?,     // stop at this simulated time, such as 250ms
  trace: Bool,      // first print everything that happens
}

Options is cli.Cli { file as "FILE", seed as "--seed N", until as "--until TIME" }

fn refuse(message: Str) -> u8 { io.report(2, "districts: {system.unquoted_line(message)}") }

fn main() -> u8 {
  options = cli.read<Options>("districts") catch e { return cli.report(e) }
  input = io.reader_or_stdin(options.file?.path()).read_all() catch e { return refuse("{e}") }
  text = input.utf8() else return refuse("the scenario isn't UTF-8")
  scenario = parser.parse(text) catch e { return refuse("line {e.number}: {e.problem}") }

  var run = Simulation.new(scenario, options.seed)
  end = options.until else simulation.default_end(scenario)
  io.with_stdout(add => {
    if options.trace {
      run.watch_until(end, (at, happening) => add(timeline.line(scenario, at, happening)))
      add("\n")
    } else {
      run.run_until(end)
    }

    add(report.write(scenario, run))
  }) catch e {
    return io.report(3, "districts: the output is incomplete: {e}")
  }

  0
}

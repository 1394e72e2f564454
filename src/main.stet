// The command that drives the simulated cluster. Only this module reads or prints anything.
import cli
import io
import system
import ./cluster
import ./generate { City }
import ./report { Report }
import ./scenario { Scenario }
import ./script

// Simulates control rooms that send dispatch orders to buses over a bad radio.
type Command =
  | run(script: cli.FileOrDash, RunOptions)  // play a script, or standard input for -
  | generate(City)                           // print the script of a random day

data RunOptions {
  timeline: Bool,  // print all that happens to each node
  seed: Int?,      // use this in place of the script's seed
}

Command is cli.Cli
RunOptions is cli.Cli

table Exit    | code: u8 {
  passed      | 0
  rule_broken | 1
  bad_input   | 2
  output_lost | 3
}

type Failure { exit: Exit, message: Text }

fn read_scenario(file: cli.FileOrDash) -> Scenario {
  bytes = io.reader_or_stdin(file.path()).read_all() catch e {
    fail Failure { exit: :bad_input, message: "{e}" }
  }

  text = bytes.utf8() else fail Failure { exit: :bad_input, message: "the script isn't UTF-8" }
  script.parse(text) catch e {
    place = if e.line is some(line) { "line {line}: " } else { "" }
    fail Failure { exit: :bad_input, message: place + e.message }
  }
}

fn run(file: cli.FileOrDash, options: RunOptions) -> Exit {
  var scenario = read_scenario(file)
  if options.seed is some(seed) { scenario.seed = seed }
  played = cluster.play(scenario)
  report = Report(scenario, played)
  io.with_stdout(print => {
    if options.timeline {
      for entry in played.timeline { print(report.timeline_line(entry)) }
      print("\n")
    }

    print(report.summary())
  }) catch e {
    fail output_lost(e)
  }

  if report.passed() { :passed } else { :rule_broken }
}

fn print_random_day(city: City) -> Exit {
  text = script.write(generate.scenario(city))
  io.with_stdout(print => print(text)) catch e { fail output_lost(e) }
  :passed
}

fn output_lost(cause: io.Error) -> Failure {
  Failure { exit: :output_lost, message: "the output is incomplete: {cause}" }
}

fn main() -> u8 {
  command = cli.read<Command>("dispatch") catch e { return cli.report(e) }
  exit = match command {
    :run(file, options) => run(file, options)
    :generate(city) => print_random_day(city)
  } catch failure {
    return io.report(failure.exit.code, "dispatch: {system.unquoted_line(failure.message)}")
  }

  exit.code
}

// radios [--greet-every INTERVAL] [--low-at TIME] [FILE]
import cli
import io
import system
import ./report
import ./scenario
import ./simulation
import ./supply

// Simulates a neighborhood's text radios, and shows who repeated each message, who missed it,
// whose battery runs low or goes flat, and how the airtime and the batteries compare with flooding.
// FILE, or standard input, has lines like these:
//
//   home NAME POWER            POWER is backup, battery, unwilling or off
//   charge NAME TIME           its battery lasts TIME while listening, less 1s for each byte sent
//   favorite NAME OTHER        NAME appoints OTHER in place of a repeater that's no better
//   link NAME OTHER...         NAME and each OTHER hear each other
//   oneway NAME OTHER...       each OTHER hears NAME, but not the reverse
//   cut NAME OTHER...          neither hears the other
//   at TIME send NAME TEXT     TIME counts from the start, as in 90s or 1h30m
//   at TIME set NAME POWER
//   at TIME charge NAME TIME   replaces its charge
//   at TIME link|oneway|cut NAME OTHER...
//   at TIME wait               keeps the run going until then
data Options {
  file: cli.File?,
  greet_every: simulation.Interval = 5m,  // the time between a radio's greetings
  low_at: supply.LowMark = 1h,            // a battery is low with this much left, or less
}

Options is cli.Cli { file as "FILE" }

fn main() -> u8 {
  // All that it prints goes through io.with_stdout, so it exits with 3 if any of it is lost.
  claim if io.with_stdout failed _ { result == 3 }
  claim never uses Stdout except [io.with_stdout, Console.line]
  claim Console.line never called

  // Apart from --help, it only exits with 0 when it has printed the whole report and nothing else.
  claim if result == 0 {
    (any cli.read failed stop { stop.reason == :help })
      or any report.write(_, _) returned text { io.printed() == text.bytes }
  }

  options = cli.read<Options>("radios", prints_help: false) catch e {
    if e.reason != :help { return cli.report(e) }
    return print(e.help.map(line => "{line}\n").join(""))
  }

  input = io.reader_or_stdin(options.file?.path()).read_all() catch e {
    return io.report(2, "radios: {e}")
  }

  plan = scenario.parse(input) catch e {
    return io.report(1, "radios: line {e.number}: {system.unquoted_line(e.problem)}")
  }

  print(report.write(plan.homes, simulation.run(plan, options.greet_every, options.low_at)))
}

// Returns the exit code.
fn print(output: Str) -> u8 {
  io.with_stdout(add => add(output)) catch e { return io.report(3, "radios: output was lost: {e}") }
  0
}

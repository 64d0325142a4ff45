// These tests run the real main on a simulated machine.
import system { FakeEnv, FakeLog, FakeStdin, FakeStdout }
import server/scenarios { CommandResult, run_command, start_command }
import ./audit
import ./drawn

const street = """
  home Ada battery
  home Bo backup
  home Cy battery
  home Di battery
  home Ed off
  link Ada Bo Cy
  link Di Bo Cy
  at 1m send Ada Water at the school
  at 2m oneway Di Bo
  at 3m send Ada Bring a bottle
  at 40m send Ada Bring a bottle
  at 41m send Ed Hello
  at 42m set Bo off
  at 42m set Cy unwilling
  at 42m set Ed backup
  at 42m link Ed Ada
  at 42m cut Ada Bo
  at 42m set Di battery
  at 42m send Ada Anyone?
  """

const street_report = """
  Home  Power    Repeaters at the start
  Ada   battery  Bo
  Bo    backup   Ada
  Cy    battery  Ada
  Di    battery  Bo
  Ed    off      nobody

  0:01:00  Ada sends "Water at the school"
             repeated by Bo (for Ada)
             missed by Ed (radio is off)
             3 homes reached in 0.4s; flooding: 3 homes reached in 0.8s
  0:02:00  Bo hears Di, but Di doesn't hear Bo
  0:03:00  Ada sends "Bring a bottle"
             repeated by Bo (for Ada)
             missed by Ed (radio is off)
             missed by Di (the radios hadn't caught up with a change)
             2 homes reached in 0.3s; flooding: 3 homes reached in 0.7s
  0:18:00  Di appoints Cy (was Bo)
  0:25:00  Ada appoints Cy (was Bo)
  0:40:00  Ada sends "Bring a bottle"
             repeated by Cy (for Ada)
             missed by Ed (radio is off)
             3 homes reached in 0.3s; flooding: 3 homes reached in 0.7s
  0:41:00  Ed can't send "Hello": the radio is off
  0:42:00  Bo goes off
  0:42:00  Cy is unwilling to repeat
  0:42:00  Ed is on backup power
  0:42:00  Ed and Ada hear each other
  0:42:00  Ada and Bo don't hear each other
  0:42:00  Di is on a battery
  0:42:00  Ada sends "Anyone?"
             repeated by nobody
             missed by Bo (radio is off)
             missed by Di (beyond an unwilling radio)
             2 homes reached in 0.1s; flooding: 2 homes reached in 0.3s

  Totals                Repeaters  Flooding
  Homes reached                10        11
  Repeats                       3        10
  Repeats on a battery          1         6
  Message airtime            1.2s      2.5s
  Greeting airtime           4.0s      0.0s
  All airtime                5.2s      2.5s

  """

fn with_tool(scene: fn()) {
  scenarios.run(main, autostart: false, files: [("street", street)], scene)
}

test "the report has every kind of event, from a file or from standard input" with scenarios {
  with_tool(() => {
    expect run_command("street") == CommandResult { stdout: street_report }
    expect run_command("", input: street) == CommandResult { stdout: street_report }
  })
}

test "more frequent greetings find a new repeater sooner, and take more airtime" with scenarios {
  with_tool(() => {
    output = run_command("--greet-every 1m street").stdout
    expect output.contains("0:06:00  Ada appoints Cy (was Bo)\n")
    expect output.contains("Greeting airtime          19.4s      0.0s\n")
  })
}

test "a file with no homes says so" with scenarios {
  with_tool(() => {
    expect run_command("", input: "# Nothing yet")
      == CommandResult { stdout: "There are no homes.\n" }
  })
}

test "names and messages can't control the terminal" with scenarios {
  with_tool(() => {
    output = run_command("", input: "home A\u{1B} backup\nat 0s send A\u{1B} hi\u{1B}").stdout
    expect output.contains("A\u{FFFD} sends \"hi\u{FFFD}\"") and not output.contains("\u{1B}")
    unsent = run_command("", input: "home A off\nat 0s send A hi\u{1B}").stdout
    expect unsent.contains("A can't send \"hi\u{FFFD}\"")
    expect not run_command("", input: "\u{1B}").stderr.contains("\u{1B}")
  })
}

test "a mistake in the file exits with 1, and one in the command with 2" with scenarios {
  with_tool(() => {
    expect run_command("", input: "home Ada backup\nlink Ada Bo") == CommandResult {
      exit_code: 1,
      stderr: "radios: line 2: no home called Bo comes before this line\n",
    }

    expect run_command("missing")
      == CommandResult { exit_code: 2, stderr: "radios: \"missing\": no such file or folder\n" }
    expect run_command("--greet-every {each("0s", "999999us")} street") == CommandResult {
      exit_code: 2,
      stderr: "radios: --greet-every: has to be at least 1s (see --help)\n",
    }
  })
}

test "a charge has to be above zero, and --low-at at least 1s" with scenarios {
  with_tool(() => {
    expect run_command("", input: "home Ada battery\ncharge Ada 0s\n") == CommandResult {
      exit_code: 1,
      stderr: "radios: line 2: expected a charge above zero, such as 8h or 1h30m, but found \"0s\"\n",
    }

    file = "home Ada battery\ncharge Ada 2h\n"
    expect run_command("--low-at {each("0s", "999999us")}", input: file) == CommandResult {
      exit_code: 2,
      stderr: "radios: --low-at: has to be at least 1s (see --help)\n",
    }

    expect run_command("--low-at 1s", input: "{file}at 9h wait").stdout.contains("Ada runs low\n")
  })
}

test "output that's lost exits with 3, and says so"
    with Env = FakeEnv.new(),
      Stdin = FakeStdin.new("home Ada backup"),
      Stdout, Console = FakeStdout { lost: true },
      Log = FakeLog.new() {
  expect main() == 3
  expect Log.lines == [`radios: output was lost: "standard output": the system reported an error`]
}

test "a reader that has closed the pipe ends the command quietly with 141" with scenarios {
  with_tool(() => {
    command = start_command("")
    command.close_output()
    command.type_text(street)
    command.close_input()
    expect command.wait_for_exit(1s) == 141 and command.stderr() == ""
  })
}

const power_cut: [u8] = embed "../examples/power-cut.txt"

test "the example prints what README.md shows" with scenarios {
  with_tool(() => {
    output = run_command("", input: power_cut.utf8_lossy()).stdout
    expect output.contains("""
      0:35:00  Ada sends "Asking again: does anybody know whether the clinic is open?"
                 repeated by Eve (for Ada), School (for Eve), Hana (for School)
                 missed by Clinic (radio is off)
                 10 homes reached in 1.9s; flooding: 10 homes reached in 4.7s
      """)
    expect output.contains("0:25:00  Ada appoints Eve (was Bo, Eve)\n")
    expect output.contains("All airtime               33.6s     36.0s\n")
  })
}

test "the report on a drawn file keeps every rule" (seed: u32) with scenarios {
  town = drawn.town(seed)
  with_tool(() => {
    outcome = run_command(town.options, input: town.file)
    expect outcome.exit_code == 0 and outcome.stderr == ""
    audit.check(town, outcome.stdout)
  })
}

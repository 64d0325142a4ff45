// These tests run the real main on a simulated machine.
import system { FakeEnv, FakeLog, FakeStdin, FakeStdout }
import server/scenarios { CommandResult, run_command, start_command }
import ./audit
import ./drawn

const street = """
  home Ada battery
  home Bo backup
  home Cy battery
  home Di battery
  home Ed off
  link Ada Bo Cy
  link Di Bo Cy
  at 1m send Ada Water at the school
  at 2m oneway Di Bo
  at 3m send Ada Bring a bottle
  at 40m send Ada Bring a bottle
  at 41m send Ed Hello
  at 42m set Bo off
  at 42m set Cy unwilling
  at 42m set Ed backup
  at 42m link Ed Ada
  at 42m cut Ada Bo
  at 42m set Di battery
  at 42m send Ada Anyone?
  """

const street_report = """
  Home  Power    Repeaters at the start
  Ada   battery  Bo
  Bo    backup   Ada
  Cy    battery  Ada
  Di    battery  Bo
  Ed    off      nobody

  0:01:00  Ada sends "Water at the school"
             repeated by Bo (for Ada)
             missed by Ed (radio is off)
             3 homes reached in 0.4s; flooding: 3 homes reached in 0.8s
  0:02:00  Bo hears Di, but Di doesn't hear Bo
  0:03:00  Ada sends "Bring a bottle"
             repeated by Bo (for Ada)
             missed by Ed (radio is off)
             missed by Di (the radios hadn't caught up with a change)
             2 homes reached in 0.3s; flooding: 3 homes reached in 0.7s
  0:08:00  Di appoints Cy (was Bo)
  0:25:00  Ada appoints Cy (was Bo)
  0:40:00  Ada sends "Bring a bottle"
             repeated by Cy (for Ada)
             missed by Ed (radio is off)
             3 homes reached in 0.3s; flooding: 3 homes reached in 0.7s
  0:41:00  Ed can't send "Hello": the radio is off
  0:42:00  Bo goes off
  0:42:00  Cy is unwilling to repeat
  0:42:00  Ed is on backup power
  0:42:00  Ed and Ada hear each other
  0:42:00  Ada and Bo don't hear each other
  0:42:00  Di is on a battery
  0:42:00  Ada sends "Anyone?"
             repeated by nobody
             missed by Bo (radio is off)
             missed by Di (beyond an unwilling radio)
             2 homes reached in 0.1s; flooding: 2 homes reached in 0.3s

  Totals                Repeaters  Flooding
  Homes reached                10        11
  Repeats                       3        10
  Repeats on a battery          1         6
  Message airtime            1.2s      2.5s
  Greeting airtime           4.0s      0.0s
  All airtime                5.2s      2.5s

  """

pub fn with_tool(scene: fn()) {
  scenarios.run(main, autostart: false, files: [("street", street)], scene)
}

// Ada reaches Di through Bo or through Cy. Bo wins the tie.
pub const diamond = """
  home Ada battery
  home Bo battery
  home Cy battery
  home Di battery
  link Ada Bo Cy
  link Di Bo Cy
  """

// Bo is the only way between Ada and Cy.
pub const row = """
  home Ada battery
  home Bo battery
  home Cy battery
  link Bo Ada Cy
  """

pub fn expect_report(options: Str, file: Str, report: Str) {
  with_tool(() => {
    expect run_command(options, input: file) == CommandResult { stdout: report }
  })
}

fn expect_refusal(arguments: Str, file: Str, exit_code: u8, problem: Str) {
  with_tool(() => {
    expect run_command(arguments, input: file)
      == CommandResult { exit_code, stderr: "radios: {problem}\n" }
  })
}

fn expect_mistake(file: Str, problem: Str) { expect_refusal("", file, 1, problem) }

fn expect_wrong_command(arguments: Str, problem: Str) { expect_refusal(arguments, row, 2, problem) }

test "the report has every kind of event, from a file or from standard input" with scenarios {
  with_tool(() => {
    expect run_command("street") == CommandResult { stdout: street_report }
    expect run_command("", input: street) == CommandResult { stdout: street_report }
  })
}

test "more frequent greetings find a new repeater sooner, and take more airtime" with scenarios {
  with_tool(() => {
    output = run_command("--greet-every 1m street").stdout
    expect output.contains("0:06:00  Ada appoints Cy (was Bo)\n")
    expect output.contains("Greeting airtime          19.4s      0.0s\n")
  })
}

test "a file with no homes says so" with scenarios {
  with_tool(() => {
    expect run_command("", input: "# Nothing yet")
      == CommandResult { stdout: "There are no homes.\n" }
  })
}

test "names and messages can't control the terminal" with scenarios {
  with_tool(() => {
    output = run_command("", input: "home A\u{1B} backup\nat 0s send A\u{1B} hi\u{1B}").stdout
    expect output.contains("A\u{FFFD} sends \"hi\u{FFFD}\"") and not output.contains("\u{1B}")
    unsent = run_command("", input: "home A off\nat 0s send A hi\u{1B}").stdout
    expect unsent.contains("A can't send \"hi\u{FFFD}\"")
    expect not run_command("", input: "\u{1B}").stderr.contains("\u{1B}")
  })
}

test "a mistake in the file exits with 1" with scenarios {
  expect_mistake("home Ada backup\nlink Ada Bo", "line 2: no home called Bo comes before this line")
}

test "a file that can't be read exits with 2" with scenarios {
  expect_wrong_command("missing", `"missing": no such file or folder`)
}

test "--greet-every or --low-at under 1s exits with 2" with scenarios {
  option = each("--greet-every", "--low-at")
  expect_wrong_command(
    "{option} {each("0s", "999999us")}{each("", " street")}",
    "{option}: has to be at least 1s (see --help)",
  )
}

test "a charge has to be above zero" with scenarios {
  expect_mistake(
    "home Ada battery\ncharge Ada 0s\n",
    `line 2: expected a charge above zero, such as 8h or 1h30m, but found "0s"`,
  )
}

test "--low-at can be just 1s" with scenarios {
  with_tool(() => {
    file = "home Ada battery\ncharge Ada 2h\nat 9h wait"
    expect run_command("--low-at 1s", input: file).stdout.contains("Ada runs low\n")
  })
}

test "output that's lost exits with 3, and says so"
    with Env = FakeEnv.new(),
      Stdin = FakeStdin.new("home Ada backup"),
      Stdout, Console = FakeStdout { lost: true },
      Log = FakeLog.new() {
  expect main() == 3
  expect Log.lines == [`radios: output was lost: "standard output": the system reported an error`]
}

test "help that's lost exits with 3 too"
    with Env = FakeEnv { arguments: ["--help"] },
      Stdin = FakeStdin.new(""),
      Stdout, Console = FakeStdout { lost: true },
      Log = FakeLog.new() {
  expect main() == 3
  expect Log.lines == [`radios: output was lost: "standard output": the system reported an error`]
}

test "a reader that has closed the pipe ends the command quietly with 141" with scenarios {
  with_tool(() => {
    command = start_command("")
    command.close_output()
    command.type_text(street)
    command.close_input()
    expect command.wait_for_exit(1s) == 141 and command.stderr() == ""
  })
}

test "a mistake in a favorite line exits with 1, and gives the line's number" with scenarios {
  (names, problem) = each(
    ("Ada Ada", "a home can't be its own favorite"),
    ("Ada Bo Cy", `expected the end of the line, but found "Cy"`),
    ("Ada Zed", "no home called Zed comes before this line"),
  )
  expect_mistake("{diamond}\nfavorite {names}", "line 7: {problem}")
}

test "the help has every kind of line, and the options" with scenarios {
  help = """
    usage: radios [options] [FILE]
    Simulates a neighborhood's text radios, and shows who repeated each message, who missed it,
    whose battery runs low or goes flat, and how the airtime and the batteries compare with flooding.
    FILE, or standard input, has lines like these:

    home NAME POWER            POWER is backup, battery, unwilling or off
    charge NAME TIME           its battery lasts TIME while listening, less 1s for each byte sent
    favorite NAME OTHER        NAME appoints OTHER in place of a repeater that's no better
    link NAME OTHER...         NAME and each OTHER hear each other
    oneway NAME OTHER...       each OTHER hears NAME, but not the reverse
    cut NAME OTHER...          neither hears the other
    at TIME send NAME TEXT     TIME counts from the start, as in 90s or 1h30m
    at TIME set NAME POWER
    at TIME charge NAME TIME   replaces its charge
    at TIME link|oneway|cut NAME OTHER...
    at TIME wait               keeps the run going until then
      --greet-every TIME  the time between a radio's greetings (300s by default)
      --low-at TIME       a battery is low with this much left, or less (3600s by default)
      -h, --help

    """
  with_tool(() => {
    expect run_command(each("--help", "-h")) == CommandResult { stdout: help }
  })
}

test "a line ends at LF, CR LF or CR alone" with scenarios {
  file = "# A street\rhome Ada battery\rhome Bo battery\r\nhome Cy battery\nlink Bo Ada Cy\r"
    + "at 1m send Ada hi\rat 2m send Cy there\r"
  report = """
    Home  Power    Repeaters at the start
    Ada   battery  Bo
    Bo    battery  nobody
    Cy    battery  Bo

    0:01:00  Ada sends "hi"
               repeated by Bo (for Ada)
               2 homes reached in 0.2s; flooding: 2 homes reached in 0.3s
    0:02:00  Cy sends "there"
               repeated by Bo (for Cy)
               2 homes reached in 0.2s; flooding: 2 homes reached in 0.3s

    Totals                Repeaters  Flooding
    Homes reached                 4         4
    Repeats                       2         4
    Repeats on a battery          2         4
    Message airtime            0.4s      0.6s
    Greeting airtime           0.2s      0.0s
    All airtime                0.6s      0.6s

    """
  expect_report("", file, report)
}

test "each line end counts once in a mistake's line number" with scenarios {
  file = "# A street\r\nhome Ada battery\r\rhome Bo battery\nlink Ada Zed\r"
  expect_mistake(file, "line 5: no home called Zed comes before this line")
}

test "the hint for a misspelled favorite lists it" with scenarios {
  expect_mistake(
    "{diamond}\nfavourite Ada Cy",
    `line 7: expected home, charge, favorite, link, oneway, cut or at, but found "favourite"`,
  )
}

const separators = ascii_set(" ,|\n")

fn words_in(text: Str) -> Set<Text> {
  Set.of(text.split_in(separators).filter(word => not word.is_empty()).map(word => copy word))
}

test "a hint lists just the words that are accepted in its place" with scenarios {
  start = each("", "at 1m ", "home Ada ")
  with_tool(() => {
    hint = run_command("", input: "{start}?").stderr
      .trim_prefix("radios: line 1: expected ")
      .trim_suffix(", but found \"?\"\n")
    listed = words_in(hint.replace(" or ", " "))
    accepted = words_in(run_command("--help").stdout).union(listed).filter(word => {
      not run_command("", input: "{start}{word}").stderr.contains(hint)
    })

    expect listed.keys().sorted() == accepted.keys().sorted()
  })
}

const power_cut: [u8] = embed "../examples/power-cut.txt"

test "the example prints what README.md shows" with scenarios {
  with_tool(() => {
    output = run_command("", input: power_cut.utf8_lossy()).stdout
    expect output.contains("""
      0:35:00  Ada sends "Asking again: does anybody know whether the clinic is open?"
                 repeated by Eve (for Ada), School (for Eve), Hana (for School)
                 missed by Clinic (radio is off)
                 10 homes reached in 1.9s; flooding: 10 homes reached in 4.7s
      """)
    expect output.contains("0:25:00  Ada appoints Eve (was Bo, Eve)\n")
    expect output.contains("All airtime               33.6s     36.0s\n")
  })
}

const batteries: [u8] = embed "../examples/batteries.txt"

test "the example with batteries prints what README.md shows" with scenarios {
  with_tool(() => {
    output = run_command("", input: batteries.utf8_lossy()).stdout
    expect output.contains("0:17:46  Bo runs low\n0:23:45  Di appoints Cy (was Bo)\n")
    expect output.contains("1:14:28  Bo goes flat\n")
    expect output.contains("1:30:00  Cy gets a charge of 8:00:00\n")
    expect output.contains("""
      Battery  Repeats  At the end       With flooding
      Bo       1        flat at 1:14:28  flat at 1:18:12
      Cy       3        7:27:11 left     7:28:59 left
      """)
  })
}

fn run_and_audit(town: drawn.Town) {
  with_tool(() => {
    outcome = run_command(town.options, input: town.file)
    expect outcome.exit_code == 0 and outcome.stderr == ""
    audit.check(town, outcome.stdout)
  })
}

test "the report on a drawn file keeps every rule" (seed: u32) with scenarios {
  run_and_audit(drawn.town(seed, has_charges: false))
}

test "the report on a drawn file with charges keeps every rule" (seed: u32) with scenarios {
  run_and_audit(drawn.town(seed, has_charges: true))
}

test "the report on a drawn file with favorites keeps every rule" (seed: u32, has_charges: Bool)
    with scenarios {
  run_and_audit(drawn.town(seed, has_charges, has_favorites: true))
}

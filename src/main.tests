// The help, mistakes and exit codes. The tests of what a report says are in src/reports/, by
// subject, and share the helpers here.
import system { FakeEnv, FakeLog, FakeStdin, FakeStdout }
import server/scenarios { CommandResult, run_command, start_command }

// Ada reaches Di through Bo or through Cy. Bo wins the tie.
pub const diamond = """
  home Ada battery
  home Bo battery
  home Cy battery
  home Di battery
  link Ada Bo Cy
  link Di Bo Cy
  """

// Bo is the only way between Ada and Cy.
pub const row = """
  home Ada battery
  home Bo battery
  home Cy battery
  link Bo Ada Cy
  """

// Lets `scene` run the real main, on a simulated machine that has `files`.
pub fn with_tool(files: [(Str, [u8])] = [], scene: fn()) {
  scenarios.run(main, autostart: false, files: files, scene)
}

pub fn expect_report(options: Str, file: Str, report: Str) {
  with_tool(() => {
    expect run_command(options, input: file) == CommandResult { stdout: report }
  })
}

// `file` is on standard input, and is also saved as "street".
fn expect_refusal(arguments: Str, file: Str, exit_code: u8, problem: Str) {
  with_tool(files: [("street", file)], () => {
    expect run_command(arguments, input: file)
      == CommandResult { exit_code, stderr: "radios: {problem}\n" }
  })
}

test "the help has every kind of line, and the options" with scenarios {
  help = """
    usage: radios [options] [FILE]
    Simulates a neighborhood's text radios, and shows who repeated each message, who missed it,
    whose battery runs low or goes flat, and how the airtime and the batteries compare with flooding.
    FILE, or standard input, has lines like these:

    home NAME POWER            POWER is backup, battery, unwilling or off
    charge NAME TIME           its battery lasts TIME while listening, less 1s for each byte sent
    favorite NAME OTHER        NAME appoints OTHER in place of a repeater that's no better
    link NAME OTHER...         NAME and each OTHER hear each other
    oneway NAME OTHER...       each OTHER hears NAME, but not the reverse
    cut NAME OTHER...          neither hears the other
    at TIME send NAME TEXT     TIME counts from the start, as in 90s or 1h30m
    at TIME set NAME POWER
    at TIME charge NAME TIME   replaces its charge
    at TIME link|oneway|cut NAME OTHER...
    at TIME wait               keeps the run going until then
      --greet-every TIME  the time between a radio's greetings (300s by default)
      --low-at TIME       a battery is low with this much left, or less (3600s by default)
      -h, --help

    """
  with_tool(() => {
    expect run_command(each("--help", "-h")) == CommandResult { stdout: help }
  })
}

fn expect_mistake(file: Str, problem: Str) { expect_refusal("", file, 1, problem) }

test "a mistake in the file exits with 1" with scenarios {
  expect_mistake("home Ada backup\nlink Ada Bo", "line 2: no home called Bo comes before this line")
}

test "each line end counts once in a mistake's line number" with scenarios {
  file = "# A street\r\nhome Ada battery\r\rhome Bo battery\nlink Ada Zed\r"
  expect_mistake(file, "line 5: no home called Zed comes before this line")
}

test "two homes can't have the same name, but case tells names apart" with scenarios {
  expect_mistake(
    "home Ada battery\nhome ada battery\nhome Ada backup\n",
    "line 3: there's already a home called Ada",
  )
}

test "a charge has to be above zero" with scenarios {
  expect_mistake(
    "home Ada battery\ncharge Ada 0s\n",
    `line 2: expected a charge above zero, such as 8h or 1h30m, but found "0s"`,
  )
}

test "a mistake in a favorite line exits with 1, and gives the line's number" with scenarios {
  (names, problem) = each(
    ("Ada Ada", "a home can't be its own favorite"),
    ("Ada Bo Cy", `expected the end of the line, but found "Cy"`),
    ("Ada Zed", "no home called Zed comes before this line"),
  )
  expect_mistake("{diamond}\nfavorite {names}", "line 7: {problem}")
}

test "the hint for a misspelled favorite lists it" with scenarios {
  expect_mistake(
    "{diamond}\nfavourite Ada Cy",
    `line 7: expected home, charge, favorite, link, oneway, cut or at, but found "favourite"`,
  )
}

const separators = ascii_set(" ,|\n")

fn words_in(text: Str) -> Set<Text> {
  Set.of(text.split_in(separators).filter(word => not word.is_empty()).map(word => copy word))
}

test "a hint lists just the words that are accepted in its place" with scenarios {
  start = each("", "at 1m ", "home Ada ")
  with_tool(() => {
    hint = run_command("", input: "{start}?").stderr
      .trim_prefix("radios: line 1: expected ")
      .trim_suffix(", but found \"?\"\n")
    listed = words_in(hint.replace(" or ", " "))
    accepted = words_in(run_command("--help").stdout).union(listed).filter(word => {
      not run_command("", input: "{start}{word}").stderr.contains(hint)
    })

    expect listed.keys().sorted() == accepted.keys().sorted()
  })
}

fn expect_wrong_command(arguments: Str, problem: Str) { expect_refusal(arguments, row, 2, problem) }

test "a file that can't be read exits with 2" with scenarios {
  name = each("missing", "missing.txt")
  expect_wrong_command(name, "\"{name}\": no such file or folder")
}

test "--greet-every or --low-at under 1s exits with 2" with scenarios {
  option = each("--greet-every", "--low-at")
  expect_wrong_command(
    "{option} {each("0s", "999999us")}{each("", " street")}",
    "{option}: has to be at least 1s (see --help)",
  )
}

test "--low-at can be just 1s" with scenarios {
  with_tool(() => {
    file = "home Ada battery\ncharge Ada 2h\nat 9h wait"
    expect run_command("--low-at 1s", input: file).stdout.contains("Ada runs low\n")
  })
}

test "output that's lost exits with 3, and says so"
    with Env = FakeEnv.new(),
      Stdin = FakeStdin.new("home Ada backup"),
      Stdout, Console = FakeStdout { lost: true },
      Log = FakeLog.new() {
  expect main() == 3
  expect Log.lines == [`radios: output was lost: "standard output": the system reported an error`]
}

test "help that's lost exits with 3 too"
    with Env = FakeEnv { arguments: ["--help"] },
      Stdin = FakeStdin.new(""),
      Stdout, Console = FakeStdout { lost: true },
      Log = FakeLog.new() {
  expect main() == 3
  expect Log.lines == [`radios: output was lost: "standard output": the system reported an error`]
}

test "a reader that has closed the pipe ends the command quietly with 141" with scenarios {
  with_tool(() => {
    command = start_command("")
    command.close_output()
    command.type_text("{diamond}\nat 1m send Ada hi")
    command.close_input()
    expect command.wait_for_exit(1s) == 141 and command.stderr() == ""
  })
}

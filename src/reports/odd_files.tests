// What the command prints for files that are empty, or have odd characters, spacing or line ends.
import server/scenarios { run_command }
import ../main { expect_report, with_tool }

test "a file with no homes says so" with scenarios {
  expect_report("", each("# Nothing yet", "# Nothing yet\n\nat 1h wait\n"), "There are no homes.\n")
}

test "names and messages can't control the terminal" with scenarios {
  with_tool(() => {
    output = run_command("", input: "home A\u{1B} backup\nat 0s send A\u{1B} hi\u{1B}").stdout
    expect output.contains("A\u{FFFD} sends \"hi\u{FFFD}\"") and not output.contains("\u{1B}")
    unsent = run_command("", input: "home A off\nat 0s send A hi\u{1B}").stdout
    expect unsent.contains("A can't send \"hi\u{FFFD}\"")
    expect not run_command("", input: "\u{1B}").stderr.contains("\u{1B}")
  })
}

test "a line ends at LF, CR LF or CR alone" with scenarios {
  file = "# A street\rhome Ada battery\rhome Bo battery\r\nhome Cy battery\nlink Bo Ada Cy\r"
    + "at 1m send Ada hi\rat 2m send Cy there\r"
  report = """
    Home  Power    Repeaters at the start
    Ada   battery  Bo
    Bo    battery  nobody
    Cy    battery  Bo

    0:01:00  Ada sends "hi"
               repeated by Bo (for Ada)
               2 homes reached in 0.2s; flooding: 2 homes reached in 0.3s
    0:02:00  Cy sends "there"
               repeated by Bo (for Cy)
               2 homes reached in 0.2s; flooding: 2 homes reached in 0.3s

    Totals                Repeaters  Flooding
    Homes reached                 4         4
    Repeats                       2         4
    Repeats on a battery          2         4
    Message airtime            0.4s      0.6s
    Greeting airtime           0.2s      0.0s
    All airtime                0.6s      0.6s

    """
  expect_report("", file, report)
}

test "a byte-order mark is ignored, and so is spacing outside a message" with scenarios {
  file = "\u{FEFF}home Zoë\tbattery\n  home   Bo backup \n\nlink\tZoë Bo\n"
    + "at 90s send Zoë Water\tat  #4 "
  report = """
    Home  Power    Repeaters at the start
    Zoë   battery  nobody
    Bo    backup   nobody

    0:01:30  Zoë sends "Water\u{FFFD}at  #4"
               repeated by nobody
               1 home reached in 0.2s; flooding: 1 home reached in 0.3s

    Totals                Repeaters  Flooding
    Homes reached                 1         1
    Repeats                       0         1
    Repeats on a battery          0         0
    Message airtime            0.2s      0.3s
    Greeting airtime           0.1s      0.0s
    All airtime                0.3s      0.3s

    """
  expect_report("", file, report)
}

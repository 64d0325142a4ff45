// The line that ends a report if flooding from the start reaches another number of homes.
import server/scenarios { run_command }
import ../main { expect_report, row, with_tool }

test "the report says so if flooding from the start would have reached more homes" with scenarios {
  file = """
    {row}
    charge Bo 1h
    at 59m send Ada hi
    """
  report = """
    Home  Power    Repeaters at the start
    Ada   battery  Bo
    Bo    battery  nobody
    Cy    battery  Bo

    0:56:40  Bo goes flat
    0:59:00  Ada sends "hi"
               repeated by nobody
               missed by Bo (radio is off)
               missed by Cy (out of reach)
               0 homes reached in 0.1s; flooding: 0 homes reached in 0.1s

    Battery  Repeats  At the end       With flooding
    Bo       0        flat at 0:56:40  0:00:46 left

    Totals                Repeaters  Flooding
    Homes reached                 0         0
    Repeats                       0         0
    Repeats on a battery          0         0
    Message airtime            0.1s      0.1s
    Greeting airtime           3.8s      0.0s
    All airtime                3.9s      0.1s

    Flooding from the start: 2 homes reached, as batteries go flat at other times

    """
  expect_report("", file, report)
}

test "the report says so if flooding from the start would have reached fewer homes" with scenarios {
  file = """
    {row}
    charge Cy 2m10s
    at 1m send Ada hi
    at 2m send Ada again
    """
  report = """
    Home  Power    Repeaters at the start
    Ada   battery  Bo
    Bo    battery  nobody
    Cy    battery  Bo

    0:01:00  Ada sends "hi"
               repeated by Bo (for Ada)
               2 homes reached in 0.2s; flooding: 2 homes reached in 0.3s
    0:02:00  Ada sends "again"
               repeated by Bo (for Ada)
               2 homes reached in 0.2s; flooding: 2 homes reached in 0.3s

    Battery  Repeats  At the end    With flooding
    Cy       0        0:00:10 left  flat at 0:01:56

    Totals                Repeaters  Flooding
    Homes reached                 4         4
    Repeats                       2         4
    Repeats on a battery          2         4
    Message airtime            0.4s      0.6s
    Greeting airtime           0.1s      0.0s
    All airtime                0.5s      0.6s

    Flooding from the start: 3 homes reached, as batteries go flat at other times

    """
  expect_report("--greet-every 1h", file, report)
}

test "in flooding from the start, a message is sent if its sender is on in that run"
    with scenarios {
  homes = "home Ada battery\nhome Bo battery\nlink Ada Bo\n"
  reason = "as batteries go flat at other times"
  with_tool(() => {
    // Only her greetings leave Ada flat.
    expect run_command("", input: "{homes}charge Ada 1h\nat 59m send Ada hi").stdout
      .ends_with("s\n\nFlooding from the start: 1 home reached, {reason}\n")

    // Only repeating her message leaves Bo flat.
    expect run_command("", input: "{homes}charge Bo 9s\nat 0s send Ada hi\nat 1s send Bo hi").stdout
      .ends_with("s\n\nFlooding from the start: 1 home reached, {reason}\n")
  })
}

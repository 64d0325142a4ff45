// What the command prints for messages, and for changes of links and power.
import server/scenarios { CommandResult, run_command }
import ../main { expect_report, with_tool }

const street = """
  home Ada battery
  home Bo backup
  home Cy battery
  home Di battery
  home Ed off
  link Ada Bo Cy
  link Di Bo Cy
  at 1m send Ada Water at the school
  at 2m oneway Di Bo
  at 3m send Ada Bring a bottle
  at 40m send Ada Bring a bottle
  at 41m send Ed Hello
  at 42m set Bo off
  at 42m set Cy unwilling
  at 42m set Ed backup
  at 42m link Ed Ada
  at 42m cut Ada Bo
  at 42m set Di battery
  at 42m send Ada Anyone?
  """

const street_report = """
  Home  Power    Repeaters at the start
  Ada   battery  Bo
  Bo    backup   Ada
  Cy    battery  Ada
  Di    battery  Bo
  Ed    off      nobody

  0:01:00  Ada sends "Water at the school"
             repeated by Bo (for Ada)
             missed by Ed (radio is off)
             3 homes reached in 0.4s; flooding: 3 homes reached in 0.8s
  0:02:00  Bo hears Di, but Di doesn't hear Bo
  0:03:00  Ada sends "Bring a bottle"
             repeated by Bo (for Ada)
             missed by Ed (radio is off)
             missed by Di (the radios hadn't caught up with a change)
             2 homes reached in 0.3s; flooding: 3 homes reached in 0.7s
  0:08:00  Di appoints Cy (was Bo)
  0:25:00  Ada appoints Cy (was Bo)
  0:40:00  Ada sends "Bring a bottle"
             repeated by Cy (for Ada)
             missed by Ed (radio is off)
             3 homes reached in 0.3s; flooding: 3 homes reached in 0.7s
  0:41:00  Ed can't send "Hello": the radio is off
  0:42:00  Bo goes off
  0:42:00  Cy is unwilling to repeat
  0:42:00  Ed is on backup power
  0:42:00  Ed and Ada hear each other
  0:42:00  Ada and Bo don't hear each other
  0:42:00  Di is on a battery
  0:42:00  Ada sends "Anyone?"
             repeated by nobody
             missed by Bo (radio is off)
             missed by Di (beyond an unwilling radio)
             2 homes reached in 0.1s; flooding: 2 homes reached in 0.3s

  Totals                Repeaters  Flooding
  Homes reached                10        11
  Repeats                       3        10
  Repeats on a battery          1         6
  Message airtime            1.2s      2.5s
  Greeting airtime           4.0s      0.0s
  All airtime                5.2s      2.5s

  """

test "the report has every kind of event, from a file or from standard input" with scenarios {
  with_tool(files: [("street", street)], () => {
    expect run_command("street") == CommandResult { stdout: street_report }
    expect run_command("", input: street) == CommandResult { stdout: street_report }
  })
}

test "more frequent greetings find a new repeater sooner, and take more airtime" with scenarios {
  with_tool(files: [("street", street)], () => {
    output = run_command("--greet-every 1m street").stdout
    expect output.contains("0:06:00  Ada appoints Cy (was Bo)\n")
    expect output.contains("Greeting airtime          19.4s      0.0s\n")
  })
}

test "the homes that miss a message are listed by reason" with scenarios {
  file = """
    home Ada battery
    home Bo battery
    home Cy battery
    home Di unwilling
    home Ed battery
    home Flo off
    home Gus battery
    oneway Ada Bo
    link Bo Cy
    link Di Ada Ed
    link Ada Flo Gus
    cut Gus Ada
    at 1m send Ada Water at the school
    """
  report = """
    Home  Power      Repeaters at the start
    Ada   battery    nobody
    Bo    battery    nobody
    Cy    battery    nobody
    Di    unwilling  nobody
    Ed    battery    nobody
    Flo   off        nobody
    Gus   battery    nobody

    0:01:00  Ada sends "Water at the school"
               repeated by nobody
               missed by Flo (radio is off)
               missed by Cy (beyond a one-way link)
               missed by Ed (beyond an unwilling radio)
               missed by Gus (out of reach)
               2 homes reached in 0.2s; flooding: 3 homes reached in 0.6s

    Totals                Repeaters  Flooding
    Homes reached                 2         3
    Repeats                       0         2
    Repeats on a battery          0         2
    Message airtime            0.2s      0.6s
    Greeting airtime           0.2s      0.0s
    All airtime                0.4s      0.6s

    """
  with_tool(files: [("town/street.txt", file)], () => {
    expect run_command("town/street.txt") == CommandResult { stdout: report }
  })
}

test "events happen in order of time, and then in the file's order" with scenarios {
  file = """
    home Ada battery
    home Bo backup
    home Cy battery
    home Di battery
    link Ada Bo Cy
    link Di Bo Cy
    at 1h20m send Ada third
    at 40m send Ada second
    at 40m cut Ada Cy
    at 40m link Bo Di
    at 3m send Ada first
    at 2m oneway Di Bo
    at 1h21m set Bo unwilling
    at 1h21m send Ada fourth
    """
  report = """
    Home  Power    Repeaters at the start
    Ada   battery  Bo
    Bo    backup   Ada
    Cy    battery  Ada
    Di    battery  Bo

    0:02:00  Bo hears Di, but Di doesn't hear Bo
    0:03:00  Ada sends "first"
               repeated by Bo (for Ada)
               missed by Di (the radios hadn't caught up with a change)
               2 homes reached in 0.2s; flooding: 3 homes reached in 0.5s
    0:08:45  Di appoints Cy (was Bo)
    0:25:00  Ada appoints Cy (was Bo)
    0:40:00  Ada sends "second"
               repeated by Cy (for Ada)
               3 homes reached in 0.2s; flooding: 3 homes reached in 0.5s
    0:40:00  Ada and Cy don't hear each other
    0:40:00  Bo and Di hear each other
    0:48:45  Di appoints Bo (was Cy)
    0:50:00  Ada appoints Bo (was Cy)
    0:52:30  Cy appoints Di (was Ada)
    0:56:15  Bo appoints Di (was Ada)
    1:20:00  Ada sends "third"
               repeated by Bo (for Ada), Di (for Bo)
               3 homes reached in 0.3s; flooding: 3 homes reached in 0.5s
    1:21:00  Bo is unwilling to repeat
    1:21:00  Ada sends "fourth"
               repeated by nobody
               missed by Cy, Di (beyond an unwilling radio)
               1 home reached in 0.1s; flooding: 1 home reached in 0.1s

    Totals                Repeaters  Flooding
    Homes reached                 9        10
    Repeats                       4         9
    Repeats on a battery          2         6
    Message airtime            0.9s      1.5s
    Greeting airtime           7.5s      0.0s
    All airtime                8.4s      1.5s

    """
  expect_report("", file, report)
}

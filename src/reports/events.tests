// What the command prints for messages, and for changes of links and power.
import server/scenarios { CommandResult, run_command }
import ../main { with_tool }

const street = """
  home Ada battery
  home Bo backup
  home Cy battery
  home Di battery
  home Ed off
  link Ada Bo Cy
  link Di Bo Cy
  at 1m send Ada Water at the school
  at 2m oneway Di Bo
  at 3m send Ada Bring a bottle
  at 40m send Ada Bring a bottle
  at 41m send Ed Hello
  at 42m set Bo off
  at 42m set Cy unwilling
  at 42m set Ed backup
  at 42m link Ed Ada
  at 42m cut Ada Bo
  at 42m set Di battery
  at 42m send Ada Anyone?
  """

const street_report = """
  Home  Power    Repeaters at the start
  Ada   battery  Bo
  Bo    backup   Ada
  Cy    battery  Ada
  Di    battery  Bo
  Ed    off      nobody

  0:01:00  Ada sends "Water at the school"
             repeated by Bo (for Ada)
             missed by Ed (radio is off)
             3 homes reached in 0.4s; flooding: 3 homes reached in 0.8s
  0:02:00  Bo hears Di, but Di doesn't hear Bo
  0:03:00  Ada sends "Bring a bottle"
             repeated by Bo (for Ada)
             missed by Ed (radio is off)
             missed by Di (the radios hadn't caught up with a change)
             2 homes reached in 0.3s; flooding: 3 homes reached in 0.7s
  0:08:00  Di appoints Cy (was Bo)
  0:25:00  Ada appoints Cy (was Bo)
  0:40:00  Ada sends "Bring a bottle"
             repeated by Cy (for Ada)
             missed by Ed (radio is off)
             3 homes reached in 0.3s; flooding: 3 homes reached in 0.7s
  0:41:00  Ed can't send "Hello": the radio is off
  0:42:00  Bo goes off
  0:42:00  Cy is unwilling to repeat
  0:42:00  Ed is on backup power
  0:42:00  Ed and Ada hear each other
  0:42:00  Ada and Bo don't hear each other
  0:42:00  Di is on a battery
  0:42:00  Ada sends "Anyone?"
             repeated by nobody
             missed by Bo (radio is off)
             missed by Di (beyond an unwilling radio)
             2 homes reached in 0.1s; flooding: 2 homes reached in 0.3s

  Totals                Repeaters  Flooding
  Homes reached                10        11
  Repeats                       3        10
  Repeats on a battery          1         6
  Message airtime            1.2s      2.5s
  Greeting airtime           4.0s      0.0s
  All airtime                5.2s      2.5s

  """

test "the report has every kind of event, from a file or from standard input" with scenarios {
  with_tool(files: [("street", street)], () => {
    expect run_command("street") == CommandResult { stdout: street_report }
    expect run_command("", input: street) == CommandResult { stdout: street_report }
  })
}

test "more frequent greetings find a new repeater sooner, and take more airtime" with scenarios {
  with_tool(files: [("street", street)], () => {
    output = run_command("--greet-every 1m street").stdout
    expect output.contains("0:06:00  Ada appoints Cy (was Bo)\n")
    expect output.contains("Greeting airtime          19.4s      0.0s\n")
  })
}

// What the command prints as batteries run low and go flat.
import server/scenarios { run_command }
import ../main { expect_report, row, with_tool }

test "a repeater runs low and then flat, where flooding would just have lasted" with scenarios {
  file = """
    {row}
    charge Bo 2h
    charge Cy 10h
    at 10m send Ada Water at the school
    at 1h30m send Cy Café is open
    at 1h58m send Ada Anyone there?
    """
  report = """
    Home  Power    Repeaters at the start
    Ada   battery  Bo
    Bo    battery  nobody
    Cy    battery  Bo

    0:10:00  Ada sends "Water at the school"
               repeated by Bo (for Ada)
               2 homes reached in 0.4s; flooding: 2 homes reached in 0.6s
    0:56:11  Bo runs low
    1:30:00  Cy sends "Café is open"
               repeated by Bo (for Cy)
               2 homes reached in 0.3s; flooding: 2 homes reached in 0.5s
    1:52:10  Bo goes flat
    1:58:00  Ada sends "Anyone there?"
               repeated by nobody
               missed by Bo (radio is off)
               missed by Cy (out of reach)
               0 homes reached in 0.2s; flooding: 0 homes reached in 0.2s

    Battery  Repeats  At the end       With flooding
    Bo       2        flat at 1:52:10  0:00:39 left
    Cy       0        7:55:50 left     8:00:39 left

    Totals                Repeaters  Flooding
    Homes reached                 4         4
    Repeats                       2         4
    Repeats on a battery          2         4
    Message airtime            0.9s      1.3s
    Greeting airtime           7.5s      0.0s
    All airtime                8.4s      1.3s

    Flooding from the start: 6 homes reached, as batteries go flat at other times

    """
  expect_report("", file, report)
}

test "neighbors spare a low battery, until the other is low too" with scenarios {
  file = """
    home Ada backup
    home Bo battery
    home Cy battery
    home Di backup
    link Ada Bo Cy
    link Di Bo Cy
    charge Bo 1h20m
    charge Cy 2h
    at 1m send Ada first
    at 21m send Ada second
    at 24m send Di third
    at 30m send Ada fourth
    at 70m send Di fifth
    """
  report = """
    Home  Power    Repeaters at the start
    Ada   backup   Bo
    Bo    battery  Ada
    Cy    battery  Ada
    Di    backup   Bo

    0:01:00  Ada sends "first"
               repeated by Bo (for Ada)
               3 homes reached in 0.2s; flooding: 3 homes reached in 0.5s
    0:18:31  Bo runs low
    0:21:00  Ada sends "second"
               repeated by Bo (for Ada)
               3 homes reached in 0.2s; flooding: 3 homes reached in 0.5s
    0:23:45  Di appoints Cy (was Bo)
    0:24:00  Di sends "third"
               repeated by Cy (for Di), Ada (for Cy)
               3 homes reached in 0.3s; flooding: 3 homes reached in 0.5s
    0:25:00  Ada appoints Cy (was Bo)
    0:30:00  Ada sends "fourth"
               repeated by Cy (for Ada)
               3 homes reached in 0.2s; flooding: 3 homes reached in 0.5s
    0:56:07  Cy runs low
    0:58:45  Di appoints Bo (was Cy)
    1:00:00  Ada appoints Bo (was Cy)
    1:10:00  Di sends "fifth"
               repeated by Bo (for Di), Ada (for Bo)
               3 homes reached in 0.3s; flooding: 3 homes reached in 0.5s

    Battery  Repeats  At the end    With flooding
    Bo       3        0:04:56 left  0:08:33 left
    Cy       2        0:45:13 left  0:48:33 left

    Totals                Repeaters  Flooding
    Homes reached                15        15
    Repeats                       7        15
    Repeats on a battery          5        10
    Message airtime            1.4s      2.3s
    Greeting airtime           6.7s      0.0s
    All airtime                8.1s      2.3s

    """
  expect_report("", file, report)
}

test "a message takes its sender and its repeater low and flat, and a new charge revives one"
    with scenarios {
  file = """
    home Ada battery
    home Bo battery
    home Cy backup
    link Bo Ada Cy
    charge Ada 1m40s
    charge Bo 10h
    charge Bo 1m30s
    at 1m send Ada The bridge is closed
    at 2m send Ada Again
    at 3m charge Bo 8h
    at 4m send Cy Hello
    """
  report = """
    Home  Power    Repeaters at the start
    Ada   battery  Bo
    Bo    battery  nobody
    Cy    backup   Bo

    0:01:00  Ada sends "The bridge is closed"
               repeated by Bo (for Ada)
               2 homes reached in 0.4s; flooding: 2 homes reached in 0.6s
    0:01:00  Ada runs low
    0:01:00  Ada goes flat
    0:01:00  Bo runs low
    0:01:00  Bo goes flat
    0:02:00  Ada can't send "Again": the radio is off
    0:03:00  Bo gets a charge of 8:00:00
    0:04:00  Cy sends "Hello"
               repeated by nobody
               missed by Ada (radio is off)
               1 home reached in 0.1s; flooding: 1 home reached in 0.2s

    Battery  Repeats  At the end       With flooding
    Ada      0        flat at 0:01:00  flat at 0:01:08
    Bo       1        7:59:00 left     7:58:43 left

    Totals                Repeaters  Flooding
    Homes reached                 3         3
    Repeats                       1         3
    Repeats on a battery          1         2
    Message airtime            0.5s      0.9s
    Greeting airtime           0.1s      0.0s
    All airtime                0.6s      0.9s

    """
  expect_report("--greet-every 1h --low-at 20s", file, report)
}

test "a battery only drains while its radio is set to run on it" with scenarios {
  file = """
    home Ada backup
    home Bo unwilling
    home Cy off
    link Ada Bo Cy
    charge Ada 10m
    charge Bo 10m
    charge Cy 10m
    at 2m set Ada battery
    at 10m send Bo Too late
    at 11m set Bo battery
    at 11m set Ada backup
    at 12m set Bo backup
    at 13m set Bo off
    at 14m charge Bo 1h
    at 15m set Cy battery
    at 16m send Ada Who is on?
    at 25m set Cy off
    at 26m charge Cy 2m
    at 30m wait
    """
  report = """
    Home  Power      Repeaters at the start
    Ada   backup     nobody
    Bo    unwilling  nobody
    Cy    off        nobody

    0:02:00  Ada is on a battery
    0:05:00  Bo runs low
    0:07:00  Ada runs low
    0:10:00  Bo goes flat
    0:10:00  Bo can't send "Too late": the radio is off
    0:11:00  Bo is on a battery
    0:11:00  Bo goes flat
    0:11:00  Ada is on backup power
    0:12:00  Bo is on backup power
    0:13:00  Bo goes off
    0:14:00  Bo gets a charge of 1:00:00
    0:15:00  Cy is on a battery
    0:16:00  Ada sends "Who is on?"
               repeated by nobody
               missed by Bo (radio is off)
               1 home reached in 0.1s; flooding: 1 home reached in 0.3s
    0:20:00  Cy runs low
    0:25:00  Cy goes flat
    0:25:00  Cy goes off
    0:26:00  Cy gets a charge of 0:02:00

    Battery  Repeats  At the end    With flooding
    Ada      0        0:01:00 left  0:01:00 left
    Bo       0        1:00:00 left  1:00:00 left
    Cy       0        0:02:00 left  0:02:00 left

    Totals                Repeaters  Flooding
    Homes reached                 1         1
    Repeats                       0         1
    Repeats on a battery          0         1
    Message airtime            0.1s      0.3s
    Greeting airtime           0.1s      0.0s
    All airtime                0.2s      0.3s

    """
  expect_report("--greet-every 1h --low-at 5m", file, report)
}

test "batteries that start low are spared from the start" with scenarios {
  file = """
    home Hub battery
    home Low battery
    home Full battery
    home Gen backup
    home Only battery
    home North battery
    home East battery
    home South battery
    link Hub Low Full Gen Only
    link North Low Full
    link East Low Full Gen
    link South Only
    charge Low 1h
    charge Full 1h1s
    charge Gen 1m
    charge Only 30m
    """
  report = """
    Home   Power    Repeaters at the start
    Hub    battery  Full, Only
    Low    battery  Hub
    Full   battery  Hub
    Gen    backup   Hub
    Only   battery  Hub
    North  battery  Full
    East   battery  Full
    South  battery  Only

    Battery  Repeats  At the end    With flooding
    Low      0        1:00:00 left  1:00:00 left
    Full     0        1:00:01 left  1:00:01 left
    Gen      0        0:01:00 left  0:01:00 left
    Only     0        0:30:00 left  0:30:00 left

    Totals                Repeaters  Flooding
    Homes reached                 0         0
    Repeats                       0         0
    Repeats on a battery          0         0
    Message airtime            0.0s      0.0s
    Greeting airtime           0.0s      0.0s
    All airtime                0.0s      0.0s

    """
  expect_report("", file, report)
}

test "a battery drains through thirty quiet years" with scenarios {
  file = """
    home Ada backup
    home Bo battery
    home Cy backup
    link Bo Ada Cy
    charge Bo 40y
    at 30y wait
    """
  report = """
    Home  Power    Repeaters at the start
    Ada   backup   Bo
    Bo    battery  nobody
    Cy    backup   Bo

    18442:03:09  Bo runs low
    18442:06:18  Bo goes flat
    18442:06:21  Cy appoints nobody (was Bo)
    18442:06:22  Ada appoints nobody (was Bo)

    Battery  Repeats  At the end           With flooding
    Bo       0        flat at 18442:06:18  87600:00:00 left

    Totals                   Repeaters  Flooding
    Homes reached                    0         0
    Repeats                          0         0
    Repeats on a battery             0         0
    Message airtime               0.0s      0.0s
    Greeting airtime      161995452.7s      0.0s
    All airtime           161995452.7s      0.0s

    """
  expect_report("--greet-every 1s", file, report)
}

test "going flat again doesn't change when the charge ran out, and nor does backup power"
    with scenarios {
  with_tool(() => {
    file = "home Bo battery\ncharge Bo 10s\nat 1m set Bo unwilling\nat 2m set Bo backup"
    output = run_command("", input: file).stdout
    expect output.contains("0:01:00  Bo is unwilling to repeat\n0:01:00  Bo goes flat\n")
    expect output.contains("Bo       0        flat at 0:00:00  flat at 0:00:10\n")
  })
}

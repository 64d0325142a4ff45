// What the command prints while the radios catch up with one that has failed.
import server/scenarios
import ../main { diamond, expect_report }

test "a low repeater that works is kept over a neighbor that has missed a greeting" with scenarios {
  file = """
    {diamond}
    charge Bo 70m
    at 9m set Cy off
    at 16m send Ada hi
    """
  report = """
    Home  Power    Repeaters at the start
    Ada   battery  Bo
    Bo    battery  Ada
    Cy    battery  Ada
    Di    battery  Bo

    0:09:00  Cy goes off
    0:09:24  Bo runs low
    0:16:00  Ada sends "hi"
               repeated by Bo (for Ada)
               missed by Cy (radio is off)
               2 homes reached in 0.2s; flooding: 2 homes reached in 0.3s

    Battery  Repeats  At the end    With flooding
    Bo       1        0:52:52 left  0:53:46 left

    Totals                Repeaters  Flooding
    Homes reached                 2         2
    Repeats                       1         2
    Repeats on a battery          1         2
    Message airtime            0.2s      0.3s
    Greeting airtime           1.4s      0.0s
    All airtime                1.6s      0.3s

    """
  expect_report("", file, report)
}

test "a silent repeater is replaced, even if it's a favorite with backup power" with scenarios {
  file = """
    home Ada battery
    home Bo battery
    home Cy backup
    home Di battery
    link Ada Bo Cy
    link Di Bo Cy
    favorite Ada Cy
    at 1m set Cy off
    at 6m send Ada hi
    """
  report = """
    Home  Power    Repeaters at the start
    Ada   battery  Cy
    Bo    battery  Ada
    Cy    backup   Ada
    Di    battery  Cy

    0:01:00  Cy goes off
    0:03:45  Di appoints Bo (was Cy)
    0:05:00  Ada appoints Bo (was Cy)
    0:06:00  Ada sends "hi"
               repeated by Bo (for Ada)
               missed by Cy (radio is off)
               2 homes reached in 0.2s; flooding: 2 homes reached in 0.3s

    Totals                Repeaters  Flooding
    Homes reached                 2         2
    Repeats                       1         2
    Repeats on a battery          1         2
    Message airtime            0.2s      0.3s
    Greeting airtime           0.5s      0.0s
    All airtime                0.7s      0.3s

    """
  expect_report("", file, report)
}

test "a neighbor that has just failed can be appointed, until it misses a greeting" with scenarios {
  file = """
    {diamond}
    at 6m set Cy backup
    at 8m set Cy off
    at 11m send Ada hi
    at 16m send Ada again
    """
  report = """
    Home  Power    Repeaters at the start
    Ada   battery  Bo
    Bo    battery  Ada
    Cy    battery  Ada
    Di    battery  Bo

    0:06:00  Cy is on backup power
    0:08:00  Cy goes off
    0:08:45  Di appoints Cy (was Bo)
    0:10:00  Ada appoints Cy (was Bo)
    0:11:00  Ada sends "hi"
               repeated by nobody
               missed by Cy (radio is off)
               missed by Di (the radios hadn't caught up with a change)
               1 home reached in 0.1s; flooding: 2 homes reached in 0.3s
    0:13:45  Di appoints Bo (was Cy)
    0:15:00  Ada appoints Bo (was Cy)
    0:16:00  Ada sends "again"
               repeated by Bo (for Ada)
               missed by Cy (radio is off)
               2 homes reached in 0.2s; flooding: 2 homes reached in 0.3s

    Totals                Repeaters  Flooding
    Homes reached                 3         4
    Repeats                       1         4
    Repeats on a battery          1         4
    Message airtime            0.3s      0.6s
    Greeting airtime           1.4s      0.0s
    All airtime                1.8s      0.6s

    """
  expect_report("", file, report)
}

test "a working repeater goes if a silent one that's needed reaches all its homes" with scenarios {
  file = """
    home Ada battery
    home Bo battery
    home Cy battery
    home Di battery
    home Ed backup
    home Flo battery
    link Ada Bo Cy Ed
    link Di Bo Cy
    link Flo Cy Ed
    at 1m set Cy off
    at 1m set Ed off
    at 6m send Ada hi
    at 16m send Ada again
    """
  report = """
    Home  Power    Repeaters at the start
    Ada   battery  Bo, Ed
    Bo    battery  Ada
    Cy    battery  Ada
    Di    battery  Cy
    Ed    backup   Ada
    Flo   battery  Cy

    0:01:00  Cy goes off
    0:01:00  Ed goes off
    0:05:00  Ada appoints Cy (was Bo, Ed)
    0:06:00  Ada sends "hi"
               repeated by nobody
               missed by Cy, Ed (radio is off)
               missed by Di (the radios hadn't caught up with a change)
               missed by Flo (out of reach)
               1 home reached in 0.1s; flooding: 2 homes reached in 0.3s
    0:12:30  Di appoints Bo (was Cy)
    0:14:10  Flo appoints nobody (was Cy)
    0:15:00  Ada appoints Bo (was Cy)
    0:15:50  Bo appoints nobody (was Ada)
    0:16:00  Ada sends "again"
               repeated by Bo (for Ada)
               missed by Cy, Ed (radio is off)
               missed by Flo (out of reach)
               2 homes reached in 0.2s; flooding: 2 homes reached in 0.3s

    Totals                Repeaters  Flooding
    Homes reached                 3         4
    Repeats                       1         4
    Repeats on a battery          1         4
    Message airtime            0.3s      0.6s
    Greeting airtime           1.7s      0.0s
    All airtime                2.0s      0.6s

    """
  expect_report("", file, report)
}

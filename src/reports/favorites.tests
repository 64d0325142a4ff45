// What the command prints when homes have favorites.
import server/scenarios
import ../main { diamond, expect_report }

test "a home appoints its favorite, and its neighbors choose as before" with scenarios {
  file = """
    {diamond}
    favorite Ada Cy
    at 1m send Ada Water at the school
    at 2m send Di Thanks
    """
  report = """
    Home  Power    Repeaters at the start
    Ada   battery  Cy
    Bo    battery  Ada
    Cy    battery  Ada
    Di    battery  Bo

    0:01:00  Ada sends "Water at the school"
               repeated by Cy (for Ada)
               3 homes reached in 0.4s; flooding: 3 homes reached in 0.8s
    0:02:00  Di sends "Thanks"
               repeated by Bo (for Di), Ada (for Bo)
               3 homes reached in 0.4s; flooding: 3 homes reached in 0.5s

    Totals                Repeaters  Flooding
    Homes reached                 6         6
    Repeats                       3         6
    Repeats on a battery          3         6
    Message airtime            0.8s      1.3s
    Greeting airtime           0.2s      0.0s
    All airtime                1.0s      1.3s

    """
  expect_report("", file, report)
}

test "a later favorite replaces an earlier one, and one that's out of range is ignored"
    with scenarios {
  file = """
    home Ada battery
    home Bo backup
    home Cy backup
    home Di backup
    home Eve battery
    home Far battery
    favorite Ada Di
    link Ada Bo Cy Di
    link Eve Bo Cy Di
    favorite Ada Cy
    favorite Eve Far
    favorite Di Eve
    at 1m send Ada one
    at 2m send Eve two
    """
  report = """
    Home  Power    Repeaters at the start
    Ada   battery  Cy
    Bo    backup   Ada
    Cy    backup   Ada
    Di    backup   Eve
    Eve   battery  Bo
    Far   battery  nobody

    0:01:00  Ada sends "one"
               repeated by Cy (for Ada)
               missed by Far (out of reach)
               4 homes reached in 0.2s; flooding: 4 homes reached in 0.5s
    0:02:00  Eve sends "two"
               repeated by Bo (for Eve), Ada (for Bo)
               missed by Far (out of reach)
               4 homes reached in 0.3s; flooding: 4 homes reached in 0.5s

    Totals                Repeaters  Flooding
    Homes reached                 8         8
    Repeats                       3         8
    Repeats on a battery          1         2
    Message airtime            0.5s      1.0s
    Greeting airtime           0.4s      0.0s
    All airtime                0.9s      1.0s

    """
  expect_report("", file, report)
}

test "a home does without a favorite that's off, and returns to it" with scenarios {
  file = """
    {diamond}
    favorite Ada Cy
    at 10m set Cy off
    at 45m send Ada without Cy
    at 50m set Cy battery
    at 90m send Ada with Cy again
    """
  report = """
    Home  Power    Repeaters at the start
    Ada   battery  Cy
    Bo    battery  Ada
    Cy    battery  Ada
    Di    battery  Bo

    0:10:00  Cy goes off
    0:15:00  Ada appoints Bo (was Cy)
    0:26:15  Bo appoints nobody (was Ada)
    0:45:00  Ada sends "without Cy"
               repeated by Bo (for Ada)
               missed by Cy (radio is off)
               2 homes reached in 0.3s; flooding: 2 homes reached in 0.4s
    0:50:00  Cy is on a battery
    0:57:30  Cy appoints Ada (was nobody)
    1:01:15  Bo appoints Ada (was nobody)
    1:05:00  Ada appoints Cy (was Bo)
    1:30:00  Ada sends "with Cy again"
               repeated by Cy (for Ada)
               3 homes reached in 0.3s; flooding: 3 homes reached in 0.7s

    Totals                Repeaters  Flooding
    Homes reached                 5         5
    Repeats                       2         5
    Repeats on a battery          2         5
    Message airtime            0.6s      1.1s
    Greeting airtime           7.4s      0.0s
    All airtime                8.0s      1.1s

    """
  expect_report("", file, report)
}

test "a home keeps its favorite after going flat or off" with scenarios {
  file = """
    {diamond}
    favorite Ada Cy
    charge Ada 10m
    at 40m charge Ada 8h
    at 80m send Ada charged
    at 85m set Ada off
    at 2h set Ada battery
    at 3h send Ada back on
    """
  report = """
    Home  Power    Repeaters at the start
    Ada   battery  Cy
    Bo    battery  Di
    Cy    battery  Di
    Di    battery  Bo

    0:09:24  Ada goes flat
    0:23:45  Di appoints nobody (was Bo)
    0:40:00  Ada gets a charge of 8:00:00
    0:48:45  Di appoints Bo (was nobody)
    0:50:00  Ada appoints Cy (was nobody)
    0:51:15  Bo appoints Ada (was Di)
    0:52:30  Cy appoints Ada (was Di)
    1:20:00  Ada sends "charged"
               repeated by Cy (for Ada)
               3 homes reached in 0.3s; flooding: 3 homes reached in 0.5s
    1:25:00  Ada goes off
    1:26:15  Bo appoints Di (was Ada)
    1:27:30  Cy appoints Di (was Ada)
    1:38:45  Di appoints nobody (was Bo)
    2:00:00  Ada is on a battery
    2:08:45  Di appoints Bo (was nobody)
    2:10:00  Ada appoints Cy (was nobody)
    2:11:15  Bo appoints Ada (was Di)
    2:12:30  Cy appoints Ada (was Di)
    3:00:00  Ada sends "back on"
               repeated by Cy (for Ada)
               3 homes reached in 0.3s; flooding: 3 homes reached in 0.5s

    Battery  Repeats  At the end    With flooding
    Ada      0        6:08:16 left  6:14:22 left

    Totals                Repeaters  Flooding
    Homes reached                 6         6
    Repeats                       2         6
    Repeats on a battery          2         6
    Message airtime            0.5s      1.0s
    Greeting airtime          15.3s      0.0s
    All airtime               15.8s      1.0s

    """
  expect_report("", file, report)
}

test "the latest of the repeaters that a favorite could replace gives way" with scenarios {
  file = """
    home Ada battery
    home Bo battery
    home Cy battery
    home Di battery
    home Eve battery
    home Fay battery
    home Gus battery
    link Ada Bo Cy Di
    link Bo Eve Fay
    link Cy Fay Gus
    link Di Eve Gus
    favorite Ada Di
    at 1m send Ada Road is clear
    """
  report = """
    Home  Power    Repeaters at the start
    Ada   battery  Bo, Di
    Bo    battery  Ada
    Cy    battery  Ada
    Di    battery  Ada
    Eve   battery  Bo, Di
    Fay   battery  Bo, Cy
    Gus   battery  Cy, Di

    0:01:00  Ada sends "Road is clear"
               repeated by Bo (for Ada), Di (for Ada)
               6 homes reached in 0.5s; flooding: 6 homes reached in 1.2s

    Totals                Repeaters  Flooding
    Homes reached                 6         6
    Repeats                       2         6
    Repeats on a battery          2         6
    Message airtime            0.5s      1.2s
    Greeting airtime           0.3s      0.0s
    All airtime                0.8s      1.2s

    """
  expect_report("", file, report)
}

test "a favorite on a battery never replaces backup power, but can make it redundant"
    with scenarios {
  file = """
    home Ada battery
    home Bo battery
    home Cy backup
    home Di battery
    home Xia battery
    home Yan battery
    link Ada Bo Cy Di
    link Xia Bo Di
    link Yan Cy Di
    favorite Ada Di
    at 1m send Ada hi
    home Eve battery
    home Finn backup
    home Gus battery
    home Hana battery
    link Eve Finn Gus
    link Hana Finn Gus
    favorite Eve Gus
    at 2m send Eve hi
    """
  report = """
    Home  Power    Repeaters at the start
    Ada   battery  Di
    Bo    battery  Ada
    Cy    backup   Ada
    Di    battery  Ada
    Xia   battery  Di
    Yan   battery  Di
    Eve   battery  Finn
    Finn  backup   Eve
    Gus   battery  Eve
    Hana  battery  Finn

    0:01:00  Ada sends "hi"
               repeated by Di (for Ada)
               missed by Eve, Finn, Gus, Hana (out of reach)
               5 homes reached in 0.2s; flooding: 5 homes reached in 0.6s
    0:02:00  Eve sends "hi"
               repeated by Finn (for Eve)
               missed by Ada, Bo, Cy, Di, Xia, Yan (out of reach)
               3 homes reached in 0.2s; flooding: 3 homes reached in 0.4s

    Totals                Repeaters  Flooding
    Homes reached                 8         8
    Repeats                       2         8
    Repeats on a battery          1         6
    Message airtime            0.4s      0.9s
    Greeting airtime           0.5s      0.0s
    All airtime                0.9s      0.9s

    """
  expect_report("", file, report)
}

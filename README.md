# Few Radios Repeat It

Household text radios jam the channel if every one of them repeats every message. Here each radio
lists its neighbors in periodic greetings, learns who is two hops away, and appoints a few repeaters
to cover them, preferring homes with backup power. This command simulates a neighborhood of those
radios, and shows who repeated what, who missed out and why, and the airtime compared with flooding.

    stet build -o tmp/radios
    tmp/radios examples/power-cut.txt
    tmp/radios --greet-every 15m < examples/power-cut.txt

Part of what the first run prints:

    0:25:00  Ada appoints Eve (was Bo, Eve)
    ...
    0:35:00  Ada sends "Asking again: does anybody know whether the clinic is open?"
               repeated by Eve (for Ada), School (for Eve), Hana (for School)
               missed by Clinic (radio is off)
               10 homes reached in 1.9s; flooding: 10 homes reached in 4.7s
    ...
    Totals                Repeaters  Flooding
    Homes reached                66        73
    Repeats                      16        67
    Repeats on a battery          9        59
    Message airtime           11.3s     36.0s
    Greeting airtime          22.4s      0.0s
    All airtime               33.6s     36.0s

The radios greet every 5 minutes by default. Greeting less often saves airtime, but they take
longer to notice a change.

| Exit code | Meaning |
|-|-|
| 0 | The whole report was written |
| 1 | There's a mistake in the file |
| 2 | An option is wrong, or the file can't be read |
| 3 | The report was lost, in whole or in part, as on a full disk |
| 141 | The reader closed the pipe before the report was written, as `head` may |

## The file

| Line | Meaning |
|-|-|
| `home NAME POWER` | A home, whose power is `backup`, `battery`, `unwilling` (never repeats) or `off` |
| `link NAME OTHER...` | NAME and each OTHER hear each other |
| `oneway NAME OTHER...` | Each OTHER hears NAME, but not the reverse |
| `cut NAME OTHER...` | Neither hears the other |
| `at TIME send NAME TEXT` | A message. TIME counts from the start, as in `90s` or `1h30m` |
| `at TIME set NAME POWER` | A battery fails, a generator starts, or a home stops repeating |
| `at TIME link NAME OTHER...` | A link changes, and likewise with `oneway` or `cut` |
| `at TIME wait` | Nothing happens, but the run goes on until then |
| `# ...` | A comment |

## What's proved, and what's tested

These are proved of every greeting that a radio makes, whatever it has heard (src/radio.stet and
src/repeaters.stet). They're about the links as its neighbors' last greetings gave them.

- Its repeaters cover every home two hops away that a willing neighbor reaches.
- Only two-way links count toward that, on both hops. Each repeater is a willing, two-way neighbor,
  and the greeting lists as two-way only those neighbors that said they hear this radio.
- Each repeater covers a home that no other one does. The list isn't always the shortest possible.
- A repeater on a battery covers a home that no neighbor with backup power does.

It's also proved that while a radio stays on, it repeats a message at most once, never its own,
only while it's willing, and only for a two-way neighbor that appointed it.

The rest is only tested. On random neighborhoods with random changes, the tests check against the
real links that:

- Within six rounds of greetings the repeaters are right, and a message then reaches every home
  that's joined to its sender by two-way links through willing radios.
- Even before then, only radios that would repeat in flooding do so, so no message takes more
  airtime than flooding it.

Reading the file, the timing of greetings, the reasons for a miss, the airtime and the report are
tested on examples. test/large.sh runs 2,500 homes for a year, which takes about 5 seconds. Very
dense neighborhoods are slower: 500 homes that each hear 250 took half a minute for 20 messages.

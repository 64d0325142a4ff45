# Few Radios Repeat It

Household text radios jam the channel if every one of them repeats every message. Here each radio
lists its neighbors in periodic greetings, learns who is two hops away, and appoints a few repeaters
to cover them, preferring homes with backup power. This command simulates a neighborhood of those
radios, and shows who repeated what, who missed out and why, and the airtime compared with flooding.
Give the homes a charge, and it also shows whose battery goes flat, and when.

## A first run

A file lists the homes, the links between them and what happens. This one is examples/street.txt:

    # Ada reaches Di through Bo or through Cy. Ed's radio is off.
    home Ada battery
    home Bo  battery
    home Cy  backup
    home Di  battery
    home Ed  off
    link Ada Bo Cy
    link Di  Bo Cy Ed

    at 1m send Ada Water at the school

Build the command, and run it on that file:

    stet build -o tmp/radios
    tmp/radios examples/street.txt

It prints this report:

    Home  Power    Repeaters at the start
    Ada   battery  Cy
    Bo    battery  Ada
    Cy    backup   Ada
    Di    battery  Cy
    Ed    off      nobody

    0:01:00  Ada sends "Water at the school"
               repeated by Cy (for Ada)
               missed by Ed (radio is off)
               3 homes reached in 0.4s; flooding: 3 homes reached in 0.8s

    Totals                Repeaters  Flooding
    Homes reached                 3         3
    Repeats                       1         3
    Repeats on a battery          0         2
    Message airtime            0.4s      0.8s
    Greeting airtime           0.1s      0.0s
    All airtime                0.5s      0.8s

The first table shows whom each home has appointed to repeat for it when the clock starts. Ada needs
a repeater to reach Di, and chooses Cy over Bo because Cy has backup power.

Next comes what happened, in order of time. Only Cy repeated Ada's message, and Ed missed it because
his radio is off. Flooding, in which every willing radio repeats, would have reached the same three
homes with twice the airtime. A longer run also has a line whenever a home changes its repeaters.

The totals add up the whole run. Flooding needs no greetings, so their airtime counts against the
repeaters.

## The command

The command reads standard input if you give it no file, and `--help` lists its options. There are
two longer examples:

    tmp/radios examples/power-cut.txt
    tmp/radios --greet-every 15m < examples/power-cut.txt
    tmp/radios examples/batteries.txt

The radios greet every 5 minutes by default. Greeting less often saves airtime, but they take
longer to notice a change.

| Exit code | Meaning |
|-|-|
| 0 | The whole report, or the help, was written |
| 1 | There's a mistake in the file |
| 2 | An option is wrong, or the file can't be read |
| 3 | The report or the help was lost, in whole or in part, as on a full disk |
| 141 | The reader closed the pipe before the report was written, as `head` may |

## The file

| Line | Meaning |
|-|-|
| `home NAME POWER` | A home, whose power is `backup`, `battery`, `unwilling` (never repeats) or `off` |
| `charge NAME TIME` | Its battery lasts TIME while only listening. With no charge, it never runs down |
| `favorite NAME OTHER` | NAME appoints OTHER in place of a repeater that's no better |
| `link NAME OTHER...` | NAME and each OTHER hear each other |
| `oneway NAME OTHER...` | Each OTHER hears NAME, but not the reverse |
| `cut NAME OTHER...` | Neither hears the other |
| `at TIME send NAME TEXT` | A message. TIME counts from the start, as in `90s` or `1h30m` |
| `at TIME set NAME POWER` | A battery fails, a generator starts, or a home stops repeating |
| `at TIME charge NAME TIME` | Its charge is replaced |
| `at TIME link NAME OTHER...` | A link changes, and likewise with `oneway` or `cut` |
| `at TIME wait` | Nothing happens, but the run goes on until then |
| `# ...` | A comment |

A line ends at LF, CR LF or CR alone, in any mixture, and each counts once in line numbers.

## Choosing repeaters

A radio sorts its willing neighbors into four kinds. It prefers backup power, then batteries, then
low batteries, and last silent neighbors, whatever their power. A neighbor is silent if a radio
still remembers it, but has heard no greeting from it since the radio's own previous greeting. It
forgets a neighbor after three missed greetings.

So it takes the radios a while to catch up with a failure, and a message can miss homes meanwhile.
In examples/power-cut.txt, the clinic goes off after five minutes. These lines are from its report:

    0:25:00  Ada appoints Eve (was Bo, Eve)
    ...
    0:35:00  Ada sends "Asking again: does anybody know whether the clinic is open?"
               repeated by Eve (for Ada), School (for Eve), Hana (for School)
               missed by Clinic (radio is off)
               10 homes reached in 1.9s; flooding: 10 homes reached in 4.7s
    ...
    All airtime               33.6s     36.0s

Avoiding silent neighbors has two limits, and either can cost a message:

- A radio can't know of a failure until a greeting is missed. So it can still appoint a neighbor
  that has just failed, even in place of one that works.
- It appoints a silent neighbor for a home that only silent ones reach. It then relies on that one
  for all the homes that it reaches, and drops any repeater that's left with none of its own, even
  one that works.

## Favorites

A home first chooses its repeaters as usual. If its favorite could take the place of one of them,
with the same homes covered, it appoints the favorite instead. Of several, the latest in the `home`
lines gives way. Otherwise it keeps its usual choice, and returns to the favorite once it can.

The rules that spare batteries, and that keep nobody on the list for nothing, come first:

- A favorite on a battery never replaces a repeater with backup power, and one that's low never
  replaces one that isn't. That's among neighbors that aren't silent. A silent favorite only
  replaces a silent repeater.
- If the favorite leaves another repeater with no homes of its own, that one goes too. So does one
  that's left only with homes that neighbors with better power reach, and they take those over.

A home has one favorite, which can't be itself, and a later line replaces it. It applies from before
the clock starts and lasts the whole run, even if the home goes off or flat. There's no `at` form.

## Batteries

While a radio is `battery` or `unwilling`, each second takes a second of its charge, and so does
each byte that it transmits. On backup power or off, it keeps its charge.

A battery is low with an hour or less left, or what `--low-at TIME` gives. Its greetings then say
so, and its neighbors spare it if they can. At zero it goes flat, and the radio is off until it gets
a new charge or backup power. These lines are from the report on examples/batteries.txt:

    0:17:46  Bo runs low
    0:23:45  Di appoints Cy (was Bo)
    ...
    1:14:28  Bo goes flat
    ...
    1:30:00  Cy gets a charge of 8:00:00
    ...
    Battery  Repeats  At the end       With flooding
    Bo       1        flat at 1:14:28  flat at 1:18:12
    Cy       3        7:27:11 left     7:28:59 left

The last column plays the same file again, with no greetings and every willing radio repeating.

The flooding figures beside each message and in the totals compare the same radios: those that are
on in the real run. If the last column's run reaches more homes than flooding's `Homes reached`, or
fewer, the report ends with its count, over all the messages:

    Flooding from the start: 2 homes reached, as batteries go flat at other times

A sender that's off or flat in that run reaches nobody, and one that's flat only in the real run
still sends.

## Speed

Quiet time is quick, even while batteries drain, but no size of neighborhood is promised to be. At
least one round of greetings is played in each long gap between events. A year of 2,500 homes takes
5 to 10 seconds, and draining their batteries for thirty years takes about 4. Very dense
neighborhoods are slower: 500 homes that each hear 250 took 20 to 30 seconds for 20 messages.

Each battery that runs low or flat costs a few rounds of everyone's greetings, as any other change
does. With all 2,500 running down over two days, a run took 13 seconds. With each at its own time
over most of a year, it took 7 minutes.

## What's proved

`stet prove` proves these for every input. The proofs are about calls that return.

### Proved of each radio

These hold of every greeting that a radio makes, whatever it has heard (src/radio.stet and
src/repeaters.stet). They're about the links as its neighbors' last greetings gave them. After a
change, those can be wrong for up to six rounds of greetings, and a message can miss homes meanwhile.

- Its repeaters cover every home two hops away that a willing neighbor reaches.
- Only two-way links count toward that, on both hops. Each repeater is a willing, two-way neighbor,
  and the greeting lists as two-way only those neighbors that said they heard this radio list them.
- Each repeater covers a home that neither the other repeaters nor any willing neighbor of a better
  kind does. So nobody is on the list for nothing, though it isn't always the shortest possible.

Those hold whatever its favorite is. Two more are proved of choosing repeaters with a favorite:

- If the favorite could replace a repeater of the same kind (backup, battery, low or silent), it's
  chosen. Of the repeaters that it could replace, the latest in the `home` lines goes. Anyone else
  who joins the list is of a better kind than the favorite.
- Otherwise the choice is just what it would be with no favorite.

While a radio stays on, it repeats a message at most once, never its own, only while it's willing,
and only for a two-way neighbor that appointed it. It forgets nothing when its power changes, unless
it goes off.

### Proved of the network

These are about the real links, in a neighborhood of any size and with any favorites
(src/network.stet and src/flooding.stet).

- **The radios catch up.** Whatever they believed before, six rounds of greetings in the order of
  the `home` lines, with no change meanwhile, leave every home two hops away covered by a repeater
  that knows of its appointment. So they have caught up when the clock starts.
- **A message then gets through.** Once they have caught up, it reaches every home that's joined to
  its sender by two-way links through willing radios.
- **A battery that turns low costs those homes no message,** even while its neighbors change their
  repeaters to spare it. That's proved from the end of those six rounds until the next change of a
  link or of a radio's power, which includes going flat. It isn't promised while the radios catch
  up with a failure: a low repeater can be dropped for one that has just gone off.
- **No message takes more airtime than flooding it** through the same radios, even before they have
  caught up. That leaves out the greetings, which can make the total more than flooding's.
- **Repeaters and flooding are measured alike.** In both, a radio transmits a message at most
  once, and only repeats it if it's willing and has heard it. The homes reached are just those that
  hear a transmission. In flooding, every willing one of them repeats.

### Proved of the batteries

These are in src/neighborhood.stet, src/neighborhood_draining.stet and src/simulation.stet.

- **A radio loses just what it spends.** On its battery, it loses the time that passes and a second
  for each byte that it transmits, down to zero. Otherwise it keeps its charge, unless it's given a
  new one.
- **Quiet rounds are paid for too.** To save time, the command counts rounds in which nothing
  changes without playing them. They take charge at those same rates, and no battery runs low or
  flat in them.
- **A flat radio is off,** so it neither transmits nor hears, and every other radio is as it was set.

### Proved of the command

- The radios greet in order, spaced evenly over the interval with no drift, and an appointment gets
  the time of its radio's greeting. An event comes after the greetings that are due before it, and
  before the rest.
- Apart from `--help`, it only exits with 0 if it has printed the whole report. It exits with 3 if
  writing the report or the help fails, other than by a closed pipe.

## What's only tested

Everything else is only tested, by `stet test --scripts`. In particular, none of these is proved:

- The command always finishes, and never panics.
- A good file is accepted and read correctly, whichever line ends it uses, and every event in it is
  carried out in order.
- Each greeting's choice is made with that home's favorite, and its other repeaters stay wherever
  the rules above allow it.
- The radios have caught up again six intervals after each change.
- Each transmission is given the right size, and the right number of bytes is counted for each
  greeting in a quiet round. Counting those rounds gives the same result as playing them.
- The batteries start with the right charges, and those that start low are spared from the start.
- The lines `runs low` and `goes flat` come at the right times, and in the right order.
- The run that plays the file again with flooding has the right charges and count of homes reached.
- All that the report says is right, including its lists of repeaters, its reasons for misses, its
  table of batteries and its totals.

### How it's tested

Drawn files of up to ten homes are played through the command, with several intervals, and with and
without charges and favorites. Each report is checked against the real links, and against a plain
replay of every greeting and battery (src/audit.tests):

- the repeaters at the start, and after every greeting, with the time of each change
- that six intervals after the last change, the repeaters are right for the real links, with none
  to spare, backup power preferred and low batteries spared, and a message reaches everyone that it
  should, however lately a battery ran low
- that no favorite is passed over for a repeater of the same kind that it could replace
- when each battery runs low or goes flat, and each row of the table of batteries
- who repeated each message and for whom, who missed it and why, and its airtime and flooding's
- every total, the greetings' airtime included, and the line on flooding from the start

Other random tests have the radios greet in a new order each round. Three things are also checked
while the radios are still catching up (src/network.tests):

- A link that has only been one-way doesn't count, even if it reverses once.
- If links and radios have only been added since they last caught up, a message still reaches each
  home that had a two-way path through willing radios then. That holds if batteries turn low too,
  and with favorites.
- If one radio goes off and misses a greeting, each neighbor's messages reach every home two hops
  away from its own next greeting on, so long as others reach all the homes that the failed one did.

Mistakes in the file, the report's layout and the exit codes are tested on examples, and
test/lost-output.sh writes to a full disk. test/large.sh runs 2,500 homes for a year, and again with
a favorite for each. test/large-batteries.sh drains their batteries for thirty years.

# Notes

## Open questions

- **Should a working repeater stay for homes that a silent repeater also reaches?** It doesn't,
  since rule 3 forbids it. Say Ada has Bo for Di, and Ed for Flo, while Cy reaches both. If Cy and Ed
  fail together, rule 14 still covers Flo, and Cy wins the tie if he's the earlier home. So Bo is
  dropped, and Di misses Ada's messages for two rounds, until Cy is forgotten.

## Rules that must always hold

1. My repeaters cover every home two hops away that I know a willing neighbor can reach.
2. A one-way link never counts as coverage, on the first hop or on the second.
3. Nobody stays on my list if the same homes would be covered without them.
4. A radio on a battery is only appointed for a home that neither my other repeaters nor any
   neighbor that has backup power and isn't silent reaches.
5. My radio repeats a message at most once, only when it's asked to, and never if I'm unwilling.
6. Once the radios have caught up with the last change, a message reaches every home that's joined
   to its sender by two-way links through willing radios.
7. Until something fails, a message still reaches every home that it did by rule 6. A new link,
   radio or willing home never costs those homes a message, even while the radios catch up with it.
8. A message never takes more airtime than flooding it would, and the totals don't hide what the
   greetings cost.
9. A radio loses exactly the charge that it spends, and a flat one neither transmits nor hears.
10. A low radio is only appointed for a home that neither my other repeaters nor any willing
    neighbor that's neither low nor silent reaches.
11. A battery turning low never costs the homes of rule 6 a message, even while the radios catch up
    with it. That isn't promised while they catch up with a failure. A home that only overhears a
    repeater, on a one-way link, isn't promised its messages.
12. A favorite only affects its own home's choice. A file without favorites gets the report that it
    would if there were no such line, and as quickly.
13. Once the radios have caught up, a favorite never costs the homes of rule 6 a message.
14. A silent neighbor is only appointed for a home that neither my other repeaters nor any willing
    neighbor that isn't silent reaches. Such a home is still covered. A neighbor is silent if I
    remember it, but have heard no greeting from it since my own previous greeting.
15. A file gives the same answer whichever line ends it uses.

## Other rules

- A radio only learns of a change from greetings. So the rules on its repeaters are about what it
  knows, which catches up with the real links and batteries within six rounds. A message that's sent
  before then can miss homes, and the report says so. Until then a link that has just turned one-way
  can still count, and so can one that has reversed twice or more. A neighbor that has just failed
  can be appointed until it misses a greeting.
- Each home says itself whether it's willing. A radio that's set to `unwilling` sends and receives,
  but never repeats, even in the flooding that we compare with.
- A radio prefers backup power, then batteries, then low batteries, and last silent neighbors, which
  are one kind whatever their power. That comes before the length of the list: two homes with backup
  power are chosen over one on a battery that covers the same homes.
- The radios have been on before the clock starts, so they have their repeaters at 0s. Those early
  greetings aren't counted as airtime.
- The radios greet in the order of the `home` lines, spaced evenly over the interval. An earlier
  home also wins a tie between equally good repeaters, unless the other is the favorite.
- A radio first chooses as if it had no favorite. Its favorite then takes the place of a repeater of
  the same kind (backup, battery, low battery or silent), if the same homes would be covered. Of
  several such repeaters, the latest in the `home` lines gives way.
- Rules 3, 4, 10 and 14 outrank a favorite. If it leaves another repeater with no home that they
  would appoint it for, that one goes too, and any homes that still needed it go to a better kind.
- A favorite is the household's setting, so a radio doesn't forget it when it goes off or flat.
- Times are kept to the microsecond, and the report rounds them down to whole seconds.
- A radio takes a link for two-way once the neighbor has answered a greeting in which the radio
  listed it. So a new link takes three greetings to count at one end, and four at the other.
- A radio forgets a neighbor that has missed three greetings in a row, and forgets everything when
  it goes off. One that stays on while its power changes keeps what it knows.
- New repeaters take effect when the radio next greets. An unwilling radio stops repeating at once.
- The first copy of a message from a neighbor that considered a radio decides whether it repeats.
  That's a two-way neighbor that appointed it, or that left it out while counting the link and
  knowing all the homes that it reaches. It receives other copies too, but doesn't repeat them.
- A message spreads in an instant, with the radios transmitting one at a time. Nothing collides,
  which flatters flooding. Nothing is lost on a working link, and a message that was missed isn't
  sent again.
- A miss gets the first reason that fits: the radio is off; it has a two-way path through willing
  radios, so they hadn't caught up; flooding would reach it, so it's beyond a one-way link; it would
  be reached if unwilling radios repeated too; or else it's out of reach.
- A home's battery only runs down once it has been given a charge, which has to be more than zero.
  A new charge replaces what was left.
- While a radio is `battery` or `unwilling`, each second takes a second of its charge, and so does
  each byte that it transmits, headers included. Greetings before the clock starts are free.
- A battery is low with `--low-at` or less left. `runs low` is only printed when draining takes it
  there, and not when a radio is given a low charge or is switched to one.
- A greeting's header says whether its radio was on a low battery as it began, even before the clock
  starts. A radio on backup power is never low. A low radio still repeats when asked.
- A greeting or a message is finished first, with all its repeats, and then takes whatever is left.
- A flat radio is off, as by `set NAME off`. A new charge puts it back on as it was last set, and
  backup power does too. Set to `battery` or `unwilling` with no charge left, it goes flat again.
  That doesn't move `flat at` in the table, which is when the charge ran out.
- Running low or flat by listening comes at its exact time, before any event or greeting then. By
  transmitting, it comes just after that greeting's or message's lines. Homes that do so together go
  in the order of the `home` lines, each low before flat.
- The table of batteries has each home that's ever given a charge, in the order of the `home` lines.
  It counts all of a home's repeats, even those on backup power or before its first charge.
- The table's last column plays the file again with flooding and no greetings, so its radios go flat
  at their own times. `Flooding from the start` counts the homes reached in that run, with commas
  from 1,000 as a message's line has. The other flooding figures use the radios of the real run.
- Airtime is added up over all the radios, at 1,200 bits a second. A transmission has a 12-byte
  header, and then the message's bytes, or 3 bytes for each neighbor in a greeting.
- Events can be listed in any order. Those at the same time happen in the file's order, and before
  a greeting that's due then. The run ends with the last event.
- A name is one word, its case matters, and its `home` line has to come before any other use.
  Any word is accepted, though `nobody`, a comma or a control character makes the report ambiguous.
- A tab, a control character or a direction mark in a name or a message is printed as U+FFFD.
- A link line replaces whatever the pair had, so `oneway A B` and then `oneway B A` leaves a link
  from B to A only.
- The interval between greetings is at least 1s, and so is `--low-at`.
- Quiet time is quick, even while batteries drain, but no size of neighborhood is promised to be. At
  least one round of greetings is played in each long gap between events, and a few after a battery
  runs low or flat. So a dense neighborhood in which much happens is slow.

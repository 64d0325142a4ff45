# Notes

## Rules that must always hold

1. My repeaters cover every home two hops away that I know a willing neighbor can reach, even if
   that neighbor is silent.
2. A one-way link never counts as coverage, on the first hop or on the second.
3. Nobody stays on my list if the same homes would be covered without them.
4. A neighbor is only appointed for a home that neither my other repeaters nor any willing neighbor
   of a better kind reaches. From best to worst, the kinds are backup power, battery, low battery
   and silent.
5. My radio repeats a message at most once, only when it's asked to, and never if I'm unwilling.
6. Once the radios have caught up, a message reaches every home that's joined to its sender by
   two-way links through willing radios, whatever their favorites. Until something fails, it goes on
   reaching those homes, even while the radios catch up with a new link, radio or willing home, or
   with a battery that has turned low. A home that only overhears a repeater, on a one-way link,
   isn't promised its messages.
7. A message never takes more airtime than flooding it would, and the totals don't hide what the
   greetings cost.
8. A radio loses exactly the charge that it spends, and a flat one neither transmits nor hears.
9. A favorite only affects its own home's choice.
10. A file gives the same answer whichever line ends it uses.

## Other rules

### Greetings

- The radios have been on before the clock starts. Those early greetings take no airtime or charge.
- A radio takes a link for two-way once the neighbor has answered a greeting in which the radio
  listed it. So a new link takes three greetings to count at one end, and four at the other.
- A radio only learns of a change from greetings. Until it has caught up, a link that has just
  turned one-way can still count, and so can one that has reversed twice or more.
- A radio forgets all that it has heard when it goes off.
- New repeaters take effect when the radio next greets. An unwilling radio stops repeating at once.

### Choosing repeaters

- Kinds come before the length of the list: two homes with backup power are chosen over one on a
  battery that covers the same homes.
- The earlier in the `home` lines wins a tie between equally good repeaters, unless the other is the
  favorite.

### Messages

- An `unwilling` radio sends and receives, but doesn't repeat even in flooding.
- The first copy of a message from a neighbor that considered a radio decides whether it repeats.
  That's a two-way neighbor that appointed it, or that left it out while counting the link and
  knowing all the homes that it reaches. It receives other copies too, but doesn't repeat them.
- A message spreads in an instant, with the radios transmitting one at a time. Nothing collides,
  which flatters flooding. Nothing is lost on a working link, and a message that was missed isn't
  sent again.
- A miss gets the first reason that fits: the radio is off; it has a two-way path through willing
  radios, so they hadn't caught up; flooding would reach it, so it's beyond a one-way link; it would
  be reached if unwilling radios repeated too; or else it's out of reach.
- Airtime is added up over all the radios, at 1,200 bits a second. A transmission has a 12-byte
  header, and then the message's bytes, or 3 bytes for each neighbor in a greeting.

### Batteries

- A charge has to be more than zero.
- A greeting or a message is finished first, with all its repeats. It then takes its charge, headers
  included, or whatever is left.
- `runs low` is only printed when draining takes a battery there, and not when a radio is given a
  low charge or is switched to one.
- A greeting's header says whether its radio was on a low battery as it began, even before the clock
  starts. A radio on backup power is never low. A low radio still repeats when asked.
- A flat radio is off, as by `set NAME off`, but a new charge puts it back on as it was last set.
  Set to `battery` or `unwilling` with no charge left, it goes flat again. That doesn't move
  `flat at` in the table, which is when the charge ran out.
- Running low or flat by listening comes at its exact time, before any event or greeting then. By
  transmitting, it comes just after that greeting's or message's lines. Homes that do so together go
  in the order of the `home` lines, each low before flat.

### The file and the options

- Events can be listed in any order. Those at the same time happen in the file's order, and the run
  ends with the last event.
- A name is one word, its case matters, and its `home` line has to come before any other use.
  Any word is accepted, though `nobody`, a comma or a control character makes the report ambiguous.
- A link line replaces whatever the pair had, so `oneway A B` and then `oneway B A` leaves a link
  from B to A only.
- The interval between greetings is at least 1s, and so is `--low-at`.

### The report

- Times are kept to the microsecond, and the report rounds them down to whole seconds.
- A tab, a control character or a direction mark in a name or a message is printed as U+FFFD.
- The table of batteries has each home that's ever given a charge, in the order of the `home` lines.
  It counts all of a home's repeats, even those on backup power or before its first charge.
- A message's line and `Flooding from the start` put commas in a count of homes from 1,000.

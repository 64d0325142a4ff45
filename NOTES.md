# Notes

## Open questions

- **How soon does a one-way link stop counting?** No radio can tell that a link has just turned
  one-way, since it only finds out from greetings. So the rules below are about what a radio knows,
  and what it knows catches up with the real links within six rounds of greetings. A message that's
  sent before then can miss homes, and the report says so. A one-way link that reverses its
  direction twice or more can pass for two-way during those rounds too, since it may have carried
  every greeting both ways.
- **Should the channel really jam?** The spec only asks for airtime, so collisions aren't simulated.
  That flatters flooding, which loses nothing here however many radios repeat.
- **What's a "willing" radio?** Each home says so itself: a radio that's set to `unwilling` sends
  and receives, but never repeats.
- **Do unwilling radios repeat in the flooding that we compare with?** No. If they did, the
  repeaters would get the credit for airtime that those homes saved by refusing.
- **How strong is the preference for backup power?** It comes before the length of the list: two
  homes with backup power are chosen over one on a battery that covers the same homes.
- **How large a neighborhood has to be quick?** The spec gives no size. At least one round of
  greetings is played in each long gap between events, even after a mere message, so a dense
  neighborhood with many messages is slow. Remembering that the radios are quiet would mend that.
- **Should names be restricted?** Any word is accepted. A home called `nobody`, or one with a comma
  or a control character in its name, makes the report ambiguous. The file could be refused instead.

## Rules that must always hold

1. My repeaters cover every home two hops away that I know a willing neighbor can reach.
2. A one-way link never counts as coverage, on the first hop or on the second.
3. Nobody stays on my list if the same homes would be covered without them.
4. A radio on a battery is only appointed for a home that neither my other repeaters nor any
   neighbor with backup power reaches.
5. My radio repeats a message at most once, only when it's asked to, and never if I'm unwilling.
6. Once the radios have caught up with the last change, a message reaches every home that's joined
   to its sender by two-way links through willing radios.
7. Until something fails, a message still reaches every home that it did by rule 6. A new link,
   radio or willing home never costs those homes a message, even while the radios catch up with it.
8. A message never takes more airtime than flooding it would, and the totals don't hide what the
   greetings cost.

## Other rules

- The radios have been on before the clock starts, so they have their repeaters at 0s. Those early
  greetings aren't counted as airtime.
- The radios greet in the order of the `home` lines, spaced evenly over the interval. An earlier
  home also wins a tie between equally good repeaters.
- Times are kept to the microsecond, and the report rounds them down to whole seconds.
- A radio takes a link for two-way once the neighbor has answered a greeting in which the radio
  listed it. So a new link takes three greetings to count at one end, and four at the other.
- A radio forgets a neighbor that has missed three greetings in a row, and forgets everything when
  it goes off. One that stays on while its power changes keeps what it knows.
- New repeaters take effect when the radio next greets. An unwilling radio stops repeating at once.
- The first copy of a message from a neighbor that considered a radio decides whether it repeats.
  That's a two-way neighbor that appointed it, or that left it out while counting the link and
  knowing all the homes that it reaches. It receives other copies too, but doesn't repeat them.
- A message spreads in an instant, with the radios transmitting one at a time. Nothing collides,
  nothing is lost on a working link, and a message that was missed isn't sent again.
- A miss gets the first reason that fits: the radio is off; it has a two-way path through willing
  radios, so they hadn't caught up; flooding would reach it, so it's beyond a one-way link; it would
  be reached if unwilling radios repeated too; or else it's out of reach.
- Batteries fail when the file says so. Transmitting doesn't drain them.
- Airtime is added up over all the radios, at 1,200 bits a second. A transmission has a 12-byte
  header, and then the message's bytes, or 3 bytes for each neighbor in a greeting.
- Events can be listed in any order. Those at the same time happen in the file's order, and before
  a greeting that's due then. The run ends with the last event.
- A name is one word, its case matters, and its `home` line has to come before any other use.
- A line ends at LF or CR LF, and not at a CR alone. A tab, a control character or a direction mark
  in a name or a message is printed as U+FFFD.
- A link line replaces whatever the pair had, so `oneway A B` and then `oneway B A` leaves a link
  from B to A only.
- The interval between greetings is at least 1s.

# Notes

## Open questions

- **How soon does a one-way link stop counting?** No radio can tell that a link has just turned
  one-way, since it only finds out from greetings. So the rules below are about what a radio knows,
  and what it knows catches up with the real links within six rounds of greetings. A message that's
  sent before then can miss homes, and the report says so.
- **What's a "willing" radio?** Each home says so itself: a radio that's set to `unwilling` sends
  and receives, but never repeats.
- **Do unwilling radios repeat in the flooding that we compare with?** No. If they did, the
  repeaters would get the credit for airtime that those homes saved by refusing.
- **How strong is the preference for backup power?** It comes before the length of the list: two
  homes with backup power are chosen over one on a battery that covers the same homes.

## Rules that must always hold

1. My repeaters cover every home two hops away that I know a willing neighbor can reach.
2. A one-way link never counts as coverage, on the first hop or on the second.
3. Nobody stays on my list if the same homes would be covered without them.
4. A radio on a battery is only appointed for a home that no neighbor with backup power reaches.
5. My radio repeats a message at most once, only when it's asked to, and never if I'm unwilling.
6. Once the radios have caught up with the last change, a message reaches every home that's joined
   to its sender by two-way links through willing radios.
7. A message never takes more airtime than flooding it would, and the totals don't hide what the
   greetings cost.

# Reviews

## 2027-01-08, after favorites (80aeea2)

**No bug found.**

### What was tried

- 57,000 random files of 3 to 16 homes, with charges, favorites, one-way links and changes in mid-run.
  Each report was compared with a separate replay of every greeting, message and battery, which
  skipped no rounds. Each appointment was checked against the rules in NOTES.md, and so was delivery,
  both after catching up and while links were added and batteries turned low.
- 8,000 towns of up to 26 homes, each with and without favorites. At the start, every home made just
  the ticket's swap, except where that would break rule 3, 4 or 10.
- Wrong and repeated `favorite` lines, keywords as names, odd text, a file given twice, the report
  piped back in, closed input and output, and times from a microsecond to 36,500 years.
- 100,000 homes in a line, 2,500 around one hub, 300,000 events and a 20 MB message. Each took under
  4 seconds.

### Known gaps, for the owner to decide

README.md or NOTES.md names each of these, and each was seen. "The diamond" is this file:

    home Ada battery
    home Bo battery
    home Cy battery
    home Di battery
    link Ada Bo Cy
    link Di Bo Cy

1. **A battery that turns low soon after another radio fails can cost a message.** To the diamond,
   add `charge Bo 70m`, `at 9m set Cy off` and `at 16m send Ada hi`. Bo runs low at 0:09:24, and at
   0:15:00 Ada drops Bo, who still works, for Cy, who is off. Di misses the message, but gets it if
   Bo has no `charge` line. NOTES.md allows this under "Other rules", yet its rule 11 says "never".
   Should the radios avoid it, or should rule 11 give the exception?
2. **A quiet year takes minutes if a large town's batteries run down one by one.** Take the homes and
   links of test/large.sh, give home number N a charge of 24 + 3N hours, and add only `at 1y wait`.
   That took 8 minutes, against 1 second with 4,000 hours each. A town of 900 took a minute, and one
   of 400 took 12 seconds. With charges of 8 to 168 hours, a week in the large town took 45 seconds.
   The ticket on batteries asked that quiet years stay quick, but no size of town is promised.
3. **A favorite can be passed over with no word of why.** In the diamond, make Bo `backup` and add
   `favorite Ada Cy`. Ada keeps Bo, though the ticket's wording gives Cy. This is the first open
   question in NOTES.md.
4. **A favorite on a battery can still push backup power off the list.** Ada hears Bo, Cy and Di, of
   whom only Cy has backup power. Bo reaches X, Cy reaches Y, and Di reaches both. Ada appoints Bo and
   Cy, but with `favorite Ada Di`, Di alone. This is the second open question.
5. **A file whose lines end in CR alone can be ignored with no error.** If it starts with a comment,
   the command prints `There are no homes.` and exits with 0.
6. **A misspelled `favorite` gets a misleading hint.** `favourite Ada Cy` gives `expected home,
   charge, link, oneway, cut or at`, as if there were no such line. This is the third open question.

The owner has already accepted these, which were seen too:

- A one-way link can count until the radios catch up, even if it was never two-way. To the diamond,
  add `oneway Bo Ada`, `at 2m oneway Ada Bo`, `at 6m oneway Bo Ada` and `at 11m send Ada hi`. Ada
  drops Cy for Bo, and Di misses the message.
- A home that only overhears a repeater isn't promised its messages. Another home's favorite can now
  take them away: with a fifth home Eve and `oneway Bo Eve`, `favorite Ada Cy` costs Eve Ada's message.
- Nothing collides, so the large town reports four and a half hours of greetings in an hour, added
  up over its radios, and no jam.
- A home called `nobody` reads the same as having no repeater.

## 2027-01-08, a second look (12da06b)

**No bug found.** This looked where the review above didn't. Its gaps still stand.

### What was tried

- Rule 7, in 6,000 chains, rings, grids and scattered towns of up to 24 homes, with favorites. Links,
  radios and willing homes were added, homes moved on and off backup power, and batteries were
  recharged or ran low. Every home that began on sent a message before every greeting, 12 million in
  all, and none was lost to a home of rule 6. The same check catches the bug that 38e1dcb shows.
- 4,000 files of up to 60 homes. The report didn't change when every round was forced to be played,
  or lines were moved or repeated, or homes were renamed. Dropping later events left the earlier
  lines alone. Those without favorites print just what 06f7f00 did, and those without charges too
  print what c37e5bd did. On three large files, it's within a tenth of those builds' times.
- 20,000 choices of repeaters on all three kinds of power, with each neighbor as the favorite in
  turn, against a search of every list. None broke a rule. 96% were the shortest that the rules
  allow, and the rest had one or two more.
- 6,000 sets of lone homes with charges, intervals and `--low-at` up to the longest time, against
  exact arithmetic, and 20,000 files that were cut short or corrupted. No panic, and no escape code
  reached the terminal.
- Wrong options, 36 ways to write a time, UTF-16, wide and joined characters, links and named pipes,
  a writer or a reader that stalls for two minutes, non-blocking pipes, and a limit on file size.
- 40,000 hourly messages among 30 homes took 3 seconds, and the time grows evenly with their number.

### More gaps, for the owner to decide

The rules allow each of these, and each was seen. "The diamond" is the file above.

7. **Homes appoint a repeater to reach a radio that's off.** Let Ada, Bo and Cy all hear each other,
   and add `at 1m set Cy off` and `at 16m send Ada hi`. Ada forgets Cy before Bo does, so she appoints
   Bo from 0:15:00 to 0:20:00, and Bo repeats for nothing. This can bury the report. Take 100 homes
   that all hear each other, give home number N a charge of 24 + N hours, and add `at 1w wait`. No
   home ever needs a repeater, yet 9,702 of the 10,114 lines are appointments. With 300 homes there
   are 89,044, and the run takes 41 seconds.
8. **Changing a battery costs messages, though every radio is on.** To the diamond, add
   `at 10m set Bo off`, `at 10m1s set Bo battery` and `at 13m send Ada hi`. Di misses it. Bo has
   forgotten Ada, and doesn't repeat for her, but she relies on him until 0:15:00.
   `at 10m charge Bo 8h` is the way to change a battery without that.
9. **Gap 1 doesn't need a low battery: a generator that starts and stalls does the same.** To the
   diamond, add `at 6m set Cy backup`, `at 8m set Cy off` and `at 11m send Ada hi`. At 0:10:00 Ada
   drops Bo, who works throughout, for Cy, who is off. Di misses the message.
10. **A battery can be appointed where an equal choice would spare it.** Ada hears Bo, Cy and Di, all
    on batteries, and Bo and Cy each have `charge` 30m. Bo reaches X, Di reaches Y, and Cy reaches
    both. Ada appoints Bo and Di. Cy alone would do, with no more low batteries and one repeat fewer.
    README.md says that the list isn't always the shortest.
11. **The totals can understate flooding's reach.** Take the row Ada, Bo, Cy on batteries, with
    `charge Bo 1h` and `at 59m send Ada hi`. The greetings leave Bo flat at 0:56:40. The table says
    that flooding would have kept him going, and so reached both homes, but the totals give it 0. The
    ticket on batteries asked for this, and NOTES.md says so, but the report doesn't.

## 2027-01-08, the owner's answers

Gaps 1, 5, 6 and 11 have been mended. Gaps 3 and 4 are accepted, and the others stay as they are.

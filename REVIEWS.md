# Reviews

## 2027-01-08, after favorites (80aeea2)

**No bug found.**

### What was tried

- 57,000 random files of 3 to 16 homes, with charges, favorites, one-way links and changes in mid-run.
  Each report was compared with a separate replay of every greeting, message and battery, which
  skipped no rounds. Each appointment was checked against the rules in NOTES.md, and so was delivery,
  both after catching up and while links were added and batteries turned low.
- 8,000 towns of up to 26 homes, each with and without favorites. At the start, every home made just
  the ticket's swap, except where that would break rule 3, 4 or 10.
- Wrong and repeated `favorite` lines, keywords as names, odd text, a file given twice, the report
  piped back in, closed input and output, and times from a microsecond to 36,500 years.
- 100,000 homes in a line, 2,500 around one hub, 300,000 events and a 20 MB message. Each took under
  4 seconds.

### Known gaps, for the owner to decide

README.md or NOTES.md names each of these, and each was seen. "The diamond" is this file:

    home Ada battery
    home Bo battery
    home Cy battery
    home Di battery
    link Ada Bo Cy
    link Di Bo Cy

1. **A battery that turns low soon after another radio fails can cost a message.** To the diamond,
   add `charge Bo 70m`, `at 9m set Cy off` and `at 16m send Ada hi`. Bo runs low at 0:09:24, and at
   0:15:00 Ada drops Bo, who still works, for Cy, who is off. Di misses the message, but gets it if
   Bo has no `charge` line. NOTES.md allows this under "Other rules", yet its rule 11 says "never".
   Should the radios avoid it, or should rule 11 give the exception?
2. **A quiet year takes minutes if a large town's batteries run down one by one.** Take the homes and
   links of test/large.sh, give home number N a charge of 24 + 3N hours, and add only `at 1y wait`.
   That took 8 minutes, against 1 second with 4,000 hours each. A town of 900 took a minute, and one
   of 400 took 12 seconds. With charges of 8 to 168 hours, a week in the large town took 45 seconds.
   The ticket on batteries asked that quiet years stay quick, but no size of town is promised.
3. **A favorite can be passed over with no word of why.** In the diamond, make Bo `backup` and add
   `favorite Ada Cy`. Ada keeps Bo, though the ticket's wording gives Cy. This is the first open
   question in NOTES.md.
4. **A favorite on a battery can still push backup power off the list.** Ada hears Bo, Cy and Di, of
   whom only Cy has backup power. Bo reaches X, Cy reaches Y, and Di reaches both. Ada appoints Bo and
   Cy, but with `favorite Ada Di`, Di alone. This is the second open question.
5. **A file whose lines end in CR alone can be ignored with no error.** If it starts with a comment,
   the command prints `There are no homes.` and exits with 0.
6. **A misspelled `favorite` gets a misleading hint.** `favourite Ada Cy` gives `expected home,
   charge, link, oneway, cut or at`, as if there were no such line. This is the third open question.

The owner has already accepted these, which were seen too:

- A one-way link can count until the radios catch up, even if it was never two-way. To the diamond,
  add `oneway Bo Ada`, `at 2m oneway Ada Bo`, `at 6m oneway Bo Ada` and `at 11m send Ada hi`. Ada
  drops Cy for Bo, and Di misses the message.
- A home that only overhears a repeater isn't promised its messages. Another home's favorite can now
  take them away: with a fifth home Eve and `oneway Bo Eve`, `favorite Ada Cy` costs Eve Ada's message.
- Nothing collides, so the large town reports four and a half hours of greetings in an hour, added
  up over its radios, and no jam.
- A home called `nobody` reads the same as having no repeater.

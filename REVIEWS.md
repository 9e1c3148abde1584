# Reviews

## 2027-01-07, at 5f14175

One bug, of speed. I saw no panic, and no entry lost or miscounted.

### What was tried
- 10,000 random scripts against a new model that keeps plain sets of entries, with breaks, crashes,
  repeated retirements, crossed deletions and settlements, and clocks set back. 100 of them had
  hundreds of conditions on a site. Every printed character agreed.
- Odd scripts: empty, a byte order mark, CR LF, wide and control characters, conditions that look
  like steps, a condition of 1 MB, day 0 and the largest day. A folder, a missing file, a full disk.
- Seasons at the edges of their options. 40 harsh ones print just what they did before `tally`.
- Large runs. 500 rangers take 2.2 GB and about two and a half minutes.

### Bug
**A long season with a lost device that's never retired takes minutes.**

    tmp/main season --rangers 30 --days 3650 --found-after 9999 --retire-after 9999

This should take seconds. Showing what a blocker costs is the command's job, and the same 78,067
entries and 63,869 contacts take 4 seconds without `--retire-after`. It took **307 seconds**, and
printed nothing until the end. Half as many days took 67. README.md warns that long logs are slow,
but its figure for these ten years is "a second", which is for 5 rangers. A script slows likewise:
10,000 lines of `note anna fence north cut` with no contact took 0.7 seconds, and 100,000 took 107.

### For the owner to decide
These follow from README.md or NOTES.md, but could hurt a user. The worst is first. In the scripts,
`;` stands for a new line.

1. **One wrong clock can hide a cut fence, with no dispute.**

       rangers anna ben; day 300; note anna fence north intact; day 4; note anna fence north intact
       day 9; note ben fence north cut; meet ben anna; meet ben station
       report station; disputes station

   The station reports `intact  anna, day 300` and "no disputed notes", though Ben's note is the
   newest. Only `tally` shows it. Anna's second note, with her clock put right, inherits day 300, so
   the site stays at risk until that day comes or it's deleted. Should a note that loses to a day in
   the future be disputed?
2. **A tally can leave out the condition that was noted most.** The ticket asks for a row for each.

       { echo rangers anna; yes 'note station fence north cut by elephants' | head -1000
         seq -f 'note station fence north post %g ok' 300; echo tally station; } | tmp/main run -

   This prints 300 rows of "1 note", then "not listed: 1,000 more notes on fence north". So it
   doesn't say that the fence keeps being cut. It's the first open question in NOTES.md: which gives
   way, a row for each condition or the bounded summary?
3. **An old deletion on a lost handheld cancels all that was noted since.**

       rangers anna ben; note anna fence north sagging; day 2; delete anna fence north
       note anna fence north intact; retire anna; day 40; note ben fence north cut
       meet ben station; meet anna station; report station

   Once Anna is back, the station reports `intact  anna, day 2` in place of Ben's `cut` of day 40.
   It does name the site as disputed. Should a deletion cancel notes of a later day?
4. **A crash can undo news that was reported as delivered.** After
   `rangers anna ben; retire anna; meet station ben` has printed "in step",
   `crash ben; meet anna ben` syncs Ben with the retired device.
5. **A `#` later in a line isn't a comment, and isn't refused.** `rangers a b # two` adds rangers
   called `#` and `two`, who then block all trimming. `cut # again` is tallied apart from `cut`.
6. **Tallies can exceed the ticket's memory budget** of half as much again. The case in NOTES.md's
   second open question takes 21 MB against 4, as it says.

NOTES.md says that a same-day tie goes to the note that "follows more notes". The program counts
only the chain of notes that each replaced the last, and not all that the writer held. The loser is
listed as disputed either way, so only the words need mending.

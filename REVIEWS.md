# Reviews

## 2027-01-07, at 5f14175

One bug, of speed. I saw no panic, and no entry lost or miscounted.

### What was tried
- 10,000 random scripts against a new model that keeps plain sets of entries, with breaks, crashes,
  repeated retirements, crossed deletions and settlements, and clocks set back. 100 of them had
  hundreds of conditions on a site. Every printed character agreed.
- Odd scripts: empty, a byte order mark, CR LF, wide and control characters, conditions that look
  like steps, a condition of 1 MB, day 0 and the largest day. A folder, a missing file, a full disk.
- Seasons at the edges of their options. 40 harsh ones print just what they did before `tally`.
- Large runs. 500 rangers take 2.2 GB and about two and a half minutes.

### Bug
**A long season with a lost device that's never retired takes minutes.**

    tmp/main season --rangers 30 --days 3650 --found-after 9999 --retire-after 9999

This should take seconds. Showing what a blocker costs is the command's job, and the same 78,067
entries and 63,869 contacts take 4 seconds without `--retire-after`. It took **307 seconds**, and
printed nothing until the end. Half as many days took 67. README.md warns that long logs are slow,
but its figure for these ten years is "a second", which is for 5 rangers. A script slows likewise:
10,000 lines of `note anna fence north cut` with no contact took 0.7 seconds, and 100,000 took 107.

### For the owner to decide
These follow from README.md or NOTES.md, but could hurt a user. The worst is first. In the scripts,
`;` stands for a new line.

1. **One wrong clock can hide a cut fence, with no dispute.**

       rangers anna ben; day 300; note anna fence north intact; day 4; note anna fence north intact
       day 9; note ben fence north cut; meet ben anna; meet ben station
       report station; disputes station

   The station reports `intact  anna, day 300` and "no disputed notes", though Ben's note is the
   newest. Only `tally` shows it. Anna's second note, with her clock put right, inherits day 300, so
   the site stays at risk until that day comes or it's deleted. Should a note that loses to a day in
   the future be disputed?
2. **A tally can leave out the condition that was noted most.** The ticket asks for a row for each.

       { echo rangers anna; yes 'note station fence north cut by elephants' | head -1000
         seq -f 'note station fence north post %g ok' 300; echo tally station; } | tmp/main run -

   This prints 300 rows of "1 note", then "not listed: 1,000 more notes on fence north". So it
   doesn't say that the fence keeps being cut. It's the first open question in NOTES.md: which gives
   way, a row for each condition or the bounded summary?
3. **An old deletion on a lost handheld cancels all that was noted since.**

       rangers anna ben; note anna fence north sagging; day 2; delete anna fence north
       note anna fence north intact; retire anna; day 40; note ben fence north cut
       meet ben station; meet anna station; report station

   Once Anna is back, the station reports `intact  anna, day 2` in place of Ben's `cut` of day 40.
   It does name the site as disputed. Should a deletion cancel notes of a later day?
4. **A crash can undo news that was reported as delivered.** After
   `rangers anna ben; retire anna; meet station ben` has printed "in step",
   `crash ben; meet anna ben` syncs Ben with the retired device.
5. **A `#` later in a line isn't a comment, and isn't refused.** `rangers a b # two` adds rangers
   called `#` and `two`, who then block all trimming. `cut # again` is tallied apart from `cut`.
6. **Tallies can exceed the ticket's memory budget** of half as much again. The case in NOTES.md's
   second open question takes 21 MB against 4, as it says.

NOTES.md says that a same-day tie goes to the note that "follows more notes". The program counts
only the chain of notes that each replaced the last, and not all that the writer held. The loser is
listed as disputed either way, so only the words need mending.

## 2027-01-07, a second look, at 2d85b5b

One small bug, of memory. I saw no wrong answer, no panic and no lost entry.

### What was tried
- 1,000 seasons with random options, replayed as scripts. Each replay had the season's last-day
  status. Every device's daily report, disputes and tally stayed the same when a silent ranger was
  added to stop all trimming. Once all had caught up, each tally matched the script's `note` lines.
- 500 rangers who all dispute and settle one site, all delete it and note it again, or are all
  retired and rejoin. Each run ended with empty logs, within 16 seconds.
- Seasons with 200 devices all lost, and ten years with `--breaks 100` or `--crashes 100`.
- Scripts through links, a named pipe and odd file names. Closed input and output, UTF-16, a script
  given twice, and the program's own output. Click letters in names, and rangers named like steps.
- Time and memory against e6b26e9, the last commit before the ticket for `tally`.

### Bug
**Many sites break the ticket's memory limit, even with just one condition.**

    awk 'BEGIN { printf "rangers"; for (r = 1; r <= 20; r++) printf " r" r; print ""
      for (round = 0; round < 30; round++) {
        for (s = 0; s < 1000; s++) print "note r" (s % 20 + 1) " fence post" s " intact"
        for (m = 0; m < 60; m++) print "meet r" (m % 20 + 1) " station" } }' > posts.txt
    tmp/main run posts.txt

This took 17 MB before `tally`, and the ticket allows half as much again, so 26 MB. It takes
**30 MB**. NOTES.md and matter 6 above admit an overrun only for thousands of different conditions.

Time is at or just past the same limit, which NOTES.md doesn't mention. Twenty rangers wrote 200,000
notes of `water level is at N cm`, with 300 values of N on each of 12 sites, and all met the station
after every 200 notes. The best of 11 runs went from 1.2 seconds to 1.9, and the median from 1.3 to
2.0. Timings were noisy.

### For the owner to decide
The worst is first. In the scripts, `;` stands for a new line.

1. **A site's name in two words can hide a cut fence.**

       rangers anna; note anna fence east gate cut; note anna fence east corner intact; report anna

   Both notes go to a site called `east`. So the report has only `corner intact`, and no dispute.
   README.md never says that a name is one word. Should it, or should names take quotes? In the
   other direction, `Hôas` with a combining accent is a second site that prints just like the first.
2. **A handheld that was written off can still delete the station's sites, unseen.**

       rangers anna ben; note ben fence north cut; meet ben anna; meet ben station; retire anna
       day 30; delete anna fence north; meet anna station; report station; disputes station

   The contact says only "hands over 1 entry". The station then reports nothing, with no dispute,
   and only `tally` shows the cut. A `settle` there clears the warden's dispute likewise. This
   follows the rules, but SPEC.md speaks only of handing over notes, and whoever found the handheld
   may have used it. Should a handover say what it deleted or settled?
3. **A crash can undo a rejoining, on the device alone.**

       rangers anna ben; retire anna; meet anna station; crash anna; meet anna ben; status

   After "rejoins from a snapshot", this prints "no sync with a retired device", while `status`
   shows everyone as active. Anna is cut off until somebody brings her the news again. It's the
   reverse of matter 4 above. Should `status` show that a device believes itself retired?
4. **A season's script doesn't end as its report does.** `season` lists 4 disputed notes. Replaying
   `season --script` with `disputes station` added lists 2, since the script leaves out the last
   calls at the station. The lists differed for 159 of seeds 1 to 200. Should it include them?
5. **One seed doesn't compare two policies on the same patrols.** `season` has 275 entries and 220
   contacts, and `season --retire-after 999` has 272 and 228. The notes differed for 162 of seeds 1
   to 200. So some of what seems to be the cost of not retiring is chance.

### On the first review
The owner's ticket for disputes (`git show ef50080:TICKET.md`) has already ruled on part of it.
"Huge logs needn't get faster" bears on its bug. "A deletion cancels every note that crossed it"
answers its matter 3. "A note never has an earlier day than the one it replaces" is the rule behind
its matter 1.

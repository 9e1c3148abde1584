# Notes

## Open questions
None.

## Rules that must always hold
1. An entry leaves a log only when every active device is known to hold it. Disputes never hold
   that up.
2. No device is ever believed to hold an entry that it could lose in a crash, or never had.
3. Neither trimming nor holding a settlement ever changes the conditions that a device reports.
4. Devices that hold the same entries report the same conditions, list the same disputes and print
   the same tally under their own names, whatever was trimmed, and whether or not they rejoined
   from a snapshot.
5. Once the active devices have all met and heard that the others have, they hold the same entries,
   and their logs are empty.
6. No note is lost, except to a later note or a deletion, and none is lost unseen. Each open note is
   reported, is listed as disputed, or gives way to a reported note with the same condition or a
   later day.
7. A closed note is never disputed again while the device holds what closed it.
8. Each note is counted once, however often it was sent, and whatever crashed. A tally's heading
   gives the number of notes that the device holds, and every count shown is exact.
9. What a summary keeps for a site may grow with the fleet, but never with the number of entries
   written.
10. Only the station's order retires a device, and it comes back only from a snapshot.
11. A retired device that returns hands over its unshared notes, and revives nothing that was
    deleted.
12. Once a contact has ended in step, no crash makes either device forget a retirement or
    readmission that it then knew of.
13. For any options, replaying a season's script ends with the same status and disputed notes as
    the season's own report.

## Other rules

### Notes and deletions
- The fleet is fixed from the start. The station can write notes too, and can't be retired.
- A fence and a waterhole with the same name are two sites.
- A new note replaces the one that its writer's device reported, and takes that note's day if the
  writer's clock is behind it, however far.
- Of two notes that crossed, the later day's stands. On the same day it's the one at the end of the
  longer chain of notes that each replaced the last, since the site's last deletion. Other notes
  that its writer held don't count. If the chains are as long, it's that of the device named later.
- A deleted site keeps a line in the summary for good. A ranger who has heard of all of its
  deletions can note it again, and so bring it back.
- Settlements that cross all count.

### Saving, retiring and rejoining
- A device saves when it writes or gives an order, and on its turn to speak, even if it then won't.
  It also saves on taking a message that brings it news of any retirement or readmission, unless it
  crashes on reading that message. A crash loses what it has received since it last saved.
- A ranger who knows that a device is retired won't sync with it. One who hasn't heard yet still
  does, and the notes that pass that way count.
- A device that knows it's retired won't sync with a ranger, unless that ranger brings news of its
  readmission.
- If the station gains entries between its snapshot and the device's answer, it sends a new
  snapshot before it readmits the device.
- A retired device can go on writing notes and settling, even partway through rejoining.

### What's printed
- Reports, disputes and tallies all list sites in one order: fences first, and then by the bytes of
  their names. A site's disputed notes go by writer, in the order named.
- Where a tally has to choose between conditions with equal counts or of equal length, they're
  ordered as sites' names are. Length is counted in bytes.
- A count of notes or entries has commas from 1,000 up in a heading, a tally or a handover.
- Devices that hold up as many entries are listed in the order they were named, the station first.
- A stray comment is reported before any other mistake on its line, even on a second `rangers` line.
- Only `note` refuses a site's name that begins with a quote, and only if the line has no other
  mistake.

### Seasons
- A device goes missing in the first quarter, and writes notes for three more days. It's retired
  only if it's still missing after `--retire-after` days.
- `--breaks` applies to the contacts that `--crashes` spares. Either mishap is set for one of the
  first three messages, so a contact that ends sooner escapes it.
- A season's script has `status` and `report station` after its last day, and then the heading
  `# last calls at the station`, even if nobody is within reach. The calls go in rounds, in the
  order named, with no `day` line or news.

# Notes

## Open questions
None.

## Rules that must always hold
1. An entry leaves a log only when every active device is known to hold it.
2. No device is ever believed to hold an entry that it could lose in a crash, or never had.
3. Trimming never changes the conditions that a device reports.
4. A retired device that returns hands over its unshared notes, and revives nothing that was deleted.
5. Only the station's order retires a device, and it comes back only from a snapshot.
6. No note is lost, except to a later note or a deletion. Once the active devices have all met and
   heard that the others have, they report the same, and their logs are empty.
7. No note is lost unseen. Each open note is reported, is listed as disputed, or gives way to a
   reported note with the same condition or a later day.
8. Devices that hold the same entries list the same disputes, whatever was trimmed, and whether or
   not they rejoined from a snapshot.
9. Holding a settlement never changes the conditions that a device reports, and a closed note is
   never disputed again while the device holds what closed it.
10. Disputes never hold up trimming. What a summary keeps for a site may grow with the fleet, but
    never with the number of entries written.
11. Each note is counted once, however often it was sent, and whatever crashed. A tally's heading
    gives the number of notes that the device holds, and every count shown is exact.
12. Devices that hold the same entries print the same tally under their own names, whatever was
    trimmed, and whether or not they rejoined from a snapshot.
13. Once a contact has ended in step, no crash makes either device forget a retirement or
    readmission that it then knew of.
14. For any options, replaying a season's script ends with the same status and disputed notes as
    the season's own report.

## Other rules
- The fleet is fixed from the start. The station can write notes too, and can't be retired.
- A site is its kind and its name, exactly as spelled. A new note replaces the one that its writer
  saw, and takes that note's day if the writer's clock is behind it, however far.
- Of two notes that crossed, the later day's stands. On the same day it's the one that follows more
  notes since the site's last deletion, and then that of the device named later.
- A deletion cancels every note on its site whose writer hadn't heard of it, even a later one, and
  whether or not that writer was retired. A deleted site keeps a line in the summary for good.
- A ranger who has heard of all of a site's deletions can note it again, and so bring it back.
- A note is open on a device until that device holds a note or deletion on the same site whose
  writer already held it, or a settlement that closed it.
- An open note is disputed if the device reports nothing on its site, or reports a different
  condition whose day isn't later. Conditions are compared exactly, and days as they're shown.
- A settlement closes just the notes that its device lists as disputed on that site at that moment.
  Any device can settle, even a retired one. It's one entry, and settlements that cross all count.
- Disputes are listed by kind (fences first, as in a report), then site, then writer in the order
  named. A season ends with the station's list, and its warden settles nothing.
- A tally counts a note even if it was replaced, cancelled or settled, and a deleted site keeps its
  rows. Deletions and settlements aren't counted. Any device can tally, and that changes nothing.
- A tally's sites come in a report's order. Within a site the highest count comes first, and equal
  counts go by condition, ordered as sites' names are. Conditions are compared exactly.
- A site with more than 300 different conditions has rows for the 300 shortest, by bytes and then in
  the order of names. A line below the table says how many of its notes aren't listed.
- A count of notes, disputed or tallied, has commas from 1,000 up, as a handover's count does.
- A device saves when it writes or gives an order, and on its turn to speak, even if it then won't.
  It also saves on taking a message that brings it news of any retirement or readmission, unless it
  crashes on reading that message. A crash loses what it has received since it last saved.
- A ranger who knows that a device is retired won't sync with it. One who hasn't heard yet still
  does, and the notes that pass that way count.
- A device that knows it's retired won't sync with a ranger, unless that ranger brings news of its
  readmission.
- Rejoining needs no order: a retired device is readmitted once it has installed a snapshot.
- A retired device can go on writing notes, even partway through rejoining.
- If the station gains entries between its snapshot and the device's answer, it sends a new snapshot
  before it readmits the device.
- A stray comment is reported before any other mistake on its line, even on a second `rangers` line.
- Only `note` refuses a site's name that begins with a quote, and only if the line has no other
  mistake. `delete` and `settle` just find nothing on such a site.
- In a season, a device goes missing in the first quarter, and writes notes for three more days. It's
  retired only if it's still missing after `--retire-after` days.
- A season's script has `status` and `report station` after its last day. Then come `# last calls at
  the station`, three rounds of calls in the order named, `status` and `disputes station`. The calls
  have no `day` line or news, and their heading is there even if nobody is within reach.
- `--breaks` applies to the contacts that `--crashes` spares. Either mishap is set for one of the
  first three messages, so a contact that ends sooner escapes it.
- Devices that hold up as many entries are listed in the order they were named, the station first.

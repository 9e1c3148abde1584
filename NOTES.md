# Notes

## Open questions
- **Does a note that nobody else has seen revive a deleted site?** The spec forbids "reviving
  anything that was deleted". We take the strict reading: a deletion cancels every note on its site
  whose writer hadn't heard of that deletion, even a later note, and whether or not the writer was
  retired. So if Anna and Ben each delete a fence on day 1, and Ben notes it as cut on day 50 before
  he has heard from her, his note vanishes when they meet, and nobody is told. A deleted site also
  keeps one small marker in the summary for good. The alternative is to let a note stand if it's
  dated after the deletion, which trusts the clocks and lets a lost device bring a site back.
- **Does rejoining need an order too?** The spec only asks for one to retire a device. We readmit a
  retired device as soon as it has met the station and installed its snapshot. So a stolen handheld
  can't be shut out for good. The alternative is a `readmit` order.
- **What should one wrong clock do to a site?** A note never has an earlier day than the one that it
  replaces. So after a note dated day 900, every later one on that site is shown as day 900, and of
  two that cross, the more revised stands: "down", noted twice on day 10, beats "mended" on day 20.
  Deleting the site clears that. The alternative is to keep the writer's own day as well, to show
  and to break such ties.
- **Are 500 rangers enough?** The spec gives no size. We refuse more, since 500 take 2 GB to
  simulate and 1,000 would take 16 GB. The limit is `max_rangers` in src/network.stet.

## Rules that must always hold
1. An entry leaves a log only when every active device is known to hold it.
2. No device is ever believed to hold an entry that it could lose in a crash, or never had.
3. Trimming never changes the conditions that a device reports.
4. A retired device that returns hands over its unshared notes, and revives nothing that was deleted.
5. Only the station's order retires a device, and it comes back only from a snapshot.
6. No note is lost, except to a later note or a deletion. Once the active devices have all met and
   heard that the others have, they report the same, and their logs are empty.

## Other rules
- The fleet is fixed from the start. The station can write notes too, and can't be retired.
- A site is its kind and its name, exactly as spelled. A new note replaces the one that its writer
  saw, and takes that note's day if the writer's clock is behind it.
- Of two notes that crossed, the later day's stands. On the same day it's the one that follows more
  notes since the site's last deletion, and then that of the device named later.
- A ranger who has heard of all of a site's deletions can note it again, and so bring it back.
- A device saves when it writes or gives an order, and on its turn to speak, even if it then won't.
  A crash loses what it has received since, which may be the news of a retirement.
- A ranger who knows that a device is retired won't sync with it. One who hasn't heard yet still
  does, and the notes that pass that way count.
- A device that knows it's retired won't sync with a ranger, unless that ranger brings news of its
  readmission.
- A retired device can go on writing notes, even partway through rejoining.
- If the station gains entries between its snapshot and the device's answer, it sends a new snapshot
  before it readmits the device.
- In a season, a device goes missing in the first quarter, and writes notes for three more days. It's
  retired only if it's still missing after `--retire-after` days.
- `--breaks` applies to the contacts that `--crashes` spares. Either mishap is set for one of the
  first three messages, so a contact that ends sooner escapes it.
- Devices that hold up as many entries are listed in the order they were named, the station first.

# Notes

## Open questions
- **Does a note that nobody else has seen revive a deleted site?** The spec forbids "reviving
  anything that was deleted". We take the strict reading: a deletion cancels every note on its site
  whose writer hadn't heard of that deletion, even a later note, and whether or not the writer was
  retired. The price is that a deleted site keeps one small marker in the summary for good.
- **Does rejoining need an order too?** The spec only asks for one to retire a device. We readmit a
  retired device as soon as it has met the station and installed its snapshot.

## Rules that must always hold
1. An entry leaves a log only when every active device is known to hold it.
2. No device is ever believed to hold an entry that it could lose in a crash, or never had.
3. Trimming never changes the conditions that a device reports.
4. A retired device that returns hands over its unshared notes, and revives nothing that was deleted.
5. Only the station's order retires a device, and it comes back only from a snapshot.
6. No note is lost: once the active devices have all met, they report the same, and their logs are
   empty.

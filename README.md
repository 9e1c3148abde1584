# patrol

Rangers note the condition of waterholes and fences on small handhelds, which sync whenever patrols
meet. A handheld can't keep every note for ever, but it mustn't drop one that another still needs,
and a lost handheld mustn't keep the rest waiting for good.

This project has the rules that each device follows to get that right. It also has a simulated
network, in which contacts break and devices crash, and a command that drives it. The command shows
how much each device is keeping, and who is blocking cleanup.

## A first example

Each device keeps recent notes in its *log*. Once it knows that all the others have a note, it moves
that note into its *summary*, which has one line for each waterhole or fence. Here a lost handheld
blocks that cleanup, is retired, and rejoins:

```sh
stet build
tmp/main run - <<'END'
rangers anna ben

# Ben makes a note and loses his handheld, so it never gets Anna's note.
note ben fence north cut
note anna waterhole okau dry
meet anna station
status

# The station writes the handheld off, and tells Anna.
retire ben
meet station anna
status

# It's found.
meet ben station
report station
END
```

It prints:

```text
anna meets station: in step after 2 messages
device   standing  log  summary  waiting for
station  active      1        0  ben 1
anna     active      1        0  ben 1
ben      active      1        0  station 1, anna 1

station meets anna: in step after 1 message
device   standing  log  summary  waiting for
station  active      0        1  -
anna     active      0        1  -
ben      retired     1        0  station 1, anna 1

ben meets station: in step after 4 messages; ben hands over 1 entry and rejoins from a snapshot
station reports:
fence      north  cut  ben, day 1
waterhole  okau   dry  anna, day 1
```

In the first table, the station and Anna each keep her note in their logs, because they're waiting
for Ben to get it. In the second, Ben is retired, so they have moved it into their summaries. When
his handheld is found, it hands over the note that nobody else had. In return it gets a copy of the
station's log and summary, called a *snapshot*, and is active again.

## How it works

- A *device* is a ranger's handheld or the station, and a *site* is a waterhole or a fence.
- An *entry* is one thing that a device wrote. It's a note of a site's condition, the deletion of a
  site, or the settlement of a dispute.
- A *contact* is a meeting of two devices, in which each sends the entries that the other may lack.
  Each also sends its *table* of who is known to hold what, so that news travels secondhand.
- A *log* holds whole entries, ready to be passed on. A *summary* holds only what's still needed of
  older ones: each site's latest state, its notes that could be disputed, and its tally. To *trim*
  is to move entries from the log to the summary.
- To *retire* a device is to write it off, by an order of the station. Nobody who has heard of the
  order waits for that device any longer. A device that isn't retired is *active*.
- A retired device that's found has to meet the station. First it makes a *handover*, in which it
  gives the station all the entries that the station lacks. The station answers with a *snapshot*,
  which is a copy of its own log and summary, since what the device missed may have been trimmed
  everywhere. Once the device has taken that, the station *readmits* it.
- A device *saves* its state at certain moments, and after a crash it restarts from its last save.

For each site, a device reports the latest note that it holds and that isn't cancelled. A deletion
cancels every note on its site whose writer hadn't heard of it, even a later note, and whether or
not that writer was retired. So a handheld that comes back can't revive a site that was deleted.

## Playing a season

`season` plays random patrols, with broken contacts, crashes and lost devices:

```sh
tmp/main season
```

It shows the size of each log as the days pass, and who is holding up the station's cleanup. These
are only the first lines of its output:

```text
Entries in each device's log
day  station  anna  ben  selma  johannes  ndapewa  station waits most for  news
  7       15     5   13     14        16       16  anna 15
 11        6     5    5      4        13        5  selma 6                 johannes goes missing
 14        9    10   12      9        15       12  johannes 9
 21       24    29   33     33        15       33  johannes 24
 28       43    51   48     48        15       51  johannes 43
 32        7    55   59     59        15       54  selma 7                 johannes is retired
 35        9     8   11     11        15        9  anna 9
```

After the last day, every ranger within reach calls at the station, in three rounds. The output ends
with the status and the station's disputed notes, since the warden of a season settles nothing.

`tmp/main season --help` lists the options. This season is a rougher one, in which the lost device
is never retired:

```sh
tmp/main season --retire-after 999 --breaks 40 --crashes 20
```

With `--script`, a season prints its steps as a script, which you can edit or replay. The script
includes the last calls, and then `status` and `disputes station`, so a replay ends as the season
does:

```sh
tmp/main season --seed 7 --script | tmp/main run -
```

## Writing a script

`tmp/main run FILE` follows a script, and `tmp/main run -` reads one from standard input. There's a
longer story to try in examples/lost-handheld.txt. A script has one step on each line, and a line
that starts with `#` is a comment.

| Step | What it does |
|-|-|
| `rangers NAME...` | Comes first. There's also a device called `station`. |
| `day N` | Sets the clocks, which start at day 1. |
| `note DEVICE waterhole SITE CONDITION...` | Notes a condition, in any words. `fence` works the same way. |
| `delete DEVICE waterhole SITE` | Deletes a site that the device has a note on. |
| `settle DEVICE waterhole SITE` | Accepts what the device reports on a site where it has a dispute. |
| `meet A B` | A and B sync. They send messages in turn, starting with A, or with B if A won't speak. |
| `meet A B break N` | The link fails once N messages have arrived. |
| `meet A B crash N` | Whoever takes message N crashes on reading it. One that's turned away doesn't count. |
| `crash DEVICE` | The device restarts from what it last saved. |
| `retire DEVICE` | The station writes the device off. The order spreads as devices meet. |
| `status` | Shows each log's size, and whom each device is waiting for, on how many entries. |
| `report DEVICE` | Shows the conditions that the device reports, and names any disputed sites. |
| `disputes DEVICE` | Lists the device's disputed notes. |
| `tally DEVICE` | Counts how often each condition was noted on each site, in the notes that the device holds. |

### Mistakes

If an option or a script is wrong, the command prints only the mistake, and exits with 2. If its
output can't be written, it exits with 3. Two mistakes are easy to make:

- A comment needs a line of its own. In a step, a word that is just `#` is a mistake, and so is a
  ranger's name that begins with `#`. A site `#Khoadi` and a condition `post #12 down` are fine.
- A site's name is one word, such as `east-gate`, so `fence east gate cut` is a note on `east`.
  Quotes don't join words, and a note whose site's name begins with `"`, `'`, `“` or `‘` is a
  mistake.

## Disputes

Two entries *cross* if neither writer held the other's. When they disagree, the note that loses is
shown as disputed until somebody deals with it. Here Ben's note on the boma crosses Anna's deletion,
and they disagree about the north fence on the same day:

```sh
tmp/main run - <<'END'
rangers anna ben
note anna fence boma sagging
meet anna ben
day 2
note ben fence boma down
delete anna fence boma
day 3
note anna fence north cut
note ben fence north intact
meet anna ben
meet ben station
report station
disputes station
END
```

It prints:

```text
anna meets ben: in step after 2 messages
anna meets ben: in step after 3 messages
ben meets station: in step after 2 messages
station reports:
fence  north  intact  ben, day 3
disputed: fence boma, fence north

station has 2 disputed notes:
fence  boma   down  ben, day 2   against a deletion
fence  north  cut   anna, day 3  against intact (ben, day 3)
```

`settle station fence boma` accepts the deletion. To side with Anna about the north fence, write her
note again: `note station fence north cut`. Either is one entry, which spreads as devices meet. Any
device can settle, even a retired one.

The exact rule has two parts. A note is *open* on a device until that device holds an entry that
*closes* it. That's a note or deletion on the same site whose writer already held it, or a
settlement of it. An open note is *disputed* if the device reports nothing on its site, or reports a
different condition whose day isn't later. Conditions are compared exactly, and days as they're
shown.

A settlement closes only the notes that its device lists on that site at that moment. A note that
arrives later can still be disputed, and so can one that gave way to a note which is then replaced
or cancelled. Disputes don't hold up trimming: for each site, the summary keeps at most one open
note by each device.

## Tallies

`tally` shows which fence keeps being cut, and which waterhole keeps running dry:

```sh
tmp/main run - <<'END'
rangers anna
note anna fence north cut
note anna fence north mended
note anna fence north cut
note anna waterhole goas dry
note station waterhole goas dry
note station fence north cut
meet anna station
tally station
END
```

It prints:

```text
anna meets station: in step after 3 messages
station has counted 6 notes:
fence      north  cut     3 notes
fence      north  mended  1 note
waterhole  goas   dry     2 notes
```

Any device can tally, even a retired one, and doing so changes nothing. It counts the notes that it
holds, whether or not they've been trimmed. A note counts even if it has since been replaced,
cancelled or settled, and a deleted site keeps its rows. Deletions and settlements aren't counted.

Sites come in a report's order, each with its highest count first. Conditions are compared exactly,
so `Dry` isn't `dry`.

## Limits

**Size and speed**
- There can be at most 500 rangers. Memory grows with the cube of the fleet, and that many take
  2 GB. A season of 200 takes 10 seconds and 210 MB, and ten years of 5 take under a second.
- Each save copies the device's whole log and summary, so a run slows as they grow. Noting and
  syncing 10,000 different sites takes 8 seconds.
- A lost device that's never retired makes the logs grow without end. With 5 rangers, ten years of
  that take a second, and twenty take 5 seconds. With 30 rangers, ten years take minutes.
- A condition can be any words, but a site's summary mustn't grow without end. So a site with more
  than 300 different conditions has rows in a tally only for the 300 shortest. Their counts are
  still exact, and so is the heading. A line below the table accounts for the rest, as in
  `not listed: 12 more notes on waterhole goas`.

**Reading the output**
- Names are compared exactly, even in how an accent is encoded. So two sites that look alike may be
  different.
- `status` shows each device's standing as the station knows it, which the others may not have
  heard.
- A rejoining that's cut short needs another contact. The station may already call the device
  active, while the device still takes itself for retired.
- A handover includes the retired device's deletions and settlements as well as its notes. They take
  effect like any others, though the contact only says how many entries were handed over.
- One seed can give different patrols under different options. So if two seasons differ only in
  `--retire-after`, some of the difference between their reports may still be chance.

## What's proved

`stet prove` shows that these hold for every history, and not just for the ones that a test tries.
They hold however messages are lost, delayed, repeated or reordered, and whenever devices crash.

**Trimming**
- A device trims exactly the entries that its own table says every active device holds.
- Whatever a device has trimmed has been saved by every other active device, even one that has
  rejoined without its knowing.
- A table says that another device holds an entry only if that device has saved it.
- Trimming never panics, and never changes the conditions that a device reports.

**Notes and deletions**
- A note or a deletion is saved by its writer at once, and is never changed or lost there. Every log
  and message holds the very entries that were written, and a device's log and summary together say
  just what they would if nothing had been trimmed.
- A device reports its own note as soon as it's written. It can delete any site that it reports, and
  no other, and then reports nothing there.
- A device that takes a message keeps all that it held, and gains all that the sender held. That
  goes for a handover too, and for a device that gives up its own summary for a snapshot's.
- Once a device holds a deletion, that cancels every note on the site whose writer hadn't heard of
  it, even a later one. So no such note revives the site, whether by a handover or by a snapshot.
- For each site, a device reports the latest note that it holds and that isn't cancelled. If there's
  none, it reports nothing there.
- Two devices that hold the same entries report the same.

**Disputes**
- A note or a deletion closes just the notes on its site that its writer held.
- No open note is lost unseen, except to a reported note with the same condition or a later day. A
  device lists all its other open notes as disputed, and nothing else.
- Two devices that hold the same entries list the same notes, whatever was trimmed, and whether or
  not they rejoined from a snapshot.
- Any device can settle a site where it has a dispute, and no other site. The settlement is saved at
  once. Of the device's open notes it closes just the disputed ones on that site, and it closes no
  note that the device lacks.
- Holding a settlement never changes the conditions that a device reports, and a device never lists
  a note while it holds what closed it.
- A summary never keeps two different open notes on a site by the same writer.

**Tallies**
- A device's tally counts each note that it holds exactly once, and no deletion or settlement. That
  goes for its total, each site's total and each row.
- Each condition in those notes has one row on its site, up to a limit. Past the limit, the rows go
  to the shortest conditions, however often the others were noted.
- Two devices that hold the same entries have the same totals and rows, whatever was trimmed, and
  whether or not they rejoined from a snapshot.
- For each site, a summary's tally keeps no more than a fixed number of conditions.

**Retiring and rejoining**
- Only an order retires a device, and only the one that it names. No message, crash or note does.
- A device is readmitted only once it knows that it was retired, and only a snapshot can tell it so.
- The station never refuses a handover.

**Contacts**
- A contact ends within four messages. It never panics, unless it hands over more entries than a
  64-bit number can count.
- One that finishes ("in step") leaves both devices with the same entries and the same table, in
  which both are active. From then on, no crash makes either forget a retirement or a readmission
  that it knew of. A crash can still lose news of who holds what.
- In one that's turned away ("no sync"), neither device gains an entry or any news.
- With no break or crash, it always finishes if it's with the station, or if neither ranger has
  heard that either is retired. So one such contact with the station brings a retired device back.

**Where the proofs stop**
- They assume that a save and a message are each all or nothing, and that no device lies.
- "Latest" and "a later day" go by the day shown on a note, which may not be when it was written.
  Which day a note gets, and how ties are broken, is only tested. If a clock was ahead, an older
  note can win over a newer one that crossed it, and no dispute is shown.
- Reading a script, playing a season and all printed text are only tested, apart from a proof that
  no fleet has more rangers than the limit.
- Outside trimming and contacts, indexes and overflow are checked at run time.

## What's only tested

Random histories are compared, step by step, with two models that never trim or merge. One drives
the network a message at a time, with late and repeated messages. The other follows a script's own
lines, and predicts every character that a contact, `status`, `report`, `disputes` and `tally`
print. They check:

- which day a note gets, and which of two crossed notes is the later
- the order of disputed notes, and that none is listed or kept twice
- the order of a tally's rows, that their limit is 300, and the line for notes that aren't listed
- what a crash loses, and that a device trims as soon as it can, even as it restarts
- who is blocking, on how many entries, and how many entries a device hands over
- that once all have met the station three times, they are active, agree and have empty logs

A season's steps are tested against each of its options, and its whole report against a replay of
its script. With random options, a replay has to end with the report's status and disputed notes.
Stray comments and quoted names are tested on random lines, and other mistakes by examples. The
three scripts on this page are run, and have to print what's shown.

## Where things are

These modules are in src/, each with its tests beside it if it has any:

| Module | What it has |
|-|-|
| `device` | The rules that each device follows. |
| `entries` | What an entry is, and which notes it closes. |
| `journal` | A device's log and its summary, and trimming. |
| `summary` | The summary, whose three parts come from `sites`, `open_notes` and `tally`. |
| `disputes` | Which open notes are disputed. |
| `knowledge` | The table of who holds what, and who is retired. |
| `network` | The simulated fleet, with its saves, crashes and messages, and the claims about it. |
| `guarantees` | What follows from those claims for reports, disputes and tallies. |
| `history` | A record of every entry, which exists only in proofs. |
| `contact` | One meeting of two devices. |
| `simulation`, `script`, `season`, `view`, `main` | The command, and all that it prints. |

The lemmas are in src/proofs/, and the searches that `stet prove` saved are in proofs/found/. To
check a change, run `stet prove` and `stet test --scripts`. NOTES.md has the rules that must always
hold, and the decisions that the spec left open.

# patrol

Rangers note the condition of waterholes and fences on handhelds that sync whenever patrols meet.
Each device keeps a table of who holds what, learned partly secondhand, and folds the entries that
every active device holds into a summary with one line for each site. The station can retire a lost
device, so that nobody waits for it. If it's found, it hands its unshared notes to the station and
rejoins from a snapshot.

This project has the rules that each device follows, a simulated network, and a command to drive it.

## Running it

    stet build
    tmp/main season
    tmp/main season --retire-after 999 --breaks 40 --crashes 20
    tmp/main run examples/lost-handheld.txt
    tmp/main season --seed 7 --script | tmp/main run -

`season` plays random patrols, with broken contacts, crashes and lost devices. `season --help` lists
its options. It shows the size of each log, and who is holding up the station's cleanup:

    day  station  anna  ben  selma  johannes  ndapewa  station waits most for  news
     11        6     5    5      4        13        5  selma 6                 johannes goes missing
     28       43    51   48     48        15       51  johannes 43
     32        7    55   59     59        15       54  selma 7                 johannes is retired
     35        9     8   11     11        15        9  anna 9

`run` follows a script, with one step on each line. A line that starts with `#` is a comment.

| Step | What it does |
|-|-|
| `rangers NAME...` | Comes first. There's also a device called `station`. |
| `day N` | Sets the clocks, which start at day 1. |
| `note DEVICE waterhole SITE CONDITION...` | Notes a condition, in any words. `fence` works the same way. |
| `delete DEVICE waterhole SITE` | Deletes a site that the device has a note on. |
| `meet A B` | A and B sync. They send messages in turn, starting with A. |
| `meet A B break N` | The link fails once N messages have arrived. |
| `meet A B crash N` | Whoever receives message N crashes on reading it. |
| `crash DEVICE` | The device restarts from what it last saved. |
| `retire DEVICE` | The station writes the device off. The order spreads as devices meet. |
| `status` | Shows each log's size, and whom each device is waiting for, on how many entries. |
| `report DEVICE` | Shows the conditions that the device reports. |

A wrong option or script exits with 2, and prints only the mistake. Ten years of 5 rangers take under
a second, and a season of 200 takes 15 seconds and 200 MB. Memory grows with the cube of the fleet.

## What's proved

These hold however messages are lost, delayed, repeated or reordered, and whenever devices crash:

- Trimming removes exactly the entries that every active device is known to hold, by the trimmer's
  own table.
- Whatever has left a log has been saved by every other active device, even one whose readmission
  the trimmer hasn't heard of. No table credits another device with an entry that it hasn't saved.
- Trimming never changes the conditions that a device reports.
- The station never refuses a handover, and then holds all that the sender held.
- Taking a handover or a snapshot, like any other message, brings a deleted site back only if it
  includes a note whose writer had heard of all the site's deletions that were known there.
- No message retires a device. The station readmits one only after that device has heard of its
  retirement, which it can hear only from a snapshot.

The proofs measure what a device holds, and which deletions it has heard of, by a count for each
author. They assume that a save and a message are each all or nothing, and that no device lies.

## What's only tested

Long random histories are compared, step by step, with a model that never trims. That checks that the
counts stand for the right entries, that no note is lost, which note stands, and who is blocking. It
also checks that the devices agree and their logs empty once all have met the station. Contacts,
scripts, seasons and the printed tables have tests too, and no proofs.

## Where things are

In src/, `device` has the rules, and is built from `sites` (merging notes), `journal` (the log and
summary) and `knowledge` (the table). `network` adds flash, crashes and messages in the air, and has
the claims about the whole fleet. The rest drives it. NOTES.md has the decisions that the spec left
open.

// Every entry that was ever written, for the models in network.tests and plain_fleet.tests. It's
// written from the rules in README.md and NOTES.md, and never trims or merges. A device holds a set
// of its positions.
import ./sites { DeviceId, Note, Site }

pub data Written {
  author: DeviceId,
  site: Site,
  seen: Set<Int>,              // The entries that its author held.
  note: Note?,                 // None for a deletion or a settlement.
  settles: List<Int>? = none,  // The notes that it closes, if it's a settlement.
}

pub data Ledger { entries: List<Written> = [] }

// Of the notes that were written knowing every deletion of the site, the latest stands.
pub fn Ledger.standing(self, held: Set<Int>, site: Site) -> Note? {
  about = held.filter(at => @entries[at].site == site and @entries[at].settles is none)
  deletions = about.filter(at => @entries[at].note is none)
  informed = about.filter(at => deletions.all(deletion => @entries[at].seen.has(deletion)))
  informed
    .filter_map(at => @entries[at].note)
    .max_by(note => (note.day, note.revision, note.author))
}

// For two entries on the same site.
fn Written.closes(self, at: Int) -> Bool {
  if @settles is some(settled) { settled.has(at) } else { @seen.has(at) }
}

pub fn Ledger.open(self, held: Set<Int>, site: Site) -> List<Int> {
  about = held.filter(at => @entries[at].site == site).keys()
  about.filter(at => {
    @entries[at].note is not none and not about.any(other => @entries[other].closes(at))
  })
}

pub fn Ledger.disputed(self, held: Set<Int>, site: Site) -> List<Int> {
  reported = @standing(held, site)
  @open(held, site).filter(at => {
    note = @entries[at].note else panic("only a note is open")
    match reported {
      none => true
      some(other) => not (other.condition == note.condition or other.day > note.day)
    }
  })
}

pub fn Ledger.notes(self, positions: [Int]) -> List<Note> {
  positions.filter_map(at => @entries[at].note)
}

// How many of the notes on a site have each condition, with no limit on the conditions.
pub fn Ledger.times_noted(self, held: Set<Int>, site: Site) -> Map<Text, Int> {
  var times = Map<Text, Int>()
  for at in held {
    if @entries[at].site == site and @entries[at].note is some(note) {
      times.increment(note.condition.value)
    }
  }

  times
}

// Returns the new entry's position. With no condition, it's a deletion.
pub fn Ledger.write(
  edit self,
  author: DeviceId,
  seen: Set<Int>,
  site: Site,
  condition: Text?,
  today: Int,
) -> Int {
  replaced = @standing(seen, site)
  day = max(today, replaced?.day else today)
  revision = (replaced?.revision else -1) + 1
  note = condition.map(words => Note { day, revision, author, condition: Frozen.of(words) })
  @entries.push(Written { author, site, seen, note })
  @entries.size - 1
}

// Returns the new entry's position.
pub fn Ledger.settle(edit self, author: DeviceId, seen: Set<Int>, site: Site) -> Int {
  @entries.push(Written { author, site, seen, note: none, settles: @disputed(seen, site) })
  @entries.size - 1
}

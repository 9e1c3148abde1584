// Which open notes the warden needs to see.
import ./entries { Entry, includes }
import ./journal { Journal }
import ./open_notes { OpenNotes }
import ./sites { Note, Site }

// Whether an open note is disputed, on a device that has `reported` on the same site.
fn is_disputed(note: Note, reported: Note?) -> Bool {
  standing = reported else return true
  standing.condition != note.condition and standing.day <= note.day
}

// Those of one site's open notes that are disputed.
pub fn among(open: [Frozen<Entry>], reported: Note?) -> List<Frozen<Entry>> {
  claim every entry: Frozen<Entry> {
    includes(result, entry)
      == (includes(open, entry) and entry.action is :note(_) and not gives_way(entry, reported))
  }

  open.filter(entry => entry.note() is some(note) and is_disputed(note, reported))
}

pub spec fn gives_way(entry: Frozen<Entry>, reported: Note?) -> Bool {
  entry.state().note is some(note)
    and reported is some(shown)
    and (shown.condition == note.condition or shown.day > note.day)
}

spec fn is_in(disputes: Map<Site, List<Frozen<Entry>>>, entry: Frozen<Entry>) -> Bool {
  disputes.get(entry.site) is some(notes) and includes(notes, entry)
}

// The disputed notes on each site that has any, in no particular order.
fn by_site(open: OpenNotes, conditions: Map<Site, Note>) -> Map<Site, List<Frozen<Entry>>> {
  // An open note is left out only if the device reports the same condition, or a later day.
  claim every entry: Frozen<Entry> {
    is_in(result, entry) == (open.has(entry) and not gives_way(entry, conditions.get(entry.site)))
  }

  claim every site, notes in result {
    notes.size > 0 and every entry in notes { entry.site == site }
  }

  var disputes = Map<Site, List<Frozen<Entry>>>()
  for site, notes in open.by_site.value {
    invariant every entry: Frozen<Entry> {
      is_in(disputes, entry)
        == (not _rest.has(entry.site)
          and open.has(entry)
          and not gives_way(entry, conditions.get(entry.site)))
    }

    disputed = among(notes.value, conditions.get(site))
    if not disputed.is_empty() { disputes[site] = disputed }
  }

  disputes
}

// What a device reports, and what it lists as disputed.
pub data Findings { conditions: Map<Site, Note>, disputed: Map<Site, List<Frozen<Entry>>> }

pub spec fn Findings.lists(self, note: Frozen<Entry>) -> Bool { is_in(@disputed, note) }

pub fn findings(own: Journal) -> Findings {
  claim identical(result.conditions, own.conditions())
  claim every counts: List<Size> {
    every note: Frozen<Entry> {
      if own.ends_at(counts) {
        result.lists(note)
          == (own.leaves_open(counts, note)
            and not gives_way(note, result.conditions.get(note.site)))
      }
    }
  }

  conditions = own.conditions()
  Findings { disputed: by_site(own.open_notes(), conditions), conditions }
}

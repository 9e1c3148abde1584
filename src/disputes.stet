// Which open notes the warden needs to see.
import ./journal { Entry }
import ./open_notes { OpenNotes }
import ./sites { Note, Site }

// Whether an open note is disputed, on a device that has `reported` on the same site.
pub fn is_disputed(note: Note, reported: Note?) -> Bool {
  standing = reported else return true
  standing.condition != note.condition and standing.day <= note.day
}

// Those of one site's open notes that are disputed.
pub fn among(open: [Frozen<Entry>], reported: Note?) -> List<Frozen<Entry>> {
  open.filter(entry => entry.state.note is some(note) and is_disputed(note, reported))
}

// The disputed notes on each site that has any, in no particular order.
pub fn by_site(open: OpenNotes, conditions: Map<Site, Note>) -> Map<Site, List<Frozen<Entry>>> {
  var disputes = Map<Site, List<Frozen<Entry>>>()
  for site, notes in open.by_site.value {
    disputed = among(notes.value, conditions.get(site))
    if not disputed.is_empty() { disputes[site] = disputed }
  }

  disputes
}

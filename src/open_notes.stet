// A note is open until an entry closes it. Open notes are kept whether or not they stand, because
// any of them may come to be disputed. A site has at most one by each device.
import ./journal { Entry }
import ./sites { Site }

// Both levels are frozen, so a save copies nothing, and a fold copies only the sites' names.
pub type OpenNotes { pub readonly by_site: Frozen<Map<Site, Frozen<List<Frozen<Entry>>>>> }

pub fn OpenNotes.new() -> OpenNotes { OpenNotes { by_site: Frozen.of(Map()) } }

pub fn OpenNotes.on(self, site: Site) -> [Frozen<Entry>] {
  notes = @by_site.get(site) else return []
  notes.value
}

// Adds the notes among these entries, and drops those that the entries close, in any order.
pub fn OpenNotes.fold(edit self, entries: [Frozen<Entry>]) {
  for site, added in entries.group_by(entry => entry.site) {
    notes = Frozen.of(left_open(@on(site), added))
    @by_site.edit_value(by_site => by_site.set(site, notes))
  }
}

// What's open on a site that had the `open` notes, once more of its entries are `added`.
pub fn left_open(open: [Frozen<Entry>], added: [Frozen<Entry>]) -> List<Frozen<Entry>> {
  var closed = List<Size>()
  for at, entry in added {
    closed.grow_to(max(entry.closes_others.size, entry.author + 1), 0)
    closed[entry.author] = max(closed[entry.author], entry.closes_own)

    // Entries that were written together share this list, which is as long as the fleet is large.
    if at > 0 and entry.closes_others == added[at - 1].closes_others { continue }
    for author, count in entry.closes_others.value { closed[author] = max(closed[author], count) }
  }

  (open + added).filter(entry => entry.state.note is not none and not entry.is_among(closed))
}

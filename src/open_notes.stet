// A note is open until an entry closes it. Open notes are kept whether or not they stand, because
// any of them may come to be disputed. A site has at most one by each device.
import ./entries { Entry, furthest_reach, includes }
import ./sites { DeviceId, Site }

// Both levels are frozen, so a save copies nothing, and a fold copies only the sites' names.
pub type OpenNotes { pub readonly by_site: Frozen<Map<Site, Frozen<List<Frozen<Entry>>>>> }
  claim every site, notes in @by_site.value {
    every entry in notes.value { entry.site == site and entry.action is :note(_) }
  }

pub fn OpenNotes.new() -> OpenNotes { OpenNotes { by_site: Frozen.of(Map()) } }

pub fn OpenNotes.on(self, site: Site) -> [Frozen<Entry>] {
  notes = @by_site.get(site) else return []
  notes.value
}

pub spec fn OpenNotes.has(self, entry: Frozen<Entry>) -> Bool { includes(@on(entry.site), entry) }

// Whether `entry` is open once `added` has been folded into these notes.
pub spec fn OpenNotes.leaves_open(self, added: [Frozen<Entry>], entry: Frozen<Entry>) -> Bool {
  (@has(entry) or includes(added, entry))
    and entry.action is :note(_)
    and every other in added { not other.closes(entry) }
}

// Adds the notes among these entries, and drops those that the entries close, in any order.
pub fn OpenNotes.fold(edit self, entries: [Frozen<Entry>]) {
  claim every entry: Frozen<Entry> { @has(entry) == (old self).leaves_open(entries, entry) }

  groups = entries.group_by(entry => entry.site)
  prove every site, added in groups {
    every entry: Frozen<Entry> {
      includes(added, entry) == (entry.site == site and includes(entries, entry))
    }
  }

  for site, added in groups {
    invariant every entry: Frozen<Entry> {
      @has(entry)
        == if _rest.has(entry.site) {
          (old self).has(entry)
        } else {
          (old self).leaves_open(entries, entry)
        }
    }

    @fold_site(site, added)
  }
}

fn OpenNotes.fold_site(edit self, site: Site, added: [Frozen<Entry>]) {
  proved require every entry in added { entry.site == site }

  claim every entry: Frozen<Entry> {
    @has(entry)
      == if entry.site == site {
        (old self).leaves_open(added, entry)
      } else {
        (old self).has(entry)
      }
  }

  notes = Frozen.of(left_open(@on(site), added))
  @by_site.edit_value(by_site => by_site.set(site, notes))
}

// What's open on a site that had the `open` notes, once more of its entries are `added`.
pub fn left_open(open: [Frozen<Entry>], added: [Frozen<Entry>]) -> List<Frozen<Entry>> {
  claim every entry: Frozen<Entry> {
    includes(result, entry)
      == ((includes(open, entry) or includes(added, entry))
        and entry.action is :note(_)
        and every other in added { entry.position >= other.reach(entry.author) })
  }

  closed = furthest_reach(added)
  (open + added).filter(entry => entry.action is :note(_) and not entry.is_among(closed))
}

// All that a device remembers of the entries that have left its log. For each site, it may grow
// with the fleet, but never with the number of entries.
import ./entries { Entry, covers_entries }
import ./open_notes { OpenNotes }
import ./sites { Site, SiteState }
import ./tally { Tally }

pub type Summary {
  pub readonly states: Map<Site, SiteState> = Map(),     // For reports.
  pub readonly open_notes: OpenNotes = OpenNotes.new(),  // For disputes.
  pub readonly tally: Tally = Tally.new(),
}

pub fn Summary.new() -> Summary { Summary {} }

// Takes in entries that are leaving the log. They may come in any order, but each only once.
pub fn Summary.fold(edit self, entries: [Frozen<Entry>]) {
  claim has_merged(@states, entries, old @states)
  claim every entry: Frozen<Entry> {
    @open_notes.has(entry) == (old @open_notes).leaves_open(entries, entry)
  }

  claim @tally.has_counted(entries, old @tally)

  merge_into(edit @states, entries)
  @open_notes.fold(entries)
  @tally.fold(entries)
}

pub fn state_in(states: Map<Site, SiteState>, site: Site) -> SiteState {
  states.get(site) else SiteState {}
}

// Whether each site's state is all that `before` and the entries say about it, and no more.
pub spec fn has_merged(
  states: Map<Site, SiteState>,
  entries: [Frozen<Entry>],
  before: Map<Site, SiteState>,
) -> Bool {
  every site: Site {
    every bound: SiteState {
      bound.covers(state_in(states, site))
        == (bound.covers(state_in(before, site)) and covers_entries(bound, site, entries))
    }
  }
}

pub fn merge_into(edit states: Map<Site, SiteState>, entries: [Frozen<Entry>]) {
  claim has_merged(states, entries, old states)

  for entry in entries {
    if entry.written_state() is some(written) {
      edit state = states.get_or_insert(entry.site, SiteState {})
      state = state.merged(written)
    }
  }
}

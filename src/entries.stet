// What a device writes, and what its log and its messages are made of.
import ./sites { DeletedState, DeviceId, Note, NotedState, Site, SiteState }

// A note or a deletion carries the state in which its author left the site. A settlement only
// closes notes, and says nothing about the site's state.
pub type Action = note(NotedState) | deletion(DeletedState) | settlement

pub data Entry {
  author: DeviceId,
  position: Size,  // How many entries its author wrote before it.
  site: Site,
  action: Action,

  // It closes the site's notes among each author's first so many entries. For a note or a deletion,
  // that's all that its writer held. The writer's own count is kept apart, and is 0 in the list, so
  // that the entries written between two contacts can share one list.
  closes_own: Size,
  closes_others: Frozen<List<Size>>,
}

pub fn Entry.note(self) -> read Note? {
  if @action is :note(state) { state.note } else { none }
}

// The state in which the entry left its site, unless it's a settlement.
pub fn Entry.written_state(self) -> read SiteState? {
  match @action {
    :note(state) => state
    :deletion(state) => state
    :settlement => none
  }
}

// The same, so that one claim about merging can cover every entry. A blank state adds nothing.
pub spec fn Entry.state(self) -> SiteState {
  match @action {
    :note(state) => state
    :deletion(state) => state
    :settlement => SiteState {}
  }
}

// Whether this is one of each author's first `counts[author]` entries.
pub fn Entry.is_among(self, counts: [Size]) -> Bool {
  @author < counts.size and @position < counts[@author]
}

// How many of `author`'s first entries this one closes, if they're notes on its site.
pub spec fn Entry.reach(self, author: Int) -> Int {
  max(if author == @author { @closes_own } else { 0 }, @closes_others.get(author) else 0)
}

pub spec fn Entry.closes(self, note: Frozen<Entry>) -> Bool {
  note.site == @site and note.position < @reach(note.author)
}

pub spec fn includes(entries: [Frozen<Entry>], entry: Frozen<Entry>) -> Bool {
  any other in entries { identical(other, entry) }
}

pub spec fn Entry.is_note(self, site: Site, author: DeviceId, condition: Str) -> Bool {
  @site == site
    and @state().note is some(note)
    and note.author == author
    and note.condition.value == condition
}

pub spec fn Entry.is_deletion(self, site: Site) -> Bool {
  @site == site and @action is :deletion(_)
}

pub spec fn Entry.is_settlement(self, site: Site) -> Bool {
  @site == site and @action is :settlement
}

pub spec fn covers_entries(bound: SiteState, site: Site, entries: [Frozen<Entry>]) -> Bool {
  every entry in entries {
    if entry.site == site { bound.covers(entry.state()) }
  }
}

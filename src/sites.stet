// What is known about one waterhole or fence, and how two accounts of it are merged. Merging gives
// the same answer in any order, which is what lets a device fold part of its log early.

// Devices are numbered from 0.
pub type DeviceId = Size

pub type Kind = waterhole | fence
pub data Site { kind: Kind, name: Text }

// Of two notes on a site, the greater one stands, so the order of these fields matters.
pub data Note {
  day: Int,
  revision: Int,  // One more than that of the note which this one replaced.
  author: DeviceId,
  condition: Frozen<Text>,  // Every summary and tally that has these words shares them.
}

Note is Ordered

pub data SiteState {
  deletions: Map<DeviceId, Size> = Map(),  // How often each device has deleted the site.
  note: Note? = none,                      // Its writer had heard of all those deletions.
}

// The states in which a note and a deletion leave a site.
pub type NotedState = SiteState where it.note is not none
pub type DeletedState = SiteState where it.note is none and not it.deletions.is_empty()

fn SiteState.deletions_by(self, device: DeviceId) -> Size { @deletions.get(device) else 0 }

// The same, for claims, which may ask about any number.
pub spec fn SiteState.deletion_count(self, device: Int) -> Int {
  if DeviceId.of(device) is some(id) { @deletions.get(id) else 0 } else { 0 }
}

// Whether `author` wrote this on seeing `seen`: it counts the same deletions, and itself if it's
// one.
pub spec fn SiteState.follows(self, seen: SiteState, author: DeviceId) -> Bool {
  every device: DeviceId {
    @deletion_count(device)
      == seen.deletion_count(device) + if device == author and @note is none { 1 } else { 0 }
  }
}

pub fn SiteState.knows_deletions_of(self, other: SiteState) -> Bool {
  every device, count in other.deletions { @deletions_by(device) >= count }
}

fn is_at_least(note: Note?, other: Note?) -> Bool {
  theirs = other else return true
  note is some(ours) and ours >= theirs
}

// Whether `other` has nothing to add to this state.
pub spec fn SiteState.covers(self, other: SiteState) -> Bool {
  @knows_deletions_of(other)
    and (not other.knows_deletions_of(self) or is_at_least(@note, other.note))
}

pub fn SiteState.merged(take self, other: SiteState) -> SiteState {
  // The result is the least state that covers both.
  claim result.covers(old self) and result.covers(other)
  claim every bound: SiteState {
    bound.covers(result) == (bound.covers(old self) and bound.covers(other))
  }

  // A note survives only if its writer had heard of every deletion on both sides.
  claim result.note is none
    or (result.note == old @note and (old self).knows_deletions_of(other))
    or (result.note == other.note and other.knows_deletions_of(old self))

  match (@knows_deletions_of(other), other.knows_deletions_of(self)) {
    (true, true) => if is_at_least(@note, other.note) { self } else { other }
    (true, false) => self
    (false, true) => other
    (false, false) => SiteState { deletions: all_deletions(self, other) }
  }
}

fn all_deletions(ours: SiteState, theirs: SiteState) -> Map<DeviceId, Size> {
  claim every device: DeviceId {
    (result.get(device) else 0) == max(ours.deletions_by(device), theirs.deletions_by(device))
  }

  var deletions = copy ours.deletions
  for device, count in theirs.deletions {
    deletions[device] = max(ours.deletions_by(device), count)
  }

  deletions
}

// A new note replaces the one that its author saw, even if the author's clock is behind.
pub fn SiteState.noted(self, author: DeviceId, today: Int, condition: Str) -> NotedState {
  claim @merged(result).note is some(note) and note.condition.value == condition

  (day, revision) = if @note is some(seen) {
    (max(today, seen.day), seen.revision + 1)
  } else {
    (today, 0)
  }

  SiteState {
    deletions: @deletions,
    note: Note { day, revision, author, condition: Frozen.of(condition) },
  }
}

pub fn SiteState.deleted(self, author: DeviceId) -> DeletedState {
  claim @merged(result).note is none
  claim not @knows_deletions_of(result)

  var deletions = @deletions
  deletions[author] = @deletions_by(author) + 1
  SiteState { deletions }
}

// So two least states that cover the same things report the same note.
pub proof fn same_note(a: SiteState, b: SiteState) {
  require a.covers(b) and b.covers(a)

  claim a.note == b.note
}

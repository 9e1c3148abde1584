// Why an entry's counts of deletions say just which deletions its writer held.
part of history

// Whether `deleter` had counted this many deletions of `site` before these runs end.
spec fn History.vouches(self, runs: [Run], site: Site, deleter: DeviceId, count: Int) -> Bool {
  count <= 0
    or (deleter < min(runs.size, @by_author.size) and any position, entry in @by_author[deleter] {
      position < runs[deleter].end()
        and entry.site == site
        and entry.state().deletion_count(deleter) >= count
    })
}

spec fn History.supports(self, runs: [Run], site: Site, state: SiteState) -> Bool {
  every deleter: DeviceId { @vouches(runs, site, deleter, state.deletion_count(deleter)) }
}

// News of a deletion never travels faster than the deletion.
spec fn History.includes_known_deletions(self, runs: [Run]) -> Bool {
  opaque
  every author, written in @by_author {
    every position, entry in written {
      if author < runs.size and position < runs[author].end() {
        @supports(runs, entry.site, entry.state())
      }
    }
  }
}

// Each deletion has a higher count than all that its author wrote about that site before.
pub spec fn History.numbers_deletions(self) -> Bool {
  opaque
  every author, written in @by_author {
    every position, entry in written {
      if entry.action is :deletion(_) { is_new_deletion(entry, author, written[..position]) }
    }
  }
}

spec fn is_new_deletion(deletion: Frozen<Entry>, author: Int, earlier: [Frozen<Entry>]) -> Bool {
  deletion.state().deletion_count(author) > 0 and every entry in earlier {
    entry.site != deletion.site
      or entry.state().deletion_count(author) < deletion.state().deletion_count(author)
  }
}

proof fn still_supports(
  earlier: History,
  later: History,
  runs: [Run],
  longer: [Run],
  site: Site,
  state: SiteState,
) {
  require later.continues(earlier) and earlier.supports(runs, site, state)
  require longer.size == runs.size
    and every author, run in runs { run.end() <= longer[author].end() }

  claim later.supports(longer, site, state)
}

// Whoever holds, of each author's entries, the more of what two others hold.
proof fn union_includes_deletions(history: History, first: [Run], second: [Run], both: [Run]) {
  require history.includes_known_deletions(first) and history.includes_known_deletions(second)
  require first.size == both.size and second.size == both.size
  require every author, run in both { run.end() == max(first[author].end(), second[author].end()) }

  claim history.includes_known_deletions(both)
}

// Only proofs call this. It's ordinary code because a spec function can't edit a Map.
fn with_deletion_count(state: SiteState, deleter: DeviceId, count: Size) -> SiteState {
  require state.deletions.has(deleter)

  claim never panics
  claim every device: DeviceId {
    result.deletion_count(device)
      == if device == deleter { count } else { state.deletion_count(device) }
  }

  var deletions = copy state.deletions
  if edit deletions.get(deleter) is some(known) { known = count }
  SiteState { deletions }
}

// If no entry that a journal holds had so high a count, a lower one would cover them all.
proof fn vouches_for_merger(
  history: History,
  journal: Journal,
  site: Site,
  state: SiteState,
  deleter: DeviceId,
) {
  require history.explains(journal) and journal.amounts_to(site, state)

  claim history.vouches(journal.log, site, deleter, state.deletion_count(deleter))

  if not history.vouches(journal.log, site, deleter, state.deletion_count(deleter)) {
    spec known = with_deletion_count(state, deleter, state.deletion_count(deleter) - 1)
    spec entries = history.up_to(journal.log)
    prove state.covers(state)
    prove every author, written in history.by_author {
      every position, entry in written {
        if position < journal.log[author].end() and entry.site == site {
          known.knows_deletions_of(entry.state())
        }
      }
    } by {
      prove history.vouches(journal.log, site, deleter, entry.state().deletion_count(deleter))
      prove entry.state().deletion_count(deleter) < state.deletion_count(deleter)
      prove state.knows_deletions_of(entry.state())
    }

    adds_nothing(state, site, entries, known)
  }
}

proof fn append_includes_deletions(
  history: History,
  before: Journal,
  after: Journal,
  author: DeviceId,
) {
  require history.explains(before) and after.has_appended(author, before)
  require before.log[author].end() == history.by_author[author].size
  require before.allows(after.latest(author), author)

  spec latest = after.latest(author)
  spec next = history.with_entry(author, latest)
  claim next.includes_known_deletions(after.log)

  prove every seen: SiteState {
    if before.amounts_to(latest.site, seen) and latest.state().follows(seen, author) {
      next.supports(after.log, latest.site, latest.state())
    }
  } by {
    prove every deleter: DeviceId {
      history.vouches(before.log, latest.site, deleter, seen.deletion_count(deleter))
    } by {
      vouches_for_merger(history, before, latest.site, seen, deleter)
    }
  }

  prove every id, written in history.by_author {
    every position, entry in written {
      if position < before.log[id].end() { next.supports(after.log, entry.site, entry.state()) }
    }
  } by {
    still_supports(history, next, before.log, after.log, entry.site, entry.state())
  }
}

// A new entry counts at least every deletion that its writer holds.
proof fn counts_what_is_held(
  history: History,
  before: Journal,
  entry: Frozen<Entry>,
  author: DeviceId,
) {
  require history.explains(before) and before.is_followed_by(entry, author)

  claim every id, written in history.by_author {
    every position, held in written {
      if position < before.log[id].end() and held.site == entry.site {
        entry.state().knows_deletions_of(held.state())
          and (entry.action is :note(_)
            or entry.state().deletion_count(author) > held.state().deletion_count(author))
      }
    }
  }

  prove every seen: SiteState {
    if before.amounts_to(entry.site, seen) { history.is_covered(before.log, entry.site, seen) }
  } by {
    prove seen.covers(seen)
  }
}

pub proof fn new_entry_counts_deletions(
  history: History,
  before: Journal,
  after: Journal,
  author: DeviceId,
) {
  require history.explains(before)
    and history.numbers_deletions()
    and after.has_appended(author, before)
  require before.log[author].end() == history.by_author[author].size
  require before.allows(after.latest(author), author)

  spec latest = after.latest(author)
  spec next = history.with_entry(author, latest)
  claim next.numbers_deletions()
  claim latest.action is :settlement or history.has_heard_what_is_held(latest, before)

  if latest.action is not :settlement { counts_what_is_held(history, before, latest, author) }
  after_append(history, before, after, author)
  prove next.supports(after.log, latest.site, latest.state())
  prove every id, written in history.by_author {
    every position, deletion in written {
      if deletion.is_deletion(latest.site) and position >= before.log[id].end() {
        not latest.state().knows_deletions_of(deletion.state())
      }
    }
  } by {
    prove is_new_deletion(deletion, id, written[..position])
  }
}

// Nothing that `other` holds has heard of a deletion that's only now being made.
pub proof fn is_unheard_of(
  history: History,
  own: Journal,
  deletion: Frozen<Entry>,
  deleter: DeviceId,
  other: Journal,
) {
  require history.explains(own) and history.explains(other) and deleter < own.log.size
  require own.log[deleter].end() == history.by_author[deleter].size
  require own.is_followed_by(deletion, deleter) and deletion.action is :deletion(_)

  claim every author, written in history.by_author {
    every position, entry in written {
      if position < other.log[author].end() and entry.site == deletion.site {
        not entry.state().knows_deletions_of(deletion.state())
      }
    }
  } by {
    counts_what_is_held(history, own, deletion, deleter)
    prove history.vouches(other.log, entry.site, deleter, entry.state().deletion_count(deleter))
  }
}

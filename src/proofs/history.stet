// Why a history goes on explaining a journal, whatever is done to that journal.
part of history

pub proof fn after_add(before: Journal, after: Journal, runs: [Run]) {
  require after.has_added(runs, before)

  claim every history: History {
    if history.explains(before) and history.has_runs(runs) { history.explains(after) }
  } by {
    explains_added(history, before, after, runs)
  }
}

proof fn explains_added(history: History, before: Journal, after: Journal, runs: [Run]) {
  require history.explains(before) and history.has_runs(runs) and after.has_added(runs, before)

  claim history.explains(after)

  counts_the_same(history, history, before, after)

  // Neither side speaks of a deletion that it lacks, so nor do the two together.
  union_includes_deletions(history, before.log, runs, after.log)
  prove history.has_runs(after.log)
  prove every site: Site {
    every bound: SiteState {
      if after.is_covered(site, bound) { history.is_covered(after.log, site, bound) }
    }
  }
}

pub proof fn after_trim(before: Journal, after: Journal, counts: [Size]) {
  require journal.are_tails(after.log, before.log) and counts.size == before.log.size
  require every author, run in before.log {
    after.log[author].start == max(run.start, counts[author])
  }

  require after.summary.tally.has_counted(before.logged(counts), before.summary.tally)
  require every site: Site {
    every bound: SiteState {
      after.is_covered(site, bound) == before.is_covered(site, bound)
    }
  }

  claim every history: History {
    if history.explains(before) { history.explains(after) }
  } by {
    counts_as_written(history, before, counts, after.trimmed(), after.summary.tally)
  }
}

// What others write later doesn't concern a journal or a message.
pub proof fn still_explains(earlier: History, later: History) {
  require later.continues(earlier)

  claim every runs: List<Run> {
    if earlier.has_runs(runs) { later.has_runs(runs) }
  }

  claim every journal: Journal {
    if earlier.explains(journal) { later.explains(journal) }
  } by {
    counts_the_same(earlier, later, journal, journal)
  }
}

pub proof fn after_append(history: History, before: Journal, after: Journal, author: DeviceId) {
  require history.explains(before) and after.has_appended(author, before)
  require before.log[author].end() == history.by_author[author].size
  require before.allows(after.latest(author), author)

  claim history.with_entry(author, after.latest(author)).explains(after)

  append_includes_deletions(history, before, after, author)
  counts_the_same(history, history.with_entry(author, after.latest(author)), before, after)
}

// The greatest note on `site` whose writer had heard of all the deletions in `known`.
spec fn best_note(entries: [Frozen<Entry>], site: Site, known: SiteState) -> Note? {
  claim result is none or any entry in entries {
    entry.site == site and entry.state().knows_deletions_of(known) and entry.state().note == result
  }

  claim every entry in entries {
    if entry.site == site
        and entry.state().knows_deletions_of(known)
        and entry.state().note is some(note) {
      result is some(best) and best >= note
    }
  }

  last = entries.last() else return none
  earlier = best_note(entries[..entries.size - 1], site, known)
  if last.site != site or not last.state().knows_deletions_of(known) { return earlier }
  note = last.state().note else return earlier
  if earlier is some(best) and best >= note { earlier } else { note }
}

// Whether `state` is all that these entries say about `site`, and no more.
spec fn is_merger(state: SiteState, site: Site, entries: [Frozen<Entry>]) -> Bool {
  every bound: SiteState { bound.covers(state) == covers_entries(bound, site, entries) }
}

// A merger has no deletion and no note that didn't come from one of its entries.
proof fn adds_nothing(state: SiteState, site: Site, entries: [Frozen<Entry>], known: SiteState) {
  require is_merger(state, site, entries)
  require every entry in entries {
    if entry.site == site { known.knows_deletions_of(entry.state()) }
  }

  spec bound = SiteState { deletions: known.deletions, note: best_note(entries, site, known) }
  claim bound.covers(state)
}

proof fn merger_stands(state: SiteState, site: Site, entries: [Frozen<Entry>]) {
  require is_merger(state, site, entries)

  claim is_standing(state.note, site, entries)

  prove every entry in entries {
    if is_informed(entry, site, entries) { entry.state().knows_deletions_of(state) }
  } by {
    adds_nothing(state, site, entries, entry.state())
  }

  prove state.note == best_note(entries, site, state)
}

pub proof fn shows_what_stands(history: History, journal: Journal, site: Site) {
  require history.explains(journal)

  claim every state: SiteState {
    if journal.amounts_to(site, state) { is_standing(state.note, site, history.up_to(journal.log)) }
  } by {
    merger_stands(state, site, history.up_to(journal.log))
  }
}

pub proof fn shows_the_same(history: History, ours: Journal, theirs: Journal, site: Site) {
  require history.explains(ours) and history.explains(theirs)
  require history.differ_only_by_settlements(ours.log, theirs.log)

  claim every first: SiteState {
    every second: SiteState {
      if ours.amounts_to(site, first) and theirs.amounts_to(site, second) {
        first.note == second.note
      }
    }
  } by {
    prove every bound: SiteState {
      history.is_covered(ours.log, site, bound) == history.is_covered(theirs.log, site, bound)
    }

    prove first.covers(first) and second.covers(second)
    sites.same_note(first, second)
  }
}

// Every entry that the fleet has ever written. No device stores this, and it's never built. It lets
// a claim say which entries a journal or a message holds, and not just how many.
import ./entries { Entry, covers_entries }
import ./journal { Journal, Run }
import ./knowledge { Knowledge }
import ./sites { DeviceId, Note, Site, SiteState }
import ./tally { Subject, Tally }

part proofs/closing, proofs/counting, proofs/deletions, proofs/history

pub spec data History { by_author: List<List<Frozen<Entry>>> }

pub spec fn History.with_entry(self, author: DeviceId, entry: Frozen<Entry>) -> History {
  if author >= @by_author.size { return self }
  History { by_author: @by_author.with_item_at(author, @by_author[author] + [entry]) }
}

// Whether every entry of `earlier` is still here, in the same place.
pub spec fn History.continues(self, earlier: History) -> Bool {
  @by_author.size == earlier.by_author.size and every author, written in earlier.by_author {
    written.size <= @by_author[author].size
      and every position, entry in written { identical(entry, @by_author[author][position]) }
  }
}

// Whether each run has the very entries that its author wrote at those positions, and no entry up
// to there speaks of a deletion that comes after.
pub spec fn History.has_runs(self, runs: [Run]) -> Bool {
  runs.size == @by_author.size and @includes_known_deletions(runs) and every author, run in runs {
    run.end() <= @by_author[author].size and every position in run.start..run.end() {
      identical(run.entries[position - run.start], @by_author[author][position])
    }
  }
}

// Whether `bound` covers all that was written about `site` up to where these runs end.
pub spec fn History.is_covered(self, runs: [Run], site: Site, bound: SiteState) -> Bool {
  every author, written in @by_author {
    every position, entry in written {
      if author < runs.size and position < runs[author].end() and entry.site == site {
        bound.covers(entry.state())
      }
    }
  }
}

// Whether the log is genuine, and the journal says just what it would if it had never been trimmed.
pub spec fn History.explains(self, journal: Journal) -> Bool {
  @has_runs(journal.log) and @explains_counted(journal) and every site: Site {
    every bound: SiteState {
      journal.is_covered(site, bound) == @is_covered(journal.log, site, bound)
    }
  }
}

// All the entries up to where these runs end, including those that were trimmed before them.
pub spec fn History.up_to(self, runs: [Run]) -> [Frozen<Entry>] {
  claim every entry in result {
    any author, written in @by_author {
      any position, other in written {
        author < runs.size and position < runs[author].end() and identical(entry, other)
      }
    }
  }

  claim every site: Site {
    every bound: SiteState {
      covers_entries(bound, site, result) == @is_covered(runs, site, bound)
    }
  }

  last = runs.last() else return []
  author = runs.size - 1
  if author >= @by_author.size { return @up_to(runs[..author]) }
  written = @by_author[author]
  @up_to(runs[..author]) + written[..min(last.end(), written.size)]
}

// Whether `entry` has heard of each deletion of its site if the journal holds it, and only then.
pub spec fn History.has_heard_what_is_held(self, entry: Frozen<Entry>, journal: Journal) -> Bool {
  journal.log.size == @by_author.size and every author, written in @by_author {
    every position, other in written {
      if other.is_deletion(entry.site) {
        entry.state().knows_deletions_of(other.state()) == (position < journal.log[author].end())
      }
    }
  }
}

pub spec fn History.has_not_heard_of(self, deletion: Frozen<Entry>) -> Bool {
  every written in @by_author {
    every entry in written {
      if entry.site == deletion.site { not entry.state().knows_deletions_of(deletion.state()) }
    }
  }
}

// Whether this entry is about `site`, and its writer had heard of all its deletions in `entries`.
pub spec fn is_informed(entry: Frozen<Entry>, site: Site, entries: [Frozen<Entry>]) -> Bool {
  entry.site == site and every other in entries {
    if other.site == site { entry.state().knows_deletions_of(other.state()) }
  }
}

// Whether `shown` is what these entries leave standing on `site`. This is the rule in README.md and
// NOTES.md, and says nothing of how a device merges or trims.
pub spec fn is_standing(shown: Note?, site: Site, entries: [Frozen<Entry>]) -> Bool {
  // Nothing is made up or revived: the note was written, by someone who knew of every deletion.
  is_genuine = shown is none or any entry in entries {
    is_informed(entry, site, entries) and entry.state().note == shown
  }

  // And no note is lost: every such note stands, unless a later one does.
  is_genuine and every entry in entries {
    if is_informed(entry, site, entries) and entry.state().note is some(note) {
      shown is some(standing) and standing >= note
    }
  }
}

// Whether `entry` was written, as one of its author's first `counts[author]` entries.
pub spec fn History.holds(self, counts: [Size], entry: Frozen<Entry>) -> Bool {
  entry.author < min(counts.size, @by_author.size)
    and entry.position < min(counts[entry.author], @by_author[entry.author].size)
    and identical(entry, @by_author[entry.author][entry.position])
}

// Whether `entry` is an open note for whoever holds each author's first `counts[author]` entries.
// This is the rule in README.md, and says nothing of logs or summaries.
pub spec fn History.is_open(self, counts: [Size], entry: Frozen<Entry>) -> Bool {
  @holds(counts, entry)
    and entry.action is :note(_)
    and every other: Frozen<Entry> { not (@holds(counts, other) and other.closes(entry)) }
}

// Whether every entry between where `ours` and `theirs` end is a settlement.
pub spec fn History.differ_only_by_settlements(self, ours: [Run], theirs: [Run]) -> Bool {
  ours.size == theirs.size and every author, written in @by_author {
    every position, entry in written {
      if author < ours.size
          and (position < ours[author].end()) != (position < theirs[author].end()) {
        entry.is_settlement(entry.site)
      }
    }
  }
}

// Every entry that the fleet has ever written. No device stores this, and it's never built. It lets
// a claim say which entries a journal or a message holds, and not just how many.
import ./journal { Entry, Journal, Run, covers_entries }
import ./sites { DeviceId, Site, SiteState }

part proofs/history

pub spec data History { by_author: List<List<Frozen<Entry>>> }

pub spec fn History.with_entry(self, author: DeviceId, entry: Frozen<Entry>) -> History {
  if author >= @by_author.size { return self }
  History { by_author: @by_author.with_item_at(author, @by_author[author] + [entry]) }
}

// Whether every entry of `earlier` is still here, in the same place.
pub spec fn History.continues(self, earlier: History) -> Bool {
  @by_author.size == earlier.by_author.size and every author, written in earlier.by_author {
    written.size <= @by_author[author].size
      and every position, entry in written { identical(entry, @by_author[author][position]) }
  }
}

// Whether each run has the very entries that its author wrote at those positions.
pub spec fn History.has_runs(self, runs: [Run]) -> Bool {
  runs.size == @by_author.size and every author, run in runs {
    run.end() <= @by_author[author].size and every position in run.start..run.end() {
      identical(run.entries[position - run.start], @by_author[author][position])
    }
  }
}

// Whether `bound` covers all that was written about `site` up to where these runs end.
pub spec fn History.is_covered(self, runs: [Run], site: Site, bound: SiteState) -> Bool {
  every author, written in @by_author {
    every position, entry in written {
      if author < runs.size and position < runs[author].end() and entry.site == site {
        bound.covers(entry.state)
      }
    }
  }
}

// Whether the log is genuine, and the journal says just what it would if it had never been trimmed.
pub spec fn History.explains(self, journal: Journal) -> Bool {
  @has_runs(journal.log) and every site: Site {
    every bound: SiteState {
      journal.is_covered(site, bound) == @is_covered(journal.log, site, bound)
    }
  }
}

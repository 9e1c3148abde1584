// Why a history goes on explaining a journal, whatever is done to that journal.
part of history

pub proof fn after_add(before: Journal, after: Journal, runs: [Run]) {
  require after.has_added(runs, before)

  claim every history: History {
    if history.explains(before) and history.has_runs(runs) { history.explains(after) }
  } by {
    explains_added(history, before, after, runs)
  }
}

proof fn explains_added(history: History, before: Journal, after: Journal, runs: [Run]) {
  require history.explains(before) and history.has_runs(runs) and after.has_added(runs, before)

  claim history.explains(after)

  prove history.has_runs(after.log)
  prove every site: Site {
    every bound: SiteState {
      if after.is_covered(site, bound) { history.is_covered(after.log, site, bound) }
    }
  } by {
    prove every author, run in before.log { covers_entries(bound, site, run.entries) } by {
      prove covers_entries(bound, site, after.log[author].entries)
      prove every at, entry in run.entries { identical(entry, after.log[author].entries[at]) }
    }

    prove before.is_covered(site, bound)
    prove history.is_covered(before.log, site, bound)
  }

  prove every site: Site {
    every bound: SiteState {
      if history.is_covered(after.log, site, bound) { after.is_covered(site, bound) }
    }
  } by {
    prove history.is_covered(before.log, site, bound)
    prove before.is_covered(site, bound)
    prove every author, run in after.log {
      every at, entry in run.entries { identical(entry, history.by_author[author][run.start + at]) }
    }
  }
}

pub proof fn after_cut(history: History, runs: [Run], tails: [Run]) {
  require history.has_runs(runs) and journal.are_tails(tails, runs)

  claim history.has_runs(tails)
}

pub proof fn after_trim(before: Journal, after: Journal) {
  require journal.are_tails(after.log, before.log)
  require every site: Site {
    every bound: SiteState {
      after.is_covered(site, bound) == before.is_covered(site, bound)
    }
  }

  claim every history: History {
    if history.explains(before) { history.explains(after) }
  } by {
    after_cut(history, before.log, after.log)
    prove every site: Site {
      every bound: SiteState {
        history.is_covered(after.log, site, bound) == history.is_covered(before.log, site, bound)
      }
    }
  }
}

// What others write later doesn't concern a journal or a message.
pub proof fn still_explains(earlier: History, later: History) {
  require later.continues(earlier)

  claim every runs: List<Run> {
    if earlier.has_runs(runs) { later.has_runs(runs) }
  }

  claim every journal: Journal {
    if earlier.explains(journal) { later.explains(journal) }
  } by {
    prove later.has_runs(journal.log)
    prove every site: Site {
      every bound: SiteState {
        later.is_covered(journal.log, site, bound) == earlier.is_covered(journal.log, site, bound)
      }
    }
  }
}

pub proof fn after_append(history: History, before: Journal, after: Journal, author: DeviceId) {
  require history.explains(before) and after.has_appended(author, before)
  require before.log[author].end() == history.by_author[author].size

  claim history.with_entry(author, after.latest(author)).explains(after)

  spec entry = after.latest(author)
  spec next = history.with_entry(author, entry)
  prove next.has_runs(after.log)
  prove every site: Site {
    every bound: SiteState {
      after.is_covered(site, bound)
        == (before.is_covered(site, bound) and (entry.site != site or bound.covers(entry.state)))
    }
  }

  prove identical(next.by_author[author][before.log[author].end()], entry)
  prove next.continues(history)
  prove every site: Site {
    every bound: SiteState {
      next.is_covered(after.log, site, bound)
        == (history.is_covered(before.log, site, bound)
          and (entry.site != site or bound.covers(entry.state)))
    }
  }
}

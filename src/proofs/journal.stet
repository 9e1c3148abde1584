// Why adding entries to a journal revives no deleted site, and why a new entry shows at once.
part of journal

spec fn Journal.has_no_note(self, site: Site) -> Bool {
  every state: SiteState {
    if @amounts_to(site, state) { state.note is none }
  }
}

proof fn stays_deleted(before: Journal, after: Journal, runs: [Run], site: Site) {
  require after.has_added(runs, before) and before.must_stay_deleted(site, runs)

  claim after.has_no_note(site)

  prove every was: SiteState {
    every now: SiteState {
      if before.amounts_to(site, was)
          and was.note is none
          and are_ignorant(runs, site, was)
          and after.amounts_to(site, now) {
        now.note is none
      }
    }
  } by {
    // The deletions alone, with no note, already cover all that the journal holds.
    spec bare = SiteState { deletions: now.deletions }
    prove after.is_covered(site, now)
    prove every author, run in before.log { covers_entries(now, site, run.entries) } by {
      prove covers_entries(now, site, after.log[author].entries)
      prove every at, entry in run.entries { identical(entry, after.log[author].entries[at]) }
    }

    prove now.covers(was)
    prove bare.covers(was)
    prove before.is_covered(site, bare)
    prove every author, run in after.log { covers_entries(bare, site, run.entries) } by {
      prove covers_entries(now, site, run.entries)
      prove covers_entries(bare, site, before.log[author].entries)
    }

    prove after.is_covered(site, bare)
    prove bare.covers(now)
  }
}

pub proof fn shows_latest(before: Journal, after: Journal, author: DeviceId, seen: SiteState) {
  require after.has_appended(author, before)

  spec entry = after.latest(author)

  require before.amounts_to(entry.site, seen) and entry.state().covers(seen)

  claim after.conditions().get(entry.site) == entry.state().note

  prove every bound: SiteState {
    after.is_covered(entry.site, bound)
      == (before.is_covered(entry.site, bound) and bound.covers(entry.state()))
  }

  prove every now: SiteState {
    if after.amounts_to(entry.site, now) { now.note == entry.state().note }
  } by {
    sites.same_note(now, entry.state())
  }
}

pub proof fn shows_state(journal: Journal, site: Site) {
  claim every state: SiteState {
    if journal.amounts_to(site, state) { journal.conditions().get(site) == state.note }
  }
}

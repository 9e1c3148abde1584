// A device's history: a log of recent entries, and a summary into which the older ones were folded.
// Each author's entries are held in the order written, with no gaps, so one count for each author
// says exactly what a journal holds.
import ./entries { Action, Closing, Entry, covers_entries, includes }
import ./open_notes { OpenNotes }
import ./sites { DeviceId, Note, Site, SiteState }
import ./summary { Summary, merge_into, state_in }
import ./tally { Tally }

part proofs/journal

// Consecutive entries by one author, who wrote `start` others before them.
pub data Run { start: Size = 0, entries: List<Frozen<Entry>> = [] }

pub fn Run.end(self) -> Int { @start + @entries.size }

// The part of this run that follows its author's first `count` entries.
pub fn Run.after(self, count: Size) -> Run {
  skipped = (count - @start).clamp(0, @entries.size)
  Run { start: @start + skipped, entries: copy @entries[skipped..] }
}

// Drops what this run has of its author's first `count` entries.
fn Run.drop_before(edit self, count: Size) {
  require @start <= count <= @end()

  claim @start == count and @end() == (old self).end() and is_tail(self, old self)

  @entries.remove_range(0, count - @start)
  @start = count
}

// Whether `tails` is what's left of `runs` when some entries are taken from the front of each.
pub spec fn are_tails(tails: [Run], runs: [Run]) -> Bool {
  tails.size == runs.size and every author, tail in tails { is_tail(tail, runs[author]) }
}

spec fn is_tail(tail: Run, run: Run) -> Bool {
  run.start <= tail.start <= run.end()
    and identical(tail.entries, run.entries[tail.start - run.start..])
}

pub type Journal {
  pub readonly summary: Summary = Summary.new(),
  pub readonly log: List<Run>,  // One run for each author. What came before it is in the summary.
}

pub fn Journal.new(devices: Size) -> Journal { Journal { log: List.filled(devices, Run {}) } }

// How many of each author's entries the journal holds, in the log or in the summary.
pub fn Journal.held(self) -> List<Size> {
  claim result.size == @log.size
  claim every author, run in @log { result[author] == run.end() }

  @log.map(run => run.end())
}

// How many of each author's entries are in the summary.
pub spec fn Journal.trimmed(self) -> [Size] { @log.map(run => run.start) }

pub fn Journal.log_size(self) -> Int { @log.sum(run => run.entries.size) }

pub spec fn covers_runs(bound: SiteState, site: Site, runs: [Run]) -> Bool {
  every run in runs { covers_entries(bound, site, run.entries) }
}

// Whether the journal says nothing about `site` that `bound` doesn't cover.
pub spec fn Journal.is_covered(self, site: Site, bound: SiteState) -> Bool {
  bound.covers(state_in(@summary.states, site)) and covers_runs(bound, site, @log)
}

// Whether `state` is all that the summary and the log say about `site`, and no more.
pub spec fn Journal.amounts_to(self, site: Site, state: SiteState) -> Bool {
  every bound: SiteState { bound.covers(state) == @is_covered(site, bound) }
}

// Whether the journal has no note on `site`, and every note on it in `runs` was written in
// ignorance of one of the deletions that the journal holds.
pub spec fn Journal.must_stay_deleted(self, site: Site, runs: [Run]) -> Bool {
  any state: SiteState {
    @amounts_to(site, state) and state.note is none and are_ignorant(runs, site, state)
  }
}

pub spec fn are_ignorant(runs: [Run], site: Site, state: SiteState) -> Bool {
  every run in runs {
    every entry in run.entries {
      entry.site != site
        or entry.action is not :note(_)
        or not entry.state().knows_deletions_of(state)
    }
  }
}

pub fn Journal.state_of(self, site: Site) -> SiteState {
  claim @amounts_to(site, result)

  var state = state_in(@summary.states, site)
  for run in @log {
    spec earlier = state

    // Newest first, since merging an entry that adds nothing copies nothing.
    for at, entry in reverse run.entries {
      invariant every bound: SiteState {
        bound.covers(state)
          == (bound.covers(earlier) and covers_entries(bound, site, run.entries[at..]))
      }

      if entry.site == site and entry.written_state() is some(written) {
        state = state.merged(written)
      }
    }
  }

  state
}

// The conditions that a device reports: the standing note on each site that has one.
pub fn Journal.conditions(self) -> Map<Site, Note> {
  claim every site: Site {
    any state: SiteState { @amounts_to(site, state) and result.get(site) == state.note }
  }

  var states = @summary.states
  for author, run in @log {
    invariant every site: Site {
      every bound: SiteState {
        bound.covers(state_in(states, site))
          == (bound.covers(state_in(@summary.states, site))
            and covers_runs(bound, site, @log[..author]))
      }
    }

    merge_into(edit states, run.entries)
  }

  var notes = Map<Site, Note>()
  for site, state in states {
    if state.note is some(note) { notes[site] = note }
  }

  prove every site: Site {
    @amounts_to(site, state_in(states, site)) and notes.get(site) == state_in(states, site).note
  }

  notes
}

// Whether the log has this entry among each author's first `counts[author]`.
pub spec fn Journal.logs(self, entry: Frozen<Entry>, counts: [Size]) -> Bool {
  any author, run in @log {
    any at, other in run.entries {
      author < counts.size and run.start + at < counts[author] and identical(other, entry)
    }
  }
}

// Whether `entry` is open, going by the summary and by the log as far as `counts`.
pub spec fn Journal.leaves_open(self, counts: [Size], entry: Frozen<Entry>) -> Bool {
  (@summary.open_notes.has(entry) or @logs(entry, counts))
    and entry.action is :note(_)
    and every other: Frozen<Entry> { not (@logs(other, counts) and other.closes(entry)) }
}

pub spec fn Journal.ends_at(self, counts: [Size]) -> Bool {
  counts.size == @log.size and every author, run in @log { counts[author] == run.end() }
}

pub fn Journal.open_notes(self) -> OpenNotes {
  claim every counts: List<Size> {
    every entry: Frozen<Entry> {
      if @ends_at(counts) { result.has(entry) == @leaves_open(counts, entry) }
    }
  }

  var open = @summary.open_notes
  open.fold(@entries_before(@held()))
  open
}

// The same for one site, without the work of folding the others.
pub fn Journal.open_notes_on(self, site: Site) -> List<Frozen<Entry>> {
  claim every counts: List<Size> {
    every entry: Frozen<Entry> {
      if @ends_at(counts) {
        includes(result, entry) == (entry.site == site and @leaves_open(counts, entry))
      }
    }
  }

  open_notes.left_open(
    @summary.open_notes.on(site),
    @entries_before(@held()).filter(entry => entry.site == site),
  )
}

// The log's entries among each author's first `counts[author]`, once each.
pub spec fn Journal.logged(self, counts: [Size]) -> [Frozen<Entry>] {
  count = counts.last() else return []
  author = counts.size - 1
  run = @log.get(author) else return @logged(counts[..author])
  @logged(counts[..author]) + run.entries[..min(max(count - run.start, 0), run.entries.size)]
}

// A note is either in the log or already counted, and never both.
pub fn Journal.tally(self) -> Tally {
  claim every counts: List<Size> {
    if @ends_at(counts) { result.has_counted(@logged(counts), @summary.tally) }
  }

  var counted = @summary.tally
  counted.fold(@entries_before(@held()))
  counted
}

// What the log has of each author's first `counts[author]` entries.
fn Journal.entries_before(self, counts: [Size]) -> List<Frozen<Entry>> {
  claim every entry: Frozen<Entry> { includes(result, entry) == @logs(entry, counts) }
  claim identical(result, @logged(counts[..@log.size]))

  var entries = List<Frozen<Entry>>()
  for author, run in @log {
    if counts[author] > run.start { entries.extend(run.entries[..counts[author] - run.start]) }
  }

  entries
}

// The last of `author`'s entries in the log.
pub spec fn Journal.latest(self, author: DeviceId) -> Frozen<Entry> {
  require author < @log.size and @log[author].entries.size > 0

  @log[author].entries[@log[author].entries.size - 1]
}

// Whether this is `before` with one more entry by `author`.
pub spec fn Journal.has_appended(self, author: DeviceId, before: Journal) -> Bool {
  identical(@summary, before.summary)
    and author < @log.size
    and @log.size == before.log.size
    and identical(@log, before.log.with_item_at(author, @log[author]))
    and @log[author].start == before.log[author].start
    and @log[author].entries.size > 0
    and identical(@log[author].entries, before.log[author].entries + [@latest(author)])
    and @latest(author).author == author
    and @latest(author).position == before.log[author].end()
}

// Whether `author` wrote this entry knowing just what the journal says about its site.
pub spec fn Journal.is_followed_by(self, entry: Frozen<Entry>, author: DeviceId) -> Bool {
  any seen: SiteState {
    @amounts_to(entry.site, seen) and entry.state().follows(seen, author)
  }
}

// Whether `author` could write this entry next. A settlement says nothing about its site's state.
pub spec fn Journal.allows(self, entry: Frozen<Entry>, author: DeviceId) -> Bool {
  entry.action is :settlement or @is_followed_by(entry, author)
}

pub fn Journal.append(
  edit self,
  author: DeviceId,
  site: Site,
  take action: Action,
  take closes: List<Size>,
) {
  require author < @log.size and closes.size == @log.size

  claim @has_appended(author, old self)
  claim @latest(author).site == site and identical(@latest(author).action, old action)
  claim every other, count in old closes { @latest(author).reach(other) == count }

  edit run = @log[author]
  closing = Closing.new(author, closes, run.entries.last())
  run.entries.push(Frozen.of(Entry { author, position: run.end(), site, action, closing }))
}

// What the log has after each author's first `counts[author]` entries.
pub fn Journal.runs_after(self, counts: [Size]) -> List<Run> {
  require counts.size == @log.size

  claim are_tails(result, @log)
  claim every author, run in @log {
    result[author].end() == run.end()
      and result[author].start == max(run.start, min(counts[author], run.end()))
  }

  List.filled_by(@log.size, author => @log[author].after(counts[author]))
}

// Whether these runs can be added without leaving a gap.
pub fn Journal.connects_to(self, runs: [Run]) -> Bool {
  runs.size == @log.size and every author, run in runs { run.start <= @log[author].end() }
}

// Whether this is `before` with the entries of `runs` that it lacked.
pub spec fn Journal.has_added(self, runs: [Run], before: Journal) -> Bool {
  identical(@summary, before.summary)
    and @log.size == before.log.size
    and before.connects_to(runs)
    and (every author, run in before.log {
      @log[author].start == run.start and @log[author].end() == max(run.end(), runs[author].end())
    })
    and every author, run in before.log {
      identical(
        @log[author].entries,
        run.entries
          + runs[author].entries[min(run.end() - runs[author].start, runs[author].entries.size)..],
      )
    }
}

// Adds the entries that are new. One that's already held is skipped, even if it has left the log.
pub fn Journal.add(edit self, runs: [Run]) {
  require @connects_to(runs)

  claim @has_added(runs, old self)
  claim every site: Site {
    if (old self).must_stay_deleted(site, runs) { not @conditions().has(site) }
  }

  for author, run in runs {
    @log[author].entries.extend(run.after(@log[author].end()).entries)
  }

  prove every site: Site {
    if (old self).must_stay_deleted(site, runs) { @has_no_note(site) }
  } by {
    stays_deleted(old self, self, runs, site)
  }
}

// Moves entries from the log to the summary, until it has each author's first `counts[author]`.
// No note may stay in the log if an entry that closes it leaves, or it would be open again.
pub fn Journal.trim(edit self, counts: [Size]) {
  require counts.size == @log.size
  require every author, run in @log { counts[author] <= run.end() }

  claim every site: Site {
    every bound: SiteState {
      @is_covered(site, bound) == (old self).is_covered(site, bound)
    }
  }

  claim every site: Site { @conditions().get(site) == (old self).conditions().get(site) }
  claim every entry: Frozen<Entry> {
    @summary.open_notes.has(entry) == (old self).leaves_open(counts, entry)
  }

  claim @summary.tally.has_counted((old self).logged(counts), old @summary.tally)
  claim are_tails(@log, old @log)
  claim every author, run in old @log {
    @log[author].start == max(run.start, counts[author]) and @log[author].end() == run.end()
  }

  @summary.fold(@entries_before(counts))
  for author, count in counts {
    invariant are_tails(@log, old @log)
    invariant every other, run in old @log {
      @log[other].end() == run.end()
        and @log[other].start
          == if other < author { max(run.start, counts[other]) } else { run.start }
    }

    if count > @log[author].start { @log[author].drop_before(count) }
  }
}

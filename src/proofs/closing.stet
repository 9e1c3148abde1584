// Why a summary that keeps only its open notes can forget the entries that closed the others.
part of history

// Each entry knows its own place, and a note closes its writer's earlier ones.
pub spec fn History.is_labeled(self) -> Bool {
  opaque
  every author, written in @by_author {
    every position, entry in written {
      entry.author == author
        and entry.position == position
        and (entry.action is not :note(_) or entry.reach(author) == position)
    }
  }
}

// Whether each author's first so many entries were written, and close no note that isn't among
// them.
spec fn History.is_cut(self, counts: [Size]) -> Bool {
  opaque
  counts.size == @by_author.size
    and (every author, count in counts { count <= @by_author[author].size })
    and every entry: Frozen<Entry> {
      if @holds(counts, entry) {
        every author, count in counts { entry.reach(author) <= count }
      }
    }
}

// Whether the summary keeps just the notes that the trimmed entries leave open.
pub spec fn History.explains_kept(self, journal: Journal) -> Bool {
  opaque
  @is_cut(journal.trimmed()) and every entry: Frozen<Entry> {
    journal.summary.open_notes.has(entry) == @is_open(journal.trimmed(), entry)
  }
}

// Every row of a table is what some device once held, so trimming by it never parts a note that
// stays in the log from the entry that closed it.
pub spec fn History.has_cuts(self, rows: [List<Size>]) -> Bool {
  opaque
  every row in rows { @is_cut(row) }
}

proof fn union_is_cut(history: History, first: [Size], second: [Size], both: [Size]) {
  require history.is_cut(first) and history.is_cut(second)
  require both.size == first.size and both.size == second.size
  require every author, count in both { count == max(first[author], second[author]) }

  claim history.is_cut(both)
}

// The summary and the log together leave open what all their entries would.
pub proof fn leaves_open_as_written(
  history: History,
  journal: Journal,
  counts: [Size],
  ends: [Size],
) {
  require history.is_labeled() and history.has_runs(journal.log) and history.explains_kept(journal)
  require counts.size == journal.log.size and ends.size == journal.log.size
  require every author, run in journal.log {
    ends[author] == max(run.start, counts[author]) and ends[author] <= run.end()
  }

  claim every entry: Frozen<Entry> {
    journal.leaves_open(counts, entry) == history.is_open(ends, entry)
  }

  // The summary has forgotten what its entries closed, but none of them closed a note in the log.
  prove every entry: Frozen<Entry> {
    every other: Frozen<Entry> {
      not (journal.logs(entry, counts)
        and history.holds(journal.trimmed(), other)
        and other.closes(entry))
    }
  }
}

pub proof fn keeps_after_trim(
  history: History,
  before: Journal,
  after: Journal,
  table: Knowledge,
  counts: [Size],
) {
  require history.is_labeled() and history.has_runs(before.log) and history.explains_kept(before)
  require history.has_cuts(table.holds) and table.devices() == before.log.size
  require counts.size == before.log.size and after.log.size == before.log.size
  require every author, count in counts { count == table.held_by_all(author) }
  require every author, run in before.log {
    after.log[author].start == max(run.start, counts[author]) and counts[author] <= run.end()
  }

  require every entry: Frozen<Entry> {
    after.summary.open_notes.has(entry) == before.leaves_open(counts, entry)
  }

  claim history.explains_kept(after)

  prove every entry: Frozen<Entry> {
    every author, count in counts {
      if history.holds(counts, entry) { entry.reach(author) <= count }
    }
  }

  leaves_open_as_written(history, before, counts, after.trimmed())
}

pub proof fn cuts_after_learning(
  history: History,
  ours: Knowledge,
  theirs: Knowledge,
  after: Knowledge,
) {
  require history.has_cuts(ours.holds) and history.has_cuts(theirs.holds)
  require theirs.devices() == ours.devices() and after.devices() == ours.devices()
  require every id, row in after.holds {
    every author, count in row {
      count == max(
        ours.holds[id][author],
        theirs.holds[if id == ours.owner { theirs.owner } else { id }][author],
      )
    }
  }

  claim history.has_cuts(after.holds)

  prove every id, row in after.holds { history.is_cut(row) } by {
    union_is_cut(
      history,
      ours.holds[id],
      theirs.holds[if id == ours.owner { theirs.owner } else { id }],
      row,
    )
  }
}

// What others write later doesn't concern a summary or a table.
pub proof fn still_keeps(earlier: History, later: History) {
  require later.continues(earlier)

  claim every journal: Journal {
    if earlier.explains_kept(journal) { later.explains_kept(journal) }
  }

  claim every table: Knowledge {
    if earlier.has_cuts(table.holds) { later.has_cuts(table.holds) }
  }
}

pub proof fn keeps_the_same(history: History, before: Journal, after: Journal) {
  require history.explains_kept(before) and identical(after.summary, before.summary)
  require after.log.size == before.log.size
  require every author, run in before.log { after.log[author].start == run.start }

  claim history.explains_kept(after)
}

pub proof fn cuts_after_writing(
  history: History,
  before: Knowledge,
  after: Knowledge,
  entry: Frozen<Entry>,
) {
  spec own = before.owner

  require history.is_labeled() and history.has_cuts(before.holds)
  require history.by_author.size == before.devices() and after.devices() == before.devices()
  require entry.author == own and entry.position == history.by_author[own].size
  require entry.position == before.holds[own][own]
  require entry.action is not :note(_) or entry.reach(own) == entry.position
  require every author, count in before.holds[own] { entry.reach(author) <= count }
  require every id, row in before.holds {
    every author, count in row {
      after.holds[id][author] == if id == own and author == own { count + 1 } else { count }
    }
  }

  spec next = history.with_entry(own, entry)
  claim next.is_labeled() and next.has_cuts(after.holds)
}

pub proof fn one_open_note(
  history: History,
  counts: [Size],
  first: Frozen<Entry>,
  second: Frozen<Entry>,
) {
  require history.is_labeled()
    and history.is_open(counts, first)
    and history.is_open(counts, second)
  require first.site == second.site and first.author == second.author

  claim identical(first, second)
}

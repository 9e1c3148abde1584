// Why a journal's tally counts each note that it holds once, trimmed or not.
part of history

// How many notes `subject` has among each author's first `counts[author]` entries. This is the rule
// in README.md, and says nothing of logs or summaries.
pub spec fn History.notes_among(self, counts: [Size], subject: Subject) -> Int {
  // So it fits in an i128, whatever the size of the fleet.
  claim 0 <= result <= counts.size * Size.largest()

  count = counts.last() else return 0
  author = counts.size - 1
  if author >= @by_author.size { return @notes_among(counts[..author], subject) }
  written = @by_author[author]
  @notes_among(counts[..author], subject) + subject.notes_among(written[..min(count, written.size)])
}

// Whether the summary has counted just the trimmed notes.
spec fn History.explains_counted(self, journal: Journal) -> Bool {
  opaque
  every subject: Subject {
    journal.summary.tally.is_right_about(subject, @notes_among(journal.trimmed(), subject))
  }
}

pub proof fn counts_nothing_yet(history: History, journal: Journal) {
  require journal.summary.tally.notes == 0 and journal.summary.tally.by_site.is_empty()
  require every run in journal.log { run.start == 0 }

  claim history.explains_counted(journal)
}

// A summary has counted only notes that were written, so its tally is far from overflowing.
pub proof fn leaves_room_to_count(history: History, journal: Journal) {
  require history.explains(journal)

  claim journal.summary.tally.notes <= journal.log.size * Size.largest()

  prove journal.summary.tally.is_right_about(
    :everything,
    history.notes_among(journal.trimmed(), :everything),
  )
}

// Nothing but trimming concerns what a summary has counted.
proof fn counts_the_same(earlier: History, later: History, before: Journal, after: Journal) {
  require later.continues(earlier) and earlier.explains(before)
  require identical(after.summary, before.summary) and after.log.size == before.log.size
  require every author, run in before.log { after.log[author].start == run.start }

  claim later.explains_counted(after)
}

// Each author's notes up to `ends` are those that were trimmed, and then those in the log.
proof fn notes_add_up(
  history: History,
  journal: Journal,
  counts: [Size],
  ends: [Size],
  subject: Subject,
  authors: Int,
) {
  require history.has_runs(journal.log) and 0 <= authors <= journal.log.size
  require counts.size == journal.log.size and ends.size == journal.log.size
  require every author, run in journal.log {
    ends[author] == max(run.start, counts[author]) and ends[author] <= run.end()
  }

  claim history.notes_among(ends[..authors], subject)
    == history.notes_among(journal.trimmed()[..authors], subject)
      + subject.notes_among(journal.logged(counts[..authors]))

  if authors > 0 {
    spec author = authors - 1
    spec run = journal.log[author]
    spec written = history.by_author[author]
    notes_add_up(history, journal, counts, ends, subject, author)
    prove identical(
      written[..ends[author]],
      written[..run.start] + run.entries[..ends[author] - run.start],
    )
  }
}

// So the summary's tally is right for all the entries up to `ends`, once it has counted the log's.
pub proof fn counts_as_written(
  history: History,
  journal: Journal,
  counts: [Size],
  ends: [Size],
  counted: Tally,
) {
  require history.explains(journal)
    and counted.has_counted(journal.logged(counts), journal.summary.tally)
  require counts.size == journal.log.size and ends.size == journal.log.size
  require every author, run in journal.log {
    ends[author] == max(run.start, counts[author]) and ends[author] <= run.end()
  }

  claim every subject: Subject {
    counted.is_right_about(subject, history.notes_among(ends, subject))
  } by {
    notes_add_up(history, journal, counts, ends, subject, counts.size)
  }
}

// What it means for a tally to be right, and why two that are right have the same rows.
part of tally

spec fn is_shorter(condition: Frozen<Text>, other: Frozen<Text>) -> Bool {
  condition.size < other.size or (condition.size == other.size and condition.value < other.value)
}

// Whether the rows are in order, with none repeated or empty, and no more than the limit.
pub spec fn are_tidy(rows: [Row]) -> Bool {
  opaque
  rows.size <= max_conditions and every at, row in rows {
    row.notes > 0 and every earlier in 0..at { is_shorter(rows[earlier].condition, row.condition) }
  }
}

// Whether no condition's count is above `most`, including the 0 of those that have no row.
spec fn are_at_most(rows: [Row], most: Int) -> Bool {
  most >= 0 and every row in rows { row.notes <= most }
}

// Whether the rows are right about a condition that was noted so many `times`. Its count is exact,
// and it's left out only if it was never noted, or if shorter ones have taken every row.
pub spec fn are_right_about(rows: [Row], condition: Frozen<Text>, times: Int) -> Bool {
  opaque
  (every row in rows {
    if row.condition == condition { row.notes == times }
  })
    and (times == 0
      or (any row in rows { row.condition == condition })
      or (rows.size == max_conditions
        and every row in rows { is_shorter(row.condition, condition) }))
}

spec fn SiteTally.is_right_about(self, condition: Frozen<Text>, times: Int) -> Bool {
  opaque
  are_right_about(@earlier.value, condition, times - @batch.count_of(condition))
}

// The notes that one of a tally's numbers stands for.
pub type Subject = everything | site(Site) | condition(Site, Frozen<Text>)

spec fn Subject.takes_in(self, site: Site, condition: Frozen<Text>) -> Bool {
  match self {
    :everything => true
    :site(wanted) => site == wanted
    :condition(wanted, words) => site == wanted and condition == words
  }
}

pub spec fn Subject.notes_among(self, entries: [Frozen<Entry>]) -> Int {
  entries.count(entry => entry.state().note is some(note) and @takes_in(entry.site, note.condition))
}

// Whether the tally is right about a subject that has so many `notes`.
pub spec fn Tally.is_right_about(self, subject: Subject, notes: Int) -> Bool {
  opaque
  0 <= notes <= @notes and match subject {
    :everything => @notes == notes
    :site(site) => (@by_site.get(site)?.notes else 0) == notes
    :condition(site, condition) => if @by_site.get(site) is some(here) {
      here.is_right_about(condition, notes)
    } else {
      notes == 0
    }
  }
}

pub spec fn Tally.is_right_about_the_same(self, other: Tally) -> Bool {
  every subject: Subject {
    any notes: i128 {
      @is_right_about(subject, notes) and other.is_right_about(subject, notes)
    }
  }
}

// Whether `theirs` has each of these rows too, unless shorter conditions have taken all of its
// rows.
spec fn are_matched(ours: [Row], theirs: [Row]) -> Bool {
  every row in ours { are_right_about(theirs, row.condition, row.notes) }
}

// At the first place where they differed, one list would be missing the other's shorter condition.
proof fn start_the_same(ours: [Row], theirs: [Row], rows: Int) {
  require are_tidy(ours) and are_tidy(theirs) and rows >= 0
  require are_matched(ours, theirs) and are_matched(theirs, ours)

  claim min(ours.size, rows) == min(theirs.size, rows)
  claim every at in 0..min(ours.size, rows) { ours[at] == theirs[at] }

  if rows > 0 {
    spec at = rows - 1
    start_the_same(ours, theirs, at)
  }
}

pub proof fn same_rows(ours: Tally, theirs: Tally, site: Site) {
  require ours.is_right_about_the_same(theirs)
  require ours.by_site.has(site) and theirs.by_site.has(site)

  claim ours.by_site[site].rows() == theirs.by_site[site].rows()

  if ours.by_site[site].rows() returns first {
    if theirs.by_site[site].rows() returns second {
      prove every row in first + second {
        any notes: i128 {
          ours.is_right_about(:condition(site, row.condition), notes)
            and theirs.is_right_about(:condition(site, row.condition), notes)
        }
      }

      prove every row in first + second {
        any notes: i128 {
          are_right_about(first, row.condition, notes)
            and are_right_about(second, row.condition, notes)
        }
      }

      start_the_same(first, second, first.size + second.size)
    }
  }
}

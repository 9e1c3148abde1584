// What it means for a tally to be right.
part of tally

spec fn is_shorter(condition: Frozen<Text>, other: Frozen<Text>) -> Bool {
  condition.size < other.size or (condition.size == other.size and condition.value < other.value)
}

// Whether the rows are in order, with none repeated or empty, and no more than the limit.
pub spec fn are_tidy(rows: [Row]) -> Bool {
  opaque
  rows.size <= max_conditions and every at, row in rows {
    row.notes > 0 and every earlier in 0..at { is_shorter(rows[earlier].condition, row.condition) }
  }
}

// Whether the rows are right about a condition that was noted so many `times`. Its count is exact,
// and it's left out only if it was never noted, or if shorter ones have taken every row.
pub spec fn are_right_about(rows: [Row], condition: Frozen<Text>, times: Int) -> Bool {
  opaque
  (every row in rows {
    if row.condition == condition { row.notes == times }
  })
    and (times == 0
      or (any row in rows { row.condition == condition })
      or (rows.size == max_conditions
        and every row in rows { is_shorter(row.condition, condition) }))
}

spec fn SiteTally.is_right_about(self, condition: Frozen<Text>, times: Int) -> Bool {
  opaque
  are_right_about(@earlier.value, condition, times - @batch.count_of(condition))
}

// The notes that one of a tally's numbers stands for.
pub type Subject = everything | site(Site) | condition(Site, Frozen<Text>)

spec fn Subject.takes_in(self, site: Site, condition: Frozen<Text>) -> Bool {
  match self {
    :everything => true
    :site(wanted) => site == wanted
    :condition(wanted, words) => site == wanted and condition == words
  }
}

pub spec fn Subject.notes_among(self, entries: [Frozen<Entry>]) -> Int {
  entries.count(entry => entry.state.note is some(note) and @takes_in(entry.site, note.condition))
}

// Whether the tally is right about a subject that has so many `notes`.
pub spec fn Tally.is_right_about(self, subject: Subject, notes: Int) -> Bool {
  opaque
  0 <= notes <= @notes and match subject {
    :everything => @notes == notes
    :site(site) => (@by_site.get(site)?.notes else 0) == notes
    :condition(site, condition) => if @by_site.get(site) is some(here) {
      here.is_right_about(condition, notes)
    } else {
      notes == 0
    }
  }
}

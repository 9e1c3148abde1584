// How often each condition was noted on each site. Notes can be counted in any order, with the same
// result, which is what lets a device count part of its log early.
import ./entries { Entry }
import ./sites { Site }

part proofs/tally

// A condition is any words, and a site's summary mustn't grow with the entries written (rule 9 in
// NOTES.md). So only this many have a count of their own. An ordinary season has fewer notes.
pub const max_conditions = 300

// Each device can write 2^56 entries, so a large fleet's notes need more than 64 bits to count.
pub data Row { condition: Frozen<Text>, notes: i128 }

// The shortest conditions keep their rows. The choice can't depend on how often or when one was
// noted: a condition that lost its row could then win it back, without its earlier count.
fn comes_before(condition: Str, other: Str) -> Bool {
  (condition.size, condition) < (other.size, other)
}

// The rows are ordered by `comes_before`.
fn count_in(edit rows: List<Row>, condition: Frozen<Text>) {
  proved require are_tidy(rows) and are_at_most(rows, i128.max_value() - 1)

  claim are_tidy(rows)
  claim every other: Frozen<Text> {
    every times: i128 {
      if are_right_about(old rows, other, times) {
        are_right_about(rows, other, times + Int(other == condition))
      }
    }
  }

  claim every most: i128 {
    if are_at_most(old rows, most) { are_at_most(rows, most + 1) }
  }

  at = rows.partition_point(row => comes_before(row.condition.value, condition.value))
  if at < rows.size and rows[at].condition == condition {
    rows[at].notes += 1
  } else if at < max_conditions {
    rows.truncate(max_conditions - 1)
    rows.insert(at, Row { condition, notes: 1 })
  }
}

// Changing a site's rows copies them all, since the last save shares them. So notes go in batches.
const batch_size = 16

pub type SiteTally {
  pub readonly notes: i128 = 0,  // Including those whose conditions have no row.
  earlier: Frozen<List<Row>>,
  batch: List<Frozen<Text>> = [],  // The conditions of the notes since then.
}
  claim are_tidy(@earlier.value) and @batch.size < batch_size
  claim are_at_most(@earlier.value, @notes - @batch.size)

fn SiteTally.new() -> SiteTally { SiteTally { earlier: Frozen.of([]) } }

pub fn SiteTally.rows(self) -> List<Row> {
  claim are_tidy(result)
  claim every other: Frozen<Text> {
    every times: i128 {
      if @is_right_about(other, times) { are_right_about(result, other, times) }
    }
  }

  with_batch(@earlier.value, @batch)
}

fn with_batch(earlier: [Row], batch: [Frozen<Text>]) -> List<Row> {
  proved require are_tidy(earlier) and are_at_most(earlier, i128.max_value() - batch.size)

  claim are_tidy(result)
  claim every other: Frozen<Text> {
    every times: i128 {
      if are_right_about(earlier, other, times) {
        are_right_about(result, other, times + batch.count_of(other))
      }
    }
  }

  claim every most: i128 {
    if are_at_most(earlier, most) { are_at_most(result, most + batch.size) }
  }

  var rows = copy earlier
  for at, condition in batch {
    invariant every other: Frozen<Text> {
      every times: i128 {
        if are_right_about(earlier, other, times) {
          are_right_about(rows, other, times + batch[..at].count_of(other))
        }
      }
    }

    invariant every most: i128 {
      if are_at_most(earlier, most) { are_at_most(rows, most + at) }
    }

    count_in(edit rows, condition)
  }

  rows
}

fn SiteTally.add(edit self, condition: Frozen<Text>) {
  claim @notes == old @notes + 1
  claim every other: Frozen<Text> {
    every times: i128 {
      if (old self).is_right_about(other, times) {
        @is_right_about(other, times + Int(other == condition))
      }
    }
  }

  @notes += 1
  @batch.push(condition)
  if @batch.size == batch_size {
    var rows = with_batch(@earlier.value, @batch)
    rows.shrink_to_fit()
    @earlier = Frozen.of(rows)
    @batch.clear()
  }
}

// Both levels are frozen, so a save copies nothing, and a fold leaves other sites' rows shared.
pub type Tally {
  pub readonly notes: i128 = 0,
  pub readonly by_site: Frozen<Map<Site, Frozen<SiteTally>>>,
}
  claim @notes >= 0 and every _, here in @by_site.value { 0 < here.notes <= @notes }

pub fn Tally.new() -> Tally { Tally { by_site: Frozen.of(Map()) } }

// Whether this is `before` with each note among `entries` counted once.
pub spec fn Tally.has_counted(self, entries: [Frozen<Entry>], before: Tally) -> Bool {
  every subject: Subject {
    every notes: i128 {
      if before.is_right_about(subject, notes) {
        @is_right_about(subject, notes + subject.notes_among(entries))
      }
    }
  }
}

// Counts the notes among these entries.
pub fn Tally.fold(edit self, entries: [Frozen<Entry>]) {
  claim @has_counted(entries, old self)

  for at, entry in entries {
    invariant @notes <= old @notes + at

    if entry.note() is some(note) { @add(entry.site, note.condition) }
  }
}

fn Tally.add(edit self, site: Site, condition: Frozen<Text>) {
  claim every subject: Subject {
    every notes: i128 {
      if (old self).is_right_about(subject, notes) {
        @is_right_about(subject, notes + Int(subject.takes_in(site, condition)))
      }
    }
  }

  @notes += 1
  @by_site.edit_value(by_site => {
    by_site
      .get_or_insert_by(site, () => Frozen.of(SiteTally.new()))
      .edit_value(counted => counted.add(condition))
  })
}

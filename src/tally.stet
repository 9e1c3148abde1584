// How often each condition was noted on each site. Notes can be counted in any order, with the same
// result, which is what lets a device count part of its log early.
import ./journal { Entry }
import ./sites { Site }

// A condition is any words, and a site's summary mustn't grow with the entries written (rule 10 in
// NOTES.md). So only this many have a count of their own. An ordinary season has fewer notes in
// all.
pub const max_conditions = 300

pub data Row { condition: Frozen<Text>, notes: Int }

// The one place where counting can panic, at 2^63 notes, since a count must never be inexact.
pub fn one_more(notes: Int) -> Int { notes + 1 }

// The shortest conditions keep their rows. The choice can't depend on how often or when one was
// noted: a condition that lost its row could then win it back, without its earlier count.
fn comes_before(condition: Str, other: Str) -> Bool {
  (condition.size, condition) < (other.size, other)
}

// The rows are ordered by `comes_before`.
fn count_in(edit rows: List<Row>, condition: Frozen<Text>) {
  at = rows.partition_point(row => comes_before(row.condition.value, condition.value))
  if at < rows.size and rows[at].condition == condition {
    rows[at].notes = one_more(rows[at].notes)
  } else if at < max_conditions {
    rows.truncate(max_conditions - 1)
    rows.insert(at, Row { condition, notes: 1 })
  }
}

// Changing a site's rows copies them all, since the last save shares them. So notes go in batches.
const batch_size = 16

pub type SiteTally {
  pub readonly notes: Int = 0,  // Including those whose conditions have no row.
  earlier: Frozen<List<Row>>,
  batch: List<Frozen<Text>> = [],  // The conditions of the notes since then.
}

fn SiteTally.new() -> SiteTally { SiteTally { earlier: Frozen.of([]) } }

pub fn SiteTally.rows(self) -> List<Row> {
  var rows = @earlier.value
  for condition in @batch { count_in(edit rows, condition) }
  rows
}

fn SiteTally.add(edit self, condition: Frozen<Text>) {
  @notes = one_more(@notes)
  @batch.push(condition)
  if @batch.size == batch_size {
    rows = @rows()
    @earlier = Frozen.of(copy rows)  // A copy has no spare capacity.
    @batch.clear()
  }
}

// Both levels are frozen, so a save copies nothing, and a fold leaves other sites' rows shared.
pub type Tally {
  pub readonly notes: Int = 0,
  pub readonly by_site: Frozen<Map<Site, Frozen<SiteTally>>>,
}

pub fn Tally.new() -> Tally { Tally { by_site: Frozen.of(Map()) } }

// Counts the notes among these entries.
pub fn Tally.fold(edit self, entries: [Frozen<Entry>]) {
  for entry in entries {
    if entry.state.note is some(note) { @add(entry.site, note.condition) }
  }
}

fn Tally.add(edit self, site: Site, condition: Frozen<Text>) {
  @notes = one_more(@notes)
  @by_site.edit_value(by_site => {
    by_site
      .get_or_insert_by(site, () => Frozen.of(SiteTally.new()))
      .edit_value(counted => counted.add(condition))
  })
}

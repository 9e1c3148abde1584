const okau = Site { kind: :waterhole, name: "okau" }
const north = Site { kind: :fence, name: "north" }

fn Journal.note(edit self, author: DeviceId, site: Site, condition: Str) {
  @append(author, site, :note(@state_of(site).noted(author, 1, condition)), @held())
}

fn Journal.delete(edit self, author: DeviceId, site: Site) {
  @append(author, site, :deletion(@state_of(site).deleted(author)), @held())
}

// Two authors take turns, so that trimming only one of them folds entries out of order.
fn sample() -> Journal {
  var journal = Journal.new(2)
  journal.note(0, okau, "full")
  journal.note(1, okau, "low")
  journal.note(1, north, "cut")
  journal.delete(0, north)
  journal
}

test "the conditions are the same however much is trimmed" {
  var journal = sample()
  counts: [Size; 2] = [each(0..3), each(0..3)]
  journal.trim(counts)
  expect journal.log_size() == 4 - counts.sum()
  expect journal.conditions().keys() == [okau]
  expect journal.conditions()[okau].condition.value == "low"
}

test "the summary has one line for each site, however many entries went into it" {
  var journal = sample()
  for _ in 0..100 { journal.note(1, okau, "dry") }
  journal.trim([2, 102])
  expect journal.log_size() == 0 and journal.summary.states.size == 2
  expect journal.summary.open_notes.on(okau).size == 1
    and journal.summary.open_notes.on(north).is_empty()
}

test "notes that crossed stay open, trimmed or not, until a writer has held them" {
  var journal = Journal.new(2), other = Journal.new(2)
  journal.note(0, north, "cut")
  other.note(1, north, "sagging")
  other.note(1, north, "down")
  journal.add(other.log)
  counts: [Size; 2] = [each(0..2), each(0..3)]
  journal.trim(counts)
  expect journal.open_notes().on(north).filter_map(entry => entry.note()?.condition.value).sorted()
    == ["cut", "down"]

  journal.delete(0, north)
  expect journal.open_notes().on(north).is_empty()
}

test "trimming less than before changes nothing" {
  var journal = sample()
  journal.trim([2, 1])
  before = journal
  journal.trim([0, 1])
  expect journal == before
}

test "a journal catches up from what it lacks, and ignores it the second time" {
  source = sample()
  var journal = Journal.new(2)
  runs = source.runs_after(journal.held())
  journal.add(runs)
  journal.add(runs)
  expect journal == source
  expect source.runs_after([1, 2]).map(run => run.entries.size) == [1, 0]
}

test "entries that were trimmed don't return to the log" {
  var journal = sample()
  runs = journal.runs_after([0, 0])
  journal.trim([2, 1])
  journal.add(runs)
  expect journal.log_size() == 1 and journal.held() == [2, 2]
}

test "a trimmed log can't serve a journal that lacks what was trimmed" {
  var source = sample()
  source.trim([1, 0])
  expect not Journal.new(2).connects_to(source.runs_after([0, 0]))
}

// The fleet's state as text. `names` has each device's name, by its number.
import unicode
import ./contact { Comeback, Outcome }
import ./device { Device }
import ./disputes
import ./entries { Entry }
import ./network { Network }
import ./sites { DeviceId, Note, Site }

pub fn entry_count(count: Int) -> Text { count.with_noun("entry", "entries") }

// Whom a device is waiting for, and on how many entries, as in "ben 12, anna 3".
pub fn blockers(own: Device, names: [Text]) -> Text {
  waits = own.blockers().map(blocker => "{names[blocker.device]} {blocker.entries}")
  if waits.is_empty() { "-" } else { waits.join(", ") }
}

pub fn status(fleet: Network, names: [Text]) -> Text {
  var rows: List<List<Text>> = [["device", "standing", "log", "summary", "waiting for"]]
  for id, own in fleet.memory {
    standing = if fleet.is_active(id) { "active" } else { "retired" }
    rows.push([
      names[id],
      standing,
      "{own.journal.log_size()}",
      "{own.journal.summary.states.size}",
      blockers(own, names),
    ])
  }

  unicode.format_table(rows, [:left, :left, :right, :right])
}

pub fn conditions(fleet: Network, id: DeviceId, names: [Text]) -> Text {
  found = disputes.findings(fleet.memory[id].journal)
  notes = found.conditions
  disputed = disputed_line(found.disputed)
  if notes.is_empty() { return "{names[id]} reports nothing\n{disputed}" }

  var rows = List<List<Text>>()
  for (site, note) in in_order(notes) {
    rows.push([site.kind.name, site.name, note.condition.value, byline(note, names)])
  }

  "{names[id]} reports:\n{unicode.format_table(rows, [])}{disputed}"
}

fn byline(note: Note, names: [Text]) -> Text { "{names[note.author]}, day {note.day}" }

// The one order in which every view lists sites: fences first, and then by name.
fn in_order<T>(by_site: Map<Site, T>) -> List<(read Site, read T)> {
  var pairs = List<(read Site, read T)>()
  for site, value in by_site { pairs.push((site, value)) }
  pairs.sort_by(((site, _)) => (site.kind is not :fence, site.name[..]))
  pairs
}

// A line that can't send control characters to the terminal, whatever a site in it is called. As a
// table's only cell, it shows a name exactly as the tables above it do.
fn safe_line(take line: Text) -> Text { unicode.format_table([[line]], []) }

fn disputed_line(disputed: Map<Site, List<Frozen<Entry>>>) -> Text {
  if disputed.is_empty() { return "" }
  labels = in_order(disputed).map(((site, _)) => "{site.kind.name} {site.name}")
  safe_line("disputed: {labels.join(", ")}")
}

pub fn disputed_notes(fleet: Network, id: DeviceId, names: [Text]) -> Text {
  found = disputes.findings(fleet.memory[id].journal)
  disputed = found.disputed
  if disputed.is_empty() { return "{names[id]} has no disputed notes\n" }

  var rows = List<List<Text>>()
  for (site, entries) in in_order(disputed) {
    against: Text = if found.conditions.get(site) is some(reported) {
      "against {reported.condition} ({byline(reported, names)})"
    } else {
      "against a deletion"
    }

    for note in entries.filter_map(entry => entry.note()).sorted_by(note => note.author) {
      rows.push([site.kind.name, site.name, note.condition.value, byline(note, names), against])
    }
  }

  "{names[id]} has {rows.size.with_noun("disputed note")}:\n{unicode.format_table(rows, [])}"
}

pub fn tally(fleet: Network, id: DeviceId, names: [Text]) -> Text {
  counted = fleet.memory[id].journal.tally()
  if counted.notes == 0 { return "{names[id]} has counted no notes\n" }

  var rows = List<List<Text>>(), footnotes = Text()
  for (site, here) in in_order(counted.by_site.value) {
    listed = here.rows()
    for row in listed.sorted_by(row => (-row.notes, row.condition.value[..])) {
      rows.push([site.kind.name, site.name, row.condition.value, Int(row.notes).with_noun("note")])
    }

    unlisted = Int(here.notes - listed.sum(row => row.notes))
    if unlisted > 0 {
      more = unlisted.with_noun("more note")
      footnotes += safe_line("not listed: {more} on {site.kind.name} {site.name}")
    }
  }

  heading = "{names[id]} has counted {Int(counted.notes).with_noun("note")}:"
  "{heading}\n{unicode.format_table(rows, [])}{footnotes}"
}

pub fn outcome(contact: Outcome, names: [Text]) -> Text {
  messages = contact.messages.with_noun("message", "messages")
  ending = match contact.ending {
    :finished => "in step after {messages}"
    :broken => "broken after {messages}"
    :crashed(id) => "{names[id]} crashed after {messages}"
    :turned_away => "no sync with a retired device"
  }

  if contact.comeback is some(back) { "{ending}; {comeback(back, names)}" } else { ending }
}

pub fn comeback(back: Comeback, names: [Text]) -> Text {
  standing = if back.is_readmitted { "rejoins from a snapshot" } else { "is still retired" }
  "{names[back.device]} hands over {entry_count(back.handed_over)} and {standing}"
}

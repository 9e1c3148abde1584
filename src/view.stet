// The fleet's state as text. `names` has each device's name, by its number.
import unicode
import ./contact { Comeback, Outcome }
import ./device { Device }
import ./disputes
import ./network { Network }
import ./sites { DeviceId, Note, Site }

pub fn entry_count(count: Int) -> Text { count.with_noun("entry", "entries") }

// Whom a device is waiting for, and on how many entries, as in "ben 12, anna 3".
pub fn blockers(own: Device, names: [Text]) -> Text {
  waits = own.blockers().map(blocker => "{names[blocker.device]} {blocker.entries}")
  if waits.is_empty() { "-" } else { waits.join(", ") }
}

pub fn status(fleet: Network, names: [Text]) -> Text {
  var rows: List<List<Text>> = [["device", "standing", "log", "summary", "waiting for"]]
  for id, own in fleet.memory {
    standing = if fleet.is_active(id) { "active" } else { "retired" }
    rows.push([
      names[id],
      standing,
      "{own.journal.log_size()}",
      "{own.journal.summary.states.size}",
      blockers(own, names),
    ])
  }

  unicode.format_table(rows, [:left, :left, :right, :right])
}

pub fn conditions(fleet: Network, id: DeviceId, names: [Text]) -> Text {
  found = disputes.findings(fleet.memory[id].journal)
  notes = found.conditions
  disputed = disputed_line(found.disputed.keys())
  if notes.is_empty() { return "{names[id]} reports nothing\n{disputed}" }

  var rows = List<List<Text>>()
  for site, note in notes {
    rows.push([site.kind.name, site.name, note.condition.value, byline(note, names)])
  }

  "{names[id]} reports:\n{unicode.format_table(rows.sorted(), [])}{disputed}"
}

fn byline(note: Note, names: [Text]) -> Text { "{names[note.author]}, day {note.day}" }

fn in_order(places: [Site]) -> List<Site> {
  places.sorted_by(site => (site.kind.name, site.name[..]))
}

fn disputed_line(places: [Site]) -> Text {
  if places.is_empty() { return "" }
  labels = in_order(places).map(site => "{site.kind.name} {site.name}")

  // As a table's cell, a site's name can't send control characters to the terminal.
  unicode.format_table([["disputed: {labels.join(", ")}"]], [])
}

pub fn disputed_notes(fleet: Network, id: DeviceId, names: [Text]) -> Text {
  found = disputes.findings(fleet.memory[id].journal)
  disputed = found.disputed
  if disputed.is_empty() { return "{names[id]} has no disputed notes\n" }

  var rows = List<List<Text>>()
  for site in in_order(disputed.keys()) {
    against: Text = if found.conditions.get(site) is some(reported) {
      "against {reported.condition} ({byline(reported, names)})"
    } else {
      "against a deletion"
    }

    for note in disputed[site].filter_map(entry => entry.note()).sorted_by(note => note.author) {
      rows.push([site.kind.name, site.name, note.condition.value, byline(note, names), against])
    }
  }

  "{names[id]} has {rows.size.with_noun("disputed note")}:\n{unicode.format_table(rows, [])}"
}

pub fn tally(fleet: Network, id: DeviceId, names: [Text]) -> Text {
  counted = fleet.memory[id].journal.tally()
  if counted.notes == 0 { return "{names[id]} has counted no notes\n" }

  var rows = List<List<Text>>(), footnotes = List<List<Text>>()
  for site in in_order(counted.by_site.keys()) {
    here = counted.by_site[site]
    listed = here.rows()
    for row in listed.sorted_by(row => (-row.notes, row.condition.value[..])) {
      rows.push([site.kind.name, site.name, row.condition.value, Int(row.notes).with_noun("note")])
    }

    unlisted = Int(here.notes - listed.sum(row => row.notes))
    if unlisted > 0 {
      footnotes.push([
        "not listed: {unlisted.with_noun("more note")} on {site.kind.name} {site.name}",
      ])
    }
  }

  heading = "{names[id]} has counted {Int(counted.notes).with_noun("note")}:"
  "{heading}\n{unicode.format_table(rows, [])}{unicode.format_table(footnotes, [])}"
}

pub fn outcome(contact: Outcome, names: [Text]) -> Text {
  messages = contact.messages.with_noun("message", "messages")
  ending = match contact.ending {
    :finished => "in step after {messages}"
    :broken => "broken after {messages}"
    :crashed(id) => "{names[id]} crashed after {messages}"
    :turned_away => "no sync with a retired device"
  }

  if contact.comeback is some(back) { "{ending}; {comeback(back, names)}" } else { ending }
}

pub fn comeback(back: Comeback, names: [Text]) -> Text {
  standing = if back.is_readmitted { "rejoins from a snapshot" } else { "is still retired" }
  "{names[back.device]} hands over {entry_count(back.handed_over)} and {standing}"
}

// What every device reports, lists as disputed and tallies, whatever steps the network has taken.
// These follow from the claims on Network.
part of network

// At every moment, a device reports just what all the entries that it holds leave standing. So no
// deletion is undone, whoever made it and whether it came by a log, a handover or a snapshot.
pub proof fn reports_what_stands(fleet: Network, id: DeviceId, site: Site) {
  require id < fleet.memory.size

  spec own = fleet.memory[id].journal
  claim history.is_standing(own.conditions().get(site), site, fleet.written.up_to(own.log))

  history.shows_what_stands(fleet.written, own, site)
}

// Two devices that hold as many of each author's entries report the same.
pub proof fn report_the_same(fleet: Network, first: DeviceId, second: DeviceId, site: Site) {
  require first < fleet.memory.size and second < fleet.memory.size
  require fleet.memory[first].knowledge.holds[first] == fleet.memory[second].knowledge.holds[second]

  spec ours = fleet.memory[first].journal
  spec theirs = fleet.memory[second].journal
  claim ours.conditions().get(site) == theirs.conditions().get(site)

  history.shows_the_same(fleet.written, ours, theirs, site)
}

// No note is lost unseen: a device lists each of its open notes, unless it reports the same
// condition or a later day. It lists nothing else.
pub proof fn lists_what_is_disputed(fleet: Network, id: DeviceId, note: Frozen<Entry>) {
  require id < fleet.memory.size

  spec own = fleet.memory[id].journal
  claim if disputes.findings(own) returns found {
    found.lists(note) == fleet.is_disputed(id, note, found.conditions.get(note.site))
  }

  leaves_open_as_written(fleet, id)
}

// Two devices that hold as many of each author's entries list the same disputes.
pub proof fn list_the_same(fleet: Network, first: DeviceId, second: DeviceId, note: Frozen<Entry>) {
  require first < fleet.memory.size and second < fleet.memory.size
  require fleet.held(first) == fleet.held(second)

  claim if disputes.findings(fleet.memory[first].journal) returns ours {
    if disputes.findings(fleet.memory[second].journal) returns theirs {
      ours.lists(note) == theirs.lists(note)
    }
  }

  report_the_same(fleet, first, second, note.site)
  lists_what_is_disputed(fleet, first, note)
  lists_what_is_disputed(fleet, second, note)
}

// A device never lists a note while it holds an entry that closed it, trimmed or not.
pub proof fn stays_closed(
  fleet: Network,
  id: DeviceId,
  note: Frozen<Entry>,
  closer: Frozen<Entry>,
) {
  require id < fleet.memory.size
  require fleet.written.holds(fleet.held(id), closer) and closer.closes(note)

  claim if disputes.findings(fleet.memory[id].journal) returns found { not found.lists(note) }

  lists_what_is_disputed(fleet, id, note)
}

// A summary keeps no two notes on a site by the same writer.
pub proof fn keeps_one_each(
  fleet: Network,
  id: DeviceId,
  first: Frozen<Entry>,
  second: Frozen<Entry>,
) {
  require id < fleet.memory.size

  spec own = fleet.memory[id].journal

  require own.summary.open_notes.has(first) and own.summary.open_notes.has(second)
  require first.site == second.site and first.author == second.author

  claim identical(first, second)
}

// Two devices report the same if all that only one of them holds is settlements. They may be one
// device, before and after it writes or receives some.
pub proof fn settlements_change_no_report(
  earlier: Network,
  first: DeviceId,
  later: Network,
  second: DeviceId,
  site: Site,
) {
  require first < earlier.memory.size and second < later.memory.size
  require later.written.continues(earlier.written)

  spec ours = earlier.memory[first].journal
  spec theirs = later.memory[second].journal

  require later.written.differ_only_by_settlements(ours.log, theirs.log)

  claim ours.conditions().get(site) == theirs.conditions().get(site)

  history.still_explains(earlier.written, later.written)
  history.shows_the_same(later.written, ours, theirs, site)
}

// A device's tally counts each note that it holds once: in all, on each site, and in each row.
pub proof fn counts_each_note_once(fleet: Network, id: DeviceId) {
  require id < fleet.memory.size

  spec own = fleet.memory[id].journal
  claim if own.tally() returns counted {
    every subject: Subject {
      counted.is_right_about(subject, fleet.written.notes_among(fleet.held(id), subject))
    }
  }

  spec held = fleet.memory[id].knowledge.holds[id]
  if own.tally() returns counted {
    history.counts_as_written(fleet.written, own, held, held, counted)
  }
}

// Two devices that hold as many of each author's entries have the same totals, sites and rows.
pub proof fn tally_the_same(fleet: Network, first: DeviceId, second: DeviceId, site: Site) {
  require first < fleet.memory.size and second < fleet.memory.size
  require fleet.held(first) == fleet.held(second)

  claim if fleet.memory[first].journal.tally() returns ours {
    if fleet.memory[second].journal.tally() returns theirs {
      ours.notes == theirs.notes
        and ours.by_site.get(site)?.notes == theirs.by_site.get(site)?.notes
        and ours.by_site.get(site)?.rows() == theirs.by_site.get(site)?.rows()
    }
  }

  // Both tallies are right about the same notes, and that leaves no choice of rows.
  counts_each_note_once(fleet, first)
  counts_each_note_once(fleet, second)
  if fleet.memory[first].journal.tally() returns ours {
    if fleet.memory[second].journal.tally() returns theirs {
      prove ours.is_right_about_the_same(theirs)
      prove any notes: i128 {
        ours.is_right_about(:everything, notes) and theirs.is_right_about(:everything, notes)
      }

      prove any notes: i128 {
        ours.is_right_about(:site(site), notes) and theirs.is_right_about(:site(site), notes)
      }

      if ours.by_site.has(site) { tally.same_rows(ours, theirs, site) }
    }
  }
}

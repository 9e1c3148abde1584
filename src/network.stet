// A simulated fleet: each device's memory and flash, and the messages in the air. A caller may take
// these steps in any order, and so lose, delay or repeat a message, or crash a device, at any
// point. What a user can rely on at every point is in src/guarantees.stet.
import ./device { Device, Message, Refusal }
import ./disputes
import ./entries { Entry }
import ./history { History }
import ./journal { Run }
import ./knowledge { Knowledge, leaves_retired, station }
import ./sites { DeviceId, Note, Site, SiteState }
import ./tally { Subject }

part guarantees, proofs/network

// Memory grows with the cube of the fleet, and this many take 2 GB. The spec gives no limit.
pub const max_rangers = 500

pub type Network {
  pub readonly memory: List<Device>,
  pub readonly flash: List<Device>,  // What each device restarts from. A save is all or nothing.
  pub readonly air: List<Message> = [],
  pub readonly written: ProofOnly<History>,
}
  claim is_fleet(@flash) and is_fleet(@memory) and @memory.size == @flash.size

  // No table says that another device holds an entry which isn't in that device's flash.
  claim every own in @memory { is_truthful(own.knowledge, @flash) }

  // Whatever has left a log is in the flash of every other active device, even of one whose
  // readmission the trimmer hasn't heard of.
  claim every own in @memory { leaves_nobody_behind(own, @flash) }

  // No step takes an entry out of a device's flash, though it may move from the log to the summary.
  claim every method {
    every id in 0..@flash.size {
      every author in 0..@flash.size { saved(@flash, id, author) >= saved(old @flash, id, author) }
    }
  }

  // Once a device has saved a retirement or a readmission, it knows of it for good.
  claim every method {
    every id, own in @flash { knows_orders_of(own, old @flash[id]) }
  }

  claim every id, own in @memory { knows_orders_of(own, @flash[id]) }

  // Every journal and every message holds the very entries that its counts stand for.
  claim is_true_to(@written, @memory, @flash, @air)

  // Nothing that was written is ever changed or lost: at the least, its author has saved it.
  claim every method { @written.continues(old @written) }
  claim every id, entries in @written.by_author { saved(@flash, id, id) == entries.size }

  // Every summary keeps just the notes that its entries leave open, and so does every snapshot.
  claim keeps_open_notes(@written, @memory, @flash, @air)

  // This is what it takes to keep those true from one step to the next.
  claim is_consistent(@memory, @flash, @air) and @written.numbers_deletions()

pub fn Network.new(devices: Size) -> Network {
  require devices > 0
  proved require devices <= max_rangers + 1

  fleet = List.filled_by(devices, id => Device.new(id, devices))
  spec written = History { by_author: fleet.map(_ => []) }
  prove every own in fleet { written.explains(own.journal) } by {
    history.counts_nothing_yet(written, own.journal)
  }

  Network { memory: fleet, flash: fleet, written: proof_only(written) }
}

// Whether a device is active by the station's orders, which the others may not have heard yet.
pub fn Network.is_active(self, id: DeviceId) -> Bool { @flash[station].knowledge.is_active(id) }

// The moments at which a device may have to save.
type Occasion = wrote_entry | gave_order | turn_to_speak | took_message | finished_contact

// This is the only place where a device saves. A crash loses whatever it has learned since.
fn save_if_due(occasion: Occasion, own: Device, edit flash: Device) {
  is_due = match occasion {
    :wrote_entry | :gave_order => true

    // Others will trim on the strength of its message, so a crash mustn't be able to take that
    // back.
    :turn_to_speak => true

    // The station may have just given a readmission. A ranger's news can wait until it answers.
    :took_message => own.id() == station and has_new_orders(own, flash)

    // It doesn't answer the last message, but still has to keep any retirement or readmission.
    :finished_contact => has_new_orders(own, flash)
  }

  if is_due { flash = own }
}

fn has_new_orders(own: Device, flash: Device) -> Bool {
  own.knowledge.orders != flash.knowledge.orders
}

// Saves a device that has just written an entry, and adds that entry to the history.
fn keep_entry(own: Device, edit flash: Device, edit written: ProofOnly<History>) {
  proved require not own.journal.log[own.id()].entries.is_empty()

  save_if_due(:wrote_entry, own, edit flash)
  written = proof_only(written.with_entry(own.id(), own.journal.latest(own.id())))
}

pub fn Network.crash(edit self, id: DeviceId) { @memory[id] = @flash[id] }

pub fn Network.note(edit self, id: DeviceId, site: Site, condition: Str, today: Int) {
  claim @has_recorded(id, old self) and @flash[id].journal.latest(id).is_note(site, id, condition)
  claim @flash[id].has_closed_all_it_held(old @memory[id])

  @memory[id].note(site, condition, today)
  proof after_write(old self, id, @memory[id])
  keep_entry(@memory[id], edit @flash[id], edit @written)
}

pub fn Network.delete(edit self, id: DeviceId, site: Site) {
  claim succeeds == (old @memory[id].journal).conditions().has(site)
  claim if succeeds {
    @has_recorded(id, old self)
      and @flash[id].journal.latest(id).is_deletion(site)
      and @flash[id].has_closed_all_it_held(old @memory[id])
  }

  // So a deletion cancels every note on its site that anyone has written so far.
  claim if succeeds {
    (old @written).has_not_heard_of(@flash[id].journal.latest(id))
  }

  @memory[id].delete(site)
  proof after_write(old self, id, @memory[id])
  keep_entry(@memory[id], edit @flash[id], edit @written)
}

pub fn Network.settle(edit self, id: DeviceId, site: Site) {
  require id < @memory.size

  // Any device can settle, just when it has a dispute on the site.
  spec reported = (old @memory[id].journal).conditions().get(site)
  claim succeeds == (old self).has_dispute(id, site, reported)
  claim if succeeds {
    identical(@written, (old @written).with_entry(id, @flash[id].journal.latest(id)))
      and @flash[id].journal.latest(id).is_settlement(site)
      and (old self).is_settled_by(@flash[id].journal.latest(id), id, reported)
  }

  proof before_settling(self, id, site)
  proof journal.shows_state(@memory[id].journal, site)
  @memory[id].settle(site)
  proof after_settling(old self, id, @memory[id], site)
  proof after_write(old self, id, @memory[id])
  keep_entry(@memory[id], edit @flash[id], edit @written)
}

pub fn Network.retire(edit self, lost: DeviceId) {
  claim succeeds == (lost != station and counts_as_active(old @flash, lost))
  claim every id in 0..@flash.size {
    counts_as_active(@flash, id) == (counts_as_active(old @flash, id) and (fails or id != lost))
  }

  @memory[station].retire(lost)
  proof after_save(old @memory, @flash, @air, station, @memory[station])
  save_if_due(:gave_order, @memory[station], edit @flash[station])
}

pub fn Network.trim(edit self, id: DeviceId) {
  require id < @memory.size

  claim never panics
  claim @has_changed_only(id, old self)
    and identical(@memory[id].knowledge, old @memory[id].knowledge)

  // The device reports the same, and its log keeps nothing that all are known to hold.
  claim @memory[id].journal.conditions() == (old @memory[id].journal).conditions()
  claim every author, run in @memory[id].journal.log {
    run.start >= @memory[id].knowledge.held_by_all(author)
  }

  proof history.leaves_room_to_count(@written, @memory[id].journal)
  @memory[id].trim()
  proof after_trim(old @memory[id], @memory[id], @flash)
}

// Puts a message at the end of `air`, or returns false if `from` won't talk to `to`.
pub fn Network.send(edit self, from: DeviceId, to: DeviceId) -> Bool {
  require from != to and max(from, to) < @memory.size

  claim never panics
  claim identical(@memory, old @memory) and result == @memory[from].talks_to(to)

  // The message is for `to`, and accounts for all that its sender holds.
  claim if result {
    @air.size == old @air.size + 1
      and @air[old @air.size].to == to
      and @air[old @air.size].is_from(old @memory[from])
      and @is_fresh(old @air.size)
  }

  proof after_save(@memory, @flash, @air, from, @memory[from])
  save_if_due(:turn_to_speak, @memory[from], edit @flash[from])
  message = @flash[from].message_for(to) else return false
  proof after_send(@flash[from], message, @flash)
  @air.push(message)
  true
}

// Returns whether the receiver owes an answer. The message stays in the air until it's dropped.
pub fn Network.deliver(edit self, at: Size) -> Bool {
  require at < @air.size

  claim never panics

  // The station takes every handover, and no device is sent a log that skips what it lacks.
  claim if old @air[at].to == station { succeeds }
  claim never fails Refusal.gap
  claim if (old self).is_fresh(at) { never fails Refusal.old_snapshot }

  claim @has_changed_only(@air[at].to, old self) and identical(@air, old @air)
  claim if succeeds {
    @memory[@air[at].to].has_received(@air[at], old @memory[@air[at].to])
      and result == @memory[@air[at].to].owes_answer(@air[at])
  }

  // The receiver keeps every entry that it held, and gains every one that the sender held.
  claim if succeeds {
    every author, run in old @memory[@air[at].to].journal.log {
      @memory[@air[at].to].journal.log[author].end()
        == max(run.end(), @air[at].body.runs()[author].end())
    }
  }

  // No message retires a device, and the station readmits only a sender that knows it's retired.
  claim every id in 0..@flash.size {
    if counts_as_active(old @flash, id) {
      counts_as_active(@flash, id)
    } else if counts_as_active(@flash, id) {
      id == @air[at].from() and @air[at].knowledge.orders[id] == orders_about(old @flash, id)
    }
  }

  to = @air[at].to
  @memory[to].receive(@air[at])
  proof after_receive(old @memory[to], @memory[to], @air[at], @flash)
  proof keeps_after_receive(@written, old @memory[to], @memory[to], @air[at])
  proof after_save(old @memory, @flash, @air, to, @memory[to])
  save_if_due(:took_message, @memory[to], edit @flash[to])

  // The station's orders are now saved if they weren't before, so every device fits either way.
  prove is_consistent(@memory, @flash, @air) by {
    prove identical(@flash, old @flash)
      or identical(@flash, (old @flash).with_item_at(to, @memory[to]))
  }

  @memory[to].owes_answer(@air[at])
}

// The step for a device that has taken a contact's last message, and owes no answer.
pub fn Network.finish_contact(edit self, id: DeviceId) {
  require id < @memory.size

  claim never panics
  claim @has_saved_orders(id) and identical(@memory, old @memory)
  claim every other, own in @flash { other == id or identical(own, old @flash[other]) }

  proof after_save(@memory, @flash, @air, id, @memory[id])
  save_if_due(:finished_contact, @memory[id], edit @flash[id])
}

pub fn Network.drop(edit self, at: Size) { _ = @air.remove(at) }

// The rest of this file defines the terms that the claims above use.

spec fn is_fleet(devices: [Device]) -> Bool {
  devices.size > 0 and every id, own in devices {
    own.knowledge.owner == id and own.knowledge.orders.size == devices.size
  }
}

spec fn is_true_to(written: History, memory: [Device], flash: [Device], air: [Message]) -> Bool {
  written.by_author.size == flash.size
    and (every own in memory { written.explains(own.journal) })
    and (every own in flash { written.explains(own.journal) })
    and (every message in air { message.body.is_true_to(written) })
}

spec fn keeps_open_notes(
  written: History,
  memory: [Device],
  flash: [Device],
  air: [Message],
) -> Bool {
  written.is_labeled()
    and (every own in memory { own.keeps_notes_of(written) })
    and (every own in flash { own.keeps_notes_of(written) })
    and (every message in air { message.keeps_notes_of(written) })
}

// How many of `author`'s entries a device would still hold after a crash.
spec fn saved(flash: [Device], id: Int, author: Int) -> Int {
  if 0 <= id < flash.size and 0 <= author < flash[id].journal.log.size {
    flash[id].journal.log[author].start + flash[id].journal.log[author].entries.size
  } else {
    0
  }
}

// How many orders the station has really given about a device.
spec fn orders_about(flash: [Device], id: Int) -> Int {
  if flash.size > 0 and 0 <= id < flash[station].knowledge.orders.size {
    flash[station].knowledge.orders[id]
  } else {
    0
  }
}

spec fn counts_as_active(flash: [Device], id: Int) -> Bool {
  not leaves_retired(orders_about(flash, id))
}

// Whether `own` has heard of every retirement and readmission that `other` has.
spec fn knows_orders_of(own: Device, other: Device) -> Bool {
  own.knowledge.orders.size == other.knowledge.orders.size
    and every id, count in other.knowledge.orders { count <= own.knowledge.orders[id] }
}

// Whether a device has saved every retirement and readmission that it knows of.
pub spec fn Network.has_saved_orders(self, id: DeviceId) -> Bool {
  id < @memory.size and @flash[id].knowledge.orders == @memory[id].knowledge.orders
}

spec fn is_truthful(table: Knowledge, flash: [Device]) -> Bool {
  every id, row in table.holds {
    every author, count in row { id == table.owner or count <= saved(flash, id, author) }
  }
}

spec fn leaves_nobody_behind(own: Device, flash: [Device]) -> Bool {
  every id in 0..flash.size {
    every author, run in own.journal.log {
      if id != own.knowledge.owner and counts_as_active(flash, id) {
        run.start <= saved(flash, id, author)
      }
    }
  }
}

// Whether no other device's memory differs from what it was `before`.
pub spec fn Network.has_changed_only(self, id: DeviceId, before: Network) -> Bool {
  id < @memory.size
    and @memory.size == before.memory.size
    and every other, own in @memory { other == id or identical(own, before.memory[other]) }
}

// Whether the history has gained one entry, which is the latest that the device has saved. That
// entry has heard of just those deletions that the device held.
spec fn Network.has_recorded(self, id: DeviceId, before: Network) -> Bool {
  id < @flash.size
    and @flash[id].journal.log[id].entries.size > 0
    and identical(@written, before.written.with_entry(id, @flash[id].journal.latest(id)))
    and id < before.memory.size
    and before.written.has_heard_what_is_held(
      @flash[id].journal.latest(id),
      before.memory[id].journal,
    )
}

// How many of each author's entries a device holds.
spec fn Network.held(self, id: DeviceId) -> [Size] {
  if id < @memory.size { @memory[id].knowledge.holds[id] } else { [] }
}

// Whether a note is open on a device, and doesn't give way to what's `reported` on its site.
spec fn Network.is_disputed(self, id: DeviceId, note: Frozen<Entry>, reported: Note?) -> Bool {
  @written.is_open(@held(id), note) and not disputes.gives_way(note, reported)
}

spec fn Network.has_dispute(self, id: DeviceId, site: Site, reported: Note?) -> Bool {
  opaque
  any note: Frozen<Entry> { note.site == site and @is_disputed(id, note, reported) }
}

// Whether `settlement` closes the disputed ones among a device's open notes on its site, and no
// other, and no note that the device lacks.
spec fn Network.is_settled_by(
  self,
  settlement: Frozen<Entry>,
  id: DeviceId,
  reported: Note?,
) -> Bool {
  opaque
  (every author, count in @held(id) { settlement.reach(author) <= count })
    and every note: Frozen<Entry> {
      if @written.is_open(@held(id), note) and note.site == settlement.site {
        settlement.closes(note) == @is_disputed(id, note, reported)
      }
    }
}

// Whether this message's sender hasn't changed since it sent it.
pub spec fn Network.is_fresh(self, at: Int) -> Bool {
  0 <= at < @air.size
    and @air[at].from() < @flash.size
    and @air[at].is_from(@flash[@air[at].from()])
}

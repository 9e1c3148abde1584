// Why no step of the network breaks its claims.
part of network

spec fn is_consistent(memory: [Device], flash: [Device], air: [Message]) -> Bool {
  (every own in memory { fits(own, flash) })
    and (every own in flash { fits(own, flash) })
    and (every message in air { is_sound(message, flash) })
}

spec fn fits(own: Device, flash: [Device]) -> Bool {
  opaque
  may_be_saved(own, flash)
    and (own.knowledge.owner != station
      or every id, count in own.knowledge.orders { count == orders_about(flash, id) })
}

// This also allows for the station's memory between giving an order and saving it.
spec fn may_be_saved(own: Device, flash: [Device]) -> Bool {
  table = own.knowledge
  table.orders.size == flash.size
    and is_truthful(table, flash)
    and leaves_nobody_behind(own, flash)
    and (every id in 0..flash.size {
      id == table.owner or can_serve(id, own.journal.log, table, flash)
    })
    and (every author, count in table.holds[table.owner] {
      count >= saved(flash, table.owner, author)
    })
    and if table.owner == station {
      has_fair_orders(table, flash)
    } else {
      allows_for_returns(table, flash)
    }
}

// A log has all that a device lacks, unless the log's owner knows of that device's latest
// retirement.
spec fn can_serve(id: Int, log: [Run], table: Knowledge, flash: [Device]) -> Bool {
  heard = table.orders.get(id) else 0
  (leaves_retired(heard) and heard >= orders_about(flash, id))
    or every author, run in log { run.start <= saved(flash, id, author) }
}

// Any device that the station is readmitting holds all that the station does.
spec fn has_fair_orders(table: Knowledge, flash: [Device]) -> Bool {
  every id, count in table.orders {
    orders_about(flash, id) <= count <= orders_about(flash, id) + 1
      and (count == orders_about(flash, id)
        or leaves_retired(count)
        or every author, held in table.holds[station] { held <= saved(flash, id, author) })
  }
}

// The heart of the proof. A table that has missed a readmission doesn't wait for that device, but
// it still waits for the station, and all its news of the station is from before the readmission.
// The device held all of that before it was readmitted.
spec fn allows_for_returns(table: Knowledge, flash: [Device]) -> Bool {
  (every id, heard in table.orders { heard <= orders_about(flash, id) })
    and every id, heard in table.orders {
      every author, count in table.holds[station] {
        if id != table.owner and has_missed_a_return(heard, orders_about(flash, id)) {
          count <= saved(flash, id, author)
        }
      }
    }
}

// Whether one of the orders after the first `heard` was a readmission.
spec fn has_missed_a_return(heard: Int, given: Int) -> Bool {
  heard < if leaves_retired(given) { given - 1 } else { given }
}

spec fn is_sound(message: Message, flash: [Device]) -> Bool {
  opaque
  table = message.knowledge
  table.orders.size == flash.size
    and is_truthful(table, flash)
    and allows_for_returns(table, flash)
    and (every author, count in table.holds[table.owner] {
      count <= saved(flash, table.owner, author)
    })
    and match message.body {
      :entries(runs) => every author, run in runs { run.start <= saved(flash, message.to, author) }
      :snapshot(whole) => every id in 0..flash.size { can_serve(id, whole.log, table, flash) }
    }
}

// What any save does to the fleet's flash.
spec fn advances(flash: [Device], next: [Device]) -> Bool {
  next.size == flash.size
    and counts_as_active(flash, station)
    and (every id in 0..flash.size { orders_about(flash, id) <= orders_about(next, id) })
    and (every id in 0..flash.size {
      every author in 0..flash.size { saved(flash, id, author) <= saved(next, id, author) }
    })
    and every id in 0..flash.size {
      every author in 0..flash.size {
        if has_missed_a_return(orders_about(flash, id), orders_about(next, id)) {
          saved(flash, station, author) <= saved(next, id, author)
        }
      }
    }
}

// A save by one device leaves the others fitting.
proof fn still_fits(own: Device, flash: [Device], next: [Device]) {
  require advances(flash, next) and fits(own, flash)
  require every author in 0..flash.size {
    saved(next, own.knowledge.owner, author) == saved(flash, own.knowledge.owner, author)
  }

  require own.knowledge.owner != station
    or every id in 0..flash.size { orders_about(next, id) == orders_about(flash, id) }

  claim fits(own, next)
}

proof fn after_save(memory: [Device], flash: [Device], air: [Message], id: DeviceId, own: Device) {
  require is_fleet(flash)
    and is_fleet(memory)
    and memory.size == flash.size
    and is_consistent(memory, flash, air)
  require id < flash.size and own.knowledge.owner == id and may_be_saved(own, flash)

  claim is_consistent(memory.with_item_at(id, own), flash.with_item_at(id, own), air)

  spec next = flash.with_item_at(id, own)
  prove every other in 0..flash.size {
    every author in 0..flash.size {
      saved(next, other, author)
        == if other == id { own.knowledge.holds[id][author] } else { saved(flash, other, author) }
    }
  }

  // So whoever this save readmits holds all that the station had saved, and with it all that anyone
  // has trimmed.
  prove advances(flash, next)
  prove fits(own, next)
  prove every other, unchanged in memory {
    if other != id { fits(unchanged, next) }
  } by {
    still_fits(unchanged, flash, next)
  }

  prove every other, unchanged in flash {
    if other != id { fits(unchanged, next) }
  }
}

// A note closes its writer's earlier ones, and no entry closes a note that its writer lacks.
spec fn closes_as_it_should(entry: Frozen<Entry>, writer: DeviceId, held: [Size]) -> Bool {
  (entry.action is not :note(_) or entry.reach(writer) == entry.position)
    and every author, count in held { entry.reach(author) <= count }
}

proof fn after_write(fleet: Network, id: DeviceId, own: Device) {
  require id < fleet.memory.size and own.has_written_since(fleet.memory[id])
  require closes_as_it_should(own.journal.latest(id), id, fleet.memory[id].knowledge.holds[id])

  spec memory = fleet.memory.with_item_at(id, own)
  spec flash = fleet.flash.with_item_at(id, own)
  spec written = fleet.written.with_entry(id, own.journal.latest(id))
  claim is_consistent(memory, flash, fleet.air)
  claim is_true_to(written, memory, flash, fleet.air) and written.continues(fleet.written)
  claim every author, entries in written.by_author { saved(flash, author, author) == entries.size }
  claim keeps_open_notes(written, memory, flash, fleet.air)
  claim advances(fleet.flash, flash)
  claim written.numbers_deletions()
  claim own.journal.latest(id).action is :settlement
    or fleet.written.has_heard_what_is_held(own.journal.latest(id), fleet.memory[id].journal)
  claim if own.journal.latest(id).action is :deletion(_) {
    fleet.written.has_not_heard_of(own.journal.latest(id))
  } by {
    prove every author, entries in fleet.written.by_author {
      every position, entry in entries {
        if entry.site == own.journal.latest(id).site {
          not entry.state().knows_deletions_of(own.journal.latest(id).state())
        }
      }
    } by {
      history.is_unheard_of(
        fleet.written,
        fleet.memory[id].journal,
        own.journal.latest(id),
        id,
        fleet.flash[author].journal,
      )
    }
  }

  prove fits(fleet.memory[id], fleet.flash)
  prove fits(own, fleet.flash)
  after_save(fleet.memory, fleet.flash, fleet.air, id, own)
  history.after_append(fleet.written, fleet.memory[id].journal, own.journal, id)
  history.new_entry_counts_deletions(fleet.written, fleet.memory[id].journal, own.journal, id)
  history.still_explains(fleet.written, written)
  write_keeps_open_notes(fleet, id, own)
}

proof fn after_trim(before: Device, after: Device, flash: [Device]) {
  require fits(before, flash)
    and counts_as_active(flash, station)
    and after.has_trimmed_since(before)

  claim fits(after, flash)
}

proof fn after_send(own: Device, message: Message, flash: [Device]) {
  require is_fleet(flash) and fits(own, flash) and message.is_from(own)
  require own.knowledge.owner < flash.size and identical(own, flash[own.knowledge.owner])

  claim is_sound(message, flash)
}

proof fn after_receive(before: Device, after: Device, message: Message, flash: [Device]) {
  require fits(before, flash) and is_sound(message, flash) and after.has_received(message, before)

  claim may_be_saved(after, flash)
  claim if after.knowledge.owner != station
      or after.knowledge.orders == flash[station].knowledge.orders {
    fits(after, flash)
  }
}

proof fn write_keeps_open_notes(fleet: Network, id: DeviceId, own: Device) {
  require id < fleet.memory.size and own.has_written_since(fleet.memory[id])

  spec latest = own.journal.latest(id)

  require closes_as_it_should(latest, id, fleet.memory[id].knowledge.holds[id])

  spec written = fleet.written.with_entry(id, latest)
  claim keeps_open_notes(
    written,
    fleet.memory.with_item_at(id, own),
    fleet.flash.with_item_at(id, own),
    fleet.air,
  )

  history.cuts_after_writing(fleet.written, fleet.memory[id].knowledge, own.knowledge, latest)
  history.keeps_the_same(fleet.written, fleet.memory[id].journal, own.journal)
  history.still_keeps(fleet.written, written)
}

proof fn keeps_after_receive(written: History, before: Device, after: Device, message: Message) {
  require before.keeps_notes_of(written) and message.keeps_notes_of(written)
  require after.has_received(message, before)

  claim after.keeps_notes_of(written)

  history.cuts_after_learning(written, before.knowledge, message.knowledge, after.knowledge)
  match message.body {
    :entries(_) => history.keeps_the_same(written, before.journal, after.journal)
    :snapshot(whole) => history.keeps_the_same(written, whole, after.journal)
  }
}

proof fn leaves_open_as_written(fleet: Network, id: DeviceId) {
  require id < fleet.memory.size

  spec own = fleet.memory[id]
  spec held = own.knowledge.holds[id]
  claim every entry: Frozen<Entry> {
    own.journal.leaves_open(held, entry) == fleet.written.is_open(held, entry)
  }

  history.leaves_open_as_written(fleet.written, own.journal, held, held)
}

proof fn before_settling(fleet: Network, id: DeviceId, site: Site) {
  require id < fleet.memory.size

  claim every state: SiteState {
    fleet.has_dispute(id, site, state.note)
      == any note: Frozen<Entry> { fleet.memory[id].disputes(note, site, state.note) }
  }

  leaves_open_as_written(fleet, id)
}

proof fn after_settling(fleet: Network, id: DeviceId, own: Device, site: Site) {
  require id < fleet.memory.size and own.has_written_since(fleet.memory[id])
  require own.journal.latest(id).is_settlement(site)

  spec latest = own.journal.latest(id)
  claim every state: SiteState {
    if own.has_closed_disputes(site, state.note, fleet.memory[id]) {
      fleet.has_dispute(id, site, state.note)
        and fleet.is_settled_by(latest, id, state.note)
        and every author, count in fleet.held(id) { latest.reach(author) <= count }
    }
  } by {
    before_settling(fleet, id, site)
    closes_the_disputed(fleet, id, own, site, state.note)
  }
}

proof fn closes_the_disputed(
  fleet: Network,
  id: DeviceId,
  own: Device,
  site: Site,
  reported: Note?,
) {
  require id < fleet.memory.size and own.has_written_since(fleet.memory[id])
  require own.journal.latest(id).is_settlement(site)
    and own.has_closed_disputes(site, reported, fleet.memory[id])

  spec held = fleet.held(id)
  spec latest = own.journal.latest(id)
  claim fleet.is_settled_by(latest, id, reported)

  leaves_open_as_written(fleet, id)
  prove every author, count in held { latest.reach(author) <= count }
  prove every note: Frozen<Entry> {
    if fleet.written.is_open(held, note) {
      latest.closes(note) == fleet.memory[id].disputes(note, site, reported)
    }
  } by {
    prove every other: Frozen<Entry> {
      if fleet.written.is_open(held, other)
          and other.site == note.site
          and other.author == note.author {
        identical(other, note)
      }
    } by {
      history.one_open_note(fleet.written, held, note, other)
    }
  }
}

// What each of a device's steps does to its counts, which is all that the network's proof needs.
part of device

pub spec fn Device.has_written_since(self, before: Device) -> Bool {
  own = before.knowledge.owner
  @knowledge.owner == own
    and @knowledge.orders == before.knowledge.orders
    and @journal.has_appended(own, before.journal)
    and before.journal.allows(@journal.latest(own), own)
    and every id, row in before.knowledge.holds {
      every author, count in row {
        @knowledge.holds[id][author] == if id == own and author == own { count + 1 } else { count }
      }
    }
}

// Whether there was a dispute on `site`, and the latest entry reaches as far as each writer's
// disputed note there, and no further.
pub spec fn Device.has_closed_disputes(self, site: Site, reported: Note?, before: Device) -> Bool {
  opaque
  latest = @journal.latest(@knowledge.owner)
  (any note: Frozen<Entry> { before.disputes(note, site, reported) })
    and every author in 0..@knowledge.devices() {
      if latest.reach(author) == 0 {
        every note: Frozen<Entry> {
          note.author != author or not before.disputes(note, site, reported)
        }
      } else {
        any note: Frozen<Entry> {
          note.author == author
            and before.disputes(note, site, reported)
            and latest.reach(author) == note.position + 1
        }
      }
    }
}

pub spec fn Device.keeps_notes_of(self, written: History) -> Bool {
  written.explains_kept(@journal) and written.has_cuts(@knowledge.holds)
}

pub spec fn Message.keeps_notes_of(self, written: History) -> Bool {
  written.has_cuts(@knowledge.holds)
    and (@body is not :snapshot(whole) or written.explains_kept(whole))
}

pub spec fn Device.has_trimmed_since(self, before: Device) -> Bool {
  identical(@knowledge, before.knowledge) and every id, row in @knowledge.holds {
    every author, run in @journal.log {
      if not leaves_retired(@knowledge.orders[id]) {
        run.start <= max(before.journal.log[author].start, row[author])
      }
    }
  }
}

pub spec fn Message.is_from(self, sender: Device) -> Bool {
  identical(@knowledge, sender.knowledge) and match @body {
    :entries(runs) => every author, run in runs {
      run.start <= max(sender.journal.log[author].start, @knowledge.holds[@to][author])
    }
    :snapshot(whole) => identical(whole, sender.journal)
  }
}

pub spec fn Device.has_received(self, message: Message, before: Device) -> Bool {
  (ours, theirs) = (before.knowledge, message.knowledge)
  @knowledge.owner == ours.owner
    and message.to == ours.owner
    and @knowledge.orders.size == ours.orders.size
    and theirs.orders.size == ours.orders.size
    and (every id, row in @knowledge.holds {
      every author, count in row {
        count == max(
          ours.holds[id][author],
          theirs.holds[if id == ours.owner { theirs.owner } else { id }][author],
        )
      }
    })
    and (every id, count in @knowledge.orders {
      if @is_readmitting(id, message, before) {
        count == theirs.orders[id] + 1
      } else {
        count == max(ours.orders[id], theirs.orders[id])
      }
    })
    and identical(
      @journal.summary,
      if message.body is :snapshot(whole) { whole.summary } else { before.journal.summary },
    )
    and every author, run in @journal.log {
      run.start
        == if message.body is :snapshot(whole) {
          whole.log[author].start
        } else {
          before.journal.log[author].start
        }
    }
}

// The station readmits a device just when it has its word that it has heard of its retirement, and
// it holds all that the station does.
pub spec fn Device.is_readmitting(self, id: Int, message: Message, before: Device) -> Bool {
  @knowledge.owner == station
    and id == message.knowledge.owner
    and id < @knowledge.orders.size
    and id < before.knowledge.orders.size
    and leaves_retired(message.knowledge.orders[id])
    and message.knowledge.orders[id] >= before.knowledge.orders[id]
    and @knowledge.holds[id] == @knowledge.holds[station]
}

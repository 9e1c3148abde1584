// The rules that each device follows. They use no radio, clock or storage: whoever runs a device
// has to save it when it writes, gives an order or is about to speak, and when a contact leaves it
// with news of an order. `save_if_due` in src/network.stet says exactly when.
import ./disputes
import ./entries { Action, Entry, includes }
import ./history { History }
import ./journal { Journal, Run }
import ./knowledge { Knowledge, leaves_retired, station }
import ./sites { DeviceId, Note, Site, SiteState }

part proofs/device

pub type Device { pub readonly knowledge: Knowledge, pub readonly journal: Journal }
  claim ends_at(@journal.log, @knowledge)

// A message arrives whole or not at all, since its table vouches for all of its entries.
pub type Message {
  pub readonly to: DeviceId,
  pub readonly knowledge: Knowledge,  // The sender's.
  pub readonly body: Body,
}
  claim @to < @knowledge.devices() and @to != @knowledge.owner
  claim ends_at(@body.runs(), @knowledge)

  // A device that the sender knows to be retired gets nothing but the station's snapshot.
  claim (@body is :snapshot(_)) == leaves_retired(@knowledge.orders[@to])
  claim if @body is :snapshot(_) { @knowledge.owner == station }

pub type Body = entries(List<Run>) | snapshot(Journal)

pub fn Body.runs(self) -> [Run] {
  match self {
    :entries(runs) => runs
    :snapshot(whole) => whole.log
  }
}

// Whether the body holds just what was written, as far as its runs go.
pub spec fn Body.is_true_to(self, written: History) -> Bool {
  match self {
    :entries(runs) => written.has_runs(runs)
    :snapshot(whole) => written.explains(whole)
  }
}

// Whether the runs end just where the table's owner says that its own history does.
pub spec fn ends_at(runs: [Run], table: Knowledge) -> Bool {
  runs.size == table.devices()
    and every author, run in runs { run.end() == table.holds[table.owner][author] }
}

pub fn Message.from(self) -> DeviceId { @knowledge.owner }

pub type Refusal =
  | retired       // One of two rangers is retired, and only the station deals with it.
  | old_snapshot  // The receiver has moved on since it was made.
  | gap           // The message begins after entries that the receiver lacks.

pub table Mistake   | message: Str {
  nothing_to_delete | "that device has no note on that site"
  nothing_to_settle | "that device has no dispute on that site"
  not_the_station   | "only the station can retire a device"
  retiring_station  | "the station can't be retired"
  already_retired   | "that device is already retired"
}

pub fn Device.new(id: DeviceId, devices: Size) -> Device {
  Device { knowledge: Knowledge.new(id, devices), journal: Journal.new(devices) }
}

pub fn Device.id(self) -> DeviceId { @knowledge.owner }

// Whether the device's latest entry closes just the notes on its site that it held `before`.
pub spec fn Device.has_closed_all_it_held(self, before: Device) -> Bool {
  every author, count in before.knowledge.holds[before.knowledge.owner] {
    @journal.latest(@knowledge.owner).reach(author) == count
  }
}

// Whether this is an open note on `site`, and disputed if the device has `reported` there.
pub spec fn Device.disputes(self, entry: Frozen<Entry>, site: Site, reported: Note?) -> Bool {
  entry.site == site
    and @journal.leaves_open(@knowledge.holds[@knowledge.owner], entry)
    and not disputes.gives_way(entry, reported)
}

pub fn Device.note(edit self, site: Site, condition: Str, today: Int) {
  claim @has_written_since(old self)
  claim @journal.latest(@id()).is_note(site, @id(), condition)
  claim @has_closed_all_it_held(old self)

  // The writer sees its own note, whatever its clock says and whatever the site's history.
  claim @journal.conditions().get(site) is some(shown) and shown.condition.value == condition

  state = @journal.state_of(site)
  @write(site, :note(state.noted(@id(), today, condition)), @journal.held())
  proof journal.shows_latest(old @journal, @journal, @id(), state)
}

pub fn Device.delete(edit self, site: Site) {
  claim if fails { identical(self, old self) } else { @has_written_since(old self) }
  claim if succeeds {
    @journal.latest(@id()).is_deletion(site) and @has_closed_all_it_held(old self)
  }

  // Any site that the device reports can be deleted, and is then gone.
  claim succeeds == (old @journal).conditions().has(site)
  claim not @journal.conditions().has(site)

  state = @journal.state_of(site)
  if state.note is none { fail Mistake.nothing_to_delete }
  @write(site, :deletion(state.deleted(@id())), @journal.held())
  proof journal.shows_latest(old @journal, @journal, @id(), state)
}

// Accepts what the device reports on a site, by closing the notes there that it lists as disputed.
pub fn Device.settle(edit self, site: Site) {
  claim if fails { identical(self, old self) } else { @has_written_since(old self) }
  claim if succeeds { @journal.latest(@id()).is_settlement(site) }
  claim any state: SiteState {
    (old @journal).amounts_to(site, state)
      and if succeeds {
        @has_closed_disputes(site, state.note, old self)
      } else {
        every entry: Frozen<Entry> { not @disputes(entry, site, state.note) }
      }
  }

  state = @journal.state_of(site)
  disputed = @disputed_on(site, state.note)
  if disputed.is_empty() { fail Mistake.nothing_to_settle }
  prove includes(disputed, disputed[0])
  prove every note in disputed { includes(disputed, note) }
  @write(site, :settlement, counts_through(disputed, @knowledge.devices()))
  prove @has_closed_disputes(site, state.note, old self)
}

fn Device.disputed_on(self, site: Site, reported: Note?) -> List<Frozen<Entry>> {
  claim every entry: Frozen<Entry> { includes(result, entry) == @disputes(entry, site, reported) }

  disputes.among(@journal.open_notes_on(site), reported)
}

// How many of each author's entries it takes to reach that author's note. They take in the author's
// earlier notes on the site too, but those are closed already.
fn counts_through(notes: [Frozen<Entry>], devices: Size) -> List<Size> {
  claim result.size == devices
  claim every author, count in result {
    if count == 0 {
      every note in notes { note.author != author }
    } else {
      any note in notes { note.author == author and count == note.position + 1 }
    }
  }

  List.filled_by(devices, author => {
    if notes.first_where(note => note.author == author) is some(note) {
      note.position + 1
    } else {
      0
    }
  })
}

fn Device.write(edit self, site: Site, take action: Action, take closes: List<Size>) {
  @journal.append(@knowledge.owner, site, action, closes)
  @knowledge.count_own_entry()
}

// Writes off a lost device. Nobody who has heard of this order waits for that device any longer.
pub fn Device.retire(edit self, lost: DeviceId) {
  require lost < @knowledge.devices()

  claim succeeds == (@id() == station and lost != station and (old @knowledge).is_active(lost))
  claim if fails { identical(self, old self) } else { not @knowledge.is_active(lost) }
  claim every id, count in old @knowledge.orders { id == lost or @knowledge.orders[id] == count }

  if @id() != station { fail Mistake.not_the_station }
  if lost == station { fail Mistake.retiring_station }
  if not @knowledge.is_active(lost) { fail Mistake.already_retired }
  @knowledge.give_order(lost)
}

pub fn Device.talks_to(self, peer: DeviceId) -> Bool {
  @id() == station
    or peer == station
    or (@knowledge.is_active(@id()) and @knowledge.is_active(peer))
}

// This device's table, with the entries that `peer` isn't known to hold or else with a snapshot.
pub fn Device.message_for(self, peer: DeviceId) -> Message? {
  require peer < @knowledge.devices() and peer != @id()

  claim if result is some(message) { message.to == peer and message.is_from(self) }

  // The message has the entries themselves, and not just the right number of them.
  claim every written: History {
    if result is some(message) and written.explains(@journal) { message.body.is_true_to(written) }
  }

  if not @talks_to(peer) { return none }
  body: Body = if @knowledge.is_active(peer) {
    :entries(@journal.runs_after(@knowledge.holds[peer]))
  } else {
    :snapshot(@journal)
  }

  Message { to: peer, knowledge: @knowledge, body }
}

fn Device.refusal(self, message: Message) -> Refusal? {
  sender = message.from()
  theirs = message.knowledge
  if message.body is :snapshot(whole) {
    is_current =
      theirs.orders[@id()] >= @knowledge.orders[@id()] and whole.connects_to(@journal.log)
    return if is_current { none } else { :old_snapshot }
  }

  are_rangers = @id() != station and sender != station
  if are_rangers and (@is_still_retired(sender, theirs) or @is_still_retired(@id(), theirs)) {
    return :retired
  }

  if @journal.connects_to(message.body.runs()) { none } else { :gap }
}

// Whether this device has heard that `id` is retired, and `theirs` has no news of a readmission.
fn Device.is_still_retired(self, id: DeviceId, theirs: Knowledge) -> Bool {
  not @knowledge.is_active(id) and theirs.orders[id] <= @knowledge.orders[id]
}

// A retired device rejoins in three messages. Its first hands over its unshared notes, the station
// answers with a snapshot, and its next shows that it has installed that. Each can be repeated.
pub fn Device.receive(edit self, message: Message) {
  require message.to == @id() and message.knowledge.devices() == @knowledge.devices()

  claim if fails { identical(self, old self) } else { @has_received(message, old self) }

  // A device hears that it's retired only from a snapshot.
  claim if (old @knowledge).is_active(@id()) and not @knowledge.is_active(@id()) {
    message.body is :snapshot(_)
  }

  // A deleted site comes back only by a note whose writer had heard of its deletions. That goes for
  // the station when it takes a handover, and for the old log of a device that takes a snapshot.
  // For a deletion on the other side, see `reports_what_stands` in src/guarantees.stet.
  claim every site: Site {
    if succeeds and stays_deleted(site, old @journal, message.body) {
      not @journal.conditions().has(site)
    }
  }

  // The device then holds the very entries that its counts stand for. So it loses nothing when it
  // gives up its own summary for the one in a snapshot.
  claim every written: History {
    if written.explains(old @journal) and message.body.is_true_to(written) {
      written.explains(@journal)
    }
  }

  if @refusal(message) is some(reason) { fail reason }
  match message.body {
    :entries(runs) => {
      @journal.add(runs)
      proof history.after_add(old @journal, @journal, runs)
    }
    :snapshot(whole) => {
      // Notes written since the handover are still in the old log, because the station lacks them.
      former = replace(edit @journal, whole)
      @journal.add(former.log)

      // The snapshot reaches back to the start, so it stands in for the summary that was dropped.
      proof history.after_add(whole, @journal, former.log)
    }
  }

  @knowledge.learn(message.knowledge)
  if may_readmit(@knowledge, message) { @knowledge.give_order(message.from()) }
}

spec fn stays_deleted(site: Site, own: Journal, body: Body) -> Bool {
  match body {
    :entries(runs) => own.must_stay_deleted(site, runs)
    :snapshot(whole) => whole.must_stay_deleted(site, own.log)
  }
}

// Until they hear of a readmission, the others go on trimming whatever the station held before it.
// So the returning device has to hold all of that first.
fn may_readmit(table: Knowledge, message: Message) -> Bool {
  sender = message.from()
  table.owner == station
    and not table.is_active(sender)
    and message.knowledge.orders[sender] == table.orders[sender]
    and table.holds[sender] == table.holds[station]
}

// Whether the sender of a message that was just received has something to learn in return.
pub fn Device.owes_answer(self, message: Message) -> Bool {
  message.body is :snapshot(_)
    or not @knowledge.is_active(message.from())
    or @knowledge.holds != message.knowledge.holds
    or @knowledge.orders != message.knowledge.orders
}

pub fn Device.trim(edit self) {
  // An entry leaves the log when every active device is known to hold it, and only then.
  claim every author, run in old @journal.log {
    every position in run.start..run.end() {
      (position < @journal.log[author].start) == every device, row in @knowledge.holds {
        if @knowledge.is_active(device) { position < row[author] }
      }
    }
  }

  // Trimming never changes the conditions that the device reports.
  claim @journal.conditions() == (old @journal).conditions()
  claim @has_trimmed_since(old self)
  claim every written: History {
    if written.explains(old @journal) { written.explains(@journal) }
  }

  claim every written: History {
    if written.is_labeled()
        and written.explains(old @journal)
        and (old self).keeps_notes_of(written) {
      @keeps_notes_of(written)
    }
  }

  counts = List.filled_by(@knowledge.devices(), author => @knowledge.held_by_all(author))
  @journal.trim(counts)
  proof history.after_trim(old @journal, @journal, counts)
  prove every written: History {
    if written.is_labeled()
        and written.explains(old @journal)
        and (old self).keeps_notes_of(written) {
      written.explains_kept(@journal)
    }
  } by {
    history.keeps_after_trim(written, old @journal, @journal, @knowledge, counts)
  }
}

// A device that isn't known to hold some of the entries in the log.
pub data Blocker { device: DeviceId, entries: Int }

// Who keeps this device from emptying its log, starting with whoever holds up the most.
pub fn Device.blockers(self) -> List<Blocker> {
  var blockers = List<Blocker>()
  for device, row in @knowledge.holds {
    var entries = 0
    for author, run in @journal.log { entries += run.end() - max(run.start, row[author]) }
    if entries > 0 and @knowledge.is_active(device) { blockers.push(Blocker { device, entries }) }
  }

  blockers.sorted_by(blocker => -blocker.entries)
}

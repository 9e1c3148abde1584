// The rules that each device follows. They use no radio, clock or storage: whoever runs a device
// has to save it before sending a message that it has made, as src/network.stet does.
import ./journal { Entry, Journal, Run }
import ./knowledge { Knowledge }
import ./sites { DeviceId, Site, SiteState }

pub type Device { pub readonly knowledge: Knowledge, pub readonly journal: Journal }
  claim ends_at(@journal.log, @knowledge)

// A message arrives whole or not at all, since its table vouches for all of its entries.
pub type Message {
  pub readonly to: DeviceId,
  pub readonly knowledge: Knowledge,  // The sender's.
  pub readonly runs: List<Run>,
}
  claim @to < @knowledge.devices() and @to != @knowledge.owner
  claim ends_at(@runs, @knowledge)

// Whether the runs end just where the table's owner says that its own history does.
pub spec fn ends_at(runs: [Run], table: Knowledge) -> Bool {
  runs.size == table.devices()
    and every author, run in runs { run.end() == table.holds[table.owner][author] }
}

pub fn Message.from(self) -> DeviceId { @knowledge.owner }

pub type Refusal = gap  // The message begins after entries that the receiver lacks.
pub type Mistake = nothing_to_delete

pub fn Device.new(id: DeviceId, devices: Size) -> Device {
  Device { knowledge: Knowledge.new(id, devices), journal: Journal.new(devices) }
}

pub fn Device.id(self) -> DeviceId { @knowledge.owner }

pub fn Device.note(edit self, site: Site, condition: Str, today: Int) {
  @write(site, @journal.state_of(site).noted(@id(), today, condition))
}

pub fn Device.delete(edit self, site: Site) {
  state = @journal.state_of(site)
  if state.note is none { fail Mistake.nothing_to_delete }
  @write(site, state.deleted(@id()))
}

fn Device.write(edit self, site: Site, take state: SiteState) {
  @journal.append(@knowledge.owner, Entry { site, state })
  @knowledge.count_own_entry()
}

// This device's table, and the entries that `peer` isn't known to hold.
pub fn Device.message_for(self, peer: DeviceId) -> Message {
  require peer < @knowledge.devices() and peer != @id()

  Message { to: peer, knowledge: @knowledge, runs: @journal.runs_after(@knowledge.holds[peer]) }
}

pub fn Device.receive(edit self, message: Message) {
  require message.to == @id() and message.knowledge.devices() == @knowledge.devices()

  claim if fails { identical(self, old self) }

  if not @journal.connects_to(message.runs) { fail Refusal.gap }
  @journal.add(message.runs)
  @knowledge.learn(message.knowledge)
}

// Whether the sender of a message that was just received has something to learn in return.
pub fn Device.owes_answer(self, message: Message) -> Bool {
  @knowledge.holds != message.knowledge.holds
}

pub fn Device.trim(edit self) {
  // An entry leaves the log when every active device is known to hold it, and only then.
  claim every author, run in old @journal.log {
    every position in run.start..run.end() {
      (position < @journal.log[author].start) == every device, row in @knowledge.holds {
        if @knowledge.is_active(device) { position < row[author] }
      }
    }
  }

  // Trimming never changes the conditions that the device reports.
  claim @journal.conditions() == (old @journal).conditions()
  claim identical(@knowledge, old @knowledge)

  counts = List.filled_by(@knowledge.devices(), author => @knowledge.held_by_all(author))
  @journal.trim(counts)
}

// A device that isn't known to hold some of the entries in the log.
pub data Blocker { device: DeviceId, entries: Int }

// Who keeps this device from emptying its log, starting with whoever holds up the most.
pub fn Device.blockers(self) -> List<Blocker> {
  var blockers = List<Blocker>()
  for device, row in @knowledge.holds {
    var entries = 0
    for author, run in @journal.log { entries += run.end() - max(run.start, row[author]) }
    if entries > 0 and @knowledge.is_active(device) { blockers.push(Blocker { device, entries }) }
  }

  blockers.sorted_by(blocker => -blocker.entries)
}

// A simulated fleet: each device's memory and flash, and the messages in the air. A caller may take
// these steps in any order, and so lose, delay or repeat a message, or crash a device, at any
// point.
import ./device { Device, Message }
import ./knowledge { station }
import ./sites { DeviceId, Site }

pub type Network {
  pub readonly memory: List<Device>,
  pub readonly flash: List<Device>,  // What each device restarts from. A save is all or nothing.
  pub readonly air: List<Message> = [],
}

pub fn Network.new(devices: Size) -> Network {
  require devices > 0

  fleet = List.filled_by(devices, id => Device.new(id, devices))
  Network { memory: fleet, flash: fleet }
}

// Whether a device is active by the station's orders, which the others may not have heard yet.
pub fn Network.is_active(self, id: DeviceId) -> Bool { @flash[station].knowledge.is_active(id) }

fn Network.save(edit self, id: DeviceId) { @flash[id] = @memory[id] }

pub fn Network.crash(edit self, id: DeviceId) { @memory[id] = @flash[id] }

pub fn Network.note(edit self, id: DeviceId, site: Site, condition: Str, today: Int) {
  @memory[id].note(site, condition, today)
  @save(id)
}

pub fn Network.delete(edit self, id: DeviceId, site: Site) {
  @memory[id].delete(site)
  @save(id)
}

pub fn Network.retire(edit self, lost: DeviceId) {
  @memory[station].retire(lost)
  @flash[station] = @memory[station]
}

pub fn Network.trim(edit self, id: DeviceId) { @memory[id].trim() }

// Puts a message at the end of `air`, or returns false if `from` won't talk to `to`.
pub fn Network.send(edit self, from: DeviceId, to: DeviceId) -> Bool {
  // Others will trim on the strength of this message, so a crash mustn't be able to take it back.
  @save(from)
  @air.push(@flash[from].message_for(to) else return false)
  true
}

// Returns whether the receiver owes an answer. The message stays in the air until it's dropped.
pub fn Network.deliver(edit self, at: Size) -> Bool {
  to = @air[at].to
  @memory[to].receive(@air[at])

  // A readmission is saved at once, like any order. The rest can wait until the device speaks.
  if @memory[station].knowledge.orders != @flash[station].knowledge.orders {
    @flash[station] = @memory[station]
  }

  @memory[to].owes_answer(@air[at])
}

pub fn Network.drop(edit self, at: Size) { _ = @air.remove(at) }

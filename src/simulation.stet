// A named fleet, and the steps that drive it.
import ./contact { Mishap, Outcome }
import ./device { Device }
import ./knowledge { station }
import ./network { Network, max_rangers }
import ./sites { DeviceId, Site }

pub type Step =
  | day(Size)
  | note(DeviceId, Site, Text)
  | delete(DeviceId, Site)
  | settle(DeviceId, Site)
  | retire(DeviceId)
  | crash(DeviceId)
  | meet(DeviceId, DeviceId, Mishap?)

pub type Simulation {
  pub readonly names: List<Text>,  // Each device's name, by its number.
  pub readonly fleet: Network,
  pub readonly today: Size = 1,
}

pub fn Simulation.new(rangers: [Text]) -> Simulation {
  proved require rangers.size <= max_rangers

  var names: List<Text> = ["station"]
  names.extend(rangers)
  Simulation { fleet: Network.new(names.size), names }
}

// Returns how the contact went, if the step is one. Each device trims as soon as it can.
pub fn Simulation.apply(edit self, step: Step) -> Outcome? {
  // No contact, crash or note retires a device, and an order retires only the one that it names.
  claim before Device.retire(_, lost) { step is :retire(named) and named == lost }

  match step {
    :day(day) => @today = day
    :note(id, site, condition) => {
      @fleet.note(id, site, condition, @today)
      @fleet.trim(id)
    }
    :delete(id, site) => {
      @fleet.delete(id, site)
      @fleet.trim(id)
    }
    :settle(id, site) => {
      @fleet.settle(id, site)
      @fleet.trim(id)
    }
    :retire(id) => {
      @fleet.retire(id)
      @fleet.trim(station)
    }
    :crash(id) => contact.restart(edit @fleet, id)
    :meet(first, second, mishap) => return contact.meet(edit @fleet, first, second, mishap)
  }

  none
}

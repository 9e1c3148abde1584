// One device's table of who holds what, and of who is active. Every number in it only grows, so
// hearsay that's late or repeated does no harm.
import ./sites { DeviceId }

pub const station: DeviceId = 0

pub type Knowledge {
  pub readonly owner: DeviceId,
  // `device` is known to hold `author`'s first `holds[device][author]` entries.
  pub readonly holds: List<List<Size>>,
  // How many orders the station has given about each device. They alternate: retire, readmit.
  pub readonly orders: List<Size>,
}
  claim @owner < @orders.size and @holds.size == @orders.size
  claim every row in @holds { row.size == @orders.size }
  claim @orders[station] == 0

  // News that somebody holds an entry never travels faster than the entry.
  claim every row in @holds {
    every author, count in row { count <= @holds[@owner][author] }
  }

pub fn Knowledge.new(owner: DeviceId, devices: Size) -> Knowledge {
  require owner < devices

  Knowledge {
    owner,
    holds: List.filled(devices, List<Size>.filled(devices, 0)),
    orders: List.filled(devices, 0),
  }
}

pub fn Knowledge.devices(self) -> Size { @orders.size }

// Whether a device is retired once the station has given this many orders about it.
pub spec fn leaves_retired(orders: Int) -> Bool { orders % 2 == 1 }

pub fn Knowledge.is_active(self, device: DeviceId) -> Bool { @orders[device] % 2 == 0 }

// How many of `author`'s entries every active device is known to hold.
pub fn Knowledge.held_by_all(self, author: DeviceId) -> Size {
  require author < @devices()

  claim every device, row in @holds {
    if @is_active(device) { result <= row[author] }
  }

  claim any device, row in @holds { @is_active(device) and result == row[author] }

  var least = @holds[station][author]
  for device, row in @holds {
    if @is_active(device) { least = min(least, row[author]) }
  }

  least
}

pub fn Knowledge.count_own_entry(edit self) { @holds[@owner][@owner] += 1 }

// Takes in another device's table. The owner must by now hold all that the other device held.
pub fn Knowledge.learn(edit self, other: Knowledge) {
  require other.devices() == @devices()

  claim @owner == old @owner and @devices() == other.devices()
  claim every device, count in @orders { count == max(old @orders[device], other.orders[device]) }
  claim every device, row in @holds {
    every author, count in row {
      count == max(
        old @holds[device][author],
        other.holds[if device == @owner { other.owner } else { device }][author],
      )
    }
  }

  holds = List.filled_by(@devices(), device => {
    larger_of_each(@holds[device], other.holds[if device == @owner { other.owner } else { device }])
  })

  self = Knowledge { owner: @owner, holds, orders: larger_of_each(@orders, other.orders) }
}

fn larger_of_each(ours: [Size], theirs: [Size]) -> List<Size> {
  require ours.size == theirs.size

  List.filled_by(ours.size, at => max(ours[at], theirs[at]))
}

// Retires an active device, or readmits a retired one.
pub fn Knowledge.give_order(edit self, device: DeviceId) {
  require @owner == station and device != station

  @orders[device] += 1
}

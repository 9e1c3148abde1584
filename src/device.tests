import ./knowledge { station }

const okau = Site { kind: :waterhole, name: "okau" }
const anna = 1
const ben = 2

type Fleet { devices: List<Device> = List.filled_by(3, id => Device.new(id, 3)) }

// Passes one message, and returns whether it calls for an answer.
fn Fleet.tell(edit self, from: DeviceId, to: DeviceId) -> Bool {
  message = @devices[from].message_for(to)
  @devices[to].receive(message)
  @devices[to].trim()
  @devices[to].owes_answer(message)
}

fn Fleet.meet(edit self, first: DeviceId, second: DeviceId) {
  while @tell(first, second) and @tell(second, first) {}
}

fn Fleet.log_sizes(self) -> List<Int> { @devices.map(device => device.journal.log_size()) }

fn Fleet.conditions(self, site: Site) -> List<Text> {
  @devices.map(device => device.journal.conditions().get(site)?.condition else "-")
}

test "an entry stays in a log until that device has heard that everyone holds it" {
  var fleet = Fleet {}
  fleet.devices[anna].note(okau, "low", 1)
  fleet.meet(anna, ben)
  expect fleet.log_sizes() == [0, 1, 1]

  fleet.meet(ben, station)
  expect fleet.log_sizes() == [0, 1, 0]
  expect fleet.devices[anna].blockers() == [Blocker { device: station, entries: 1 }]

  fleet.meet(anna, ben)  // Anna has never met the station.
  expect fleet.log_sizes() == [0, 0, 0]
  expect fleet.conditions(okau) == ["low", "low", "low"]
}

test "having sent an entry isn't knowing that it arrived" {
  var fleet = Fleet {}
  fleet.devices[anna].note(okau, "low", 1)
  _ = fleet.tell(anna, ben)
  _ = fleet.tell(anna, station)
  expect fleet.devices[anna].blockers().map(blocker => blocker.device) == [station, ben]
}

test "a message leaves out what the peer is known to hold" {
  var fleet = Fleet {}
  fleet.devices[anna].note(okau, "low", 1)
  fleet.meet(anna, ben)
  fleet.devices[anna].note(okau, "dry", 2)
  expect fleet.devices[anna].message_for(ben).runs[anna].entries.size == 1
  expect fleet.devices[anna].message_for(station).runs[anna].entries.size == 2
}

test "an old message doesn't bring back a deleted site" {
  var fleet = Fleet {}
  fleet.devices[anna].note(okau, "low", 1)
  old_message = fleet.devices[anna].message_for(ben)
  fleet.devices[anna].delete(okau)
  fleet.meet(anna, station)
  fleet.meet(anna, ben)
  fleet.devices[ben].receive(old_message)
  expect fleet.conditions(okau) == ["-", "-", "-"]
  expect fleet.devices[ben].journal.log_size() == 0
  expect fleet.devices[ben].delete(okau) fails Mistake.nothing_to_delete
}

test "a device that was wiped refuses a message that would leave a gap" {
  var fleet = Fleet {}
  fleet.devices[anna].note(okau, "low", 1)
  fleet.meet(anna, ben)
  fleet.devices[ben] = Device.new(ben, 3)
  expect fleet.tell(anna, ben) fails Refusal.gap
}

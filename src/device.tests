const okau = Site { kind: :waterhole, name: "okau" }
const north = Site { kind: :fence, name: "north" }
const anna = 1
const ben = 2

type Fleet { devices: List<Device> = List.filled_by(3, id => Device.new(id, 3)) }

fn Fleet.message(self, from: DeviceId, to: DeviceId) -> Message {
  @devices[from].message_for(to) else panic("{from} won't talk to {to}")
}

// Passes one message, and returns whether it calls for an answer.
fn Fleet.tell(edit self, from: DeviceId, to: DeviceId) -> Bool {
  message = @message(from, to)
  @devices[to].receive(message)
  @devices[to].trim()
  @devices[to].owes_answer(message)
}

fn Fleet.meet(edit self, first: DeviceId, second: DeviceId) {
  while @tell(first, second) and @tell(second, first) {}
}

fn Fleet.log_sizes(self) -> List<Int> { @devices.map(device => device.journal.log_size()) }

fn Fleet.conditions(self, site: Site) -> List<Text> {
  @devices.map(device => device.journal.conditions().get(site)?.condition.value else "-")
}

test "an entry stays in a log until that device has heard that everyone holds it" {
  var fleet = Fleet {}
  fleet.devices[anna].note(okau, "low", 1)
  fleet.meet(anna, ben)
  expect fleet.log_sizes() == [0, 1, 1]

  fleet.meet(ben, station)
  expect fleet.log_sizes() == [0, 1, 0]
  expect fleet.devices[anna].blockers() == [Blocker { device: station, entries: 1 }]

  fleet.meet(anna, ben)  // Anna has never met the station.
  expect fleet.log_sizes() == [0, 0, 0]
  expect fleet.conditions(okau) == ["low", "low", "low"]
}

test "having sent an entry isn't knowing that it arrived" {
  var fleet = Fleet {}
  fleet.devices[anna].note(okau, "low", 1)
  _ = fleet.tell(anna, ben)
  _ = fleet.tell(anna, station)
  expect fleet.devices[anna].blockers().map(blocker => blocker.device) == [station, ben]
}

test "a message leaves out what the peer is known to hold" {
  var fleet = Fleet {}
  fleet.devices[anna].note(okau, "low", 1)
  fleet.meet(anna, ben)
  fleet.devices[anna].note(okau, "dry", 2)
  expect fleet.message(anna, ben).body.runs()[anna].entries.size == 1
  expect fleet.message(anna, station).body.runs()[anna].entries.size == 2
}

test "an old message doesn't bring back a deleted site" {
  var fleet = Fleet {}
  fleet.devices[anna].note(okau, "low", 1)
  old_message = fleet.message(anna, ben)
  fleet.devices[anna].delete(okau)
  fleet.meet(anna, station)
  fleet.meet(anna, ben)
  fleet.devices[ben].receive(old_message)
  expect fleet.conditions(okau) == ["-", "-", "-"]
  expect fleet.devices[ben].journal.log_size() == 0
  expect fleet.devices[ben].delete(okau) fails Mistake.nothing_to_delete
}

test "a device that was wiped refuses a message that would leave a gap" {
  var fleet = Fleet {}
  fleet.devices[anna].note(okau, "low", 1)
  fleet.meet(anna, ben)
  fleet.devices[ben] = Device.new(ben, 3)
  expect fleet.tell(anna, ben) fails Refusal.gap
}

test "only the station retires, and only an active ranger" {
  var fleet = Fleet {}
  expect fleet.devices[anna].retire(ben) fails Mistake.not_the_station
  expect fleet.devices[station].retire(station) fails Mistake.retiring_station
  fleet.devices[station].retire(ben)
  expect fleet.devices[station].retire(ben) fails Mistake.already_retired
}

// Ben is lost with Anna's note on Okau in his log. She deletes Okau, and he's retired.
fn without_ben() -> Fleet {
  var fleet = Fleet {}
  fleet.devices[anna].note(okau, "low", 1)
  fleet.meet(anna, ben)
  fleet.devices[anna].delete(okau)
  fleet.devices[station].retire(ben)
  fleet.meet(anna, station)
  fleet.devices[ben].note(okau, "dry", 5)
  fleet.devices[ben].note(north, "cut", 5)
  fleet
}

test "a retired device holds nobody up, and rangers turn it away" {
  var fleet = without_ben()
  expect fleet.log_sizes() == [0, 0, 3]
  expect fleet.devices[anna].message_for(ben) is none
  expect fleet.tell(ben, anna) fails Refusal.retired
}

test "a returning device hands over its notes, and revives nothing" {
  var fleet = without_ben()
  if each(true, false) { fleet.meet(ben, station) } else { fleet.meet(station, ben) }
  expect fleet.devices[station].knowledge.is_active(ben)

  fleet.meet(ben, anna)  // She hears of his readmission from him.
  fleet.meet(anna, station)
  expect fleet.conditions(okau) == ["-", "-", "-"]
  expect fleet.conditions(north) == ["cut", "cut", "cut"]
  expect fleet.log_sizes() == [0, 0, 0]
}

test "a deletion made while lost cancels the note that the station still has" {
  var fleet = Fleet {}
  fleet.devices[anna].note(okau, "low", 1)
  fleet.meet(anna, ben)
  fleet.devices[station].retire(ben)
  fleet.meet(anna, station)
  fleet.devices[ben].delete(okau)
  if each(true, false) { fleet.devices[station].note(okau, "dry", 9) }

  // The snapshot may come before the handover, with the old note in its summary.
  _ = if each(true, false) { fleet.tell(station, ben) } else { fleet.tell(ben, station) }
  expect fleet.conditions(okau)[ben] == "-"

  fleet.meet(station, ben)
  fleet.meet(station, anna)
  expect fleet.conditions(okau) == ["-", "-", "-"]
}

test "a device that lacks nothing still has to install a snapshot" {
  var fleet = Fleet {}
  fleet.devices[station].retire(ben)
  expect fleet.tell(ben, station) and not fleet.devices[station].knowledge.is_active(ben)
  expect fleet.message(station, ben).body is :snapshot(_)
  expect fleet.tell(station, ben)
  expect fleet.tell(ben, station) and fleet.devices[station].knowledge.is_active(ben)
}

test "a note written while the snapshot is on its way is kept" {
  var fleet = without_ben()
  _ = fleet.tell(ben, station)
  snapshot = fleet.message(station, ben)
  fleet.devices[ben].note(north, "mended", 6)
  fleet.devices[ben].receive(snapshot)
  fleet.meet(ben, station)
  expect fleet.conditions(north) == ["mended", "-", "mended"]
  expect fleet.devices[ben].receive(snapshot) fails Refusal.old_snapshot
}

test "a snapshot that the station has outgrown doesn't earn a readmission" {
  var fleet = without_ben()
  _ = fleet.tell(station, ben)
  fleet.devices[anna].note(north, "mended", 6)
  fleet.meet(anna, station)
  _ = fleet.tell(ben, station)
  expect not fleet.devices[station].knowledge.is_active(ben)

  fleet.meet(ben, station)
  expect fleet.devices[station].knowledge.is_active(ben)
  expect fleet.conditions(north) == ["mended", "mended", "mended"]
}

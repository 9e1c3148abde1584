import ./sites { Site }

const okau = Site { kind: :waterhole, name: "okau" }
const anna = 1
const ben = 2

fn held_by(fleet: Network, id: DeviceId) -> Int { fleet.memory[id].journal.held().sum() }

test "a contact takes three messages, or one if there's no news" {
  var fleet = Network.new(3)
  fleet.note(anna, okau, "low", 1)
  fleet.note(ben, okau, "dry", 1)
  expect meet(edit fleet, anna, ben, none) == Outcome { ending: :finished, messages: 3 }
  expect meet(edit fleet, anna, ben, none) == Outcome { ending: :finished, messages: 1 }
  expect fleet.air.is_empty()
}

test "a broken contact keeps what had arrived, and a crash doesn't" {
  var fleet = Network.new(3)
  fleet.note(anna, okau, "low", 1)
  expect meet(edit fleet, anna, ben, :breaks(0)).ending == :broken and held_by(fleet, ben) == 0
  expect meet(edit fleet, anna, ben, :crashes(1)).ending == :crashed(ben)
    and held_by(fleet, ben) == 0
  expect meet(edit fleet, anna, ben, :breaks(1)).ending == :broken and held_by(fleet, ben) == 1
  expect fleet.air.is_empty()
}

// Ben is retired with a note that he hasn't shared, and Anna has heard of it.
fn without_ben() -> Network {
  var fleet = Network.new(3)
  fleet.note(ben, okau, "dry", 1)
  fleet.retire(ben)
  _ = meet(edit fleet, station, anna, none)
  fleet
}

test "a ranger turns a retired device away until it has been to the station" {
  var fleet = without_ben()
  (first, second) = each((anna, ben), (ben, anna))
  expect meet(edit fleet, first, second, none) == Outcome { ending: :turned_away }
  expect meet(edit fleet, ben, station, none).comeback
    == Comeback { device: ben, handed_over: 1, is_readmitted: true }
  expect meet(edit fleet, first, second, none).ending == :finished and held_by(fleet, anna) == 1
}

test "what the station loses in a crash doesn't count against a handover" {
  var fleet = without_ben()
  fleet.note(anna, okau, "low", 2)
  expect fleet.send(anna, station) and fleet.deliver(0)  // The station hasn't saved this.
  expect meet(edit fleet, ben, station, :crashes(1)).comeback?.handed_over == 0
  expect held_by(fleet, station) == 0
}

test "a device that missed its own readmission hears of it from a ranger" {
  var fleet = without_ben()
  expect meet(edit fleet, station, ben, :breaks(2)).comeback?.is_readmitted == true
  expect not fleet.memory[ben].knowledge.is_active(ben)

  _ = meet(edit fleet, station, anna, none)
  (first, second) = each((anna, ben), (ben, anna))
  expect meet(edit fleet, first, second, none).ending == :finished
}

test "a comeback that fails at any message is completed by the next contact" {
  var fleet = without_ben()
  (first, second) = each((station, ben), (ben, station))
  after = each(0..6)
  _ = meet(
    edit fleet,
    first,
    second,
    if each(true, false) { :breaks(after) } else { :crashes(after) },
  )
  _ = meet(edit fleet, ben, anna, none)
  expect meet(edit fleet, first, second, none).ending == :finished
  expect fleet.is_active(ben) and fleet.memory[ben].knowledge.is_active(ben)
  expect held_by(fleet, station) == 1 and held_by(fleet, ben) == 1
}

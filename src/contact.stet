// Two devices meet, and take turns to speak until one has nothing to add or something goes wrong.
import ./device { Device, Message }
import ./knowledge { Knowledge, leaves_retired, station }
import ./network { Network }
import ./sites { DeviceId }

part proofs/contact

pub type Mishap =
  | breaks(after: Size)   // The link fails once this many messages have arrived.
  | crashes(after: Size)  // Whoever receives this message, counting from 1, crashes on reading it.

pub type Ending = finished | broken | crashed(DeviceId) | turned_away

pub data Outcome {
  ending: Ending,
  messages: Int = 0,  // How many were accepted.
  comeback: Comeback? = none,
}

// How far a retired device got with the station.
pub data Comeback { device: DeviceId, handed_over: Int, is_readmitted: Bool }

pub fn meet(edit fleet: Network, first: DeviceId, second: DeviceId, mishap: Mishap?) -> Outcome {
  require first != second and max(first, second) < fleet.memory.size

  // The exception is for a handover of more entries than an Int can count.
  claim never panics except [prelude.Slice.sum]
  claim terminates
  claim result.messages <= 4 and Network.send.calls.size <= 4

  // If nothing goes wrong, only a retirement stops a contact, and it never stops one at the
  // station.
  claim if mishap is none
      and trust_each_other(old fleet.memory[first].knowledge, old fleet.memory[second].knowledge) {
    result.ending is :finished
  }

  claim if result.ending is :finished {
    agree(fleet.memory[first].knowledge, fleet.memory[second].knowledge)
  }

  // After that, no crash makes either forget a retirement or a readmission, since by Network's
  // claims a device never forgets one that it has saved.
  claim if result.ending is :finished {
    fleet.has_saved_orders(first) and fleet.has_saved_orders(second)
  }

  // When a device is turned away, nothing has passed in either direction.
  claim if result.ending is :turned_away { identical(fleet.memory, old fleet.memory) }

  ranger = max(first, second)
  is_returning = min(first, second) == station and not fleet.is_active(ranger)
  before = fleet.memory[station].journal.held()
  var outcome = take_turns(edit fleet, first, second, mishap)
  if is_returning {
    // A count can fall, if the station crashed with entries that it hadn't saved.
    after = fleet.memory[station].journal.held()
    outcome.comeback = Comeback {
      device: ranger,
      handed_over: List
        .filled_by(after.size, author => max(after[author] - before[author], 0))
        .sum(),
      is_readmitted: fleet.is_active(ranger),
    }
  }

  outcome
}

// Whether one is the station, or else neither has heard that either is retired.
spec fn trust_each_other(ours: Knowledge, theirs: Knowledge) -> Bool {
  min(ours.owner, theirs.owner) == station
    or (are_active(ours, ours.owner, theirs.owner) and are_active(theirs, ours.owner, theirs.owner))
}

// Whether two devices hold the same entries, have the same table, and count each other as active.
spec fn agree(ours: Knowledge, theirs: Knowledge) -> Bool {
  ours.holds[ours.owner] == theirs.holds[theirs.owner]
    and ours.holds == theirs.holds
    and ours.orders == theirs.orders
    and are_active(ours, ours.owner, theirs.owner)
}

spec fn are_active(table: Knowledge, first: DeviceId, second: DeviceId) -> Bool {
  max(first, second) < table.orders.size
    and not leaves_retired(table.orders[first])
    and not leaves_retired(table.orders[second])
}

fn take_turns(edit fleet: Network, first: DeviceId, second: DeviceId, mishap: Mishap?) -> Outcome {
  require first != second and max(first, second) < fleet.memory.size

  spec is_welcome =
    trust_each_other(old fleet.memory[first].knowledge, old fleet.memory[second].knowledge)
  claim never panics
  claim terminates
  claim Network.send.calls.size <= 4
  claim result.messages <= 4 and fleet.memory.size == old fleet.memory.size
  claim if mishap is none and is_welcome { result.ending is :finished }
  claim if result.ending is :finished {
    agree(fleet.memory[first].knowledge, fleet.memory[second].knowledge)
      and fleet.has_saved_orders(first)
      and fleet.has_saved_orders(second)
  }

  claim if result.ending is :turned_away { result.messages == 0 }
  claim if result.messages == 0 { identical(fleet.memory, old fleet.memory) }

  var from = first, to = second, messages = 0

  // A device that has missed a readmission won't speak first, but it listens.
  if not fleet.memory[from].talks_to(to) { swap(edit from, edit to) }
  loop {
    invariant fleet.memory.size == old fleet.memory.size
    invariant (from == first and to == second) or (from == second and to == first)
    invariant 0 <= messages <= 3
    invariant Network.send.calls.size == messages
    invariant has_progressed(fleet.memory[from].knowledge, fleet.memory[to].knowledge, messages)
    invariant if messages == 0 { identical(fleet.memory, old fleet.memory) }

    // Once one message has been taken, the two trust each other, so neither is turned away later.
    invariant if is_welcome or messages > 0 {
      trust_each_other(fleet.memory[from].knowledge, fleet.memory[to].knowledge)
    }

    decreases 4 - messages

    if not fleet.send(from, to) { return Outcome { ending: :turned_away, messages } }
    if mishap is some(:breaks(after)) and after == messages {
      fleet.drop(fleet.air.size - 1)
      return Outcome { ending: :broken, messages }
    }

    spec listener = fleet.memory[to]
    spec message = fleet.air[fleet.air.size - 1]
    owes_answer = deliver_last(edit fleet) else return Outcome { ending: :turned_away, messages }
    proof after_turn(listener, fleet.memory[to], message, messages)
    messages += 1
    if mishap is some(:crashes(after)) and after == messages {
      restart(edit fleet, to)
      return Outcome { ending: :crashed(to), messages }
    }

    fleet.trim(to)
    if not owes_answer {
      fleet.finish_contact(to)
      return Outcome { ending: :finished, messages }
    }

    swap(edit from, edit to)
  }
}

// Returns whether the receiver owes an answer, or none if it refused the message.
fn deliver_last(edit fleet: Network) -> Bool? {
  proved require fleet.is_fresh(fleet.air.size - 1)

  spec message = (old fleet).air[(old fleet).air.size - 1]
  claim never panics
  claim fleet.has_changed_only(message.to, old fleet)
  claim if result is some(owes_answer) {
    fleet.memory[message.to].has_received(message, (old fleet).memory[message.to])
      and owes_answer == fleet.memory[message.to].owes_answer(message)
      and (min(message.from(), message.to) == station
        or are_active(fleet.memory[message.to].knowledge, message.from(), message.to)
        or not are_active(message.knowledge, message.from(), message.to))
  } else {
    not trust_each_other(message.knowledge, (old fleet).memory[message.to].knowledge)
      and identical(fleet.memory, old fleet.memory)
  }

  last = fleet.air.size - 1
  owes_answer: Bool? = fleet.deliver(last) catch refusal {
    match refusal {
      :retired => none
      :old_snapshot | :gap => panic("a message that was just made can't be out of step")
    }
  }

  fleet.drop(last)
  owes_answer
}

// A crash may undo a trim, so a device trims as it starts.
pub fn restart(edit fleet: Network, id: DeviceId) {
  require id < fleet.memory.size

  claim never panics

  fleet.crash(id)
  fleet.trim(id)
}

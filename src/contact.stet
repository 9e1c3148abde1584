// Two devices meet, and take turns to speak until one has nothing to add or something goes wrong.
import ./knowledge { station }
import ./network { Network }
import ./sites { DeviceId }

pub type Mishap =
  | breaks(after: Size)   // The link fails once this many messages have arrived.
  | crashes(after: Size)  // Whoever receives this message, counting from 1, crashes on reading it.

pub type Ending = finished | broken | crashed(DeviceId) | turned_away

pub data Outcome {
  ending: Ending,
  messages: Int = 0,  // How many were accepted.
  comeback: Comeback? = none,
}

// How far a retired device got with the station.
pub data Comeback { device: DeviceId, handed_over: Int, is_readmitted: Bool }

pub fn meet(edit fleet: Network, first: DeviceId, second: DeviceId, mishap: Mishap?) -> Outcome {
  require first != second

  ranger = max(first, second)
  is_returning = min(first, second) == station and not fleet.is_active(ranger)
  before = fleet.memory[station].journal.held()
  var outcome = take_turns(edit fleet, first, second, mishap)
  if is_returning {
    after = fleet.memory[station].journal.held()
    outcome.comeback = Comeback {
      device: ranger,
      handed_over: List
        .filled_by(after.size, author => max(after[author] - before[author], 0))
        .sum(),
      is_readmitted: fleet.is_active(ranger),
    }
  }

  outcome
}

fn take_turns(edit fleet: Network, first: DeviceId, second: DeviceId, mishap: Mishap?) -> Outcome {
  var from = first, to = second, messages = 0

  // A device that has missed a readmission won't speak first, but it listens.
  if not fleet.memory[from].talks_to(to) { swap(edit from, edit to) }
  loop {
    if not fleet.send(from, to) { return Outcome { ending: :turned_away, messages } }
    if mishap is some(:breaks(after)) and after == messages {
      fleet.drop(fleet.air.size - 1)
      return Outcome { ending: :broken, messages }
    }

    owes_answer = deliver_last(edit fleet) else return Outcome { ending: :turned_away, messages }
    messages += 1
    if mishap is some(:crashes(after)) and after == messages {
      restart(edit fleet, to)
      return Outcome { ending: :crashed(to), messages }
    }

    fleet.trim(to)
    if not owes_answer { return Outcome { ending: :finished, messages } }
    swap(edit from, edit to)
  }
}

// Returns whether the receiver owes an answer, or none if it refused the message.
fn deliver_last(edit fleet: Network) -> Bool? {
  proved require fleet.is_fresh(fleet.air.size - 1)

  claim out_of_step never called

  last = fleet.air.size - 1
  owes_answer: Bool? = fleet.deliver(last) catch refusal {
    match refusal {
      :sender_retired => none
      :old_snapshot | :gap => out_of_step()
    }
  }

  fleet.drop(last)
  owes_answer
}

fn out_of_step() -> never { panic("a message that was just made can't be out of step") }

// A crash may undo a trim, so a device trims as it starts.
pub fn restart(edit fleet: Network, id: DeviceId) {
  fleet.crash(id)
  fleet.trim(id)
}

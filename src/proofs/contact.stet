// Why a contact ends, and leaves the two devices in step.
part of contact

// Whether `ours` has all the news that `theirs` has.
spec fn has_heard(ours: Knowledge, theirs: Knowledge) -> Bool {
  ours.orders.size == theirs.orders.size
    and (every id, count in theirs.orders { count <= ours.orders[id] })
    and every id, row in theirs.holds {
      every author, count in row { count <= ours.holds[id][author] }
    }
}

// How far a contact has got when `speaker` is about to answer, after this many messages. The first
// gives it all the listener's news, and the second shows it that they hold the same. Only the
// station can have anything to add after the third, which is that it has readmitted the listener.
spec fn has_progressed(speaker: Knowledge, listener: Knowledge, messages: Int) -> Bool {
  opaque
  0 <= messages <= 3
    and speaker.orders.size == listener.orders.size
    and (messages < 1 or has_heard(speaker, listener))
    and (messages < 2 or speaker.holds[speaker.owner] == speaker.holds[listener.owner])
    and (messages < 2
      or speaker.owner != station
      or not leaves_retired(speaker.orders[listener.owner]))
    and (messages < 3 or speaker.owner == station)
}

proof fn after_turn(listener: Device, after: Device, message: Message, messages: Int) {
  spec speaker = message.knowledge

  require after.has_received(message, listener)
    and has_progressed(speaker, listener.knowledge, messages)
  require min(speaker.owner, message.to) == station
    or not leaves_retired(speaker.orders[speaker.owner])

  claim if after.owes_answer(message) {
    has_progressed(after.knowledge, speaker, messages + 1)
  } else {
    agree(after.knowledge, speaker)
  }

  claim if trust_each_other(speaker, listener.knowledge) {
    trust_each_other(after.knowledge, speaker)
  }
}

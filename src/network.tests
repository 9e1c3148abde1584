// Runs the fleet through long random histories, beside a model that's written from the rules in
// README.md and NOTES.md. The model never trims or merges: it keeps every entry, and who really
// holds it.
import random
import ./device { Mistake, Refusal }
import ./ledger { Ledger }

const places = [Site { kind: :waterhole, name: "okau" }, Site { kind: :fence, name: "north" }]

type Model {
  ledger: Ledger = Ledger {},
  memory: List<Set<Int>>,
  flash: List<Set<Int>>,
  air: List<Set<Int>> = [],  // All that each message's sender held.
}

fn Model.write(edit self, author: DeviceId, site: Site, condition: Text?, today: Int) {
  at = @ledger.write(author, @memory[author], site, condition, today)
  @memory[author].add(at)
  @flash[author] = @memory[author]
}

fn Model.settle(edit self, author: DeviceId, site: Site) {
  at = @ledger.settle(author, @memory[author], site)
  @memory[author].add(at)
  @flash[author] = @memory[author]
}

fn Model.counts(self, held: Set<Int>) -> List<Int> {
  List.filled_by(@memory.size, author => held.count(at => @ledger.entries[at].author == author))
}

type Trial { network: Network, model: Model, readmissions: Int = 0 }

fn Trial.new(devices: Size) -> Trial {
  empty = List.filled(devices, Set<Int>())
  Trial { network: Network.new(devices), model: Model { memory: empty, flash: empty } }
}

fn Trial.send(edit self, from: DeviceId, to: DeviceId) -> Bool {
  @model.flash[from] = @model.memory[from]
  is_sent = @network.send(from, to)
  if is_sent { @model.air.push(@model.memory[from]) }
  is_sent
}

fn Trial.deliver(edit self, at: Size) -> Bool {
  from = @network.air[at].from()
  to = @network.air[at].to
  was_active = @network.is_active(from)
  owes_answer = @network.deliver(at) catch refusal {
    expect refusal != Refusal.gap and to != station
    return false
  }

  @model.memory[to].add_all(@model.air[at])
  if @network.is_active(from) != was_active {
    expect to == station and not was_active
    @model.flash[station] = @model.memory[station]
    @readmissions += 1
  }

  owes_answer
}

fn Trial.drop(edit self, at: Size) {
  @network.drop(at)
  _ = @model.air.remove(at)
}

// An exchange that breaks off after `messages`. They stay in the air, and may arrive again later.
fn Trial.meet(edit self, first: DeviceId, second: DeviceId, messages: Int) {
  for turn in 0..messages {
    (from, to) = if turn % 2 == 0 { (first, second) } else { (second, first) }
    if not (@send(from, to) and @deliver(@network.air.size - 1)) { return }
  }
}

fn Trial.step(edit self, edit rng: random.Rng) {
  devices = @model.memory.size
  id = rng.below(devices)
  other = (id + 1 + rng.below(devices - 1)) % devices
  site = places[rng.below(places.size)]
  match rng.below(22) {
    0..=2 => {
      condition = "note {@model.ledger.entries.size}"
      today = rng.below(4)  // The clocks disagree, and often tie.
      @network.note(id, site, condition, today)
      @model.write(id, site, condition, today)
    }
    3 => if @model.ledger.standing(@model.memory[id], site) is none {
      expect @network.delete(id, site) fails Mistake.nothing_to_delete
    } else {
      @network.delete(id, site)
      @model.write(id, site, none, 0)
    }
    4 => if id != station and @network.is_active(id) {
      @network.retire(id)
      @model.flash[station] = @model.memory[station]
    }
    5 | 6 => {
      @network.crash(id)
      @model.memory[id] = @model.flash[id]
    }
    7..=9 => @network.trim(id)
    10 => { _ = @send(id, other) }
    11..=13 => if not @network.air.is_empty() { _ = @deliver(rng.below(@network.air.size)) }
    14 => if not @network.air.is_empty() { @drop(rng.below(@network.air.size)) }
    15 | 16 => if @model.ledger.disputed(@model.memory[id], site).is_empty() {
      expect @network.settle(id, site) fails Mistake.nothing_to_settle
    } else {
      @network.settle(id, site)
      @model.settle(id, site)
    }
    else => @meet(id, other, rng.between(1, 5))
  }
}

fn Trial.check(self) {
  saved = @model.flash.map(held => @model.counts(held))
  for id, own in @network.memory {
    expect own.journal.held() == @model.counts(@model.memory[id])
    conditions = own.journal.conditions()
    counted = own.journal.tally()
    expect counted.notes == @model.ledger.notes(@model.memory[id].keys()).size
    for site in places {
      expect conditions.get(site) == @model.ledger.standing(@model.memory[id], site)
      expect own.journal.open_notes().on(site).filter_map(entry => copy entry.note()).sorted()
        == @model.ledger.notes(@model.ledger.open(@model.memory[id], site)).sorted()

      rows = counted.by_site.get(site)?.rows() else []
      expect Map.of(rows, row => (row.condition.value, Int(row.notes)))
        == @model.ledger.times_noted(@model.memory[id], site)

      // However much has been written, the summary keeps at most one note by each device.
      kept = own.journal.summary.open_notes.on(site)
      expect Set.of(kept.map(entry => entry.author)).size == kept.size
    }

    check_blockers(own)
    for other, counts in saved {
      if other == id { continue }
      for author, count in counts {
        expect own.knowledge.holds[other][author] <= count
        if @network.is_active(other) { expect own.journal.log[author].start <= count }
      }
    }
  }
}

// Counts one entry at a time whom the device is waiting for.
fn check_blockers(own: Device) {
  var waits = Map<DeviceId, Int>()
  for author, run in own.journal.log {
    for position in run.start..run.end() {
      for other, row in own.knowledge.holds {
        if own.knowledge.is_active(other) and position >= row[author] { waits.increment(other) }
      }
    }
  }

  expect Map.of(own.blockers(), blocker => (blocker.device, blocker.entries)) == waits
  expect own.blockers().map(blocker => -blocker.entries).is_sorted()
}

// Everyone visits the station three times: to hand over, to catch up, and to hear that all have.
fn Trial.check_converges(edit self) {
  for _ in 0..3 {
    for ranger in 1..@model.memory.size { @meet(ranger, station, 6) }
  }

  for id in 0..@model.memory.size {
    @network.trim(id)
    expect @network.is_active(id) and @network.memory[id].journal.log_size() == 0
    expect @model.memory[id].size == @model.ledger.entries.size
  }

  @check()
}

fn run_trial(seed: Int, devices: Size, steps: Int) -> Int {
  var rng = random.new(seed), trial = Trial.new(devices)
  for _ in 0..steps {
    trial.step(edit rng)
    trial.check()
  }

  readmissions = trial.readmissions
  trial.check_converges()
  readmissions
}

type Devices = Int where 2 <= it <= 5

test "any history agrees with the model, and then converges" (seed: Int, devices: Devices) {
  _ = run_trial(seed, devices, 150)
}

test "a long history agrees with the model, though devices rejoin many times" {
  expect run_trial(each(0..3), 4, 1000) >= 10
}

test "a crash forgets what was received, until the device has spoken of it" {
  var trial = Trial.new(2)
  trial.network.note(1, places[0], "low", 1)
  trial.meet(1, station, 1)
  trial.network.crash(station)
  expect trial.network.memory[station].journal.held() == [0, 0]

  trial.meet(1, station, 2)
  trial.network.crash(station)
  expect trial.network.memory[station].journal.held() == [0, 1]
}

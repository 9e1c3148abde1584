// Runs long random scripts beside the model in plain_fleet.tests.
import random
import ./device { Mistake }
import ./plain_fleet { PlainFleet }
import ./script
import ./simulation { Simulation }
import ./sites { Site }

const everyone: List<Text> = ["station", "anna", "ben", "selma", "johannes"]

// Two of these differ only in their kind.
const places = [
  Site { kind: :waterhole, name: "okau" },
  Site { kind: :fence, name: "okau" },
  Site { kind: :fence, name: "north" },
]

// Takes the same steps by the lines of a script and in the model, and compares all that's printed.
type Trial { world: Simulation, model: PlainFleet, devices: Size, comebacks: Int = 0 }

fn Trial.new(devices: Size) -> Trial {
  names = everyone[..devices]
  Trial { world: Simulation.new(names[1..]), model: PlainFleet.new(names), devices }
}

fn Trial.run(edit self, line: Str) -> Text { script.run_step(edit @world, line) }

fn Trial.meet(edit self, a: Int, b: Int, breaks_after: Int?, crashes_after: Int?) {
  var line = "meet {everyone[a]} {everyone[b]}"
  if breaks_after is some(after) { line.add(" break {after}") }
  if crashes_after is some(after) { line.add(" crash {after}") }
  printed = @run(line)
  expect printed == @model.meet(a, b, breaks_after, crashes_after)
  if printed.contains("rejoins") { @comebacks += 1 }
}

fn Trial.step(edit self, edit rng: random.Rng) {
  id = rng.below(@devices)
  other = (id + 1 + rng.below(@devices - 1)) % @devices
  site = places[rng.below(places.size)]
  subject = "{everyone[id]} {site.kind.name} {site.name}"
  match rng.below(18) {
    0 => {
      @model.today = rng.below(5)  // The day may go back.
      expect @run("day {@model.today}") == ""
    }
    1..=3 => {
      // Some are the same.
      condition = "level {rng.below(if rng.below(2) == 0 { 2 } else { 100 })}"
      expect @run("note {subject} {condition}") == ""
      @model.write(id, site, condition)
    }
    4 => if @model.has_note(id, site) {
      expect @run("delete {subject}") == ""
      @model.write(id, site, none)
    } else {
      expect @run("delete {subject}") fails Mistake.nothing_to_delete
    }
    5 => if id != 0 and @model.is_active(id) {
      expect @run("retire {everyone[id]}") == ""
      @model.give_order(id)
    }
    6 | 7 => {
      expect @run("crash {everyone[id]}") == ""
      @model.crash(id)
    }
    8 | 9 => @meet(id, other, rng.below(5), none)
    10 | 11 => @meet(id, other, none, rng.between(1, 5))
    12 | 13 => if @model.has_dispute(id, site) {
      expect @run("settle {subject}") == ""
      @model.settle(id, site)
    } else {
      expect @run("settle {subject}") fails Mistake.nothing_to_settle
    }
    else => @meet(id, other, none, none)
  }
}

fn Trial.check(edit self) {
  expect @run("status") == @model.status()
  for id in 0..@devices {
    expect @run("report {everyone[id]}") == @model.report(id)
    expect @run("disputes {everyone[id]}") == @model.disputes(id)
    expect @run("tally {everyone[id]}") == @model.tally(id)
  }
}

// Everyone visits the station three times: to hand over, to catch up, and to hear that all have.
fn Trial.check_converges(edit self) {
  for _ in 0..3 {
    for ranger in 1..@devices { @meet(ranger, 0, none, none) }
  }

  @check()
  for id, own in @world.fleet.memory {
    expect @world.fleet.is_active(id) and own.journal.log_size() == 0
    expect own.journal.conditions() == @world.fleet.memory[0].journal.conditions()
  }
}

// Returns how many times a device rejoined.
fn run_trial(seed: Int, devices: Size, steps: Int) -> Int {
  var rng = random.new(seed), trial = Trial.new(devices)
  for _ in 0..steps {
    trial.step(edit rng)
    trial.check()
  }

  comebacks = trial.comebacks
  trial.check_converges()
  comebacks
}

type Devices = Int where 2 <= it <= 5

test "any script prints what the model does, and then converges" (seed: Int, devices: Devices) {
  _ = run_trial(seed, devices, 80)
}

test "a long script agrees with the model, though devices rejoin many times" {
  expect run_trial(each(0..3), 4, 500) >= 10
}

test "a script agrees with the model when its sites have more conditions than a tally lists" {
  var rng = random.new(each(0..3)), trial = Trial.new(3)
  for _ in 0..10 {
    for _ in 0..100 {
      id = rng.below(3)
      site = places[rng.below(2)]
      condition = "level {rng.below(700)}"
      expect trial.run("note {everyone[id]} {site.kind.name} {site.name} {condition}") == ""
      trial.model.write(id, site, condition)
      if rng.below(5) == 0 { trial.step(edit rng) }
    }

    for id in 0..3 {
      expect trial.run("tally {everyone[id]}") == trial.model.tally(id)
    }
  }

  trial.check_converges()
  expect trial.comebacks > 0 and trial.run("tally station").count("not listed: ") == 2
}

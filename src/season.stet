// A random season of patrols, in which contacts break, devices crash and some go missing. The
// season plays the warden too, who orders a retirement: no device ever decides on one.
import cli
import random
import unicode
import ./contact { Mishap, Outcome }
import ./knowledge { station }
import ./network { max_rangers }
import ./script
import ./simulation { Simulation, Step }
import ./sites { DeviceId, Site }
import ./view

pub type Percent = Int where 0 <= it <= 100
pub type Count = Int where it >= 1
pub type RangerCount = Int where 1 <= it <= max_rangers

pub data Plan {
  rangers: RangerCount = 5,  // how many rangers carry a handheld
  days: Count = 84,          // how long the season lasts
  seed: Int = 1,             // the same seed gives the same season
  breaks: Percent = 20,      // the chance that a contact's link fails, in percent
  crashes: Percent = 5,      // the chance that a device crashes in a contact, in percent
  lost: Size = 1,            // how many handhelds go missing
  found_after: Count = 42,   // how many days each stays missing
  retire_after: Count = 21,  // how many days the warden waits before retiring it
  script: Bool = false,      // print the season as a script, to edit or to replay with `run`
} where lost <= rangers, "--lost is more than --rangers"

Plan is cli.Cli

const first_names: List<Text> = [
  "anna", "ben", "selma", "johannes", "ndapewa", "petrus", "loide", "tuhafeni",
]

const waterholes: List<Text> = [
  "okaukuejo", "halali", "chudob", "goas", "nebrownii", "olifantsbad", "rietfontein",
]

const fences: List<Text> = ["north-cutline", "east-gate", "ombika", "old-boma", "galton"]
const water_conditions: List<Text> = ["full", "low", "dry", "muddy", "pump broken"]
const fence_conditions: List<Text> = ["intact", "sagging", "cut", "down", "mended"]

// A missing handheld is still in use for this many days, out of everyone's reach.
const days_in_use = 3

// A mishap strikes within this many messages, which is as long as an ordinary contact gets.
const usual_messages = 3

pub data Totals { entries: Int = 0, contacts: Int = 0, broken: Int = 0, crashed: Int = 0 }

pub type Season {
  pub readonly world: Simulation,
  pub readonly steps: List<Step> = [],  // Those of the latest day, or of the last calls.
  pub readonly news: List<Text> = [],   // What happened to the lost devices then.
  pub readonly totals: Totals = Totals {},
  plan: Plan,
  rng: random.Rng,
  lost_on: Map<DeviceId, Int>,
}

pub fn Season.new(plan: Plan) -> Season {
  var rng = random.new(plan.seed), lost_on = Map<DeviceId, Int>()
  rangers = List<DeviceId>.filled_by(plan.rangers, at => at + 1)
  for id in rng.sample(rangers, plan.lost) { lost_on[id] = rng.between(1, plan.days.ceil_div(4)) }

  names = rangers.map(id => first_names.get(id - 1) else "ranger{id}")
  Season { world: Simulation.new(names), plan, rng, lost_on }
}

// None for a device that's within reach.
fn Season.days_missing(self, id: DeviceId) -> Int? {
  days = @world.today - try @lost_on.get(id)
  if 0 <= days < @plan.found_after { days } else { none }
}

pub fn Season.rangers_in_reach(self) -> List<DeviceId> {
  List<DeviceId>.filled_by(@plan.rangers, at => at + 1).filter(id => @days_missing(id) is none)
}

fn Season.clear_steps_and_news(edit self) {
  @steps.clear()
  @news.clear()
}

pub fn Season.patrol(edit self, day: Size) {
  @clear_steps_and_news()
  @apply(:day(day))
  for id in 1..=@plan.rangers {
    @track_loss(id)
    is_in_use = @days_missing(id) is not some(days) or days < days_in_use
    if is_in_use { @write(id) }
  }

  in_reach = @rangers_in_reach()
  for id in in_reach {
    if not @rolls(60) { continue }
    drawn = in_reach[@rng.below(in_reach.size)]
    peer = if drawn == id or (not @world.fleet.is_active(id) and @rolls(50)) {
      station
    } else {
      drawn
    }

    @apply(:meet(id, peer, @draw_mishap()))
  }
}

// Every ranger within reach calls at the station three times: to hand over, to catch up, and to
// hear that the others have.
pub fn Season.gather(edit self) {
  @clear_steps_and_news()
  for _ in 0..3 {
    for id in @rangers_in_reach() { @apply(:meet(id, station, none)) }
  }
}

fn Season.track_loss(edit self, id: DeviceId) {
  days = @world.today - (@lost_on.get(id) else return)
  name = @world.names[id]
  if days == 0 {
    @news.push("{name} goes missing")
  } else if days == @plan.found_after {
    @news.push("{name} is found")
  } else if days == @plan.retire_after and days < @plan.found_after {
    @news.push("{name} is retired")
    @apply(:retire(id))
  }
}

fn Season.write(edit self, id: DeviceId) {
  at = @rng.below(waterholes.size + fences.size)
  site = if at < waterholes.size {
    Site { kind: :waterhole, name: waterholes[at] }
  } else {
    Site { kind: :fence, name: fences[at - waterholes.size] }
  }

  if @rolls(70) {
    conditions = if site.kind == :waterhole { water_conditions } else { fence_conditions }
    @apply(:note(id, site, conditions[@rng.below(conditions.size)]))
  } else if @rolls(15) and @world.fleet.memory[id].journal.state_of(site).note is not none {
    @apply(:delete(id, site))
  }
}

fn Season.rolls(edit self, percent: Percent) -> Bool { @rng.below(100) < percent }

fn Season.draw_mishap(edit self) -> Mishap? {
  after = @rng.below(usual_messages)
  if @rolls(@plan.crashes) {
    :crashes(after + 1)
  } else if @rolls(@plan.breaks) {
    :breaks(after)
  } else {
    none
  }
}

fn Season.apply(edit self, take step: Step) {
  outcome = @world.apply(step) catch mistake {
    panic("a season takes only valid steps: {mistake.message}")
  }

  if outcome is some(contact) { @count(contact) }
  if step is :note(_, _, _) | :delete(_, _) { @totals.entries += 1 }
  @steps.push(step)
}

fn Season.count(edit self, contact: Outcome) {
  @totals.contacts += 1
  if contact.ending is :broken { @totals.broken += 1 }
  if contact.ending is :crashed(_) { @totals.crashed += 1 }
  if contact.comeback is some(back) and (back.is_readmitted or back.handed_over > 0) {
    @news.push(view.comeback(back, @world.names))
  }
}

// Plays a whole season, and returns a table of log sizes with a row for each week and each event.
pub fn report(plan: Plan) -> Text {
  var season = Season.new(plan)
  names = copy season.world.names
  var rows: List<List<Text>> = [["day"] + names + ["station waits most for", "news"]]
  for day in 1..=plan.days {
    season.patrol(day)
    if day % 7 == 0 or day == plan.days or not season.news.is_empty() { rows.push(season.row()) }
  }

  Totals { entries, contacts, broken, crashed } = season.totals
  var text = "Entries in each device's log\n"
  text.add(unicode.format_table(rows, List.filled(names.size + 1, unicode.Align.right)))
  text.add(
    "\nEntries written: {entries}. Contacts: {contacts}, of which {broken} broke and {crashed} ended in a crash.\n"
  )
  text.add("\nAt the end of day {plan.days}\n{view.status(season.world.fleet, names)}")

  season.gather()
  text.add("\nOnce every ranger within reach has caught up at the station\n")
  for line in season.news { text.add("{line}\n") }
  text.add(view.status(season.world.fleet, names))
  "{text}\n{view.disputed_notes(season.world.fleet, station, names)}"
}

fn Season.row(self) -> List<Text> {
  devices = @world.fleet.memory
  var row: List<Text> = ["{@world.today}"]
  for own in devices { row.push("{own.journal.log_size()}") }
  worst = devices[station].blockers().first()
  row.push(
    if worst is some(blocker) { "{@world.names[blocker.device]} {blocker.entries}" } else { "-" }
  )
  row.push(@news.join("; "))
  row
}

// Plays a whole season, and returns a script that takes the same steps.
pub fn as_script(plan: Plan) -> Text {
  var season = Season.new(plan)
  var text = "rangers {season.world.names[1..].join(" ")}\n"
  for day in 1..=plan.days {
    season.patrol(day)
    text.add("\n")
    for line in season.news { text.add("# {line}\n") }
    text.add(season.step_lines())
  }

  text.add("\nstatus\nreport station\n")

  season.gather()
  text + "\n# last calls at the station\n{season.step_lines()}\nstatus\ndisputes station\n"
}

fn Season.step_lines(self) -> Text {
  @steps.map(step => "{script.line_for(step, @world.names)}\n").join("")
}

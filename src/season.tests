type Rangers = Int where 1 <= it <= 10  // Enough to run out of first names.
type Days = Int where 1 <= it <= 30

// The generated options of a season that's small enough to play many times.
data SmallSeason {
  seed: Int,
  rangers: Rangers,
  days: Days,
  breaks: Percent,
  crashes: Percent,
  lost: u8,
  found_after: Days,
  retire_after: Days,
}

fn SmallSeason.plan(self) -> Plan {
  Plan {
    seed: @seed,
    rangers: @rangers,
    days: @days,
    breaks: @breaks,
    crashes: @crashes,
    lost: @lost % (@rangers + 1),
    found_after: @found_after,
    retire_after: @retire_after,
  }
}

fn Season.log_size(self, id: DeviceId) -> Int { @world.fleet.memory[id].journal.log_size() }

fn played(plan: Plan) -> Season {
  var season = Season.new(plan)
  for day in 1..=plan.days { season.patrol(day) }
  season
}

test "whatever goes wrong, those who gather at the station agree, and wait only for the missing" (
  options: SmallSeason,
) {
  var season = played(options.plan())
  season.gather()
  fleet = season.world.fleet
  in_reach = season.rangers_in_reach()
  for id in in_reach {
    own = fleet.memory[id]
    expect fleet.is_active(id)
    expect own.journal.conditions() == fleet.memory[station].journal.conditions()
    expect own.blockers()
      .all(blocker => blocker.device != station and not in_reach.has(blocker.device))
    expect own.blockers().is_empty() == (season.log_size(id) == 0)
  }

  if in_reach.size == options.rangers {
    expect fleet.memory[station].journal.held().sum() == season.totals.entries
  }
}

test "a lost device swells the logs, unless it's retired" {
  plan = Plan { seed: each(1..=3), found_after: 1000 }
  var patient = played(Plan { ..plan, retire_after: 1000 }), firm = played(plan)
  patient.gather()
  firm.gather()
  expect patient.log_size(station) > 100 and firm.log_size(station) == 0

  blockers = patient.world.fleet.memory[station].blockers()
  expect blockers.map(blocker => blocker.device) == patient.lost_on.keys()
}

test "a seed always gives the same season" {
  expect report(Plan { seed: 7 }) == report(Plan { seed: 7 })
  expect report(Plan { seed: 7 }) != report(Plan { seed: 8 })
}

test "the longest waits don't overflow" {
  expect report(Plan { days: 9, found_after: Int.max_value(), retire_after: Int.max_value() })
    .contains("goes missing")
}

test "a season's script replays to the same last day" (seed: Int) {
  plan = Plan { seed, days: 20, rangers: 3, lost: 2, crashes: 20, retire_after: 3, found_after: 8 }
  world = played(plan).world
  ending = "{view.status(world.fleet, world.names)}\n{view.conditions(world.fleet, station, world.names)}\n"
  steps = as_script(plan)
  expect script.run(steps.cut_text("# last calls").0).ends_with(ending)
}

// The last status that was printed, and all that follows it.
fn from_last_status(printed: Str) -> Text {
  lines = printed.trim().lines()
  start = lines.find_last_where(line => line.starts_with("device ")) else panic("there's no status")
  lines[start..].join("\n")
}

test "with any options, a replay ends with the status and disputes of the season's report" (
  options: SmallSeason,
) {
  plan = options.plan()
  expect from_last_status(script.run(as_script(plan))) == from_last_status(report(plan))
}

test "a dispute that a season lists can be settled at the end of its script" {
  expect report(Plan {}).contains("waterhole  olifantsbad")
  printed = script.run("{as_script(Plan {})}settle station waterhole olifantsbad\n")
  expect printed.contains("station has 4 disputed notes:")
}

test "a season's script ends with the last calls of the rangers within reach" {
  expect as_script(Plan { rangers: 3, days: 2, seed: 2 }) == """
    rangers anna ben selma

    # anna goes missing
    day 1
    note ben waterhole chudob low
    meet ben selma break 2

    day 2
    note anna fence east-gate sagging
    note ben waterhole okaukuejo full
    note selma fence north-cutline cut
    meet ben station
    meet selma station

    status
    report station

    # last calls at the station
    meet ben station
    meet selma station
    meet ben station
    meet selma station
    meet ben station
    meet selma station

    status
    disputes station

    """
}

test "a season's script has the heading of the last calls even with nobody in reach" {
  expect as_script(Plan { rangers: 2, lost: 2, days: 4, seed: 3 }) == """
    rangers anna ben

    # anna goes missing
    # ben goes missing
    day 1
    note anna waterhole olifantsbad low

    day 2
    note anna fence galton down
    note ben fence ombika intact

    day 3
    note anna waterhole halali pump broken
    note ben fence east-gate cut

    day 4

    status
    report station

    # last calls at the station

    status
    disputes station

    """
}

// Every step of a season, with its day.
fn steps_of(plan: Plan) -> List<(Int, Step)> {
  var season = Season.new(plan), steps = List<(Int, Step)>()
  for day in 1..=plan.days {
    season.patrol(day)
    for step in season.steps { steps.push((day, step)) }
  }

  steps
}

test "contacts break and crash as often as the plan says" {
  (breaks, crashes) = each((0, 0), (100, 0), (0, 100), (100, 100), (60, 0), (0, 30), (50, 50))
  var contacts = 0, broken = 0, crashed = 0, moments = Set<Int>()
  for (_, step) in steps_of(Plan { days: 400, breaks, crashes }) {
    :meet(_, _, mishap) = step else continue
    contacts += 1
    match mishap {
      none => {}
      some(:breaks(after)) => {
        broken += 1
        moments.add(after + 1)
      }
      some(:crashes(after)) => {
        crashed += 1
        moments.add(after)
      }
    }
  }

  // A contact that's to crash doesn't break as well.
  expect is_about(crashed, crashes, contacts) and is_about(broken, breaks, contacts - crashed)
  expect moments.is_empty() or moments.keys().sorted() == [1, 2, 3]
}

// Never and always are exact. Any other chance may be off by 5 points.
fn is_about(count: Int, percent: Percent, total: Int) -> Bool {
  margin = if percent is 0 | 100 { 0 } else { 5 }
  (100 * count - percent * total).abs() <= margin * total
}

test "a device is retired on the very day, and only if it's still missing" {
  retire_after = each(1, 5, 6, 7)
  plan = Plan { seed: each(1..=3), days: 20, lost: 2, found_after: 6, retire_after }
  lost_on = Season.new(plan).lost_on
  var retired_on = Map<DeviceId, Int>()
  for (day, step) in steps_of(plan) {
    if step is :retire(id) { retired_on[id] = day }
  }

  expect lost_on.size == 2 and retired_on.size == if retire_after < 6 { 2 } else { 0 }
  for id, day in retired_on { expect day == lost_on[id] + retire_after }
}

test "a missing device writes for three days, and meets nobody until it's found" {
  // These are counted from the day of the loss, over enough seasons for every day to show.
  var writing = Set<Int>(), meeting = Set<Int>(), losses = Set<Int>()
  for seed in 0..40 {
    plan = Plan { seed, days: 14, rangers: 3, lost: 2, found_after: 6 }
    for id, lost_on in Season.new(plan).lost_on {
      losses.add(lost_on)
      for (day, step) in steps_of(plan) {
        match step {
          :note(author, _, _) | :delete(author, _) if author == id => writing.add(day - lost_on)
          :meet(first, second, _) if id == first or id == second => meeting.add(day - lost_on)
          else => {}
        }
      }
    }
  }

  days = [-1, 0, 1, 2, 3, 4, 5, 6]
  expect days.filter(day => writing.has(day)) == [-1, 0, 1, 2, 6]
  expect days.filter(day => meeting.has(day)) == [-1, 6]
  expect losses.keys().sorted() == [1, 2, 3, 4]
}

test "rangers delete sites too, and a large fleet has names for all" {
  expect steps_of(Plan {}).any(((_, step)) => step is :delete(_, _))
  expect Season.new(Plan { rangers: 10 }).world.names[8..] == ["tuhafeni", "ranger9", "ranger10"]
}

// What a script printed for some contacts, and for the `status` after them.
data Replayed { contacts: List<Text>, status: List<Text> }

// A season's script with a `status` after each day, and once more after a gathering.
fn with_statuses(plan: Plan) -> Text {
  season = played(plan)
  paragraphs = as_script(plan).split_text("\n\n").map(paragraph => "{paragraph}\n")
  var steps = copy paragraphs[0]
  for day in paragraphs[1..=plan.days] { steps.add("{day}status\n") }
  visits = season.rangers_in_reach().map(id => "meet {season.world.names[id]} station\n")
  "{steps}{visits.join("").repeat(3)}status\n"
}

fn replay(plan: Plan) -> List<Replayed> {
  var parts = List<Replayed>()
  for printed in script.run(with_statuses(plan)).trim().split_text("\n\n") {
    lines: List<Text> = printed.lines().map(line => "{line}")
    start = lines.size - (plan.rangers + 2)
    parts.push(Replayed { contacts: lines[..start], status: lines[start..] })
  }

  parts
}

fn Replayed.comebacks(self) -> List<Text> {
  remarks = @contacts.filter_map(line => line.cut_text("; ").1).map(remark => "{remark}")
  remarks.filter(remark => not remark.ends_with(" 0 entries and is still retired"))
}

// The log sizes, and then the first of those whom the station is waiting for.
fn Replayed.cells(self) -> List<Text> {
  sizes = @status[1..].map(line => "{line.words().list()[2]}")
  blockers = @status[1].words().list()[4..].join(" ")
  sizes + ["{blockers.cut(',').0}"]
}

fn losses_on(day: Int, plan: Plan) -> List<Text> {
  season = Season.new(plan)
  var news = List<Text>()
  for id, name in season.world.names {
    days = day - (season.lost_on.get(id) else continue)
    if days == 0 { news.push("{name} goes missing") }
    if days == plan.retire_after and days < plan.found_after { news.push("{name} is retired") }
    if days == plan.found_after { news.push("{name} is found") }
  }

  news
}

fn expected_report(plan: Plan) -> Text {
  parts = replay(plan)
  names = Season.new(plan).world.names
  var rows: List<List<Text>> = [["day"] + names + ["station waits most for", "news"]]
  for day in 1..=plan.days {
    news = (losses_on(day, plan) + parts[day - 1].comebacks()).join("; ")
    if news != "" or day % 7 == 0 or day == plan.days {
      rows.push(["{day}"] + parts[day - 1].cells() + [news])
    }
  }

  entries = as_script(plan).lines().count(line => line.cut(' ').0 is "note" | "delete")
  contacts = parts[..plan.days].flat_map(part => part.contacts)
  broken = contacts.count(line => line.contains("broken after"))
  crashed = contacts.count(line => line.contains("crashed after"))
  gathering = parts[plan.days]
  printed = script.run("{with_statuses(plan)}disputes station\n")
  disputes = printed.trim().split_text("\n\n").last() else panic("nothing was printed")
  """
    Entries in each device's log
    {unicode.format_table(rows, List.filled(names.size + 1, unicode.Align.right))}
    Entries written: {entries}. Contacts: {contacts.size}, of which {broken} broke and {crashed} ended in a crash.

    At the end of day {plan.days}
    {parts[plan.days - 1].status.join("\n")}

    Once every ranger within reach has caught up at the station
    {(gathering.comebacks() + gathering.status).join("\n")}

    {disputes}

    """
}

test "a season's report shows what its script does, day by day" {
  plan = Plan {
    seed: each(1..=4),
    days: each(10, 24),
    lost: 3,
    breaks: 60,
    crashes: 15,
    retire_after: 3,
    found_after: 8,
  }

  expect report(plan) == expected_report(plan)
}

test "a season's report has a row for a loss, a retirement and a return" {
  plan = Plan { rangers: 2, days: 12, seed: 4, retire_after: 3, found_after: 6 }
  expect report(plan) == """
    Entries in each device's log
    day  station  anna  ben  station waits most for  news
      3        1     4    3  ben 1                   anna goes missing
      6        0     5    6  -                       anna is retired
      7        0     5    0  -
      9        3     3    0  ben 3                   anna is found; anna hands over 3 entries and rejoins from a snapshot
     12        0     2    2  -

    Entries written: 15. Contacts: 12, of which 1 broke and 2 ended in a crash.

    At the end of day 12
    device   standing  log  summary  waiting for
    station  active      0        7  -
    anna     active      2        7  station 2
    ben      active      2        7  station 2

    Once every ranger within reach has caught up at the station
    device   standing  log  summary  waiting for
    station  active      0        8  -
    anna     active      0        8  -
    ben      active      0        8  -

    station has no disputed notes

    """
}

test "a season ends with the station's disputes, none of them settled" {
  expect report(Plan { rangers: 3, days: 14, lost: 0, seed: 5 }) == """
    Entries in each device's log
    day  station  anna  ben  selma  station waits most for  news
      7        3     5   11      5  ben 3
     14        2     5    5      2  ben 2

    Entries written: 31. Contacts: 27, of which 2 broke and 3 ended in a crash.

    At the end of day 14
    device   standing  log  summary  waiting for
    station  active      2       10  ben 2
    anna     active      5       10  station 5, selma 2
    ben      active      5       10  station 5, selma 2
    selma    active      2       10  ben 2

    Once every ranger within reach has caught up at the station
    device   standing  log  summary  waiting for
    station  active      0       11  -
    anna     active      0       11  -
    ben      active      0       11  -
    selma    active      0       11  -

    station has 2 disputed notes:
    waterhole  halali     full         anna, day 8  against pump broken (selma, day 8)
    waterhole  okaukuejo  pump broken  ben, day 12  against low (selma, day 12)

    """
}

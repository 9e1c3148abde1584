type Rangers = Int where 1 <= it <= 6
type Days = Int where 1 <= it <= 30

fn Season.log_size(self, id: DeviceId) -> Int { @world.fleet.memory[id].journal.log_size() }

fn played(plan: Plan) -> Season {
  var season = Season.new(plan)
  for day in 1..=plan.days { season.patrol(day) }
  season
}

test "whatever goes wrong, those who gather at the station agree, and wait only for the missing" (
  seed: Int,
  rangers: Rangers,
  days: Days,
  breaks: Percent,
  crashes: Percent,
  lost: u8,
  found_after: Days,
  retire_after: Days,
) {
  var season = played(Plan {
    seed,
    rangers,
    days,
    breaks,
    crashes,
    lost: lost % (rangers + 1),
    found_after,
    retire_after,
  })

  season.gather()
  fleet = season.world.fleet
  in_reach = season.rangers_in_reach()
  for id in in_reach {
    own = fleet.memory[id]
    expect fleet.is_active(id)
    expect own.journal.conditions() == fleet.memory[station].journal.conditions()
    expect own.blockers()
      .all(blocker => blocker.device != station and not in_reach.has(blocker.device))
    expect own.blockers().is_empty() == (season.log_size(id) == 0)
  }

  if in_reach.size == rangers {
    expect fleet.memory[station].journal.held().sum() == season.totals.entries
  }
}

test "a lost device swells the logs, unless it's retired" {
  plan = Plan { seed: each(1..=3), found_after: 1000 }
  var patient = played(Plan { ..plan, retire_after: 1000 }), firm = played(plan)
  patient.gather()
  firm.gather()
  expect patient.log_size(station) > 100 and firm.log_size(station) == 0

  blockers = patient.world.fleet.memory[station].blockers()
  expect blockers.map(blocker => blocker.device) == patient.lost_on.keys()
}

test "a seed always gives the same season" {
  expect report(Plan { seed: 7 }) == report(Plan { seed: 7 })
  expect report(Plan { seed: 7 }) != report(Plan { seed: 8 })
}

test "the longest waits don't overflow" {
  expect report(Plan { days: 9, found_after: Int.max_value(), retire_after: Int.max_value() })
    .contains("goes missing")
}

test "a season's script replays to the same end" (seed: Int) {
  plan = Plan { seed, days: 20, rangers: 3, lost: 2, crashes: 20, retire_after: 3, found_after: 8 }
  world = played(plan).world
  ending = "{view.status(world.fleet, world.names)}\n{view.conditions(world.fleet, station, world.names)}\n"
  expect script.run(as_script(plan)).ends_with(ending)
}

import random
import ./script

const goas = Site { kind: :waterhole, name: "goas" }
const north = Site { kind: :fence, name: "north" }

fn tally_of(conditions: [Text]) -> Tally {
  var counted = Tally.new()
  for condition in conditions { counted.add(goas, Frozen.of(condition)) }
  counted
}

fn Tally.rows_on(self, site: Site) -> List<(Text, Int)> {
  @by_site[site].rows().map(row => (row.condition.value, Int(row.notes)))
}

test "each site and each spelling has its own count" {
  var counted = tally_of(["dry", "Dry", "dry"])
  counted.add(north, Frozen.of("dry"))
  expect counted.notes == 4 and counted.by_site[goas].notes == 3
  expect counted.rows_on(goas) == [("Dry", 1), ("dry", 2)]
  expect counted.rows_on(north) == [("dry", 1)]
}

test "a site's rows stop growing at the limit, and its other notes still count" {
  different = each(299, 300, 301, 3000)
  counted = tally_of(List.filled_by(different, at => "level {at}"))
  expect counted.rows_on(goas).size == min(different, 300)
  expect counted.notes == different and counted.by_site[goas].notes == different
}

test "counts stay exact past what 64 bits hold" {
  dry: Frozen<Text> = Frozen.of("dry")
  notes = i128(Int.max_value()) * each(1, 2, 4)
  here = SiteTally { notes, earlier: Frozen.of([Row { condition: dry, notes }]) }
  var counted = Tally { notes, by_site: Frozen.of(Map.of_pairs([(goas, Frozen.of(here))])) }
  for _ in 0..20 { counted.add(goas, dry) }
  expect counted.notes == notes + 20 and counted.by_site[goas].notes == notes + 20
  expect counted.by_site[goas].rows() == [Row { condition: dry, notes: notes + 20 }]
}

test "a short condition gets a row, however many remarks came before it" {
  remarks: List<Text> = List.filled_by(400, at => "{at} elephants")
  expect tally_of(remarks + ["dry", "dry"]).rows_on(goas).has(("dry", 2))
}

test "in any order, the rows are the shortest conditions, with exact counts" (seed: Int) {
  var rng = random.new(seed), exact = Map<Text, Int>()
  conditions: List<Text> = List.filled_by(rng.between(300, 900), _ => "level {rng.below(500)}")
  for condition in conditions { exact.increment(condition) }
  shortest = exact.keys().sorted().sorted_by(condition => condition.size)
  expect tally_of(conditions).rows_on(goas)
    == shortest.first_items(300).map(condition => (condition, exact[condition]))
}

test "a device counts the notes that it holds" {
  steps = """
    rangers anna ben
    tally station
    note anna waterhole goas dry
    tally anna
    note anna fence north mended
    note anna fence north cut
    day 2
    note ben fence north cut
    note ben waterhole goas dry
    note ben fence north cut
    tally ben
    meet anna ben
    meet ben station
    tally station
    """
  expect script.run(steps) == """
    station has counted no notes

    anna has counted 1 note:
    waterhole  goas  dry  1 note

    ben has counted 3 notes:
    fence      north  cut  2 notes
    waterhole  goas   dry  1 note

    anna meets ben: in step after 3 messages
    ben meets station: in step after 2 messages
    station has counted 6 notes:
    fence      north  cut     3 notes
    fence      north  mended  1 note
    waterhole  goas   dry     2 notes


    """
}

test "rows go by site, then by count, then by condition" {
  steps = """
    rangers anna ben
    note anna waterhole north pump broken
    note anna waterhole north dry
    note anna waterhole north Dry
    note anna fence north cut
    note anna fence east sagging
    note anna fence east down
    note anna fence east sagging
    tally anna
    """
  expect script.run(steps) == """
    anna has counted 7 notes:
    fence      east   sagging      2 notes
    fence      east   down         1 note
    fence      north  cut          1 note
    waterhole  north  Dry          1 note
    waterhole  north  dry          1 note
    waterhole  north  pump broken  1 note


    """
}

test "trimmed notes and logged ones are counted together" {
  steps = """
    rangers anna ben
    note anna waterhole goas low
    note ben waterhole goas low
    day 2
    note anna waterhole goas dry
    meet anna ben
    meet ben station
    meet anna station
    meet ben station
    status
    tally station
    day 3
    note ben waterhole goas dry
    note ben waterhole goas dry
    tally ben
    tally anna
    """
  expect script.run(steps) == """
    anna meets ben: in step after 3 messages
    ben meets station: in step after 2 messages
    anna meets station: in step after 2 messages
    ben meets station: in step after 1 message
    device   standing  log  summary  waiting for
    station  active      0        1  -
    anna     active      0        1  -
    ben      active      0        1  -

    station has counted 3 notes:
    waterhole  goas  low  2 notes
    waterhole  goas  dry  1 note

    ben has counted 5 notes:
    waterhole  goas  dry  3 notes
    waterhole  goas  low  2 notes

    anna has counted 3 notes:
    waterhole  goas  low  2 notes
    waterhole  goas  dry  1 note


    """
}

test "cancelled and settled notes count, but deletions and settlements don't" {
  steps = """
    rangers anna ben
    note anna fence boma sagging
    meet anna ben
    day 2
    note ben fence boma down
    delete anna fence boma
    meet anna ben
    settle anna fence boma
    report anna
    tally anna
    day 3
    note anna fence boma sagging
    tally anna
    """
  expect script.run(steps) == """
    anna meets ben: in step after 2 messages
    anna meets ben: in step after 3 messages
    anna reports nothing

    anna has counted 2 notes:
    fence  boma  down     1 note
    fence  boma  sagging  1 note

    anna has counted 3 notes:
    fence  boma  sagging  2 notes
    fence  boma  down     1 note


    """
}

test "a note counts once, however often it's sent and whatever crashes" {
  steps = """
    rangers anna ben
    note anna fence north cut
    note anna fence north cut
    meet anna ben crash 1
    tally ben
    meet anna ben break 1
    meet anna ben break 1
    tally ben
    meet anna station
    meet ben station
    meet anna station
    crash ben
    crash station
    tally station
    tally ben
    """
  expect script.run(steps) == """
    anna meets ben: ben crashed after 1 message
    ben has counted no notes

    anna meets ben: broken after 1 message
    anna meets ben: broken after 1 message
    ben has counted 2 notes:
    fence  north  cut  2 notes

    anna meets station: in step after 2 messages
    ben meets station: in step after 2 messages
    anna meets station: in step after 2 messages
    station has counted 2 notes:
    fence  north  cut  2 notes

    ben has counted 2 notes:
    fence  north  cut  2 notes


    """
}

test "a retired device can tally, and agrees with the station once it rejoins" {
  steps = """
    rangers anna ben
    note ben waterhole goas dry
    meet ben anna
    meet anna station
    day 2
    note ben waterhole goas dry
    note anna waterhole goas low
    retire ben
    meet anna station
    tally ben
    tally station
    day 30
    meet ben station break 2
    note ben waterhole goas low
    meet ben station
    meet anna station
    meet ben station
    status
    tally ben
    tally station
    """
  expect script.run(steps) == """
    ben meets anna: in step after 2 messages
    anna meets station: in step after 2 messages
    anna meets station: in step after 2 messages
    ben has counted 2 notes:
    waterhole  goas  dry  2 notes

    station has counted 2 notes:
    waterhole  goas  dry  1 note
    waterhole  goas  low  1 note

    ben meets station: broken after 2 messages; ben hands over 1 entry and is still retired
    ben meets station: in step after 2 messages; ben hands over 1 entry and rejoins from a snapshot
    anna meets station: in step after 3 messages
    ben meets station: in step after 2 messages
    device   standing  log  summary  waiting for
    station  active      0        1  -
    anna     active      0        1  -
    ben      active      0        1  -

    ben has counted 4 notes:
    waterhole  goas  dry  2 notes
    waterhole  goas  low  2 notes

    station has counted 4 notes:
    waterhole  goas  dry  2 notes
    waterhole  goas  low  2 notes


    """
}

test "counts have commas from 1,000" {
  steps = "rangers anna\n" + "note anna fence north cut\n".repeat(1000)
  expect script.run(steps + "note anna fence north mended\ntally anna") == """
    anna has counted 1,001 notes:
    fence  north  cut     1,000 notes
    fence  north  mended  1 note


    """
}

test "a longer condition loses its row to 300 shorter ones, even if it was noted most" {
  posts = List.filled_by(300, at => "note anna fence north post {100 + at}\n").join("")
  steps = """
    note anna fence north cut by elephants
    note anna fence north cut by elephants
    note anna fence north cut
    note anna waterhole goas dry
    meet anna station
    tally station
    """
  rows = List.filled_by(299, at => "fence      north  post {100 + at}  1 note")
  expect script.run("rangers anna\n{posts}{steps}") == """
    anna meets station: in step after 2 messages
    station has counted 304 notes:
    fence      north  cut       1 note
    {rows.join("\n")}
    waterhole  goas   dry       1 note
    not listed: 3 more notes on fence north


    """
}

test "a tally says what it doesn't list, without a name's control characters" {
  notes = List.filled_by(301, at => "note anna fence a\u{1b}b post {at}\n").join("")
  printed = script.run("rangers anna\n{notes}tally anna")
  expect printed.starts_with("anna has counted 301 notes:\n") and not printed.contains("post 300")
  expect printed.ends_with("post 99   1 note\nnot listed: 1 more note on fence a\u{fffd}b\n\n")
  expect not printed.contains("\u{1b}")
}

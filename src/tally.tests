import random

const goas = Site { kind: :waterhole, name: "goas" }
const north = Site { kind: :fence, name: "north" }

fn tally_of(conditions: [Text]) -> Tally {
  var counted = Tally.new()
  for condition in conditions { counted.add(goas, condition) }
  counted
}

fn Tally.rows_on(self, site: Site) -> List<(Text, Int)> {
  @by_site[site].rows.map(row => (row.condition.value, row.notes))
}

test "each site and each spelling has its own count" {
  var counted = tally_of(["dry", "Dry", "dry"])
  counted.add(north, "dry")
  expect counted.notes == 4 and counted.by_site[goas].notes == 3
  expect counted.rows_on(goas) == [("Dry", 1), ("dry", 2)]
  expect counted.rows_on(north) == [("dry", 1)]
}

test "a site's rows stop growing at the limit, and its other notes still count" {
  different = each(299, 300, 301, 3000)
  counted = tally_of(List.filled_by(different, at => "level {at}"))
  expect counted.rows_on(goas).size == min(different, 300)
  expect counted.notes == different and counted.by_site[goas].notes == different
}

test "a short condition gets a row, however many remarks came before it" {
  remarks: List<Text> = List.filled_by(400, at => "{at} elephants")
  expect tally_of(remarks + ["dry", "dry"]).rows_on(goas).has(("dry", 2))
}

test "in any order, the rows are the shortest conditions, with exact counts" (seed: Int) {
  var rng = random.new(seed), exact = Map<Text, Int>()
  conditions: List<Text> = List.filled_by(rng.between(300, 900), _ => "level {rng.below(500)}")
  for condition in conditions { exact.increment(condition) }
  shortest = exact.keys().sorted().sorted_by(condition => condition.size)
  expect tally_of(conditions).rows_on(goas)
    == shortest.first_items(300).map(condition => (condition, exact[condition]))
}

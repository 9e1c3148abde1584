import ./script

test "a disputed site's name can't put a control character in a report" {
  steps = "rangers anna\nnote anna fence a\u{1b}b cut\nnote station fence a\u{1b}b down\n"
  printed = script.run(steps + "meet anna station\nreport anna\ndisputes anna")
  expect printed.contains("\ndisputed: fence a\u{fffd}b\n") and not printed.contains("\u{1b}")
}

test "a line below a table shows a site's name as the table does" {
  site = "fence a\u{1b}b\u{200f}c"
  var steps = "rangers anna\nnote anna {site} cut\n"
  for at in 0..300 { steps += "note station {site} down {at}\n" }
  printed = script.run(steps + "meet anna station\nreport anna\ntally anna")
  expect printed.contains("\nfence  a\u{fffd}bc  ")
  expect printed.contains("\ndisputed: fence a\u{fffd}bc\n")
  expect printed.contains("\nnot listed: 1 more note on fence a\u{fffd}bc\n")
}

test "reports, disputes and tallies list sites in one order" {
  ordered: List<Text> = ["fence Z", "fence a", "fence a-b", "fence é", "waterhole A"]
  var steps = "rangers anna\n"
  for at in [3, 4, 1, 0, 2] {
    steps += "note anna {ordered[at]} cut\nnote station {ordered[at]} down\n"
  }

  steps += "meet anna station\n"
  expect script.run(steps + "report anna").contains("\ndisputed: {ordered.join(", ")}\n")

  var listed = List<Text>()
  for line in script.run(steps + each("report anna", "disputes anna", "tally anna")).lines() {
    words = line.words().list()
    if words is ["fence" | "waterhole", _, ..] { listed.push(words[..2].join(" ")) }
  }

  listed.dedup()
  expect listed == ordered
}

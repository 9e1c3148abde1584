fn problem_with(steps: Str) -> Text {
  _ = run("rangers anna ben\n{steps}") catch bad { return bad.problem }
  "no problem"
}

expect run("") == ""
expect run("status") fails BadLine { number: 1, .. }

expect run("rangers anna station") fails BadLine {
  problem: "there's already a device called station",
  ..,
}

expect problem_with("meet anna anna") == "a device can't meet itself"
expect problem_with("meet anna ben crash 0") == "messages are counted from 1"
expect problem_with("meet anna ben break -1") == "-1 isn't a whole number"
expect problem_with("day 999999999999999999") == "999999999999999999 is too large"
expect problem_with("note anna gate north open") == "expected waterhole or fence, not gate"
expect problem_with("note anna fence north") == usage("note")
expect problem_with("delete anna fence north") == "that device has no note on that site"
expect problem_with("retire station") == "the station can't be retired"
expect problem_with("retire ben\nretire ben") == "that device is already retired"

test "a crash loses a message until it has been answered, even if the answer never arrives" {
  steps = """
    rangers anna
    note station fence north cut
    note anna waterhole okau very  low
    meet station anna crash 1
    report anna
    meet station anna break 1
    crash anna
    report anna
    """
  expect run(steps) == """
    station meets anna: anna crashed after 1 message
    anna reports:
    waterhole  okau  very low  anna, day 1

    station meets anna: broken after 1 message
    anna reports:
    fence      north  cut       station, day 1
    waterhole  okau   very low  anna, day 1


    """
}

const vocabulary: List<Text> = [
  "rangers", "day", "note", "delete", "meet", "crash", "break", "retire", "status", "report",
  "station", "anna", "ben", "fence", "0", "1", "#",
]

test "any jumble of words is run or refused" (lines: List<List<u8>>) {
  steps = lines.map(line => line.map(word => vocabulary[word % vocabulary.size]).join(" "))
  _ = problem_with(steps.join("\n"))
}

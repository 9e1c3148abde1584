// How a script's lines are read, and the mistakes that they can have. What the steps then do is
// tested by subject, as in crashes.tests, and against a model in script_trial.tests.

// For the tests that look at the fleet between one line and the next.
pub fn run_step(edit world: Simulation, line: Str) -> Text {
  run_line(edit world, line.words().list())
}

fn problem_with(steps: Str) -> Text {
  _ = run("rangers anna ben\n{steps}") catch bad { return bad.problem }
  "no problem"
}

// Steps and their mistakes

expect run("") == ""
expect run("status") fails BadLine { number: 1, .. }

expect run("rangers anna station") fails BadLine {
  problem: "there's already a device called station",
  ..,
}

expect problem_with("meet anna anna") == "a device can't meet itself"
expect problem_with("meet anna ben crash 0") == "messages are counted from 1"
expect problem_with("meet anna ben break -1") == "-1 isn't a whole number"
expect problem_with("day 999999999999999999") == "999999999999999999 is too large"
expect problem_with("day 99999999999999999999") == "99999999999999999999 is too large"
expect problem_with("note anna gate north open") == "expected waterhole or fence, not gate"
expect problem_with("note anna fence north") == usage("note")
expect problem_with("delete anna fence north") == "that device has no note on that site"
expect problem_with("delete anna fence 'north'") == "that device has no note on that site"
expect problem_with("settle anna fence north") == "that device has no dispute on that site"
expect problem_with("settle anna fence") == "expected: settle DEVICE waterhole|fence SITE"
expect problem_with("disputes") == "expected: disputes DEVICE"
expect problem_with("disputes cy") == "there's no device called cy"
expect problem_with("tally") == "expected: tally DEVICE"
expect problem_with("note anna fence north cut\ntally anna fence north") == "expected: tally DEVICE"
expect problem_with("tally cy") == "there's no device called cy"

expect problem_with("fly")
  == "expected day, note, delete, settle, meet, crash, retire, status, report, disputes or tally"

expect problem_with("meet anna ben break") == usage("meet")
expect run("rangers an\u{7}na") fails BadLine { problem: "a name has a control character", .. }
expect problem_with("retire station") == "the station can't be retired"
expect problem_with("retire ben\nretire ben") == "that device is already retired"

test "a script can't name more rangers than can be simulated" {
  names = List.filled_by(each(501, 100_000), at => "r{at}")
  expect run("rangers {names.join(" ")}") fails BadLine {
    number: 1,
    problem: "there can be at most 500 rangers",
  }
}

test "a step is written as the line that it was read from" {
  line = each(
    "day 3",
    "note anna fence north cut through",
    "delete ben waterhole okau",
    "settle anna fence north",
    "retire ben",
    "crash anna",
    "meet ben station",
    "meet anna ben break 0",
    "meet anna ben crash 2",
  )

  names: List<Text> = ["station", "anna", "ben"]
  expect line_for(parse_step(line.words().list(), names), names) == line
}

const vocabulary: List<Text> = [
  "rangers", "day", "note", "delete", "meet", "crash", "break", "retire", "status", "report",
  "disputes", "settle", "tally", "station", "anna", "ben", "fence", "0", "1", "#",
]

fn words_of(choices: [u8]) -> Text {
  choices.map(word => vocabulary[word % vocabulary.size]).join(" ")
}

test "any jumble of words is run or refused" (lines: List<List<u8>>) {
  steps = lines.map(line => words_of(line))
  _ = problem_with(steps.join("\n"))
}

// Comments

const stray_comment = "a comment needs a line of its own"

test "a remark after a step is taken neither for rangers nor for a condition" {
  expect run("rangers a b # two\nstatus") fails BadLine { number: 1, problem: stray_comment }
  expect problem_with("note anna fence north cut # again\ntally anna") == stray_comment
}

test "a comment's own line, a site and a condition can all have a # or a quote" {
  steps = """
    rangers anna
      # a comment # with more
    note anna fence #Khoadi post #12 down
    note anna waterhole ben's "dry"
    note anna fence east-gate cut
    note anna fence east-corner intact
    report anna
    """
  expect run(steps) == """
    anna reports:
    fence      #Khoadi      post #12 down  anna, day 1
    fence      east-corner  intact         anna, day 1
    fence      east-gate    cut            anna, day 1
    waterhole  ben's        "dry"          anna, day 1


    """
}

// The line may be a script's first or a later one, and may have any other mistake too.
fn expect_stray_comment(line: Str) {
  expect run(line) fails BadLine { number: 1, problem: stray_comment }
  expect problem_with(line) == stray_comment
}

test "a lone # is the first mistake in any step" (before: List<u8>, after: List<u8>) {
  for step in vocabulary.filter(word => word != "#") {
    expect_stray_comment("{step} {words_of(before)} # {words_of(after)}")
    expect_stray_comment("{step} {words_of(before)}\t#")
  }
}

test "a #name is the first mistake among rangers" (before: List<u8>, after: List<u8>) {
  for name in ["#two", "##", "#\u{7}"] {
    expect_stray_comment("rangers {words_of(before)} {name} {words_of(after)}")
  }
}

test "a stray comment comes before a quoted site or too many rangers" {
  expect_stray_comment("note anna fence 'east gate' cut # again")
  expect_stray_comment("rangers {List.filled_by(501, at => "r{at}").join(" ")} #many")
}

expect run("rangers no#1 c#") == ""
expect problem_with("report #anna") == "there's no device called #anna"

// Sites' names

test "a site's name in quotes can't hide a cut fence" {
  steps = """
    rangers anna
    note anna fence "east gate" cut
    note anna fence "east corner" intact
    report anna
    """
  expect run(steps) fails BadLine {
    number: 2,
    problem: "a site's name is one word, without quotes",
  }
}

test "a line's other mistakes come before a quoted site" {
  expect run("rangers anna\nstatus\nnote cy fence \"east gate\" cut\n") fails BadLine {
    number: 3,
    problem: "there's no device called cy",
  }
}

test "names that differ only in how an accent is encoded are two sites" {
  steps = "rangers anna\nnote anna fence h\u{f4}as cut\nnote anna fence ho\u{302}as intact\n"
  printed = run(steps + "report anna")
  expect printed.contains("h\u{f4}as  cut") and printed.contains("ho\u{302}as  intact")
}

const quotes: List<Text> = ["\"", "'", "“", "‘"]

// Namibian names may begin with a click, and a closing quote opens nothing.
const other_marks: List<Text> = ["a", "ô", "-", "!", "ǂ", "”", "’", "`", "«"]

test "a note is on the very site that it names, unless the name opens a quote" (rest: List<u8>) {
  marks = quotes + other_marks
  for first in marks {
    name = first + rest.map(mark => marks[mark % marks.size]).join("")
    for kind in Kind.all {
      for condition in ["cut", "gate{first} cut", "{first}dry{first}"] {
        steps = "rangers anna\nnote anna {kind.name} {name} {condition}\nreport anna"
        if quotes.has(first) {
          expect run(steps) fails BadLine {
            number: 2,
            problem: "a site's name is one word, without quotes",
          }
        } else {
          expect run(steps) == "anna reports:\n{kind.name}  {name}  {condition}  anna, day 1\n\n"
        }
      }
    }
  }
}

import random
import ./plain_fleet { PlainFleet }

fn problem_with(steps: Str) -> Text {
  _ = run("rangers anna ben\n{steps}") catch bad { return bad.problem }
  "no problem"
}

expect run("") == ""
expect run("status") fails BadLine { number: 1, .. }

expect run("rangers anna station") fails BadLine {
  problem: "there's already a device called station",
  ..,
}

expect problem_with("meet anna anna") == "a device can't meet itself"
expect problem_with("meet anna ben crash 0") == "messages are counted from 1"
expect problem_with("meet anna ben break -1") == "-1 isn't a whole number"
expect problem_with("day 999999999999999999") == "999999999999999999 is too large"
expect problem_with("day 99999999999999999999") == "99999999999999999999 is too large"
expect problem_with("note anna gate north open") == "expected waterhole or fence, not gate"
expect problem_with("note anna fence north") == usage("note")
expect problem_with("delete anna fence north") == "that device has no note on that site"
expect problem_with("delete anna fence 'north'") == "that device has no note on that site"
expect problem_with("settle anna fence north") == "that device has no dispute on that site"
expect problem_with("settle anna fence") == "expected: settle DEVICE waterhole|fence SITE"
expect problem_with("disputes") == "expected: disputes DEVICE"
expect problem_with("disputes cy") == "there's no device called cy"
expect problem_with("tally") == "expected: tally DEVICE"
expect problem_with("note anna fence north cut\ntally anna fence north") == "expected: tally DEVICE"
expect problem_with("tally cy") == "there's no device called cy"

expect problem_with("fly")
  == "expected day, note, delete, settle, meet, crash, retire, status, report, disputes or tally"

expect problem_with("meet anna ben break") == usage("meet")
expect run("rangers an\u{7}na") fails BadLine { problem: "a name has a control character", .. }
expect problem_with("retire station") == "the station can't be retired"
expect problem_with("retire ben\nretire ben") == "that device is already retired"

test "a script can't name more rangers than can be simulated" {
  names = List.filled_by(each(501, 100_000), at => "r{at}")
  expect run("rangers {names.join(" ")}") fails BadLine {
    number: 1,
    problem: "there can be at most 500 rangers",
  }
}

test "a site's name in quotes can't hide a cut fence" {
  steps = """
    rangers anna
    note anna fence "east gate" cut
    note anna fence "east corner" intact
    report anna
    """
  expect run(steps) fails BadLine {
    number: 2,
    problem: "a site's name is one word, without quotes",
  }
}

test "names that differ only in how an accent is encoded are two sites" {
  steps = "rangers anna\nnote anna fence h\u{f4}as cut\nnote anna fence ho\u{302}as intact\n"
  printed = run(steps + "report anna")
  expect printed.contains("h\u{f4}as  cut") and printed.contains("ho\u{302}as  intact")
}

const stray_comment = "a comment needs a line of its own"

test "a remark after a step is taken neither for rangers nor for a condition" {
  expect run("rangers a b # two\nstatus") fails BadLine { number: 1, problem: stray_comment }
  expect problem_with("note anna fence north cut # again\ntally anna") == stray_comment
}

test "a comment's own line, a site and a condition can all have a # or a quote" {
  steps = """
    rangers anna
      # a comment # with more
    note anna fence #Khoadi post #12 down
    note anna waterhole ben's "dry"
    note anna fence east-gate cut
    note anna fence east-corner intact
    report anna
    """
  expect run(steps) == """
    anna reports:
    fence      #Khoadi      post #12 down  anna, day 1
    fence      east-corner  intact         anna, day 1
    fence      east-gate    cut            anna, day 1
    waterhole  ben's        "dry"          anna, day 1


    """
}

test "a crash loses a message until it has been answered, even if the answer never arrives" {
  steps = """
    rangers anna
    note station fence north cut
    note anna waterhole okau very  low
    meet station anna crash 1
    report anna
    meet station anna break 1
    crash anna
    report anna
    """
  expect run(steps) == """
    station meets anna: anna crashed after 1 message
    anna reports:
    waterhole  okau  very low  anna, day 1

    station meets anna: broken after 1 message
    anna reports:
    fence      north  cut       station, day 1
    waterhole  okau   very low  anna, day 1


    """
}

test "a device that knows it's retired gets nothing from a ranger who hasn't heard" {
  steps = """
    rangers anna ben
    retire ben
    meet station ben break 1
    note anna fence north cut
    meet {each("anna ben", "ben anna")}
    report ben
    """
  expect run(steps).ends_with(": no sync with a retired device\nben reports nothing\n\n")
}

test "a crash doesn't undo a finished rejoining" {
  steps = """
    rangers anna ben
    retire anna
    meet anna station
    crash anna
    note anna fence north cut
    meet anna ben
    report ben
    """
  expect run(steps) == """
    anna meets station: in step after 4 messages; anna hands over 0 entries and rejoins from a snapshot
    anna meets ben: in step after 2 messages
    ben reports:
    fence  north  cut  anna, day 1


    """
}

test "nor does it undo the news of another device's retirement or readmission" {
  steps = """
    rangers anna ben
    note anna fence north cut
    retire anna
    meet station ben
    crash ben
    meet anna ben
    report ben
    meet anna station
    meet ben station
    crash ben
    meet ben anna
    report ben
    """
  expect run(steps) == """
    station meets ben: in step after 1 message
    anna meets ben: no sync with a retired device
    ben reports nothing

    anna meets station: in step after 4 messages; anna hands over 1 entry and rejoins from a snapshot
    ben meets station: in step after 3 messages
    ben meets anna: in step after 1 message
    ben reports:
    fence  north  cut  anna, day 1


    """
}

test "but a device that crashes on reading such news loses it, and needs another contact" {
  steps = """
    rangers anna ben
    retire anna
    meet station ben crash 1
    meet anna ben
    meet anna station crash 4
    meet anna ben
    meet anna station
    crash anna
    meet anna ben
    """
  expect run(steps) == """
    station meets ben: ben crashed after 1 message
    anna meets ben: in step after 1 message
    anna meets station: anna crashed after 4 messages; anna hands over 0 entries and rejoins from a snapshot
    anna meets ben: no sync with a retired device
    anna meets station: in step after 2 messages
    anna meets ben: in step after 1 message

    """
}

test "a device that restarts has trimmed again what it trimmed before" {
  steps = """
    rangers anna ben
    note anna fence north cut
    meet anna station
    retire ben
    crash station
    status
    """
  expect run(steps).contains("station  active      0        1  -")
}

test "a device that waits for nobody trims its own notes and deletions at once" {
  noted = "rangers anna\nretire anna\nnote station fence north cut\n"
  steps = noted + each("", "delete station fence north\n")
  expect run(steps + "status").contains("station  active      0        1  -")
}

test "and so its own settlements" {
  steps = """
    rangers anna
    note anna fence north cut
    note station fence north intact
    meet anna station
    retire anna
    settle station fence north
    status
    """
  expect run(steps).contains("station  active      0        1  -")
}

test "a disputed site's name can't put a control character in a report" {
  steps = "rangers anna\nnote anna fence a\u{1b}b cut\nnote station fence a\u{1b}b down\n"
  printed = run(steps + "meet anna station\nreport anna\ndisputes anna")
  expect printed.contains("\ndisputed: fence a\u{fffd}b\n") and not printed.contains("\u{1b}")
}

test "a step is written as the line that it was read from" {
  line = each(
    "day 3",
    "note anna fence north cut through",
    "delete ben waterhole okau",
    "settle anna fence north",
    "retire ben",
    "crash anna",
    "meet ben station",
    "meet anna ben break 0",
    "meet anna ben crash 2",
  )

  expect line_for(parse_step(line.words().list(), everyone), everyone) == line
}

const vocabulary: List<Text> = [
  "rangers", "day", "note", "delete", "meet", "crash", "break", "retire", "status", "report",
  "disputes", "settle", "tally", "station", "anna", "ben", "fence", "0", "1", "#",
]

fn words_of(choices: [u8]) -> Text {
  choices.map(word => vocabulary[word % vocabulary.size]).join(" ")
}

test "any jumble of words is run or refused" (lines: List<List<u8>>) {
  steps = lines.map(line => words_of(line))
  _ = problem_with(steps.join("\n"))
}

// The line may be a script's first or a later one, and may have any other mistake too.
fn expect_stray_comment(line: Str) {
  expect run(line) fails BadLine { number: 1, problem: stray_comment }
  expect problem_with(line) == stray_comment
}

test "a lone # is the first mistake in any step" (before: List<u8>, after: List<u8>) {
  for step in vocabulary.filter(word => word != "#") {
    expect_stray_comment("{step} {words_of(before)} # {words_of(after)}")
    expect_stray_comment("{step} {words_of(before)}\t#")
  }
}

test "and so is a ranger's name that begins with #" (before: List<u8>, after: List<u8>) {
  for name in ["#two", "##", "#\u{7}"] {
    expect_stray_comment("rangers {words_of(before)} {name} {words_of(after)}")
  }
}

test "a stray comment comes before a quoted site or too many rangers" {
  expect_stray_comment("note anna fence 'east gate' cut # again")
  expect_stray_comment("rangers {List.filled_by(501, at => "r{at}").join(" ")} #many")
}

expect run("rangers no#1 c#") == ""
expect problem_with("report #anna") == "there's no device called #anna"

const quotes: List<Text> = ["\"", "'", "“", "‘"]

// Namibian names may begin with a click, and a closing quote opens nothing.
const other_marks: List<Text> = ["a", "ô", "-", "!", "ǂ", "”", "’", "`", "«"]

test "a note is on the very site that it names, unless the name opens a quote" (rest: List<u8>) {
  marks = quotes + other_marks
  for first in marks {
    name = first + rest.map(mark => marks[mark % marks.size]).join("")
    for kind in Kind.all {
      for condition in ["cut", "gate{first} cut", "{first}dry{first}"] {
        steps = "rangers anna\nnote anna {kind.name} {name} {condition}\nreport anna"
        if quotes.has(first) {
          expect run(steps) fails BadLine {
            number: 2,
            problem: "a site's name is one word, without quotes",
          }
        } else {
          expect run(steps) == "anna reports:\n{kind.name}  {name}  {condition}  anna, day 1\n\n"
        }
      }
    }
  }
}

const everyone: List<Text> = ["station", "anna", "ben", "selma", "johannes"]

// Two of these differ only in their kind.
const places = [
  Site { kind: :waterhole, name: "okau" },
  Site { kind: :fence, name: "okau" },
  Site { kind: :fence, name: "north" },
]

// Takes the same steps by the lines of a script and in the model, and compares all that's printed.
type Trial { world: Simulation, model: PlainFleet, devices: Size, comebacks: Int = 0 }

fn Trial.new(devices: Size) -> Trial {
  names = everyone[..devices]
  Trial { world: Simulation.new(names[1..]), model: PlainFleet.new(names), devices }
}

fn Trial.run(edit self, line: Str) -> Text { run_line(edit @world, line.words().list()) }

fn Trial.meet(edit self, a: Int, b: Int, breaks_after: Int?, crashes_after: Int?) {
  var line = "meet {everyone[a]} {everyone[b]}"
  if breaks_after is some(after) { line.add(" break {after}") }
  if crashes_after is some(after) { line.add(" crash {after}") }
  printed = @run(line)
  expect printed == @model.meet(a, b, breaks_after, crashes_after)
  if printed.contains("rejoins") { @comebacks += 1 }
}

fn Trial.step(edit self, edit rng: random.Rng) {
  id = rng.below(@devices)
  other = (id + 1 + rng.below(@devices - 1)) % @devices
  site = places[rng.below(places.size)]
  subject = "{everyone[id]} {site.kind.name} {site.name}"
  match rng.below(18) {
    0 => {
      @model.today = rng.below(5)  // The day may go back.
      expect @run("day {@model.today}") == ""
    }
    1..=3 => {
      // Some are the same.
      condition = "level {rng.below(if rng.below(2) == 0 { 2 } else { 100 })}"
      expect @run("note {subject} {condition}") == ""
      @model.write(id, site, condition)
    }
    4 => if @model.has_note(id, site) {
      expect @run("delete {subject}") == ""
      @model.write(id, site, none)
    } else {
      expect @run("delete {subject}") fails Mistake.nothing_to_delete
    }
    5 => if id != 0 and @model.is_active(id) {
      expect @run("retire {everyone[id]}") == ""
      @model.give_order(id)
    }
    6 | 7 => {
      expect @run("crash {everyone[id]}") == ""
      @model.crash(id)
    }
    8 | 9 => @meet(id, other, rng.below(5), none)
    10 | 11 => @meet(id, other, none, rng.between(1, 5))
    12 | 13 => if @model.has_dispute(id, site) {
      expect @run("settle {subject}") == ""
      @model.settle(id, site)
    } else {
      expect @run("settle {subject}") fails Mistake.nothing_to_settle
    }
    else => @meet(id, other, none, none)
  }
}

fn Trial.check(edit self) {
  expect @run("status") == @model.status()
  for id in 0..@devices {
    expect @run("report {everyone[id]}") == @model.report(id)
    expect @run("disputes {everyone[id]}") == @model.disputes(id)
    expect @run("tally {everyone[id]}") == @model.tally(id)
  }
}

// Everyone visits the station three times: to hand over, to catch up, and to hear that all have.
fn Trial.check_settles(edit self) {
  for _ in 0..3 {
    for ranger in 1..@devices { @meet(ranger, 0, none, none) }
  }

  @check()
  for id, own in @world.fleet.memory {
    expect @world.fleet.is_active(id) and own.journal.log_size() == 0
    expect own.journal.conditions() == @world.fleet.memory[0].journal.conditions()
  }
}

// Returns how many times a device rejoined.
fn run_trial(seed: Int, devices: Size, steps: Int) -> Int {
  var rng = random.new(seed), trial = Trial.new(devices)
  for _ in 0..steps {
    trial.step(edit rng)
    trial.check()
  }

  comebacks = trial.comebacks
  trial.check_settles()
  comebacks
}

type Devices = Int where 2 <= it <= 5

test "any script prints what the model does, and then settles" (seed: Int, devices: Devices) {
  _ = run_trial(seed, devices, 80)
}

test "so does a long one, in which devices rejoin many times" {
  expect run_trial(each(0..3), 4, 500) >= 10
}

test "and so does one whose sites have more conditions than a tally lists" {
  var rng = random.new(each(0..3)), trial = Trial.new(3)
  for _ in 0..10 {
    for _ in 0..100 {
      id = rng.below(3)
      site = places[rng.below(2)]
      condition = "level {rng.below(700)}"
      expect trial.run("note {everyone[id]} {site.kind.name} {site.name} {condition}") == ""
      trial.model.write(id, site, condition)
      if rng.below(5) == 0 { trial.step(edit rng) }
    }

    for id in 0..3 {
      expect trial.run("tally {everyone[id]}") == trial.model.tally(id)
    }
  }

  trial.check_settles()
  expect trial.comebacks > 0 and trial.run("tally station").count("not listed: ") == 2
}

// Scripts, which drive the simulated fleet with one step on each line. README.md lists the steps.
import ./contact { Mishap }
import ./device { Mistake }
import ./network { max_rangers }
import ./simulation { Simulation, Step }
import ./sites { DeviceId, Kind, Site }
import ./view

pub data BadLine { number: Int, problem: Text }
type Problem { message: Text }

// Returns all that the script prints.
pub fn run(script: Str) -> Text {
  var current: Simulation? = none, output = ""
  for index, line in script.lines() {
    words = line.words().list()
    if words.is_empty() or words[0].starts_with("#") { continue }

    {
      refuse_comment(words)
      if edit current is some(started) {
        output.add(run_line(edit started, words))
      } else {
        current = start(words)
      }
    } catch e {
      problem: Text = match e {
        Problem(wrong) => wrong.message
        Mistake(mistake) => mistake.message
      }

      fail BadLine { number: index + 1, problem }
    }
  }

  output
}

// A site or a condition may have a word such as #12, but a ranger's name may not begin that way.
fn refuse_comment(words: [Str]) {
  if words.has("#") or (words[0] == "rangers" and words.any(name => name.starts_with("#"))) {
    fail Problem { message: "a comment needs a line of its own" }
  }
}

fn start(words: [Str]) -> Simulation {
  ["rangers", _, ..] = words else fail Problem { message: "a script begins with: rangers NAME..." }
  if words.size - 1 > max_rangers {
    fail Problem { message: "there can be at most {max_rangers} rangers" }
  }

  var rangers = List<Text>()
  for name in words[1..] {
    if name == "station" or rangers.has(name) {
      fail Problem { message: "there's already a device called {name}" }
    }

    if name.chars.any(c => c.is_unsafe_to_print()) {
      fail Problem { message: "a name has a control character" }
    }

    rangers.push(name)
  }

  Simulation.new(rangers)
}

// Returns what the line prints.
fn run_line(edit world: Simulation, words: [Str]) -> Text {
  match words {
    ["status"] => "{view.status(world.fleet, world.names)}\n"
    ["report", name] => "{view.conditions(world.fleet, id_of(name, world.names), world.names)}\n"
    ["disputes", name] =>
      "{view.disputed_notes(world.fleet, id_of(name, world.names), world.names)}\n"
    ["tally", name] => "{view.tally(world.fleet, id_of(name, world.names), world.names)}\n"
    else => {
      outcome = world.apply(parse_step(words, world.names)) else return ""
      "{words[1]} meets {words[2]}: {view.outcome(outcome, world.names)}\n"
    }
  }
}

fn parse_step(words: [Str], names: [Text]) -> Step {
  match words {
    ["day", day] => :day(parse_count(day))
    ["note", name, kind, place, _, ..] =>
      :note(id_of(name, names), parse_noted_site(kind, place), words[4..].join(" "))
    ["delete", name, kind, place] => :delete(id_of(name, names), parse_site(kind, place))
    ["settle", name, kind, place] => :settle(id_of(name, names), parse_site(kind, place))
    ["retire", name] => :retire(id_of(name, names))
    ["crash", name] => :crash(id_of(name, names))
    ["meet", first, second, ..] => {
      if first == second { fail Problem { message: "a device can't meet itself" } }
      :meet(id_of(first, names), id_of(second, names), parse_mishap(words[3..]))
    }
    else => fail Problem { message: usage(words[0]) }
  }
}

fn parse_mishap(words: [Str]) -> Mishap? {
  match words {
    [] => none
    ["break", after] => :breaks(parse_count(after))
    ["crash", after] => {
      message = parse_count(after)
      if message == 0 { fail Problem { message: "messages are counted from 1" } }
      :crashes(message)
    }
    else => fail Problem { message: usage("meet") }
  }
}

table usage(step: Str) -> Str {
  "rangers"  => "the rangers have already been named"
  "day"      => "expected: day NUMBER"
  "note"     => "expected: note DEVICE waterhole|fence SITE CONDITION..."
  "delete"   => "expected: delete DEVICE waterhole|fence SITE"
  "settle"   => "expected: settle DEVICE waterhole|fence SITE"
  "retire"   => "expected: retire DEVICE"
  "crash"    => "expected: crash DEVICE"
  "meet"     => "expected: meet DEVICE DEVICE [break|crash NUMBER]"
  "status"   => "expected: status"
  "report"   => "expected: report DEVICE"
  "disputes" => "expected: disputes DEVICE"
  "tally"    => "expected: tally DEVICE"
  else       => "expected day, note, delete, settle, meet, crash, retire, status, report, disputes or tally"
}

fn id_of(name: Str, names: [Text]) -> DeviceId {
  names.find(name) else fail Problem { message: "there's no device called {name}" }
}

fn parse_site(kind: Str, name: Str) -> Site {
  Site {
    kind: Kind.from_name(kind)
      else fail Problem { message: "expected waterhole or fence, not {kind}" },
    name,
  }
}

// Quotes don't join words, so "east gate" and "east corner" would be taken for one site.
fn parse_noted_site(kind: Str, name: Str) -> Site {
  site = parse_site(kind, name)
  if ["\"", "'", "“", "‘"].any(quote => name.starts_with(quote)) {
    fail Problem { message: "a site's name is one word, without quotes" }
  }

  site
}

fn parse_count(word: Str) -> Size {
  count = word.parse_size_clamped() else fail Problem { message: "{word} isn't a whole number" }
  if count == Size.largest() { fail Problem { message: "{word} is too large" } }
  count
}

// The line that `parse_step` reads as this step.
pub fn line_for(step: Step, names: [Text]) -> Text {
  match step {
    :day(day) => "day {day}"
    :note(id, site, condition) => "note {names[id]} {site.kind.name} {site.name} {condition}"
    :delete(id, site) => "delete {names[id]} {site.kind.name} {site.name}"
    :settle(id, site) => "settle {names[id]} {site.kind.name} {site.name}"
    :retire(id) => "retire {names[id]}"
    :crash(id) => "crash {names[id]}"
    :meet(first, second, mishap) => {
      ending: Text = match mishap {
        none => ""
        some(:breaks(after)) => " break {after}"
        some(:crashes(after)) => " crash {after}"
      }

      "meet {names[first]} {names[second]}{ending}"
    }
  }
}

// Scripts, which drive the simulated fleet with one step on each line. README.md lists the steps.
import ./contact { Mishap }
import ./device { Mistake }
import ./knowledge { station }
import ./network { Network }
import ./sites { DeviceId, Kind, Site }
import ./view

pub data BadLine { number: Int, problem: Text }
type Problem { message: Text }

type Run { names: List<Text>, fleet: Network, today: Int = 1 }

// Returns all that the script prints.
pub fn run(script: Str) -> Text {
  var current: Run? = none, output = ""
  for index, line in script.lines() {
    words = line.words().list()
    if words.is_empty() or words[0].starts_with("#") { continue }

    {
      if edit current is some(started) {
        output.add(started.step(words))
      } else {
        current = start(words)
      }
    } catch e {
      problem: Text = match e {
        Problem(wrong) => wrong.message
        Mistake(mistake) => mistake.message
      }

      fail BadLine { number: index + 1, problem }
    }
  }

  output
}

fn start(words: [Str]) -> Run {
  ["rangers", _, ..] = words else fail Problem { message: "a script begins with: rangers NAME..." }
  var names: List<Text> = ["station"]
  for name in words[1..] {
    if names.has(name) {
      fail Problem { message: "there's already a device called {name}" }
    }

    if name.chars.any(c => c.is_unsafe_to_print()) {
      fail Problem { message: "a name has a control character" }
    }

    names.push(name)
  }

  Run { fleet: Network.new(names.size), names }
}

// Returns what the step prints.
fn Run.step(edit self, words: [Str]) -> Text {
  match words {
    ["day", day] => @today = parse_count(day)
    ["note", name, kind, place, _, ..] => {
      id = @id_of(name)
      @fleet.note(id, parse_site(kind, place), words[4..].join(" "), @today)
      @fleet.trim(id)
    }
    ["delete", name, kind, place] => {
      id = @id_of(name)
      @fleet.delete(id, parse_site(kind, place))
      @fleet.trim(id)
    }
    ["retire", name] => {
      @fleet.retire(@id_of(name))
      @fleet.trim(station)
    }
    ["crash", name] => contact.restart(edit @fleet, @id_of(name))
    ["meet", first, second] => return @meet(first, second, none)
    ["meet", first, second, "break", after] =>
      return @meet(first, second, :breaks(parse_count(after)))
    ["meet", first, second, "crash", after] => {
      message = parse_count(after)
      if message == 0 { fail Problem { message: "messages are counted from 1" } }
      return @meet(first, second, :crashes(message))
    }
    ["status"] => return "{view.status(@fleet, @names)}\n"
    ["report", name] => return "{view.conditions(@fleet, @id_of(name), @names)}\n"
    else => fail Problem { message: usage(words[0]) }
  }

  ""
}

table usage(step: Str) -> Str {
  "rangers" => "the rangers have already been named"
  "day"     => "expected: day NUMBER"
  "note"    => "expected: note DEVICE waterhole|fence SITE CONDITION..."
  "delete"  => "expected: delete DEVICE waterhole|fence SITE"
  "retire"  => "expected: retire DEVICE"
  "crash"   => "expected: crash DEVICE"
  "meet"    => "expected: meet DEVICE DEVICE [break|crash NUMBER]"
  "status"  => "expected: status"
  "report"  => "expected: report DEVICE"
  else      => "expected day, note, delete, meet, crash, retire, status or report"
}

fn Run.meet(edit self, first: Str, second: Str, mishap: Mishap?) -> Text {
  if first == second { fail Problem { message: "a device can't meet itself" } }
  outcome = contact.meet(edit @fleet, @id_of(first), @id_of(second), mishap)
  "{first} meets {second}: {view.outcome(outcome, @names)}\n"
}

fn Run.id_of(self, name: Str) -> DeviceId {
  @names.find(name) else fail Problem { message: "there's no device called {name}" }
}

fn parse_site(kind: Str, name: Str) -> Site {
  Site {
    kind: Kind.from_name(kind)
      else fail Problem { message: "expected waterhole or fence, not {kind}" },
    name,
  }
}

fn parse_count(word: Str) -> Size {
  number = word.parse_digits(10) else fail Problem { message: "{word} isn't a whole number" }
  Size.of(number) else fail Problem { message: "{word} is too large" }
}

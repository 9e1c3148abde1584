// A slow model of what a script prints, written from README.md and NOTES.md. Each table is a list
// of sets of entries, and there are no messages, logs or summaries: an entry counts as trimmed as
// soon as every active device is known to hold it.
import unicode
import ./ledger { Ledger }
import ./sites { Site }

const station = 0

data PlainDevice {
  holds: List<Set<Int>>,  // What each device is known to hold.
  orders: List<Int>,
}

fn PlainDevice.is_active(self, id: Int) -> Bool { @orders[id] % 2 == 0 }

pub type PlainFleet {
  names: List<Text>,
  memory: List<PlainDevice>,
  flash: List<PlainDevice>,
  ledger: Ledger = Ledger {},
  pub today: Int = 1,
}

pub fn PlainFleet.new(names: [Text]) -> PlainFleet {
  blank = PlainDevice { holds: names.map(_ => Set<Int>()), orders: names.map(_ => 0) }
  PlainFleet { names, memory: names.map(_ => blank), flash: names.map(_ => blank) }
}

fn PlainFleet.held(self, id: Int) -> Set<Int> { @memory[id].holds[id] }

pub fn PlainFleet.is_active(self, id: Int) -> Bool { @memory[station].is_active(id) }

pub fn PlainFleet.has_note(self, id: Int, site: Site) -> Bool {
  @ledger.standing(@held(id), site) is not none
}

fn PlainFleet.save(edit self, id: Int) { @flash[id] = @memory[id] }

pub fn PlainFleet.crash(edit self, id: Int) { @memory[id] = @flash[id] }

// With no condition, this deletes the site.
pub fn PlainFleet.write(edit self, id: Int, site: Site, condition: Text?) {
  at = @ledger.write(id, @held(id), site, condition, @today)
  @memory[id].holds[id].add(at)
  @save(id)
}

pub fn PlainFleet.has_dispute(self, id: Int, site: Site) -> Bool {
  not @ledger.disputed(@held(id), site).is_empty()
}

pub fn PlainFleet.settle(edit self, id: Int, site: Site) {
  at = @ledger.settle(id, @held(id), site)
  @memory[id].holds[id].add(at)
  @save(id)
}

pub fn PlainFleet.give_order(edit self, id: Int) {
  @memory[station].orders[id] += 1
  @save(station)
}

fn PlainFleet.will_speak(self, from: Int, to: Int) -> Bool {
  min(from, to) == station or (@memory[from].is_active(from) and @memory[from].is_active(to))
}

fn PlainFleet.will_listen(self, to: Int, from: Int) -> Bool {
  min(from, to) == station
    or [from, to].all(id => max(@memory[to].orders[id], @memory[from].orders[id]) % 2 == 0)
}

fn PlainFleet.hear(edit self, to: Int, from: Int) {
  theirs = @memory[from]
  for id, row in theirs.holds {
    @memory[to].holds[id].add_all(row)
    @memory[to].holds[to].add_all(row)
    @memory[to].orders[id] = max(@memory[to].orders[id], theirs.orders[id])
  }

  has_snapshot = theirs.orders[from] == @memory[to].orders[from] and @held(from) == @held(to)
  if to == station and not @is_active(from) and has_snapshot { @give_order(from) }
}

// `breaks_after` and `crashes_after` count messages.
fn PlainFleet.talk(edit self, a: Int, b: Int, breaks_after: Int?, crashes_after: Int?) -> Text {
  (first, second) = if @will_speak(a, b) { (a, b) } else { (b, a) }
  for turn in 0..10 {
    (from, to) = if turn % 2 == 0 { (first, second) } else { (second, first) }
    @save(from)
    if not @will_speak(from, to) { return "no sync with a retired device" }
    if breaks_after == turn {
      return "broken after {turn.with_noun("message", "messages")}"
    }

    if not @will_listen(to, from) { return "no sync with a retired device" }

    known_orders = @memory[to].orders
    @hear(to, from)
    messages = (turn + 1).with_noun("message", "messages")
    if crashes_after == turn + 1 {
      @crash(to)
      return "{@names[to]} crashed after {messages}"
    }

    if @memory[to].orders != known_orders { @save(to) }
    is_rejoining = min(from, to) == station and not @is_active(max(from, to))
    if @memory[to] == @memory[from] and not is_rejoining { return "in step after {messages}" }
  }

  panic("the contact doesn't end")
}

pub fn PlainFleet.meet(edit self, a: Int, b: Int, breaks_after: Int?, crashes_after: Int?) -> Text {
  ranger = max(a, b)
  is_returning = min(a, b) == station and not @is_active(ranger)
  before = @held(station)
  var line = "{@names[a]} meets {@names[b]}: {@talk(a, b, breaks_after, crashes_after)}"
  if is_returning {
    gained = @held(station).difference(before).size.with_noun("entry", "entries")
    standing = if @is_active(ranger) { "rejoins from a snapshot" } else { "is still retired" }
    line.add("; {@names[ranger]} hands over {gained} and {standing}")
  }

  "{line}\n"
}

fn PlainFleet.status_row(self, id: Int) -> List<Text> {
  var log = Set<Int>(), waits = List<(Int, Int)>()
  for other, row in @memory[id].holds {
    lacking = @held(id).difference(row)
    if @memory[id].is_active(other) and not lacking.is_empty() {
      log.add_all(lacking)
      waits.push((-lacking.size, other))
    }
  }

  summary = Set.of(@held(id).difference(log).map(at => @ledger.entries[at].site))
  blockers = waits.sorted().map(((minus_count, other)) => "{@names[other]} {-minus_count}")
  [
    @names[id],
    if @is_active(id) { "active" } else { "retired" },
    "{log.size}",
    "{summary.size}",
    if blockers.is_empty() { "-" } else { blockers.join(", ") },
  ]
}

pub fn PlainFleet.status(self) -> Text {
  var rows: List<List<Text>> = [["device", "standing", "log", "summary", "waiting for"]]
  for id in 0..@names.size { rows.push(@status_row(id)) }
  "{unicode.format_table(rows, [:left, :left, :right, :right])}\n"
}

pub fn PlainFleet.report(self, id: Int) -> Text {
  var rows = List<List<Text>>()
  for site in Set.of(@ledger.entries.map(entry => entry.site)) {
    note = @ledger.standing(@held(id), site) else continue
    rows.push([
      site.kind.name,
      site.name,
      note.condition.value,
      "{@names[note.author]}, day {note.day}",
    ])
  }

  var labels = List<Text>()
  for row in @dispute_rows(id) { labels.push_unique("{row[0]} {row[1]}") }
  ending: Text = if labels.is_empty() { "\n" } else { "disputed: {labels.join(", ")}\n\n" }
  if rows.is_empty() { return "{@names[id]} reports nothing\n{ending}" }
  "{@names[id]} reports:\n{unicode.format_table(rows.sorted(), [])}{ending}"
}

fn PlainFleet.dispute_rows(self, id: Int) -> List<List<Text>> {
  var rows = List<(Text, Text, Int, List<Text>)>()
  for site in Set.of(@ledger.entries.map(entry => entry.site)) {
    against: Text = match @ledger.standing(@held(id), site) {
      none => "against a deletion"
      some(note) => "against {note.condition} ({@names[note.author]}, day {note.day})"
    }

    for note in @ledger.notes(@ledger.disputed(@held(id), site)) {
      cells: List<Text> = [note.condition.value, "{@names[note.author]}, day {note.day}", against]
      rows.push((site.kind.name, site.name, note.author, cells))
    }
  }

  rows.sorted().map(((kind, name, _, cells)) => [kind, name] + cells)
}

pub fn PlainFleet.disputes(self, id: Int) -> Text {
  rows = @dispute_rows(id)
  heading: Text = match rows.size {
    0 => "no disputed notes"
    1 => "1 disputed note:"
    else => "{rows.size} disputed notes:"
  }

  "{@names[id]} has {heading}\n{unicode.format_table(rows, [])}\n"
}

pub fn PlainFleet.tally(self, id: Int) -> Text {
  var rows = List<(Text, Text, Int, Text)>(), unlisted = List<(Text, Text, Int)>()
  for site in Set.of(@ledger.entries.map(entry => entry.site)) {
    times = @ledger.times_noted(@held(id), site)
    var others = 0
    for rank, condition in times.keys().sorted().sorted_by(condition => condition.size) {
      if rank < 300 {
        rows.push((site.kind.name, site.name, -times[condition], condition))
      } else {
        others += times[condition]
      }
    }

    if others > 0 { unlisted.push((site.kind.name, site.name, others)) }
  }

  notes = @ledger.notes(@held(id).keys()).size
  heading: Text = if notes == 0 { "no notes" } else { "{notes.with_noun("note")}:" }
  cells: List<List<Text>> = rows.sorted().map(((kind, name, minus_count, condition)) => {
    [kind, name, condition, (-minus_count).with_noun("note")]
  })

  var text = "{@names[id]} has counted {heading}\n{unicode.format_table(cells, [])}"
  for (kind, name, others) in unlisted.sorted() {
    text.add("not listed: {others.with_noun("more note")} on {kind} {name}\n")
  }

  "{text}\n"
}

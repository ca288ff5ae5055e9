// Sends whole runs of requests to the real main, while time passes and the server restarts, and
// compares every line of every reply with what a plain model says that it should be.
//
// Work starts and ends on even hours, and the clock stays in odd ones, so the moments that a
// request takes make no difference.
import json { Json }
import random
import time
import server/scenarios { kill, move_clock, power_loss, send_sigterm, start, stored_rows }
import ../model {
  Plan, broken_rules, decks, detectors, endangers, first_clear_start, horizon, is_active, pumps,
  random_plans,
}
import ../names { Name }
import ./harness { Supervisor, ask, move_clock_to, with_server }

with scenarios

// ## The model

data Stamp { by: Text, hour: Int }
data Entry { id: Text, plan: Plan, opened: Stamp, closed: Stamp? = none }

// The entries are in the order of their ids.
type Register {
  entries: List<Entry> = [],
  refused_closes: Set<Text> = Set(),
  refused_extensions: Set<Text> = Set(),
  now: Int = 1,
  as_ofs: List<Int> = [],  // those given since the server started
}

const midnight = Moment.from_seconds(1_903_824_000)

fn timestamp(hour: Int) -> Text { "{time.Timestamp.of(midnight + 1h * hour)}" }

fn period_of(start: Int, end: Int) -> Text { "from={timestamp(start)} to={timestamp(end)}" }

fn Register.is_behind(self) -> Bool {
  @as_ofs.any(as_of => @now < as_of)
    or @entries.any(entry => entry.closed is none and @now < entry.opened.hour)
}

fn Register.check(edit self, plan: Plan) -> List<Text> {
  if @is_behind() { return ["ERROR q clock-behind"] }
  if plan.end <= @now { ["ERROR q hours-over"] } else { @advice(plan, id: none) }
}

fn Register.open(edit self, id: Text, plan: Plan, by: Supervisor) -> List<Text> {
  if @is_behind() { return ["ERROR q clock-behind"] }
  if @entries.first_where(entry => entry.id == id) is some(entry) {
    if entry.closed is not none { return ["ERROR q id-closed"] }
    if meaning(entry.plan) != meaning(plan) { return ["ERROR q id-in-use"] }
  } else {
    @entries.push(Entry { id, plan, opened: Stamp { by: by.name, hour: @now } })
    @entries.sort_by(entry => entry.id[..])
  }

  @advice(plan, id)
}

fn meaning(plan: Plan) -> Text {
  fields(Plan { ..plan, disables: (pumps + detectors).filter(unit => plan.disables.has(unit)) })
}

fn Register.extend(edit self, id: Text, end: Int, by: Supervisor, tag: Str) -> List<Text> {
  if @is_behind() { return ["ERROR {tag} clock-behind"] }
  request = "{by.name} {tag} {id}"
  index = @entries.find_where(entry => entry.id == id) else {
    @refused_extensions.add(request)
    return ["ERROR {tag} unknown-id"]
  }

  if @entries[index].closed is not none { return ["ERROR {tag} id-closed"] }
  if @refused_extensions.has(request) { return ["ERROR {tag} stale-extend"] }
  plan = copy @entries[index].plan
  if end < plan.end { return ["ERROR {tag} would-shorten"] }
  if @as_ofs.any(as_of => plan.end <= as_of) and end > @now { return ["ERROR {tag} overdue"] }

  @entries[index].plan.end = end
  var lines = @open(id, Plan { ..plan, end }, by)
  lines[0] = lines[0].replace(" q", " {tag}")
  lines
}

fn Register.close(edit self, id: Text, by: Supervisor, tag: Str) -> List<Text> {
  request = "{by.name} {tag} {id}"
  index = @entries.find_where(entry => entry.id == id) else {
    @refused_closes.add(request)
    return ["ERROR {tag} unknown-id"]
  }

  if @entries[index].closed is none {
    if @refused_closes.has(request) { return ["ERROR {tag} stale-close"] }
    @entries[index].closed = Stamp { by: by.name, hour: @now }
  }

  ["CLOSED {tag} {id}"]
}

fn Register.show(edit self, id: Text) -> List<Text> {
  found = @entries.filter(entry => entry.id == id)
  if found is [entry] and entry.closed is some(closed) {
    times = "opened={timestamp(entry.opened.hour)} closed={timestamp(closed.hour)}"
    return ["CLOSED q {id}", permit_line(entry), "HISTORY {times} closed-by={closed.by}"]
  }

  if @is_behind() { return ["ERROR q clock-behind"] }
  [entry] = found else return ["ERROR q unknown-id"]
  var lines = @advice(entry.plan, id)
  lines[1] = @open_line(entry)
  lines
}

// Each filter is a field's name and one value.
fn Register.list(edit self, filters: [(Text, Text)], by: Supervisor) -> List<Text> {
  if @is_behind() { return ["ERROR q clock-behind"] }
  @as_ofs.push(@now)
  matching = @entries.filter(entry => {
    entry.closed is none and filters.all(filter => @traits(entry, by).has(filter))
  })

  overdue = matching.count(entry => @traits(entry, by).has(("only", "overdue")))
  in_conflict = matching.count(entry => @traits(entry, by).has(("only", "in-conflict")))
  ["BOARD q {matching.size} overdue={overdue} in-conflict={in_conflict}", "AS-OF {timestamp(@now)}"]
    + matching.map(entry => @open_line(entry))
}

// All the filters that it matches.
fn Register.traits(self, entry: Entry, sender: Supervisor) -> List<(Text, Text)> {
  plan = entry.plan
  var traits: List<(Text, Text)> = plan.disables.map(unit => ("unit", "{unit}"))
  if plan.kind is some(kind) { traits += [("kind", kind), ("deck", decks[plan.level])] }
  if entry.opened.by == sender.name { traits.push(("only", "mine")) }
  if plan.end <= @now { traits.push(("only", "overdue")) }
  if not @conflicts(plan, entry.id).is_empty() { traits.push(("only", "in-conflict")) }
  traits
}

fn Register.open_line(self, entry: Entry) -> Text {
  mark = if entry.plan.end <= @now { " overdue" } else { "" }
  "{permit_line(entry)} conflicts={@conflicts(entry.plan, entry.id).size}{mark}"
}

fn permit_line(entry: Entry) -> Text {
  plan = entry.plan
  var line = "{if plan.kind is none { "OUTAGE" } else { "JOB" }} {entry.id} by={entry.opened.by}"
  if plan.kind is some(kind) {
    line += " kind={kind} deck={decks[plan.level]} at={plan.x}.00,{plan.y}.00"
  }

  line += " {period_of(plan.start, plan.end)}"
  units = (pumps + detectors).filter(unit => plan.disables.has(unit))
  if units.is_empty() { line } else { "{line} disables={units.join(",")}" }
}

fn Register.others(self, id: Text?) -> List<Entry> {
  @entries.filter(entry => entry.closed is none and id != entry.id)
}

fn Register.conflicts(self, plan: Plan, id: Text?) -> List<Text> {
  open = @others(id)
  hours = List.filled_by(horizon + 1, hour => hour).filter(hour => is_active(plan, hour, @now))
  [
    shortage_line("fire-pumps", pumps, 2, plan, open, hours, @now),
    shortage_line("gas-detection", detectors, 1, plan, open, hours, @now),
  ].filter_map(line => line) + open.filter_map(entry => clash_line(plan, entry, hours, @now))
}

fn Register.advice(edit self, plan: Plan, id: Text?) -> List<Text> {
  @as_ofs.push(@now)
  conflicts = @conflicts(plan, id)
  var lines: List<Text> = [
    if conflicts.is_empty() { "CLEAR q" } else { "CONFLICTS q {conflicts.size}" },
  ]
  if id is some(recorded) { lines.push("RECORDED {recorded}") }
  window = first_clear_start(plan, @others(id).map(entry => entry.plan), @now)
    .map(start => period_of(start, start + plan.end - plan.start))
  lines + ["AS-OF {timestamp(@now)}", "WINDOW {window else "none"}"] + conflicts
}

fn shortage_line(
  rule: Text,
  units: [Name],
  required: Int,
  plan: Plan,
  open: [Entry],
  hours: [Int],
  now: Int,
) -> Text? {
  for hour in hours {
    active = open.filter(entry => is_active(entry.plan, hour, now))
    if not broken_rules(plan, active.map(entry => entry.plan)).has(rule) { continue }

    out = active.flat_map(entry => entry.plan.disables) + plan.disables
    available = units.count(unit => not out.has(unit))
    blames_welding = rule == "gas-detection" and plan.kind != "welding"
    causes = active.filter_map(entry => {
      has_part = units.any(unit => entry.plan.disables.has(unit))
        or (blames_welding and entry.plan.kind == "welding")
      if has_part { entry.id } else { none }
    })

    var line = "SHORT {rule} available={available} required={required} from={timestamp(hour)}"
    for index, id in causes.first_items(5) {
      line += if index == 0 { " with={id}" } else { ",{id}" }
    }

    return if causes.size > 5 { "{line},+{causes.size - 5}" } else { line }
  }

  none
}

fn clash_line(plan: Plan, entry: Entry, hours: [Int], now: Int) -> Text? {
  other = entry.plan
  if not endangers(plan, other) and not endangers(other, plan) { return none }
  if not hours.any(hour => is_active(other, hour, now)) { return none }
  kinds = [try plan.kind, try other.kind]
  rule = if kinds.has("welding") {
    "sparks"
  } else if kinds.has("lifting") {
    "dropped-objects"
  } else {
    "radiation"
  }

  job = "kind={kinds[1]} deck={decks[other.level]} at={other.x}.00,{other.y}.00"
  mark = if other.end <= now { " overdue" } else { "" }
  "CLASH {entry.id} rule={rule} {job} {period_of(other.start, other.end)}{mark}"
}

// ## The server

fn fields(plan: Plan) -> Text {
  var text = period_of(plan.start, plan.end)
  if plan.kind is some(kind) {
    text += " kind={kind} deck={decks[plan.level]} at={plan.x},{plan.y}"
  }

  if not plan.disables.is_empty() { text += " disables={plan.disables.join(",")}" }
  text
}

fn opening(id: Str, plan: Plan) -> Text {
  "{if plan.kind is none { "OUT" } else { "OPEN" }} id={id} {fields(plan)}"
}

fn listing(filters: [(Text, Text)]) -> Text {
  var text = "LIST"
  for name in ["deck", "kind", "unit", "only"] {
    values = filters.filter_map(((field, value)) => if field == name { value } else { none })
    if not values.is_empty() { text += " {name}={values.join(",")}" }
  }

  text
}

// Returns the reply's lines and those of any later pages, with the clock's times cut to the hour.
fn ask_in_full(by: Supervisor, command: Str, tag: Str = "q", page: Str = "") -> List<Text> {
  reply = ask("{command} {page}", by, by.name, tag)
  var lines = reply.map(line => line.words().map(word => to_the_hour(word)).join(" "))
  last = copy lines[lines.size - 1]
  ["MORE", _, next] = last.words().list() else return lines
  _ = lines.pop()
  rest = ask_in_full(by, command, tag, next)
  lines
    + if command.starts_with("LIST") {
      rest[2..]
    } else {
      rest.filter(line => line.starts_with("SHORT") or line.starts_with("CLASH"))
    }
}

// A time in an odd hour came from the clock, so this leaves out its minutes and seconds.
fn to_the_hour(word: Str) -> Text {
  text = word.cut('=').1 else word
  hour = ((time.parse(text) else return word) - midnight).seconds() / 3_600
  if hour % 2 == 1 { word.replace(text, timestamp(hour)) } else { word }
}

data SavedStamp { by: Text, at: Int }  // The time is in microseconds.
data SavedRow is Json { opened: SavedStamp, closed: SavedStamp? = none }

fn SavedStamp.stamp(self) -> Stamp {
  Stamp { by: @by, hour: (Moment.from_ms(@at / 1_000) - midnight).seconds() / 3_600 }
}

fn permits_on_disk() -> List<scenarios.StoredRow> { stored_rows("open") + stored_rows("closed") }

// Each id, with who opened and closed it and when.
fn stamps_on_disk() -> List<(Text, Stamp, Stamp?)> {
  permits_on_disk().sorted_by(row => row.key[..]).map(row => {
    saved = json.decode<SavedRow>(row.value)
    (row.key, saved.opened.stamp(), saved.closed?.stamp())
  })
}

// ## Runs

const supervisors: List<Supervisor> = [:ann, :bo]

// Outages are added, since they're rare among the model's plans.
fn plans_for_run(edit rng: random.Rng) -> List<Plan> {
  var plans = random_plans(edit rng, 16)
  units = pumps + detectors
  for index, edit plan in plans {
    plan.start = plan.start / 2 * 2
    plan.end = plan.end.round_up(2)
    if index % 5 == 0 { plan.kind = none }
    if plan.kind is none { plan.disables.push(units[rng.below(units.size)]) }
  }

  plans
}

// The names come from one plan, so that they often match something.
fn random_filters(edit rng: random.Rng, plan: Plan) -> List<(Text, Text)> {
  var choices: List<(Text, Text)> = [
    ("only", "mine"),
    ("only", "overdue"),
    ("only", "in-conflict"),
    ("deck", decks[plan.level]),
  ]
  if plan.kind is some(kind) { choices.push(("kind", kind)) }
  if plan.disables.first() is some(unit) { choices.push(("unit", unit)) }
  rng.shuffle(edit choices)
  choices.truncate(rng.below(3))
  choices
}

fn take_step(edit register: Register, edit rng: random.Rng, plans: [Plan]) {
  by = supervisors[rng.below(2)]
  number = rng.below(plans.size)
  id = "W-{number}"
  plan = plans[if rng.below(6) == 0 { rng.below(plans.size) } else { number }]
  match rng.below(32) {
    0..=8 => expect ask_in_full(by, opening(id, plan)) == register.open(id, plan, by)
    9..=12 => if plan.kind is not none {
      expect ask_in_full(by, "CHECK {fields(plan)}") == register.check(plan)
    }
    13..=16 => {
      tag = "q{rng.below(2)}"
      expect ask_in_full(by, "CLOSE id={id}", tag) == register.close(id, by, tag)
    }
    17 | 18 => {
      // Now and then, someone sets the clock back. It moves by whole hours, so the model can tell
      // whether it's behind by the hour alone.
      hour = (register.now + if rng.below(6) == 0 { -2 } else { 2 }).clamp(1, horizon - 1)
      move_clock(1h * (hour - register.now))
      register.now = hour
    }
    19..=21 => expect ask_in_full(by, "SHOW id={id}") == register.show(id)
    22..=24 => {
      filters = random_filters(edit rng, plan)
      expect ask_in_full(by, listing(filters)) == register.list(filters, by)
    }
    25..=30 => {
      // This is mostly of work that has been recorded, and is often followed by a repeat.
      entry = copy register.entries.get(rng.below(register.entries.size + 1))
      extended_id = entry?.id else id
      earlier = entry?.plan else plan
      end = min(earlier.end + 2 * (rng.below(5) - 1), horizon)
      tag = "q{rng.below(2)}"
      expect ask_in_full(by, "EXTEND id={extended_id} to={timestamp(end)}", tag)
        == register.extend(extended_id, end, by, tag)
      if end > earlier.start and rng.below(2) == 0 {
        repeat = Plan { ..earlier, end }
        expect ask_in_full(by, opening(extended_id, repeat))
          == register.open(extended_id, repeat, by)
      }
    }
    else => {
      restart(edit rng)
      register.as_ofs.clear()
    }
  }
}

fn restart(edit rng: random.Rng) {
  match rng.below(3) {
    0 => kill()
    1 => power_loss()
    else => send_sigterm()
  }

  start([])
}

test "every reply in a run of requests is the model's, and so is what's on disk" (seed: u32) {
  with_server(() => {
    var rng = random.new(seed), register = Register {}
    plans = plans_for_run(edit rng)
    move_clock_to(midnight + 1h * register.now + 30m)
    for _ in 0..80 { take_step(edit register, edit rng, plans) }

    power_loss()
    expect stamps_on_disk() == register.entries.map(it => (it.id, it.opened, it.closed))
  })
}

// This looks for the harm itself, and doesn't use the model. The ids are few, so that they meet.
test "whatever a request's answer was, a late copy of it changes no permit" (seed: u32) {
  with_server(() => {
    var rng = random.new(seed), answered = List<(Supervisor, Text, Text)>()
    plans = plans_for_run(edit rng)
    move_clock_to(midnight - 24h)  // No work is overdue, so any of it can be extended.
    for number in 0..18 {
      id = "W-{rng.below(3)}"
      plan = plans[rng.below(3)]
      command = match rng.below(3) {
        0 => opening(id, plan)
        1 => "EXTEND id={id} to={timestamp(rng.below(2 * horizon))}"
        else => "CLOSE id={id}"
      }

      sender = supervisors[rng.below(2)]
      _ = ask_in_full(sender, command, tag: "q{number}")
      answered.push((sender, command, "q{number}"))
      if rng.below(6) == 0 { restart(edit rng) }

      before = permits_on_disk()
      for (by, late_command, tag) in answered { _ = ask_in_full(by, late_command, tag) }
      expect permits_on_disk() == before
    }
  })
}

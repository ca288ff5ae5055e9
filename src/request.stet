// Reads a command, such as `OPEN id=W-1 kind=welding deck=main at=10,12.5 from=… to=…`.
import time
import ./board { Filter, Only }
import ./geometry { Point, read_metres }
import ./hours { Hours, Time }
import ./names { Name }
import ./refusal { Refusal }
import ./work { Job, Work }

const max_disabled_units = 32

pub type Command =
  | check(work: Work, skip: Size)
  | open(id: Name, work: Work, skip: Size)
  | extend(id: Name, end: Time, skip: Size)
  | close(id: Name)
  | show(id: Name, skip: Size)
  | list(filter: Filter, after: Name?)

pub fn parse(words: [Str]) -> Command fails Refusal {
  verb = words.first() else fail :bad_request
  var fields = Fields.parse(words[1..])
  command: Command = match verb {
    "CHECK" => :check(fields.work(), fields.skip())
    "OPEN" => :open(fields.required("id", read_name), fields.work(), fields.skip())
    "OUT" => :open(fields.required("id", read_name), fields.outage(), fields.skip())
    "EXTEND" =>
      :extend(fields.required("id", read_name), fields.required("to", read_time), fields.skip())
    "CLOSE" => :close(fields.required("id", read_name))
    "SHOW" => :show(fields.required("id", read_name), fields.skip())
    "LIST" => :list(fields.filter(), fields.optional("after", read_name))
    else => fail :bad_request
  }

  // Ignoring a misspelled field could hide a conflict.
  if not fields.unread.is_empty() { fail :bad_request }
  command
}

type Fields { unread: Map<Text, Text> }

fn Fields.parse(words: [Str]) -> Fields fails Refusal {
  var unread = Map<Text, Text>()
  for word in words {
    (name, value) = word.cut('=')
    if unread.has(name) { fail :bad_request }
    unread[name] = value else fail :bad_request
  }

  Fields { unread }
}

fn Fields.required<T: Owned>(edit self, field: Name, parse_value: fn(Str) -> T?) -> T
    fails Refusal {
  text = @unread.swap_remove(field) else fail :missing(field)
  parse_value(text) else fail :bad_value(field)
}

fn Fields.optional<T: Owned>(edit self, field: Name, parse_value: fn(Str) -> T?) -> T?
    fails Refusal {
  if @unread.has(field) { @required(field, parse_value) } else { none }
}

fn Fields.work(edit self) -> Work fails Refusal {
  disables = @optional("disables", read_units) else []
  Work { job: @job(), hours: @hours(), disables }
}

fn Fields.outage(edit self) -> Work fails Refusal {
  Work { job: none, hours: @hours(), disables: @required("disables", read_units) }
}

fn Fields.job(edit self) -> Job fails Refusal {
  Job {
    kind: @required("kind", read_name),
    deck: @required("deck", read_name),
    at: @required("at", read_point),
  }
}

fn Fields.hours(edit self) -> Hours fails Refusal {
  start = @required("from", read_time)
  end = @required("to", read_time)
  if end <= start { fail :bad_value("to") }
  Hours { start, end }
}

fn Fields.filter(edit self) -> Filter fails Refusal {
  Filter {
    deck: @optional("deck", read_name),
    kind: @optional("kind", read_name),
    unit: @optional("unit", read_name),
    only: @optional("only", read_only) else [],
  }
}

fn Fields.skip(edit self) -> Size fails Refusal { @optional("skip", read_count) else 0 }

fn read_count(text: Str) -> Size? { Size.of(try text.parse_digits(10)) }

fn read_name(text: Str) -> Name? { Name.of(text) }

fn read_units(text: Str) -> List<Name>? {
  var units = List<Name>()
  for unit in text.split(',') { units.push(try read_name(unit)) }

  if units.size <= max_disabled_units { units } else { none }
}

fn read_only(text: Str) -> List<Only>? {
  var only = List<Only>()
  for word in text.split(',') {
    only.push_unique(match word {
      "mine" => :mine
      "overdue" => :overdue
      "in-conflict" => :in_conflict
      else => return none
    })
  }

  only
}

fn read_time(text: Str) -> Time? { Time.of(try time.parse(text)) }

fn read_point(text: Str) -> Point? {
  (x, y) = text.cut(',')
  Point { x: try read_metres(x), y: try read_metres(try y) }
}

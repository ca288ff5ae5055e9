import random

fn parse_line(line: Str) -> Command { parse(line.words().list()) }

const job = "OPEN id=W-1 kind=welding deck=main"
const morning = "from=2030-05-01T08:00:00Z to=2030-05-01T12:00:00Z"

test "a place is in metres, and hours may have any offset" {
  :open(_, work, _) = parse_line(
    "{job} at=-1.25,30 from=2030-05-01T10:00:00+02:00 to=2030-05-01T12:00:00Z"
  ) else panic("that's an OPEN")
  expect work.job?.at == Point { x: -1.25, y: 30 }
  expect work.hours.end - work.hours.start == 4h
}

test "a place that's malformed or out of range is refused" {
  at = each("", "1", "1,", "1,2,3", "1.001,2", "10000.01,0", "north,2")
  expect parse_line("{job} at={at} {morning}") fails :bad_value("at")
}

test "hours have to end after they start, and name their offset" {
  to = each("2030-05-01T08:00:00Z", "2030-05-01T07:00:00Z", "2030-05-01T12:00:00", "noon")
  expect parse_line("{job} at=1,2 from=2030-05-01T08:00:00Z to={to}") fails :bad_value("to")
}

test "a field that's unknown, repeated or has no value is refused" {
  extra = each("colour=red", "at=1,2", "urgent")
  expect parse_line("{job} at=1,2 {morning} {extra}") fails :bad_request
}

test "a list of equipment has 1 to 32 names, and an outage needs one" {
  expect parse_line("OUT id=X {morning} disables=A{",A".repeat(31)}") is :open(_, _, _)
  units = each("", "A,", "A{",A".repeat(32)}")
  expect parse_line("OUT id=X {morning} disables={units}") fails :bad_value("disables")
  expect parse_line("OUT id=X {morning}") fails :missing("disables")
}

test "a verb that's missing or unknown is refused" {
  expect parse_line(each("", "close id=W-1", "REOPEN id=W-1")) fails :bad_request
}

fn field_words(work: Work) -> List<Text> {
  var words: List<Text> = [
    "from={time.Timestamp.of(work.hours.start)}",
    "to={time.Timestamp.of(work.hours.end)}",
  ]
  if work.job is some(Job { kind, deck, at }) {
    words += ["kind={kind}", "deck={deck}", "at={at.x},{at.y}"]
  }

  if not work.disables.is_empty() { words.push("disables={work.disables.join(",")}") }
  words
}

test "any work is read just as it was written, with its fields in any order" (
  id: Name,
  drawn: Work,
  skip: Size,
  seed: u32,
) {
  // The protocol has no way to write more units than that, or an outage of nothing.
  var work = Work { ..drawn, disables: drawn.disables.first_items(32) }
  if work.job is none and work.disables.is_empty() { work.disables.push(id) }

  var words = field_words(work) + ["skip={skip}"], rng = random.new(seed)
  rng.shuffle(edit words)
  fields = words.join(" ")
  verb = if work.job is none { "OUT" } else { "OPEN" }
  expect parse_line("{verb} {fields} id={id}") == :open(id, work, skip)
  if work.job is not none { expect parse_line("CHECK {fields}") == :check(work, skip) }
}

test "`only` is one or more of its three words" {
  filter = Filter { only: [:in_conflict, :mine, :overdue] }
  expect parse_line("LIST only=in-conflict,mine,overdue,mine") == :list(filter, none)
  only = each("", "mine,", "Mine", "in_conflict", "mine,late")
  expect parse_line("LIST only={only}") fails :bad_value("only")
}

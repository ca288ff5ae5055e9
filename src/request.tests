fn parse_line(line: Str) -> Command { parse(line.words().list()) }

const job = "OPEN id=W-1 kind=welding deck=main"
const morning = "from=2030-05-01T08:00:00Z to=2030-05-01T12:00:00Z"

test "a place is in metres, and hours may have any offset" {
  :open(_, work, _) = parse_line(
    "{job} at=-1.25,30 from=2030-05-01T10:00:00+02:00 to=2030-05-01T12:00:00Z"
  ) else panic("that's an OPEN")
  expect work.job?.at == Point { x: -1.25, y: 30 }
  expect work.hours.end - work.hours.start == 4h
}

test "a place that's malformed or out of range is refused" {
  at = each("", "1", "1,", "1,2,3", "1.001,2", "10000.01,0", "north,2")
  expect parse_line("{job} at={at} {morning}") fails :bad_value("at")
}

test "hours have to end after they start, and name their offset" {
  to = each("2030-05-01T08:00:00Z", "2030-05-01T07:00:00Z", "2030-05-01T12:00:00", "noon")
  expect parse_line("{job} at=1,2 from=2030-05-01T08:00:00Z to={to}") fails :bad_value("to")
}

test "a field that's unknown, repeated or has no value is refused" {
  extra = each("colour=red", "at=1,2", "urgent")
  expect parse_line("{job} at=1,2 {morning} {extra}") fails :bad_request
}

test "a list of equipment has 1 to 32 names, and an outage needs one" {
  expect parse_line("OUT id=X {morning} disables=A{",A".repeat(31)}") is :open(_, _, _)
  units = each("", "A,", "A{",A".repeat(32)}")
  expect parse_line("OUT id=X {morning} disables={units}") fails :bad_value("disables")
  expect parse_line("OUT id=X {morning}") fails :missing("disables")
}

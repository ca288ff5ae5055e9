// SHOW, which gives advice on open work and the history of closed work.
import server/scenarios { move_clock, start }
import ../names { Name }
import ../samples { example_site }
import ../site { EquipmentRule, Site }
import ./harness {
  Supervisor, afternoon, all_day, as_of, ask, morning, p1_line, pipe_opening, restart_on,
  send_datagram, send_shift, set_clock, w1_line, welding, with_server, with_site, x1_line,
}

with scenarios

// ## Open work

test "SHOW finds that cleared work has come into conflict, and then that it's clear again" {
  with_server(() => {
    send_shift()
    set_clock("12:30")
    expect ask("SHOW id=P-1") == [
      "CONFLICTS q 1",
      "{p1_line} conflicts=1",
      as_of("12:30"),
      "WINDOW none",
      "CLASH W-1 rule=sparks {welding} {morning} overdue",
    ]
    expect ask("SHOW id=W-1", :bo)[..2] == ["CONFLICTS q 1", "{w1_line} conflicts=1 overdue"]
    expect ask("SHOW id=X-1")
      == ["CLEAR q", "{x1_line} conflicts=0", as_of("12:30"), "WINDOW {all_day}"]

    set_clock("12:40")
    expect ask("CLOSE id=W-1", :bo) == ["CLOSED q W-1"]
    expect ask("SHOW id=P-1")
      == ["CLEAR q", "{p1_line} conflicts=0", as_of("12:40"), "WINDOW {afternoon}"]
  })
}

test "a long SHOW is shortened, and the rest can be asked for" {
  with_server(() => {
    for number in 10..22 { _ = ask("OPEN id=W-{number} {welding} {afternoon}") }
    _ = ask("OPEN id=P-1 {pipe_opening} {afternoon}", :bo)

    first = ask("SHOW id=P-1")
    expect first[..2] == ["CONFLICTS q 12", "{p1_line} conflicts=12"]
      and first.last() == "MORE 4 skip=8"
    rest = ask("SHOW id=P-1 skip=8")
    expect rest[..4] == first[..4] and rest[4].starts_with("CLASH W-18 ") and rest.size == 8
  })
}

test "a SHOW needs a token, and an id that has been recorded" {
  with_server(() => {
    expect ask("SHOW") == ["ERROR q missing id"]
    expect ask("SHOW id=W-1") == ["ERROR q unknown-id"]
    send_shift()
    expect send_datagram("eve", "{Supervisor.ann.token}0 q SHOW id=W-1") == ""

    // A refused SHOW isn't remembered, as a refused CLOSE would be.
    expect ask("CLOSE id=W-1") == ["CLOSED q W-1"]
  })
}

// ## Closed work

test "SHOW gives the history of closed work, and the same after a restart" {
  with_server(() => {
    move_clock(700ms)
    send_shift()
    set_clock("12:40")
    move_clock(700ms)
    _ = ask("CLOSE id=W-1", :bo)
    _ = ask("CLOSE id=W-1", :ann)
    history = "HISTORY opened=2030-05-01T07:00:00Z closed=2030-05-01T12:40:00Z closed-by=bo"
    expect ask("SHOW id=W-1") == ["CLOSED q W-1", w1_line, history]
    start([])
    expect ask("SHOW id=W-1{each("", " skip=3")}") == ["CLOSED q W-1", w1_line, history]
  })
}

test "HISTORY has what the clock read, however little it had been set back" {
  (step, closed_at) = each((50s, "11:59:10"), (1s, "11:59:59"), (61s, "11:58:59"))
  history = "HISTORY opened=2030-05-01T12:00:00Z closed=2030-05-01T{closed_at}Z closed-by=ann"
  with_server(() => {
    set_clock("12:00")
    _ = ask("OPEN id=W-1 {welding} {afternoon}")
    move_clock(-step)
    _ = ask("CLOSE id=W-1")
    expect ask("SHOW id=W-1").last() == history
    start([])
    expect ask("SHOW id=W-1").last() == history
  })
}

fn site_with_doors() -> Site {
  var site = example_site()
  doors = List<Name>.filled_by(7, index => "D-{index + 1}")
  site.equipment = site.equipment.map(units => doors + units)
  site.equipment_rules.insert(0, EquipmentRule { name: "doors", units: doors, min_available: 0 })
  site
}

const x2 = "OUTAGE X-2 by=Åse_Berg {morning} disables=D-1,D-2,D-3,D-4,D-5,+2"

test "closed work is shown even if the site has changed, or the clock is behind" {
  with_site(site_with_doors(), () => {
    _ = ask("OUT id=X-2 disables=D-7,D-6,D-5,D-4,D-3,D-2,D-1 {morning}", :ase)
    expect ask("LIST unit=D-7")[2..] == ["{x2} conflicts=0"]
    _ = ask("OPEN id=W-1 {welding} {morning}")
    _ = ask("CLOSE id=X-2", :ase)

    restart_on(example_site())
    set_clock("06:00")
    expect ask("SHOW id=W-1") == ["ERROR q clock-behind"]
    history = "HISTORY opened=2030-05-01T07:00:00Z closed=2030-05-01T07:00:00Z closed-by=Åse_Berg"
    expect ask("SHOW id=X-2") == ["CLOSED q X-2", x2, history]
  })
}

// Which work OPEN and OUT record.
import tasks
import server/scenarios { power_loss, start, stored_rows }
import ./harness {
  as_of, ask, maintenance, morning, pipe_opening, send, set_clock, welding, window_at_noon,
  with_server,
}

with scenarios

// ## Repeats

test "confirmed work survives a power failure, and can be sent again" {
  with_server(() => {
    expect send("OPEN id=W-1 {welding} {morning}").starts_with("CLEAR q\nRECORDED W-1\n")
    power_loss()
    start([])
    expect send("OPEN id=W-1 {pipe_opening} {morning}") == "ERROR q id-in-use\nEND\n"
    expect send("OPEN id=W-1 {welding} {morning}").starts_with("CLEAR q\nRECORDED W-1\n")
  })
}

test "work is the same in whatever order its equipment is listed" {
  with_server(() => {
    first = ask("OUT id=X-1 disables=FP-A,GD-1 {morning}")
    expect first[..2] == ["CLEAR q", "RECORDED X-1"]
    expect ask("OUT id=X-1 disables={each("GD-1,FP-A", "FP-A,GD-1,FP-A")} {morning}") == first
    for units in ["FP-A", "FP-A,GD-2", "FP-A,GD-1,GD-2"] {
      expect send("OUT id=X-1 disables={units} {morning}") == "ERROR q id-in-use\nEND\n"
    }
  })
}

test "work is the same however its times and its place are written" {
  hours = "from=2030-05-01T10:00:00+02:00 to=2030-05-01T14:00:00+02:00"
  advice: List<Text> = ["CLEAR q", "RECORDED W-1", as_of("07:00"), "WINDOW {morning}"]
  with_server(() => {
    expect ask("OPEN id=W-1 kind=welding deck=main at=20,20 {hours}") == advice
    expect ask("OPEN id=W-1 kind=welding deck=main at=20.0,20.00 {morning}") == advice
    expect ask("EXTEND id=W-1 to=2030-05-01T07:00:00-05:00") == advice
    expect ask("EXTEND id=W-1 to=2030-05-01T13:00:00+02:00") == ["ERROR q would-shorten"]
  })
}

// ## Races

test "when two handhelds use one id at once, only one gets it" {
  with_server(() => {
    replies = simulate(only: [], () => {
      tasks.map([welding, pipe_opening], job => send("OPEN id=W-1 {job} {morning}", handheld: job))
    })

    expect replies.count(reply => reply == "ERROR q id-in-use\nEND\n") == 1
    expect replies.count(reply => reply.contains("RECORDED")) == 1
  })
}

test "when an OPEN, its repeat and its CLOSE race, the work is open unless it was closed" {
  with_server(() => {
    opening = "OPEN id=W-1 {welding} {morning}"
    commands: List<Text> = [opening, "CLOSE id=W-1", opening]
    replies = simulate(
      only: [],
      () => tasks.map_index(3, index => send(commands[index], handheld: "{index}")),
    )
    is_closed = replies[1] == "CLOSED q W-1\nEND\n"
    expect is_closed or replies[1] == "ERROR q unknown-id\nEND\n"
    expect replies.count(reply => reply.contains("RECORDED W-1\n")) >= if is_closed { 1 } else { 2 }
    expect send("CHECK {pipe_opening} {morning}")
      .starts_with(if is_closed { "CLEAR q\n" } else { "CONFLICTS q 1\n" })
  })
}

// ## A full register

test "a breakdown is recorded when the register has no room for jobs" {
  with_server(() => {
    for number in 0..2_000 {
      reply = send("OPEN id=M-{number} {maintenance} {morning}")
      expect reply.starts_with("CLEAR q\nRECORDED ")
    }

    set_clock("07:30")  // Filling it took some seconds.
    breakdown = "OUT id=X-1 disables=FP-A,FP-B {morning}"
    advice = ask(breakdown)
    expect advice[..4] == ["CONFLICTS q 1", "RECORDED X-1", as_of("07:30"), "WINDOW none"]
    shortage = "SHORT fire-pumps available=1 required=2 from=2030-05-01T08:00:00Z with=X-1"
    expect ask("CHECK {welding} {morning}")
      == ["CONFLICTS q 1", as_of("07:30"), window_at_noon, shortage]
    expect send("OPEN id=W-1 {welding} {morning}") == "ERROR q full\nEND\n"

    for number in 2..=200 {
      expect send("OUT id=X-{number} disables=GD-1 {morning}").contains("\nRECORDED X-{number}\n")
    }

    start([])
    expect stored_rows("open").size == 2_200
    expect send("OUT id=X-201 disables=GD-1 {morning}") == "ERROR q full\nEND\n"
    set_clock("07:40")
    expect ask(breakdown) == advice.map(line => line.replace(as_of("07:30"), as_of("07:40")))
  })
}

// These tests run the real main on a simulated network, disk and clock.
import tasks
import server/scenarios {
  checkpoint, power_loss, send_sigterm, set_disk_fault, start, stored_rows, wait,
}
import ./scenes/harness {
  as_of, ask, maintenance, moment, morning, move_clock_to, pipe_opening, send, send_patiently,
  set_clock, welding, window_at_noon, with_server,
}

with scenarios

test "confirmed work survives a power failure, and can be sent again" {
  with_server(() => {
    expect send("OPEN id=W-1 {welding} {morning}").starts_with("CLEAR q\nRECORDED W-1\n")
    power_loss()
    start([])
    expect send("OPEN id=W-1 {pipe_opening} {morning}") == "ERROR q id-in-use\nEND\n"
    expect send("OPEN id=W-1 {welding} {morning}").starts_with("CLEAR q\nRECORDED W-1\n")
  })
}

test "work that can't be saved isn't confirmed" {
  with_server(() => {
    set_disk_fault(:full)
    expect send("OPEN id=W-1 {welding} {morning}") == "ERROR q not-saved\nEND\n"
    set_disk_fault(:ok)
    expect send("OPEN id=W-1 {pipe_opening} {morning}").starts_with("CLEAR q\nRECORDED W-1\n")
  })
}

test "a shutdown waits for a write that has begun" {
  with_server(() => {
    since = checkpoint()
    set_disk_fault(:slow(1s))
    (reply, _) = tasks.all(
      () => send("OPEN id=W-1 {welding} {morning}"),
      () => {
        wait(100ms)
        send_sigterm()
      },
    )
    expect reply.starts_with("CLEAR q\nRECORDED W-1\n")
    expect since.exit_codes() == [0]
  })
}

test "when two handhelds use one id at once, only one gets it" {
  with_server(() => {
    replies = simulate(only: [], () => {
      tasks.map([welding, pipe_opening], job => send("OPEN id=W-1 {job} {morning}", handheld: job))
    })

    expect replies.count(reply => reply == "ERROR q id-in-use\nEND\n") == 1
    expect replies.count(reply => reply.contains("RECORDED")) == 1
  })
}

test "a clash is reported, and the work can still be recorded" {
  with_server(() => {
    expect send("CHECK {welding} {morning}")
      == "CLEAR q\nAS-OF 2030-05-01T07:00:00Z\nWINDOW {morning}\nEND\n"
    _ = send("OPEN id=W-1 {welding} {morning}")

    clash = "CLASH W-1 rule=sparks kind=welding deck=main at=20.00,20.00 {morning}"
    expect ask("CHECK {pipe_opening} {morning}")
      == ["CONFLICTS q 1", as_of("07:00"), window_at_noon, clash]
    expect ask("OPEN id=P-1 {pipe_opening} {morning}")
      == ["CONFLICTS q 1", "RECORDED P-1", as_of("07:00"), window_at_noon, clash]
  })
}

test "when two jobs that clash are opened at once, they aren't both told that it's clear" {
  with_server(() => {
    replies = simulate(
      only: [],
      () => tasks.map([("W-1", welding), ("P-1", pipe_opening)], ((id, job)) => {
        send("OPEN id={id} {job} {morning}", handheld: id)
      }),
    )
    expect replies.all(reply => reply.contains("RECORDED"))
    expect replies.any(reply => reply.starts_with("CONFLICTS q 1\n"))
  })
}

// Some faults move the clock, so it starts years before the work's hours.
fn with_early_clock(scenario: fn()) {
  with_server(() => {
    move_clock_to(moment("2027-03-01T09:00:00Z"))
    scenario()
  })
}

// This runs many times, with a crash, a power loss or a bad disk at each step in turn. Then the
// clock is moved past any time that it has shown.
fn send_with_faults(command: Str) -> Text {
  reply = simulate(() => send(command))
  set_clock("07:00")
  reply
}

test "whatever fails, confirmed work is kept, and asking again is safe" {
  with_early_clock(() => {
    reply = send_with_faults("OPEN id=W-1 {welding} {morning}")
    is_on_record =
      send("CHECK {pipe_opening} {morning}", handheld: "bo").starts_with("CONFLICTS q 1\n")
    if reply.contains("RECORDED") { expect is_on_record }

    expect send("OPEN id=W-1 {welding} {morning}", handheld: "cy").contains("RECORDED W-1")
    power_loss()
    start([])
    expect send("CHECK {pipe_opening} {morning}", handheld: "bo").starts_with("CONFLICTS q 1\n")
  })
}

test "a pump that's out of service holds up work on another, until it's back" {
  with_server(() => {
    expect send("OUT id=X-1 disables=FP-A {morning}").starts_with("CLEAR q\nRECORDED X-1\n")
    service = "CHECK {maintenance} disables=FP-B {morning}"
    shortage = "SHORT fire-pumps available=1 required=2 from=2030-05-01T08:00:00Z with=X-1"
    expect ask(service) == ["CONFLICTS q 1", as_of("07:00"), window_at_noon, shortage]

    _ = send("CLOSE id=X-1")
    expect send(service).starts_with("CLEAR q\n")
  })
}

test "a long reply is shortened, and the rest can be asked for" {
  with_server(() => {
    for number in 10..22 { _ = send("OPEN id=W-{number} {welding} {morning}") }

    first = ask("CHECK {pipe_opening} {morning}")
    expect first[0] == "CONFLICTS q 12" and first.last() == "MORE 3 skip=9"
    rest = ask("CHECK {pipe_opening} {morning} skip=9")
    expect rest[0] == "CONFLICTS q 12" and rest[3].starts_with("CLASH W-19 ") and rest.size == 6
  })
}

// The crash may come between saving and replying, so only `not-saved` rules the work out.
test "whatever fails, a reply doesn't misreport whether work was saved" {
  with_early_clock(() => {
    reply = send_with_faults("OPEN id=W-1 {welding} {morning}")
    power_loss()
    start([])
    verdict = send("CHECK {pipe_opening} {morning}", handheld: "bo")
    if reply.contains("RECORDED") { expect verdict.starts_with("CONFLICTS q 1\n") }
    if reply.contains("not-saved") { expect verdict.starts_with("CLEAR q\n") }
  })
}

test "a write that may have reached the disk is answered as unsure" {
  with_server(() => {
    set_disk_fault(:error)
    expect send("OPEN id=W-1 {welding} {morning}") == "ERROR q unsure\nEND\n"
  })
}

test "work that takes a long time to save is still confirmed" {
  with_server(() => {
    set_disk_fault(:slow(6s))
    expect send_patiently("OPEN id=W-1 {welding} {morning}").starts_with("CLEAR q\nRECORDED W-1\n")
  })
}

test "however slow the disk is, a write is answered, even during a shutdown" (tenths: u8) {
  (command, answer) = each(
    ("OPEN id=W-2 {welding} {morning}", "CLEAR q\nRECORDED W-2\n"),
    ("CLOSE id=W-1", "CLOSED q W-1\n"),
    ("CLOSE id=W-2", "ERROR q unknown-id\n"),
  )
  is_stopped = each(false, true)
  delay = 100ms * (Int(tenths) + 1)
  with_server(() => {
    _ = send("OPEN id=W-1 {welding} {morning}")
    set_disk_fault(:slow(delay))
    (reply, _) = tasks.all(
      () => send_patiently(command),
      () => {
        wait(50ms)
        if is_stopped { send_sigterm() }
      },
    )

    // A shutdown doesn't wait for a disk that takes 5 s or more.
    expect reply.starts_with(if is_stopped and delay >= 5s { "ERROR q unsure\n" } else { answer })
  })
}

test "whatever fails, a confirmed CLOSE lasts, and other work stays open" {
  with_early_clock(() => {
    for id in ["W-1", "W-2"] { _ = send("OPEN id={id} {welding} {morning}") }
    reply = send_with_faults("CLOSE id=W-1")
    power_loss()
    start([])
    verdict = send("CHECK {pipe_opening} {morning}", handheld: "bo")
    expect verdict.contains("CLASH W-2 ")
    if reply.starts_with("CLOSED") { expect not verdict.contains("CLASH W-1 ") }
    if reply.contains("not-saved") { expect verdict.contains("CLASH W-1 ") }

    expect send("CLOSE id=W-1", handheld: "cy") == "CLOSED q W-1\nEND\n"
    expect send("OPEN id=W-1 {welding} {morning}", handheld: "cy") == "ERROR q id-closed\nEND\n"
  })
}

// The repeat changes nothing, so it has no write of its own to wait for.
test "a repeat isn't confirmed while the first copy is still on its way to the disk" {
  (command, table) = each(("OPEN id=W-2 {welding} {morning}", "open"), ("CLOSE id=W-1", "closed"))
  with_server(() => {
    _ = send("OPEN id=W-1 {welding} {morning}")
    rows = stored_rows(table).size
    set_disk_fault(:slow(1s))
    (_, reply) = tasks.all(
      () => send(command),
      () => {
        wait(200ms)
        confirmation = send(command, handheld: "bo")
        power_loss()
        confirmation
      },
    )
    expect reply.starts_with("CLEAR q\nRECORDED W-2\n") or reply == "CLOSED q W-1\nEND\n"
    expect stored_rows(table).size == rows + 1
  })
}

test "when an OPEN, its repeat and its CLOSE race, the work is open unless it was closed" {
  with_server(() => {
    opening = "OPEN id=W-1 {welding} {morning}"
    commands: List<Text> = [opening, "CLOSE id=W-1", opening]
    replies = simulate(
      only: [],
      () => tasks.map_index(3, index => send(commands[index], handheld: "{index}")),
    )
    is_closed = replies[1] == "CLOSED q W-1\nEND\n"
    expect is_closed or replies[1] == "ERROR q unknown-id\nEND\n"
    expect replies.count(reply => reply.contains("RECORDED W-1\n")) >= if is_closed { 1 } else { 2 }
    expect send("CHECK {pipe_opening} {morning}")
      .starts_with(if is_closed { "CLEAR q\n" } else { "CONFLICTS q 1\n" })
  })
}

test "when all three pumps are taken out at once, at most one crew is told that it's clear" {
  with_server(() => {
    replies = simulate(only: [], () => tasks.map(["FP-A", "FP-B", "FP-C"], pump => {
      send("OUT id={pump} disables={pump} {morning}", handheld: pump)
    }))

    expect replies.all(reply => reply.contains("RECORDED"))
    expect replies.count(reply => reply.contains("\nSHORT fire-pumps ")) >= 2
    expect replies.any(reply => reply.contains(" available=0 "))
  })
}

test "a repeated OPEN lists the rest of its conflicts" {
  with_server(() => {
    for number in 10..22 { _ = send("OPEN id=W-{number} {welding} {morning}") }

    opening = "OPEN id=P-1 {pipe_opening} {morning}"
    expect ask(opening).last() == "MORE 3 skip=9"
    rest = ask("{opening} skip=9")
    expect rest[0] == "CONFLICTS q 12" and rest[4].starts_with("CLASH W-19 ") and rest.size == 7
  })
}

test "work is the same in whatever order its equipment is listed" {
  with_server(() => {
    first = ask("OUT id=X-1 disables=FP-A,GD-1 {morning}")
    expect first[..2] == ["CLEAR q", "RECORDED X-1"]
    expect ask("OUT id=X-1 disables={each("GD-1,FP-A", "FP-A,GD-1,FP-A")} {morning}") == first
    for units in ["FP-A", "FP-A,GD-2", "FP-A,GD-1,GD-2"] {
      expect send("OUT id=X-1 disables={units} {morning}") == "ERROR q id-in-use\nEND\n"
    }
  })
}

test "a CLOSE that can't be saved leaves the work open, until it's sent again" {
  with_server(() => {
    _ = send("OPEN id=W-1 {welding} {morning}")
    set_disk_fault(:full)
    expect send("CLOSE id=W-1") == "ERROR q not-saved\nEND\n"
    expect send("CHECK {pipe_opening} {morning}").starts_with("CONFLICTS q 1\n")
    set_disk_fault(:ok)
    expect send("CLOSE id=W-1") == "CLOSED q W-1\nEND\n"
  })
}

test "a breakdown is recorded when the register has no room for jobs" {
  with_server(() => {
    for number in 0..2_000 {
      reply = send("OPEN id=M-{number} {maintenance} {morning}")
      expect reply.starts_with("CLEAR q\nRECORDED ")
    }

    set_clock("07:30")  // Filling it took some seconds.
    breakdown = "OUT id=X-1 disables=FP-A,FP-B {morning}"
    advice = ask(breakdown)
    expect advice[..4] == ["CONFLICTS q 1", "RECORDED X-1", as_of("07:30"), "WINDOW none"]
    shortage = "SHORT fire-pumps available=1 required=2 from=2030-05-01T08:00:00Z with=X-1"
    expect ask("CHECK {welding} {morning}")
      == ["CONFLICTS q 1", as_of("07:30"), window_at_noon, shortage]
    expect send("OPEN id=W-1 {welding} {morning}") == "ERROR q full\nEND\n"

    for number in 2..=200 {
      expect send("OUT id=X-{number} disables=GD-1 {morning}").contains("\nRECORDED X-{number}\n")
    }

    start([])
    expect stored_rows("open").size == 2_200
    expect send("OUT id=X-201 disables=GD-1 {morning}") == "ERROR q full\nEND\n"
    set_clock("07:40")
    expect ask(breakdown) == advice.map(line => line.replace(as_of("07:30"), as_of("07:40")))
  })
}

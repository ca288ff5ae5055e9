// These tests run the real main on a simulated network, disk and clock.
import random
import tasks
import time
import server/scenarios {
  checkpoint, count_writes_containing, move_clock, power_loss, send_sigterm, set_disk_fault, start,
  stored_rows, wait,
}
import ./scenes/harness {
  Supervisor, afternoon, as_of, ask, maintenance, moment, morning, move_clock_to, pipe_opening,
  send, send_datagram, send_patiently, set_clock, welding, window_at_noon, with_server,
}

with scenarios

const token = Supervisor.ann.token

test "confirmed work survives a power failure, and can be sent again" {
  with_server(() => {
    expect send("OPEN id=W-1 {welding} {morning}").starts_with("CLEAR q\nRECORDED W-1\n")
    power_loss()
    start([])
    expect send("OPEN id=W-1 {pipe_opening} {morning}") == "ERROR q id-in-use\nEND\n"
    expect send("OPEN id=W-1 {welding} {morning}").starts_with("CLEAR q\nRECORDED W-1\n")
  })
}

test "a request that's wrong is refused, and one with no tag gets no reply" {
  with_server(() => {
    expect send("OPEN id=W-1 {welding}") == "ERROR q missing from\nEND\n"
    expect send("OPEN id=W-1 {welding} {morning} colour=red") == "ERROR q bad-request\nEND\n"
    expect send("OPEN id=W-1 kind=weldin deck=main at=20,20 {morning}")
      == "ERROR q unknown-kind\nEND\n"
    expect send_datagram("ann", token) == ""
  })
}

const bad_request = "ERROR q bad-request\nEND\n"

// The byte 0xC5 is Å in Latin-1.
test "a request that isn't UTF-8 is refused, unless its token or its tag is wrong" {
  outage = concat(["OUT id=", [0xc5], "-1 disables=FP-A {morning}"])
  with_server(() => {
    expect send_datagram("ann", concat(["{token} q ", outage])) == bad_request
    expect send_datagram("ann", concat(["{token} q LIST ", [0xff]])) == bad_request
    expect send("LIST").starts_with("BOARD q 0 overdue=0 in-conflict=0\n")
    expect send("OUT id=Å-1 disables=FP-A {morning}") == "ERROR q bad-value id\nEND\n"

    expect send_datagram("eve", concat(["{token}0 q ", outage])) == ""
    expect send_datagram("eve", concat([token, [0xc5], " q LIST"])) == ""
    expect send_datagram("ann", concat(["{token} q", [0xc5], " LIST"])) == ""
  })
}

// The bytes go anywhere in a sound request, so that they reach the reader of every field.
test "whatever bytes follow a token and a tag, there's a reply" (noise: List<u8>, place: u16) {
  commands: List<Text> = [
    "CHECK {welding} {morning} disables=FP-A skip=0",
    "OPEN id=W-2 {welding} {morning}",
    "OUT id=X-1 disables=FP-A,FP-B {morning}",
    "EXTEND id=W-1 to=2030-05-01T13:00:00Z",
    "CLOSE id=W-1",
    "SHOW id=W-1",
    "LIST deck=main kind=welding unit=FP-A only=mine after=A",
  ]
  with_server(() => {
    _ = send("OPEN id=W-1 {welding} {morning}")
    for command in commands {
      at = Int(place) % (command.size + 1)
      rest = concat([command[..at], noise, command[at..]])
      rows = stored_rows()
      reply = send_datagram("ann", concat(["{token} q ", rest]))
      expect reply.words().get(1) == "q" and reply.ends_with("\nEND\n")
      if rest.utf8() is none { expect reply == bad_request and stored_rows() == rows }
    }
  })
}

test "work that can't be saved isn't confirmed" {
  with_server(() => {
    set_disk_fault(:full)
    expect send("OPEN id=W-1 {welding} {morning}") == "ERROR q not-saved\nEND\n"
    set_disk_fault(:ok)
    expect send("OPEN id=W-1 {pipe_opening} {morning}").starts_with("CLEAR q\nRECORDED W-1\n")
  })
}

test "a shutdown waits for a write that has begun" {
  with_server(() => {
    since = checkpoint()
    set_disk_fault(:slow(1s))
    (reply, _) = tasks.all(
      () => send("OPEN id=W-1 {welding} {morning}"),
      () => {
        wait(100ms)
        send_sigterm()
      },
    )
    expect reply.starts_with("CLEAR q\nRECORDED W-1\n")
    expect since.exit_codes() == [0]
  })
}

test "late and repeated datagrams neither reopen work nor close the wrong work" {
  with_server(() => {
    expect send("CLOSE id=W-1", tag: "p") == "ERROR p unknown-id\nEND\n"
    expect send("OPEN id=W-1 {welding} {morning}").starts_with("CLEAR q\nRECORDED W-1\n")
    for _ in 0..2 { expect send("CLOSE id=W-1") == "CLOSED q W-1\nEND\n" }

    power_loss()
    start([])
    expect send("OPEN id=W-1 {welding} {morning}") == "ERROR q id-closed\nEND\n"
    expect send("OPEN id=W-1 {pipe_opening} {morning}") == "ERROR q id-closed\nEND\n"
  })
}

test "a copy of a CLOSE that was refused doesn't close work that's opened later" {
  with_server(() => {
    expect send("CLOSE id=W-1", tag: "early") == "ERROR early unknown-id\nEND\n"
    power_loss()
    start([])
    expect send("OPEN id=W-1 {welding} {morning}").starts_with("CLEAR q\nRECORDED W-1\n")

    reply = send("CLOSE id=W-1", tag: "early")
    expect send("CHECK {pipe_opening} {morning}").starts_with("CONFLICTS q 1\n")
    expect reply == "ERROR early stale-close\nEND\n"
    expect send("CLOSE id=W-1") == "CLOSED q W-1\nEND\n"
  })
}

test "when two handhelds use one id at once, only one gets it" {
  with_server(() => {
    replies = simulate(only: [], () => {
      tasks.map([welding, pipe_opening], job => send("OPEN id=W-1 {job} {morning}", handheld: job))
    })

    expect replies.count(reply => reply == "ERROR q id-in-use\nEND\n") == 1
    expect replies.count(reply => reply.contains("RECORDED")) == 1
  })
}

test "a stranger gets no reply, and can't close work" {
  with_server(() => {
    _ = send("OPEN id=W-1 {welding} {morning}")
    expect send_datagram("eve", "{token}0 q CLOSE id=W-1") == ""
    expect send_datagram("eve", "q CLOSE id=W-1") == ""
    expect send_datagram("eve", [0, 1, 0xff]) == ""
    expect send("OPEN id=W-1 {pipe_opening} {morning}") == "ERROR q id-in-use\nEND\n"
  })
}

test "a clash is reported, and the work can still be recorded" {
  with_server(() => {
    expect send("CHECK {welding} {morning}")
      == "CLEAR q\nAS-OF 2030-05-01T07:00:00Z\nWINDOW {morning}\nEND\n"
    _ = send("OPEN id=W-1 {welding} {morning}")

    clash = "CLASH W-1 rule=sparks kind=welding deck=main at=20.00,20.00 {morning}"
    expect ask("CHECK {pipe_opening} {morning}")
      == ["CONFLICTS q 1", as_of("07:00"), window_at_noon, clash]
    expect ask("OPEN id=P-1 {pipe_opening} {morning}")
      == ["CONFLICTS q 1", "RECORDED P-1", as_of("07:00"), window_at_noon, clash]
  })
}

test "overdue work counts as active until it's closed, even after a restart" {
  with_server(() => {
    _ = send("OPEN id=W-1 {welding} {morning}")
    expect send("CHECK {pipe_opening} {afternoon}").starts_with("CLEAR q\n")

    set_clock("12:00")
    power_loss()
    start([])
    clash = "CLASH W-1 rule=sparks kind=welding deck=main at=20.00,20.00 {morning} overdue"
    expect ask("CHECK {pipe_opening} {afternoon}")
      == ["CONFLICTS q 1", as_of("12:00"), "WINDOW none", clash]
    expect send("CHECK {pipe_opening} {morning}") == "ERROR q hours-over\nEND\n"

    _ = send("CLOSE id=W-1")
    expect send("CHECK {pipe_opening} {afternoon}").starts_with("CLEAR q\n")
  })
}

test "when two jobs that clash are opened at once, they aren't both told that it's clear" {
  with_server(() => {
    replies = simulate(
      only: [],
      () => tasks.map([("W-1", welding), ("P-1", pipe_opening)], ((id, job)) => {
        send("OPEN id={id} {job} {morning}", handheld: id)
      }),
    )
    expect replies.all(reply => reply.contains("RECORDED"))
    expect replies.any(reply => reply.starts_with("CONFLICTS q 1\n"))
  })
}

// Some faults move the clock, so it starts years before the work's hours.
fn with_early_clock(scenario: fn()) {
  with_server(() => {
    move_clock_to(moment("2027-03-01T09:00:00Z"))
    scenario()
  })
}

// This runs many times, with a crash, a power loss or a bad disk at each step in turn. Then the
// clock is moved past any time that it has shown.
fn send_with_faults(command: Str) -> Text {
  reply = simulate(() => send(command))
  set_clock("07:00")
  reply
}

test "whatever fails, confirmed work is kept, and asking again is safe" {
  with_early_clock(() => {
    reply = send_with_faults("OPEN id=W-1 {welding} {morning}")
    is_on_record =
      send("CHECK {pipe_opening} {morning}", handheld: "bo").starts_with("CONFLICTS q 1\n")
    if reply.contains("RECORDED") { expect is_on_record }

    expect send("OPEN id=W-1 {welding} {morning}", handheld: "cy").contains("RECORDED W-1")
    power_loss()
    start([])
    expect send("CHECK {pipe_opening} {morning}", handheld: "bo").starts_with("CONFLICTS q 1\n")
  })
}

test "a pump that's out of service holds up work on another, until it's back" {
  with_server(() => {
    expect send("OUT id=X-1 disables=FP-A {morning}").starts_with("CLEAR q\nRECORDED X-1\n")
    service = "CHECK {maintenance} disables=FP-B {morning}"
    shortage = "SHORT fire-pumps available=1 required=2 from=2030-05-01T08:00:00Z with=X-1"
    expect ask(service) == ["CONFLICTS q 1", as_of("07:00"), window_at_noon, shortage]

    _ = send("CLOSE id=X-1")
    expect send(service).starts_with("CLEAR q\n")
  })
}

test "a long reply is shortened, and the rest can be asked for" {
  with_server(() => {
    for number in 10..22 { _ = send("OPEN id=W-{number} {welding} {morning}") }

    first = ask("CHECK {pipe_opening} {morning}")
    expect first[0] == "CONFLICTS q 12" and first.last() == "MORE 3 skip=9"
    rest = ask("CHECK {pipe_opening} {morning} skip=9")
    expect rest[0] == "CONFLICTS q 12" and rest[3].starts_with("CLASH W-19 ") and rest.size == 6
  })
}

// The crash may come between saving and replying, so only `not-saved` rules the work out.
test "whatever fails, a reply doesn't misreport whether work was saved" {
  with_early_clock(() => {
    reply = send_with_faults("OPEN id=W-1 {welding} {morning}")
    power_loss()
    start([])
    verdict = send("CHECK {pipe_opening} {morning}", handheld: "bo")
    if reply.contains("RECORDED") { expect verdict.starts_with("CONFLICTS q 1\n") }
    if reply.contains("not-saved") { expect verdict.starts_with("CLEAR q\n") }
  })
}

test "a write that may have reached the disk is answered as unsure" {
  with_server(() => {
    set_disk_fault(:error)
    expect send("OPEN id=W-1 {welding} {morning}") == "ERROR q unsure\nEND\n"
  })
}

test "work that takes a long time to save is still confirmed" {
  with_server(() => {
    set_disk_fault(:slow(6s))
    expect send_patiently("OPEN id=W-1 {welding} {morning}").starts_with("CLEAR q\nRECORDED W-1\n")
  })
}

test "however slow the disk is, a write is answered, even during a shutdown" (tenths: u8) {
  (command, answer) = each(
    ("OPEN id=W-2 {welding} {morning}", "CLEAR q\nRECORDED W-2\n"),
    ("CLOSE id=W-1", "CLOSED q W-1\n"),
    ("CLOSE id=W-2", "ERROR q unknown-id\n"),
  )
  is_stopped = each(false, true)
  delay = 100ms * (Int(tenths) + 1)
  with_server(() => {
    _ = send("OPEN id=W-1 {welding} {morning}")
    set_disk_fault(:slow(delay))
    (reply, _) = tasks.all(
      () => send_patiently(command),
      () => {
        wait(50ms)
        if is_stopped { send_sigterm() }
      },
    )

    // A shutdown doesn't wait for a disk that takes 5 s or more.
    expect reply.starts_with(if is_stopped and delay >= 5s { "ERROR q unsure\n" } else { answer })
  })
}

test "whatever fails, a confirmed CLOSE lasts, and other work stays open" {
  with_early_clock(() => {
    for id in ["W-1", "W-2"] { _ = send("OPEN id={id} {welding} {morning}") }
    reply = send_with_faults("CLOSE id=W-1")
    power_loss()
    start([])
    verdict = send("CHECK {pipe_opening} {morning}", handheld: "bo")
    expect verdict.contains("CLASH W-2 ")
    if reply.starts_with("CLOSED") { expect not verdict.contains("CLASH W-1 ") }
    if reply.contains("not-saved") { expect verdict.contains("CLASH W-1 ") }

    expect send("CLOSE id=W-1", handheld: "cy") == "CLOSED q W-1\nEND\n"
    expect send("OPEN id=W-1 {welding} {morning}", handheld: "cy") == "ERROR q id-closed\nEND\n"
  })
}

// The repeat changes nothing, so it has no write of its own to wait for.
test "a repeat isn't confirmed while the first copy is still on its way to the disk" {
  (command, table) = each(("OPEN id=W-2 {welding} {morning}", "open"), ("CLOSE id=W-1", "closed"))
  with_server(() => {
    _ = send("OPEN id=W-1 {welding} {morning}")
    rows = stored_rows(table).size
    set_disk_fault(:slow(1s))
    (_, reply) = tasks.all(
      () => send(command),
      () => {
        wait(200ms)
        confirmation = send(command, handheld: "bo")
        power_loss()
        confirmation
      },
    )
    expect reply.starts_with("CLEAR q\nRECORDED W-2\n") or reply == "CLOSED q W-1\nEND\n"
    expect stored_rows(table).size == rows + 1
  })
}

test "when an OPEN, its repeat and its CLOSE race, the work is open unless it was closed" {
  with_server(() => {
    opening = "OPEN id=W-1 {welding} {morning}"
    commands: List<Text> = [opening, "CLOSE id=W-1", opening]
    replies = simulate(
      only: [],
      () => tasks.map_index(3, index => send(commands[index], handheld: "{index}")),
    )
    is_closed = replies[1] == "CLOSED q W-1\nEND\n"
    expect is_closed or replies[1] == "ERROR q unknown-id\nEND\n"
    expect replies.count(reply => reply.contains("RECORDED W-1\n")) >= if is_closed { 1 } else { 2 }
    expect send("CHECK {pipe_opening} {morning}")
      .starts_with(if is_closed { "CLEAR q\n" } else { "CONFLICTS q 1\n" })
  })
}

test "when all three pumps are taken out at once, at most one crew is told that it's clear" {
  with_server(() => {
    replies = simulate(only: [], () => tasks.map(["FP-A", "FP-B", "FP-C"], pump => {
      send("OUT id={pump} disables={pump} {morning}", handheld: pump)
    }))

    expect replies.all(reply => reply.contains("RECORDED"))
    expect replies.count(reply => reply.contains("\nSHORT fire-pumps ")) >= 2
    expect replies.any(reply => reply.contains(" available=0 "))
  })
}

test "work that the site doesn't know is refused by every command, and never cleared or recorded" {
  (work, reason) = each(
    ("kind=weldin deck=main at=20,20", "unknown-kind"),
    ("kind=welding deck=attic at=20,20", "unknown-deck"),
    ("kind=welding deck=mezzanine at=20,20", "off-deck"),
    ("{welding} disables=FP-A,FP-Z", "unknown-equipment FP-Z"),
    ("kind=welding deck=main at=20", "bad-value at"),
  )
  with_server(() => {
    expect send("CHECK {work} {morning}") == "ERROR q {reason}\nEND\n"
    expect send("OPEN id=W-1 {work} {morning}") == "ERROR q {reason}\nEND\n"
    expect send("OUT id=X-1 disables=FP-Z {morning}") == "ERROR q unknown-equipment FP-Z\nEND\n"
    expect stored_rows("open").is_empty()
  })
}

test "a repeated OPEN lists the rest of its conflicts" {
  with_server(() => {
    for number in 10..22 { _ = send("OPEN id=W-{number} {welding} {morning}") }

    opening = "OPEN id=P-1 {pipe_opening} {morning}"
    expect ask(opening).last() == "MORE 3 skip=9"
    rest = ask("{opening} skip=9")
    expect rest[0] == "CONFLICTS q 12" and rest[4].starts_with("CLASH W-19 ") and rest.size == 7
  })
}

test "work is the same in whatever order its equipment is listed" {
  with_server(() => {
    first = ask("OUT id=X-1 disables=FP-A,GD-1 {morning}")
    expect first[..2] == ["CLEAR q", "RECORDED X-1"]
    expect ask("OUT id=X-1 disables={each("GD-1,FP-A", "FP-A,GD-1,FP-A")} {morning}") == first
    for units in ["FP-A", "FP-A,GD-2", "FP-A,GD-1,GD-2"] {
      expect send("OUT id=X-1 disables={units} {morning}") == "ERROR q id-in-use\nEND\n"
    }
  })
}

test "a token never reaches a reply, the log or the disk" {
  with_server(() => {
    since = checkpoint()
    opening = "OPEN id=W-1 {welding} {morning}"
    set_disk_fault(:full)
    var replies: List<Text> = [send(opening), send_datagram("eve", "{token}0 q {opening}")]
    set_disk_fault(:ok)
    for command in [
      opening,
      "CHECK {pipe_opening} {morning}",
      "OPEN",
      "CLOSE id=W-2",
      "CLOSE id=W-1",
    ] {
      replies.push(send(command))
    }

    send_sigterm()
    expect since.was_logged("can't save a change") and count_writes_containing("W-1") > 0
    expect not replies.any(reply => reply.contains(token))
    expect since.places_reached(token) == [] and not since.output().contains(token)
    expect count_writes_containing(token) == 0
  })
}

test "a CLOSE that can't be saved leaves the work open, until it's sent again" {
  with_server(() => {
    _ = send("OPEN id=W-1 {welding} {morning}")
    set_disk_fault(:full)
    expect send("CLOSE id=W-1") == "ERROR q not-saved\nEND\n"
    expect send("CHECK {pipe_opening} {morning}").starts_with("CONFLICTS q 1\n")
    set_disk_fault(:ok)
    expect send("CLOSE id=W-1") == "CLOSED q W-1\nEND\n"
  })
}

const clock_behind = "ERROR q clock-behind\nEND\n"

test "setting the clock back doesn't make overdue work on time again" {
  with_server(() => {
    _ = send("OPEN id=W-1 {welding} {morning}")
    set_clock("12:30")
    question = "CHECK {pipe_opening} {afternoon}"
    first = send(question)
    expect first.starts_with("CONFLICTS q 1\nAS-OF 2030-05-01T12:30:00Z\nWINDOW none\nCLASH W-1 ")
    expect first.ends_with(" overdue\nEND\n")

    set_clock("11:30")
    since = checkpoint()
    expect send(question) == clock_behind
    expect send("OPEN id=P-1 {pipe_opening} {afternoon}") == clock_behind
    expect send("OUT id=X-1 disables=FP-A {afternoon}") == clock_behind
    expect since.was_logged("2030-05-01T12:30:00") and not since.was_logged("W-1")

    set_clock("12:30")
    expect send(question) == first
    for id in ["P-1", "X-1"] { expect send("CLOSE id={id}") == "ERROR q unknown-id\nEND\n" }
  })
}

test "after a restart, the clock is behind until it reaches the open work, or that's closed" {
  with_server(() => {
    _ = send("OPEN id=W-1 {welding} {morning}")
    send_sigterm()
    move_clock_to(moment("2020-01-01T00:00:00Z"))
    start([])
    since = checkpoint()
    question = "CHECK {pipe_opening} {afternoon}"
    expect send(question) == clock_behind
    expect since.was_logged("2030-05-01T07:00:00") and since.was_logged("W-1")

    expect send("CLOSE id=W-1") == "CLOSED q W-1\nEND\n"
    expect send(question).starts_with("CLEAR q\nAS-OF 2020-01-01T00:00:")
  })
}

// This looks for the harm itself. The welding ends partway through a second, which AS-OF doesn't
// show, and the clock is also moved while requests are being saved.
test "however the clock is moved, work that was called overdue is never on time again" (seed: u32) {
  offsets = [-2h, -30s, -1s, -400ms, -100ms, 100ms, 300ms, 1s, 30s]
  end = moment("2030-05-01T12:00:00.5Z")
  with_server(() => {
    var rng = random.new(seed), was_overdue = false
    _ = send("OPEN id=W-1 {welding} from=2030-05-01T08:00:00Z to={time.Timestamp.of(end)}")
    set_disk_fault(:slow(200ms))
    for number in 0..12 {
      command = if rng.below(3) == 0 { "OPEN id=P-{number}" } else { "CHECK" }
      move_clock(end + offsets[rng.below(offsets.size)] - Clock.now())
      jump = if rng.below(2) == 0 { offsets[rng.below(offsets.size)] } else { 0s }
      (reply, _) = tasks.all(
        () => send("{command} {pipe_opening} {afternoon}"),
        () => {
          wait(50ms)
          move_clock(jump)
        },
      )

      if reply == clock_behind {
        expect send("CLOSE id=P-{number}") == "ERROR q unknown-id\nEND\n"
      } else if was_overdue or not reply.starts_with("CLEAR q\n") {
        expect reply.starts_with("CONFLICTS q 1\n") and reply.ends_with(" overdue\nEND\n")
        was_overdue = true
      }

      // Only the earlier advice is left to hold the clock back.
      if reply.contains("RECORDED") { _ = send("CLOSE id=P-{number}") }
    }
  })
}

test "requests that arrive together aren't refused on a sound clock" {
  delay = each(1ms, 700ms)
  with_server(() => {
    set_disk_fault(:slow(delay))
    replies = simulate(only: [], () => tasks.map_index(6, index => {
      wait(delay * index / 3)
      command = if index % 3 == 2 { "CHECK" } else { "OPEN id=W-{index}" }
      send("{command} {welding} {morning}", handheld: "{index}")
    }))

    expect replies.all(reply => reply.starts_with("CLEAR q\n"))
  })
}

test "only advice and open work hold the clock, and a refusal or a CLOSE doesn't" {
  step = each(30s, 1h)
  with_server(() => {
    set_clock("12:00")
    _ = send("OPEN id=W-1 {welding} {afternoon}")
    move_clock(step)
    expect send("CHECK {welding} {morning}") == "ERROR q hours-over\nEND\n"
    expect send("OPEN id=W-1 {welding} {morning}") == "ERROR q id-in-use\nEND\n"
    expect send("CLOSE id=W-1") == "CLOSED q W-1\nEND\n"

    move_clock(-step)
    for command in ["OPEN id=W-2", "CHECK"] {
      expect send("{command} {welding} {afternoon}").contains("\nAS-OF 2030-05-01T12:00:00Z\n")
    }
  })
}

test "a clock that ran fast is recovered from by closing the work that the log names, and restarting" {
  ids = List.filled_by(40, number => number.zero_pad(32))
  question = "CHECK {pipe_opening} {morning}"
  with_server(() => {
    set_clock("06:00")
    _ = send("OPEN id=W-1 {welding} {morning}")
    move_clock_to(moment("2040-01-01T00:00:00Z"))
    for id in ids { _ = send("OPEN id={id} {welding} {morning}") }

    set_clock("07:00")
    since = checkpoint()
    expect send(question) == clock_behind
    expect ids.all(id => since.was_logged(id)) and not since.was_logged("W-1")
    expect send("CHECK kind=weldin deck=main at=20,20 {morning}") == "ERROR q unknown-kind\nEND\n"

    for id in ids { expect send("CLOSE id={id}") == "CLOSED q {id}\nEND\n" }
    expect send(question) == clock_behind
    start([])
    expect send(question).starts_with("CONFLICTS q 1\n")
  })
}

test "a breakdown is recorded when the register has no room for jobs" {
  with_server(() => {
    for number in 0..2_000 {
      reply = send("OPEN id=M-{number} {maintenance} {morning}")
      expect reply.starts_with("CLEAR q\nRECORDED ")
    }

    set_clock("07:30")  // Filling it took some seconds.
    breakdown = "OUT id=X-1 disables=FP-A,FP-B {morning}"
    advice = ask(breakdown)
    expect advice[..4] == ["CONFLICTS q 1", "RECORDED X-1", as_of("07:30"), "WINDOW none"]
    shortage = "SHORT fire-pumps available=1 required=2 from=2030-05-01T08:00:00Z with=X-1"
    expect ask("CHECK {welding} {morning}")
      == ["CONFLICTS q 1", as_of("07:30"), window_at_noon, shortage]
    expect send("OPEN id=W-1 {welding} {morning}") == "ERROR q full\nEND\n"

    for number in 2..=200 {
      expect send("OUT id=X-{number} disables=GD-1 {morning}").contains("\nRECORDED X-{number}\n")
    }

    start([])
    expect stored_rows("open").size == 2_200
    expect send("OUT id=X-201 disables=GD-1 {morning}") == "ERROR q full\nEND\n"
    set_clock("07:40")
    expect ask(breakdown) == advice.map(line => line.replace(as_of("07:30"), as_of("07:40")))
  })
}

test "a reply that's held up for some seconds is still sent" {
  fault = "slow(Udp.reply, 1, {each(2s, 5s, 9s)})"
  with_server(() => {
    reply = simulate(replay: fault, () => send_patiently("OPEN id=W-1 {welding} {morning}"))
    expect reply.starts_with("CLEAR q\nRECORDED W-1\n")
  })
}

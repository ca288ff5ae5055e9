// OPEN and CLOSE on a disk that's full, slow or failing. EXTEND's faults are in extension.tests.
import tasks
import server/scenarios {
  checkpoint, power_loss, send_sigterm, set_disk_fault, start, stored_rows, wait,
}
import ./harness {
  moment, morning, move_clock_to, pipe_opening, send, send_patiently, set_clock, welding,
  with_server,
}

with scenarios

// ## A disk that's full or failing

test "work that can't be saved isn't confirmed" {
  with_server(() => {
    set_disk_fault(:full)
    expect send("OPEN id=W-1 {welding} {morning}") == "ERROR q not-saved\nEND\n"
    set_disk_fault(:ok)
    expect send("OPEN id=W-1 {pipe_opening} {morning}").starts_with("CLEAR q\nRECORDED W-1\n")
  })
}

test "a CLOSE that can't be saved leaves the work open, until it's sent again" {
  with_server(() => {
    _ = send("OPEN id=W-1 {welding} {morning}")
    set_disk_fault(:full)
    expect send("CLOSE id=W-1") == "ERROR q not-saved\nEND\n"
    expect send("CHECK {pipe_opening} {morning}").starts_with("CONFLICTS q 1\n")
    set_disk_fault(:ok)
    expect send("CLOSE id=W-1") == "CLOSED q W-1\nEND\n"
  })
}

test "a write that may have reached the disk is answered as unsure" {
  with_server(() => {
    set_disk_fault(:error)
    expect send("OPEN id=W-1 {welding} {morning}") == "ERROR q unsure\nEND\n"
  })
}

// ## A slow disk

test "work that takes a long time to save is still confirmed" {
  with_server(() => {
    set_disk_fault(:slow(6s))
    expect send_patiently("OPEN id=W-1 {welding} {morning}").starts_with("CLEAR q\nRECORDED W-1\n")
  })
}

test "a shutdown waits for a write that has begun" {
  with_server(() => {
    since = checkpoint()
    set_disk_fault(:slow(1s))
    (reply, _) = tasks.all(
      () => send("OPEN id=W-1 {welding} {morning}"),
      () => {
        wait(100ms)
        send_sigterm()
      },
    )
    expect reply.starts_with("CLEAR q\nRECORDED W-1\n")
    expect since.exit_codes() == [0]
  })
}

test "however slow the disk is, a write is answered, even during a shutdown" (tenths: u8) {
  (command, answer) = each(
    ("OPEN id=W-2 {welding} {morning}", "CLEAR q\nRECORDED W-2\n"),
    ("CLOSE id=W-1", "CLOSED q W-1\n"),
    ("CLOSE id=W-2", "ERROR q unknown-id\n"),
  )
  is_stopped = each(false, true)
  delay = 100ms * (Int(tenths) + 1)
  with_server(() => {
    _ = send("OPEN id=W-1 {welding} {morning}")
    set_disk_fault(:slow(delay))
    (reply, _) = tasks.all(
      () => send_patiently(command),
      () => {
        wait(50ms)
        if is_stopped { send_sigterm() }
      },
    )

    // A shutdown doesn't wait for a disk that takes 5 s or more.
    expect reply.starts_with(if is_stopped and delay >= 5s { "ERROR q unsure\n" } else { answer })
  })
}

// The repeat changes nothing, so it has no write of its own to wait for.
test "a repeat isn't confirmed while the first copy is still on its way to the disk" {
  (command, table) = each(("OPEN id=W-2 {welding} {morning}", "open"), ("CLOSE id=W-1", "closed"))
  with_server(() => {
    _ = send("OPEN id=W-1 {welding} {morning}")
    rows = stored_rows(table).size
    set_disk_fault(:slow(1s))
    (_, reply) = tasks.all(
      () => send(command),
      () => {
        wait(200ms)
        confirmation = send(command, handheld: "bo")
        power_loss()
        confirmation
      },
    )
    expect reply.starts_with("CLEAR q\nRECORDED W-2\n") or reply == "CLOSED q W-1\nEND\n"
    expect stored_rows(table).size == rows + 1
  })
}

// ## A fault at each step

// Some faults move the clock, so it starts years before the work's hours.
fn with_early_clock(scenario: fn()) {
  with_server(() => {
    move_clock_to(moment("2027-03-01T09:00:00Z"))
    scenario()
  })
}

// This runs many times, with a crash, a power loss or a bad disk at each step in turn. Then the
// clock is moved past any time that it has shown.
fn send_with_faults(command: Str) -> Text {
  reply = simulate(() => send(command))
  set_clock("07:00")
  reply
}

test "whatever fails, confirmed work is kept, and asking again is safe" {
  with_early_clock(() => {
    reply = send_with_faults("OPEN id=W-1 {welding} {morning}")
    is_on_record =
      send("CHECK {pipe_opening} {morning}", handheld: "bo").starts_with("CONFLICTS q 1\n")
    if reply.contains("RECORDED") { expect is_on_record }

    expect send("OPEN id=W-1 {welding} {morning}", handheld: "cy").contains("RECORDED W-1")
    power_loss()
    start([])
    expect send("CHECK {pipe_opening} {morning}", handheld: "bo").starts_with("CONFLICTS q 1\n")
  })
}

// The crash may come between saving and replying, so only `not-saved` rules the work out.
test "whatever fails, a reply doesn't misreport whether work was saved" {
  with_early_clock(() => {
    reply = send_with_faults("OPEN id=W-1 {welding} {morning}")
    power_loss()
    start([])
    verdict = send("CHECK {pipe_opening} {morning}", handheld: "bo")
    if reply.contains("RECORDED") { expect verdict.starts_with("CONFLICTS q 1\n") }
    if reply.contains("not-saved") { expect verdict.starts_with("CLEAR q\n") }
  })
}

test "whatever fails, a confirmed CLOSE lasts, and other work stays open" {
  with_early_clock(() => {
    for id in ["W-1", "W-2"] { _ = send("OPEN id={id} {welding} {morning}") }
    reply = send_with_faults("CLOSE id=W-1")
    power_loss()
    start([])
    verdict = send("CHECK {pipe_opening} {morning}", handheld: "bo")
    expect verdict.contains("CLASH W-2 ")
    if reply.starts_with("CLOSED") { expect not verdict.contains("CLASH W-1 ") }
    if reply.contains("not-saved") { expect verdict.contains("CLASH W-1 ") }

    expect send("CLOSE id=W-1", handheld: "cy") == "CLOSED q W-1\nEND\n"
    expect send("OPEN id=W-1 {welding} {morning}", handheld: "cy") == "ERROR q id-closed\nEND\n"
  })
}

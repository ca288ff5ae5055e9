// A datagram may be repeated or delayed, so a copy can arrive after the register has changed.
import tasks
import server/scenarios { kill, power_loss, set_disk_fault, start, wait }
import ./harness {
  ask, ask_at_once, at, extend, morning, pipe_opening, send, set_clock, w1_until, welding,
  with_server,
}

with scenarios

// ## OPEN and CLOSE

test "late and repeated datagrams neither reopen work nor close the wrong work" {
  with_server(() => {
    expect send("CLOSE id=W-1", tag: "p") == "ERROR p unknown-id\nEND\n"
    expect send("OPEN id=W-1 {welding} {morning}").starts_with("CLEAR q\nRECORDED W-1\n")
    for _ in 0..2 { expect send("CLOSE id=W-1") == "CLOSED q W-1\nEND\n" }

    power_loss()
    start([])
    expect send("OPEN id=W-1 {welding} {morning}") == "ERROR q id-closed\nEND\n"
    expect send("OPEN id=W-1 {pipe_opening} {morning}") == "ERROR q id-closed\nEND\n"
  })
}

test "a copy of a CLOSE that was refused doesn't close work that's opened later" {
  with_server(() => {
    expect send("CLOSE id=W-1", tag: "early") == "ERROR early unknown-id\nEND\n"
    power_loss()
    start([])
    expect send("OPEN id=W-1 {welding} {morning}").starts_with("CLEAR q\nRECORDED W-1\n")

    reply = send("CLOSE id=W-1", tag: "early")
    expect send("CHECK {pipe_opening} {morning}").starts_with("CONFLICTS q 1\n")
    expect reply == "ERROR early stale-close\nEND\n"
    expect send("CLOSE id=W-1") == "CLOSED q W-1\nEND\n"
  })
}

// ## An EXTEND that was refused

test "a copy of an EXTEND that was refused doesn't extend work that's opened later" {
  early = "EXTEND id=W-2 to=2031-05-01T12:00:00Z"
  with_server(() => {
    for _ in 0..2 { expect ask(early, tag: "t1") == ["ERROR t1 unknown-id"] }
    kill()
    start([])
    _ = ask("OPEN id=W-2 {welding} {morning}", :bo)

    expect ask(early, tag: "t1") == ["ERROR t1 stale-extend"]
    expect extend("W-2", "11:00", tag: "t1") == ["ERROR t1 stale-extend"]
    expect ask("SHOW id=W-2")[1] == "JOB W-2 by=bo {welding} {morning} conflicts=0"

    expect extend("W-2", "13:00", tag: "t2")[..2] == ["CLEAR t2", "RECORDED W-2"]
    expect extend("W-2", "14:00", :bo, tag: "t1")[..2] == ["CLEAR t1", "RECORDED W-2"]
    expect ask("CLOSE id=W-2", tag: "t1") == ["CLOSED t1 W-2"]
    expect ask(early, tag: "t1") == ["ERROR t1 id-closed"]
  })
}

test "a refused CLOSE blocks no EXTEND, and stale-extend comes between clock-behind and overdue" {
  with_server(() => {
    expect extend("W-2", "13:00", tag: "t1") == ["ERROR t1 unknown-id"]
    expect ask("CLOSE id=W-3", tag: "t1") == ["ERROR t1 unknown-id"]
    for id in ["W-2", "W-3"] { _ = ask("OPEN id={id} {welding} {morning}") }
    expect extend("W-3", "13:00", tag: "t1")[..2] == ["CLEAR t1", "RECORDED W-3"]

    set_clock("12:30")
    expect ask("LIST").has("JOB W-2 by=ann {welding} {morning} conflicts=0 overdue")
    expect extend("W-2", "13:00", tag: "t1") == ["ERROR t1 stale-extend"]
    expect extend("W-2", "13:00", tag: "t2") == ["ERROR t2 overdue"]

    set_clock("12:00")
    expect extend("W-2", "13:00", tag: "t1") == ["ERROR t1 clock-behind"]
  })
}

test "a stale copy doesn't hold the clock, even with an end that has passed" {
  with_server(() => {
    expect extend("W-2", "12:40") == ["ERROR q unknown-id"]
    _ = ask("OPEN id=W-2 {welding} {morning}")
    set_clock("12:10")
    _ = ask("LIST")
    set_clock("12:50")
    expect extend("W-2", "12:40") == ["ERROR q stale-extend"]

    set_clock("12:20")
    expect ask("SHOW id=W-2")[1] == "JOB W-2 by=ann {welding} {morning} conflicts=0 overdue"
  })
}

test "an id isn't called unknown if that can't be saved" {
  (fault, reason) = each((scenarios.DiskFault.full, "not-saved"), (:error, "unsure"))
  with_server(() => {
    set_disk_fault(fault)
    expect extend("W-2", "13:00") == ["ERROR q {reason}"]
  })
}

// The power fails, W-2 is opened, and a copy of the EXTEND arrives.
fn expect_copy_is_stale() {
  power_loss()
  set_disk_fault(:ok)
  start([])
  set_clock("07:30")
  expect ask("OPEN id=W-2 {welding} {morning}", :bo)[1] == "RECORDED W-2"
  expect extend("W-2", "13:00") == ["ERROR q stale-extend"]
}

test "whatever fails, an EXTEND that was told unknown-id is remembered" {
  with_server(() => {
    reply = simulate(() => { send("EXTEND id=W-2 to={at("13:00")}", handheld: "first") })

    if reply.contains("unknown-id") { expect_copy_is_stale() }
  })
}

// The copy has no note of its own to wait for.
test "a copy isn't told unknown-id while the first refusal is still on its way to the disk" {
  with_server(() => {
    set_disk_fault(:slow(1s))
    _ = tasks.all(
      () => send("EXTEND id=W-2 to={at("13:00")}", handheld: "first"),
      () => {
        wait(200ms)
        expect extend("W-2", "13:00") == ["ERROR q unknown-id"]
        expect_copy_is_stale()
      },
    )
  })
}

test "when an EXTEND and its copy race with the OPEN, both are recorded or neither is" {
  extension = "EXTEND id=W-1 to={at("13:00")}"
  with_server(() => {
    replies = ask_at_once([extension, "OPEN id=W-1 {welding} {morning}", extension])
    is_refused = replies.has(["ERROR q unknown-id"])
    for reply in [replies[0], replies[2], ask(extension)] {
      if is_refused {
        expect reply is ["ERROR q unknown-id" | "ERROR q stale-extend"]
      } else {
        expect reply.has("RECORDED W-1")
      }
    }

    expect ask("SHOW id=W-1")[1]
      == "{w1_until(if is_refused { "12:00" } else { "13:00" })} conflicts=0"
  })
}

// ## Which refusals are remembered

test "while the clock is behind, a refused CLOSE is remembered, and a refused EXTEND isn't" {
  with_server(() => {
    expect ask("CLOSE id=W-1", tag: "t1") == ["ERROR t1 unknown-id"]
    _ = ask("OPEN id=W-1 {welding} {morning}")
    set_clock("06:00")
    expect ask("CLOSE id=W-1", tag: "t1") == ["ERROR t1 stale-close"]
    expect ask("CLOSE id=W-2", tag: "t2") == ["ERROR t2 unknown-id"]
    expect extend("W-2", "13:00", tag: "t3") == ["ERROR t3 clock-behind"]

    set_clock("07:30")
    _ = ask("OPEN id=W-2 {welding} {morning}")
    expect ask("CLOSE id=W-2", tag: "t2") == ["ERROR t2 stale-close"]
    expect extend("W-2", "13:00", tag: "t3")[..2] == ["CLEAR t3", "RECORDED W-2"]
  })
}

test "on a full disk, a refusal that's remembered is given again, and a new one isn't saved" {
  with_server(() => {
    for id in ["W-1", "W-2"] {
      expect ask("CLOSE id={id}", tag: "t1") == ["ERROR t1 unknown-id"]
      expect extend(id, "13:00", tag: "t1") == ["ERROR t1 unknown-id"]
    }

    _ = ask("OPEN id=W-1 {welding} {morning}")
    set_disk_fault(:full)
    expect ask("CLOSE id=W-1", tag: "t1") == ["ERROR t1 stale-close"]
    expect extend("W-1", "13:00", tag: "t1") == ["ERROR t1 stale-extend"]
    expect ask("CLOSE id=W-2", tag: "t1") == ["ERROR t1 unknown-id"]
    expect extend("W-2", "13:00", tag: "t1") == ["ERROR t1 unknown-id"]
    expect ask("CLOSE id=W-2", tag: "t2") == ["ERROR t2 not-saved"]
  })
}

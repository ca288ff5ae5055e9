// These tests send EXTEND to the real main, on a simulated network, disk and clock.
import random
import tasks
import time
import server/scenarios { kill, move_clock, power_loss, set_disk_fault, start, wait }
import ./scenes/harness {
  Supervisor, afternoon, as_of, ask, at, extend, maintenance, moment, morning, period, pipe_opening,
  send, send_datagram, send_patiently, send_shift, set_clock, welding, with_server,
}

with scenarios

// At 11:00, W-1 is welding until 12:00, P-1 opens a pipe beneath it from 13:00 to 17:00, and X-1
// has FP-A out from 08:00 to 17:00.
fn with_shift(scenario: fn()) {
  with_server(() => {
    send_shift()
    set_clock("11:00")
    scenario()
  })
}

const w1_until_13: List<Text> = [
  "CLEAR q",
  "RECORDED W-1",
  as_of("11:00"),
  "WINDOW {period("08:00", "13:00")}",
]

test "anyone can extend a job, and after a crash it's on time until its new end" {
  with_shift(() => {
    expect extend("W-1", "13:00", :bo) == w1_until_13
    kill()
    start([])
    set_clock("12:30")
    board = ask("LIST")
    expect board[0] == "BOARD q 3 overdue=0 in-conflict=0"
    expect board.has("JOB W-1 by=ann {welding} {period("08:00", "13:00")} conflicts=0")
  })
}

test "an extension that clashes is recorded, can be sent again, and is seen by the other job" {
  with_shift(() => {
    head: List<Text> = [
      "CONFLICTS q 1",
      "RECORDED W-1",
      as_of("11:00"),
      "WINDOW {period("17:00", "23:00")}",
    ]
    for _ in 0..2 {
      expect extend("W-1", "14:00") == head + ["CLASH P-1 rule=sparks {pipe_opening} {afternoon}"]
    }

    expect ask("EXTEND id=W-1 to={at("14:00")} skip=1") == head
    expect ask("SHOW id=P-1") == [
      "CONFLICTS q 1",
      "JOB P-1 by=bo {pipe_opening} {afternoon} conflicts=1",
      as_of("11:00"),
      "WINDOW {period("14:00", "18:00")}",
      "CLASH W-1 rule=sparks {welding} {period("08:00", "14:00")}",
    ]
  })
}

test "an outage that's extended into another leaves too few pumps" {
  with_shift(() => {
    expect ask("OUT id=X-2 disables=FP-B {period("18:00", "20:00")}")[0] == "CLEAR q"
    shortage = "SHORT fire-pumps available=1 required=2 from={at("18:00")}"
    expect extend("X-1", "19:00") == [
      "CONFLICTS q 1",
      "RECORDED X-1",
      as_of("11:00"),
      "WINDOW from={at("20:00")} to=2030-05-02T07:00:00Z",
      "{shortage} with=X-2",
    ]
    expect ask("CHECK {maintenance} {period("18:00", "19:00")}") == [
      "CONFLICTS q 1",
      as_of("11:00"),
      "WINDOW {period("19:00", "20:00")}",
      "{shortage} with=X-1,X-2",
    ]
  })
}

test "late requests don't undo an extension, and the closed record has the new end" {
  with_shift(() => {
    for to in ["12:30", "13:00"] { expect extend("W-1", to, :bo)[1] == "RECORDED W-1" }
    expect extend("W-1", "12:30", :bo) == ["ERROR q would-shorten"]
    expect ask("OPEN id=W-1 {welding} {morning}") == ["ERROR q id-in-use"]
    expect ask("OPEN id=W-1 {welding} {period("08:00", "13:00")}") == w1_until_13

    set_clock("11:30")
    expect ask("CLOSE id=W-1", :bo) == ["CLOSED q W-1"]
    expect extend("W-1", "14:00") == ["ERROR q id-closed"]
    expect ask("SHOW id=W-1") == [
      "CLOSED q W-1",
      "JOB W-1 by=ann {welding} {period("08:00", "13:00")}",
      "HISTORY opened={at("07:00")} closed={at("11:30")} closed-by=bo",
    ]
  })
}

const malformed: List<(Text, Text)> = [
  ("to={at("13:00")}", "missing id"),
  ("id=W-1", "missing to"),
  ("id=W-1 to=noon", "bad-value to"),
  ("id=W-1 to={at("13:00")} skip=-1", "bad-value skip"),
  ("id=W-1 to={at("13:00")} deck=cellar", "bad-request"),
]

test "an EXTEND that's wrong, or is a stranger's, changes nothing" {
  with_shift(() => {
    board = ask("LIST")
    for (fields, reason) in malformed { expect ask("EXTEND {fields}") == ["ERROR q {reason}"] }
    expect extend("W-9", "13:00") == ["ERROR q unknown-id"]
    for to in ["16:00", "12:00"] { expect extend("P-1", to) == ["ERROR q would-shorten"] }
    expect send_datagram("eve", "{Supervisor.ann.token}0 q EXTEND id=W-1 to={at("13:00")}") == ""

    set_clock("11:00")  // Waiting for that reply took 10 s.
    expect ask("LIST") == board
  })
}

test "while the clock is behind, that comes before any error but a malformed field" {
  with_shift(() => {
    _ = ask("LIST")
    _ = ask("CLOSE id=X-1")
    set_clock("10:00")
    for id in ["W-1", "W-9", "P-1", "X-1"] {
      expect extend(id, "13:00") == ["ERROR q clock-behind"]
    }

    for (fields, reason) in malformed { expect ask("EXTEND {fields}") == ["ERROR q {reason}"] }
    set_clock("11:00")
    expect ask("SHOW id=W-1")[1] == "JOB W-1 by=ann {welding} {morning} conflicts=0"
  })
}

test "work can be extended when the register is full" {
  with_server(() => {
    for number in 1..=2_000 { _ = ask("OPEN id=M-{number} {maintenance} {morning}") }
    for number in 1..=200 { _ = ask("OUT id=X-{number} disables=FP-A {morning}") }
    expect ask("OUT id=X-201 disables=FP-A {morning}") == ["ERROR q full"]

    set_clock("07:30")  // Filling it took some seconds.
    for id in ["M-1", "X-1"] {
      expect extend(id, "13:00")
        == ["CLEAR q", "RECORDED {id}", as_of("07:30"), "WINDOW {period("08:00", "13:00")}"]
    }
  })
}

// ## Races and failures

fn w1_until(to: Str) -> Text { "JOB W-1 by=ann {welding} {period("08:00", to)}" }

fn ask_at_once(commands: List<Text>) -> List<List<Text>> {
  simulate(only: [], () => {
    tasks.map_index(commands.size, index => ask(commands[index], handheld: "{index}"))
  })
}

test "when an extension and work that clashes with it are sent at once, they aren't both cleared" {
  with_shift(() => {
    replies = ask_at_once([
      "EXTEND id=W-1 to={at("13:00")}",
      "OPEN id=P-2 {pipe_opening} {period("12:00", "13:00")}",
    ])
    expect replies.all(reply => reply[1].starts_with("RECORDED "))
    expect replies.any(reply => reply[0] == "CONFLICTS q 1")
  })
}

test "when extensions and a CLOSE race, the record has the latest end that was confirmed" {
  ends: List<Text> = ["12:30", "14:00", "13:00"]
  with_shift(() => {
    replies = ask_at_once(ends.map(to => "EXTEND id=W-1 to={at(to)}") + ["CLOSE id=W-1"])
    var latest = "12:00"
    for index, to in ends {
      if replies[index].has("RECORDED W-1") {
        if to > latest { latest = to }
      } else {
        expect replies[index] is ["ERROR q would-shorten" | "ERROR q id-closed"]
      }
    }

    expect ask("SHOW id=W-1")[..2] == ["CLOSED q W-1", w1_until(latest)]
  })
}

// The copy changes nothing, so it has no write of its own to wait for.
test "a copy of an EXTEND isn't confirmed while the first is still on its way to the disk" {
  with_shift(() => {
    set_disk_fault(:slow(1s))
    _ = tasks.all(
      () => send("EXTEND id=W-1 to={at("13:00")}", handheld: "first"),
      () => {
        wait(200ms)
        expect extend("W-1", "13:00")[1] == "RECORDED W-1"
        power_loss()
      },
    )

    set_disk_fault(:ok)
    start([])
    expect ask("SHOW id=W-1")[1] == "{w1_until("13:00")} conflicts=0"
  })
}

// The crash may come between saving and replying, so only `not-saved` rules the extension out.
test "whatever fails, a confirmed extension lasts, nothing else changes, and asking again is safe" {
  with_shift(() => {
    board = ask("LIST")[2..]
    extended = board.map(line => line.replace(w1_until("12:00"), w1_until("13:00")))
    reply = simulate(() => {
      send("EXTEND id=W-1 to={at("13:00")}", :bo, handheld: "first")
    })

    power_loss()
    start([])
    set_clock("11:30")
    found = ask("LIST")[2..]
    expect found == board or found == extended
    if reply.contains("RECORDED") { expect found == extended }
    if reply.contains("not-saved") { expect found == board }

    expect extend("W-1", "13:00")[1] == "RECORDED W-1"
    power_loss()
    start([])
    expect ask("LIST")[2..] == extended
  })
}

// This looks for the harm itself. Requests are drawn from a few, so most are late copies.
test "however requests are repeated and reordered, welding counts until its latest end" (
  seed: u32,
) {
  ends: List<Text> = ["11:30", "12:00", "12:10", "12:20", "12:30", "12:40"]
  with_shift(() => {
    var rng = random.new(seed), confirmed = "12:00"
    for _ in 0..8 {
      to = ends[rng.below(ends.size)]
      command = if rng.below(3) == 0 {
        "OPEN id=W-1 {welding} {period("08:00", to)}"
      } else {
        "EXTEND id=W-1 to={at(to)}"
      }

      if ask(command).has("RECORDED W-1") and to > confirmed { confirmed = to }
      if rng.below(4) == 0 {
        power_loss()
        start([])
      }

      expect ask("CHECK {pipe_opening} {period("11:59", "18:00")}").last()
        == "CLASH W-1 rule=sparks {welding} {period("08:00", confirmed)}"
    }
  })
}

// ## Overdue work

const pipe_check = "CHECK {pipe_opening} {afternoon}"

test "work that has been called overdue can't be put back on time" {
  question = each("LIST", "SHOW id=W-1", pipe_check)
  now = each("12:00", "12:30")
  with_shift(() => {
    set_clock(now)
    expect ask(question).any(line => line.ends_with(" overdue"))
    expect extend("W-1", "13:00") == ["ERROR q overdue"]
    expect ask(pipe_check)[2..]
      == ["WINDOW none", "CLASH W-1 rule=sparks {welding} {morning} overdue"]
  })
}

test "an outage that has been called overdue can't be put back on time" {
  with_shift(() => {
    set_clock("17:30")
    expect ask("SHOW id=X-1")[1].ends_with(" overdue")
    expect extend("X-1", "18:00") == ["ERROR q overdue"]
    expect ask("CHECK {maintenance} disables=FP-B {period("19:00", "20:00")}")[0] == "CONFLICTS q 1"
  })
}

test "overdue work gets the usual answers to any EXTEND that leaves it overdue" {
  with_shift(() => {
    set_clock("12:30")
    _ = ask("LIST")
    expect extend("W-1", "11:30") == ["ERROR q would-shorten"]

    set_clock("12:20")
    expect extend("W-1", "13:00") == ["ERROR q clock-behind"]

    set_clock("12:45")
    for to in ["12:00", "12:15", "12:40", "12:45"] {
      expect extend("W-1", to)[..2] == ["CONFLICTS q 1", "RECORDED W-1"]
      expect ask("SHOW id=W-1")[1]
        == "JOB W-1 by=ann {welding} {period("08:00", to)} conflicts=1 overdue"
    }

    expect extend("W-1", "12:46") == ["ERROR q overdue"]
  })
}

test "work whose end has passed can be extended if this run of the server hasn't called it overdue" {
  is_restarted = each(false, true)
  with_shift(() => {
    if is_restarted {
      set_clock("12:10")
      _ = ask("LIST")
      start([])
    }

    set_clock("12:30")
    expect extend("W-1", "13:00")[..2] == ["CLEAR q", "RECORDED W-1"]
    expect ask("LIST")[0] == "BOARD q 3 overdue=0 in-conflict=0"
  })
}

test "overdue work isn't on time if the clock goes back while an end that has passed is saved" {
  with_shift(() => {
    set_clock("12:10")
    _ = ask("LIST")
    set_clock("12:50")
    set_disk_fault(:slow(1s))
    (reply, _) = tasks.all(
      () => extend("W-1", "12:40", handheld: "extender"),
      () => {
        wait(100ms)
        set_clock("12:20")
        expect ask(pipe_check) == ["ERROR q clock-behind"]
      },
    )
    expect reply[..3] == ["CONFLICTS q 1", "RECORDED W-1", as_of("12:50")]
  })
}

test "an end that has passed holds the clock from before it's saved, and a refusal doesn't" {
  with_shift(() => {
    set_clock("12:10")
    _ = ask("LIST")
    set_clock("12:50")
    set_disk_fault(:full)
    expect extend("W-1", "12:40") == ["ERROR q not-saved"]
    expect extend("W-1", "13:00") == ["ERROR q overdue"]

    set_clock("12:39")
    expect ask(pipe_check) == ["ERROR q clock-behind"]
    set_clock("12:40")
    expect ask(pipe_check)[0] == "CONFLICTS q 1"
  })
}

// The EXTEND comes at 11:59:59, and its save takes until after W-1's old end. A question that's a
// write comes just before it, so that its advice is due in between.
test "work isn't called overdue while its extension is being saved" {
  (question, delay, verdict) = each(
    ("LIST", 1500ms, "BOARD q 3 overdue=0 in-conflict=0"),
    ("SHOW id=P-1", 1500ms, "CLEAR q"),
    (pipe_check, 1500ms, "CLEAR q"),
    ("OPEN id=P-2 {pipe_opening} {afternoon}", 0s, "CLEAR q"),
    ("EXTEND id=P-1 to={at("18:00")}", 0s, "CLEAR q"),
  )
  with_shift(() => {
    set_clock("12:00")
    move_clock(-1100ms)
    set_disk_fault(:slow(each(2s, 6s)))
    (reply, answer) = tasks.all(
      () => {
        wait(100ms)
        send_patiently("EXTEND id=W-1 to={at("13:00")}", "extender")
      },
      () => {
        wait(delay)
        send_patiently(question, "asker")
      },
    )
    expect reply.starts_with("CLEAR q\nRECORDED W-1\n")
    expect answer.lines()[0] == verdict
  })
}

test "other advice doesn't wait for an extension, or see it, until it's on disk" {
  with_shift(() => {
    set_disk_fault(:slow(2s))
    _ = tasks.all(
      () => extend("W-1", "14:00", handheld: "extender"),
      () => {
        wait(500ms)
        expect ask(pipe_check) == ["CLEAR q", as_of("11:00"), "WINDOW {afternoon}"]
      },
    )

    expect ask(pipe_check)[0] == "CONFLICTS q 1"
  })
}

test "if an extension can't be saved, the work is overdue, and questions are still answered" {
  (fault, reason) = each((scenarios.DiskFault.full, "not-saved"), (:error, "unsure"))
  with_shift(() => {
    set_clock("12:30")
    set_disk_fault(fault)
    expect extend("W-1", "13:00") == ["ERROR q {reason}"]
    expect ask("LIST")[0] == "BOARD q 3 overdue=1 in-conflict=2"

    set_disk_fault(:ok)
    wait(1m)
    expect extend("X-1", "18:00")[1] == "RECORDED X-1"
    expect ask("LIST")[0] == "BOARD q 3 overdue=1 in-conflict=2"
  })
}

// This looks for the harm itself. In each round, extensions, questions and a step of the clock all
// come during one another's saves, and within seconds of W-1's end.
test "however extensions race with advice and the clock, overdue work is never on time again" (
  seed: u32,
) {
  noon = moment(at("12:00"))
  with_shift(() => {
    var rng = random.new(seed), was_overdue = false
    set_disk_fault(:slow(300ms))
    move_clock(noon - 1s - Clock.now())
    for round in 0..5 {
      steps = List.filled_by(6, index => {
        offset = 500ms * (rng.below(12) - 4)
        to = time.Timestamp.of(Clock.now() + offset)
        command = match index {
          0 | 1 => "EXTEND id=W-1 to={to}"
          2 => "OPEN id=P-{round + 2} {pipe_opening} {afternoon}"
          3 | 4 => pipe_check
          else => ""
        }

        (100ms * rng.below(20), command, offset)
      })

      replies = tasks.map_index(steps.size, index => {
        (delay, command, offset) = steps[index]
        wait(delay)
        if command != "" { return send_patiently(command, "{index}") }
        move_clock(offset)
        ""
      })

      if replies.any(reply => reply.contains(" overdue\n") and reply.contains("CLASH W-1 ")) {
        was_overdue = true
      }

      if was_overdue {
        reply = ask(pipe_check)
        expect reply == ["ERROR q clock-behind"] or reply[reply.size - 1].ends_with(" overdue")
      }
    }
  })
}

// ## Late copies of a refused EXTEND

test "a copy of an EXTEND that was refused doesn't extend work that's opened later" {
  early = "EXTEND id=W-2 to=2031-05-01T12:00:00Z"
  with_server(() => {
    for _ in 0..2 { expect ask(early, tag: "t1") == ["ERROR t1 unknown-id"] }
    kill()
    start([])
    _ = ask("OPEN id=W-2 {welding} {morning}", :bo)

    expect ask(early, tag: "t1") == ["ERROR t1 stale-extend"]
    expect extend("W-2", "11:00", tag: "t1") == ["ERROR t1 stale-extend"]
    expect ask("SHOW id=W-2")[1] == "JOB W-2 by=bo {welding} {morning} conflicts=0"

    expect extend("W-2", "13:00", tag: "t2")[..2] == ["CLEAR t2", "RECORDED W-2"]
    expect extend("W-2", "14:00", :bo, tag: "t1")[..2] == ["CLEAR t1", "RECORDED W-2"]
    expect ask("CLOSE id=W-2", tag: "t1") == ["CLOSED t1 W-2"]
    expect ask(early, tag: "t1") == ["ERROR t1 id-closed"]
  })
}

test "a refused CLOSE blocks no EXTEND, and stale-extend comes between clock-behind and overdue" {
  with_server(() => {
    expect extend("W-2", "13:00", tag: "t1") == ["ERROR t1 unknown-id"]
    expect ask("CLOSE id=W-3", tag: "t1") == ["ERROR t1 unknown-id"]
    for id in ["W-2", "W-3"] { _ = ask("OPEN id={id} {welding} {morning}") }
    expect extend("W-3", "13:00", tag: "t1")[..2] == ["CLEAR t1", "RECORDED W-3"]

    set_clock("12:30")
    expect ask("LIST").has("JOB W-2 by=ann {welding} {morning} conflicts=0 overdue")
    expect extend("W-2", "13:00", tag: "t1") == ["ERROR t1 stale-extend"]
    expect extend("W-2", "13:00", tag: "t2") == ["ERROR t2 overdue"]

    set_clock("12:00")
    expect extend("W-2", "13:00", tag: "t1") == ["ERROR t1 clock-behind"]
  })
}

test "a stale copy doesn't hold the clock, even with an end that has passed" {
  with_server(() => {
    expect extend("W-2", "12:40") == ["ERROR q unknown-id"]
    _ = ask("OPEN id=W-2 {welding} {morning}")
    set_clock("12:10")
    _ = ask("LIST")
    set_clock("12:50")
    expect extend("W-2", "12:40") == ["ERROR q stale-extend"]

    set_clock("12:20")
    expect ask("SHOW id=W-2")[1] == "JOB W-2 by=ann {welding} {morning} conflicts=0 overdue"
  })
}

test "an id isn't called unknown if that can't be saved" {
  (fault, reason) = each((scenarios.DiskFault.full, "not-saved"), (:error, "unsure"))
  with_server(() => {
    set_disk_fault(fault)
    expect extend("W-2", "13:00") == ["ERROR q {reason}"]
  })
}

// The power fails, W-2 is opened, and a copy of the EXTEND arrives.
fn expect_copy_is_stale() {
  power_loss()
  set_disk_fault(:ok)
  start([])
  set_clock("07:30")
  expect ask("OPEN id=W-2 {welding} {morning}", :bo)[1] == "RECORDED W-2"
  expect extend("W-2", "13:00") == ["ERROR q stale-extend"]
}

test "whatever fails, an EXTEND that was told unknown-id is remembered" {
  with_server(() => {
    reply = simulate(() => { send("EXTEND id=W-2 to={at("13:00")}", handheld: "first") })

    if reply.contains("unknown-id") { expect_copy_is_stale() }
  })
}

// The copy has no note of its own to wait for.
test "a copy isn't told unknown-id while the first refusal is still on its way to the disk" {
  with_server(() => {
    set_disk_fault(:slow(1s))
    _ = tasks.all(
      () => send("EXTEND id=W-2 to={at("13:00")}", handheld: "first"),
      () => {
        wait(200ms)
        expect extend("W-2", "13:00") == ["ERROR q unknown-id"]
        expect_copy_is_stale()
      },
    )
  })
}

test "when an EXTEND and its copy race with the OPEN, both are recorded or neither is" {
  extension = "EXTEND id=W-1 to={at("13:00")}"
  with_server(() => {
    replies = ask_at_once([extension, "OPEN id=W-1 {welding} {morning}", extension])
    is_refused = replies.has(["ERROR q unknown-id"])
    for reply in [replies[0], replies[2], ask(extension)] {
      if is_refused {
        expect reply is ["ERROR q unknown-id" | "ERROR q stale-extend"]
      } else {
        expect reply.has("RECORDED W-1")
      }
    }

    expect ask("SHOW id=W-1")[1]
      == "{w1_until(if is_refused { "12:00" } else { "13:00" })} conflicts=0"
  })
}

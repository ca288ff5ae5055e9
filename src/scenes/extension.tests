// EXTEND, of work that is on time. Overdue work is in overdue.tests, and copies of a refused EXTEND
// are in late_copies.tests.
import random
import tasks
import server/scenarios { kill, power_loss, set_disk_fault, start, wait }
import ./harness {
  Supervisor, afternoon, as_of, ask, ask_at_once, at, extend, maintenance, morning, p1_line, period,
  pipe_opening, send, send_datagram, set_clock, w1_until, welding, with_server, with_shift,
}

with scenarios

const w1_until_13: List<Text> = [
  "CLEAR q",
  "RECORDED W-1",
  as_of("11:00"),
  "WINDOW {period("08:00", "13:00")}",
]

test "anyone can extend a job, and after a crash it's on time until its new end" {
  with_shift(() => {
    expect extend("W-1", "13:00", :bo) == w1_until_13
    kill()
    start([])
    set_clock("12:30")
    board = ask("LIST")
    expect board[0] == "BOARD q 3 overdue=0 in-conflict=0"
    expect board.has("JOB W-1 by=ann {welding} {period("08:00", "13:00")} conflicts=0")
  })
}

test "an extension that clashes is recorded, can be sent again, and is seen by the other job" {
  with_shift(() => {
    head: List<Text> = [
      "CONFLICTS q 1",
      "RECORDED W-1",
      as_of("11:00"),
      "WINDOW {period("17:00", "23:00")}",
    ]
    for _ in 0..2 {
      expect extend("W-1", "14:00") == head + ["CLASH P-1 rule=sparks {pipe_opening} {afternoon}"]
    }

    expect ask("EXTEND id=W-1 to={at("14:00")} skip=1") == head
    expect ask("SHOW id=P-1") == [
      "CONFLICTS q 1",
      "JOB P-1 by=bo {pipe_opening} {afternoon} conflicts=1",
      as_of("11:00"),
      "WINDOW {period("14:00", "18:00")}",
      "CLASH W-1 rule=sparks {welding} {period("08:00", "14:00")}",
    ]
  })
}

test "an outage that's extended into another leaves too few pumps" {
  with_shift(() => {
    expect ask("OUT id=X-2 disables=FP-B {period("18:00", "20:00")}")[0] == "CLEAR q"
    shortage = "SHORT fire-pumps available=1 required=2 from={at("18:00")}"
    expect extend("X-1", "19:00") == [
      "CONFLICTS q 1",
      "RECORDED X-1",
      as_of("11:00"),
      "WINDOW from={at("20:00")} to=2030-05-02T07:00:00Z",
      "{shortage} with=X-2",
    ]
    expect ask("CHECK {maintenance} {period("18:00", "19:00")}") == [
      "CONFLICTS q 1",
      as_of("11:00"),
      "WINDOW {period("19:00", "20:00")}",
      "{shortage} with=X-1,X-2",
    ]
  })
}

test "an extension can bring a shortage and a clash at once, and the board counts both" {
  head: List<Text> = [
    "CONFLICTS q 2",
    "RECORDED W-1",
    as_of("07:00"),
    "WINDOW {period("17:00", "23:00")}",
  ]
  shortage = "SHORT fire-pumps available=1 required=2 from={at("13:00")} with=P-1"
  clash = "CLASH P-1 rule=sparks {pipe_opening} {afternoon}"
  with_server(() => {
    _ = ask("OPEN id=W-1 {welding} {morning} disables=FP-A")
    _ = ask("OPEN id=P-1 {pipe_opening} {afternoon} disables=FP-B", :bo)
    expect extend("W-1", "14:00") == head + [shortage, clash]
    expect ask("EXTEND id=W-1 to={at("14:00")} skip=1") == head + [clash]
    expect ask("LIST unit=FP-B") == [
      "BOARD q 1 overdue=0 in-conflict=1",
      as_of("07:00"),
      "{p1_line} disables=FP-B conflicts=2",
    ]
  })
}

test "late requests don't undo an extension, and the closed record has the new end" {
  with_shift(() => {
    for to in ["12:30", "13:00"] { expect extend("W-1", to, :bo)[1] == "RECORDED W-1" }
    expect extend("W-1", "12:30", :bo) == ["ERROR q would-shorten"]
    expect ask("OPEN id=W-1 {welding} {morning}") == ["ERROR q id-in-use"]
    expect ask("OPEN id=W-1 {welding} {period("08:00", "13:00")}") == w1_until_13

    set_clock("11:30")
    expect ask("CLOSE id=W-1", :bo) == ["CLOSED q W-1"]
    expect extend("W-1", "14:00") == ["ERROR q id-closed"]
    expect ask("SHOW id=W-1") == [
      "CLOSED q W-1",
      "JOB W-1 by=ann {welding} {period("08:00", "13:00")}",
      "HISTORY opened={at("07:00")} closed={at("11:30")} closed-by=bo",
    ]
  })
}

const malformed: List<(Text, Text)> = [
  ("to={at("13:00")}", "missing id"),
  ("id=W-1", "missing to"),
  ("id=W-1 to=noon", "bad-value to"),
  ("id=W-1 to={at("13:00")} skip=-1", "bad-value skip"),
  ("id=W-1 to={at("13:00")} deck=cellar", "bad-request"),
]

test "an EXTEND that's wrong, or is a stranger's, changes nothing" {
  with_shift(() => {
    board = ask("LIST")
    for (fields, reason) in malformed { expect ask("EXTEND {fields}") == ["ERROR q {reason}"] }
    expect extend("W-9", "13:00") == ["ERROR q unknown-id"]
    for to in ["16:00", "12:00"] { expect extend("P-1", to) == ["ERROR q would-shorten"] }
    expect send_datagram("eve", "{Supervisor.ann.token}0 q EXTEND id=W-1 to={at("13:00")}") == ""

    set_clock("11:00")  // Waiting for that reply took 10 s.
    expect ask("LIST") == board
  })
}

test "while the clock is behind, that comes before any error but a malformed field" {
  with_shift(() => {
    _ = ask("LIST")
    _ = ask("CLOSE id=X-1")
    set_clock("10:00")
    for id in ["W-1", "W-9", "P-1", "X-1"] {
      expect extend(id, "13:00") == ["ERROR q clock-behind"]
    }

    for (fields, reason) in malformed { expect ask("EXTEND {fields}") == ["ERROR q {reason}"] }
    set_clock("11:00")
    expect ask("SHOW id=W-1")[1] == "JOB W-1 by=ann {welding} {morning} conflicts=0"
  })
}

test "work can be extended when the register is full" {
  with_server(() => {
    for number in 1..=2_000 { _ = ask("OPEN id=M-{number} {maintenance} {morning}") }
    for number in 1..=200 { _ = ask("OUT id=X-{number} disables=FP-A {morning}") }
    expect ask("OUT id=X-201 disables=FP-A {morning}") == ["ERROR q full"]

    set_clock("07:30")  // Filling it took some seconds.
    for id in ["M-1", "X-1"] {
      expect extend(id, "13:00")
        == ["CLEAR q", "RECORDED {id}", as_of("07:30"), "WINDOW {period("08:00", "13:00")}"]
    }
  })
}

// ## Races and failures

test "when an extension and work that clashes with it are sent at once, they aren't both cleared" {
  with_shift(() => {
    replies = ask_at_once([
      "EXTEND id=W-1 to={at("13:00")}",
      "OPEN id=P-2 {pipe_opening} {period("12:00", "13:00")}",
    ])
    expect replies.all(reply => reply[1].starts_with("RECORDED "))
    expect replies.any(reply => reply[0] == "CONFLICTS q 1")
  })
}

test "when extensions and a CLOSE race, the record has the latest end that was confirmed" {
  ends: List<Text> = ["12:30", "14:00", "13:00"]
  with_shift(() => {
    replies = ask_at_once(ends.map(to => "EXTEND id=W-1 to={at(to)}") + ["CLOSE id=W-1"])
    var latest = "12:00"
    for index, to in ends {
      if replies[index].has("RECORDED W-1") {
        if to > latest { latest = to }
      } else {
        expect replies[index] is ["ERROR q would-shorten" | "ERROR q id-closed"]
      }
    }

    expect ask("SHOW id=W-1")[..2] == ["CLOSED q W-1", w1_until(latest)]
  })
}

// The copy changes nothing, so it has no write of its own to wait for.
test "a copy of an EXTEND isn't confirmed while the first is still on its way to the disk" {
  with_shift(() => {
    set_disk_fault(:slow(1s))
    _ = tasks.all(
      () => send("EXTEND id=W-1 to={at("13:00")}", handheld: "first"),
      () => {
        wait(200ms)
        expect extend("W-1", "13:00")[1] == "RECORDED W-1"
        power_loss()
      },
    )

    set_disk_fault(:ok)
    start([])
    expect ask("SHOW id=W-1")[1] == "{w1_until("13:00")} conflicts=0"
  })
}

// The crash may come between saving and replying, so only `not-saved` rules the extension out.
test "whatever fails, a confirmed extension lasts, nothing else changes, and asking again is safe" {
  with_shift(() => {
    board = ask("LIST")[2..]
    extended = board.map(line => line.replace(w1_until("12:00"), w1_until("13:00")))
    reply = simulate(() => {
      send("EXTEND id=W-1 to={at("13:00")}", :bo, handheld: "first")
    })

    power_loss()
    start([])
    set_clock("11:30")
    found = ask("LIST")[2..]
    expect found == board or found == extended
    if reply.contains("RECORDED") { expect found == extended }
    if reply.contains("not-saved") { expect found == board }

    expect extend("W-1", "13:00")[1] == "RECORDED W-1"
    power_loss()
    start([])
    expect ask("LIST")[2..] == extended
  })
}

// This looks for the harm itself. Requests are drawn from a few, so most are late copies.
test "however requests are repeated and reordered, welding counts until its latest end" (
  seed: u32,
) {
  ends: List<Text> = ["11:30", "12:00", "12:10", "12:20", "12:30", "12:40"]
  with_shift(() => {
    var rng = random.new(seed), confirmed = "12:00"
    for _ in 0..8 {
      to = ends[rng.below(ends.size)]
      command = if rng.below(3) == 0 {
        "OPEN id=W-1 {welding} {period("08:00", to)}"
      } else {
        "EXTEND id=W-1 to={at(to)}"
      }

      if ask(command).has("RECORDED W-1") and to > confirmed { confirmed = to }
      if rng.below(4) == 0 {
        power_loss()
        start([])
      }

      expect ask("CHECK {pipe_opening} {period("11:59", "18:00")}").last()
        == "CLASH W-1 rule=sparks {welding} {period("08:00", confirmed)}"
    }
  })
}

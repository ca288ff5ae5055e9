// LIST, which gives the board of open permits.
import random
import tasks
import server/scenarios { set_disk_fault, start, wait }
import ./harness {
  Supervisor, afternoon, all_day, as_of, ask, maintenance, morning, p1_line, pipe_opening, send,
  send_datagram, send_shift, set_clock, w1_line, welding, with_server, x1_line,
}

with scenarios

fn open_maintenance(id: Str) {
  expect ask("OPEN id={id} {maintenance} {morning}")[0] == "CLEAR q"
}

fn ids_on(page: [Text]) -> List<Text> {
  page.filter_map(line => if line.words().list() is ["JOB" | "OUTAGE", id, ..] { id } else { none })
}

// ## What's listed

test "LIST shows the shift in order of id, with whoever first opened each permit" {
  with_server(() => {
    expect ask("LIST") == ["BOARD q 0 overdue=0 in-conflict=0", as_of("07:00")]
    send_shift()
    _ = ask("OPEN id=W-1 {welding} {morning}", :bo)
    expect ask("LIST") == [
      "BOARD q 3 overdue=0 in-conflict=0",
      as_of("07:00"),
      "{p1_line} conflicts=0",
      "{w1_line} conflicts=0",
      "{x1_line} conflicts=0",
    ]
  })
}

test "filters choose what's listed, and conflicts are still counted against all the open work" {
  with_server(() => {
    send_shift()
    set_clock("12:30")
    pipe = "{p1_line} conflicts=1"
    weld = "{w1_line} conflicts=1 overdue"
    pump = "{x1_line} conflicts=0"
    expect ask("LIST") == ["BOARD q 3 overdue=1 in-conflict=2", as_of("12:30"), pipe, weld, pump]
    for filter in ["deck=cellar", "kind=pipe-opening", "only=mine,in-conflict"] {
      expect ask("LIST {filter}", :bo)
        == ["BOARD q 1 overdue=0 in-conflict=1", as_of("12:30"), pipe]
    }

    expect ask("LIST only=overdue") == ["BOARD q 1 overdue=1 in-conflict=1", as_of("12:30"), weld]
    expect ask("LIST unit=FP-A") == ["BOARD q 1 overdue=0 in-conflict=0", as_of("12:30"), pump]
    expect ask("LIST deck=cellar unit=FP-A")
      == ["BOARD q 0 overdue=0 in-conflict=0", as_of("12:30")]
  })
}

test "the board lists all the work that a breakdown has put in conflict" {
  with_server(() => {
    weld = "kind=welding deck=main at=5.00,40.00 {morning}"
    for number in 1..=7 { _ = ask("OPEN id=H-{number} {weld}") }
    _ = ask("OPEN id=P-1 {pipe_opening} {afternoon}", :bo)
    expect ask("OUT id=X-1 disables=GD-2,GD-1,GD-2 {morning}")[4]
      .ends_with(" with=H-1,H-2,H-3,H-4,H-5,+2")

    welds = ask("LIST kind=welding only=in-conflict")
    expect welds[0] == "BOARD q 7 overdue=0 in-conflict=7"
    expect welds[2..] == List.filled_by(7, index => "JOB H-{index + 1} by=ann {weld} conflicts=1")
    expect ask("LIST")[0] == "BOARD q 9 overdue=0 in-conflict=8"
    expect ask("LIST after=P-1")[2..]
      == ["OUTAGE X-1 by=ann {morning} disables=GD-1,GD-2 conflicts=1"]
  })
}

test "`mine` goes by the whole name, and not by how it's shown" {
  with_server(() => {
    _ = ask("OUT id=X-1 disables=GD-1 {morning}", :ase)
    _ = ask("OUT id=X-2 disables=GD-1 {morning}", :lookalike)
    _ = ask("OUT id=X-1 disables=GD-1 {morning}", :lookalike)
    expect ids_on(ask("LIST only=mine", :ase)) == ["X-1"]
    expect ids_on(ask("LIST only=mine", :lookalike)) == ["X-2"]
  })
}

test "a LIST that's wrong gets its own error, even while the clock is behind" {
  is_behind = each(false, true)
  with_server(() => {
    send_shift()
    if is_behind { set_clock("06:00") }
    for (fields, reason) in [
      ("deck=mian", "unknown-deck"),
      ("kind=weld", "unknown-kind"),
      ("unit=FPA", "unknown-equipment FPA"),
      ("deck=mian kind=weld unit=FPA", "unknown-equipment FPA"),
      ("unit=FP-A,FP-B", "bad-value unit"),
      ("only=late", "bad-value only"),
      ("deck=", "bad-value deck"),
      ("after=", "bad-value after"),
      ("skip=1", "bad-request"),
    ] {
      expect ask("LIST {fields}") == ["ERROR q {reason}"]
    }

    expect send_datagram("eve", "{Supervisor.ann.token}0 q LIST") == ""
  })
}

// ## Paging

test "paging lists each permit once, though work is opened and closed between pages" {
  with_server(() => {
    ids = List.filled_by(30, index => "M-{(index + 1).zero_pad(2)}")
    for id in ids { open_maintenance(id) }

    first = ask("LIST")
    seen = ids_on(first).size
    expect first[0] == "BOARD q 30 overdue=0 in-conflict=0"
    expect seen > 2 and ids_on(first) == ids[..seen]
    expect first.last() == "MORE {30 - seen} after={ids[seen - 1]}"

    for id in [ids[0], ids[seen - 1]] { _ = ask("CLOSE id={id}") }
    for id in ["A-1", "Z-1", "Z-2"] { open_maintenance(id) }

    counts = "BOARD q 31 overdue=0 in-conflict=0"
    wanted = ids[seen..] + ["Z-1", "Z-2"]
    var rest = List<Text>()
    while rest.size < wanted.size {
      page = ask("LIST after={rest.last() else ids[seen - 1]}")
      expect page[0] == counts and not ids_on(page).is_empty()
      rest += ids_on(page)
      left = wanted.size - rest.size
      expect page.filter(line => line.starts_with("MORE"))
        == if left > 0 { ["MORE {left} after={rest[rest.size - 1]}"] } else { [] }
    }

    expect rest == wanted
    expect ask("LIST after=Z-2") == [counts, as_of("07:00")]
  })
}

test "ids are listed in the order of their bytes, and `after` goes by the same order" {
  ids: List<Text> = ["-", ".", "/", "0", "CLEAR", "W", "W-1", "W-10", "W-2", "Z", "_", "a"]
  with_server(() => {
    for id in ids.reversed() { _ = ask("OUT id={id} disables=GD-1 {morning}") }
    for index, id in ids {
      expect ids_on(ask("LIST after={id}")).first() == ids.get(index + 1)
    }
  })
}

// This looks for the harm itself. Most of the permits stay open, and others come and go.
test "whatever changes between pages, work that stays open is listed exactly once" (seed: u32) {
  with_server(() => {
    var rng = random.new(seed), ids = List.filled_by(80, number => "M-{number}")
    rng.shuffle(edit ids)
    for id in ids[..40] { open_maintenance(id) }

    var page = ask("LIST deck=cellar"), listed = ids_on(page), changes = 0
    while page[page.size - 1].words().list() is ["MORE", _, after] {
      for _ in 0..rng.below(4) {
        _ = ask("CLOSE id={ids[changes]}")
        open_maintenance(ids[40 + changes])
        changes += 1
      }

      page = ask("LIST deck=cellar {after}")
      listed += ids_on(page)
    }

    expect Set.of(listed).size == listed.size
    expect ids[changes..40].all(id => listed.has(id))
  })
}

// ## Races and failures

test "boards that race with an OPEN and a CLOSE each show the register at one moment" {
  commands: List<Text> = [
    "LIST",
    "OPEN id=P-1 {pipe_opening} {morning}",
    "LIST",
    "CLOSE id=W-1",
    "LIST",
    "LIST",
  ]
  with_server(() => {
    _ = ask("OPEN id=W-1 {welding} {morning}")
    replies = simulate(only: [], () => {
      tasks.map_index(commands.size, index => ask(commands[index], handheld: "{index}"))
    })

    for index, reply in replies {
      if commands[index] != "LIST" { continue }
      count = ids_on(reply).size
      conflicts = if count == 2 { 1 } else { 0 }
      expect reply[0] == "BOARD q {count} overdue=0 in-conflict={2 * conflicts}"
      expect reply[2..].all(line => line.ends_with(" conflicts={conflicts}"))
    }
  })
}

test "a change isn't shown, or waited for, until it's on disk" {
  with_server(() => {
    send_shift()
    set_disk_fault(:slow(2s))
    _ = tasks.all(
      () => ask("CLOSE id=W-1", handheld: "closer"),
      () => ask("OUT id=X-2 disables=FP-B {all_day}", handheld: "opener"),
      () => {
        wait(500ms)
        expect ids_on(ask("LIST")) == ["P-1", "W-1", "X-1"]
        expect ask("SHOW id=W-1")[0] == "CLEAR q"
        expect ask("SHOW id=X-2") == ["ERROR q unknown-id"]
      },
    )

    expect ids_on(ask("LIST")) == ["P-1", "X-1", "X-2"]
  })
}

test "LIST and SHOW write nothing, so they work on a full disk" {
  with_server(() => {
    send_shift()
    set_disk_fault(:full)
    expect ask("CLOSE id=W-1") == ["ERROR q not-saved"]
    expect ask("LIST")[0] == "BOARD q 3 overdue=0 in-conflict=0"
    expect ask("SHOW id=W-1")[0] == "CLEAR q"
  })
}

// One of the faults moves the clock, so the first question may be refused or find overdue work.
test "whatever is delayed or lost, a board that arrives is whole, and asking again works" {
  with_server(() => {
    send_shift()
    reply = simulate(() => send("LIST", handheld: "first"))
    if reply != "" and reply != "ERROR q clock-behind\nEND\n" {
      expect reply.starts_with("BOARD q 3 ") and reply.ends_with("\nEND\n")
      expect ids_on(reply.lines().map(line => "{line}")) == ["P-1", "W-1", "X-1"]
    }

    start([])
    set_clock("07:30")
    expect ask("LIST")[0] == "BOARD q 3 overdue=0 in-conflict=0"
  })
}

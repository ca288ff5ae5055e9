// These tests send LIST and SHOW to the real main, on a simulated network, disk and clock.
import random
import tasks
import server/scenarios { move_clock, set_disk_fault, start, wait }
import ./names { Name }
import ./samples { example_site }
import ./site { EquipmentRule, Site }
import ./scenes/harness {
  Supervisor, afternoon, all_day, as_of, ask, maintenance, morning, pipe_opening, restart_on, send,
  send_datagram, send_shift, set_clock, welding, with_server, with_site,
}

with scenarios

const p1 = "JOB P-1 by=bo {pipe_opening} {afternoon}"
const w1 = "JOB W-1 by=ann {welding} {morning}"
const x1 = "OUTAGE X-1 by=bo {all_day} disables=FP-A"

test "SHOW finds that cleared work has come into conflict, and then that it's clear again" {
  with_server(() => {
    send_shift()
    set_clock("12:30")
    expect ask("SHOW id=P-1") == [
      "CONFLICTS q 1",
      "{p1} conflicts=1",
      as_of("12:30"),
      "WINDOW none",
      "CLASH W-1 rule=sparks {welding} {morning} overdue",
    ]
    expect ask("SHOW id=W-1", :bo)[..2] == ["CONFLICTS q 1", "{w1} conflicts=1 overdue"]
    expect ask("SHOW id=X-1") == ["CLEAR q", "{x1} conflicts=0", as_of("12:30"), "WINDOW {all_day}"]

    set_clock("12:40")
    expect ask("CLOSE id=W-1", :bo) == ["CLOSED q W-1"]
    expect ask("SHOW id=P-1")
      == ["CLEAR q", "{p1} conflicts=0", as_of("12:40"), "WINDOW {afternoon}"]
  })
}

test "a long SHOW is shortened, and the rest can be asked for" {
  with_server(() => {
    for number in 10..22 { _ = ask("OPEN id=W-{number} {welding} {afternoon}") }
    _ = ask("OPEN id=P-1 {pipe_opening} {afternoon}", :bo)

    first = ask("SHOW id=P-1")
    expect first[..2] == ["CONFLICTS q 12", "{p1} conflicts=12"] and first.last() == "MORE 4 skip=8"
    rest = ask("SHOW id=P-1 skip=8")
    expect rest[..4] == first[..4] and rest[4].starts_with("CLASH W-18 ") and rest.size == 8
  })
}

test "a SHOW needs a token, and an id that has been recorded" {
  with_server(() => {
    expect ask("SHOW") == ["ERROR q missing id"]
    expect ask("SHOW id=W-1") == ["ERROR q unknown-id"]
    send_shift()
    expect send_datagram("eve", "{Supervisor.ann.token}0 q SHOW id=W-1") == ""

    // A refused SHOW isn't remembered, as a refused CLOSE would be.
    expect ask("CLOSE id=W-1") == ["CLOSED q W-1"]
  })
}

test "SHOW gives the history of closed work, and the same after a restart" {
  with_server(() => {
    move_clock(700ms)
    send_shift()
    set_clock("12:40")
    move_clock(700ms)
    _ = ask("CLOSE id=W-1", :bo)
    _ = ask("CLOSE id=W-1", :ann)
    history = "HISTORY opened=2030-05-01T07:00:00Z closed=2030-05-01T12:40:00Z closed-by=bo"
    expect ask("SHOW id=W-1") == ["CLOSED q W-1", w1, history]
    start([])
    expect ask("SHOW id=W-1{each("", " skip=3")}") == ["CLOSED q W-1", w1, history]
  })
}

test "HISTORY has what the clock read, however little it had been set back" {
  (step, closed_at) = each((50s, "11:59:10"), (1s, "11:59:59"), (61s, "11:58:59"))
  history = "HISTORY opened=2030-05-01T12:00:00Z closed=2030-05-01T{closed_at}Z closed-by=ann"
  with_server(() => {
    set_clock("12:00")
    _ = ask("OPEN id=W-1 {welding} {afternoon}")
    move_clock(-step)
    _ = ask("CLOSE id=W-1")
    expect ask("SHOW id=W-1").last() == history
    start([])
    expect ask("SHOW id=W-1").last() == history
  })
}

fn site_with_doors() -> Site {
  var site = example_site()
  doors = List<Name>.filled_by(7, index => "D-{index + 1}")
  site.equipment = site.equipment.map(units => doors + units)
  site.equipment_rules.insert(0, EquipmentRule { name: "doors", units: doors, min_available: 0 })
  site
}

const x2 = "OUTAGE X-2 by=Åse_Berg {morning} disables=D-1,D-2,D-3,D-4,D-5,+2"

test "closed work is shown even if the site has changed, or the clock is behind" {
  with_site(site_with_doors(), () => {
    _ = ask("OUT id=X-2 disables=D-7,D-6,D-5,D-4,D-3,D-2,D-1 {morning}", :ase)
    expect ask("LIST unit=D-7")[2..] == ["{x2} conflicts=0"]
    _ = ask("OPEN id=W-1 {welding} {morning}")
    _ = ask("CLOSE id=X-2", :ase)

    restart_on(example_site())
    set_clock("06:00")
    expect ask("SHOW id=W-1") == ["ERROR q clock-behind"]
    history = "HISTORY opened=2030-05-01T07:00:00Z closed=2030-05-01T07:00:00Z closed-by=Åse_Berg"
    expect ask("SHOW id=X-2") == ["CLOSED q X-2", x2, history]
  })
}

test "LIST shows the shift in order of id, with whoever first opened each permit" {
  with_server(() => {
    expect ask("LIST") == ["BOARD q 0 overdue=0 in-conflict=0", as_of("07:00")]
    send_shift()
    _ = ask("OPEN id=W-1 {welding} {morning}", :bo)
    expect ask("LIST") == [
      "BOARD q 3 overdue=0 in-conflict=0",
      as_of("07:00"),
      "{p1} conflicts=0",
      "{w1} conflicts=0",
      "{x1} conflicts=0",
    ]
  })
}

fn open_maintenance(id: Str) {
  expect ask("OPEN id={id} {maintenance} {morning}")[0] == "CLEAR q"
}

fn ids_on(page: [Text]) -> List<Text> {
  page.filter_map(line => if line.words().list() is ["JOB" | "OUTAGE", id, ..] { id } else { none })
}

test "paging lists each permit once, though work is opened and closed between pages" {
  with_server(() => {
    ids = List.filled_by(30, index => "M-{(index + 1).zero_pad(2)}")
    for id in ids { open_maintenance(id) }

    first = ask("LIST")
    seen = ids_on(first).size
    expect first[0] == "BOARD q 30 overdue=0 in-conflict=0"
    expect seen > 2 and ids_on(first) == ids[..seen]
    expect first.last() == "MORE {30 - seen} after={ids[seen - 1]}"

    for id in [ids[0], ids[seen - 1]] { _ = ask("CLOSE id={id}") }
    for id in ["A-1", "Z-1", "Z-2"] { open_maintenance(id) }

    counts = "BOARD q 31 overdue=0 in-conflict=0"
    wanted = ids[seen..] + ["Z-1", "Z-2"]
    var rest = List<Text>()
    while rest.size < wanted.size {
      page = ask("LIST after={rest.last() else ids[seen - 1]}")
      expect page[0] == counts and not ids_on(page).is_empty()
      rest += ids_on(page)
      left = wanted.size - rest.size
      expect page.filter(line => line.starts_with("MORE"))
        == if left > 0 { ["MORE {left} after={rest[rest.size - 1]}"] } else { [] }
    }

    expect rest == wanted
    expect ask("LIST after=Z-2") == [counts, as_of("07:00")]
  })
}

test "ids are listed in the order of their bytes, and `after` goes by the same order" {
  ids: List<Text> = ["-", ".", "/", "0", "CLEAR", "W", "W-1", "W-10", "W-2", "Z", "_", "a"]
  with_server(() => {
    for id in ids.reversed() { _ = ask("OUT id={id} disables=GD-1 {morning}") }
    for index, id in ids {
      expect ids_on(ask("LIST after={id}")).first() == ids.get(index + 1)
    }
  })
}

test "a board's AS-OF holds the clock, and only closed work is shown while that's behind" {
  with_server(() => {
    send_shift()
    _ = ask("CLOSE id=X-1")
    set_clock("12:30")
    _ = ask("LIST")
    set_clock("11:30")
    for command in ["LIST", "SHOW id=W-1", "SHOW id=W-9", "CHECK {pipe_opening} {afternoon}"] {
      expect ask(command) == ["ERROR q clock-behind"]
    }

    history = "HISTORY opened=2030-05-01T07:00:00Z closed=2030-05-01T07:00:00Z closed-by=ann"
    expect ask("SHOW id=X-1") == ["CLOSED q X-1", x1, history]
  })
}

test "filters choose what's listed, and conflicts are still counted against all the open work" {
  with_server(() => {
    send_shift()
    set_clock("12:30")
    pipe = "{p1} conflicts=1"
    weld = "{w1} conflicts=1 overdue"
    pump = "{x1} conflicts=0"
    expect ask("LIST") == ["BOARD q 3 overdue=1 in-conflict=2", as_of("12:30"), pipe, weld, pump]
    for filter in ["deck=cellar", "kind=pipe-opening", "only=mine,in-conflict"] {
      expect ask("LIST {filter}", :bo)
        == ["BOARD q 1 overdue=0 in-conflict=1", as_of("12:30"), pipe]
    }

    expect ask("LIST only=overdue") == ["BOARD q 1 overdue=1 in-conflict=1", as_of("12:30"), weld]
    expect ask("LIST unit=FP-A") == ["BOARD q 1 overdue=0 in-conflict=0", as_of("12:30"), pump]
    expect ask("LIST deck=cellar unit=FP-A")
      == ["BOARD q 0 overdue=0 in-conflict=0", as_of("12:30")]
  })
}

test "the board lists all the work that a breakdown has put in conflict" {
  with_server(() => {
    weld = "kind=welding deck=main at=5.00,40.00 {morning}"
    for number in 1..=7 { _ = ask("OPEN id=H-{number} {weld}") }
    _ = ask("OPEN id=P-1 {pipe_opening} {afternoon}", :bo)
    expect ask("OUT id=X-1 disables=GD-2,GD-1,GD-2 {morning}")[4]
      .ends_with(" with=H-1,H-2,H-3,H-4,H-5,+2")

    welds = ask("LIST kind=welding only=in-conflict")
    expect welds[0] == "BOARD q 7 overdue=0 in-conflict=7"
    expect welds[2..] == List.filled_by(7, index => "JOB H-{index + 1} by=ann {weld} conflicts=1")
    expect ask("LIST")[0] == "BOARD q 9 overdue=0 in-conflict=8"
    expect ask("LIST after=P-1")[2..]
      == ["OUTAGE X-1 by=ann {morning} disables=GD-1,GD-2 conflicts=1"]
  })
}

test "`mine` goes by the whole name, and not by how it's shown" {
  with_server(() => {
    _ = ask("OUT id=X-1 disables=GD-1 {morning}", :ase)
    _ = ask("OUT id=X-2 disables=GD-1 {morning}", :lookalike)
    _ = ask("OUT id=X-1 disables=GD-1 {morning}", :lookalike)
    expect ids_on(ask("LIST only=mine", :ase)) == ["X-1"]
    expect ids_on(ask("LIST only=mine", :lookalike)) == ["X-2"]
  })
}

test "a LIST that's wrong gets its own error, even while the clock is behind" {
  is_behind = each(false, true)
  with_server(() => {
    send_shift()
    if is_behind { set_clock("06:00") }
    for (fields, reason) in [
      ("deck=mian", "unknown-deck"),
      ("kind=weld", "unknown-kind"),
      ("unit=FPA", "unknown-equipment FPA"),
      ("deck=mian kind=weld unit=FPA", "unknown-equipment FPA"),
      ("unit=FP-A,FP-B", "bad-value unit"),
      ("only=late", "bad-value only"),
      ("deck=", "bad-value deck"),
      ("after=", "bad-value after"),
      ("skip=1", "bad-request"),
    ] {
      expect ask("LIST {fields}") == ["ERROR q {reason}"]
    }

    expect send_datagram("eve", "{Supervisor.ann.token}0 q LIST") == ""
  })
}

// This looks for the harm itself. Most of the permits stay open, and others come and go.
test "whatever changes between pages, work that stays open is listed exactly once" (seed: u32) {
  with_server(() => {
    var rng = random.new(seed), ids = List.filled_by(80, number => "M-{number}")
    rng.shuffle(edit ids)
    for id in ids[..40] { open_maintenance(id) }

    var page = ask("LIST deck=cellar"), listed = ids_on(page), changes = 0
    while page[page.size - 1].words().list() is ["MORE", _, after] {
      for _ in 0..rng.below(4) {
        _ = ask("CLOSE id={ids[changes]}")
        open_maintenance(ids[40 + changes])
        changes += 1
      }

      page = ask("LIST deck=cellar {after}")
      listed += ids_on(page)
    }

    expect Set.of(listed).size == listed.size
    expect ids[changes..40].all(id => listed.has(id))
  })
}

test "boards that race with an OPEN and a CLOSE each show the register at one moment" {
  commands: List<Text> = [
    "LIST",
    "OPEN id=P-1 {pipe_opening} {morning}",
    "LIST",
    "CLOSE id=W-1",
    "LIST",
    "LIST",
  ]
  with_server(() => {
    _ = ask("OPEN id=W-1 {welding} {morning}")
    replies = simulate(only: [], () => {
      tasks.map_index(commands.size, index => ask(commands[index], handheld: "{index}"))
    })

    for index, reply in replies {
      if commands[index] != "LIST" { continue }
      count = ids_on(reply).size
      conflicts = if count == 2 { 1 } else { 0 }
      expect reply[0] == "BOARD q {count} overdue=0 in-conflict={2 * conflicts}"
      expect reply[2..].all(line => line.ends_with(" conflicts={conflicts}"))
    }
  })
}

test "a change isn't shown, or waited for, until it's on disk" {
  with_server(() => {
    send_shift()
    set_disk_fault(:slow(2s))
    _ = tasks.all(
      () => ask("CLOSE id=W-1", handheld: "closer"),
      () => ask("OUT id=X-2 disables=FP-B {all_day}", handheld: "opener"),
      () => {
        wait(500ms)
        expect ids_on(ask("LIST")) == ["P-1", "W-1", "X-1"]
        expect ask("SHOW id=W-1")[0] == "CLEAR q"
        expect ask("SHOW id=X-2") == ["ERROR q unknown-id"]
      },
    )

    expect ids_on(ask("LIST")) == ["P-1", "X-1", "X-2"]
  })
}

test "LIST and SHOW write nothing, so they work on a full disk" {
  with_server(() => {
    send_shift()
    set_disk_fault(:full)
    expect ask("CLOSE id=W-1") == ["ERROR q not-saved"]
    expect ask("LIST")[0] == "BOARD q 3 overdue=0 in-conflict=0"
    expect ask("SHOW id=W-1")[0] == "CLEAR q"
  })
}

// One of the faults moves the clock, so the first question may be refused or find overdue work.
test "whatever is delayed or lost, a board that arrives is whole, and asking again works" {
  with_server(() => {
    send_shift()
    reply = simulate(() => send("LIST", handheld: "first"))
    if reply != "" and reply != "ERROR q clock-behind\nEND\n" {
      expect reply.starts_with("BOARD q 3 ") and reply.ends_with("\nEND\n")
      expect ids_on(reply.lines().map(line => "{line}")) == ["P-1", "W-1", "X-1"]
    }

    start([])
    set_clock("07:30")
    expect ask("LIST")[0] == "BOARD q 3 overdue=0 in-conflict=0"
  })
}

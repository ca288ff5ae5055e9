// What holds the server's clock, and what happens while it's behind.
import random
import tasks
import time
import server/scenarios { checkpoint, move_clock, send_sigterm, set_disk_fault, start, wait }
import ./harness {
  afternoon, ask, moment, morning, move_clock_to, pipe_opening, send, send_shift, set_clock,
  welding, with_server, x1_line,
}

with scenarios

const clock_behind = "ERROR q clock-behind\nEND\n"

// ## A clock that goes back

test "setting the clock back doesn't make overdue work on time again" {
  with_server(() => {
    _ = send("OPEN id=W-1 {welding} {morning}")
    set_clock("12:30")
    question = "CHECK {pipe_opening} {afternoon}"
    first = send(question)
    expect first.starts_with("CONFLICTS q 1\nAS-OF 2030-05-01T12:30:00Z\nWINDOW none\nCLASH W-1 ")
    expect first.ends_with(" overdue\nEND\n")

    set_clock("11:30")
    since = checkpoint()
    expect send(question) == clock_behind
    expect send("OPEN id=P-1 {pipe_opening} {afternoon}") == clock_behind
    expect send("OUT id=X-1 disables=FP-A {afternoon}") == clock_behind
    expect since.was_logged("2030-05-01T12:30:00") and not since.was_logged("W-1")

    set_clock("12:30")
    expect send(question) == first
    for id in ["P-1", "X-1"] { expect send("CLOSE id={id}") == "ERROR q unknown-id\nEND\n" }
  })
}

// This looks for the harm itself. The welding ends partway through a second, which AS-OF doesn't
// show, and the clock is also moved while requests are being saved.
test "however the clock is moved, work that was called overdue is never on time again" (seed: u32) {
  offsets = [-2h, -30s, -1s, -400ms, -100ms, 100ms, 300ms, 1s, 30s]
  end = moment("2030-05-01T12:00:00.5Z")
  with_server(() => {
    var rng = random.new(seed), was_overdue = false
    _ = send("OPEN id=W-1 {welding} from=2030-05-01T08:00:00Z to={time.Timestamp.of(end)}")
    set_disk_fault(:slow(200ms))
    for number in 0..12 {
      command = if rng.below(3) == 0 { "OPEN id=P-{number}" } else { "CHECK" }
      move_clock(end + offsets[rng.below(offsets.size)] - Clock.now())
      jump = if rng.below(2) == 0 { offsets[rng.below(offsets.size)] } else { 0s }
      (reply, _) = tasks.all(
        () => send("{command} {pipe_opening} {afternoon}"),
        () => {
          wait(50ms)
          move_clock(jump)
        },
      )

      if reply == clock_behind {
        expect send("CLOSE id=P-{number}") == "ERROR q unknown-id\nEND\n"
      } else if was_overdue or not reply.starts_with("CLEAR q\n") {
        expect reply.starts_with("CONFLICTS q 1\n") and reply.ends_with(" overdue\nEND\n")
        was_overdue = true
      }

      // Only the earlier advice is left to hold the clock back.
      if reply.contains("RECORDED") { _ = send("CLOSE id=P-{number}") }
    }
  })
}

test "requests that arrive together aren't refused on a sound clock" {
  delay = each(1ms, 700ms)
  with_server(() => {
    set_disk_fault(:slow(delay))
    replies = simulate(only: [], () => tasks.map_index(6, index => {
      wait(delay * index / 3)
      command = if index % 3 == 2 { "CHECK" } else { "OPEN id=W-{index}" }
      send("{command} {welding} {morning}", handheld: "{index}")
    }))

    expect replies.all(reply => reply.starts_with("CLEAR q\n"))
  })
}

// ## What holds it

test "only advice and open work hold the clock, and a refusal or a CLOSE doesn't" {
  step = each(30s, 1h)
  with_server(() => {
    set_clock("12:00")
    _ = send("OPEN id=W-1 {welding} {afternoon}")
    move_clock(step)
    expect send("CHECK {welding} {morning}") == "ERROR q hours-over\nEND\n"
    expect send("OPEN id=W-1 {welding} {morning}") == "ERROR q id-in-use\nEND\n"
    expect send("CLOSE id=W-1") == "CLOSED q W-1\nEND\n"

    move_clock(-step)
    for command in ["OPEN id=W-2", "CHECK"] {
      expect send("{command} {welding} {afternoon}").contains("\nAS-OF 2030-05-01T12:00:00Z\n")
    }
  })
}

test "SHOW's AS-OF holds the clock, but a refusal doesn't" {
  with_server(() => {
    send_shift()
    set_clock("12:30")
    expect ask("SHOW id=W-9") == ["ERROR q unknown-id"]
    set_clock("11:30")
    expect ask("SHOW id=P-1")[0] == "CLEAR q"
    set_clock("11:29")
    for command in ["SHOW id=P-1", "SHOW id=W-9", "CHECK {pipe_opening} {afternoon}"] {
      expect ask(command) == ["ERROR q clock-behind"]
    }
  })
}

test "a board's AS-OF holds the clock, and only closed work is shown while that's behind" {
  with_server(() => {
    send_shift()
    _ = ask("CLOSE id=X-1")
    set_clock("12:30")
    _ = ask("LIST")
    set_clock("11:30")
    for command in ["LIST", "SHOW id=W-1", "SHOW id=W-9", "CHECK {pipe_opening} {afternoon}"] {
      expect ask(command) == ["ERROR q clock-behind"]
    }

    history = "HISTORY opened=2030-05-01T07:00:00Z closed=2030-05-01T07:00:00Z closed-by=ann"
    expect ask("SHOW id=X-1") == ["CLOSED q X-1", x1_line, history]
  })
}

// ## Recovering

test "after a restart, the clock is behind until it reaches the open work, or that's closed" {
  with_server(() => {
    _ = send("OPEN id=W-1 {welding} {morning}")
    send_sigterm()
    move_clock_to(moment("2020-01-01T00:00:00Z"))
    start([])
    since = checkpoint()
    question = "CHECK {pipe_opening} {afternoon}"
    expect send(question) == clock_behind
    expect since.was_logged("2030-05-01T07:00:00") and since.was_logged("W-1")

    expect send("CLOSE id=W-1") == "CLOSED q W-1\nEND\n"
    expect send(question).starts_with("CLEAR q\nAS-OF 2020-01-01T00:00:")
  })
}

test "a clock that ran fast is recovered from by closing the work that the log names, and restarting" {
  ids = List.filled_by(40, number => number.zero_pad(32))
  question = "CHECK {pipe_opening} {morning}"
  with_server(() => {
    set_clock("06:00")
    _ = send("OPEN id=W-1 {welding} {morning}")
    move_clock_to(moment("2040-01-01T00:00:00Z"))
    for id in ids { _ = send("OPEN id={id} {welding} {morning}") }

    set_clock("07:00")
    since = checkpoint()
    expect send(question) == clock_behind
    expect ids.all(id => since.was_logged(id)) and not since.was_logged("W-1")
    expect send("CHECK kind=weldin deck=main at=20,20 {morning}") == "ERROR q unknown-kind\nEND\n"

    for id in ids { expect send("CLOSE id={id}") == "CLOSED q {id}\nEND\n" }
    expect send(question) == clock_behind
    start([])
    expect send(question).starts_with("CONFLICTS q 1\n")
  })
}

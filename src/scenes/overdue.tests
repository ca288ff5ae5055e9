// Overdue work counts until it is closed, and no EXTEND puts it back on time.
import random
import tasks
import time
import server/scenarios { move_clock, power_loss, set_disk_fault, start, wait }
import ./harness {
  afternoon, as_of, ask, at, extend, maintenance, moment, morning, period, pipe_opening, send,
  send_patiently, set_clock, welding, with_server, with_shift,
}

with scenarios

const pipe_check = "CHECK {pipe_opening} {afternoon}"

test "overdue work counts as active until it's closed, even after a restart" {
  with_server(() => {
    _ = send("OPEN id=W-1 {welding} {morning}")
    expect send("CHECK {pipe_opening} {afternoon}").starts_with("CLEAR q\n")

    set_clock("12:00")
    power_loss()
    start([])
    clash = "CLASH W-1 rule=sparks kind=welding deck=main at=20.00,20.00 {morning} overdue"
    expect ask("CHECK {pipe_opening} {afternoon}")
      == ["CONFLICTS q 1", as_of("12:00"), "WINDOW none", clash]
    expect send("CHECK {pipe_opening} {morning}") == "ERROR q hours-over\nEND\n"

    _ = send("CLOSE id=W-1")
    expect send("CHECK {pipe_opening} {afternoon}").starts_with("CLEAR q\n")
  })
}

// ## Extending it

test "work that has been called overdue can't be put back on time" {
  question = each("LIST", "SHOW id=W-1", pipe_check)
  now = each("12:00", "12:30")
  with_shift(() => {
    set_clock(now)
    expect ask(question).any(line => line.ends_with(" overdue"))
    expect extend("W-1", "13:00") == ["ERROR q overdue"]
    expect ask(pipe_check)[2..]
      == ["WINDOW none", "CLASH W-1 rule=sparks {welding} {morning} overdue"]
  })
}

test "an outage that has been called overdue can't be put back on time" {
  with_shift(() => {
    set_clock("17:30")
    expect ask("SHOW id=X-1")[1].ends_with(" overdue")
    expect extend("X-1", "18:00") == ["ERROR q overdue"]
    expect ask("CHECK {maintenance} disables=FP-B {period("19:00", "20:00")}")[0] == "CONFLICTS q 1"
  })
}

test "overdue work gets the usual answers to any EXTEND that leaves it overdue" {
  with_shift(() => {
    set_clock("12:30")
    _ = ask("LIST")
    expect extend("W-1", "11:30") == ["ERROR q would-shorten"]

    set_clock("12:20")
    expect extend("W-1", "13:00") == ["ERROR q clock-behind"]

    set_clock("12:45")
    for to in ["12:00", "12:15", "12:40", "12:45"] {
      expect extend("W-1", to)[..2] == ["CONFLICTS q 1", "RECORDED W-1"]
      expect ask("SHOW id=W-1")[1]
        == "JOB W-1 by=ann {welding} {period("08:00", to)} conflicts=1 overdue"
    }

    expect extend("W-1", "12:46") == ["ERROR q overdue"]
  })
}

test "work whose end has passed can be extended if this run of the server hasn't called it overdue" {
  is_restarted = each(false, true)
  with_shift(() => {
    if is_restarted {
      set_clock("12:10")
      _ = ask("LIST")
      start([])
    }

    set_clock("12:30")
    expect extend("W-1", "13:00")[..2] == ["CLEAR q", "RECORDED W-1"]
    expect ask("LIST")[0] == "BOARD q 3 overdue=0 in-conflict=0"
  })
}

test "overdue work isn't on time if the clock goes back while an end that has passed is saved" {
  with_shift(() => {
    set_clock("12:10")
    _ = ask("LIST")
    set_clock("12:50")
    set_disk_fault(:slow(1s))
    (reply, _) = tasks.all(
      () => extend("W-1", "12:40", handheld: "extender"),
      () => {
        wait(100ms)
        set_clock("12:20")
        expect ask(pipe_check) == ["ERROR q clock-behind"]
      },
    )
    expect reply[..3] == ["CONFLICTS q 1", "RECORDED W-1", as_of("12:50")]
  })
}

test "an end that has passed holds the clock from before it's saved, and a refusal doesn't" {
  with_shift(() => {
    set_clock("12:10")
    _ = ask("LIST")
    set_clock("12:50")
    set_disk_fault(:full)
    expect extend("W-1", "12:40") == ["ERROR q not-saved"]
    expect extend("W-1", "13:00") == ["ERROR q overdue"]

    set_clock("12:39")
    expect ask(pipe_check) == ["ERROR q clock-behind"]
    set_clock("12:40")
    expect ask(pipe_check)[0] == "CONFLICTS q 1"
  })
}

// ## Work that runs over while its extension is being saved

// The EXTEND comes at 11:59:59, and its save takes until after W-1's old end. A question that's a
// write comes just before it, so that its advice is due in between.
test "work isn't called overdue while its extension is being saved" {
  (question, delay, verdict) = each(
    ("LIST", 1500ms, "BOARD q 3 overdue=0 in-conflict=0"),
    ("SHOW id=P-1", 1500ms, "CLEAR q"),
    (pipe_check, 1500ms, "CLEAR q"),
    ("OPEN id=P-2 {pipe_opening} {afternoon}", 0s, "CLEAR q"),
    ("EXTEND id=P-1 to={at("18:00")}", 0s, "CLEAR q"),
  )
  with_shift(() => {
    set_clock("12:00")
    move_clock(-1100ms)
    set_disk_fault(:slow(each(2s, 6s)))
    (reply, answer) = tasks.all(
      () => {
        wait(100ms)
        send_patiently("EXTEND id=W-1 to={at("13:00")}", "extender")
      },
      () => {
        wait(delay)
        send_patiently(question, "asker")
      },
    )
    expect reply.starts_with("CLEAR q\nRECORDED W-1\n")
    expect answer.lines()[0] == verdict
  })
}

test "other advice doesn't wait for an extension, or see it, until it's on disk" {
  with_shift(() => {
    set_disk_fault(:slow(2s))
    _ = tasks.all(
      () => extend("W-1", "14:00", handheld: "extender"),
      () => {
        wait(500ms)
        expect ask(pipe_check) == ["CLEAR q", as_of("11:00"), "WINDOW {afternoon}"]
      },
    )

    expect ask(pipe_check)[0] == "CONFLICTS q 1"
  })
}

test "if an extension can't be saved, the work is overdue, and questions are still answered" {
  (fault, reason) = each((scenarios.DiskFault.full, "not-saved"), (:error, "unsure"))
  with_shift(() => {
    set_clock("12:30")
    set_disk_fault(fault)
    expect extend("W-1", "13:00") == ["ERROR q {reason}"]
    expect ask("LIST")[0] == "BOARD q 3 overdue=1 in-conflict=2"

    set_disk_fault(:ok)
    wait(1m)
    expect extend("X-1", "18:00")[1] == "RECORDED X-1"
    expect ask("LIST")[0] == "BOARD q 3 overdue=1 in-conflict=2"
  })
}

// This looks for the harm itself. In each round, extensions, questions and a step of the clock all
// come during one another's saves, and within seconds of W-1's end.
test "however extensions race with advice and the clock, overdue work is never on time again" (
  seed: u32,
) {
  noon = moment(at("12:00"))
  with_shift(() => {
    var rng = random.new(seed), was_overdue = false
    set_disk_fault(:slow(300ms))
    move_clock(noon - 1s - Clock.now())
    for round in 0..5 {
      steps = List.filled_by(6, index => {
        offset = 500ms * (rng.below(12) - 4)
        to = time.Timestamp.of(Clock.now() + offset)
        command = match index {
          0 | 1 => "EXTEND id=W-1 to={to}"
          2 => "OPEN id=P-{round + 2} {pipe_opening} {afternoon}"
          3 | 4 => pipe_check
          else => ""
        }

        (100ms * rng.below(20), command, offset)
      })

      replies = tasks.map_index(steps.size, index => {
        (delay, command, offset) = steps[index]
        wait(delay)
        if command != "" { return send_patiently(command, "{index}") }
        move_clock(offset)
        ""
      })

      if replies.any(reply => reply.contains(" overdue\n") and reply.contains("CLASH W-1 ")) {
        was_overdue = true
      }

      if was_overdue {
        reply = ask(pipe_check)
        expect reply == ["ERROR q clock-behind"] or reply[reply.size - 1].ends_with(" overdue")
      }
    }
  })
}

// The advice that CHECK, OPEN and OUT give.
import tasks
import server/scenarios
import ./harness {
  as_of, ask, maintenance, morning, pipe_opening, send, welding, window_at_noon, with_server,
}

with scenarios

// ## Conflicts

test "a clash is reported, and the work can still be recorded" {
  with_server(() => {
    expect send("CHECK {welding} {morning}")
      == "CLEAR q\nAS-OF 2030-05-01T07:00:00Z\nWINDOW {morning}\nEND\n"
    _ = send("OPEN id=W-1 {welding} {morning}")

    clash = "CLASH W-1 rule=sparks kind=welding deck=main at=20.00,20.00 {morning}"
    expect ask("CHECK {pipe_opening} {morning}")
      == ["CONFLICTS q 1", as_of("07:00"), window_at_noon, clash]
    expect ask("OPEN id=P-1 {pipe_opening} {morning}")
      == ["CONFLICTS q 1", "RECORDED P-1", as_of("07:00"), window_at_noon, clash]
  })
}

test "a pump that's out of service holds up work on another, until it's back" {
  with_server(() => {
    expect send("OUT id=X-1 disables=FP-A {morning}").starts_with("CLEAR q\nRECORDED X-1\n")
    service = "CHECK {maintenance} disables=FP-B {morning}"
    shortage = "SHORT fire-pumps available=1 required=2 from=2030-05-01T08:00:00Z with=X-1"
    expect ask(service) == ["CONFLICTS q 1", as_of("07:00"), window_at_noon, shortage]

    _ = send("CLOSE id=X-1")
    expect send(service).starts_with("CLEAR q\n")
  })
}

// ## Long replies

test "a long reply is shortened, and the rest can be asked for" {
  with_server(() => {
    for number in 10..22 { _ = send("OPEN id=W-{number} {welding} {morning}") }

    first = ask("CHECK {pipe_opening} {morning}")
    expect first[0] == "CONFLICTS q 12" and first.last() == "MORE 3 skip=9"
    rest = ask("CHECK {pipe_opening} {morning} skip=9")
    expect rest[0] == "CONFLICTS q 12" and rest[3].starts_with("CLASH W-19 ") and rest.size == 6
  })
}

test "a repeated OPEN lists the rest of its conflicts" {
  with_server(() => {
    for number in 10..22 { _ = send("OPEN id=W-{number} {welding} {morning}") }

    opening = "OPEN id=P-1 {pipe_opening} {morning}"
    expect ask(opening).last() == "MORE 3 skip=9"
    rest = ask("{opening} skip=9")
    expect rest[0] == "CONFLICTS q 12" and rest[4].starts_with("CLASH W-19 ") and rest.size == 7
  })
}

// ## Races

test "when two jobs that clash are opened at once, they aren't both told that it's clear" {
  with_server(() => {
    replies = simulate(
      only: [],
      () => tasks.map([("W-1", welding), ("P-1", pipe_opening)], ((id, job)) => {
        send("OPEN id={id} {job} {morning}", handheld: id)
      }),
    )
    expect replies.all(reply => reply.contains("RECORDED"))
    expect replies.any(reply => reply.starts_with("CONFLICTS q 1\n"))
  })
}

test "when all three pumps are taken out at once, at most one crew is told that it's clear" {
  with_server(() => {
    replies = simulate(only: [], () => tasks.map(["FP-A", "FP-B", "FP-C"], pump => {
      send("OUT id={pump} disables={pump} {morning}", handheld: pump)
    }))

    expect replies.all(reply => reply.contains("RECORDED"))
    expect replies.count(reply => reply.contains("\nSHORT fire-pumps ")) >= 2
    expect replies.any(reply => reply.contains(" available=0 "))
  })
}

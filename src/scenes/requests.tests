// How a datagram is read, and who gets a reply.
import server/scenarios {
  checkpoint, count_writes_containing, send_sigterm, set_disk_fault, stored_rows,
}
import ./harness {
  Supervisor, ask, morning, pipe_opening, send, send_datagram, send_patiently, welding, with_server,
}

with scenarios

const token = Supervisor.ann.token

const bad_request = "ERROR q bad-request\nEND\n"

// ## Tokens

test "a stranger gets no reply, and can't close work" {
  with_server(() => {
    _ = send("OPEN id=W-1 {welding} {morning}")
    expect send_datagram("eve", "{token}0 q CLOSE id=W-1") == ""
    expect send_datagram("eve", "q CLOSE id=W-1") == ""
    expect send_datagram("eve", [0, 1, 0xff]) == ""
    expect send("OPEN id=W-1 {pipe_opening} {morning}") == "ERROR q id-in-use\nEND\n"
  })
}

test "a token never reaches a reply, the log or the disk" {
  with_server(() => {
    since = checkpoint()
    opening = "OPEN id=W-1 {welding} {morning}"
    set_disk_fault(:full)
    var replies: List<Text> = [send(opening), send_datagram("eve", "{token}0 q {opening}")]
    set_disk_fault(:ok)
    for command in [
      opening,
      "CHECK {pipe_opening} {morning}",
      "OPEN",
      "CLOSE id=W-2",
      "CLOSE id=W-1",
    ] {
      replies.push(send(command))
    }

    send_sigterm()
    expect since.was_logged("can't save a change") and count_writes_containing("W-1") > 0
    expect not replies.any(reply => reply.contains(token))
    expect since.places_reached(token) == [] and not since.output().contains(token)
    expect count_writes_containing(token) == 0
  })
}

// ## Spaces

test "any run of ASCII spaces divides two words, but a no-break space doesn't" {
  with_server(() => {
    expect send_datagram("ann", "  {token}\tq  LIST\nonly=mine\r\n")
      .starts_with("BOARD q 0 overdue=0 in-conflict=0\n")
    expect send_datagram("ann", "{token} q") == bad_request
    expect send("LIST\u{a0}only=mine") == bad_request
    expect send_datagram("ann", "{token} q\u{a0}LIST") == ""
  })
}

// ## Requests that are wrong

test "a request that's wrong is refused, and one with no tag gets no reply" {
  with_server(() => {
    expect send("OPEN id=W-1 {welding}") == "ERROR q missing from\nEND\n"
    expect send("OPEN id=W-1 {welding} {morning} colour=red") == "ERROR q bad-request\nEND\n"
    expect send("OPEN id=W-1 kind=weldin deck=main at=20,20 {morning}")
      == "ERROR q unknown-kind\nEND\n"
    expect send_datagram("ann", token) == ""
  })
}

test "work that the site doesn't know is refused by every command, and never cleared or recorded" {
  (work, reason) = each(
    ("kind=weldin deck=main at=20,20", "unknown-kind"),
    ("kind=welding deck=attic at=20,20", "unknown-deck"),
    ("kind=welding deck=mezzanine at=20,20", "off-deck"),
    ("{welding} disables=FP-A,FP-Z", "unknown-equipment FP-Z"),
    ("kind=welding deck=main at=20", "bad-value at"),
  )
  with_server(() => {
    expect send("CHECK {work} {morning}") == "ERROR q {reason}\nEND\n"
    expect send("OPEN id=W-1 {work} {morning}") == "ERROR q {reason}\nEND\n"
    expect send("OUT id=X-1 disables=FP-Z {morning}") == "ERROR q unknown-equipment FP-Z\nEND\n"
    expect stored_rows("open").is_empty()
  })
}

test "a request with several slips gets one error" {
  lost = "kind=weldin deck=attic at=20,20 {morning}"
  in_2020 = "from=2020-05-01T08:00:00Z to=2020-05-01T12:00:00Z"
  with_server(() => {
    for (command, reason) in [
      ("OPEN", "missing id"),
      ("CHECK colour=red", "missing kind"),
      ("CHECK disables=", "bad-value disables"),
      ("OUT id=X-1", "missing from"),
      ("CHECK {lost} disables=FP-Z", "unknown-equipment FP-Z"),
      ("CHECK {lost}", "unknown-kind"),
      ("CHECK kind=welding deck=main at=101,20 {in_2020}", "off-deck"),
    ] {
      expect ask(command) == ["ERROR q {reason}"]
    }
  })
}

// ## Bytes that aren't UTF-8

// The byte 0xC5 is Å in Latin-1.
test "a request that isn't UTF-8 is refused, unless its token or its tag is wrong" {
  outage = concat(["OUT id=", [0xc5], "-1 disables=FP-A {morning}"])
  with_server(() => {
    expect send_datagram("ann", concat(["{token} q ", outage])) == bad_request
    expect send_datagram("ann", concat(["{token} q LIST ", [0xff]])) == bad_request
    expect send("LIST").starts_with("BOARD q 0 overdue=0 in-conflict=0\n")
    expect send("OUT id=Å-1 disables=FP-A {morning}") == "ERROR q bad-value id\nEND\n"

    expect send_datagram("eve", concat(["{token}0 q ", outage])) == ""
    expect send_datagram("eve", concat([token, [0xc5], " q LIST"])) == ""
    expect send_datagram("ann", concat(["{token} q", [0xc5], " LIST"])) == ""
  })
}

// The bytes go anywhere in a sound request, so that they reach the reader of every field.
test "whatever bytes follow a token and a tag, there's a reply" (noise: List<u8>, place: u16) {
  commands: List<Text> = [
    "CHECK {welding} {morning} disables=FP-A skip=0",
    "OPEN id=W-2 {welding} {morning}",
    "OUT id=X-1 disables=FP-A,FP-B {morning}",
    "EXTEND id=W-1 to=2030-05-01T13:00:00Z",
    "CLOSE id=W-1",
    "SHOW id=W-1",
    "LIST deck=main kind=welding unit=FP-A only=mine after=A",
  ]
  with_server(() => {
    _ = send("OPEN id=W-1 {welding} {morning}")
    for command in commands {
      at = Int(place) % (command.size + 1)
      rest = concat([command[..at], noise, command[at..]])
      rows = stored_rows()
      reply = send_datagram("ann", concat(["{token} q ", rest]))
      expect reply.words().get(1) == "q" and reply.ends_with("\nEND\n")
      if rest.utf8() is none { expect reply == bad_request and stored_rows() == rows }
    }
  })
}

// ## Sending the reply

test "a reply that's held up for some seconds is still sent" {
  fault = "slow(Udp.reply, 1, {each(2s, 5s, 9s)})"
  with_server(() => {
    reply = simulate(replay: fault, () => send_patiently("OPEN id=W-1 {welding} {morning}"))
    expect reply.starts_with("CLEAR q\nRECORDED W-1\n")
  })
}

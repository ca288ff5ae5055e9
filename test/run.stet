// Runs the built server over a real socket, on the largest registers and requests.
import exec
import io
import json
import net
import settings
import tasks
import time

const token = "0123456789abcdef0123456789abcdef"
const max_jobs = 2_000
const max_outages = 200
const units = List.filled_by(32, number => "pump-{number.zero_pad(27)}")
const place = "deck=main at=5,5"
const example_site: [u8] = embed "../site.example.json"

// The times are in hours from the start of the year 2100.
fn timestamp(hour: Int) -> Text {
  "{time.Timestamp.of(Moment.from_seconds(4_102_444_800) + 1h * hour)}"
}

fn hours(start: Int, end: Int) -> Text { "from={timestamp(start)} to={timestamp(end)}" }

// ## The server

fn launch(port: net.Port, flags: List<Text>) -> exec.Child {
  program = Env.get("PROGRAM") else panic("PROGRAM isn't set")
  arguments: List<Text> = [
    "TOKENS=ann:{token}",
    copy Str(program),
    "--listen",
    "127.0.0.1:{port}",
    "--site",
    "site.json",
    "--data",
    "data",
  ]
  :started(server) = exec.start(exec.any_program("env", arguments + flags), exec.Start {
    output: :pipe,
    error: :inherit,
  }) else panic("the server didn't start")

  server
}

fn start_server(port: net.Port, flags: List<Text> = []) -> exec.Child {
  server = launch(port, flags)
  if Exec.stream(server, :output)?.next() is none { panic("the server didn't start") }
  server
}

fn check_refuses_to_start(port: net.Port, flags: List<Text> = []) {
  server = launch(port, flags)
  if tasks.limit_waits(10s, () => exec.wait_for_end(server)) is not :exited(2) {
    panic("the server didn't exit with 2")
  }
}

fn connect(port: net.Port) -> net.Socket {
  :ok(socket) = Udp.connect("127.0.0.1", port) else panic("can't open a socket")
  socket
}

fn send(socket: net.Socket, command: [u8]) {
  if Udp.write(socket, concat(["{token} q ", command])) is not :sent {
    panic("can't send a request")
  }
}

fn receive(socket: net.Socket) -> Text {
  var reply = List<u8>()
  if tasks.limit_waits(20s, () => Udp.receive(socket, edit reply, 1_200)) is not :ok(_, _) {
    panic("no reply of up to 1,200 bytes came")
  }

  reply.utf8_lossy()
}

fn ask(socket: net.Socket, command: [u8]) -> Text {
  send(socket, command)
  receive(socket)
}

fn check_has(reply: Str, wanted: Str) {
  if not reply.contains(wanted) { panic("{reply} doesn't have {wanted}") }
}

fn check_stops(take server: exec.Child) {
  if exec.stop(server, :term, 10s) is not :exited(0) { panic("the server didn't stop cleanly") }
}

// ## Refused starts

fn check_no_start_without_register(port: net.Port) {
  check_refuses_to_start(port)
  if io.exists("data") { panic("a refused start made the data folder") }
  io.make_folders("data")
  check_refuses_to_start(port)
  if not io.list_names("data").is_empty() { panic("a refused start made a file") }
}

// ## The costliest register
// Every job clashes with the proposal, and every permit has its own hours and disables all that it
// may.

fn costliest_site() -> Text {
  """
    \{
      "kinds": ["welding", "pipe-opening"],
      "decks": [\{
        "name": "main", "elevation": 0, "gratings": [],
        "area": \{ "west": 0, "east": 10, "south": 0, "north": 10 }
      }],
      "clash_rules": [\{ "name": "sparks", "between": ["welding", "pipe-opening"], "distance": 15 }],
      "equipment_rules": [\{ "name": "pumps", "units": {json.encode(units)}, "min_available": 2 }]
    }
    """
}

// The server is then killed, so the checks that follow are on a register that has been recovered.
fn create_costliest_register(port: net.Port) {
  server = start_server(port, ["--new"])
  socket = connect(port)
  for number in 0..=max_jobs {
    work = "kind=welding {place} {hours(2 * number, 2 * number + 1)} disables={units.join(",")}"
    reply = ask(socket, "OPEN id=W-{number} {work}")
    check_has(reply, if number < max_jobs { "RECORDED W-{number}\n" } else { "ERROR q full\n" })
  }

  for number in 0..=max_outages {
    work = "{hours(-2 * number - 2, -2 * number - 1)} disables={units.join(",")}"
    reply = ask(socket, "OUT id=X-{number} {work}")
    check_has(reply, if number < max_outages { "RECORDED X-{number}\n" } else { "ERROR q full\n" })
  }

  _ = exec.stop(server, :kill, 10s)
}

fn check_costliest_questions(socket: net.Socket) {
  began = Clock.monotonic()
  reply = ask(socket, "CHECK kind=pipe-opening {place} {hours(0, 4_000)}")
  Console.print("the costliest check took {Clock.monotonic() - began}")
  check_has(reply, "CONFLICTS q 2001\n")
  check_has(reply, "WINDOW {hours(3_999, 7_999)}\n")
  check_has(reply, "\nMORE ")

  board_began = Clock.monotonic()
  board = ask(socket, "LIST")
  Console.print("the costliest board took {Clock.monotonic() - board_began}")
  check_has(board, "BOARD q 2200 overdue=0 in-conflict=2200\n")
  check_has(ask(socket, "SHOW id=X-0"), ",+27 conflicts=1\n")
}

fn check_longest_requests(socket: net.Socket) {
  check_has(ask(socket, "CHECK kind={"x".repeat(65_000)}"), "ERROR q bad-value kind\n")
  check_has(ask(socket, concat(["LIST", " x".repeat(32_500), [0xff]])), "ERROR q bad-request\n")
}

// A pipe opening takes W-0's place, and is extended over all the welding once the register is full
// again. Then an outage gets the last end that there is.
fn check_costliest_extensions(socket: net.Socket) {
  check_has(ask(socket, "CLOSE id=W-0"), "CLOSED q W-0\n")
  check_has(ask(socket, "CHECK kind=pipe-opening {place} {hours(0, 2)}"), "CLEAR q\n")
  for number in 0..max_outages { check_has(ask(socket, "CLOSE id=X-{number}"), "CLOSED") }
  check_has(ask(socket, "OPEN id=P-1 kind=pipe-opening {place} {hours(0, 2)}"), "CLEAR q\n")
  for number in 0..max_outages {
    work = "{hours(-2 * number - 2, -2 * number - 1)} disables={units.join(",")}"
    check_has(ask(socket, "OUT id=Y-{number} {work}"), "RECORDED")
  }

  began = Clock.monotonic()
  reply = ask(socket, "EXTEND id=P-1 to={timestamp(4_000)}")
  Console.print("the costliest extension took {Clock.monotonic() - began}")
  check_has(reply, "CONFLICTS q 2000\nRECORDED P-1\n")
  check_has(reply, "WINDOW {hours(3_999, 7_999)}\n")

  last_end = "to=9999-12-31T23:59:59.999999Z"
  check_has(ask(socket, "EXTEND id=Y-0 {last_end}"), "CONFLICTS q 1\nRECORDED Y-0\n")
  check_has(ask(socket, "SHOW id=Y-0"), " {last_end} ")
}

fn check_on_costliest_register(port: net.Port) {
  server = start_server(port)
  socket = connect(port)
  check_costliest_questions(socket)
  check_longest_requests(socket)
  check_costliest_extensions(socket)
  check_stops(server)
}

// ## Late copies

// The register is full, so the outage Y-1 has to make room for P-2.
fn check_refusal_outlasts_a_crash(port: net.Port) {
  early = "EXTEND id=P-2 to={timestamp(4_000)}"
  first_server = start_server(port)
  socket = connect(port)
  check_has(ask(socket, early), "ERROR q unknown-id\n")
  _ = exec.stop(first_server, :kill, 10s)

  server = start_server(port)
  check_has(ask(socket, "CLOSE id=Y-1"), "CLOSED q Y-1\n")
  check_has(ask(socket, "OUT id=P-2 {hours(0, 1)} disables={units[0]}"), "RECORDED P-2\n")
  check_has(ask(socket, early), "ERROR q stale-extend\n")
  check_stops(server)
}

// ## A full board on the example site

// All the jobs are close and overlap in time, so each pair across the wall has to be worked out.
fn fill_example_site(socket: net.Socket) {
  disables = "disables=FP-A,FP-B,FP-C,GD-1,GD-2"
  for number in 0..max_jobs {
    (kind, x) = if number % 2 == 0 { ("welding", 59) } else { ("pipe-opening", 61) }
    work = "kind={kind} deck=main at={x},20 {hours(number, number + max_jobs)} {disables}"
    check_has(ask(socket, "OPEN id=J-{number} {work}"), "RECORDED")
  }

  for number in 0..max_outages {
    work = "{hours(-2 * number - 2, -2 * number - 1)} {disables}"
    check_has(ask(socket, "OUT id=X-{number} {work}"), "RECORDED")
  }
}

fn check_full_board(port: net.Port) {
  io.save("site.json", example_site)
  for name in io.list_names("data") { io.remove("data/{name}") }
  server = start_server(port, ["--new"])
  socket = connect(port)
  fill_example_site(socket)

  counts = "BOARD q 2200 overdue=0 in-conflict=2200\n"
  began = Clock.monotonic()
  check_has(ask(socket, "LIST"), counts)
  took = Clock.monotonic() - began
  Console.print("a full board on the example site took {took}")
  if took > 5s { panic("that's too slow") }

  // There are more LISTs than the 64 workers that other requests have. If the CHECK had to wait
  // for a worker or for the core, dozens would be answered before it.
  lists = 120
  for _ in 0..lists { send(socket, "LIST") }
  send(socket, "CHECK kind=lifting deck=cellar at=5,5 {hours(-1_000, -999)}")
  replies = List.filled_by(lists + 1, _ => receive(socket))
  ahead = replies.find_where(reply => reply.starts_with("CLEAR q\n")) else panic("no CHECK")
  if ahead > 20 { panic("the CHECK waited for {ahead} boards") }
  for index, reply in replies {
    if index != ahead and reply != "ERROR q busy\nEND\n" { check_has(reply, counts) }
  }

  check_has(ask(socket, "LIST"), counts)
  check_stops(server)
}

// Each step uses the data folder as the one before left it.
fn main() {
  port = settings.port("PORT") else panic("PORT isn't set")
  io.save("site.json", costliest_site())
  check_no_start_without_register(port)
  create_costliest_register(port)
  check_refuses_to_start(port, ["--new"])
  check_on_costliest_register(port)
  check_refusal_outlasts_a_crash(port)
  check_full_board(port)
}

// The tests in this folder run the real main on a simulated network, disk and clock. These are the
// helpers that they share.
import json
import tasks
import time
import server/scenarios {
  checkpoint, move_clock, send_sigterm, start, udp_connect_to, write_bytes, write_file,
}
import ../main
import ../samples { site_file }
import ../site { Site }

// ## The server

pub table Supervisor | full_name: Str | token: Str {
  ann                | "ann"          | "0123456789abcdef0123456789abcdef"
  bo                 | "bo"           | "fedcba9876543210fedcba9876543210"
  ase                | "Åse Berg"     | "00112233445566778899aabbccddeeff"
  lookalike          | "Åse_Berg"     | "ffeeddccbbaa99887766554433221100"
}

pub fn arguments(data: Str = "data") -> List<Text> {
  ["--listen", "127.0.0.1:8090", "--site", "site.json", "--data", data]
}

// The machine has the example site, but no register, and the server hasn't been started.
pub fn with_machine(scenario: fn()) {
  scenarios.run(
    main.main,
    autostart: false,
    settings: ["TOKENS={Supervisor.all.map(it => "{it.full_name}:{it.token}").join(",")}"],
    files: [("site.json", site_file)],
    scenario,
  )
}

// The server is running on an empty register, and the clock reads 07:00.
pub fn with_server(scenario: fn()) {
  with_machine(() => {
    start(arguments() + ["--new"])

    // `start([])` repeats the last arguments, so those mustn't have --new.
    start(arguments())
    set_clock("07:00")
    scenario()
  })
}

// Starts the server again on another site, with the clock at 07:00.
pub fn restart_on(site: Site) {
  write_file("site.json", json.encode(site))
  start([])
  set_clock("07:00")
}

// Stops the server, and expects it not to start on that site, and to log each of these texts.
pub fn expect_site_is_refused(site: Site, logged: [Str]) {
  send_sigterm()
  since = checkpoint()
  restart_on(site)
  expect since.exit_codes() == [2]
  for text in logged { expect since.was_logged(text) }
}

pub fn with_site(site: Site, scenario: fn()) {
  with_server(() => {
    restart_on(site)
    scenario()
  })
}

// ## Time

// A time of day, such as "13:00", always stands for that time on 1 May 2030, in UTC.
pub fn at(time_of_day: Str) -> Text { "2030-05-01T{time_of_day}:00Z" }

pub fn period(from: Str, to: Str) -> Text { "from={at(from)} to={at(to)}" }

pub fn as_of(time_of_day: Str) -> Text { "AS-OF {at(time_of_day)}" }

pub fn moment(timestamp: Str) -> Moment { time.parse(timestamp) else panic("that's a time") }

pub fn move_clock_to(wanted: Moment) {
  // The clock moves by whole milliseconds, and mustn't stop just short.
  move_clock(wanted - Clock.now().round_down(1ms))
}

pub fn set_clock(time_of_day: Str) { move_clock_to(moment(at(time_of_day))) }

// ## Requests

// Returns the reply, which is empty if there wasn't one.
pub fn send_datagram(handheld: Str, bytes: [u8], patience: Duration = 10s) -> Text {
  udp_connect_to(handheld, 8090)
  write_bytes(handheld, bytes, patience).bytes().utf8_lossy()
}

// Puts a token and a tag before the command, and returns whatever comes back. Requests that overlap
// each need a handheld of their own.
pub fn send(
  command: Str,
  by: Supervisor = :ann,
  handheld: Str = "handheld",
  tag: Str = "q",
) -> Text {
  send_datagram(handheld, "{by.token} {tag} {command}")
}

// This waits for as long as a very slow disk could take.
pub fn send_patiently(command: Str, handheld: Str = "handheld") -> Text {
  send_datagram(handheld, "{Supervisor.ann.token} q {command}", patience: 5m)
}

// Like `send`, but it expects a whole reply, and returns the lines before END.
pub fn ask(
  command: Str,
  by: Supervisor = :ann,
  handheld: Str = "handheld",
  tag: Str = "q",
) -> List<Text> {
  reply = send(command, by, handheld, tag)
  expect reply.size <= 1_200 and reply.ends_with("\nEND\n")
  reply.trim_suffix("END\n").lines().map(line => "{line}")
}

// This runs many times, with the requests taken in different orders.
pub fn ask_at_once(commands: List<Text>) -> List<List<Text>> {
  simulate(only: [], () => {
    tasks.map_index(commands.size, index => ask(commands[index], handheld: "{index}"))
  })
}

pub fn extend(
  id: Str,
  to: Str,
  by: Supervisor = :ann,
  handheld: Str = "handheld",
  tag: Str = "q",
) -> List<Text> {
  ask("EXTEND id={id} to={at(to)}", by, handheld, tag)
}

// ## Sample work

pub const morning = period("08:00", "12:00")
pub const afternoon = period("13:00", "17:00")
pub const all_day = period("08:00", "17:00")

// What's offered in place of the morning, if that's taken.
pub const window_at_noon = "WINDOW {period("12:00", "16:00")}"

// The first two clash, through the grating on main. The last is far from both.
pub const welding = "kind=welding deck=main at=20.00,20.00"
pub const pipe_opening = "kind=pipe-opening deck=cellar at=25.00,20.00"
pub const maintenance = "kind=maintenance deck=cellar at=90,50"

pub fn send_shift() {
  expect ask("OPEN id=W-1 {welding} {morning}")[0] == "CLEAR q"
  expect ask("OPEN id=P-1 {pipe_opening} {afternoon}", :bo)[0] == "CLEAR q"
  expect ask("OUT id=X-1 disables=FP-A {all_day}", :bo)[0] == "CLEAR q"
}

// How LIST and SHOW describe the shift's permits.
pub const p1_line = "JOB P-1 by=bo {pipe_opening} {afternoon}"
pub const w1_line = "JOB W-1 by=ann {welding} {morning}"
pub const x1_line = "OUTAGE X-1 by=bo {all_day} disables=FP-A"

// At 11:00, W-1 is welding until 12:00, P-1 opens a pipe beneath it from 13:00 to 17:00, and X-1
// has FP-A out from 08:00 to 17:00.
pub fn with_shift(scenario: fn()) {
  with_server(() => {
    send_shift()
    set_clock("11:00")
    scenario()
  })
}

// W-1's line once it has been extended.
pub fn w1_until(to: Str) -> Text { "JOB W-1 by=ann {welding} {period("08:00", to)}" }

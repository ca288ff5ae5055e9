// Which data folders the server starts on.
import server/scenarios {
  checkpoint, power_loss, read_file_bytes, remove_file, run_command, send_sigterm, start,
  write_file,
}
import ./harness {
  arguments, ask, morning, pipe_opening, send, set_clock, welding, with_machine, with_server,
}

with scenarios

const journal_files: List<Text> = ["data/state.0", "data/state.1"]

// ## Creating a register

test "a register is only created with --new, which is refused once there is one" {
  with_machine(() => {
    if each(false, true) { write_file("data/notes.txt", "This isn't a register.") }
    first = checkpoint()
    for _ in 0..2 { start(arguments()) }

    expect first.exit_codes() == [2, 2] and first.was_logged("add --new")

    start(arguments() + ["--new"])
    expect send("OPEN id=W-1 {welding} {morning}").starts_with("CLEAR q\nRECORDED W-1\n")
    send_sigterm()
    saved = journal_files.map(file => read_file_bytes(file))
    second = checkpoint()
    start(arguments() + ["--new"])
    expect second.exit_codes() == [2] and second.was_logged("start without --new")
    expect journal_files.map(file => read_file_bytes(file)) == saved

    start(arguments())
    expect send("CHECK {pipe_opening} {morning}").starts_with("CONFLICTS q 1\n")
  })
}

test "whatever fails in the first start, the server can be started with or else without --new" {
  with_machine(() => {
    first = checkpoint()
    simulate(() => start(arguments() + ["--new"]))

    // A bad disk may stop it, and after a crash --new may be refused, but nothing is left damaged.
    expect not first.exit_codes().has(4)
    power_loss()
    since = checkpoint()
    start(arguments())
    if since.exit_codes() == [2] { start(arguments() + ["--new"]) }
    expect send("OPEN id=W-1 {welding} {morning}").starts_with("CLEAR q\nRECORDED W-1\n")
  })
}

// ## A register that has been lost

test "the server won't start empty when its data folder is missing" {
  with_server(() => {
    _ = send("OPEN id=W-1 {welding} {morning}")
    send_sigterm()
    since = checkpoint()
    for _ in 0..2 {
      start(arguments("dtaa"))
      expect send("CHECK {pipe_opening} {morning}") == ""
    }

    expect since.exit_codes() == [2, 2]
  })
}

type FileFate = kept | cut_short | emptied | removed

// The journal moves between its two files, so either one may hold the work.
test "whichever of the register's files are lost, the server never starts without its work" {
  fates = [each(FileFate.all), each(FileFate.all)]
  restarts = each(0..2)
  with_server(() => {
    _ = send("OPEN id=W-1 {welding} {morning}")
    for _ in 0..restarts { start([]) }

    send_sigterm()
    has_work = journal_files.map(file => read_file_bytes(file)?.contains("W-1") == true)
    for index, file in journal_files {
      match fates[index] {
        :kept => {}
        :cut_short => write_file(file, "\n")
        :emptied => write_file(file, "")
        :removed => remove_file(file)
      }
    }

    since = checkpoint()
    start([])
    if [0, 1].any(index => has_work[index] and fates[index] is :kept) {
      expect send("CHECK {pipe_opening} {morning}").starts_with("CONFLICTS q 1\n")
    } else {
      // It's damaged if something is left, and otherwise it's missing.
      expect since.exit_codes() == [if fates.has(:kept) { 4 } else { 2 }]
    }
  })
}

// ## A register that's in use

test "a second server won't start on the same data folder, and the first goes on" {
  with_server(() => {
    _ = ask("OPEN id=W-1 {welding} {morning}")
    expect run_command("--listen 127.0.0.1:8091 --site site.json --data data").exit_code == 3
    expect ask("CLOSE id=W-1") == ["CLOSED q W-1"]
  })
}

// ## Registers that earlier builds wrote

// A build that didn't yet remember EXTENDs wrote this, in January 2027. It refused a CLOSE of W-1,
// and then opened and extended W-1, and opened and closed X-1.
const old_register = embed "../../test/old_register/"

test "a register from before EXTENDs were remembered still opens, and can remember one" {
  with_machine(() => {
    for (name, bytes) in old_register { write_file("data/{name}", bytes) }
    set_clock("07:00")
    start(arguments())
    expect ask("SHOW id=W-1")[1].ends_with(" to=2030-05-01T13:00:00Z conflicts=0")
    expect ask("SHOW id=X-1")[0] == "CLOSED q X-1"
    expect send("CLOSE id=W-1") == "ERROR q stale-close\nEND\n"

    early = "EXTEND id=W-2 to=2030-05-01T13:00:00Z"
    expect send(early) == "ERROR q unknown-id\nEND\n"
    start([])
    _ = send("OPEN id=W-2 {welding} {morning}")
    expect send(early) == "ERROR q stale-extend\nEND\n"
  })
}

// A build that gave the refusals' keys another type name wrote this, in January 2027. It refused a
// CLOSE and an EXTEND of W-1, and then opened W-1.
const old_refusals = embed "../../test/old_refusals/"

test "the refusals that an earlier build noted are still remembered" {
  with_machine(() => {
    for (name, bytes) in old_refusals { write_file("data/{name}", bytes) }
    set_clock("07:00")
    start(arguments())
    expect ask("CLOSE id=W-1") == ["ERROR q stale-close"]
    expect ask("EXTEND id=W-1 to=2030-05-01T13:00:00Z") == ["ERROR q stale-extend"]
    expect ask("CLOSE id=W-1", tag: "p") == ["CLOSED p W-1"]
  })
}

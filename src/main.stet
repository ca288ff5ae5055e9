// TOKENS=NAME:TOKEN,… permits --listen HOST:PORT --site FILE --data FOLDER [--new]
//
// A UDP server that checks a proposed offshore job against the work that's already open. README.md
// describes the protocol.
import cli
import io
import net
import serving
import settings
import system
import tasks
import server/config
import server/saved_state
import ./commands { Setup }
import ./pending { Extensions, Pending }
import ./site { Site }
import ./state { database }
import ./timekeeping { AdviceTime, Ratchet }

// There's no way to change the register or to reply that goes round the claims on these.
claim never uses saved_state.Database.change except [commands.run]
claim never uses commands.run except [commands.answer]
claim never uses Udp.reply except [handle]

// This is UDP's own limit, so no request is dropped for its size.
const max_request_size = 65_535

// LISTs that are waiting for their turn leave room for 64 other requests.
const max_requests_at_once = 64 + commands.max_lists_at_once

// How long a request may wait, even if a shutdown begins meanwhile. A sync that it has begun can
// take longer.
const request_timeout = 4s

// A reply has time of its own, so that a request that ran out of time is still answered. This
// is as long as UDP's own calls may take.
const reply_timeout = 10s

const journal_header_size = 64

data Options is cli.Cli {
  listen: net.Address,  // where handhelds send their requests
  site: cli.File,       // the platform's layout and the operator's rules, in JSON
  data: cli.File,       // the folder that holds the register of work
  new: Bool,            // creates the register, so give it at the first start only
}

data Datagram { sender: net.Peer, bytes: List<u8> }

fn next_datagram(socket: net.Socket) -> tasks.Next<Datagram> {
  var bytes = List<u8>()
  match Udp.receive(socket, edit bytes, max_request_size) {
    :ok(_, sender) => :ok(Datagram { sender, bytes })
    :refused | :timed_out => :not_yet
    :closed | :canceled | :malformed => :done
  }
}

fn handle(socket: net.Socket, setup: Setup, datagram: Datagram) {
  // Only the sender is answered, and with just what `answer` returned for its request.
  claim before commands.answer(_, request) { request == datagram.bytes }
  claim before Udp.reply(_, peer, bytes) {
    peer == datagram.sender and last commands.answer returned some(text) and bytes == text.bytes
  }

  reply =
    tasks.uncanceled(request_timeout, () => commands.answer(setup, datagram.bytes)) else return

  // If the reply is lost, the handheld asks again.
  _ = tasks.uncanceled(reply_timeout, () => Udp.reply(socket, datagram.sender, reply))
}

// Returns true if it was canceled, and false if the socket failed.
fn serve(socket: net.Socket, setup: Setup) -> Bool {
  tasks.workers<Datagram>(
    max_tasks: max_requests_at_once,
    limits: tasks.request_limits,
    () => next_datagram(socket),
    datagram => handle(socket, setup, datagram),
  )
  tasks.is_canceled()
}

fn serve_until_stopped(address: net.Address, setup: Setup) {
  _serving = serving.begin()
  socket = net.listen_udp(address.host, address.port)
  Console.line("listening on {address}")
  was_told_to_stop =
    tasks.cancel_when(() => serve(socket, setup), () => { _ = Signal.wait_for_term() })
  if not was_told_to_stop {
    Log.line("the socket failed")
    tasks.quit(1)
  }
}

fn read_site(file: Path) -> Site {
  site = settings.json_file<Site>(file)
  if site.mistake() is some(mistake) { fail settings.invalid("--site", "{mistake}") }
  site
}

// The store has no call for this. Its journal is in one of these two files, and it may start with
// no data if neither has a whole header.
fn has_register(folder: Path) -> Bool {
  ["state.0", "state.1"].any(name => {
    io.stat("{folder}/{name}") is some(file) and file.size >= journal_header_size
  })
}

// An empty register clears everything, so one is only made on request. The flag is refused after
// that, so that it can't be left in a start script.
fn check_data_folder(folder: Path, is_new: Bool) {
  match (has_register(folder), is_new) {
    (false, false) => fail settings.invalid(
      "--data",
      "no register is there. Check the path and the mount, or to start an empty one, add --new",
    )
    (true, true) => fail settings.invalid(
      "--new",
      "the data folder already has a register. To use it, start without --new",
    )
    else => {}
  }
}

// The site may have been edited since the work was recorded.
fn check_open_work(site: Site) {
  for permit in database.state().open_permits() {
    if site.refusal(permit.work) is some(refusal) {
      fail settings.invalid("--site", "doesn't fit the open work {permit.id}: {refusal.words()}")
    }
  }
}

// The exit code is 2 for a bad setting, 3 if the data is in use, 4 if it's damaged, and 1 for any
// other failure.
fn main() {
  // **No empty start.** The store is only opened where a register was found, or with --new where
  // none was.
  claim before saved_state.Database.open_in(_, folder, _) {
    last cli.read<Options> returned given
      and last has_register(searched) returned found
      and searched == folder
      and found != given.new
  }

  system.private_file_modes()
  options = cli.read<Options>("permits")
  setup = Setup { site: read_site(options.site.path()), tokens: config.tokens_from_env("TOKENS") }
  folder = options.data.path()
  check_data_folder(folder, options.new)
  with saved_state.Store = database.open_in(folder),
      AdviceTime = Ratchet(),
      Pending = Extensions() {
    check_open_work(setup.site)
    database.upkeep().run(() => serve_until_stopped(options.listen, setup))
  }
}

// TOKENS=NAME:TOKEN,… permits --listen HOST:PORT --data FOLDER
//
// A UDP server that checks a proposed offshore job against the work that's already open. README.md
// describes the protocol.
import cli
import net
import serving
import system
import tasks
import server/config
import server/saved_state
import ./commands
import ./state { database }

// This is UDP's own limit, so no request is dropped for its size.
const max_request_size = 65_535
const max_requests_at_once = 64

// How long a request may take, even if a shutdown begins meanwhile.
const request_timeout = 4s

data Options is cli.Cli {
  listen: net.Address,  // where handhelds send their requests
  data: cli.File,       // the folder that holds the register of work
}

data Datagram { sender: net.Peer, bytes: List<u8> }

fn next_datagram(socket: net.Socket) -> tasks.Next<Datagram> {
  var bytes = List<u8>()
  match Udp.receive(socket, edit bytes, max_request_size) {
    :ok(_, sender) => :ok(Datagram { sender, bytes })
    :refused | :timed_out => :not_yet
    :closed | :canceled | :malformed => :done
  }
}

fn handle(socket: net.Socket, tokens: config.Tokens, datagram: Datagram) {
  reply = commands.answer(tokens, datagram.bytes) else return

  // If the reply is lost, the handheld asks again.
  _ = Udp.reply(socket, datagram.sender, reply)
}

// Returns true if it was canceled, and false if the socket failed.
fn serve(socket: net.Socket, tokens: config.Tokens) -> Bool {
  tasks.workers<Datagram>(
    max_tasks: max_requests_at_once,
    limits: tasks.request_limits,
    () => next_datagram(socket),
    datagram => tasks.uncanceled(request_timeout, () => handle(socket, tokens, datagram)),
  )
  tasks.is_canceled()
}

fn serve_until_stopped(address: net.Address, tokens: config.Tokens) {
  _serving = serving.begin()
  socket = net.listen_udp(address.host, address.port)
  Console.line("listening on {address}")
  was_told_to_stop =
    tasks.cancel_when(() => serve(socket, tokens), () => { _ = Signal.wait_for_term() })
  if not was_told_to_stop {
    Log.line("the socket failed")
    tasks.quit(1)
  }
}

// The exit code is 2 for a bad setting, 3 if the data is in use, 4 if it's damaged, and 1 for any
// other failure.
fn main() {
  system.private_file_modes()
  options = cli.read<Options>("permits")
  tokens = config.tokens_from_env("TOKENS")
  with saved_state.Store = database.open_in(options.data.path()) {
    database.upkeep().run(() => serve_until_stopped(options.listen, tokens))
  }
}

// journal-access --listen HOST:PORT --catalog FILE [--kbart FOLDER]
// journal-access --check --catalog FILE [--kbart FOLDER]
//
// A UDP server that tells a search page which library source covers each article.

import cli
import io
import net
import serving
import tasks
import time
import ./kbart { Report }
import ./loading { Inputs, Latest, LatestCatalog }
import ./overload { VaguePlaces, VagueTurns }
import ./protocol

const max_datagram_size = 65_536

claim never uses Udp.reply except [handle_datagram]

data Options is cli.Cli {
  listen: net.Address?,  // where to listen for datagrams, which is required without --check
  catalog: cli.File,     // the JSON file of journals, sources and institutions
  kbart: cli.File?,      // the folder of the KBART files that its sources name
  check: Bool,           // load everything, report the KBART rows that are skipped, and exit
} where check or listen is not none, "--listen is needed"

data Datagram { sender: net.Peer, bytes: List<u8> }

fn next_datagram(socket: net.Socket) -> tasks.Next<Datagram> {
  var bytes = List<u8>()
  match Udp.receive(socket, edit bytes, max_datagram_size) {
    :ok(_, sender) => :ok(Datagram { sender, bytes })
    :refused | :timed_out => :not_yet
    :closed | :canceled | :malformed => :done
  }
}

fn handle_datagram(socket: net.Socket, datagram: Datagram) {
  // A forged sender gets at most one datagram, of at most three times the size.
  claim Udp.reply.calls.size <= 1
  claim before Udp.reply(_, to, bytes) {
    to == datagram.sender and bytes.size <= 3 * datagram.bytes.size
  }

  // It's the reply to this request, from one catalog and for today's date in UTC.
  claim before Udp.reply(_, _, bytes) {
    last LatestCatalog.get() returned latest
      and last Clock.now() returned now
      and protocol.text_to_send(latest.value, datagram.bytes, time.date(now)) is some(sent)
      and sent.bytes == bytes
  }

  known = LatestCatalog.get()
  today = time.date(Clock.now())

  // Under overload a lookup is dropped, as the network might have dropped it.
  response = overload.look_up_or_drop(known.value, datagram.bytes, today) catch stop {
    return Log.line("dropped a request: {stop}")
  }

  reply = response else return

  // A lookup changes nothing, so a client whose reply is lost just asks again.
  _ = Udp.reply(socket, datagram.sender, reply)
}

// Returns true if it was canceled, and false if the socket failed.
fn serve(socket: net.Socket) -> Bool {
  tasks.workers<Datagram>(
    limits: tasks.request_limits,
    () => next_datagram(socket),
    datagram => handle_datagram(socket, datagram),
  )
  tasks.is_canceled()
}

fn print_report(report: Report) {
  for row in report.skipped { Console.print("{report.file}:{row.line}: {row.reason}") }
  Console.print("{report.file}: {report.counts()}")
}

// The exit code is 2 for a bad option or catalog, and 1 if the socket fails.
fn main() -> u8 {
  // A SIGHUP during a load never ends the server, even during the first.
  claim before loading.load(_) { loading.catch_hangups() returned _ }

  options = cli.read<Options>("journal-access") catch e { return cli.report(e) }
  inputs = Inputs { catalog: options.catalog.path(), kbart: options.kbart?.path() }
  loading.catch_hangups()
  loaded = loading.load_first(inputs) catch e {
    return io.report(2, "journal-access: can't load the catalog: {e}")
  }

  if options.check {
    for report in loaded.reports.value { print_report(report) }
    return 0
  }

  address = options.listen else panic("only --check can do without it")
  loading.log_counts(loaded)
  known = loaded.into_catalog()
  _serving = serving.begin()
  socket = net.listen_udp(address.host, address.port) catch e {
    return io.report(1, "journal-access: {e}")
  }

  port = LocalPort.of_socket(socket) else panic("a socket that listens has a port")
  Console.line("listening on {address.line_with_port(port)}")
  with LatestCatalog = Latest { known },
      VaguePlaces = overload.new_places(),
      VagueTurns = overload.new_turns() {
    was_told_to_stop = tasks.cancel_when(
      () => serve(socket),
      () => tasks.cancel_when(
        () => { _ = Signal.wait_for_term() },
        () => loading.keep_reloading(inputs),
      ),
    )
    if was_told_to_stop { 0 } else { io.report(1, "journal-access: the socket failed") }
  }
}

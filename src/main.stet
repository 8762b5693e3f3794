// journal-access --listen HOST:PORT --catalog FILE
//
// A UDP server that tells a search page which library source covers each article.

import cli
import io
import net
import serving
import tasks
import time
import ./catalog { Catalog }
import ./catalog_file
import ./protocol

const max_datagram_size = 65_536

data Options is cli.Cli {
  listen: net.Address,  // where to listen for datagrams
  catalog: cli.File,    // the JSON file of journals, sources and institutions
}

data Datagram { sender: net.Peer, bytes: List<u8> }

fn next_datagram(socket: net.Socket) -> tasks.Next<Datagram> {
  var bytes = List<u8>()
  match Udp.receive(socket, edit bytes, max_datagram_size) {
    :ok(_, sender) => :ok(Datagram { sender, bytes })
    :refused | :timed_out => :not_yet
    :closed | :canceled | :malformed => :done
  }
}

fn handle_datagram(socket: net.Socket, known: Catalog, datagram: Datagram) {
  reply = protocol.respond(known, datagram.bytes, time.date(Clock.now())) else return

  // A lookup changes nothing, so a client whose reply is lost just asks again.
  _ = Udp.reply(socket, datagram.sender, reply)
}

// Returns true if it was canceled, and false if the socket failed.
fn serve(socket: net.Socket, known: Catalog) -> Bool {
  tasks.workers<Datagram>(
    limits: tasks.request_limits,
    () => next_datagram(socket),
    datagram => handle_datagram(socket, known, datagram),
  )
  tasks.is_canceled()
}

// The exit code is 2 for a bad option or catalog, and 1 if the socket fails.
fn main() -> u8 {
  options = cli.read<Options>("journal-access") catch e { return cli.report(e) }
  known = catalog_file.parse(io.read(options.catalog.path())) catch e {
    return io.report(2, "journal-access: can't load the catalog: {e}")
  }

  _serving = serving.begin()
  socket = net.listen_udp(options.listen.host, options.listen.port) catch e {
    return io.report(1, "journal-access: {e}")
  }

  port = LocalPort.of_socket(socket) else panic("a socket that listens has a port")
  Console.line("listening on {options.listen.line_with_port(port)}")
  was_told_to_stop =
    tasks.cancel_when(() => serve(socket, known), () => { _ = Signal.wait_for_term() })
  if was_told_to_stop { 0 } else { io.report(1, "journal-access: the socket failed") }
}

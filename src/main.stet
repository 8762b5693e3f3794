// journal-access --listen HOST:PORT --catalog FILE [--kbart FOLDER]
// journal-access --check --catalog FILE [--kbart FOLDER]
//
// A UDP server that tells a search page which library source covers each article.

import cli
import cores
import io
import net
import semaphore { Semaphore }
import serving
import settings
import tasks
import time { Date }
import ./catalog { Catalog }
import ./catalog_file { Mistake }
import ./kbart { Loaded, Report }
import ./kbart_folder
import ./protocol
import ./reload_requests { ReloadRequests }

const max_datagram_size = 65_536
const catalog_check_interval = 5s
const lookup_timeout = 10s  // By then the client has given up.

// This leaves ordinary requests half of the workers, even under a limit of 1,024 open files.
const max_vague_requests = 256
const max_vague_lookups = 2

claim never uses Udp.reply except [handle_datagram]

data Options is cli.Cli {
  listen: net.Address?,  // where to listen for datagrams, which is required without --check
  catalog: cli.File,     // the JSON file of journals, sources and institutions
  kbart: cli.File?,      // the folder of the KBART files that its sources name
  check: Bool,           // load everything, report the KBART rows that are skipped, and exit
} where check or listen is not none, "--listen is needed"

data Inputs { catalog: Path, kbart: Path? }

// A request keeps the catalog that it began with, so a reload can't split its answers.
type Latest { known: Frozen<Catalog> }

fn Latest.get(self) -> Frozen<Catalog> { @known }
fn Latest.set(edit self, take known: Frozen<Catalog>) { @known = known }

shared port LatestCatalog = Latest { get, set }

// A vague request takes a place in line, and waits there for its turn. So however many arrive, they
// use little memory and don't crowd out ordinary ones.
shared port VaguePlaces = Semaphore
shared port VagueTurns = Semaphore

// A catalog that doesn't fit in memory fails like any other bad one, and doesn't end the server.
fn load_catalog(inputs: Inputs) -> Loaded {
  tasks.isolated(() => read_catalog(inputs)) catch tasks.StopReport(stop) {
    fail settings.invalid("--catalog", "{stop}")
  }
}

fn read_catalog(inputs: Inputs) -> Loaded {
  kbart_folder.stop_watching()  // This load takes up any change so far.
  contents = io.read(inputs.catalog)
  files = read_kbart_files(inputs, contents)
  in_background(() => kbart.load(contents, files))
}

fn read_kbart_files(inputs: Inputs, contents: [u8]) -> Map<Text, List<u8>> {
  folder = inputs.kbart else return Map()
  kbart_folder.read_and_watch(folder, in_background(() => catalog_file.kbart_names(contents)))
}

// Parses on another thread, so that requests are answered during a reload.
inline fn in_background<T: Copy + Owned>(parse: pure fn() -> T fails Mistake) -> T {
  parsed = cores.compute(parse) catch e { fail settings.invalid("--catalog", "{e}") }
  parsed else fail settings.invalid("--catalog", "the server stopped while it was being read")
}

// Returns how many SIGHUPs have arrived, without waiting for one.
fn count_hangups() -> Int? {
  claim Reload.wait called

  :again(total) = Reload.wait(-1) else return none
  total
}

// If the file is replaced during a load that succeeds, watch_catalog takes up the new one.
fn load_first_catalog(inputs: Inputs) -> Loaded {
  loop {
    hangups = count_hangups()
    return load_catalog(inputs) catch e {
      if count_hangups() == hangups { fail e }
      Log.line("reading the catalog again, after SIGHUP: {e}")
      continue
    }
  }
}

fn log_counts(loaded: Loaded) {
  for report in loaded.reports.value { Log.line("loaded {report.file}: {report.counts()}") }
}

fn print_report(report: Report) {
  for row in report.skipped { Console.print("{report.file}:{row.line}: {row.reason}") }
  Console.print("{report.file}: {report.counts()}")
}

// on_reload can't be given the KBART files to watch, since each catalog may name different ones,
// and it fails a reload during which a watched file changes.
fn watch_inputs(inputs: Inputs) {
  folder = inputs.kbart else return watch_catalog(inputs)
  _ = tasks.all(
    () => with Reload = reload_requests.AsHangups {} { watch_catalog(inputs) },
    reload_requests.pass_on_hangups,
    () => {
      while kbart_folder.wait_for_change(folder) { ReloadRequests.add() }
    },
  )
}

fn watch_catalog(inputs: Inputs) {
  settings.on_reload(
    [inputs.catalog],
    catalog_check_interval,
    _ => load_catalog(inputs),
    loaded => {
      log_counts(loaded)
      LatestCatalog.set(loaded.into_catalog())
    },
  )
}

data Datagram { sender: net.Peer, bytes: List<u8> }

fn next_datagram(socket: net.Socket) -> tasks.Next<Datagram> {
  var bytes = List<u8>()
  match Udp.receive(socket, edit bytes, max_datagram_size) {
    :ok(_, sender) => :ok(Datagram { sender, bytes })
    :refused | :timed_out => :not_yet
    :closed | :canceled | :malformed => :done
  }
}

// Pauses for other requests, and fails if too much work is waiting.
inline fn look_up(known: Catalog, request: [u8], today: Date) -> Text? {
  serving.yielding_in_own_task(may_refuse: true, () => protocol.respond(known, request, today))
}

fn handle_datagram(socket: net.Socket, datagram: Datagram) {
  // A forged sender gets at most one datagram, of at most three times the size.
  claim Udp.reply.calls.size <= 1
  claim before Udp.reply(_, to, bytes) {
    to == datagram.sender and bytes.size <= 3 * datagram.bytes.size
  }

  // It's the reply to this request, from one catalog and for today's date in UTC.
  claim before Udp.reply(_, _, bytes) {
    last LatestCatalog.get() returned latest
      and last Clock.now() returned now
      and protocol.respond(latest.value, datagram.bytes, time.date(now)) is some(sent)
      and sent.bytes == bytes
  }

  known = LatestCatalog.get()
  today = time.date(Clock.now())

  // Under overload a lookup is dropped, as the network might have dropped it.
  response = tasks.limit_waits(lookup_timeout, () => {
    if protocol.is_vague(known.value, datagram.bytes) {
      semaphore.with_permit(VaguePlaces, timeout: 0s, () => {
        semaphore.with_permit(VagueTurns, () => look_up(known.value, datagram.bytes, today))
      })
    } else {
      look_up(known.value, datagram.bytes, today)
    }
  }) catch stop {
    return Log.line("dropped a request: {stop}")
  }

  reply = response else return

  // A lookup changes nothing, so a client whose reply is lost just asks again.
  _ = Udp.reply(socket, datagram.sender, reply)
}

// Returns true if it was canceled, and false if the socket failed.
fn serve(socket: net.Socket) -> Bool {
  tasks.workers<Datagram>(
    limits: tasks.request_limits,
    () => next_datagram(socket),
    datagram => handle_datagram(socket, datagram),
  )
  tasks.is_canceled()
}

// The exit code is 2 for a bad option or catalog, and 1 if the socket fails.
fn main() -> u8 {
  // Until count_hangups has called Reload.wait, a SIGHUP would end the server.
  claim before load_catalog(_) { count_hangups() returned _ }

  options = cli.read<Options>("journal-access") catch e { return cli.report(e) }
  inputs = Inputs { catalog: options.catalog.path(), kbart: options.kbart?.path() }
  loaded = load_first_catalog(inputs) catch e {
    return io.report(2, "journal-access: can't load the catalog: {e}")
  }

  if options.check {
    for report in loaded.reports.value { print_report(report) }
    return 0
  }

  address = options.listen else panic("only --check can do without it")
  log_counts(loaded)
  known = loaded.into_catalog()
  _serving = serving.begin()
  socket = net.listen_udp(address.host, address.port) catch e {
    return io.report(1, "journal-access: {e}")
  }

  port = LocalPort.of_socket(socket) else panic("a socket that listens has a port")
  Console.line("listening on {address.line_with_port(port)}")
  with LatestCatalog = Latest { known },
      VaguePlaces = Semaphore.new(max_vague_requests),
      VagueTurns = Semaphore.new(max_vague_lookups) {
    was_told_to_stop = tasks.cancel_when(
      () => serve(socket),
      () => tasks.cancel_when(() => { _ = Signal.wait_for_term() }, () => watch_inputs(inputs)),
    )
    if was_told_to_stop { 0 } else { io.report(1, "journal-access: the socket failed") }
  }
}

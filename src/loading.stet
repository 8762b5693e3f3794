// Loads the catalog and its KBART files from disk, and reloads them while the server runs.
//
// One reload goes like this:
// 1. Something calls for it. settings.on_reload notices a changed catalog by itself. A SIGHUP or a
//    changed KBART file adds to ReloadRequests, which on_reload takes for a count of SIGHUPs.
// 2. on_reload finishes any reload that's under way, and then calls `load` once, however many
//    requests came meanwhile.
// 3. `load` reads the catalog, notes the versions of the KBART files that it names, reads those,
//    and parses everything on another thread. A file that leaves its version starts step 1 again.
// 4. If that succeeds, the new catalog goes into LatestCatalog. If it fails, the old one stays,
//    and on_reload logs why and tries again later.
import cores
import io
import settings
import tasks
import ./catalog { Catalog, FileName }
import ./catalog_file { Mistake }
import ./kbart { Loaded }

pub const catalog_check_interval = 5s
const kbart_check_interval = 1s

pub data Inputs { catalog: Path, kbart: Path? }

// A request keeps the catalog that it began with, so a reload can't split its answers.
pub data Latest { known: Frozen<Catalog> }

fn Latest.get(self) -> Frozen<Catalog> { @known }
fn Latest.set(edit self, take known: Frozen<Catalog>) { @known = known }

pub shared port LatestCatalog = Latest { get, set }

// A SIGHUP ends the process until Reload.wait has been called once.
pub fn catch_hangups() {
  claim Reload.wait called

  _ = count_hangups()
}

// Returns how many SIGHUPs have arrived, or none if it's canceled.
fn count_hangups() -> Int? {
  claim Reload.wait called

  // It waits for the total to be over `seen`, so with -1 it returns at once.
  :again(total) = Reload.wait(seen: -1) else return none
  total
}

// A SIGHUP during a load that fails may be for a mended file, so this then tries again. If the
// file is replaced during a load that succeeds, keep_reloading takes up the new one.
pub fn load_first(inputs: Inputs) -> Loaded {
  loop {
    hangups = count_hangups()
    return load(inputs) catch e {
      if count_hangups() == hangups { fail e }
      Log.line("reading the catalog again, after SIGHUP: {e}")
      continue
    }
  }
}

// Keeps LatestCatalog up to date, until it's canceled.
pub fn keep_reloading(inputs: Inputs) {
  folder = inputs.kbart else return run_reloads(inputs)

  // on_reload can't be given the KBART files to watch, since each catalog may name different ones,
  // and it fails a reload during which a watched file changes.
  _ = tasks.all(
    () => with Reload = RequestsAsHangups {} { run_reloads(inputs) },
    request_on_hangup,
    () => request_on_kbart_change(folder),
  )
}

fn run_reloads(inputs: Inputs) {
  settings.on_reload(
    [inputs.catalog],
    catalog_check_interval,
    _ => load(inputs),
    loaded => {
      log_counts(loaded)
      LatestCatalog.set(loaded.into_catalog())
    },
  )
}

pub fn log_counts(loaded: Loaded) {
  for report in loaded.reports.value { Log.line("loaded {report.file}: {report.counts()}") }
}

// A catalog that doesn't fit in memory fails like any other bad one, and doesn't end the server.
fn load(inputs: Inputs) -> Loaded {
  tasks.isolated(() => read_and_parse(inputs)) catch tasks.StopReport(stop) {
    fail settings.invalid("--catalog", "{stop}")
  }
}

fn read_and_parse(inputs: Inputs) -> Loaded {
  WatchedFiles.pause_until_read()
  contents = io.read(inputs.catalog)
  files = read_kbart_files(inputs, contents)
  in_background(() => kbart.load(contents, files))
}

fn read_kbart_files(inputs: Inputs, contents: [u8]) -> Map<Text, List<u8>> {
  folder = inputs.kbart else return Map()
  names = in_background(() => catalog_file.kbart_names(contents))
  WatchedFiles.watch(names.map(name => version_of(folder, name)))

  var files = Map<Text, List<u8>>()
  for name in names { files[name] = io.read("{folder}/{name}") }
  files
}

// Parses on another thread, so that requests are answered during a reload.
inline fn in_background<T: Copy + Owned>(parse: pure fn() -> T fails Mistake) -> T {
  parsed = cores.compute(parse) catch e { fail settings.invalid("--catalog", "{e}") }
  parsed else fail settings.invalid("--catalog", "the server stopped while it was being read")
}

// `stat` is none for a file that's missing or out of reach, which reading it then reports.
data Version { name: FileName, stat: io.Stat? }

fn version_of(folder: Path, name: FileName) -> Version {
  Version { name, stat: io.stat("{folder}/{name}") catch _ { none } }
}

// The files that the latest load went by, even if it failed, as they were just before it read them.
data Watched { versions: List<Version> = [] }

fn Watched.get(self) -> List<Version> { @versions }
fn Watched.watch(edit self, take versions: List<Version>) { @versions = versions }

// While a load has yet to read the files, it will take up any change, so none calls for another.
fn Watched.pause_until_read(edit self) { @versions.clear() }

shared port WatchedFiles = Watched { get, watch, pause_until_read }
default WatchedFiles = Watched {}

// Requests a reload whenever a watched file has changed, and none is still being written.
fn request_on_kbart_change(folder: Path) {
  var previous = List<Version>()
  while tasks.sleep(kbart_check_interval) is :woke {
    loaded = WatchedFiles.get()
    current = loaded.map(version => version_of(folder, version.name))
    if current != loaded and current == previous {
      WatchedFiles.pause_until_read()
      ReloadRequests.add()
      previous.clear()
    } else {
      previous = current
    }
  }
}

// Requests a reload at each SIGHUP, or at once if one has already come.
fn request_on_hangup() {
  var seen = 0
  while Reload.wait(seen) is :again(total) {
    seen = total
    ReloadRequests.add()
  }
}

const request_arrival: tasks.Notify = tasks.Notify.new()

data Tally { total: Int = 0 }

fn Tally.get(self) -> Int { @total }

fn Tally.add(edit self) {
  @total += 1
  request_arrival.wake_all()
}

shared port ReloadRequests = Tally { get, add }
default ReloadRequests = Tally {}

// This hides the real signals, so request_on_hangup has to run beside it.
data RequestsAsHangups {}

RequestsAsHangups is Reload {
  fn wait(self, seen: Int) -> Reload.wait {
    if not request_arrival.wait_until(() => ReloadRequests.get() > seen) { return :canceled }
    :again(ReloadRequests.get())
  }
}

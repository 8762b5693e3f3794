// Reads the KBART files that a catalog names, and notices when one of them changes.
import io
import tasks
import ./catalog { FileName }

const check_interval = 1s

// `stat` is none for a file that's missing or out of reach, which reading it then reports.
pub data Version { name: FileName, stat: io.Stat? }

// The files that the latest load went by, even if it failed, as they were just before it read them.
pub data Watched { versions: List<Version> = [] }

fn Watched.get(self) -> List<Version> { @versions }
fn Watched.set(edit self, take versions: List<Version>) { @versions = versions }

pub shared port WatchedFiles = Watched { get, set }
default WatchedFiles = Watched {}

fn version_of(folder: Path, name: FileName) -> Version {
  Version { name, stat: io.stat("{folder}/{name}") catch _ { none } }
}

pub fn read_and_watch(folder: Path, names: [FileName]) -> Map<Text, List<u8>> {
  WatchedFiles.set(names.map(name => version_of(folder, name)))
  var files = Map<Text, List<u8>>()
  for name in names { files[name] = io.read("{folder}/{name}") }
  files
}

pub fn stop_watching() { WatchedFiles.set([]) }

// Returns true once a watched file has changed and isn't still being written, or false if it's
// canceled. Nothing is watched from then until the next read, so a change is only reported once.
pub fn wait_for_change(folder: Path) -> Bool {
  var previous = List<Version>()
  while tasks.sleep(check_interval) is :woke {
    loaded = WatchedFiles.get()
    current = loaded.map(version => version_of(folder, version.name))
    if current != loaded and current == previous {
      stop_watching()
      return true
    }

    previous = current
  }

  false
}

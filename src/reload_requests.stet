// Lets the server ask itself for a reload. settings.on_reload takes each request as it would a
// SIGHUP, so it finishes any reload that's under way, and then does one more.
import tasks

const arrival: tasks.Notify = tasks.Notify.new()

pub data Tally { total: Int = 0 }

fn Tally.get(self) -> Int { @total }

fn Tally.add(edit self) {
  @total += 1
  arrival.wake_all()
}

pub shared port ReloadRequests = Tally { get, add }
default ReloadRequests = Tally {}

// This hides the real signals, so run `pass_on_hangups` beside it.
pub data AsHangups {}

pub AsHangups is Reload {
  fn wait(self, seen: Int) -> Reload.wait {
    if not arrival.wait_until(() => ReloadRequests.get() > seen) { return :canceled }
    :again(ReloadRequests.get())
  }
}

// Requests a reload at each SIGHUP, or at once if one has already come, until it's canceled.
pub fn pass_on_hangups() {
  var seen = 0
  while Reload.wait(seen) is :again(total) {
    seen = total
    ReloadRequests.add()
  }
}

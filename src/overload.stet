// Decides which lookups wait and which are dropped, so that slow ones don't crowd out the rest.
import json
import semaphore { Semaphore }
import serving
import tasks
import time { Date }
import ./catalog { Catalog }
import ./lookup
import ./protocol { Request, max_citations }

const lookup_timeout = 10s  // By then the client has given up.

// This lets each citation give only the year of a weekly, and takes a few milliseconds.
const max_ordinary_breadth = 100 * max_citations

// This leaves ordinary requests half of the workers, even under a limit of 1,024 open files.
const max_vague_requests = 256
const max_vague_lookups = 2

// A vague request takes a place in line, and waits there for its turn. So however many arrive, they
// use little memory, and ordinary ones go past them.
pub shared port VaguePlaces = Semaphore
pub shared port VagueTurns = Semaphore

// A Semaphore can't be a port's default, so main provides these.
pub fn new_places() -> Semaphore { Semaphore.new(max_vague_requests) }
pub fn new_turns() -> Semaphore { Semaphore.new(max_vague_lookups) }

// Returns what protocol.text_to_send does, or fails if the request has to be dropped.
pub inline fn look_up_or_drop(known: Catalog, datagram: [u8], today: Date) -> Text? {
  tasks.limit_waits(lookup_timeout, () => {
    if is_vague(known, datagram) {
      semaphore.with_permit(VaguePlaces, timeout: 0s, () => {
        semaphore.with_permit(VagueTurns, () => look_up(known, datagram, today))
      })
    } else {
      look_up(known, datagram, today)
    }
  })
}

// Pauses for other requests, and fails if too much work is waiting.
inline fn look_up(known: Catalog, datagram: [u8], today: Date) -> Text? {
  serving.yielding_in_own_task(
    may_refuse: true,
    () => protocol.text_to_send(known, datagram, today),
  )
}

// Returns whether a request's citations could mean so many issues that it may be slow to answer.
fn is_vague(known: Catalog, datagram: [u8]) -> Bool {
  request = json.decode<Request>(datagram) catch _ { return false }
  if request.citations.size > max_citations { return false }

  var breadth = 0
  for raw in request.citations {
    citation = protocol.read_citation(raw) catch _ { continue }
    breadth += lookup.breadth(known, citation)
    if breadth > max_ordinary_breadth { return true }
  }

  false
}

// Carries the engineer's `test` to the keeper. Unlike a notice it mustn't take effect late, so the
// keeper notes when it last saw the file without it. No jump in the date can fool that.
import io
import json
import tasks
import ./load_test { Request }
import ./state_folder

fn path(site: Path) -> Path { "{state_folder.of(site)}/test.json" }

pub fn send(site: Path, request: Request) { io.save(path(site), json.encode(request)) }

// `asked_after` is none if the request was already there when this keeper first looked.
pub data Sighting { request: Request, asked_after: MonotonicTime?, seen_at: MonotonicTime }

pub shared port TestRequests = Lookout { post, latest }

pub type Lookout {
  pub readonly sighting: Sighting? = none,
  pub readonly looked_at: MonotonicTime? = none,
}

pub fn Lookout.new() -> Lookout { Lookout {} }
pub fn Lookout.latest(self) -> Sighting? { @sighting }

pub fn Lookout.post(edit self, found: Request?, began: MonotonicTime, ended: MonotonicTime) {
  if found is some(request) and @sighting?.request != request {
    @sighting = Sighting { request, asked_after: @looked_at, seen_at: ended }
  }

  @looked_at = began
}

// Runs until it's canceled.
pub fn poll(site: Path) {
  loop {
    look(site) catch _ {}  // A request that's read late is failed, and not run.
    if tasks.sleep(500ms) is not :woke { return }
  }
}

// A file that's damaged asks for nothing.
fn look(site: Path) {
  began = Clock.monotonic()
  text = state_folder.read_or_empty(path(site))
  found: Request? = json.decode_saved<Request>(text) catch _ { none }
  TestRequests.post(found, began, Clock.monotonic())
}

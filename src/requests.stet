// Carries the engineer's commands to the keeper. Each is a file in SITE/state, so a command takes
// effect even if the keeper isn't running just then.
import io
import tasks
import time
import ./state_folder

// A reset is known by when it was asked for. The tally records the last one that was granted, so
// each is granted once, however often the keeper restarts.
pub table Request | file_name: Str {
  reset           | "reset"
  delivery        | "delivery"
}

fn Request.path(self, site: Path) -> Path { "{state_folder.of(site)}/{@file_name}" }

pub fn send(site: Path, request: Request, moment: Moment) {
  io.make_folders(state_folder.of(site))
  io.save(request.path(site), "{time.format(moment)}\n")
}

pub shared port Requests = Inbox { get, put }

pub type Inbox { moments: Map<Request, Moment?> = Map() }

pub fn Inbox.new() -> Inbox { Inbox {} }
pub fn Inbox.get(self, request: Request) -> Moment? { try @moments.get(request) }
pub fn Inbox.put(edit self, request: Request, moment: Moment?) { @moments[request] = moment }

// If a file can't be read just now, what it last said still stands.
pub fn refresh(site: Path) {
  for request in Request.all {
    moment = load(site, request) catch _ { continue }
    Requests.put(request, moment)
  }
}

// Returns none if the request hasn't been made, and fails if the disk can't say.
pub fn load(site: Path, request: Request) -> Moment? {
  time.parse(state_folder.read_or_empty(request.path(site)).trim())
}

// Runs until it's canceled.
pub fn poll(site: Path) {
  while tasks.sleep(2s) is :woke { refresh(site) }
}

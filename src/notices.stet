// Carries `reset` and `delivery` to the keeper. Each leaves a time in a file in SITE/state, so it
// takes effect even if the keeper isn't running just then.
import io
import tasks
import time
import ./state_folder

// A reset is known by when it was asked for. The checkpoint records the last one that was granted,
// so each is granted once, however often the keeper restarts.
pub table Notice | file_name: Str {
  reset          | "reset"
  delivery       | "delivery"
}

fn Notice.path(self, site: Path) -> Path { "{state_folder.of(site)}/{@file_name}" }

pub fn send(site: Path, notice: Notice, moment: Moment) {
  io.make_folders(state_folder.of(site))
  io.save(notice.path(site), "{time.format(moment)}\n")
}

pub shared port Notices = Inbox { get, put }

pub type Inbox { moments: Map<Notice, Moment?> = Map() }

pub fn Inbox.new() -> Inbox { Inbox {} }
pub fn Inbox.get(self, notice: Notice) -> Moment? { try @moments.get(notice) }
pub fn Inbox.put(edit self, notice: Notice, moment: Moment?) { @moments[notice] = moment }

// If a file can't be read just now, what it last said still stands.
pub fn refresh(site: Path) {
  for notice in Notice.all {
    moment = load(site, notice) catch _ { continue }
    Notices.put(notice, moment)
  }
}

// Returns none if the notice hasn't been given, and fails if the disk can't say.
pub fn load(site: Path, notice: Notice) -> Moment? {
  time.parse(state_folder.read_or_empty(notice.path(site)).trim())
}

// Runs until it's canceled.
pub fn poll(site: Path) {
  while tasks.sleep(2s) is :woke { refresh(site) }
}

// The keeper's side of the holds. It polls their file, and remembers the jobs that it has seen.
import cores
import io
import tasks
import ./config { Name }
import ./holds { Hold }
import ./voucher { Voucher }

// What the keeper knows. While the file can't be read, the jobs that it last gave still hold.
pub data Known { jobs: Set<Name>, is_readable: Bool }

pub fn Known.hold(self) -> Hold {
  claim (result == :free) == (@is_readable and @jobs.size == 0)
  claim (result == :held) == (@jobs.size > 0)

  if not @jobs.is_empty() { :held } else if @is_readable { :free } else { :unknown }
}

const poll_interval = 500ms

// A hold has to be obeyed within five seconds, even if the disk has hung.
const max_age = 4s

pub locked port Holds = Watch { post, known, last_read }

// `read_at` is when the last read to finish had begun.
pub type Watch {
  pub readonly jobs: Set<Name> = Set(),
  is_readable: Bool = false,
  read_at: MonotonicTime? = none,
}

pub type Reading = jobs(Set<Name>) | missing | unreadable

pub fn Watch.new() -> Watch { Watch {} }

pub fn Watch.post(edit self, reading: Reading, began: MonotonicTime) {
  // Only a sound file changes the jobs.
  claim @jobs == if reading is :jobs(jobs) { jobs } else { old @jobs }
  claim if reading is :unreadable { not @is_readable }

  @read_at = began
  match reading {
    :jobs(jobs) => (@jobs, @is_readable) = (jobs, true)
    // `release` never removes the file, so its loss releases nobody.
    :missing => @is_readable = @jobs.is_empty()
    :unreadable => @is_readable = false
  }
}

pub fn Watch.known(self, now: MonotonicTime) -> Known {
  claim result.jobs == @jobs
  claim if result.is_readable {
    @is_readable and @read_at is some(began) and now - began < 5s
  }

  is_recent = @read_at is some(began) and now - began <= max_age
  Known { jobs: @jobs, is_readable: @is_readable and is_recent }
}

pub fn Watch.last_read(self) -> MonotonicTime? { @read_at }

// Runs until it's canceled.
pub fn poll(site: Path) {
  var no_holds = Voucher()
  loop {
    began = Clock.monotonic()
    known = Holds.known(began).jobs
    reading = cores.without_blocking(() => trusted_reading(site, known)) catch _ {
      Reading.unreadable
    }

    if reading is :jobs(jobs) and not known.has_all(jobs) { make_durable(site) }
    if tasks.is_canceled() { return }

    // This order matters, as voucher.stet explains.
    no_holds.withdraw()
    Holds.post(reading, began)
    if reading is :missing and known.is_empty() { no_holds.give(site) }
    if tasks.sleep(poll_interval) is not :woke { return }
  }
}

fn trusted_reading(site: Path, known: Set<Name>) -> Reading {
  jobs = holds.read_file(site) else return :missing
  if jobs.has_all(known) or voucher.can_be_asked(site) { :jobs(jobs) } else { :unreadable }
}

// A `hold` that was killed can leave a file that's there to read, but that a power cut would undo.
// It's obeyed in time even if the disk won't sync.
pub fn make_durable(site: Path) {
  tasks.limit_waits(
    1s,
    () => cores.without_blocking(() => io.sync_parent(holds.path(site))),
  ) catch _ {}
}

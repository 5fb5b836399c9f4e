// The jobs for which the engineer is holding the engine off. They share one file in SITE/state,
// which only `hold` and `release` write.
import cores
import error
import io
import json { Json }
import tasks
import ./config { Name }
import ./locks
import ./state_folder

data Saved is Json { jobs: Set<Name> }

fn path(site: Path) -> Path { "{state_folder.of(site)}/holds.json" }

// Damage is never taken for an empty list, since someone's hands may be in the engine.
fn decode(text: [u8]) -> Set<Name> {
  saved = json.decode_saved<Saved>(text) catch _ {
    fail error.other("state/holds.json is damaged: README.md says how to recover")
  }

  saved.jobs
}

// A keeper that finds no file and knows of no hold vouches for that by locking this one. If its
// lock said the opposite, losing both files would look like no holds.
fn voucher_path(site: Path) -> Path { "{state_folder.of(site)}/unheld.lock" }

// A missing file may have been lost, so it means no holds only if any running keeper agrees.
fn without_file(site: Path) -> Set<Name> {
  for _ in 0..40 {  // The keeper may not have looked yet.
    if not locks.is_keeper_running(site) or locks.is_taken(voucher_path(site)) { return Set() }
    _ = tasks.sleep(50ms)
  }

  fail lost()
}

fn lost() -> error.Error {
  error.other("state/holds.json is missing, and a job may hold: README.md says how to recover")
}

pub type Change = hold | release

// Returns the jobs that then hold, once that would survive a power cut.
pub fn change(site: Path, wanted: Change, job: Name) -> Set<Name> {
  io.make_folders(state_folder.of(site))

  // No other command may make the file between this look at it and the update.
  _turn = locks.acquire("{state_folder.of(site)}/holds.lock")
  if_missing: Set<Name>? = if io.exists(path(site)) { none } else { without_file(site) }
  var jobs = Set<Name>()
  io.update(path(site), contents => {
    jobs = if contents is some(text) { decode(text) } else { if_missing else fail lost() }
    apply(edit jobs, wanted, job)
    json.encode(Saved { jobs }).into_bytes()
  })

  jobs
}

fn apply(edit jobs: Set<Name>, wanted: Change, job: Name) {
  claim fails == (wanted is :release and not (old jobs).has(job))
  claim jobs.has(job) == (wanted is :hold)

  // Nobody ends another job's hold.
  claim every other: Name { other == job or jobs.has(other) == (old jobs).has(other) }

  match wanted {
    :hold => jobs.add(job)
    :release if jobs.has(job) => _ = jobs.swap_remove(job)
    :release => fail error.other("there's no hold for {job}")
  }
}

pub fn show(jobs: Set<Name>) -> Text { jobs.keys().sorted().join(", ") }

// Fails if the file is damaged or lost, or the disk can't say.
pub fn current(site: Path) -> Set<Name> { load(site) else without_file(site) }

// Returns none if there's no file, and fails if it's damaged or the disk can't say.
fn load(site: Path) -> Set<Name>? {
  text = io.read(path(site)) catch io.Error { reason: :missing, .. } { return none }
  decode(text)
}

// A run begins only while the engine is free, and ends once it's held.
pub type Hold = free | unknown | held

// What the keeper knows. While the file can't be read, the jobs that it last gave still hold.
pub data Known { jobs: Set<Name>, is_readable: Bool }

pub fn Known.hold(self) -> Hold {
  claim (result == :free) == (@is_readable and @jobs.size == 0)
  claim (result == :held) == (@jobs.size > 0)

  if not @jobs.is_empty() { :held } else if @is_readable { :free } else { :unknown }
}

const poll_interval = 500ms

// A hold has to be obeyed within five seconds, even if the disk has hung.
const max_age = 4s

pub locked port Holds = Watch { post, known, last_read }

// `read_at` is when the last read to finish had begun.
pub type Watch {
  pub readonly jobs: Set<Name> = Set(),
  is_readable: Bool = false,
  read_at: MonotonicTime? = none,
}

pub type Reading = jobs(Set<Name>) | missing | unreadable

pub fn Watch.new() -> Watch { Watch {} }

pub fn Watch.post(edit self, reading: Reading, began: MonotonicTime) {
  // Only a sound file changes the jobs.
  claim @jobs == if reading is :jobs(jobs) { jobs } else { old @jobs }
  claim if reading is :unreadable { not @is_readable }

  @read_at = began
  match reading {
    :jobs(jobs) => (@jobs, @is_readable) = (jobs, true)
    // `release` never removes the file, so its loss releases nobody.
    :missing => @is_readable = @jobs.is_empty()
    :unreadable => @is_readable = false
  }
}

pub fn Watch.known(self, now: MonotonicTime) -> Known {
  claim result.jobs == @jobs
  claim if result.is_readable {
    @is_readable and @read_at is some(began) and now - began < 5s
  }

  is_recent = @read_at is some(began) and now - began <= max_age
  Known { jobs: @jobs, is_readable: @is_readable and is_recent }
}

pub fn Watch.last_read(self) -> MonotonicTime? { @read_at }

// Runs until it's canceled.
pub fn poll(site: Path) {
  var voucher: io.File? = none
  loop {
    began = Clock.monotonic()
    known = Holds.known(began).jobs
    reading = cores.without_blocking(() => read(site, known)) catch _ { Reading.unreadable }
    if reading is :jobs(jobs) and not known.has_all(jobs) { make_durable(site) }
    if tasks.is_canceled() { return }

    // The voucher goes before a hold counts as seen, and is taken afresh in case its file was lost.
    _ = voucher.take()
    Holds.post(reading, began)
    if reading is :missing and known.is_empty() { voucher = vouch(site) }
    if tasks.sleep(poll_interval) is not :woke { return }
  }
}

fn read(site: Path, known: Set<Name>) -> Reading {
  jobs = load(site) else return :missing

  // If the whole folder was lost, this keeper's lock went with it, and no command can ask it.
  if jobs.has_all(known) or locks.is_keeper_running(site) { :jobs(jobs) } else { :unreadable }
}

fn vouch(site: Path) -> io.File? {
  tasks.limit_waits(
    1s,
    () => cores.without_blocking(() => locks.acquire(voucher_path(site))),
  ) catch _ {
    none
  }
}

// A `hold` that was killed can leave a file that's there to read, but that a power cut would undo.
// It's obeyed in time even if the disk won't sync.
pub fn make_durable(site: Path) {
  tasks.limit_waits(1s, () => cores.without_blocking(() => io.sync_parent(path(site)))) catch _ {}
}

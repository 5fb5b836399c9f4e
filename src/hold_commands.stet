// The commands' side of the holds. `hold` and `release` change them, and `test` asks what they are.
import error
import io
import ./config { Name }
import ./holds
import ./locks
import ./state_folder
import ./voucher

pub type Change = hold | release

// Returns the jobs that then hold, once that would survive a power cut.
pub fn change(site: Path, wanted: Change, job: Name) -> Set<Name> {
  io.make_folders(state_folder.of(site))

  // No other command may make the file between this look at it and the update.
  _turn = locks.acquire("{state_folder.of(site)}/holds.lock")
  if_missing: Set<Name>? = if io.exists(holds.path(site)) { none } else { jobs_without_file(site) }
  var jobs = Set<Name>()
  io.update(holds.path(site), contents => {
    jobs = if contents is some(text) { holds.decode(text) } else { if_missing else fail lost() }
    apply(edit jobs, wanted, job)
    holds.encode(jobs)
  })

  jobs
}

fn apply(edit jobs: Set<Name>, wanted: Change, job: Name) {
  claim fails == (wanted is :release and not (old jobs).has(job))
  claim jobs.has(job) == (wanted is :hold)

  // Nobody ends another job's hold.
  claim every other: Name { other == job or jobs.has(other) == (old jobs).has(other) }

  match wanted {
    :hold => jobs.add(job)
    :release if jobs.has(job) => _ = jobs.swap_remove(job)
    :release => fail error.other("there's no hold for {job}")
  }
}

// Fails if the file is damaged or may have been lost, or the disk can't say.
pub fn confirmed_jobs(site: Path) -> Set<Name> {
  holds.read_file(site) else jobs_without_file(site)
}

fn jobs_without_file(site: Path) -> Set<Name> {
  if not voucher.confirms_no_holds(site) { fail lost() }
  Set()
}

fn lost() -> error.Error {
  error.other("state/holds.json is missing, and a job may hold: README.md says how to recover")
}

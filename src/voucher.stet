// A missing holds.json may mean that no job holds, or that the file was lost while someone's hands
// are in the engine. A command that guessed the first would write a new file without that person's
// job, and so end their hold. Only a running keeper remembers which it is.
//
// - The keeper vouches that no job holds by locking unheld.lock. It does so only while it finds no
//   file and knows of no hold. If the lock said the opposite, losing both files would look like no
//   holds.
// - It withdraws the voucher before each reading of the holds counts as seen, so it never vouches
//   while it knows of a hold. It then gives it afresh, in case the lock's own file was lost.
// - A command takes a missing file for no holds only if it finds the voucher, or no keeper.
// - If all of state/ was lost, so was the lock that shows that a keeper is running, and commands go
//   ahead without asking. A keeper that can't be asked therefore believes no release.
import cores
import io
import tasks
import ./locks
import ./state_folder

fn path(site: Path) -> Path { "{state_folder.of(site)}/unheld.lock" }

pub type Voucher { lock: io.File? = none }

pub fn Voucher.new() -> Voucher { Voucher {} }

// If the lock can't be had, there's no voucher, and commands refuse.
pub fn Voucher.give(edit self, site: Path) {
  @lock = tasks.limit_waits(1s, () => {
    cores.without_blocking(() => locks.acquire(path(site)))
  }) catch _ {
    return
  }
}

pub fn Voucher.withdraw(edit self) { @lock = none }

// Says whether commands can see the keeper that calls this.
pub fn can_be_asked(site: Path) -> Bool { locks.is_keeper_running(site) }

// The keeper may not have looked for the file yet.
const longest_wait = 2s
const retry_interval = 50ms

// Says whether a command may take a missing file for no holds.
pub fn confirms_no_holds(site: Path) -> Bool {
  for _ in 0..longest_wait / retry_interval {
    if not locks.is_keeper_running(site) or locks.is_taken(path(site)) { return true }
    _ = tasks.sleep(retry_interval)
  }

  false
}

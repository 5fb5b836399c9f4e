// A keeper tells the other commands about itself by the locks that it has. Unlike a file, a lock
// ends with its keeper, and can be given up however full or slow the disk is.
import io
import ./state_folder

// The lock lasts until the result is dropped. `io.lock` would make a file that only this user can
// open.
pub fn acquire(path: Path) -> io.File {
  file = io.open_to_write(path, durable: false)
  file.lock()
  file
}

pub fn is_taken(path: Path) -> Bool {
  io.open(path).lock(0s, shared: true) catch e {
    if e.reason is :busy | :missing { return e.reason is :busy }
    fail e
  }

  false
}

// A running keeper locks the folder itself.
pub fn keeper_path(site: Path) -> Path { "{state_folder.of(site)}/" }

pub fn is_keeper_running(site: Path) -> Bool { is_taken(keeper_path(site)) }

// SITE/state, which has all that the keeper and the engineer's commands save.
import cores
import io

pub fn of(site: Path) -> Path { "{site}/state" }

// A file that's missing counts as empty. Any other error is a failure, since the disk can't say.
pub fn read_or_empty(path: Path) -> List<u8> {
  cores.without_blocking(() => io.read(path) catch io.Error { reason: :missing, .. } { [] })
}

// Writes SITE/state/keeper.log. Lines wait in memory while the disk is slow or full, so logging
// never holds up the control loop.
import cores
import io
import system
import tasks
import ./units { show_time }

// A disk can stay broken for months, and the keeper mustn't run out of memory meanwhile.
const max_waiting = 100_000

pub shared port Journal = Backlog { add, waiting, remove_written }

pub type Backlog { lines: List<Text> = [], dropped: Size = 0 }

pub fn Backlog.new() -> Backlog { Backlog {} }

pub fn Backlog.add(edit self, today: Moment, message: Str) {
  if @lines.size >= max_waiting {
    @dropped += 1
    return
  }

  stamp = show_time(today)
  if @dropped > 0 {
    @lines.push("{stamp} {@dropped} lines were lost while the disk was failing\n")
  }

  @dropped = 0
  @lines.push("{stamp} {message}\n")
}

// Returns the oldest lines, a batch at a time.
pub fn Backlog.waiting(self) -> List<Text> { copy @lines.first_items(1000) }

pub fn Backlog.remove_written(edit self, count: Size) { @lines.remove_range(0, count) }

pub fn note(message: Str) { Journal.add(Clock.now(), message) }

// Runs until it's canceled. A write that has begun is finished first, so that it isn't repeated.
pub fn keep_written(site: Path) {
  var is_failing = false
  while tasks.sleep(1s) is :woke {
    tasks.uncanceled(forever, () => flush(site)) catch e {
      if not is_failing {
        Log.line("can't write to the disk, and will keep trying: {e}")
      }

      is_failing = true
      continue
    }

    is_failing = false
  }
}

pub fn flush(site: Path) {
  loop {
    lines = Journal.waiting()
    if lines.is_empty() { return }
    cores.without_blocking(() => io.append_lines("{site}/state/keeper.log", lines.join("")))
    Journal.remove_written(lines.size)
  }
}

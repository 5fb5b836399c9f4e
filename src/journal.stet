// Writes the log and saves the fuel books. Both wait in memory while the disk is slow or full, so
// neither holds up the control loop.
import cores
import io
import json
import system
import tasks
import ./books { Books }
import ./state_folder
import ./units { show_time }

// A disk can stay broken for months, and the keeper mustn't run out of memory meanwhile.
const max_waiting = 100_000

pub locked port Journal = Backlog {
  add,
  waiting,
  remove_written,
  post_books,
  unsaved_books,
  mark_saved,
}

pub type Backlog { lines: List<Text> = [], dropped: Size = 0, books: Books? = none }

pub fn Backlog.new() -> Backlog { Backlog {} }

pub fn Backlog.add(edit self, today: Moment, message: Str) {
  if @lines.size >= max_waiting {
    @dropped += 1
    return
  }

  stamp = show_time(today)
  if @dropped > 0 {
    @lines.push("{stamp} {@dropped} lines were lost while the disk was failing\n")
  }

  @dropped = 0
  @lines.push("{stamp} {message}\n")
}

// Returns the oldest lines, a batch at a time.
pub fn Backlog.waiting(self) -> List<Text> { copy @lines.first_items(1000) }

pub fn Backlog.remove_written(edit self, count: Size) { @lines.remove_range(0, count) }

pub fn Backlog.post_books(edit self, take books: Books) { @books = books }
pub fn Backlog.unsaved_books(self) -> Books? { @books }

pub fn Backlog.mark_saved(edit self, books: Books) {
  if @books == books { @books = none }
}

fn log_path(site: Path) -> Path { "{state_folder.of(site)}/keeper.log" }
fn books_path(site: Path) -> Path { "{state_folder.of(site)}/books.json" }

// The tower matters more than its books, so books that can't be read are begun again.
pub fn load_books(site: Path) -> Books {
  json.decode_saved<Books>(io.read(books_path(site))) catch e {
    if e is not io.Error(io.Error { reason: :missing, .. }) {
      note("FAULT: the fuel books can't be read, and start again from now: {e}")
    }

    Books(Clock.now())
  }
}

pub fn note(message: Str) { Journal.add(Clock.now(), message) }

// Runs until it's canceled. A write that has begun is finished first, so that it isn't repeated.
pub fn keep_written(site: Path) {
  var is_failing = false
  while tasks.sleep(1s) is :woke {
    tasks.uncanceled(forever, () => flush(site)) catch e {
      if not is_failing {
        Log.line("can't write to the disk, and will keep trying: {e}")
      }

      is_failing = true
      continue
    }

    is_failing = false
  }
}

// The books are saved only after the lines that came before them. So a crash may have a loss
// flagged twice, but can't hide one.
pub fn flush(site: Path) {
  unsaved = Journal.unsaved_books()
  loop {
    lines = Journal.waiting()
    if lines.is_empty() { break }
    cores.without_blocking(() => io.append_lines(log_path(site), lines.join("")))
    Journal.remove_written(lines.size)
  }

  books = unsaved else return
  cores.without_blocking(() => io.save(books_path(site), json.encode(books)))
  Journal.mark_saved(books)
}

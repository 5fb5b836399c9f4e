// Keeps the count of crank attempts, a failed run, any stop at the reserve and the latest test on
// the disk. A thread of its own does the saving, so that a slow disk delays only the next crank,
// and never the end of this one.
import cores
import io
import json { Json }
import tasks
import ./load_test { LoadTest }
import ./state_folder

// They share a file so that a reset and all that it did are saved together.
pub data Tally is Json {
  attempts: Size,
  last_reset: Moment? = none,
  is_out_of_fuel: Bool = false,
  last_test: LoadTest? = none,
  must_stop: Bool = false,  // the run has failed, and the engine hasn't stopped yet
}

fn path(site: Path) -> Path { "{state_folder.of(site)}/attempts.json" }

// Returns none if the file is damaged.
pub fn load(site: Path) -> Tally? {
  // It returns the tally that was saved. The count starts from nothing only if there's no file.
  claim every tally: Tally {
    if succeeds and any io.read(_, _) returned text { json.spells(text, tally) } { result == tally }
  }

  claim if succeeds and result is some(tally) {
    io.read failed io.Error { reason: :missing, .. }
      or any io.read(_, _) returned text { json.means_as_saved(json.unmarked(text), tally) }
  }

  claim before io.read(from, _) { from == path(site) }

  saved = io.read(path(site)) catch io.Error { reason: :missing, .. } {
    return Tally { attempts: 0 }
  }

  json.decode_saved<Tally>(saved) catch _ { return none }
}

const changed = tasks.Notify.new()
const retry_interval = 5s

pub locked port Tallies = Saver { want, saved, begin_save, end_save }

// `on_disk` is none from the start of a save until it has succeeded, since the disk may then have
// either tally.
pub type Saver { pub readonly wanted: Tally? = none, pub readonly on_disk: Tally? = none }

pub fn Saver.new() -> Saver { Saver {} }

pub fn Saver.want(edit self, tally: Tally) {
  if @wanted != tally {
    @wanted = tally
    changed.wake_all()
  }
}

// Returns the count, if it's safely on the disk and no other is waiting to be saved.
pub fn Saver.saved(self) -> Size? {
  if @on_disk == @wanted { @on_disk?.attempts } else { none }
}

pub fn Saver.begin_save(edit self) -> Tally? {
  if @on_disk == @wanted { return none }
  @on_disk = none
  @wanted
}

pub fn Saver.end_save(edit self, tally: Tally) { @on_disk = tally }

// Runs until it's canceled.
pub fn keep_saved(site: Path) {
  // A tally never counts as saved unless its save has succeeded.
  claim before Tallies.end_save(tally) { last save(_, saved) returned true and saved == tally }

  // What's saved is what the saver last asked for.
  claim before save(_, tally) { last Tallies.begin_save returned begun and begun == tally }

  // No power cut can take the folder away, and the tally with it.
  claim before save(_, _) { sync_folder returned true }

  while not sync_folder(site) {
    if tasks.sleep(retry_interval) is not :woke { return }
  }

  while changed.wait_for_item(() => Tallies.begin_save()) is :ok(tally) {
    if save(site, tally) {
      Tallies.end_save(tally)
    } else if tasks.sleep(retry_interval) is not :woke {
      return
    }
  }
}

fn sync_folder(site: Path) -> Bool {
  claim if result { io.sync_parent returned _ }

  cores.without_blocking(() => io.sync_parent(state_folder.of(site))) catch _ { return false }
  true
}

fn save(site: Path, tally: Tally) -> Bool {
  // It succeeds only if the tally is on the disk, in a way that survives a power cut.
  claim if result {
    any io.save(to, text, durable) returned _ {
      to == path(site) and json.spells(text, tally) and durable
    }
  }

  cores.without_blocking(() => io.save(path(site), json.encode(tally))) catch _ { return false }
  true
}

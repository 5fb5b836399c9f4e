// Keeps on the disk all that the next keeper's controller has to start from. A thread of its own
// does the saving, so that a slow disk delays only the next crank, and never the end of this one.
import cores
import io
import json { Json }
import tasks
import ./load_test { LoadTest, Reason, Request }
import ./state_folder

// These share a file so that a reset and all that it did are saved together.
pub data Checkpoint {
  attempts: Size,
  last_reset: Moment? = none,
  is_out_of_fuel: Bool = false,
  last_test: LoadTest? = none,
  has_run_failed: Bool = false,  // and the engine hasn't stopped yet
}

pub Checkpoint is Json { has_run_failed as "must_stop" }

// Fails a test without beginning it, unless it has a verdict already.
pub fn Checkpoint.refuse_test(edit self, request: Request, reason: Reason, today: Moment) {
  claim identical(self, Checkpoint { ..old self, last_test: @last_test })
  claim @last_test?.request == request and @last_test?.state != :running

  if @last_test?.request == request and @last_test?.state != :running { return }
  owns_run = @last_test?.owns_run == true
  @last_test = LoadTest { request, state: :ended(:failed(reason), today), owns_run }
}

fn path(site: Path) -> Path { "{state_folder.of(site)}/attempts.json" }

// Returns none if the file is damaged.
pub fn load(site: Path) -> Checkpoint? {
  // It returns the checkpoint that was saved, and a blank one only if there's no file.
  claim every checkpoint: Checkpoint {
    if succeeds and any io.read(_, _) returned text { json.spells(text, checkpoint) } {
      result == checkpoint
    }
  }

  claim if succeeds and result is some(checkpoint) {
    io.read failed io.Error { reason: :missing, .. }
      or any io.read(_, _) returned text { json.means_as_saved(json.unmarked(text), checkpoint) }
  }

  claim before io.read(from, _) { from == path(site) }

  saved = io.read(path(site)) catch io.Error { reason: :missing, .. } {
    return Checkpoint { attempts: 0 }
  }

  json.decode_saved<Checkpoint>(saved) catch _ { return none }
}

const changed = tasks.Notify.new()
const retry_interval = 5s

pub locked port Checkpoints = Saver { want, saved_attempts, begin_save, end_save }

// `on_disk` is none from the start of a save until it has succeeded, since the disk may then have
// either checkpoint.
pub type Saver { pub readonly wanted: Checkpoint? = none, pub readonly on_disk: Checkpoint? = none }

pub fn Saver.new() -> Saver { Saver {} }

pub fn Saver.want(edit self, checkpoint: Checkpoint) {
  if @wanted != checkpoint {
    @wanted = checkpoint
    changed.wake_all()
  }
}

// Returns none unless the whole checkpoint is safely on the disk, with no other waiting.
pub fn Saver.saved_attempts(self) -> Size? {
  if @on_disk == @wanted { @on_disk?.attempts } else { none }
}

pub fn Saver.begin_save(edit self) -> Checkpoint? {
  if @on_disk == @wanted { return none }
  @on_disk = none
  @wanted
}

pub fn Saver.end_save(edit self, checkpoint: Checkpoint) { @on_disk = checkpoint }

// Runs until it's canceled.
pub fn keep_saved(site: Path) {
  // A checkpoint never counts as saved unless its save has succeeded.
  claim before Checkpoints.end_save(checkpoint) {
    last save(_, saved) returned true and saved == checkpoint
  }

  // What's saved is what the saver last asked for.
  claim before save(_, checkpoint) {
    last Checkpoints.begin_save returned begun and begun == checkpoint
  }

  // No power cut can take the folder away, and the checkpoint with it.
  claim before save(_, _) { sync_folder returned true }

  while not sync_folder(site) {
    if tasks.sleep(retry_interval) is not :woke { return }
  }

  while changed.wait_for_item(() => Checkpoints.begin_save()) is :ok(checkpoint) {
    if save(site, checkpoint) {
      Checkpoints.end_save(checkpoint)
    } else if tasks.sleep(retry_interval) is not :woke {
      return
    }
  }
}

fn sync_folder(site: Path) -> Bool {
  claim if result { io.sync_parent returned _ }

  cores.without_blocking(() => io.sync_parent(state_folder.of(site))) catch _ { return false }
  true
}

fn save(site: Path, checkpoint: Checkpoint) -> Bool {
  // It succeeds only if the checkpoint is on the disk, in a way that survives a power cut.
  claim if result {
    any io.save(to, text, durable) returned _ {
      to == path(site) and json.spells(text, checkpoint) and durable
    }
  }

  cores.without_blocking(() => io.save(path(site), json.encode(checkpoint))) catch _ {
    return false
  }

  true
}

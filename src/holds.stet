// The jobs for which the engineer is holding the engine off. They share one file in SITE/state.
// hold_commands.stet changes it, hold_watch.stet follows it for the keeper, and voucher.stet
// settles between the two what a missing file means.
import error
import io
import json { Json }
import ./config { Name }
import ./state_folder

// A run begins only while the engine is free, and ends once it's held.
pub type Hold = free | unknown | held

data Saved is Json { jobs: Set<Name> }

pub fn path(site: Path) -> Path { "{state_folder.of(site)}/holds.json" }

pub fn encode(jobs: Set<Name>) -> List<u8> { json.encode(Saved { jobs }).into_bytes() }

// Damage is never taken for an empty list, since someone's hands may be in the engine.
pub fn decode(text: [u8]) -> Set<Name> {
  saved = json.decode_saved<Saved>(text) catch _ {
    fail error.other("state/holds.json is damaged: README.md says how to recover")
  }

  saved.jobs
}

// Returns none if there's no file, and fails if it's damaged or the disk can't say.
pub fn read_file(site: Path) -> Set<Name>? {
  text = io.read(path(site)) catch io.Error { reason: :missing, .. } { return none }
  decode(text)
}

pub fn show(jobs: Set<Name>) -> Text { jobs.keys().sorted().join(", ") }

// The jobs for which the engineer is holding the engine off. They share one file in SITE/state,
// which only `hold` and `release` write.
import error
import io
import json { Json }
import ./config { Name }

data Saved is Json { jobs: Set<Name> }

fn path(site: Path) -> Path { "{site}/state/holds.json" }

// Damage is never taken for an empty list, since someone's hands may be in the engine.
fn decode(text: [u8]) -> Set<Name> {
  saved = json.decode_saved<Saved>(text) catch _ {
    fail error.other("state/holds.json is damaged: README.md says how to recover")
  }

  saved.jobs
}

pub type Change = hold | release

// Returns the jobs that then hold, once that would survive a power cut.
pub fn change(site: Path, wanted: Change, job: Name) -> Set<Name> {
  io.make_folders("{site}/state")
  var jobs = Set<Name>()
  io.update(path(site), contents => {
    jobs = if contents is some(text) { decode(text) } else { Set() }
    apply(edit jobs, wanted, job)
    json.encode(Saved { jobs }).into_bytes()
  })

  jobs
}

fn apply(edit jobs: Set<Name>, wanted: Change, job: Name) {
  claim fails == (wanted is :release and not (old jobs).has(job))
  claim jobs.has(job) == (wanted is :hold)

  // Nobody ends another job's hold.
  claim every other: Name { other == job or jobs.has(other) == (old jobs).has(other) }

  match wanted {
    :hold => jobs.add(job)
    :release if jobs.has(job) => _ = jobs.swap_remove(job)
    :release => fail error.other("there's no hold for {job}")
  }
}

pub fn show(jobs: Set<Name>) -> Text { jobs.keys().sorted().join(", ") }

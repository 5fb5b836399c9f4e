// Holds whose file is damaged, unreadable or lost.
import io
import server/scenarios { CommandResult, main_host, read_file, set_disk_fault, write_file }
import ../field { drive }
import ../tower { Tower, in_outage }
import ./helpers {
  alarms, ask, at_site, held_for, keeper, log, refused, remove_files, start_keeper, status_of,
}

test "damaged holds aren't written over" with scenarios {
  damage = each("", "\{}", `{"jobs":["Belt"]}`, `{"jobs": ["belt"`)
  at_site(() => {
    write_file("site/state/holds.json", damage)
    expect keeper(each("hold oil", "release oil", "test 5"))
      == refused("state/holds.json is damaged: README.md says how to recover")
    expect read_file("site/state/holds.json") == damage
  })
}

const holds_unreadable = "the holds are unreadable or damaged, so no run begins"

test "no run begins while the holds are damaged, unreadable or hung" with scenarios {
  trouble = each(0..3)
  at_site(() => {
    write_file("site/state/holds.json", if trouble == 0 { "" } else { `{"jobs": []}` })
    if trouble == 1 {
      main_host().edit_disk(disk => disk.denied.push("site/state/holds.json"))
    }

    if trouble == 2 { set_disk_fault(:stalled("site/state/holds.json")) }
    var tower = in_outage
    _ = start_keeper()
    drive(edit tower, 30s)
    expect tower.cranks == 0 and alarms() == ["ALARM: {holds_unreadable}"]

    main_host().edit_disk(disk => disk.denied.clear())
    set_disk_fault(:ok)
    write_file("site/state/holds.json", `{"jobs": []}`)
    drive(edit tower, 5s)
    expect tower.cranks == 1 and log().has("cleared: {holds_unreadable}")
  })
}

test "holds that hang after they were read stop a start within five seconds" with scenarios {
  at_site(() => {
    write_file("site/state/holds.json", `{"jobs": []}`)
    var tower = Tower { ..in_outage, has_grid: true }
    _ = start_keeper()
    drive(edit tower, 5s)
    set_disk_fault(:stalled("site/state/holds.json"))
    drive(edit tower, 5s)
    tower.has_grid = false
    drive(edit tower, 20s)
    expect tower.cranks == 0 and alarms() == ["ALARM: {holds_unreadable}"]
    set_disk_fault(:ok)
  })
}

test "damaged holds don't end a charge that's under way" with scenarios {
  at_site(() => {
    var tower = in_outage
    _ = start_keeper()
    drive(edit tower, 10s)
    write_file("site/state/holds.json", "")
    drive(edit tower, 80s)
    expect tower.relays.generator
  })
}

test "a hold that's been seen outlasts the damage or loss of its file" with scenarios {
  at_site(() => {
    var tower = in_outage
    ask("hold belt")
    _ = start_keeper()
    drive(edit tower, 5s)
    if each(true, false) {
      write_file("site/state/holds.json", "")
    } else {
      scenarios.remove_file("site/state/holds.json")
    }

    drive(edit tower, 20s)
    expect tower.cranks == 0 and not log().has("released: belt")
    expect log().has("ALARM: {holds_unreadable}")
  })
}

const holds_lost = "state/holds.json is missing, and a job may hold: README.md says how to recover"

test "holds that are lost under a running keeper stand until they're written afresh"
    with scenarios {
  at_site(() => {
    var tower = in_outage
    if each(true, false) {
      ask("hold belt")
    } else {
      write_file("site/state/holds.json", `{"jobs": ["belt"]}`)
    }

    _ = start_keeper()
    drive(edit tower, 3s)
    scenarios.remove_file("site/state/holds.json")
    commands: [Str] = ["hold oil", "release oil", "release belt", "test 5"]
    for command in commands {
      expect keeper(command) == refused(holds_lost)
      drive(edit tower, 2s)
    }

    expect read_file("site/state/holds.json") is none and status_of("Test") is none
    expect tower.cranks == 0 and not log().has("released: belt")

    write_file("site/state/holds.json", `{"jobs": ["belt", "recovery"]}`)
    expect keeper("release recovery") == CommandResult { stdout: "Still held for belt.\n" }
    ask("release belt")
    drive(edit tower, 5s)
    expect tower.cranks == 1
  })
}

test "a hold outlasts the loss of the whole state folder, whatever is done for other jobs"
    with scenarios {
  at_site(() => {
    var tower = in_outage
    ask("hold belt")
    _ = start_keeper()
    drive(edit tower, 3s)
    main_host().run_function(() => io.remove_tree("site/state") catch e { panic("{e}") })
    _ = keeper("hold oil")
    _ = keeper("release oil")
    drive(edit tower, 10s)
    expect tower.cranks == 0 and alarms().has("ALARM: {holds_unreadable}")
  })
}

test "a hold works if the file was lost while no job held" with scenarios {
  at_site(() => {
    var tower = Tower {}
    _ = start_keeper()
    for command in ["hold belt", "release belt"] {
      ask(command)
      drive(edit tower, 2s)
    }

    remove_files(each("site/state/holds.json", "site/state/"))
    expect keeper("hold oil") == held_for("oil")
  })
}

type Job = belt | oil

type Errand = hold(Job) | release(Job) | write_afresh(Job) | lose_holds | lose_every_file | pause

// Belt holds from the start. The keeper has seen a hold once a pause has followed it, and one that
// it hasn't seen may be lost with the file.
fn run_errands(errands: [Errand]) {
  var tower = Tower {}, given = Set.of([Job.belt]), seen = Set<Job>()
  _ = start_keeper()
  ask("hold belt")
  for errand in [Errand.pause] + errands + [Errand.pause] {
    match errand {
      :hold(job) => if keeper("hold {job}").exit_code == 0 { given.add(job) }
      :release(job) => if keeper("release {job}").exit_code == 0 {
        given.swap_remove(job)
        seen.swap_remove(job)
      }
      :write_afresh(job) => {
        given.add(job)
        names = given.map(name => "\"{name}\"").join(", ")
        write_file("site/state/holds.json", "\{\"jobs\": [{names}]}")
      }
      :lose_holds | :lose_every_file => {
        remove_files(if errand is :lose_holds { "site/state/holds.json" } else { "site/state/" })
        given = seen
      }
      :pause => {
        drive(edit tower, 6s)
        seen = given
        for job in seen {
          expect status_of("Hold") is some(line) and line.contains(job.name)
        }
      }
    }
  }
}

type Errands = List<Errand> where it.size <= 8

test "whatever files are lost, only its own release ends a hold that the keeper has seen" (
  errands: Errands,
) with scenarios {
  at_site(() => run_errands(errands))
}

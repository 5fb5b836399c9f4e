// The engineer's `test` of the engine under load.
import sim
import tasks
import server/scenarios { CommandResult, main_host, read_file, set_disk_fault, wait, write_file }
import ../field { drive }
import ../samples { json_with_section }
import ../tower { Relays, Tower, joules_per_percent }
import ./helpers {
  ask, at_site, cut_power, keeper, log, refused, start_keeper, status_of, verdicts, write_config,
}

test "a test that's refused leaves nothing waiting" with scenarios {
  at_site(() => {
    expect keeper("test 1") == refused("the keeper isn't running")
    ask("hold belt")
    expect keeper("test 600") == refused("the engine is held")
    ask("release belt")
    expect keeper("test 3600") == refused("the keeper isn't running")

    var tower = Tower {}
    _ = start_keeper()
    drive(edit tower, 2s)
    for seconds in ["3601", "0", "-1", "1.5", "1m", ""] {
      result = keeper("test {seconds}")
      expect result.exit_code == 2 and result.stdout == ""
    }

    write_file("site/state/holds.json", "")
    expect keeper("test 600").exit_code == 1
    write_file("site/state/holds.json", `{"jobs": []}`)
    write_config("")
    expect keeper("test 600").exit_code == 2
    drive(edit tower, 20s)
    expect tower.cranks == 0 and status_of("Test") is none
  })
}

test "a test straight after a release passes with no alarm, and a restart remembers that"
    with scenarios {
  at_site(() => {
    var tower = Tower { microlitres: 30_000_000 }
    ask("hold belt")
    _ = start_keeper()
    drive(edit tower, 5s)
    ask("release belt")
    expect keeper("test 60") == CommandResult {
      stdout: "The keeper will test the engine under load for 60 s."
        + " Stand clear: the engine may crank.\n",
    }

    drive(edit tower, 2s)
    expect status_of("Test") == "running"
    drive(edit tower, 6m)
    expect log()[5..] == [
      "released: belt",
      "test: requested, for 60 s",
      "engine: cranking, attempt 1 of 3",
      "engine: warming",
      "engine: taking the load",
      "switches: both set open",
      "switches: set to the generator",
      "engine: supplying the tower",
      "test: passed",
      "engine: cooling",
      "switches: both set open",
      "switches: set to the grid",
      "engine: resting",
      "fuel: since 2027-03-01T09:00:00Z the engine ran 0.09 h, which should burn 0.3 L; used 1.0 L"
        + ", unexplained 0.0 L, added 0.0 L; the tank has 29.0 L",
      "engine: stopped",
    ]

    cut_power()
    _ = start_keeper()
    drive(edit tower, 20s)
    expect status_of("Test") == "passed at 2027-03-01T09:02:20Z"
    expect read_file("site/state/keeper.log") is some(text) and text.contains("02:20Z test: passed")
    expect tower.cranks == 1 and verdicts() == ["test: passed"]
  })
}

test "a restart ends a test, however far it had got" with scenarios {
  at_site(() => {
    var tower = Tower { has_grid: each(true, false), battery_joules: 60 * joules_per_percent }
    first = start_keeper()
    drive(edit tower, 2s)
    ask("test 600")
    drive(edit tower, each(0s, 3s, 80s))
    first.signal(:kill)
    cranks = tower.cranks
    _ = start_keeper()
    drive(edit tower, 250s)
    expect tower.cranks == cranks and tower.relays == Relays {}
    expect verdicts() == ["test: failed: the keeper was restarted"]
    expect status_of("Test") is some(line) and line.ends_with("Z: the keeper was restarted")
  })
}

test "a test at the attempt limit fails within 15 seconds, unless a reset came first"
    with scenarios {
  at_site(() => {
    write_file("site/state/attempts.json", `{"attempts":3}`)
    var tower = Tower {}
    _ = start_keeper()
    drive(edit tower, 5s)
    ask("test 600")
    drive(edit tower, 15s)
    expect verdicts() == ["test: failed: the attempt limit is reached"]
    expect status_of("Test") == "failed at 2027-03-01T09:00:14Z: the attempt limit is reached"

    drive(edit tower, 20s)
    ask("reset")
    asks_again = each(true, false)
    if asks_again { ask("test 600") }
    drive(edit tower, 20s)
    expect tower.is_running == asks_again
  })
}

test "a test doesn't crank when a failing disk, or a request that couldn't be read, comes right"
    with scenarios {
  at_site(() => {
    var tower = Tower {}
    _ = start_keeper()
    drive(edit tower, 2s)
    wait(100ms)
    ask("test 600")
    is_full = each(true, false)
    set_disk_fault(if is_full { :full } else { :stalled("site/state/test.json") })
    drive(edit tower, 15s)
    set_disk_fault(:ok)
    drive(edit tower, 20s)
    reason = if is_full {
      "the attempt count can't be saved"
    } else {
      "the start was held up for too long"
    }

    expect tower.cranks == 0 and verdicts() == ["test: failed: {reason}"]
  })
}

test "whatever happens to the keeper or its disk, a test cranks once at most" with scenarios {
  at_site(() => {
    write_config(json_with_section("engine", `{"crank_timeout_seconds": 2, "rest_seconds": 2}`))
    var tower = Tower { will_start: false }
    main_host().start_service("--site site run")
    drive(edit tower, 2s)
    ask("test 600")
    simulate(() => drive(edit tower, 5s))
    drive(edit tower, 25s)
    expect tower.cranks <= 1 and not tower.relays.starter
    expect status_of("Test") is some(line) and line.starts_with("failed at")
  })
}

test "holds and a test that are given at once leave the engine held" with scenarios {
  at_site(() => {
    var tower = Tower { will_start: false }
    _ = start_keeper()
    drive(edit tower, 2s)
    commands: [Str] = ["test 600", "hold oil", "hold belt", "hold fan"]
    sim.set_max_delay(2s)
    _ = simulate(only: [], () => tasks.map(commands, command => keeper(command)))
    drive(edit tower, 5s)
    expect status_of("Hold") == "belt, fan, oil: STOPPED" and status_of("Test") != "running"
  })
}

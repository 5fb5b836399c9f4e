// These tests run the real main on a simulated machine.
import sim
import tasks
import server/scenarios {
  CommandResult, HostProcess, check_all_or_nothing, check_concurrent, main_host, read_file,
  set_disk_fault, wait, write_file,
}
import ./field { drive, make_relays, misread }
import ./samples { json_with_section }
import ./sensors
import ./tower { Relays, Tower, in_outage, joules_per_percent, wont_start }
import ./scenes/helpers {
  alarms, ask, at_boot, at_site, cut_power, keeper, log, refused, remove_files, start_keeper,
  status_of, verdicts, write_config,
}

fn held_for(jobs: Str) -> CommandResult {
  CommandResult {
    stdout: "Held for {jobs}. Wait until status says STOPPED, then isolate the engine.\n",
  }
}

test "jobs hold and are released one by one, with no keeper" with scenarios {
  at_site(() => {
    expect keeper("release oil") == refused("there's no hold for oil")
    expect keeper("hold oil") == held_for("oil")
    expect keeper("hold belt") == held_for("belt, oil")
    expect keeper("hold oil") == held_for("belt, oil")
    expect keeper("release oil") == CommandResult { stdout: "Still held for belt.\n" }
    expect keeper("release oil") == refused("there's no hold for oil")
    expect keeper("release belt")
      == CommandResult { stdout: "No holds are left. Stand clear: the engine may crank.\n" }
  })
}

test "a hold or a release needs a good name and a good config" with scenarios {
  command = each("hold", "release")
  at_site(() => {
    names: [Text] = ["", "Belt", "../belt", "belt oil", "x".repeat(201)]
    for name in names { expect keeper("{command} {name}").exit_code == 2 }
    write_config("")
    expect keeper("{command} belt").exit_code == 2 and read_file("site/state/holds.json") is none
  })
}

test "damaged holds aren't written over" with scenarios {
  damage = each("", "\{}", `{"jobs":["Belt"]}`, `{"jobs": ["belt"`)
  at_site(() => {
    write_file("site/state/holds.json", damage)
    expect keeper(each("hold oil", "release oil", "test 5"))
      == refused("state/holds.json is damaged: README.md says how to recover")
    expect read_file("site/state/holds.json") == damage
  })
}

test "holds work at a site whose keeper has stopped, and on a file that was written afresh"
    with scenarios {
  at_site(() => {
    write_file(
      "site/state/keeper.log",
      "2027-01-07T08:00:00Z keeper: started\n2027-01-07T09:00:00Z keeper: stopped\n",
    )
    expect keeper("hold belt") == held_for("belt")
    ask("release belt")
    expect keeper("hold oil") == held_for("oil")

    write_file("site/state/holds.json", "\{\"jobs\": [\"belt\", \"recovery\"]}\n")
    expect keeper("release recovery") == CommandResult { stdout: "Still held for belt.\n" }
    expect keeper("hold oil") == held_for("belt, oil")
  })
}

test "holds and releases that are given at once all count" with scenarios {
  at_site(() => {
    if each(true, false) { expect keeper("hold oil").exit_code == 0 }
    check_concurrent("--site site hold belt", "--site site {each("hold fan", "release oil")}")
  })
}

test "a hold that's been confirmed survives a power cut, and no crash loses another"
    with scenarios {
  at_site(() => {
    expect keeper("hold oil").exit_code == 0
    check_all_or_nothing("--site site hold belt")
  })
}

test "a hold ends a crank at once, and it stays counted" with scenarios {
  at_site(() => {
    var tower = wont_start
    _ = start_keeper()
    drive(edit tower, 3s)
    expect tower.relays.starter
    ask("hold belt")
    drive(edit tower, 2s)
    expect tower.relays == Relays {}

    drive(edit tower, 1m)
    expect tower.cranks == 1 and not log().any(line => line.starts_with("FAULT"))
    ask("release belt")
    drive(edit tower, 5s)
    expect log().has("engine: cranking, attempt 2 of 3")
  })
}

test "a held engine drops any load, cools and stops, until every job is released" with scenarios {
  at_site(() => {
    var tower = in_outage
    _ = start_keeper()
    drive(edit tower, each(10s, 68s, 90s))  // warming, loading and supplying
    ask("hold belt")
    drive(edit tower, 3s)
    expect tower.relays.fuel and not tower.relays.generator and log().has("engine: cooling")

    ask("hold oil")
    drive(edit tower, 3m)
    ask("release belt")
    drive(edit tower, 1m)
    expect tower.relays == Relays {} and tower.cranks == 1

    ask("release oil")
    drive(edit tower, 5s)
    expect log().count(line => line == "engine: cranking, attempt 1 of 3") == 2
    expect log().filter(line => line.cut(':').0 is "held" | "released" | "ALARM" | "cleared") == [
      "held: belt",
      "ALARM: the engine is needed, but is held",
      "held: oil",
      "released: belt",
      "released: oil",
      "cleared: the engine is needed, but is held",
    ]
  })
}

test "no flat battery, reset, restart or power cut gets past a hold, and shedding goes on"
    with scenarios {
  engine_reading = each("0", "1")  // It may be running down, or have been started by hand.
  at_site(() => {
    var tower = Tower { ..in_outage, battery_joules: 5 * joules_per_percent }
    ask("hold belt")
    for run in 0..3 {
      running = start_keeper()
      ask("reset")
      for _ in 0..15 {
        misread(edit tower, 1s, "engine_running", engine_reading)
        expect not tower.relays.fuel and not tower.relays.starter
      }

      expect tower.relays == Relays { equipment: [false; 4] }
      if run == 0 { running.signal(:kill) } else { cut_power() }
    }
  })
}

const holds_unreadable = "the holds are unreadable or damaged, so no run begins"

test "no run begins while the holds are damaged, unreadable or hung" with scenarios {
  trouble = each(0..3)
  at_site(() => {
    write_file("site/state/holds.json", if trouble == 0 { "" } else { `{"jobs": []}` })
    if trouble == 1 {
      main_host().edit_disk(disk => disk.denied.push("site/state/holds.json"))
    }

    if trouble == 2 { set_disk_fault(:stalled("site/state/holds.json")) }
    var tower = in_outage
    _ = start_keeper()
    drive(edit tower, 30s)
    expect tower.cranks == 0 and alarms() == ["ALARM: {holds_unreadable}"]

    main_host().edit_disk(disk => disk.denied.clear())
    set_disk_fault(:ok)
    write_file("site/state/holds.json", `{"jobs": []}`)
    drive(edit tower, 5s)
    expect tower.cranks == 1 and log().has("cleared: {holds_unreadable}")
  })
}

test "holds that hang after they were read stop a start within five seconds" with scenarios {
  at_site(() => {
    write_file("site/state/holds.json", `{"jobs": []}`)
    var tower = Tower { ..in_outage, has_grid: true }
    _ = start_keeper()
    drive(edit tower, 5s)
    set_disk_fault(:stalled("site/state/holds.json"))
    drive(edit tower, 5s)
    tower.has_grid = false
    drive(edit tower, 20s)
    expect tower.cranks == 0 and alarms() == ["ALARM: {holds_unreadable}"]
    set_disk_fault(:ok)
  })
}

test "a hold that's been seen outlasts the damage or loss of its file" with scenarios {
  at_site(() => {
    var tower = in_outage
    ask("hold belt")
    _ = start_keeper()
    drive(edit tower, 5s)
    if each(true, false) {
      write_file("site/state/holds.json", "")
    } else {
      scenarios.remove_file("site/state/holds.json")
    }

    drive(edit tower, 20s)
    expect tower.cranks == 0 and not log().has("released: belt")
    expect log().has("ALARM: {holds_unreadable}")
  })
}

const holds_lost = "state/holds.json is missing, and a job may hold: README.md says how to recover"

test "holds that are lost under a running keeper stand until they're written afresh"
    with scenarios {
  at_site(() => {
    var tower = in_outage
    if each(true, false) {
      ask("hold belt")
    } else {
      write_file("site/state/holds.json", `{"jobs": ["belt"]}`)
    }

    _ = start_keeper()
    drive(edit tower, 3s)
    scenarios.remove_file("site/state/holds.json")
    commands: [Str] = ["hold oil", "release oil", "release belt", "test 5"]
    for command in commands {
      expect keeper(command) == refused(holds_lost)
      drive(edit tower, 2s)
    }

    expect read_file("site/state/holds.json") is none and status_of("Test") is none
    expect tower.cranks == 0 and not log().has("released: belt")

    write_file("site/state/holds.json", `{"jobs": ["belt", "recovery"]}`)
    expect keeper("release recovery") == CommandResult { stdout: "Still held for belt.\n" }
    ask("release belt")
    drive(edit tower, 5s)
    expect tower.cranks == 1
  })
}

test "a hold outlasts the loss of the whole state folder, whatever is done for other jobs"
    with scenarios {
  at_site(() => {
    var tower = in_outage
    ask("hold belt")
    _ = start_keeper()
    drive(edit tower, 3s)
    main_host().run_function(() => io.remove_tree("site/state") catch e { panic("{e}") })
    _ = keeper("hold oil")
    _ = keeper("release oil")
    drive(edit tower, 10s)
    expect tower.cranks == 0 and alarms().has("ALARM: {holds_unreadable}")
  })
}

test "a hold works if the file was lost while no job held" with scenarios {
  at_site(() => {
    var tower = Tower {}
    _ = start_keeper()
    for command in ["hold belt", "release belt"] {
      ask(command)
      drive(edit tower, 2s)
    }

    remove_files(each("site/state/holds.json", "site/state/"))
    expect keeper("hold oil") == held_for("oil")
  })
}

test "a site's first hold works, however long its keeper has run" with scenarios {
  at_site(() => {
    var tower = Tower {}
    running = start_keeper()
    wait(each(0s, 1ms, 500ms, 2s))
    if each(true, false) { running.signal(:term) }
    expect keeper("hold belt") == held_for("belt")
    running.signal(:kill)
    _ = start_keeper()
    drive(edit tower, 2s)
    expect status_of("Hold") == "belt: STOPPED"
  })
}

type Job = belt | oil

type Errand = hold(Job) | release(Job) | write_afresh(Job) | lose_holds | lose_every_file | pause

// Belt holds from the start. The keeper has seen a hold once a pause has followed it, and one that
// it hasn't seen may be lost with the file.
fn run_errands(errands: [Errand]) {
  var tower = Tower {}, given = Set.of([Job.belt]), seen = Set<Job>()
  _ = start_keeper()
  ask("hold belt")
  for errand in [Errand.pause] + errands + [Errand.pause] {
    match errand {
      :hold(job) => if keeper("hold {job}").exit_code == 0 { given.add(job) }
      :release(job) => if keeper("release {job}").exit_code == 0 {
        given.swap_remove(job)
        seen.swap_remove(job)
      }
      :write_afresh(job) => {
        given.add(job)
        names = given.map(name => "\"{name}\"").join(", ")
        write_file("site/state/holds.json", "\{\"jobs\": [{names}]}")
      }
      :lose_holds | :lose_every_file => {
        remove_files(if errand is :lose_holds { "site/state/holds.json" } else { "site/state/" })
        given = seen
      }
      :pause => {
        drive(edit tower, 6s)
        seen = given
        for job in seen {
          expect status_of("Hold") is some(line) and line.contains(job.name)
        }
      }
    }
  }
}

type Errands = List<Errand> where it.size <= 8

test "whatever files are lost, only its own release ends a hold that the keeper has seen" (
  errands: Errands,
) with scenarios {
  at_site(() => run_errands(errands))
}

test "damaged holds don't end a charge that's under way" with scenarios {
  at_site(() => {
    var tower = in_outage
    _ = start_keeper()
    drive(edit tower, 10s)
    write_file("site/state/holds.json", "")
    drive(edit tower, 80s)
    expect tower.relays.generator
  })
}

test "status says WAIT until a held engine has stopped, and not STOPPED from an earlier hold"
    with scenarios {
  at_site(() => {
    var tower = in_outage
    first = start_keeper()
    drive(edit tower, 10s)
    ask("hold oil")
    ask("hold belt")
    drive(edit tower, 1s)
    expect status_of("Hold") == "belt, oil: WAIT"
    drive(edit tower, 178s)
    expect status_of("Hold") == "belt, oil: WAIT"
    drive(edit tower, 5s)
    expect status_of("Hold") == "belt, oil: STOPPED"

    is_keeper_down = each(true, false)
    if is_keeper_down { first.signal(:kill) }
    ask("release oil")
    ask("release belt")
    if is_keeper_down { _ = start_keeper() }
    drive(edit tower, 2s)
    expect status_of("Hold") is none
  })
}

type Doubt =
  | turning
  | generating
  | silent
  | fuel_unwritten
  | starter_unwritten
  | keeper_dead
  | keeper_stuck

test "status says WAIT if there's any doubt that the engine is off" with scenarios {
  at_site(() => {
    var tower = Tower {}
    ask("hold belt")
    running = start_keeper()
    drive(edit tower, 3s)
    expect status_of("Hold") == "belt: STOPPED" and alarms().is_empty()
    doubt = each(Doubt.all)
    match doubt {
      :turning => misread(edit tower, 2s, "engine_running", "1")
      :generating => misread(edit tower, 2s, "generator_volts", "230")
      :silent => drive(edit tower, 5s, silent: ["engine_running"])
      :fuel_unwritten | :starter_unwritten => {
        relay = if doubt is :fuel_unwritten { "fuel" } else { "starter" }
        main_host().edit_disk(disk => disk.denied.push("site/relays/{relay}"))
        drive(edit tower, 2s)
      }
      :keeper_dead => running.signal(:kill)
      :keeper_stuck => {
        running.signal(:stop)
        wait(15s)
      }
    }

    expect status_of("Hold") == "belt: WAIT"
  })
}

test "once the keeper has seen a hold, it outlasts a power cut, even if its command was killed"
    with scenarios {
  at_site(() => {
    var tower = Tower { ..in_outage, has_grid: true }
    _ = start_keeper()
    drive(edit tower, 3s)

    // Writing the log syncs the folder too, so some of these have to fall between its writes.
    wait(300ms * each(0..4))
    _ = simulate(only: [:process_crash], () => keeper("hold belt"))
    wait(700ms)
    if status_of("Hold") is none { return }

    cut_power()
    tower.has_grid = false
    _ = start_keeper()
    drive(edit tower, 5s)
    expect tower.cranks == 0
  })
}

test "a test that's refused leaves nothing waiting" with scenarios {
  at_site(() => {
    expect keeper("test 1") == refused("the keeper isn't running")
    ask("hold belt")
    expect keeper("test 600") == refused("the engine is held")
    ask("release belt")
    expect keeper("test 3600") == refused("the keeper isn't running")

    var tower = Tower {}
    _ = start_keeper()
    drive(edit tower, 2s)
    for seconds in ["3601", "0", "-1", "1.5", "1m", ""] {
      result = keeper("test {seconds}")
      expect result.exit_code == 2 and result.stdout == ""
    }

    write_file("site/state/holds.json", "")
    expect keeper("test 600").exit_code == 1
    write_file("site/state/holds.json", `{"jobs": []}`)
    write_config("")
    expect keeper("test 600").exit_code == 2
    drive(edit tower, 20s)
    expect tower.cranks == 0 and status_of("Test") is none
  })
}

test "a test straight after a release passes with no alarm, and a restart remembers that"
    with scenarios {
  at_site(() => {
    var tower = Tower { microlitres: 30_000_000 }
    ask("hold belt")
    _ = start_keeper()
    drive(edit tower, 5s)
    ask("release belt")
    expect keeper("test 60") == CommandResult {
      stdout: "The keeper will test the engine under load for 60 s."
        + " Stand clear: the engine may crank.\n",
    }

    drive(edit tower, 2s)
    expect status_of("Test") == "running"
    drive(edit tower, 6m)
    expect log()[5..] == [
      "released: belt",
      "test: requested, for 60 s",
      "engine: cranking, attempt 1 of 3",
      "engine: warming",
      "engine: taking the load",
      "switches: both set open",
      "switches: set to the generator",
      "engine: supplying the tower",
      "test: passed",
      "engine: cooling",
      "switches: both set open",
      "switches: set to the grid",
      "engine: resting",
      "fuel: since 2027-03-01T09:00:00Z the engine ran 0.09 h, which should burn 0.3 L; used 1.0 L"
        + ", unexplained 0.0 L, added 0.0 L; the tank has 29.0 L",
      "engine: stopped",
    ]

    cut_power()
    _ = start_keeper()
    drive(edit tower, 20s)
    expect status_of("Test") == "passed at 2027-03-01T09:02:20Z"
    expect read_file("site/state/keeper.log") is some(text) and text.contains("02:20Z test: passed")
    expect tower.cranks == 1 and verdicts() == ["test: passed"]
  })
}

test "a restart ends a test, however far it had got" with scenarios {
  at_site(() => {
    var tower = Tower { has_grid: each(true, false), battery_joules: 60 * joules_per_percent }
    first = start_keeper()
    drive(edit tower, 2s)
    ask("test 600")
    drive(edit tower, each(0s, 3s, 80s))
    first.signal(:kill)
    cranks = tower.cranks
    _ = start_keeper()
    drive(edit tower, 250s)
    expect tower.cranks == cranks and tower.relays == Relays {}
    expect verdicts() == ["test: failed: the keeper was restarted"]
    expect status_of("Test") is some(line) and line.ends_with("Z: the keeper was restarted")
  })
}

test "a test at the attempt limit fails within 15 seconds, unless a reset came first"
    with scenarios {
  at_site(() => {
    write_file("site/state/attempts.json", `{"attempts":3}`)
    var tower = Tower {}
    _ = start_keeper()
    drive(edit tower, 5s)
    ask("test 600")
    drive(edit tower, 15s)
    expect verdicts() == ["test: failed: the attempt limit is reached"]
    expect status_of("Test") == "failed at 2027-03-01T09:00:14Z: the attempt limit is reached"

    drive(edit tower, 20s)
    ask("reset")
    asks_again = each(true, false)
    if asks_again { ask("test 600") }
    drive(edit tower, 20s)
    expect tower.is_running == asks_again
  })
}

test "a test doesn't crank when a failing disk, or a request that couldn't be read, comes right"
    with scenarios {
  at_site(() => {
    var tower = Tower {}
    _ = start_keeper()
    drive(edit tower, 2s)
    wait(100ms)
    ask("test 600")
    is_full = each(true, false)
    set_disk_fault(if is_full { :full } else { :stalled("site/state/test.json") })
    drive(edit tower, 15s)
    set_disk_fault(:ok)
    drive(edit tower, 20s)
    reason = if is_full {
      "the attempt count can't be saved"
    } else {
      "the start was held up for too long"
    }

    expect tower.cranks == 0 and verdicts() == ["test: failed: {reason}"]
  })
}

test "whatever happens to the keeper or its disk, a test cranks once at most" with scenarios {
  at_site(() => {
    write_config(json_with_section("engine", `{"crank_timeout_seconds": 2, "rest_seconds": 2}`))
    var tower = Tower { will_start: false }
    main_host().start_service("--site site run")
    drive(edit tower, 2s)
    ask("test 600")
    simulate(() => drive(edit tower, 5s))
    drive(edit tower, 25s)
    expect tower.cranks <= 1 and not tower.relays.starter
    expect status_of("Test") is some(line) and line.starts_with("failed at")
  })
}

test "holds and a test that are given at once leave the engine held" with scenarios {
  at_site(() => {
    var tower = Tower { will_start: false }
    _ = start_keeper()
    drive(edit tower, 2s)
    commands: [Str] = ["test 600", "hold oil", "hold belt", "hold fan"]
    sim.set_max_delay(2s)
    _ = simulate(only: [], () => tasks.map(commands, command => keeper(command)))
    drive(edit tower, 5s)
    expect status_of("Hold") == "belt, fan, oil: STOPPED" and status_of("Test") != "running"
  })
}

test "a keeper that starts before the driver leaves the tower on a good grid" with scenarios {
  silent: List<Str> = if each(true, false) { [] } else { ["generator_switch_closed"] }
  at_boot(() => {
    var tower = Tower { battery_joules: 80 * joules_per_percent }
    _ = start_keeper()
    wait(each(6s, 10m))
    make_relays()
    for _ in 0..30 {
      drive(edit tower, 1s, silent)
      expect tower.relays == Relays {}
    }
  })
}

type Leftovers = nothing | empty_folders | stale_files
type Delay = Int where 0 <= it <= 200  // tenths of a second
type Tank = Int where 0 <= it <= 120   // litres

data Boot {
  leftovers: Leftovers,
  has_grid: Bool,
  percent: units.Percent,
  litres: Tank,
  dead_sensor: sensors.Sensor?,
  was_at_reserve: Bool,
  is_reset: Bool,
}

// Starts the keeper this long before the driver, or else just after it. Returns the states that
// each relay goes through.
fn Boot.play(self, lead: Duration?) -> List<List<Bool>> {
  var tower = Tower {
    has_grid: @has_grid,
    battery_joules: @percent * joules_per_percent + 200_000,
    microlitres: @litres * 1_000_000 + 500_000,
  }

  folders: [Str] = ["state", "sensors", "relays"]
  main_host().run_function(
    () => for name in folders {
      io.remove_tree("site/{name}") catch e { panic("{e}") }
      if @leftovers is :empty_folders {
        io.make_folders("site/{name}") catch e { panic("{e}") }
      }
    }
  )

  if @leftovers is :stale_files {
    make_relays()
    drive(edit tower, 1s)
    wait(1m)
  }

  write_file("site/state/attempts.json", "\{\"attempts\":0,\"is_out_of_fuel\":{@was_at_reserve}}")
  if @is_reset { ask("reset") }
  var early: HostProcess? = none
  if lead is some(time) {
    early = start_keeper()
    wait(time)
  }

  silent: List<Str> = if @dead_sensor is some(sensor) { [sensor.name] } else { [] }
  make_relays()
  drive(edit tower, 1s, silent)
  running = early else start_keeper()
  var moves = List.filled(8, List<Bool>())
  for _ in 0..25 {
    Relays { fuel, starter, grid, generator, equipment: [lights, aircon, radios, link] } =
      tower.relays
    for index, is_on in [fuel, starter, grid, generator, lights, aircon, radios, link] {
      if moves[index].last() != is_on { moves[index].push(is_on) }
    }

    drive(edit tower, 1s, silent)
  }

  running.signal(:kill)
  moves
}

test "however late the driver appears, the relays move as if the keeper had started after it" (
  boot: Boot,
  delay: Delay,
) with scenarios {
  at_boot(() => { expect boot.play(100ms * delay) == boot.play(none) })
}

test "until the driver appears, the engineer is told what can't be read, and is answered"
    with scenarios {
  at_boot(() => {
    _ = start_keeper()
    wait(6s)
    unreadable = sensors.Sensor.all.map(sensor => "sensor {sensor.name} can't be read")
    expect log() == ["keeper: started"] + unreadable.map(alarm => "ALARM: {alarm}")
    expect status_of("ALARM") == unreadable[0] and status_of("Engine") == "unknown"

    ask("test 600")
    ask("delivery 2027-03-02T12:00:00Z")
    ask("hold belt")
    wait(8s)
    expect status_of("Hold") == "belt: WAIT" and status_of("Delivery") == "2027-03-02T12:00:00Z"
    expect verdicts() == ["test: failed: the engine can't be read"]
    ask("release belt")
    wait(2s)

    logged = log().size
    var tower = Tower {}
    make_relays()
    drive(edit tower, 10s)
    expect log()[logged..]
      == ["grid: steady", "engine: stopped", "switches: set to the grid"]
        + unreadable.map(alarm => "cleared: {alarm}")
  })
}

test "a late driver's running generator is taken over, and the wait isn't booked as its hours"
    with scenarios {
  at_site(() => {
    var tower = in_outage
    first = start_keeper()
    drive(edit tower, 90s)
    first.signal(:kill)
    remove_files("site/relays/")
    remove_files("site/sensors/")
    _ = start_keeper()
    wait(10m)
    make_relays()
    write_file("site/relays/grid_switch", "0\n")
    write_file("site/relays/generator_switch", "1\n")
    write_file("site/relays/fuel", "1\n")
    wait(each(0s, 2s))  // Its sensors may come a little later.
    for _ in 0..10 {
      drive(edit tower, 1s)
      expect tower.relays == Relays { fuel: true, grid: false, generator: true }
    }

    expect status_of("In all") == "0.02 h run, 0.0 L unexplained"
  })
}

test "a keeper that finds a run under way doesn't wait for a driver that has gone silent"
    with scenarios {
  at_site(() => {
    var tower = in_outage
    first = start_keeper()
    drive(edit tower, 90s)
    first.signal(:kill)
    silent: List<Str> = sensors.Sensor.all.map(sensor => sensor.name)
    drive(edit tower, 5s, silent)
    _ = start_keeper()
    drive(edit tower, 6s, silent)
    expect tower.relays.fuel and not tower.relays.generator
    drive(edit tower, 6m, silent)
    expect not tower.relays.fuel
  })
}

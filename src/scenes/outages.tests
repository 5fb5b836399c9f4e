// A run of the generator, and what the log and `status` say of it.
import unix
import server/scenarios { CommandResult, set_disk_fault, wait, write_file }
import ../field { drive, misread }
import ../tower { Relays, Tower, in_outage, wont_start }
import ./helpers { alarms, at_site, keeper, log, start_keeper }

test "an outage is carried on the generator, through a restart, until the grid is back"
    with scenarios {
  at_site(() => {
    var tower = in_outage
    first = start_keeper()
    drive(edit tower, 90s)
    expect tower.generator_switch.is_closed and tower.is_running

    first.signal(each(:term, :kill))
    drive(edit tower, 2s)
    expect first.exit_code() is not none
    _ = start_keeper()
    tower.has_grid = true
    for _ in 0..295 {
      drive(edit tower, 1s)
      expect tower.relays.generator
    }

    drive(edit tower, 200s)
    expect tower.relays == Relays {} and tower.cranks == 1
  })
}

test "a restart that can't read the engine leaves its fuel on" with scenarios {
  at_site(() => {
    var tower = in_outage
    first = start_keeper()
    drive(edit tower, 90s)
    first.signal(:kill)
    silent: [Str] = ["engine_running", "generator_volts"]
    drive(edit tower, 5s, silent)
    _ = start_keeper()
    drive(edit tower, 10s, silent)
    expect tower.relays.fuel and not tower.relays.generator

    // It takes the load again if the sensors come back, and otherwise cools and stops.
    if each(true, false) {
      drive(edit tower, 70s)
      expect tower.relays.generator and tower.cranks == 1
    } else {
      drive(edit tower, 6m, silent)
      expect tower.relays == Relays {}
    }
  })
}

test "the log tells the story of an outage" with scenarios {
  at_site(() => {
    var tower = Tower { microlitres: 90_000_000 }
    running = start_keeper()
    drive(edit tower, 5s)
    tower.has_grid = false
    tower.battery_joules = in_outage.battery_joules
    drive(edit tower, 90s)
    tower.has_grid = true
    drive(edit tower, 9m)
    running.signal(:term)
    expect running.wait_for_exit(1s) == 0
    expect log() == [
      "keeper: started",
      "grid: steady",
      "engine: stopped",
      "switches: set to the grid",
      "grid: down or unsteady",
      "shed: lights, because the fuel may not last",
      "engine: cranking, attempt 1 of 3",
      "engine: warming",
      "engine: taking the load",
      "switches: both set open",
      "switches: set to the generator",
      "engine: supplying the tower",
      "grid: steady",
      "engine: cooling",
      "switches: both set open",
      "restored: lights",
      "switches: set to the grid",
      "engine: resting",
      "fuel: since 2027-03-01T09:00:00Z the engine ran 0.16 h, which should burn 0.5 L; used 1.0 L"
        + ", unexplained 0.0 L, added 0.0 L; the tank has 89.0 L",
      "engine: stopped",
      "keeper: stopped",
    ]
  })
}

test "faults and alarms are logged, even those that came while the disk was failing"
    with scenarios {
  at_site(() => {
    var tower = wont_start
    _ = start_keeper()
    drive(edit tower, 5s)
    set_disk_fault(:error)
    drive(edit tower, 1m, silent: ["generator_volts"])
    set_disk_fault(:ok)
    drive(edit tower, 90s)
    expect log().filter(line => line.cut(':').0 is "FAULT" | "ALARM" | "cleared") == [
      "ALARM: sensor generator_volts can't be read",
      "FAULT: the engine didn't fire",
      "ALARM: the attempt count can't be saved, so the engine can't be cranked",
      "cleared: sensor generator_volts can't be read",
      "cleared: the attempt count can't be saved, so the engine can't be cranked",
      "FAULT: the engine didn't fire",
      "FAULT: the engine didn't fire",
      "ALARM: the attempt limit is reached, and nothing cranks until a reset",
    ]
  })
}

test "a generator whose voltage goes wrong under load is released, and the log says why"
    with scenarios {
  (volts, fault) = each(
    (400, "FAULT: the generator's voltage went too high under load"),
    (120, "FAULT: the generator didn't take the load"),
  )
  at_site(() => {
    var tower = in_outage
    _ = start_keeper()
    drive(edit tower, 2m)
    tower.loaded_volts = volts
    drive(edit tower, 1m)
    expect log().has(fault) and tower.relays == Relays { fuel: true }
  })
}

test "a generator whose voltage is too high is running, though the engine's sensor says not"
    with scenarios {
  at_site(() => {
    var tower = Tower { ..in_outage, unloaded_volts: 270 }
    _ = start_keeper()
    for _ in 0..20 {
      misread(edit tower, 1s, "engine_running", "0")
      expect not (tower.relays.starter and tower.seconds_since_firing > 2)
    }

    expect tower.is_running
  })
}

test "an engine that runs with its fuel relay off raises an alarm" with scenarios {
  at_site(() => {
    var tower = Tower {}
    _ = start_keeper()
    drive(edit tower, 5s)
    write_file("site/sensors/engine_running", "1\n")
    drive(edit tower, 3s, silent: ["engine_running"])
    expect alarms() == ["ALARM: the engine is running with its fuel relay off"]
    expect tower.relays == Relays {}
  })
}

test "status shows the tower, and says when that can't be relied on" with scenarios {
  at_site(() => {
    expect keeper("status")
      == CommandResult { exit_code: 1, stderr: "keeper: no keeper has reported here yet\n" }

    var tower = Tower { ..wont_start, microlitres: 60_000_000 }
    running = start_keeper()
    drive(edit tower, 122s)
    expect keeper("status") == CommandResult {
      stdout: """
        As of     2027-03-01T09:02:00Z
        Grid      0 V, down or unsteady
        Battery   39%
        Engine    resting
        Attempts  3 of 3 used
        Switches  grid closed, generator open
        Shed      lights, aircon
        Fuel      60.0 L, with shedding, enough to reach the delivery without the grid
        Delivery  not announced, so taken to be 72.00 h away
        Account   since 2027-03-01T09:00:00Z the engine ran 0.00 h, which should burn 0.0 L; used 0.0 L, unexplained 0.0 L, added 0.0 L
        In all    0.00 h run, 0.0 L unexplained
        FAULT     the engine didn't fire
        ALARM     the attempt limit is reached, and nothing cranks until a reset

        """,
    }

    (signal, complaint) =
      each((unix.SignalKind.kill, "isn't running"), (unix.SignalKind.stop, "out of date"))
    running.signal(signal)
    wait(15s)
    result = keeper("status")
    expect result.exit_code == 1 and result.stderr.contains(complaint)
    expect result.stdout.contains("3 of 3 used")
  })
}

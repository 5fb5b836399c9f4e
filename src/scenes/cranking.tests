// The starter and the attempt limit, through restarts, resets and a failing disk.
import server/scenarios { main_host, read_file, set_disk_fault, write_file }
import ../field { drive }
import ../samples { json_with_section }
import ../tower { Relays, Tower, in_outage, joules_per_percent, wont_start }
import ./helpers { alarms, ask, at_site, keeper, log, start_keeper, status_of, write_config }

test "a signal ends a crank" with scenarios {
  at_site(() => {
    var tower = wont_start
    running = start_keeper()
    drive(edit tower, 4s)
    expect tower.relays.starter
    running.signal(each(:term, :int, :hup))
    expect running.wait_for_exit(1s) == 0
    drive(edit tower, 1s)
    expect tower.relays == Relays {}
  })
}

test "a starter that was left on is turned off, even if the config is broken" with scenarios {
  at_site(() => {
    write_file("site/relays/starter", "1\n")
    write_config("")
    expect keeper("run").exit_code == 2 and read_file("site/relays/starter") == "0\n"
  })
}

test "a starter that was left on is turned off, even if the state folder is broken" with scenarios {
  at_site(() => {
    write_file("site/relays/starter", "1\n")
    write_file("site/state", "")
    expect keeper("run").exit_code == 1 and read_file("site/relays/starter") == "0\n"
  })
}

test "a keeper that dies at each crank still stops at the limit" with scenarios {
  at_site(() => {
    var tower = wont_start
    var running = start_keeper()
    for _ in 0..200 {
      drive(edit tower, 1s)
      if tower.relays.starter {
        running.signal(:kill)
        running = start_keeper()
        drive(edit tower, 1s)
      }
    }

    expect tower.cranks == 3 and not tower.relays.starter
  })
}

test "whatever happens to the keeper or its disk, cranking stops at the limit" with scenarios {
  at_site(() => {
    write_config(json_with_section("engine", `{"crank_timeout_seconds": 2, "rest_seconds": 2}`))
    var tower = wont_start
    main_host().start_service("--site site run")

    // The model tower fails the test at a fourth crank.
    simulate(() => drive(edit tower, 15s))
    drive(edit tower, 25s)
    cranks = tower.cranks
    expect cranks >= 1 and not tower.relays.starter

    main_host().power_loss()
    main_host().start()
    drive(edit tower, 10s)
    expect tower.cranks == cranks
  })
}

test "a restart as the engine cools after a failed start neither forgives nor loads it"
    with scenarios {
  is_test = each(true, false)
  at_site(() => {
    write_config(json_with_section("engine", `{"attempt_limit": 1}`))
    var tower = if is_test { Tower {} } else { in_outage }
    if each(true, false) {
      tower.generator_switch.is_stuck = true
    } else {
      tower.loaded_volts = 300
    }

    first = start_keeper()
    drive(edit tower, 2s)
    if is_test { ask("test 10") }
    drive(edit tower, 100s)
    expect log().has("engine: cooling")

    first.signal(:kill)
    _ = start_keeper()
    for _ in 0..250 {
      drive(edit tower, 1s)
      expect not tower.relays.generator
    }

    (tower.has_grid, tower.battery_joules) = (false, 35 * joules_per_percent)
    drive(edit tower, 40s)
    expect status_of("Attempts") == "1 of 1 used" and tower.cranks == 1 and not tower.is_running
    expect alarms() == ["ALARM: the attempt limit is reached, and nothing cranks until a reset"]
  })
}

test "a damaged count is taken to be at the limit" with scenarios {
  at_site(() => {
    write_file("site/state/attempts.json", each("", "\{}", `{"attempts":-1}`))
    var tower = in_outage
    _ = start_keeper()
    drive(edit tower, 1m)
    expect tower.cranks == 0
  })
}

test "cranking waits while the count can't be saved, and loses no attempt" with scenarios {
  at_site(() => {
    var tower = Tower { ..wont_start, has_grid: true }
    _ = start_keeper()
    drive(edit tower, 3s)
    set_disk_fault(each(:error, :full, :stalled("site/state")))
    tower.has_grid = false
    tower.battery_joules = in_outage.battery_joules
    drive(edit tower, 30s)
    expect tower.cranks == 0
    set_disk_fault(:ok)
    drive(edit tower, 150s)
    expect tower.cranks == 3
  })
}

test "a reset allows one more set of attempts, and a restart doesn't repeat it" with scenarios {
  at_site(() => {
    var tower = wont_start
    first = start_keeper()
    drive(edit tower, 150s)
    expect tower.cranks == 3

    is_keeper_down = each(true, false)
    if is_keeper_down { first.signal(:kill) }
    tower.cranks_since_firing = 0
    expect keeper("reset").exit_code == 0
    latest = if is_keeper_down { start_keeper() } else { first }
    drive(edit tower, 170s)
    expect tower.cranks == 6

    latest.signal(:kill)
    _ = start_keeper()
    drive(edit tower, 1m)
    expect tower.cranks == 6
  })
}

test "an old reset doesn't make up for a damaged count, and a new one does" with scenarios {
  at_site(() => {
    expect keeper("reset").exit_code == 0
    write_file("site/state/attempts.json", "")
    var tower = in_outage
    _ = start_keeper()
    drive(edit tower, 40s)
    expect tower.cranks == 0
    expect keeper("reset").exit_code == 0
    drive(edit tower, 10s)
    expect tower.is_running
  })
}

test "an old reset isn't taken for a new one because it couldn't be read at first" with scenarios {
  at_site(() => {
    expect keeper("reset").exit_code == 0
    write_file("site/state/attempts.json", "")
    main_host().edit_disk(disk => disk.denied.push("site/state/reset"))
    var tower = in_outage
    first = start_keeper()
    drive(edit tower, 5s)
    main_host().edit_disk(disk => disk.denied.clear())
    if first.exit_code() == 1 { _ = start_keeper() }
    drive(edit tower, 40s)
    expect tower.cranks == 0
    expect alarms() == ["ALARM: the attempt limit is reached, and nothing cranks until a reset"]
  })
}

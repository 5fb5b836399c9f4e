// Giving and releasing holds, what they do to the engine, and when `status` says STOPPED.
import server/scenarios {
  CommandResult, check_all_or_nothing, check_concurrent, main_host, read_file, wait, write_file,
}
import ../field { drive, misread }
import ../tower { Relays, Tower, in_outage, joules_per_percent, wont_start }
import ./helpers {
  alarms, ask, at_site, cut_power, held_for, keeper, log, refused, start_keeper, status_of,
  write_config,
}

test "jobs hold and are released one by one, with no keeper" with scenarios {
  at_site(() => {
    expect keeper("release oil") == refused("there's no hold for oil")
    expect keeper("hold oil") == held_for("oil")
    expect keeper("hold belt") == held_for("belt, oil")
    expect keeper("hold oil") == held_for("belt, oil")
    expect keeper("release oil") == CommandResult { stdout: "Still held for belt.\n" }
    expect keeper("release oil") == refused("there's no hold for oil")
    expect keeper("release belt")
      == CommandResult { stdout: "No holds are left. Stand clear: the engine may crank.\n" }
  })
}

test "a hold or a release needs a good name and a good config" with scenarios {
  command = each("hold", "release")
  at_site(() => {
    names: [Text] = ["", "Belt", "../belt", "belt oil", "x".repeat(201)]
    for name in names { expect keeper("{command} {name}").exit_code == 2 }
    write_config("")
    expect keeper("{command} belt").exit_code == 2 and read_file("site/state/holds.json") is none
  })
}

test "holds work at a site whose keeper has stopped, and on a file that was written afresh"
    with scenarios {
  at_site(() => {
    write_file(
      "site/state/keeper.log",
      "2027-01-07T08:00:00Z keeper: started\n2027-01-07T09:00:00Z keeper: stopped\n",
    )
    expect keeper("hold belt") == held_for("belt")
    ask("release belt")
    expect keeper("hold oil") == held_for("oil")

    write_file("site/state/holds.json", "\{\"jobs\": [\"belt\", \"recovery\"]}\n")
    expect keeper("release recovery") == CommandResult { stdout: "Still held for belt.\n" }
    expect keeper("hold oil") == held_for("belt, oil")
  })
}

test "holds and releases that are given at once all count" with scenarios {
  at_site(() => {
    if each(true, false) { expect keeper("hold oil").exit_code == 0 }
    check_concurrent("--site site hold belt", "--site site {each("hold fan", "release oil")}")
  })
}

test "a hold that's been confirmed survives a power cut, and no crash loses another"
    with scenarios {
  at_site(() => {
    expect keeper("hold oil").exit_code == 0
    check_all_or_nothing("--site site hold belt")
  })
}

test "a site's first hold works, however long its keeper has run" with scenarios {
  at_site(() => {
    var tower = Tower {}
    running = start_keeper()
    wait(each(0s, 1ms, 500ms, 2s))
    if each(true, false) { running.signal(:term) }
    expect keeper("hold belt") == held_for("belt")
    running.signal(:kill)
    _ = start_keeper()
    drive(edit tower, 2s)
    expect status_of("Hold") == "belt: STOPPED"
  })
}

test "a hold ends a crank at once, and it stays counted" with scenarios {
  at_site(() => {
    var tower = wont_start
    _ = start_keeper()
    drive(edit tower, 3s)
    expect tower.relays.starter
    ask("hold belt")
    drive(edit tower, 2s)
    expect tower.relays == Relays {}

    drive(edit tower, 1m)
    expect tower.cranks == 1 and not log().any(line => line.starts_with("FAULT"))
    ask("release belt")
    drive(edit tower, 5s)
    expect log().has("engine: cranking, attempt 2 of 3")
  })
}

test "a held engine drops any load, cools and stops, until every job is released" with scenarios {
  at_site(() => {
    var tower = in_outage
    _ = start_keeper()
    drive(edit tower, each(10s, 68s, 90s))  // warming, loading and supplying
    ask("hold belt")
    drive(edit tower, 3s)
    expect tower.relays.fuel and not tower.relays.generator and log().has("engine: cooling")

    ask("hold oil")
    drive(edit tower, 3m)
    ask("release belt")
    drive(edit tower, 1m)
    expect tower.relays == Relays {} and tower.cranks == 1

    ask("release oil")
    drive(edit tower, 5s)
    expect log().count(line => line == "engine: cranking, attempt 1 of 3") == 2
    expect log().filter(line => line.cut(':').0 is "held" | "released" | "ALARM" | "cleared") == [
      "held: belt",
      "ALARM: the engine is needed, but is held",
      "held: oil",
      "released: belt",
      "released: oil",
      "cleared: the engine is needed, but is held",
    ]
  })
}

test "no flat battery, reset, restart or power cut gets past a hold, and shedding goes on"
    with scenarios {
  engine_reading = each("0", "1")  // It may be running down, or have been started by hand.
  at_site(() => {
    var tower = Tower { ..in_outage, battery_joules: 5 * joules_per_percent }
    ask("hold belt")
    for run in 0..3 {
      running = start_keeper()
      ask("reset")
      for _ in 0..15 {
        misread(edit tower, 1s, "engine_running", engine_reading)
        expect not tower.relays.fuel and not tower.relays.starter
      }

      expect tower.relays == Relays { equipment: [false; 4] }
      if run == 0 { running.signal(:kill) } else { cut_power() }
    }
  })
}

test "once the keeper has seen a hold, it outlasts a power cut, even if its command was killed"
    with scenarios {
  at_site(() => {
    var tower = Tower { ..in_outage, has_grid: true }
    _ = start_keeper()
    drive(edit tower, 3s)

    // Writing the log syncs the folder too, so some of these have to fall between its writes.
    wait(300ms * each(0..4))
    _ = simulate(only: [:process_crash], () => keeper("hold belt"))
    wait(700ms)
    if status_of("Hold") is none { return }

    cut_power()
    tower.has_grid = false
    _ = start_keeper()
    drive(edit tower, 5s)
    expect tower.cranks == 0
  })
}

test "status says WAIT until a held engine has stopped, and not STOPPED from an earlier hold"
    with scenarios {
  at_site(() => {
    var tower = in_outage
    first = start_keeper()
    drive(edit tower, 10s)
    ask("hold oil")
    ask("hold belt")
    drive(edit tower, 1s)
    expect status_of("Hold") == "belt, oil: WAIT"
    drive(edit tower, 178s)
    expect status_of("Hold") == "belt, oil: WAIT"
    drive(edit tower, 5s)
    expect status_of("Hold") == "belt, oil: STOPPED"

    is_keeper_down = each(true, false)
    if is_keeper_down { first.signal(:kill) }
    ask("release oil")
    ask("release belt")
    if is_keeper_down { _ = start_keeper() }
    drive(edit tower, 2s)
    expect status_of("Hold") is none
  })
}

type Doubt =
  | turning
  | generating
  | silent
  | fuel_unwritten
  | starter_unwritten
  | keeper_dead
  | keeper_stuck

test "status says WAIT if there's any doubt that the engine is off" with scenarios {
  at_site(() => {
    var tower = Tower {}
    ask("hold belt")
    running = start_keeper()
    drive(edit tower, 3s)
    expect status_of("Hold") == "belt: STOPPED" and alarms().is_empty()
    doubt = each(Doubt.all)
    match doubt {
      :turning => misread(edit tower, 2s, "engine_running", "1")
      :generating => misread(edit tower, 2s, "generator_volts", "230")
      :silent => drive(edit tower, 5s, silent: ["engine_running"])
      :fuel_unwritten | :starter_unwritten => {
        relay = if doubt is :fuel_unwritten { "fuel" } else { "starter" }
        main_host().edit_disk(disk => disk.denied.push("site/relays/{relay}"))
        drive(edit tower, 2s)
      }
      :keeper_dead => running.signal(:kill)
      :keeper_stuck => {
        running.signal(:stop)
        wait(15s)
      }
    }

    expect status_of("Hold") == "belt: WAIT"
  })
}

test "status shows the page that a dead keeper left, but with WAIT for STOPPED" with scenarios {
  page = """
    As of     2027-01-07T09:00:00Z
    Grid      230 V, steady
    Battery   80%
    Engine    stopped
    Attempts  0 of 3 used
    Switches  grid closed, generator open
    Shed      nothing
    Fuel      200.0 L, enough to reach the delivery without the grid
    Delivery  not announced, so taken to be 72.00 h away
    Account   since 2027-01-07T08:00:00Z the engine ran 0.00 h, which should burn 0.0 L; used 0.0 L, unexplained 0.0 L, added 0.0 L
    In all    0.00 h run, 0.0 L unexplained

    """
  at_site(() => {
    write_file("site/state/status.txt", "{page}Hold      belt: STOPPED\n")
    expect keeper("status") == CommandResult {
      ..refused("the keeper isn't running"),
      stdout: "{page}Hold      belt: WAIT\n",
    }
  })
}

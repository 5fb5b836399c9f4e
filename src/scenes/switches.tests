// Switches that stick, can't be read or are both closed.
import server/scenarios { write_file }
import ../field { drive, misread, misread_several }
import ../tower { Relays, Switch, Tower, in_outage, wont_start }
import ./helpers { alarms, at_site, keeper, log, start_keeper }

test "a grid switch that can't be read is left closed, and never confirmed open" with scenarios {
  at_site(() => {
    var tower = Tower {}
    _ = start_keeper()
    drive(edit tower, 20s, silent: ["grid_switch_closed", "generator_switch_closed"])
    expect tower.relays == Relays {}

    tower = in_outage
    for _ in 0..120 {
      drive(edit tower, 1s, silent: ["grid_switch_closed"])
      expect not tower.relays.generator
    }

    expect tower.is_running
  })
}

test "a generator switch that can't be read doesn't cost the tower its grid" with scenarios {
  at_site(() => {
    var tower = in_outage
    _ = start_keeper()
    drive(edit tower, 2m, silent: ["generator_switch_closed"])
    tower.has_grid = true
    drive(edit tower, 20s, silent: ["generator_switch_closed"])
    expect tower.grid_switch.is_closed
  })
}

test "a restart doesn't cost the tower its grid if that switch has dropped out in an outage"
    with scenarios {
  at_site(() => {
    var tower = Tower { has_grid: false, grid_switch: Switch { is_closed: false, is_stuck: true } }
    _ = start_keeper()
    drive(edit tower, 10s, silent: ["generator_switch_closed"])
    (tower.has_grid, tower.grid_switch.is_stuck) = (true, false)
    drive(edit tower, 20s, silent: ["generator_switch_closed"])
    expect tower.grid_switch.is_closed
  })
}

test "a grid switch that won't close raises an alarm until it does" with scenarios {
  at_site(() => {
    var tower = Tower { grid_switch: Switch { is_closed: false, is_stuck: true } }
    _ = start_keeper()
    drive(edit tower, 29s)
    expect alarms().is_empty()
    drive(edit tower, 5s)
    tower.grid_switch.is_stuck = false
    drive(edit tower, 5s)
    expect alarms() == [
      "ALARM: the grid came back, but the switches didn't connect it",
      "cleared: the grid came back, but the switches didn't connect it",
    ]
  })
}

test "two switches that both read closed raise an alarm, and the start waits for one to open"
    with scenarios {
  at_site(() => {
    var tower = Tower { ..in_outage, grid_switch: Switch { is_closed: true, is_stuck: true } }
    _ = start_keeper()
    misread(edit tower, 10s, "generator_switch_closed", "1")
    expect tower.cranks == 0
    expect alarms()
      == ["ALARM: the generator's switch is closed, and the grid switch doesn't read open"]
    drive(edit tower, 5s)
    expect tower.cranks == 1
  })
}

const both_closed = "both switches are closed, so the engine was stopped without cooling"

test "five seconds with both switches closed stop the engine, in any phase" with scenarios {
  (site, time, phase) = each(
    (wont_start, 3s, "cranking, attempt 1 of 3"),
    (in_outage, 20s, "warming"),
    (in_outage, 68s, "taking the load"),
    (in_outage, 90s, "supplying the tower"),
    (Tower { ..in_outage, loaded_volts: 400 }, 90s, "cooling"),
  )
  at_site(() => {
    var tower = site
    _ = start_keeper()
    drive(edit tower, time)
    expect log().last_where(line => line.starts_with("engine")) == "engine: {phase}"
    tower.weld_switches()
    drive(edit tower, 5s)
    expect tower.relays.fuel
    drive(edit tower, 2s)
    expect not tower.relays.fuel and not tower.relays.starter

    drive(edit tower, 1m)
    expect tower.cranks == 1 and log().count(line => line == "FAULT: {both_closed}") == 1
    expect keeper("status").stdout.contains("FAULT     {both_closed}\n")
  })
}

test "neither a restart nor a reset gives the fuel back until a switch opens" with scenarios {
  at_site(() => {
    var tower = in_outage
    first = start_keeper()
    drive(edit tower, 90s)
    tower.weld_switches()
    drive(edit tower, 7s)
    if each(true, false) { expect keeper("reset").exit_code == 0 }
    if each(true, false) {
      first.signal(:kill)
      _ = start_keeper()
    }

    // The engine still reads running, as it does while it runs down.
    for _ in 0..40 {
      misread(edit tower, 1s, "engine_running", "1")
      expect not tower.relays.fuel
    }

    tower.grid_switch.is_stuck = false
    drive(edit tower, 10s)
    expect tower.is_running
  })
}

test "a restart doesn't fuel an engine that may be feeding the grid's line" with scenarios {
  at_site(() => {
    var tower = Tower { generator_switch: Switch { is_closed: true, is_stuck: true } }
    write_file("site/relays/fuel", "0\n")
    _ = start_keeper()
    running: [(Str, Str)] = [("engine_running", "1"), ("generator_volts", "230")]
    for _ in 0..20 {
      misread_several(edit tower, 1s, running, silent: ["grid_switch_closed"])
      expect not tower.relays.fuel
    }

    expect alarms()
      .has("ALARM: the generator's switch is closed, and the grid switch doesn't read open")
  })
}

test "the five seconds run while a restarted keeper waits for a dead sensor" with scenarios {
  at_site(() => {
    var tower = in_outage
    first = start_keeper()
    drive(edit tower, 90s, silent: ["fuel_litres"])
    first.signal(:kill)
    tower.weld_switches()
    _ = start_keeper()
    drive(edit tower, 7s, silent: ["fuel_litres"])
    expect not tower.relays.fuel
  })
}

test "overlaps of four seconds don't add up to a stop" with scenarios {
  at_site(() => {
    var tower = in_outage
    _ = start_keeper()
    drive(edit tower, 90s)
    for _ in 0..3 {
      tower.weld_switches()
      drive(edit tower, 4s)
      tower.grid_switch = Switch { is_closed: false }
      drive(edit tower, 1s)
    }

    drive(edit tower, 10s)
    expect tower.relays.generator and tower.cranks == 1
  })
}
